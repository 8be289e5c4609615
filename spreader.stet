// Scatters neighboring voice samples across several packets, so that a lost packet leaves small
// holes that can be filled from either side.

pub module

import ./internals/receiver
import ./internals/sender
import ./internals/spread
import ./internals/packet

pub type Position = packet.Position

pub type SamplesPerPacket = spread.SamplesPerPacket

pub type Settings = spread.Settings
pub type BadSettings = spread.BadSettings
pub type Spread = spread.Spread
pub type Sender = sender.Sender
pub type Receiver = receiver.Receiver
pub type Arrival = receiver.Arrival
pub type BadPacket = receiver.BadPacket
pub type Audio = receiver.Audio
