// Scatters neighboring voice samples across several packets, so that a lost packet leaves small
// holes that can be filled from either side.

pub module

import ./internals/sender
import ./internals/spread

pub type SamplesPerPacket = spread.SamplesPerPacket

pub type Settings = spread.Settings
pub type BadSettings = spread.BadSettings
pub type Spread = spread.Spread
pub type Sender = sender.Sender
