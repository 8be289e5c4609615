// Scatters neighboring voice samples across several packets, so that a lost packet leaves small
// holes that can be filled from either side.
//
// Push 16-bit mono samples into a Sender, and carry its packets to a Receiver, which plays them.
// Carry the Receiver's reports back, and the Sender adjusts its spread. In a live call, stamp
// the packets and carry them to a Listener, which also works out when to play them.

pub module

// These modules read bytes from the network, so every index and conversion has to be proved safe.
must only panic explicitly

import ./internals/listener
import ./internals/packet
import ./internals/receiver
import ./internals/report
import ./internals/sender
import ./internals/spread
import ./internals/timed

pub type Settings = spread.Settings
pub type SamplesPerPacket = spread.SamplesPerPacket
pub type Spread = spread.Spread
pub type Position = packet.Position

pub type Sender = sender.Sender
pub type Receiver = receiver.Receiver
pub type Arrival = receiver.Arrival
pub type Audio = receiver.Audio
pub type Listener = listener.Listener
pub type Answer = listener.Answer

pub type BadSettings = spread.BadSettings
pub type BadPacket = receiver.BadPacket
pub type BadReport = sender.BadReport
pub type BadFloor = sender.BadFloor

// Tells a report from a voice packet, plain or timed, for a call in which both come in on one
// socket.
pub fn is_report(bytes: [u8]) -> Bool {
  claim never panics
  claim result == (report.report_in(bytes) is not none)
  claim if packet.is_packet(bytes) or timed.is_timed(bytes) { not result }

  report.decode(bytes) is not none
}
