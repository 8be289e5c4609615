// How the receiver tells the sender about recent losses. A report's bytes are:
//
//   1 byte    'R'
//   1 byte    the most packets that were recently lost in a row, where 255 means 255 or more
//   8 bytes   how many samples the receiver had played, little-endian
//
// Reports cross the same weak network as the voice. So each one covers all of the recent past, and
// not just the time since the last, and nothing depends on any one of them arriving.

import ./packet { Position }
import ./spread { Spread, max_spread }

const report_tag: u8 = 'R'
const report_size = 10

pub data Report { position: Position, longest_burst: u8 }

// What some bytes say, if they're a report.
pub spec fn report_in(bytes: [u8]) -> Report? {
  if bytes.size != 10 or bytes[0] != 'R' or bytes.load_le64(2) > 1 << 62 { return none }
  Report { position: Int(bytes.load_le64(2)), longest_burst: bytes[1] }
}

pub fn Report.encode(self) -> List<u8> {
  claim report_in(result) == self

  var bytes: List<u8> = [report_tag, @longest_burst]
  bytes.put_le64(u64(@position))
  bytes
}

pub fn decode(bytes: [u8]) -> Report? {
  claim result == report_in(bytes)

  if bytes.size != report_size or bytes[0] != report_tag { return none }
  Report { position: try Position.of(bytes.load_le64(2)), longest_burst: bytes[1] }
}

// The narrowest spread that's at least twice the longest burst, or else the widest that's allowed.
// Even a clean network gets a spread of 2, so that its first loss can be filled from both sides.
pub fn Report.spread_needed(self, widest: Spread) -> Spread {
  claim result <= widest
  claim result == widest or result >= max(2, 2 * @longest_burst)
  claim result <= 2 or result < 4 * @longest_burst

  needed: Spread = match @longest_burst {
    0 | 1 => 2
    2 => 4
    3 | 4 => 8
    else => max_spread
  }

  min(needed, widest)
}
