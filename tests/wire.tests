// Reads and forges the bytes of packets and reports. It imports nothing from the package, so that a
// slip in one of the package's formats can't hide by being here too.

// What a packet says of its group, and which lane of it the packet carries.
pub data Header { spread: Int, lane: Int, start: Int, end: Int }

// The plain packet inside a timed one.
pub fn plain_of(timed: [u8]) -> [u8] { timed[9..] }

pub fn stamp_of(timed: [u8]) -> Int { Int(timed.load_le64(1)) }

// The header of a plain or a timed packet.
pub fn header_of(bytes: [u8]) -> Header {
  plain = if bytes[0] == 'T' { plain_of(bytes) } else { bytes }
  start = Int(plain.load_le64(5))
  Header { spread: plain[1], lane: plain[2], start, end: start + plain.load_le16(3) }
}

pub fn spread_of(bytes: [u8]) -> Int { header_of(bytes).spread }

// Where in the stream a packet's samples belong.
pub fn positions_of(bytes: [u8]) -> List<Int> {
  header = header_of(bytes)
  var positions = List<Int>()
  for position in header.start + header.lane..header.end by header.spread {
    positions.push(position)
  }

  positions
}

pub fn samples_of(plain: [u8]) -> List<i16> { plain[13..].load_le16s(bits => i16.wrap(bits)) }

pub fn burst_of(report: [u8]) -> Int { report[1] }

// A plain packet whose samples are as loud as can be. Its header needn't be a possible one.
pub fn forged_packet(start: Int, size: Int = 1, spread: Int = 1, lane: Int = 0) -> List<u8> {
  var bytes: List<u8> = ['V', u8(spread), u8(lane)]
  bytes.put_le16(u16(size))
  bytes.put_le64(u64.wrap(start))
  for _ in lane..size by spread { bytes.put_le16(0x8000) }
  bytes
}

pub fn stamped(plain: [u8], stamp: Int) -> List<u8> {
  var bytes: List<u8> = ['T']
  bytes.put_le64(u64.wrap(stamp))
  bytes.extend(plain)
  bytes
}

pub fn restamped(timed: [u8], stamp: Int) -> List<u8> { stamped(plain_of(timed), stamp) }

pub fn forged_report(burst: Int, position: Int) -> List<u8> {
  var bytes: List<u8> = ['R', u8(burst)]
  bytes.put_le64(u64(position))
  bytes
}
