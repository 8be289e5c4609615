// A packet that also says when it left, so that a listener can keep time by it. Its bytes are:
//
//   1 byte    'T'
//   8 bytes   its stamp: how many samples had been pushed when it left, little-endian
//   the rest  the plain packet

import ./packet { Header, Shape, header_of, is_packet }

const timed_tag: u8 = 'T'
const header_size = 9

// A listener may join wherever a packet says. This is half of the longest stream, so that a forged
// packet can't leave it with no room to play by hand. At 48 kHz, it's over a million years.
const max_stamp = 1 << 61

pub type Stamp = Int where 0 <= it <= max_stamp

// `shape` is that of the plain packet's group.
pub data Timed { stamp: Stamp, shape: Shape, plain: [u8] } where shape.end() <= stamp

// Claims use these to describe bytes on the wire, without the help of `encode` or `decode`.
pub spec fn stamp_in(bytes: [u8]) -> Int {
  if bytes.size < 9 { 0 } else { bytes.load_le64(1) }
}

pub spec fn plain_in(bytes: [u8]) -> [u8] { bytes[min(9, bytes.size)..] }

pub spec fn header_in(bytes: [u8]) -> Header { header_of(plain_in(bytes)) }

pub spec fn is_timed(bytes: [u8]) -> Bool {
  bytes.size >= 9
    and bytes[0] == 'T'
    and is_packet(plain_in(bytes))
    and header_in(bytes).end() <= stamp_in(bytes) <= 1 << 61
}

pub fn encode(stamp: u64, plain: [u8]) -> List<u8> {
  claim result.size == 9 + plain.size and result[0] == 'T'
  claim stamp_in(result) == stamp and plain_in(result) == plain

  var bytes = List<u8>()
  bytes.reserve_exact(header_size + plain.size)
  bytes.push(timed_tag)
  bytes.put_le64(stamp)
  bytes.extend(plain)
  bytes
}

// Returns none unless the bytes are what a sender could have written. No packet leaves before all
// of its group has been pushed.
pub fn decode(bytes: [u8]) -> Timed? {
  claim (result is not none) == is_timed(bytes)
  claim if result is some(it) {
    it.stamp == stamp_in(bytes)
      and it.plain == plain_in(bytes)
      and header_in(bytes).has_same_group(it.shape.header(0))
  }

  if bytes.size < header_size or bytes[0] != timed_tag { return none }
  stamp = try Stamp.of(bytes.load_le64(1))
  plain = bytes[header_size..]
  shape = (try packet.decode(plain)).shape
  if stamp < shape.end() { return none }
  Timed { stamp, shape, plain }
}
