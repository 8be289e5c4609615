// Why a burst is never longer than what's really missing.

part of losses

pub proof fn burst_is_missing(
  entries: [Entry],
  stored: [List<u8>],
  start: Int,
  end: Int,
  now: Int,
  frame: SamplesPerPacket,
) {
  require is_true_account(entries, stored, start, end), 0 <= end <= now
  claim could_be_missing(burst_to_report(entries, now, frame), stored, now, frame)

  bursts_were_lost(entries, stored, now, now / (250 * frame) - 1, frame)
  lost_are_missing(entries, stored, start, end, now)
}

// How many of the positions before `end` a header covers.
spec fn covered_before(header: Header, end: Int) -> Int {
  decreases max(end, 0)
  claim result >= 0

  if end <= 0 { return 0 }
  covered_before(header, end - 1) + if header.covers(end - 1) { 1 } else { 0 }
}

// How many times the entries count a position before `end` as lost.
spec fn lost_before(entries: [Entry], end: Int) -> Int {
  claim result >= 0, if end <= 0 { result == 0 }

  last = entries.last() else return 0
  lost_before(entries[..entries.size - 1], end)
    + if last.is_lost { covered_before(last.header, end) } else { 0 }
}

proof fn count_is_covered(header: Header, end: Int) {
  require header.start >= 0, header.size > 0, 0 <= header.lane < header.spread, end >= 0
  decreases end

  spec size = min(max(end - header.start, 0), header.size)
  claim covered_before(header, end) == (size + header.spread - 1 - header.lane) / header.spread

  if end > 0 { count_is_covered(header, end - 1) }
}

proof fn bursts_were_lost(
  entries: [Entry],
  stored: [List<u8>],
  end: Int,
  period: Int,
  frame: SamplesPerPacket,
) {
  require every entry in entries { entry.is_true(stored) and entry.header.end() <= end }

  spec fewest = fewest_in_a_packet(stored, frame)
  claim last_burst(entries, frame) * fewest <= lost_before(entries, end) * frame
  claim longest_burst_since(entries, period, frame) * fewest <= lost_before(entries, end) * frame

  if entries.last() is some(last) {
    bursts_were_lost(entries[..entries.size - 1], stored, end, period, frame)
    count_is_covered(last.header, end)
    prove weight_of(last.header, frame) * fewest <= last.header.count() * frame
  }
}

spec fn are_losing(entries: [Entry], position: Int) -> Bool {
  any entry in entries { entry.is_lost and entry.header.covers(position) }
}

proof fn lost_once(entries: [Entry], position: Int) {
  require position >= 0,
    every later in 0..entries.size {
      every earlier in 0..later { entries[earlier].header.comes_before(entries[later].header) }
    }

  claim lost_before(entries, position + 1)
    == lost_before(entries, position) + if are_losing(entries, position) { 1 } else { 0 }

  if entries.last() is some(last) {
    rest = entries[..entries.size - 1]
    lost_once(rest, position)
  }
}

proof fn lost_are_missing(entries: [Entry], stored: [List<u8>], start: Int, end: Int, now: Int) {
  require is_true_account(entries, stored, start, end), now >= 0
  decreases now
  claim lost_before(entries, now) <= missing_before(stored, now)

  if now > 0 {
    lost_are_missing(entries, stored, start, end, now - 1)
    lost_once(entries, now - 1)
  }
}
