// A receiving end that keeps time by itself. It decides how much is due, and a receiver plays that.
//
// Times are in samples, by the caller's own clock. They change only how much each answer holds, so
// the answers always join up into the stream. That clock mustn't jump, since nothing here can tell
// which of two times was the wrong one.

part specs/listener

import ./packet { Position, are_carrying, are_covering, header_of }
import ./receiver { Arrival, Audio, BadPacket, Receiver, is_estimate_from, played_from_stored }
import ./spread { Settings }
import ./timed { Stamp, header_in, is_timed, plain_in, stamp_in }
import ./timekeeper { Timekeeper }

pub type Listener {
  receiver: Receiver,
  timekeeper: Timekeeper,
  is_waiting_to_join: Bool,
  furthest_end: Position = 0,  // Of the groups that a counted packet belongs to.
  newest_stamp: Stamp = 0,     // Of the packets that counted.

  // For proofs: how it was made, every packet that counted, and how much was played by hand.
  settings: ProofOnly<Settings>,
  joins: ProofOnly<Bool>,
  pub readonly counted: ProofOnly<List<List<u8>>> = proof_only([]),
  pub readonly played_by_hand: ProofOnly<Position> = proof_only(0),
}
  claim @receiver.frame() == @settings.samples_per_packet
  claim @timekeeper.delay_limit == @settings.delay_limit
  claim @timekeeper.all_lags.size == @counted.size

  claim every bytes in @counted { is_timed(bytes) and header_in(bytes).end() <= @furthest_end }
  claim @furthest_end == 0 or any bytes in @counted { header_in(bytes).end() == @furthest_end }
  claim every bytes in @counted { stamp_in(bytes) <= @newest_stamp }
  claim @newest_stamp == 0 or any bytes in @counted { stamp_in(bytes) == @newest_stamp }
  claim if @counted.is_empty() { @stored().is_empty() }

  // Once a packet has counted or a sample has been played, it's too late to join.
  claim @is_waiting_to_join == (@joins and @counted.is_empty() and @played_by_hand == 0)
  claim @start() == 0 or (@joins and any plain in @stored() { header_of(plain).start == @start() })

  // Only playing by hand goes beyond the last known group, or gets ahead of the clock. So no packet
  // brings the position near the end of the longest stream.
  claim @start() + @played_by_hand <= @position() <= @furthest_end + @played_by_hand
  claim @furthest_end <= 1 << 61
  claim @played_by_hand > 0 or @position() == @start() or @timekeeper.has_reached(@position())

  claim every pub method {
    @settings == old @settings
      and @lead_limit() == (old self).lead_limit()
      and @joins == old @joins
      and @timekeeper.margin == old @timekeeper.margin
  }

  claim every pub method except [receive] {
    @counted == old @counted and @stored() == (old self).stored() and @start() == (old self).start()
  }

// `margin` is how much longer than the quickest packets the others may take. `max_lead` is how far
// a group may start beyond both the playing position and the clock's point. A listener that
// `joins` starts at the group of its first packet, and any other at sample 0.
pub fn Listener.new(
  settings: Settings,
  margin: Int,
  max_lead: Int = Int.max_value(),
  joins: Bool = false,
) -> Listener {
  require margin >= 0, max_lead >= 0
  claim result.position() == 0 and result.counted.is_empty() and result.played_by_hand == 0
  claim result.settings == settings and result.lead_limit() == max_lead and result.joins == joins
  claim result.timekeeper.margin == margin and result.timekeeper.latest == Int.min_value()

  Listener {
    receiver: Receiver(settings, max_lead),
    timekeeper: Timekeeper(settings.delay_limit, margin),
    is_waiting_to_join: joins,
    settings: proof_only(settings),
    joins: proof_only(joins),
  }
}

// The position in the stream of the next sample to be played.
pub fn Listener.position(self) -> Position { @receiver.position }

// Takes a timed packet, with the time that it arrived. One that's stored counts, and so does a late
// one unless a packet with a later stamp has counted. Any other changes nothing.
pub fn Listener.receive(edit self, bytes: [u8], time: Int) -> ignorable Arrival fails BadPacket {
  spec header = header_in(bytes)
  spec is_outdated = (old self).has_counted_after(stamp_in(bytes))
  spec is_joining = old @is_waiting_to_join

  claim never panics
  claim @played_by_hand == old @played_by_hand
  claim if fails or result == :repeated or (result == :late and is_outdated) {
    identical(self, old self)
  } else {
    now = max(time, old @timekeeper.latest)
    @counted == old @counted + [bytes]
      and @timekeeper.latest == now
      and @timekeeper.all_lags == old @timekeeper.all_lags + [i128(now) - stamp_in(bytes)]
      and @timekeeper.last_ask == old @timekeeper.last_ask
      and @timekeeper.is_playing == old @timekeeper.is_playing
      and (not @timekeeper.is_playing or @timekeeper.lag_in_use == old @timekeeper.lag_in_use)
  }

  // Only the packet that it joins at moves the position.
  claim if is_joining and is_timed(bytes) {
    succeeds and result == :stored and @start() == header.start and @position() == header.start
  } else {
    @start() == (old self).start() and @position() == (old self).position()
  }

  claim @stored()
    == if succeeds and result == :stored {
      (old self).stored() + [plain_in(bytes)]
    } else {
      (old self).stored()
    }

  claim if succeeds {
    every position: Int {
      if position >= @position() and header.covers(position) { are_covering(@stored(), position) }
    }
  }

  // The reason that it gives is a true one.
  claim (fails :malformed) == not is_timed(bytes)
  claim (fails :too_early)
    == (is_timed(bytes) and not is_joining and (old self).is_beyond_lead(header.start, time))
  claim if fails :conflicting {
    any other in @stored() { not header.is_compatible(header_of(other)) }
  }

  claim if is_timed(bytes) {
    has_none_due = every position: Int {
      if position >= @position() { not header.covers(position) }
    }

    (succeeds and result == :late) == has_none_due
  }

  // Within the margin, none of a packet's samples has been played before it comes.
  claim if is_timed(bytes) and @played_by_hand == 0 and (old self).is_within_margin(bytes, time) {
    every position in @start()..@position() { not header.covers(position) }
  }

  arriving = timed.decode(bytes) else fail :malformed
  prove header.covers(header.start + header.lane)
  if @is_waiting_to_join {
    @receiver = @receiver.restarted_at(arriving.shape.start)
    @is_waiting_to_join = false
  }

  arrival = @receiver.receive_at(arriving.plain, @timekeeper.point_at(time))

  // An old copy's lag says nothing of the network now, and enough of them would stop the playing.
  if arrival == :stored or (arrival == :late and arriving.stamp >= @newest_stamp) {
    @timekeeper.note_packet(time, arriving.stamp)
    @furthest_end = max(@furthest_end, arriving.shape.end())
    @newest_stamp = max(@newest_stamp, arriving.stamp)
    @counted = proof_only(@counted + [bytes])
  }

  arrival
}

// The oldest samples that were due, and how many more are.
pub data Answer { audio: Audio, more_due: Int }

// Plays what's due at a time, up to `most` samples. That may be more or fewer than have passed
// since the last ask.
pub fn Listener.ask(edit self, time: Int, most: Size) -> Answer {
  spec given = result.audio.samples.size

  claim never panics
  claim @position() == (old self).position() + given and @played_by_hand == old @played_by_hand
  claim (old self).is_played_as(result.audio.samples, result.audio.estimated)

  // What was due is what's before both the clock's point and the furthest end.
  claim result.more_due >= 0 and given == min(given + result.more_due, most)
  claim given + result.more_due == match @point_at(time) {
    some(point) => max(min(point, @furthest_end) - (old self).position(), 0)
    none => 0
  }

  claim given + result.more_due == 0
    or any bytes in @counted { @position() + result.more_due <= header_in(bytes).end() }

  claim @timekeeper.latest == max(time, old @timekeeper.latest)
  claim @timekeeper.all_lags == old @timekeeper.all_lags
  claim @timekeeper.has_moved_from(old @timekeeper)
  claim @timekeeper.last_ask == @timekeeper.latest
  claim @timekeeper.is_playing == (old @timekeeper.is_playing or given > 0)

  // Nothing is due beyond the last known group, since the speaker may have stopped there.
  due = @timekeeper.note_ask(time, most, @position(), end: @furthest_end)
  count = min(due, most)
  audio = @receiver.play(count)
  proof played_from_stored(old @receiver, audio.samples, audio.estimated)
  Answer { audio, more_due: due - count }
}

// Plays the next `count` samples, whether or not they're due, as at the end of a call whose last
// groups were lost.
pub fn Listener.play(edit self, count: Size) -> Audio {
  claim result.samples.size == count and (old self).is_played_as(result.samples, result.estimated)
  claim @position() == (old self).position() + count
  claim @played_by_hand == old @played_by_hand + count and identical(@timekeeper, old @timekeeper)
  claim never panics except [packet.advance]

  if count > 0 { @is_waiting_to_join = false }
  audio = @receiver.play(count)
  proof played_from_stored(old @receiver, audio.samples, audio.estimated)
  @played_by_hand = proof_only(@played_by_hand + count)
  audio
}

// Like play, but fills the caller's buffers, which have to be the same size.
pub fn Listener.play_into(edit self, edit samples: [i16], edit estimated: [Bool]) {
  require estimated.size == samples.size
  claim (old self).is_played_as(samples, estimated)
  claim @position() == (old self).position() + samples.size
  claim @played_by_hand == old @played_by_hand + samples.size
  claim identical(@timekeeper, old @timekeeper)
  claim never panics except [packet.advance]

  if samples.size > 0 { @is_waiting_to_join = false }
  @receiver.play_into(edit samples, edit estimated)
  proof played_from_stored(old @receiver, samples, estimated)
  @played_by_hand = proof_only(@played_by_hand + samples.size)
}

// Bytes for the sender's `hear`, which describe the recent losses. Send one a few times a second.
pub fn Listener.report(self) -> List<u8> {
  claim never panics
  claim @receiver.is_reported_as(result)

  @receiver.report()
}
