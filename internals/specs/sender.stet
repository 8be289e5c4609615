// The terms that the sender's claims use.

part of sender

// The packets that have left, in order.
pub spec fn Sender.sent(self) -> [List<u8>] { @made[..@made.size - @outbox.packets.size] }

// How many packets have been made, and haven't left.
pub spec fn Sender.waiting(self) -> Int { @outbox.packets.size }

// How many pushed samples no packet has paid for. The pace calls for a packet if it's above 0.
pub spec fn Sender.unpaid(self) -> Int { @spoken.size - @outbox.paid_for }

// Whether a packet that has left since an earlier time paid for a frame, if anything was unpaid.
spec fn Sender.has_paid_since(self, earlier: Sender) -> Bool {
  @outbox.paid_for == earlier.outbox.paid_for + if earlier.unpaid() > 0 { @frames(1) } else { 0 }
}

// Whether a packet could be kept through a push, with its group's first sample within the limit.
pub spec fn Sender.could_keep(self, bytes: [u8], push: Int) -> Bool {
  @spoken.size + push - header_of(bytes).start <= @settings.delay_limit
}

// A number of frames, in samples.
pub spec fn Sender.frames(self, count: Int) -> Int { count * @settings.samples_per_packet }

spec fn Sender.longest_group(self) -> Int { @frames(@settings.widest_spread()) }

// The floor, as far as the delay limit allows.
spec fn Sender.allowed_floor(self) -> Int { min(@floor, @settings.widest_spread()) }

pub spec fn Sender.has_settings(self, settings: Settings) -> Bool { @settings == settings }

pub spec fn Sender.delay_limit(self) -> Int { @settings.delay_limit }

// How much is waiting to be sent, in samples. Each packet takes a frame, even if it isn't full.
//
// This is no part of the pace that `due_packet` keeps. It, and the claims that use it, serve only
// `pacing_by_hand_keeps_the_limit`, which is the proof for a caller who paces `next_packet`.
pub spec fn Sender.backlog(self) -> Int { @frames(@outbox.packets.size) + @gathered.size }

// Whether every sample that was spoken at least this long ago has left in a packet.
pub spec fn Sender.has_sent_all_older_than(self, age: Int) -> Bool {
  every position in 0..@spoken.size {
    if @spoken.size - position >= age { are_covering(@sent(), position) }
  }
}

// Whether the packets that were made since an earlier time have the spreads that were set then: one
// for the group that had begun, and one for those after it.
spec fn Sender.has_spreads_set_by(self, earlier: Sender) -> Bool {
  earlier.made.is_prefix_of(@made) and every bytes in @made[earlier.made.size..] {
    header = header_of(bytes)
    header.start >= earlier.group_start
      and header.spread
        == if header.start == earlier.group_start { earlier.spread } else { earlier.next_spread }
  }
}

// Whether some packets carry all of a stretch of the stream and nothing else, in sending order.
// That order gives each position one group, and so one spread.
pub spec fn are_dealt_from(packets: [List<u8>], start: Int, samples: [i16]) -> Bool {
  every bytes in packets { is_cut_from(bytes, start, samples) }
    and are_in_sending_order(packets)
    and every position in start..start + samples.size { are_covering(packets, position) }
}

// Whether some bytes are a packet, each of whose samples is the stream's own for that position.
pub spec fn is_cut_from(bytes: [u8], start: Int, samples: [i16]) -> Bool {
  header = header_of(bytes)
  is_packet(bytes)
    and start <= header.start
    and header.end() <= start + samples.size
    and every position in header.start..header.end() {
      if header.covers(position) { sample_in(bytes, position) == samples[position - start] }
    }
}

pub spec fn are_in_sending_order(packets: [List<u8>]) -> Bool {
  every later in 0..packets.size {
    every earlier in 0..later {
      header_of(packets[earlier]).comes_before(header_of(packets[later]))
    }
  }
}

spec fn is_within_limit(settings: Settings, spread: Int) -> Bool {
  (2 * spread - 1) * settings.samples_per_packet <= settings.delay_limit
}

// Whether a spread is the narrowest that's at least twice a burst, and at least 2, as far as the
// limit allows.
spec fn suits_burst(settings: Settings, spread: Int, burst: Int) -> Bool {
  wanted = max(2, 2 * burst)
  is_widest = spread == 16 or not is_within_limit(settings, 2 * spread)
  (spread >= wanted or is_widest) and spread / 2 < wanted
}

// The spread in the packet's header fits the limit, and it carries at most a frame of samples.
spec fn is_packet_within_limit(settings: Settings, bytes: [u8]) -> Bool {
  13 < bytes.size <= 13 + 2 * settings.samples_per_packet and is_within_limit(settings, bytes[1])
}
