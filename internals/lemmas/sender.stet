// Why a sender's packets carry the stream, and leave in time.

part of sender

pub proof fn sent_is_spoken(sender: Sender) {
  claim every bytes in sender.sent() { is_cut_from(bytes, 0, sender.spoken) }
  claim are_in_sending_order(sender.sent()) and packet.are_compatible(sender.sent())
}

// A backlog can wait for as long as it's short of a group of the widest spread.
pub proof fn short_backlog_can_wait(sender: Sender, wait: Int) {
  require sender.backlog() + wait <= sender.longest_group()
  claim sender.has_sent_all_older_than(sender.settings.delay_limit - wait + 1)
}

// All that's before the first waiting packet's group has left, or if there's none, the open group.
proof fn earlier_groups_have_left(sender: Sender) {
  spec waiting = sender.outbox.packets
  spec start = if waiting.size > 0 { header_of(waiting[0]).start } else { sender.group_start }
  claim every position in 0..start { are_covering(sender.sent(), position) }
}

// How many of a group's first `count` lanes are sent before a turn.
spec fn lanes_before(spread: Int, count: Int, turn: Int) -> Int {
  claim if 0 <= count <= spread and turn == 0 { result == 0 }
  claim if 0 <= count <= spread and turn == spread { result == count }

  if count <= 0 { return 0 }
  lanes_before(spread, count - 1, turn) + if turn_of(spread, count - 1) < turn { 1 } else { 0 }
}

proof fn one_lane_a_turn(spread: Int, count: Int, turn: Int, lane: Int) {
  require 0 <= count <= spread, 0 <= lane
  require every other in 0..spread { (other == lane) == (turn_of(spread, other) == turn) }
  claim lanes_before(spread, count, turn + 1)
    == lanes_before(spread, count, turn) + if lane < count { 1 } else { 0 }

  if count > 0 { one_lane_a_turn(spread, count - 1, turn, lane) }
}
