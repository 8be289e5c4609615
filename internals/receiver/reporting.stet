// Reports a receiver's recent losses, which losses.stet counts.

part of receiver

// Bytes for the sender's `hear`, which describe the recent losses. Send one a few times a second.
pub fn Receiver.report(self) -> List<u8> {
  claim never panics
  claim @is_reported_as(result)

  // Whatever the rule, the samples that were played and never arrived would fill that many packets.
  claim if report_in(result) is some(it) {
    could_be_missing(it.longest_burst, @stored, @position, @frame())
  }

  spec burst = burst_to_report(@account(), @position, @frame())
  prove is_true_account(@account(), @stored, @start, @counted_to())
      and could_be_missing(burst, @stored, @position, @frame()) by {
    gap_extends_account(self, @counted_to())
    burst_is_missing(@account(), @stored, @start, @counted_to(), @position, @frame())
  }

  // The gap since the last group counts only in this report, as it may be part of the next group.
  var losses = @losses, gap_end = @position
  if @groups.first() is some(next) { gap_end = min(gap_end, next.shape.start) }
  losses.note_gap(@settled, gap_end)

  Report { position: @position, longest_burst: losses.longest_burst(@position) }.encode()
}
