# Notes
README.md explains the terms that these rules use.

## Rules that must always hold
1. Every sample that arrives in time is played unchanged, in its original position, and the mask marks just the others, as estimates.
2. `play` gives exactly as many samples as I ask for, whatever was lost, repeated or reordered.
3. An estimate is never louder than the louder of the samples that it came from.
4. Spreading never delays my voice by more than the limit, whatever a report says, and packets are hurried only where the limit needs it.
5. The spread changes only between groups, and no report narrows it to less than the floor.
6. A report never counts a packet that was stored, and never counts a loss twice.
7. No bytes from the network can crash either end, and no times can crash a listener.
8. A refused packet changes nothing, and nor do late copies of earlier packets, however many.
9. Keeping time never skips, repeats or changes a sample. A listener's answers, joined up, are the stream from its starting point, and nothing comes due that wasn't spoken.
10. If the speaker keeps the delay limit, and no two lags differ by more than the margin, a packet given on arrival is in time for all its samples from the starting point on, unless I play by hand or the lead limit refuses it.
11. On a perfect network, a call that's run as README.md says loses no speech.

## Other rules

### Sending
- A packet from `next_packet` counts toward the pace as one from `due_packet` does. One that leaves ahead of the pace doesn't hold up the next.
- The frames that are pushed add up until `due_packet` returns none, or a push begins with no packet waiting. So two pushes of a frame between calls can give two packets.
- A report is newer than another only if more had been played when it was made. One that isn't is ignored, even if its burst is shorter.

### Receiving
- If a packet comes twice with different samples, or two groups overlap, the first to arrive is kept. A group that overlaps is refused even after the first has been played.
- A hole of up to 15 samples gets a straight line between its neighbors. In a longer one, the sound fades to silence over 16 samples, and back in over the last 16.
- A stretch that was played counts as lost while nothing has come for it, so a packet that then comes can make a report give a shorter burst than the one before. What was counted up to the end of a group that has finished playing is final.
- Each missing packet of a stored group counts as one, however short it is, and a burst runs on from one group into the next.
- A burst stays in the reports for 250 to 500 frames, from the end of the group or the empty stretch that it ended in.

### Keeping time
- A listener takes only timed packets, and a receiver only plain ones. A timed packet is malformed if it's stamped before its group's end, or after 2^61. That leaves room to play by hand wherever a packet makes a listener join.
- A time earlier than one already taken, from an ask or a packet that counted, is treated as that one.
- Until an ask has given a sample, the lag in use is the least lag of the last 100 packets that counted. After that it moves only at an ask, even one that gives nothing. It rises to that least lag at once, or falls toward it by 1% of the time since the last ask, rounded up.
- The lead limit is measured to the start of a packet's group. It uses the clock's point at the arrival, without the arriving packet's own lag.
- Playing 0 samples by hand doesn't stop a listener joining. Once it has joined, packets of earlier groups are late, and those of its first group that it missed are lost.
