# Notes

## Rules that must always hold
1. Every sample that arrives in time is played unchanged, in its original position.
2. `play` gives exactly as many samples as I ask for, whatever was lost, repeated or reordered.
3. The mask marks the samples that were estimated, and no others.
4. Spreading never delays my voice by more than the limit, whatever a report says.
5. The spread changes only between groups.
6. An estimate is never louder than the louder of the samples that it came from.
7. No bytes from the network can crash either end, no times can crash a listener, and a refused packet changes nothing.
8. A report never counts a packet that was stored, and never counts a loss twice.
9. Keeping time never skips, repeats or changes a sample. A listener's answers, joined up, are the stream from its starting point, and nothing comes due that wasn't spoken.
10. If the speaker keeps the delay limit, and no two lags differ by more than the margin, a packet given on arrival is in time for all its samples from the starting point on, unless I play by hand or the lead limit refuses it.
11. No report narrows the spread to less than the floor.
12. Packets are hurried only where the delay limit needs it.
13. Late copies of earlier packets, however many, change nothing that I hear.
14. On a perfect network, a call that's run as README.md says loses no speech.

## Other rules
- The delay limit covers gathering a group and sending its packets one to a frame. It ends when a packet leaves, so it covers neither the network nor the listener's buffer. Where the limit and that pace conflict, `due_packet` keeps the limit.
- Each frame that's pushed makes one packet due, and a packet from `next_packet` counts as that one too. A packet that leaves before it's due doesn't hold up the next. Frames add up until `due_packet` returns none, or a push begins with no packet waiting. So two pushes of a frame between calls can give two packets.
- A sample is in time if its packet is received before that sample is played, even if the packet's earlier samples were missed.
- If a packet comes twice with different samples, or two groups overlap, the first to arrive is kept. A group that overlaps is refused even after the first has been played.
- A packet has 1 to 4,095 samples. The delay limit has to be at least one packet.
- Only `max_lead` bounds the groups held. With none, a receiver or a listener keeps a packet however early it is.
- A hole of up to 15 samples gets a straight line between its neighbors. In a longer one, the sound fades to silence over 16 samples, and back in over the last 16.
- A group's packets are sent in bit-reversed order, so losing up to half a group's worth in a row never takes three neighboring samples from full groups of the same spread.
- Until it has used a report, a sender has the widest spread allowed, whatever its floor. After that it uses the narrowest that's at least twice the last used report's burst, at least 2 and at least the floor, as far as the limit allows.
- A new floor applies at once to every group that hasn't begun. A group that has begun keeps its spread, by rule 5, and isn't ended early.
- A packet that still has a sample due when it comes isn't lost, however much of its group was played. One with no sample due is late, and lost.
- A stretch that was played counts as lost while nothing has come for it. Once a packet of a group is stored, no part of that group counts until it has finished playing, so a report can give a shorter burst than the one before. Then its missing packets count as one each, however short, in sending order, and a burst runs on from one group into the next.
- What was counted up to the end of a group that has finished playing is final.
- A burst stays in the reports for 250 to 500 frames, from the end of the group or the empty stretch that it ended in.
- A report about more samples than were pushed is ignored. So is one made with nothing more played since the last that was heard, even if its burst is shorter.
- A listener takes only timed packets, and a receiver only plain ones. A timed packet is malformed if it's stamped before its group's end, or after 2^61. That leaves room to play by hand wherever a packet makes a listener join.
- A stored packet counts. So does a late one, unless it's stamped earlier than one that has counted. So a late copy with the newest stamp counts, and 100 of them in an outage put a listener behind. Any other packet changes nothing, so its time isn't taken either. A copy that comes after its samples were played is answered as late.
- A time earlier than one already taken, from an ask or a packet that counted, is treated as that one.
- Until an ask has given a sample, the lag in use is the least lag of the last 100 packets that counted. After that it moves only at an ask, even one that gives nothing. It rises to that least lag at once, or falls toward it by 1% of the time since the last ask, rounded up.
- The clock's point is the time less the lag in use, the delay limit and the margin. Unplayed samples before it are due, up to the furthest end of a counted packet's group.
- A listener's lead limit counts from the playing position, or from the clock's point at the arrival if that's further on. That point doesn't use the arriving packet's own lag. A listener that's more than `max_lead` behind the speaker refuses every new packet, and has to be replaced by one that joins.
- A listener that joins starts at the group of its first well-formed packet, unless a sample has been played by hand. Playing 0 samples doesn't stop it joining. Packets of earlier groups are late, and those of its first group that it missed are lost.
