# Notes

## Open questions
- Should the delay limit also cover the listener's buffer? Today it ends when a packet leaves, so a listener whose plays don't line up with the groups has to wait one buffer more, as README.md says. Covering it would take a narrower spread for the same limit.
- Should a receiver limit how many groups it holds? Today only `max_lead` does. Storing a group out of order takes time in proportion to those held, so 160,000 in random order take about 20 s. A limit would refuse a long recording that's all received before it's played, and a tree of groups would be more work for each ordinary packet.

## Rules that must always hold
1. Every sample that arrives in time is played unchanged, in its original position.
2. I hear exactly as many samples as I ask for, whatever was lost, repeated or reordered.
3. The mask marks the samples that were estimated, and no others.
4. Spreading never delays my voice by more than the limit, whatever a report says.
5. The spread changes only between groups.
6. An estimate is never louder than the louder of the samples that it came from.
7. No bytes from the network can crash either end, and a refused packet changes nothing.
8. A report never counts a packet that was stored, and never counts a loss twice.

## Other rules
- The delay limit covers gathering a group and sending its packets one to a frame. It doesn't cover the network. Where the limit and that pace conflict, `due_packet` keeps the limit.
- A sample is in time if its packet is received before that sample is played, even if the packet's earlier samples were missed.
- If a packet comes twice with different samples, or two groups overlap, the first to arrive is kept. A group that overlaps is refused even after the first has been played.
- A packet has 1 to 4,095 samples. The delay limit has to be at least one packet.
- With no `max_lead`, a receiver keeps a packet however early it is.
- A hole of up to 15 samples gets a straight line between its neighbors. In a longer one, the sound fades to silence over 16 samples, and back in over the last 16.
- A group's packets are sent in bit-reversed order, so losing up to half a group's worth in a row never takes three neighboring samples from full groups of the same spread.
- A sender starts at the widest spread allowed. After a report it uses the narrowest that's at least twice the longest recent burst, and at least 2, as far as the limit allows.
- A packet that still has a sample due when it comes isn't lost, however much of its group was played. One with no sample due is late, and lost.
- A stretch that was played counts as lost while nothing has come for it. Once a packet of a group is stored, no part of that group counts until it has finished playing, so a report can give a shorter burst than the one before. Then its missing packets count as one each, however short, in sending order, and a burst runs on from one group into the next.
- What was counted up to the end of a group that has finished playing is final.
- A burst stays in the reports for 250 to 500 frames, from the end of the group or the empty stretch that it ended in.
- A report about more samples than were pushed is ignored. So is one made with nothing more played since the last that was heard, even if its burst is shorter.
