# Notes

## Open questions
- **What does the delay limit cover?** Here it covers gathering a group and then sending its packets one to a frame, so a spread of N needs 2N - 1 frames. It doesn't cover the network. If the limit was meant for gathering alone, spreads could be up to twice as wide, and `delay_of` is the function to change.
- **How does the receiver learn the input's length?** Any packet may be lost, even the last, so packets can't tell it. The caller says how many samples to play: a frame at a time in a call, or the sender's count for a recording.

## Rules that must always hold
1. Every sample that arrives in time is played unchanged, in its original position.
2. I hear exactly as many samples as I ask for, whatever was lost, repeated or reordered.
3. The mask marks the samples that were estimated, and no others.
4. Spreading never delays my voice by more than the limit, whatever a report says.
5. The spread changes only between groups.
6. An estimate is never louder than the louder of the samples that it came from.
7. No bytes from the network can crash either end, and a refused packet changes nothing.

## Other rules
- A sample is in time if its packet is received before that sample is played, even if the packet's earlier samples were missed.
- If a packet comes twice with different samples, or two groups overlap, the first to arrive is kept.
- A packet has 1 to 4,095 samples. The delay limit has to be at least one packet.
- With no `max_lead`, a receiver keeps a packet however early it is.
- A hole of up to 15 samples gets a straight line between its neighbors. In a longer one, the sound fades to silence over 16 samples, and back in over the last 16.
- A group's packets are sent in bit-reversed order, so losing up to half a group's worth in a row never takes three neighboring samples from full groups of the same spread.
- A sender starts at the widest spread allowed. After a report it uses the narrowest that's at least twice the longest recent burst, and at least 2, as far as the limit allows.
- A burst stays in the reports for 250 to 500 frames. A packet that comes before its group has finished playing, and still has a sample due, isn't counted as lost.
- A report about more samples than were pushed is ignored.
