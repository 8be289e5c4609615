# Notes

## Open questions
- **What does the delay limit cover?** Here it covers gathering a group and then sending its packets one to a frame, so a spread of N needs 2N - 1 frames. It doesn't cover the network. If the limit was meant for gathering alone, spreads could be up to twice as wide, and `delay_of` is the function to change.
- **How does the receiver learn the input's length?** Any packet may be lost, even the last, so packets can't tell it. The caller says how many samples to play: a frame at a time in a call, or the sender's count for a recording.

## Rules that must always hold
1. Every sample that arrives in time is played unchanged, in its original position.
2. I hear exactly as many samples as I ask for, whatever was lost, repeated or reordered.
3. The mask marks the samples that were estimated, and no others.
4. Spreading never delays my voice by more than the limit, whatever a report says.
5. The spread changes only between groups.
6. An estimate is never louder than the louder of the samples that it came from.
7. No bytes from the network can crash either end, and a refused packet changes nothing.
