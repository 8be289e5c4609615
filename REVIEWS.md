# Reviews

## 2027-01-08, at 5a98ca1

### What I tried
All of it was through a separate program that adds the package, in an optimized build.
- 20,000 random calls against a model of my own, with packets of 1 to 4,095 samples, flushes, good and bad floors, stale reports, loss, repeats and reordering. Every sample, mask, estimate, spread and wait was right.
- 3,000 random senders with no floor, against the package as it was before the floor. The packets were the same.
- README.md's first example, the demo and the benchmark, which do as it says.
- Pacing as `next_push` and the limit vary, and live calls with outages, pauses, stale copies and clocks that jump.
- An hour's 360,000 packets, all given before playing. They took 0.2 s in order, 0.4 s reversed and 41 s shuffled, a cost that the owner has already accepted.

### Bugs
**1. `due_packet` sends a whole group at once when the limit doesn't need it, so a 10 ms outage is a 40 ms dropout.**
- Input: `Settings(160, 1600)`, which is 10 ms packets and a 100 ms limit. The microphone gives 160 samples at a time but may give up to 512, so after each push of 160 the speaker takes all of `due_packet(512)`, as README.md's live call does. There's no flush.
- Right answer: the first twelve pushes give 0, 0, 0, 1, 1, 1, 1, 1, 1, 1, 1, 1 packets. README.md says that `due_packet` "gives a packet a frame, and hurries them where the limit needs it", and NOTES.md lets the pace give way only where it conflicts with the limit. Here it doesn't. At that pace no sample that's kept back is older than 957, so even a push of 512 leaves it at 1,469, within 1,600.
- What it did: 0, 0, 0, 4, 0, 0, 0, 4, 0, 0, 0, 4. No sample waited more than 640.
- Harm: I ran a minute's call to a listener, with a floor of 4, losing what left at every 101st push. It had 14 dropouts, the longest of 640 samples. With `due_packet(160)`, the same pushes and outages gave none, and no hole longer than one sample.
- Also seen with a limit of 2,240 and `due_packet(1024)`, and with 4,800 and `due_packet(1280)`, where all eight packets leave together. With 2,400 and `due_packet(1280)`, so do both packets at a spread of 2.

**2. A caller that paces `next_packet` itself could be later than README.md said was proved.** I've corrected README.md, so this needs no change to the code unless the owner wants the old wording to hold.
- Input: `Settings(160, 1120)`. Push 16 samples, flush and take every packet. Then push 16 at a time, and call `next_packet` whenever `position()` is a multiple of 160.
- Right answer, by the old wording: a sample leaves by the end of the push in which it reaches the limit, so it waits under 1,136.
- What it did: samples waited 1,261. They wait 1,117 if the caller counts its frames afresh from the flush, which the claim assumes and README.md didn't say.

### For the owner to decide
These follow the rules in NOTES.md, but could hurt a user. Each is a minute's call with `Settings(160, 2400)`, and README.md's listener (a margin of 320 and a `max_lead` of 160,000), asked every 160 samples.
- **Should a listener survive its clock being set back, or one wrong time?** With the clock set back 15 s, it refused every packet from 10 s later to the end of the call. Set back 5 s, it went silent for 5 s, and was still 4.4 s further behind at the end. One time that was an hour ahead silenced it a second later, for the rest of the call. README.md doesn't say that `now` has to come from a clock that never jumps.
- **Should copies of packets that were already played count?** A healthy call got 100 copies from 3 s earlier in one go, as an old link might deliver after a phone leaves Wi-Fi. It went silent for 3 s, and 40 s later was still 2.5 s further behind. With copies from 12 s earlier, it refused every later packet, though no new packet had been held up.
- **Should a listener that doesn't join come back from an outage at the very start?** With the first 11 s lost, it refused all 4,900 packets that came, and played nothing. README.md's exceptions to "a call comes back after an outage" leave this one out.
- **Should a short pause in the microphone cost speech?** README.md says to push silence too. When the speaker pushed nothing for 1 s, 8,000 samples were estimated, on a network that lost nothing.

## 2027-01-08, a second review, at fac34fd

### What I tried
I looked where the review above didn't. The code is the same, so its first bug is still open.
- README.md's advice for ends that share a clock, in 30,000 random calls whose pushes don't line up with frames. It found the bug below.
- 2,000 random live calls, with packets of 80 to 4,095 samples, floors, jitter, and drift of up to 500 parts per million. With a margin that covered the jitter and the drift, every sample was heard unchanged.
- 1,200,000 reports against the packets that were really lost. None gave too long a burst, and with no flushes none gave too short a one. At each spread, a burst was remembered for 250 to 500 frames, and losing half a group never took three neighbors.
- The tests in tests/, as JavaScript, as Wasm and optimized. All 56 passed each way.
- The benchmark before and after the floor. The checksums were the same, and so were the times, within the machine's noise. A 24-hour call took 2 s, and no more memory than a minute's.
- Sound cards that ask unevenly, a lag that rises, and two listeners to one sender.

### Bugs
**1. With a short limit, following README.md's "If both ends share a clock" loses up to half of the speech on a perfect network.**
- Input: `Settings(480, 480)`, which is 10 ms packets and a 10 ms limit at 48 kHz. Every 64 samples, the speaker pushes 64 and gives all of `due_packet(64)` straight to a `Receiver`. There's no flush, loss or delay. The receiver plays 480 at time 480, and every 480 after that.
- Right answer: nothing is estimated. README.md says to start once `delay_limit` has passed, and to start later only for other sizes of `play`, a flush, or "a push of nearly half the limit or more". These pushes are 13% of the limit. It also lists as tested that a receiver which waits as described "misses nothing on a perfect network".
- What it did: the first plays had 32, 64, 96, 128 and 160 samples estimated. Over a minute, 1,247,488 of 2,880,000 were (43%), in holes of up to 416. All 6,428 packets were answered `:stored`.
- Also seen with pushes of 128 (30% estimated), with `Settings(160, 160)` and pushes of 7 (47%), and at a spread of 2, with `Settings(441, 1323)` and pushes of 512 (8%). In the random calls, the smallest push that lost samples was 3% of the limit where the widest spread is 1, 37% where it's 2, and 45% or more where it's wider.
- Starting one frame later lost nothing in any of these calls.

### For the owner to decide
These break no stated rule, but could hurt a user. Each is a minute's call with `Settings(160, 2400)` and README.md's listener, asked for buffers of 160.
- **Should README.md's live call cope with a sound card that asks unevenly?** I read `now` from the clock at each ask, and used README.md's `fit`, on a perfect network. With each ask up to 3 ms late, 2,044 of 5,979 buffers were cut or padded with silence. With a card that wants two buffers together every 20 ms, `fit` threw away 44% of the speech, and half of what was played was silence. The listener's answers were right, and their masks showed nothing. The demo only asks at exact times, and README.md doesn't say that they need to be.
- **Should one sender serve several listeners?** README.md doesn't rule it out, and a family's call may have three people. One listener lost four packets in every 101, and had 1 dropout. When the sender also heard reports from a second listener that lost nothing, the first had 24, as each clean report narrowed the spread again.
- **Should README.md warn that a floor makes a rise in lag cost more?** A phone that leaves Wi-Fi is the ticket's reason for a floor, and its lag may rise too. With no loss, a rise of 200 ms cost 8,000 estimated samples with no floor, and 14,560 with a floor of 8. A rise of 50 ms cost none with no floor, and 792 with it.
