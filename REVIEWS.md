# Reviews

## 2027-01-08, at 45d41c9
**No bug found.**

### For the owner to decide
README.md or NOTES.md allows each of these, but a user could be hurt. The tolerance is half a percent, and other settings have their defaults unless they're given.

1. **Slightly uneven late frames can make a variable display stutter at every frame.** Take a 50 Hz console with no lead, and 3,000 frames that take 3 and 4 ms in turn. On 48-120 Hz or 48-144 Hz there are 2,997 stutters. A fixed 120 Hz has none, a fixed 144 Hz has 480, and 40-120 Hz has none. A 4 ms lead with frames of 5 and 6 ms is as bad. README.md says only that such frames "can still stutter".
2. **So can a slightly slow machine, even with frames of one cost.** Take the same console with the default lead, and 3,000 frames of 21 ms. There are 2,999 stutters on 48-120 Hz, and 1,499 on 48-144 Hz. A fixed 120 Hz has none, a fixed 144 Hz has 72, and 40-120 Hz has 1. Rule 9 only covers a machine that keeps up.

   In both, the console's rate is just above the display's slowest, as a PAL game's is on a display that starts at 48 Hz. An earlier ticket asked that the answers stay for plans like these, with one refresh for each frame. Should they still?
3. **The old game is still seen after a wipe.** This is the open question in NOTES.md. A 50 Hz console blends on a fixed 60 Hz, and its frames take 3 ms. The old game draws (200, 200). After three refreshes I wipe to 0, and the new game draws 100 in the first pixel. The next screens are (200, 200), (160, 120) and (100, 0), so the old border lasts two more refreshes.

### What I tried
- 24,000 runs through the project's audit and plain pacer, with real consoles and displays, up to 1,800 frames, hitches, margins and leads of up to five frames.
- 40,000 runs from a built program that imports the package, with rates from 1 Hz to 1 MHz. `run`, a Pacer that never forecasts and a Player agreed at every refresh. The Player had random wipes and failed tries, and was copied and restored. What it lent and showed matched a plain model.
- 64,888 runs of 5,000 equal frames, on displays that wait. None had more than 4 stutters.
- 69,120 runs compared with one setting changed. With a machine that keeps up, a margin, a longer lead, blending at the default lead and a single hitch never added many stutters. A variable display in place of a fixed one did, as above.
- A hitch on 59.5-60 Hz, which rule 10 excuses. It got its delay back. Also no frames at all, and a first frame that takes 36 years.
- The demo, the benchmark, and `stet prove` in an importer.
- Slips in a scratch copy. `stet prove` refused a wipe with the wrong color, a lost wipe, a wipe that allocates, and a buffer spoiled after a failed try. It passed a Player that halves the cost that `draw` returns, and one that paints over what `draw` left. Tests caught both, and README.md should say that this is only tested.

## 2027-01-08, at 04e66af
**One bug found.** Throughout, the tolerance is half a percent, and other settings have their defaults unless they're given.

### Bug: slightly late frames stutter, though the display has the range to wait for them all
**Input.** A console makes 30,000 frames in 1,001 seconds, on 60-90 Hz, with a 6 ms lead. Frame 0 takes 3 ms, and 3,000 more take 9 and 6.1 ms in turn. So none is more than 3 ms late, which is 9% of a frame.

**The right answer** is no stutter. NOTES.md says that a display waits "so that a slightly late frame doesn't become a stutter", and the owner's ticket in d6b2141 says that it "must not". The planned refreshes are 11.1 ms apart and the display allows 16.7 ms, so it can wait 5.5 ms without foresight. The same run has no stutter on the narrower 70-90 Hz, whose refreshes 60-90 Hz could copy. It had none on 60-90 Hz at 8ea9d05, before that ticket.

**What it did.** There are 2,998 stutters, and the worst delay is 20.1 ms, where it used to be 9 ms. The first five frames are enough to show it. Their delays are 6, 9, 9, 20.1 and 9 ms, with 2 stutters.

These have the same lead, first frame and length:

| Frames in 1,001 seconds | Display | Costs in turn | Stutters | At 8ea9d05 | On a narrower display |
|-|-|-|-|-|-|
| 24,000 | 48-75 Hz | 10 and 6.1 ms | 2,998 | 0 | 0 on 55-75 Hz |
| 60,000 | 60-120 Hz | 10.5 and 6.1 ms | 2,624 | 0 | 0 on 75-120 Hz |

Random costs show it less often. With the first settings and costs of 6 to 10 ms, ten runs had 46 to 74 stutters each, and none on 66-90 Hz.

README.md does say that late frames whose costs vary "can still stutter". I count this all the same, since it goes against the owner's answer and used to work. It differs from the last review's first case, where a frame came later than the display could wait.

### For the owner to decide
README.md or NOTES.md allows each of these, but a user could be hurt.

1. **A display that's planned at its slowest rate can't wait at all.** A 24 Hz console on 48-75 Hz gets the fewest refreshes, 48 Hz, though 72 Hz fits too. With a 6 ms lead, 3,000 frames take 3 ms, except that one in 100 takes 6.001 ms. There are 60 stutters. Should the plan leave room to wait?
2. **A barely late frame every few seconds keeps a hitch's delay for good.** An NES is on 48-60 Hz, with a 6 ms lead. 36,000 frames take 3 ms, except that frame 100 takes 52 ms and every 190th takes 6.1 ms. The mean delay is 18.5 ms. With every 250th it's 6.2 ms. Should a frame that's 0.1 ms late start the count again?
3. **Blending stops preventing stutters while the machine still keeps up.** A 50 Hz console blends on a fixed 60 Hz. 3,000 frames of 16 ms have no stutter, and frames of 17 ms have 600, even with a 100 ms lead. That's as many as without blending, though the worst is half the size. Only NOTES.md warns of it.
4. **A faster display can be much less even.** 3,001 frames of 1 ms from a 120 Hz console have no stutter on 48-75 Hz, with 1,500 dropped. On 48-80 Hz they have 2,000 stutters, with 1,000 dropped. The first trades half the frames for even motion, which the owner declined for 48-100 Hz.

### What I tried
I used importers and checks of my own, and none of the project's test helpers. Only the first of these found a fault.
- 786,000 runs in which no frame is later than the display can wait, or than 30% of a frame.
- 835,000 plans against exact fractions, with rates near the limits of 32 bits, and tolerances just above and below what's needed.
- A Pacer's picture, counts and figures after each of 17 million refreshes, against a recount.
- 28,000 runs with and without one hitch, looking for delay, stutters or drops that last.
- A search for a run that breaks rule 9, with 150,000 runs of up to 20,000 frames, on ranges as narrow as 0.001%. The worst had 2 stutters.
- 1.5 million pairs of runs for rule 12, with costs in whole milliseconds so that there are many ties.
- `blend` on every pair of channel values at every weight, in unaligned slices, and 1,500 runs of a Player with leads of up to 36 years. Builds for AVX-512, AVX2, development and JavaScript all agreed.
- A Pacer for 2.2 billion frames, which didn't drift. Also bad settings and picture sizes, which all panic, and a 4K Player's peak memory, which is three pictures.
