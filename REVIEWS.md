# Reviews

## 2027-01-08, at 45d41c9
**No bug found.**

### For the owner to decide
README.md or NOTES.md allows each of these, but a user could be hurt. The tolerance is half a percent, and other settings have their defaults unless they're given.

1. **Slightly uneven late frames can make a variable display stutter at every frame.** Take a 50 Hz console with no lead, and 3,000 frames that take 3 and 4 ms in turn. On 48-120 Hz or 48-144 Hz there are 2,997 stutters. A fixed 120 Hz has none, a fixed 144 Hz has 480, and 40-120 Hz has none. A 4 ms lead with frames of 5 and 6 ms is as bad. README.md says only that such frames "can still stutter".
2. **So can a slightly slow machine, even with frames of one cost.** Take the same console with the default lead, and 3,000 frames of 21 ms. There are 2,999 stutters on 48-120 Hz, and 1,499 on 48-144 Hz. A fixed 120 Hz has none, a fixed 144 Hz has 72, and 40-120 Hz has 1. Rule 9 only covers a machine that keeps up.

   In both, the console's rate is just above the display's slowest, as a PAL game's is on a display that starts at 48 Hz. An earlier ticket asked that the answers stay for plans like these, with one refresh for each frame. Should they still?
3. **The old game is still seen after a wipe.** This is the open question in NOTES.md. A 50 Hz console blends on a fixed 60 Hz, and its frames take 3 ms. The old game draws (200, 200). After three refreshes I wipe to 0, and the new game draws 100 in the first pixel. The next screens are (200, 200), (160, 120) and (100, 0), so the old border lasts two more refreshes.

### What I tried
- 24,000 runs through the project's audit and plain pacer, with real consoles and displays, up to 1,800 frames, hitches, margins and leads of up to five frames.
- 40,000 runs from a built program that imports the package, with rates from 1 Hz to 1 MHz. `run`, a Pacer that never forecasts and a Player agreed at every refresh. The Player had random wipes and failed tries, and was copied and restored. What it lent and showed matched a plain model.
- 64,888 runs of 5,000 equal frames, on displays that wait. None had more than 4 stutters.
- 69,120 runs compared with one setting changed. With a machine that keeps up, a margin, a longer lead, blending at the default lead and a single hitch never added many stutters. A variable display in place of a fixed one did, as above.
- A hitch on 59.5-60 Hz, which rule 10 excuses. It got its delay back. Also no frames at all, and a first frame that takes 36 years.
- The demo, the benchmark, and `stet prove` in an importer.
- Slips in a scratch copy. `stet prove` refused a wipe with the wrong color, a lost wipe, a wipe that allocates, and a buffer spoiled after a failed try. It passed a Player that halves the cost that `draw` returns, and one that paints over what `draw` left. Tests caught both, and README.md should say that this is only tested.
