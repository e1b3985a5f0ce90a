# Notes

## Rules that must always hold
They hold with or without a margin.
1. A buffer is never written while it's being shown, and a half-made frame is never shown.
2. Frames never appear out of order.
3. The speed of the console's timetable is never changed by more than my tolerance. A late console may run frames back to back to regain the timetable, as far as the catch-up limit allows, but it never gets ahead of it.
4. Every frame that's made is counted exactly once, as shown, blended or dropped.
5. My display is never refreshed sooner or later than its limits allow.
6. Blending never lets one color channel spill into another.
7. A picture that stays up more than 30% of a frame beyond its turn, before the next frame appears, is always counted as a stutter.
8. If my machine keeps up, so that no frame takes longer than the planned frame period, the game keeps to my tolerance and loses no time, whatever my other settings are.
9. If my frames all take the same time and my machine keeps up, a display that waits for them settles into even motion. With any lead of up to two frames, the run has at most 4 stutters, however long it is.
10. A hitch doesn't cost me delay for good, whatever slightly late frames follow it. On a display that waits for frames, count those that were finished by when they were due, since the last that was more than slightly late or since the run began. While that count is 300 or more, every further frame that's on time or slightly late appears within 30% of a frame of when it's due. A frame is due one lead after its place on the timetable, as moved by any time lost. A display whose top rate is less than 1% above its slowest is excused.
11. A frame may be dropped to get my delay back, but never to make up 30% of a frame or less.
12. A margin costs me nothing until there's a miss. If there's none, and no frame takes longer than the planned frame period, I see the same frames and mixes at the same times as with no margin, apart from extra repeats at the end.
13. A head start is never more than my lead, and never depends on the cost of its own frame or a later one.
14. After a wipe, my drawing is never lent a pixel that was drawn before it.
15. A wipe never changes the pacing. Frames are started and appear at the same times, with the same counts and figures, as if I hadn't wiped.
16. On a display that waits, if my first frame is on time and none is more than slightly late, I see no stutter and lose no frame. A late frame is slightly late if it's late by no more than 30% of a frame, and no more than the display's room, which is the period of its slowest rate less the planned refresh period.

## Other rules
These add to the rules in README.md, and use its terms.

### Times and limits
- Rates are from 1 Hz to 1 MHz, and a cost, a lead or a margin is at most 36 years, since times are 64-bit counts of nanoseconds. A run that passes 292 years panics.
- Time 0 is the first frame's start. A time is its exact value rounded down.

### Plans
- Of two equal speed changes, the slower speed is chosen.
- Where showing every second or third frame of a fast console at the top rate would speed the game up, a variable display slows down instead, as far as it can.

### Buffers and blending
- A waiting frame is only overwritten if the next refresh is sure to pass it over. Otherwise the console waits.
- Waiting for a mix's buffers leaves the console less than a frame late. That loses no time, and is made up even with a catch-up limit of 0.
- A blended run always starts with a blank refresh.
- Channels are blended as they're stored, with no gamma correction.

### Lost time
- A slow frame loses time if it ends more than the catch-up limit after the next one was due, even if a mix delayed its start. The timetable then moves by whole frames, even on a variable display, and the next frame starts without waiting for it, so that one frame can have more than its head start. The loss is reported once that frame is made, so a run's last frame never loses any.

### Judder
- Two frames that appear one after the other give one judder and at most one stutter, however long the screen froze between them. That goes for a run's last frame too, even if it breaks a pattern. A frame that fades in appears when a clean cut would have given it the same light.
- A display that doesn't wait takes its stutter limit from the frame period rounded down, and one that waits takes it from the exact period, as rule 16 needs. So at 60 Hz, judder of exactly 5 ms is a stutter only on the first. The two limits differ by a nanosecond at most.

### A display that waits
- While a late frame is on screen, a display with several refreshes for each frame expects the next to be just as late, and times its repeats so as to be free then. It may use a refresh more or fewer than planned, and a frame that comes sooner may wait until the expected time. If the frame on screen appeared within 30% of a frame of when it was due, the display keeps enough repeats to wait for any slightly late one.
- It waits even if it's planned at its top rate, and afterward tries to gain on its planned refreshes at that rate. If after 200 frames on time it can't expect to get within 30% of a frame, it slows down until it meets its next planned refresh. The delay grows meanwhile, and getting back costs one stutter. A frame that's more than slightly late starts the count again, even if it's dropped.
- The room is worked out from rounded periods, so a frame that's a nanosecond past it may pass as slightly late.
