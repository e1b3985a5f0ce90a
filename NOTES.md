# Notes

## Rules that must always hold
They hold with or without a margin.
1. A buffer is never written while it's being shown, and a half-made frame is never shown.
2. Frames never appear out of order.
3. The speed of the console's timetable is never changed by more than my tolerance. A late console may run frames back to back to regain the timetable, as far as the catch-up limit allows, but it never gets ahead of it.
4. Every frame that's made is counted exactly once, as shown, blended or dropped.
5. My display is never refreshed sooner or later than its limits allow.
6. Blending never lets one color channel spill into another.
7. A picture that stays up more than 30% of a frame beyond its turn, before the next frame appears, is always counted as a stutter.
8. If my machine keeps up, so that no frame takes longer than the planned frame period, the game keeps to my tolerance and loses no time, whatever my other settings are.
9. If my frames all take the same time and my machine keeps up, a display that waits for them settles into even motion. With any lead of up to two frames, the run has at most 4 stutters, however long it is.
10. A hitch doesn't cost me delay for good, whatever slightly late frames follow it. On a display that waits for frames, count those that were finished by when they were due, since the last that was more than slightly late or since the run began. While that count is 300 or more, every further frame that's on time or slightly late appears within 30% of a frame of when it's due. A frame is due one lead after its place on the timetable, as moved by any time lost. A display whose top rate is less than 1% above its slowest is excused.
11. A frame may be dropped to get my delay back, but never to make up 30% of a frame or less.
12. A margin costs me nothing until there's a miss. If there's none, and no frame takes longer than the planned frame period, I see the same frames and mixes at the same times as with no margin, apart from extra repeats at the end.
13. A head start is never more than my lead, and never depends on the cost of its own frame or a later one.
14. After a wipe, my drawing is never lent a pixel that was drawn before it.
15. A wipe never changes the pacing. Frames are started and appear at the same times, with the same counts and figures, as if I hadn't wiped.
16. On a display that waits, if my first frame is on time and none is more than slightly late, I see no stutter and lose no frame. A late frame is slightly late if it's late by no more than 30% of a frame, and no more than the display's room, which is the period of its slowest rate less the planned refresh period.

## Other rules
- Rates are from 1 Hz to 1 MHz, and a cost, a lead or a margin is at most 36 years, since times are 64-bit counts of nanoseconds. A run that passes 292 years panics. A time is its exact value rounded down, so a gap between refreshes can miss the display's limit by less than a nanosecond.
- Time 0 is the first frame's start, and the first refresh is one `lead` later. The screen is blank until a frame arrives, so a blended run always starts with a blank refresh.
- A run ends when the last frame has had the screen to itself, so that frame is never dropped. It counts in the judder like any other, even if it breaks a pattern. The pacer only learns that there are no more frames when it would start the next, so with a margin a run may end with extra repeats.
- Frames are counted off in stretches, from frame 0. The first has the length that I set, from 1 to 1,000,000 frames. A stretch with any misses is followed by one twice as long, up to 16 times that length, and any other by one of the same length.
- A frame's head start is the lead in the first stretch, or with no margin. After that, it's the margin plus the longest cost among the earlier frames of its own stretch and all of the stretch before, up to the lead. Dropped frames count too.
- A frame is started one head start before it's due, unless it has to wait for the frame before or for a buffer.
- A miss is a frame whose head start is less than the lead, and whose cost is more than its head start. Whether it was really late doesn't matter.
- A frame counts as shown if it ever has the screen to itself, as blended if it only appears in mixes, and otherwise as dropped.
- A display that doesn't wait takes its stutter limit from the frame period rounded down, and one that waits takes it from the exact period, as rule 16 needs. So at 60 Hz, judder of exactly 5 ms is a stutter only on the first. The two limits differ by a nanosecond at most.
- Two frames that appear one after the other give one judder and at most one stutter, however long the screen froze between them. A frame that fades in appears when a clean cut would have given it the same light.
- A mix is made as the display reads its two buffers, so both count as being shown. The console may then have to wait for a refresh to get a buffer, and a frame that needs most of its period can be too late to fade in. It then appears with a clean cut.
- Waiting for a mix's buffers loses no time, and is made up even with a catch-up limit of 0. It leaves the console less than a frame late.
- Time is lost when a frame takes longer than the planned frame period, and ends more than the catch-up limit after the next one was due on screen, even if a mix delayed its start. The timetable then moves by whole frames, even on a variable display, and the next frame starts without waiting for it, so that one frame can have more than its head start. The loss is reported once that frame is made, so a run's last frame never loses any.
- A waiting frame is only overwritten if the next refresh is sure to pass it over. Otherwise the console waits.
- Of two equal speed changes, the slower speed is chosen.
- While a late frame is on screen, a waiting display with several refreshes for each frame expects the next to be just as late, and times its repeats so as to be free then. It may use a refresh more or fewer than planned, and a frame that comes sooner may wait until the expected time. If the frame on screen appeared within 30% of a frame of when it was due, the display keeps enough repeats to wait for any slightly late one.
- A display waits for a late frame even at its top rate, so that a slightly late frame doesn't become a stutter.
- A display that's behind first tries to catch up at its top rate. If after 200 frames on time it can't expect to get within 30% of a frame, it slows down until it meets its next planned refresh. The delay grows meanwhile, and getting back costs one stutter. A frame that's more than slightly late starts the count again, even if it's dropped. The room is worked out from rounded periods, so a frame that's a nanosecond past it may pass as slightly late.
- No frame is dropped to get delay back when frames are always late, as they are with no lead.
- A console that's faster than the display can be fitted to the nearest multiple of the display's top rate, and then only every second or third frame may be shown, which isn't judder. Where that would speed the game up, a variable display slows down instead, as far as it can.
- A variable display that can't be put in step with the console runs as a fixed one, at its top rate. Even motion isn't worth half the frames, so 120 Hz on 48-100 Hz isn't shown at 60 Hz.
- If `draw` fails, the failure is passed on, and the same frame is asked for by the next call. The misses and the next head start don't change.
- After a wipe, each buffer has its color in every pixel the first time that it's lent, or the latest color if I wiped more than once. From then on it keeps what I draw, even in a try that fails, until I wipe again.
- A wipe doesn't reach the screen by itself. Frames that were made before it are shown and mixed as they were drawn, and the blank screen is still zeros.
- Channels are blended as they're stored, with no gamma correction.
