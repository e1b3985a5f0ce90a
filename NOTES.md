# Notes

## Open questions
None.

## Rules that must always hold
1. A buffer is never written while it's being shown, and a half-made frame is never shown.
2. Frames never appear out of order.
3. The speed of the console's timetable is never changed by more than my tolerance. A late console may run frames back to back to regain the timetable, as far as the catch-up limit allows, but it never gets ahead of it.
4. Every frame that's made is counted exactly once, as shown, blended or dropped.
5. My display is never refreshed sooner or later than its limits allow.
6. Blending never lets one color channel spill into another.
7. A picture that stays up more than 30% of a frame beyond its turn, before the next frame appears, is always counted as a stutter.
8. If my machine keeps up, so that no frame takes longer than the planned frame period, the game keeps to my tolerance and loses no time, whatever my other settings are.

## Other rules
- Rates are from 1 Hz to 1 MHz, and a cost or a lead is at most 36 years, since times are 64-bit counts of nanoseconds. A time is its exact value rounded down, so a gap between refreshes can miss the display's limit by less than a nanosecond.
- Time 0 is the first frame's start, and the first refresh is one `lead` later. The screen is blank until a frame arrives, so a blended run always starts with a blank refresh.
- A run ends when the last frame has had the screen to itself, so that frame is never dropped.
- A frame counts as shown if it ever has the screen to itself, as blended if it only appears in mixes, and otherwise as dropped.
- Two frames that appear one after the other give one judder and at most one stutter, however long the screen froze between them. A frame that fades in appears when a clean cut would have given it the same light.
- A mix is made as the display reads its two buffers, so both count as being shown. The console may then have to wait for a refresh to get a buffer, and a frame that needs most of its period can be too late to fade in. It then appears with a clean cut.
- Waiting for a mix's buffers loses no time, and is made up even with a catch-up limit of 0. It leaves the console less than a frame late.
- Time is lost when a frame takes longer than the planned frame period, and ends more than the catch-up limit after the next one was due on screen, even if a mix delayed its start. The timetable then moves by whole frames, and the next frame starts without waiting for it, so that one frame can have more than a short `lead`.
- A waiting frame is only overwritten if the next refresh is sure to pass it over. Otherwise the console waits.
- Of two equal speed changes, the slower speed is chosen.
- A console that's slower than a variable display's range gets the fewest refreshes per frame that fit.
- A console that's faster than the display can be fitted to the nearest multiple of the display's top rate, and then only every second or third frame may be shown, which isn't judder. Where that would speed the game up, a variable display slows down instead, as far as it can.
- A variable display that can't be put in step with the console runs as a fixed one, at its top rate.
- If `draw` fails, the failure is passed on, and the same frame is asked for by the next call.
- Channels are blended as they're stored, with no gamma correction.
