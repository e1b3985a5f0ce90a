# Notes

## Open questions
- **What happens to the game's speed after a slow frame?** SPEC.md says that speed changes stay within the tolerance, but no pacer can make a slow host keep up. Making up all of the lost time would fast-forward the game after a long stall, and making up none would let each late frame slow it down. So the tolerance applies to the speed of the console's timetable. A console that's a few frames behind it catches up. One that's further behind resumes at normal speed, and the time that it lost is reported.

## Rules that must always hold
1. A buffer is never written while it's being shown, and a half-made frame is never shown.
2. Frames never appear out of order.
3. The game's speed is never changed by more than my tolerance.
4. Every frame that's made is counted exactly once, as shown, blended or dropped.
5. My display is never refreshed sooner or later than its limits allow.
6. Blending never lets one color channel spill into another.
