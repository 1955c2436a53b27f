# Notes

## Open questions about the spec
None.

## Rules that must always hold
1. A displayed weight is a whole multiple of the display step.
2. An overloaded pan never shows as stable.
3. The stability test never sees the true load.
4. A candidate with any false approval in the trials, in any room, is never recommended.
5. Every approval of a wrong reading is reported, and no right reading is reported as wrong.
6. Every candidate gets the same weighings, and the same seed gives the same weighings again.
7. The recommended candidate never marked a wrong weight in any room, and marked every weighing in a working room that wasn't an overload. A working room is one with a share above 0, and a run without `--room` has just one room, which is a working one.
8. If any candidate did both, the one with the least overall mean is recommended.
9. A room's rows are those of a plain run with its values, whatever other rooms are given, and in whatever order.
10. A test with a MASS marks every reading that the same test without it marks.
11. A test's MASS counts the displayed weight at the reading being decided.
12. `held` agrees with the marks in the traces, and reads `100%` only if no mark ever went off again. It doesn't affect the recommendation.
13. No printed confidence bound is lower than its exact value.

## Other rules
- A sample stays for `--duration`. Nothing later is judged, and no duration is refused for being short.
- A weighing starts with the mark off and the test's history empty. A mark that lingers from the empty pan isn't modeled.
- The overload switch is ideal. It's wired to the display, and not to the stability test.
- An evaporating sample's right reading is its mass at that moment.
- The tolerance is two steps unless it's set.
- Every marked reading is judged, and not only the first.
- The sample is let go over 0.1 to 0.4 s. Its true load is its whole mass from the start, and its wait is counted from the start to the first mark, right or wrong.
- Loads range up to the capacity, and light ones are commoner. An overload exceeds it by anything from a nanogram to half the capacity, evenly in orders of magnitude, and shows no weight at all.
- Weighings whose numbers end in 3, 6 or 9 evaporate, each at its own steady rate until nothing is left. Those that end in 0 are overloads.
- A weighing depends on the seed and its number, and not on how many weighings there are, so `--trace` takes any number.
- A stability test can't pass until it has seen its whole window.
- A test with a MASS has one limit for its whole window. A weight below zero adds no digit, and takes none away.
- Candidates are ranked by overall mean, which is the mean of the rooms' exact mean waits, weighted by share. A tie goes to the one that's listed first.
- A mean wait is rounded to the nearest hundredth of a second, or down if it has `>`. The ranking uses the exact means. An overall mean has `>` only if a mark was missed in a working room.
- Each confidence bound under the recommendation allows for how many candidates were tried, and is the same however many rooms there are. It's rounded up, and has at least two significant digits, so it never reads as zero.
- A share is written in digits alone, with no sign or point. `--room lab:` has an empty item, and is refused.
- Rooms are checked in the same way for `--trace`, so shares that are all 0 are refused there too.
- A reading halfway between two steps rounds away from zero.
- The pan's moving mass is half the capacity, and the coil can lift 1.2 times the capacity. The disturbances' defaults don't scale with `--capacity` or `--step`.
- Near 10¹⁵ steps, as with `--capacity 1000kg --step 0.001ug`, float error in a filter can itself cause a false approval.
- Masses are whole nanograms up to 1000 kg, times are at most 3600 s, a filter has at most 16 passes, and the capacity is at least two steps. The servo is from 1 to 20 Hz with a damping from 0.3 to 2, where the loop is stable, and vibration is at most 1 m/s². Anything else is refused, and never rounded.
