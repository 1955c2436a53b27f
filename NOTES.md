# Notes

## Rules that must always hold
1. A displayed weight is a whole multiple of the display step.
2. An overloaded pan never shows as stable.
3. The stability test never sees the true load. Its MASS counts the displayed weight at the reading being decided.
4. A test with a MASS marks every reading that the same test without it marks.
5. Every approval of a wrong reading is reported, and no right reading is reported as wrong.
6. Every candidate gets the same weighings, and the same seed gives the same weighings again.
7. A room's rows are those of a plain run with its values, whatever other rooms are given, and in whatever order.
8. A candidate qualifies if it had no false approval in any room, and marked every weighing in a working room that wasn't an overload. Only one that qualifies is recommended, and if any do, it's the one with the least overall mean. A working room is one with a share above 0, as the one room of a run without `--room` is.
9. `held` agrees with the marks in the traces, and reads `100%` only if no mark ever went off again.
10. No printed confidence bound is lower than its exact value.

## Other rules
These are the ones that neither SPEC.md nor README.md gives.

### Weighings
- Weighings whose numbers end in 3, 6 or 9 evaporate, each at its own steady rate until nothing is left. Those that end in 0 are overloads, and the rest are solids, with loads up to the capacity.
- The amount by which an overload exceeds the capacity is spread evenly in orders of magnitude. An overload shows no weight at all.
- The sample is let go over 0.1 to 0.4 s. Its true load is its whole mass from the start, and its wait is counted from the start.
- The pan's moving mass is half the capacity, and the coil can lift 1.2 times the capacity.
- The disturbances' defaults don't scale with `--capacity` or `--step`.

### The display
- A reading halfway between two steps rounds away from zero.
- A test with a MASS has one limit for its whole window.
- Near 10¹⁵ steps, as with `--capacity 1000kg --step 0.001ug`, float error in a filter can itself cause a false approval.

### The report
- A mean wait is rounded to the nearest hundredth of a second, or down if it has `>`.
- Each confidence bound allows for how many candidates were tried. It's rounded up, and has at least two significant digits, so it never reads as zero.

### Options
- Masses are whole nanograms up to 1000 kg, times are at most 3600 s, a filter has at most 16 passes, and the capacity is at least two steps. The servo is from 1 to 20 Hz with a damping from 0.3 to 2, where the loop is stable, and vibration is at most 1 m/s². Anything else is refused, and never rounded.
- A share is written in digits alone, with no sign or point. `--room lab:` has an empty item, and is refused.
- `--trace` takes any weighing's number, even one above `-n`. It refuses the same rooms as a comparison does, such as those whose shares are all 0.
