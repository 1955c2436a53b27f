# Notes

## Open questions about the spec
- **How long does a sample stay on the pan?** Here it's 12 s unless the user sets it, and nothing later is judged. The default run's winner is wrong in 6 of its 90 weighings if they last 600 s. With `--duration 1.3s` the winner has marked just 10 and is said to be wrong in at most 6.21%, yet over 12 s it's wrong in 23 of the 90. The alternative is to refuse a duration that ends before the pan has settled.
- **Does a mark that lingers from the empty pan count?** Here it isn't modeled: a weighing starts as the sample touches a tared, empty pan, with the mark off and the test's history empty. If the test had been watching a steady zero, the default run's winner would keep the mark on a wrong weight, for up to 0.55 s, in about 4% of weighings. That would rule it out.
- **How does the balance know that it's overloaded, if the stability test never sees the true load?** No noisy signal can tell a load just over the capacity from one just under it. So the pan has an ideal overload switch, which is wired to the display and not to the test. A real switch has a margin, which isn't modeled. The rule rests wholly on this switch: without it, the default run's winner would mark 94 of 100 overloads, and 35 of them at or below the capacity.
- **What is the right reading for an evaporating sample?** Here it's the sample's mass at the moment of the reading, and not its mass when it was put on the pan. So a filter's lag counts against it, but the mass that was lost while waiting doesn't. If that counted, the default run's winner would be wrong at its first mark on 2 of 30 evaporating samples.
- **How far off is wrong?** More than a tolerance, which is two display steps unless the user sets it.
- **Does only the first stable mark count?** No. An operator may copy the display whenever the mark is lit, so every reading of a weighing is judged.

## Rules that must always hold
1. A displayed weight is a whole multiple of the display step.
2. An overloaded pan never shows as stable.
3. The stability test never sees the true load.
4. A candidate with any false approval in the trials is never recommended.
5. Every approval of a wrong reading is reported, and no right reading is reported as wrong.
6. Every candidate gets the same weighings, and the same seed gives the same weighings again.
7. The recommended candidate showed the mark in every weighing that wasn't an overload, and never on a wrong weight.
8. If any candidate did both, the quickest of those is recommended.

## Other rules
- The sample is let go over 0.1 to 0.4 s. Its true load is its whole mass from the start, and its wait is counted from the start to the first mark, right or wrong.
- Loads range up to the capacity, and light ones are commoner. An overload exceeds it by anything from a nanogram to half the capacity, evenly in orders of magnitude, and shows no weight at all.
- Weighings whose numbers end in 3, 6 or 9 evaporate, each at its own steady rate until nothing is left. Those that end in 0 are overloads.
- A weighing depends on the seed and its number, and not on how many weighings there are, so `--trace` takes any number.
- A stability test can't pass until it has seen its whole window.
- Candidates are ranked by mean wait, and a tie goes to the one that's listed first.
- A mean wait is rounded to the nearest hundredth of a second, or down if it has `>`. The ranking uses the exact means.
- The confidence bound under the recommendation allows for how many candidates were tried. It's rounded up, and has at least two significant digits, so it never reads as zero.
- A reading halfway between two steps rounds away from zero.
- The pan's moving mass is half the capacity, and the coil can lift 1.2 times the capacity. The disturbances' defaults don't scale with `--capacity` or `--step`.
- Near 10¹⁵ steps, as with `--capacity 1000kg --step 0.001ug`, float error in a filter can itself cause a false approval.
- Masses are whole nanograms up to 1000 kg, times are at most 3600 s, a filter has at most 16 passes, and the capacity is at least two steps. The servo is from 1 to 20 Hz with a damping from 0.3 to 2, where the loop is stable, and vibration is at most 1 m/s². Anything else is refused, and never rounded.
