# Reviews

## 2027-01-07, at 22d113a
No bug found.

### What I tried
- 668 random runs with one to three rooms, against a separate model of the filters, the stability tests and the report. They had odd steps, a tolerance of zero, windows longer than the duration, and a MASS from a nanogram to twice the capacity. From the traces' true loads and coil signals it worked out 3.4 million readings and their marks, 66,221 false approvals, the waits, the recommendation and the exit code. All agreed.
- About 80 odd or bad values for masses, times, tests, rooms and counts. Each was read rightly or refused, and a room's `vibration` and `draft` take what those options take. A count too large for memory exits with 102, as README.md says.
- 28 pairs of `--servo` and `--damping`, out to the ends of their ranges, on 1,000 weighings each in a still room. Every load settled on the right weight.
- 30 weighings from each of 41 neighboring seeds. None repeated another.
- README.md's examples of a report, and large runs. `-n 100000` takes 36 s and 135 MB, and `--duration 3600s` takes 11 s. Two tests with half-hour windows take 95 s at that duration, which I don't count, since no balance would use them.

### For the owner to decide
These break no rule, but could mislead someone who's choosing a setting. README.md or NOTES.md names all but the second and the last.

1. **The default run is too small and too short to trust.** With no options it recommends `mean:0.5s:3` with `band:1s:1`. That candidate has 3 false approvals at `-n 5000`, and one at `--duration 60s` (weighing 79, at 15.25 s). Both are within what the printed bound says. At `-n 100000` no built-in candidate is recommended. Should the defaults be larger?
2. **The confidence bound is for the model's mix of samples, and doesn't say so.** `--evaporation 0.16mg --seed 5 -f mean:0.5s:3 -t band:1s:1` is recommended, and "could still be wrong in up to 3.28% of weighings". At `-n 10000` it's wrong in 2.8% of the weighings that aren't overloads, but in 8.4% of the evaporating ones (252 of 3,000). Should the report give a bound for those?
3. **A mark that lingers from the empty pan isn't judged.** In `--trace 7 -f mean:0.5s:3 -t band:1s:1`, the default run's winner shows 0.0000 g for two readings, with a true load of 0.17 g. A balance that had been stable at zero would still have its mark on. Should a weighing start from a stable zero?
4. **The ideal overload switch is all that keeps the mark off an overload.** Weighing 10 is 17 ng above 220 g, and shows `overload` from its first reading, when the coil carries just 22 g. No real switch could do that, so the trials say nothing about how a candidate treats an overload.
5. **Mass that evaporates during the wait isn't an error.** In `--trace 26 -f mean:0.5s:3 -t band:1s:1`, a sample of 3.9598 g is marked as 3.9588 g at 11.85 s. That counts as right, though it's ten digits below what was put on the pan.
6. **A test's MASS counts the displayed weight,** which is the open question in NOTES.md. In `--trace 5 -f mean:0.5s:3 -t band:1s:0:197.88471g -t band:1s:0`, the load is just under the MASS. At 3.80 s the display is just over it, so the first test gets an extra digit and marks a reading that the second doesn't. That weight is right, and I'd keep the rule.
7. **A slow `--servo` settles more slowly than its frequency suggests.** In `--trace 1 --servo 1 --vibration 0 --draft 0g --noise 0g --duration 14s`, the coil's error dies away with a time constant of 0.63 s from 6 s on. A loop with a natural frequency of 1 Hz and a damping of 0.8 would have 0.2 s. The tests allow for this, as the effect of the pan's own 2 Hz spring, but `--help` calls the value "the feedback loop's natural frequency". Should the value include the spring, or the help say that it doesn't?

## 2027-01-07, at 2edfd7b
No bug found. The review above took the coil's signal as given, so this one looked at the simulation behind it, the confidence bound, and how the command is run.

### What I tried
- The pan and coil against a separate integration of the same equations, with a finer step and another method. For four loads from 16 to 198 g, at six pairs of `--servo` and `--damping`, the signals differed by at most about 0.2% of the load, and the settling times by at most 0.15 s.
- Each disturbance alone, measured from traces. The RMS of the noise, of the draft once the gust has gone, and of the vibration's effect were within about 1% of what the options ask for. Neighboring weighings didn't share their noise, even shifted by up to a second.
- The confidence bound in 8,000 runs, with 500 seeds for each of 16 sets of options, against each winner's rate in 20,000 other weighings. In the worst set the bound was too low for 3.2% of the seeds, where 5% is allowed.
- About 40 odd command lines: repeated options, joined and missing values, doubled units, bytes that aren't UTF-8, and the extreme seeds and weighing numbers. Each was read sensibly or refused.
- A report written to a closed or read-only output or past a file size limit, a trace to a full disk, and signals during a run. None ended as a success. One, three and four cores gave the same report.
- Wide and noisy runs: 4,800 candidates, 20,000 tests, an hour's trace, and `--tolerance 0.05mg` at `-n 20000`. Time and memory grew in proportion. Memory is about 550 bytes for each false approval, so 4,800 candidates at `-n 1000` took 18 s and 4.3 GB to list 7.8 million. README.md warns of that growth.

### For the owner to decide
These break no rule either, and are numbered on from the list above.

8. **A mark that only flickers counts as much as one that stays on.** `-n 1000 -f mean:0.4s:3 -t trend:0.75s:0` is recommended, and "marked 900 of 900 weighings, with a mean wait of 2.66 s". It also won the run of 4,800 candidates. But in 34 of the first 90 weighings that aren't overloads, its first mark lasts less than half a second, and in 10 of them for one reading. In its `--trace 78` the mark comes at 2.35 s, and is on for just 23 of the 194 readings from then on. README.md says that a wait ends at the first mark, but nothing in the report shows that the mark went off again. Should a mark have to last, or the report say how steady it is?
9. **The default run's winner depends mostly on the seed.** This adds to point 1. Over 500 seeds, seed 1's winner was recommended 46 times. The commonest winner was `mean:0.5s:2` with `band:0.5s:1` (168 times, as with `--seed 3`), which seed 1 rules out. It's wrong in 1.3% of weighings, against 0.08% for seed 1's winner, yet both get the same "up to 6.21%". Should the report or README.md tell the user to confirm a winner on another seed?
10. **`--draft` also sets the door's gust, at 20 times its value.** `--help` calls it "the air's RMS force on the pan", and README.md mentions the gust but not its size. With the default 0.02mg, and `--vibration 0 --noise 0g`, the coil's RMS error over 600 solids is 0.10 mg at 1 s and 0.05 mg at 1.5 s, and is near 0.02 mg only from 3 s on. Quick candidates decide during that time, and no option gives a steady draft without the gust. Should the help say so, or the gust have its own option?
