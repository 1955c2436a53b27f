# When the Balance Settles

When you put something on a precision balance, the display wobbles for a few seconds. Then the balance lights a *stable mark*, to say that the weight can be trusted. If the mark comes too soon, people write down wrong weights, and if it comes too late, they wait for nothing.

`settle` helps a balance's maker choose the two settings that decide this. A *filter* smooths the readings, and a *stability test* decides when the display is steady enough for the mark. One filter with one test is a *candidate*. The program simulates a balance, tries every candidate on the same weighings, and recommends the quickest one that marked every load within the balance's capacity, and never marked a wrong weight.

## A first run

Build the program, and compare two candidates on three weighings:

    stet build -o tmp/settle
    tmp/settle -n 3 -f mean:0.5s:2 -t band:50ms:100 -t band:1s:1

The filter, `-f mean:0.5s:2`, averages the last half second of readings, and then averages the result again. It's tried with two tests, which count in *digits*. A digit is one step of the display, which here is 0.1 mg. The hasty test, `-t band:50ms:100`, gives the mark when the display has stayed within 100 digits for 50 ms. The patient one, `-t band:1s:1`, waits until it has stayed within one digit for a second.

The run prints:

    Balance: 220g in steps of 0.1mg, servo 6 Hz, damping 0.8
    Room:    vibration 60 um/s^2, draft 0.02mg, noise 0.1mg, evaporation up to 0.1mg/s
    Trials:  3 weighings of 12s from seed 1, with a tolerance of 0.2mg

    False approvals, each with its worst reading:
    filter       test            weighing  sample       from s  to s  shown g        true g   error mg
    mean:0.5s:2  band:0.05s:100         1  solid          1.30  1.40  16.2368  16.240286381  -3.486381
    mean:0.5s:2  band:0.05s:100         2  solid          1.30  1.40  38.8847  38.890948306  -6.248306
    mean:0.5s:2  band:0.05s:100         3  evaporating    1.25  1.35  14.3048  14.308330994  -3.530994

    Seconds until the stable mark, leaving out overloads:
    filter       test            mean  median   95%  longest  no mark  false  held
    mean:0.5s:2  band:0.05s:100  1.28    1.30  1.30     1.30        0      3  100%
    mean:0.5s:2  band:1s:1       2.45    2.45  2.50     2.50        0      0   92%

    Recommended: --filter mean:0.5s:2 --test band:1s:1
    It marked 3 of 3 weighings, with a mean wait of 2.45 s and no false approval.
    It could still be wrong in up to 70.76% of weighings that last 12s (95% confidence). More --weighings narrow that.
    That is for a mix of samples. The bound is 84.19% for solids alone, and 97.50% for evaporating samples alone.

The report has four parts.

1. **The settings** describe the simulated balance and its room. The *tolerance* is how far a marked weight may be from the true one and still be right. It's two digits unless you set `--tolerance`.
2. **The false approvals** are the mistakes. A *false approval* is an unbroken run of readings that had the mark while they were off by more than the tolerance. The hasty test made one in every weighing. In the first, it marked 16.2368 g when 16.2403 g was on the pan.
3. **The table of waits** says how many seconds each candidate took to show the mark. It leaves out *overloads*, which are loads above the balance's capacity and must never get the mark. `no mark` counts the weighings in which the mark never came, and `false` counts the false approvals. `held` says how much of the time the mark stayed on once it had come.
4. **The recommendation** is the patient test, since the quicker one made mistakes. The last two lines are *confidence bounds*, which say how often it could still be wrong. Three weighings show very little, so the bounds here are wide.

For a real choice, use thousands of weighings, and [confirm the winner](#confirming-a-winner). Read [the warnings](#before-you-trust-a-report) too.

## Other runs

| To | Run |
|-|-|
| Try the 16 built-in candidates on 100 weighings, on a 220 g balance with a 0.1 mg step | `tmp/settle` |
| Catch rarer mistakes with more weighings | `tmp/settle -n 5000` |
| Simulate another balance in a rougher room | `tmp/settle --capacity 3kg --step 10mg --vibration 500 --draft 2mg` |
| Print a *trace*, which shows one weighing reading by reading | `tmp/settle --trace 2 -f mean:0.5s:2 -t band:50ms:100` |
| List every option | `tmp/settle --help` |

The exit code is 0 if a candidate is recommended or a trace is printed, 1 if none can be recommended, 2 for a wrong option and 3 if the report or the trace couldn't be written.

## Candidates

Repeat `-f` and `-t` for as many as you like, and each filter is tried with each test. If you leave either out, the built-in ones stand in for it. The balance takes a reading every 50 ms, so times are multiples of that.

| Option | Meaning |
|-|-|
| `-f mean:TIME:PASSES` | A moving mean over TIME, applied PASSES times |
| `-f lowpass:TIME:PASSES` | PASSES first-order lags, each with the time constant TIME |
| `-f adaptive:TIME:DIGITS` | A moving mean that starts afresh when a reading is more than DIGITS from it |
| `-t band:TIME:DIGITS` | Stable if the display's highest and lowest over TIME are at most DIGITS apart |
| `-t trend:TIME:DIGITS` | Stable if the least-squares line through the display moves at most DIGITS over TIME |
| `-t band:TIME:DIGITS:MASS`, `-t trend:TIME:DIGITS:MASS` | The same test, with one more digit for each whole MASS that the display shows |

A heavy load shakes more than a light one, and a fourth part lets a test give way only as the load grows. `band:2s:1:100g` allows 1 digit for 40 g, 2 for 130 g and 3 for 210 g. A test never sees the true load, so it goes by the weight that's displayed at that reading, and one below zero adds nothing. MASS is written as for `--capacity`, and must be more than zero. It may be above the capacity, and needn't be a multiple of the step. It's printed as other masses are, so `0.1kg` becomes `100g`. The tolerance doesn't grow with the load, and these tests are judged and ranked like any other.

## Confirming a winner

A default run is only a first look. Its 100 weighings are too few to catch a rare mistake, so its winner depends on the seed. Seeds 1 to 100 give six different winners. Seed 3's is wrong in 1.3% of weighings and seed 1's in 0.08%, yet both read "up to 6.21%".

Confirm a winner by running it alone, on another seed, with a larger `-n`, and with the other options as they were:

    tmp/settle                                                  # recommends this candidate
    tmp/settle -f mean:0.5s:3 -t band:1s:1 --seed 2 -n 5000     # tries it on new weighings

Here the second run finds four false approvals, all on evaporating samples, and recommends nothing, so that winner isn't confirmed. One that passes is recommended again, with narrower bounds.

## Rooms

A balance ships with one setting and goes into many rooms. Repeat `--room NAME` or `--room NAME:KEY=VALUE,KEY=VALUE` to find the setting that's quick in everyday rooms, and never wrong in harsh ones.

    tmp/settle -n 20 -f mean:0.5s:3 -t band:1s:1 -t band:2s:1 \
      --room lab:vibration=20,share=3 --room bench --room solvent:evaporation=0.5mg,share=0

A name has only a to z, digits and hyphens, and begins with a letter.

| Key | Value | If it's left out |
|-|-|-|
| `vibration`, `draft`, `noise`, `evaporation` | What the option of that name takes | That option's value, wherever the option stands, or its default |
| `share` | How much of the work is done there, a whole number from 0 to 1000 | 1 |

A room with a share above 0 is a working room, and there has to be one. No name may be repeated, and nor may a key in one room.

Every candidate is tried on `-n` weighings in each room. They're the same ones that a *plain run*, or one without `--room`, has with that room's values. Any room rules a candidate out by a false approval. Only a working room rules it out by a missing mark, overloads aside. Of the rest, the one with the least overall mean is recommended, and the first in a tie. The overall mean is the mean of the rooms' exact mean waits, weighted by share, and has `>` if a mark was missed in a working room.

The report gives each room its own line, and both tables gain a first column, `room`. The run above then ends with:

    Over all rooms, weighted by share:
    filter       test       mean  ruled out in
    mean:0.5s:3  band:1s:1  2.82  solvent
    mean:0.5s:3  band:2s:1  3.84  -

    Recommended: --filter mean:0.5s:3 --test band:2s:1
    It marked 36 of 36 weighings in working rooms, with a mean wait of 3.84 s and no false approval in any room.
    It could still be wrong in up to 18.54% of weighings that last 12s (95% confidence). More --weighings narrow that.
    That is for a mix of samples. The bound is 26.47% for solids alone, and 45.93% for evaporating samples alone.

The confidence bounds hold for each room. They're those of a plain run with the same `-n` and candidates, since the rooms share their weighings, and so more rooms don't narrow them. `--trace` prints each room's line and then its trace.

## Before you trust a report

**The report covers only the time that was watched.** Each weighing is watched for `--duration`, and one that ends with no mark counts as that whole time. A `>` before a figure shows that the real wait is longer. The trials can't say how much longer, so a candidate that missed a mark keeps its row but isn't recommended. A longer `--duration` may let a passed-over candidate qualify. The ranking and the confidence bounds say nothing about later readings, so set `--duration` to as long as a sample may stay on the pan.

**A winner's mark may flicker.** `held` pools the readings from each weighing's first mark to its end, that first one included, and gives the percentage that had the mark, right or wrong. It's rounded down, so `100%` means that no mark ever went off again. A weighing with no mark adds nothing, and `-` means that none had one. `held` doesn't affect the recommendation, so look at it before you ship a winner: `-n 1000 -f mean:0.4s:3 -t trend:0.75s:0` is recommended, with a mark that's held for just 50%.

**Some samples go wrong more often than others.** The first confidence bound is for the run's mix of samples, about two solids to each that evaporates. One kind may go wrong far more often than the mix does, so the last line gives a bound for each, from the number of weighings of that kind. If you weigh solvents, go by the one for evaporating samples. With `-n 1` or `-n 2` none is tried, and the line says so. Each bound has its own 95%, so the confidence that all three hold at once may be lower. Each is for the model's spread of loads and evaporation rates, where light loads are commoner and the rates are spread evenly from zero to `--evaporation`. Samples that are all heavy, or all at the top rate, may be wrong more often.

**A large run takes time and memory.** A run of 100,000 weighings of the built-in candidates takes 30 to 45 s on four cores, and 145 MB. Both grow with `-n`, which has no cap, with the number of rooms and with the number of false approvals, and the exit code is 102 if memory runs out.

## The model

The pan is a damped spring between two stops. A PID controller drives a coil of limited force to hold it level, and the coil's force, with electrical noise, is the signal. The bench shakes at three frequencies from 2 to 30 Hz. The air wanders, and each weighing starts with a gust from the door. Of every ten weighings, six are solids, three evaporate and one is an overload. The constants are plausible ones, and weren't fitted to a real balance. NOTES.md has the decisions behind the model.

`--servo` and `--damping` set the controller's gains, and aren't the whole loop's natural frequency and damping ratio. The gains would give the loop those, plus a first-order lag at that frequency, if the pan moved freely and carried half the capacity. They leave out the pan's own 2 Hz spring, its friction and its stops, the coil's limit and the real load. So at the default damping, a slow servo settles later than its value suggests. At `--servo 1`, the coil's error dies away with a time constant of 0.63 s, where 1 Hz and a damping of 0.8 would give 0.2 s. A heavy load first holds the pan on its stop, and at that setting one near the capacity takes over a minute to settle. To see a setting's real response, trace it in a still room:

    tmp/settle --trace 1 --servo 1 --vibration 0 --draft 0g --noise 0g --duration 14s

`--draft` is the air's RMS force once the door's gust has faded. It also sets that gust, and so does a room's `draft`. The gust is random, up or down, and adds to the draft. Its RMS starts at 20 times the value, and fades with a time constant of 0.7 s. With the default 0.02 mg, the two together have an RMS of 0.4 mg at the start and 0.10 mg at 1 s, and are near 0.02 mg from 3 s on. No option gives a draft without the gust.

The model has these limits:
- A sample stays for `--duration`. Nothing later is judged, and no duration is refused for being short.
- A weighing starts with the mark off and the test's history empty. A mark that lingers from the empty pan isn't modeled, though on a real balance it could stay lit on a wrong weight as the sample lands.
- The overload switch is ideal. It closes exactly when the true load is above the capacity, where a real one has a margin.
- An evaporating sample's right reading is its mass at that moment, so the mass that it lost during the wait doesn't count as an error.

## What's proved and what's tested

A proof covers every case of its rule, while a test tries only examples. `stet prove` checks the proofs, and `stet test --scripts` runs the tests.

The rules under the next three headings are proved, for every run that finishes. They're about the weighings that a run simulates, each for its `--duration`. They start from the options once those have been read, and from the simulation's true loads and coil signal. Reading the options, simulating the balance and printing the values are only tested, as the last list says.

**The display**
- Each displayed weight is a whole multiple of the step.
- That weight is within half a step of the filter's output, plus a thousandth of a step for float error. This is proved for weights of up to 10¹² steps.
- A pan whose true load is above the capacity never shows as stable. This rests on the model's ideal overload switch.
- A candidate never sees the true load. All that it gets from a weighing is the coil's signal and the overload switch.
- Unless the pan is overloaded, the mark is on exactly when the stability test passes. The test is given only the step and the weights displayed so far, including the one that it's deciding on.
- A stability test looks at just its window, and doesn't pass until it has seen all of it. A band test then passes exactly when no two of those readings are further apart than its limit. That a trend test holds its line to the limit is only tested.
- A test's limit is its DIGITS. If it has a MASS, each whole MASS in the displayed weight adds one, and a weight below zero adds none.
- A test with a MASS marks every reading that the same test without it marks.

**The comparison**
- It's set up with the step, capacity, tolerance, seed, duration and number of weighings that the options give.
- If both `-f` and `-t` are given, it tries each of those filters with each of those tests, and no other candidate.
- Each room gets the same weighings, false approvals and waits as a plain run with its values, whatever other rooms are given, and in whatever order.
- A key that a room leaves out has its option's value, and a share that's left out is 1. A run without `--room` is one working room.
- In each room, every candidate is judged on the same weighings. A weighing depends only on its number, the balance, the room, the duration and the seed.
- A weighing's false approvals cover every reading that had the mark while it was wrong, and no other. Each is one whole unbroken run, and names its worst reading.
- A wait ends at the candidate's first mark, right or wrong. A weighing with no mark counts as its whole duration, and overloads are left out.
- A candidate's `held` is worked out from the readings from each weighing's first mark to its end, as the percentage that had the mark, rounded down. It's 100% only if no mark ever went off again.
- Only a candidate that qualifies is recommended. To qualify, it must mark no wrong weight in any room's trials, and must mark every weighing in a working room, overloads aside. A mark on a weighing's last reading counts. It may still be wrong in a run with more or longer weighings, or another seed.
- If any candidates qualify, the one with the least overall mean is recommended, and the first in a tie.

**The report**
- Its table of false approvals has one row for each, room by room, and no other.
- It ends with the recommendation, which names the candidate that was chosen.
- The report that's written is the one for the options that were given, and it's written whole unless the write fails.

Two more rules are checked on every call, and the program panics if one fails. An overload is by a nanogram to half the capacity, and a reading fits in 64 bits. The build also refuses code outside the study and the trace that simulates a weighing, so a filter or a stability test can't find out the true load that way.

**What's only tested**
- Tests check how the options are read and bad ones refused, including each `--room` and a test's MASS, and which candidates are built in.
- They check that the seed and the options of the servo and the room have their effect on the simulation.
- They compare the physics with the loop's transfer function, at several frequencies, dampings and loads.
- They measure the spread of the samples, how they evaporate, and the strength and timing of each disturbance.
- They compare the filters and the trend test with plain versions, and check which way a reading halfway between two steps rounds.
- They check how weights and candidates' names are printed, the tables' layout, and what a false approval's row says, including its room, times and weights.
- They check the printed means, percentiles, counts and `held`, the confidence bounds and the trace, including that each bound still holds once it's rounded. One test works the report's tables and its recommendation out again from the traces of its weighings.
- They check the rooms' lines, their printed rows, the printed overall means and the lists of rooms that ruled a candidate out. One test works the three tables and the recommendation out again from a plain run in each room.
- They compare what `--help` says of a slow servo's settling and of the gust with traces.
- They check that a seed repeats its report on all cores, that the command gets as far as writing the report, and its exit code.
