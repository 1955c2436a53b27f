// The confidence bounds under the recommendation.
import server/scenarios
import ./audit
import ./main { settle, success }

with scenarios

test "evaporating samples get a bound of their own" {
  expect settle("--evaporation 0.16mg --seed 5 -f mean:0.5s:3 -t band:1s:1") == success("""
    Balance: 220g in steps of 0.1mg, servo 6 Hz, damping 0.8
    Room:    vibration 60 um/s^2, draft 0.02mg, noise 0.1mg, evaporation up to 0.16mg/s
    Trials:  100 weighings of 12s from seed 5, with a tolerance of 0.2mg

    False approvals: none

    Seconds until the stable mark, leaving out overloads:
    filter       test       mean  median   95%  longest  no mark  false  held
    mean:0.5s:3  band:1s:1  2.84    2.85  3.05     3.45        0      0   95%

    Recommended: --filter mean:0.5s:3 --test band:1s:1
    It marked 90 of 90 weighings, with a mean wait of 2.84 s and no false approval.
    It could still be wrong in up to 3.28% of weighings that last 12s (95% confidence). More --weighings narrow that.
    That is for a mix of samples. The bound is 4.88% for solids alone, and 9.51% for evaporating samples alone.

    """)
}

test "a bound says so if no evaporating sample was tried" {
  expect settle("-n 2 -f mean:0.5s:3 -t band:1s:1") == success("""
    Balance: 220g in steps of 0.1mg, servo 6 Hz, damping 0.8
    Room:    vibration 60 um/s^2, draft 0.02mg, noise 0.1mg, evaporation up to 0.1mg/s
    Trials:  2 weighings of 12s from seed 1, with a tolerance of 0.2mg

    False approvals: none

    Seconds until the stable mark, leaving out overloads:
    filter       test       mean  median   95%  longest  no mark  false  held
    mean:0.5s:3  band:1s:1  2.88    2.85  2.90     2.90        0      0  100%

    Recommended: --filter mean:0.5s:3 --test band:1s:1
    It marked 2 of 2 weighings, with a mean wait of 2.88 s and no false approval.
    It could still be wrong in up to 77.64% of weighings that last 12s (95% confidence). More --weighings narrow that.
    That is for solids alone, since no evaporating sample was tried.

    """)
}

// This is also README.md's first run.
test "one evaporating sample is enough for a bound" {
  expect settle("-n 3 -f mean:0.5s:2 -t band:50ms:100 -t band:1s:1") == success("""
    Balance: 220g in steps of 0.1mg, servo 6 Hz, damping 0.8
    Room:    vibration 60 um/s^2, draft 0.02mg, noise 0.1mg, evaporation up to 0.1mg/s
    Trials:  3 weighings of 12s from seed 1, with a tolerance of 0.2mg

    False approvals, each with its worst reading:
    filter       test            weighing  sample       from s  to s  shown g        true g   error mg
    mean:0.5s:2  band:0.05s:100         1  solid          1.30  1.40  16.2368  16.240286381  -3.486381
    mean:0.5s:2  band:0.05s:100         2  solid          1.30  1.40  38.8847  38.890948306  -6.248306
    mean:0.5s:2  band:0.05s:100         3  evaporating    1.25  1.35  14.3048  14.308330994  -3.530994

    Seconds until the stable mark, leaving out overloads:
    filter       test            mean  median   95%  longest  no mark  false  held
    mean:0.5s:2  band:0.05s:100  1.28    1.30  1.30     1.30        0      3  100%
    mean:0.5s:2  band:1s:1       2.45    2.45  2.50     2.50        0      0   92%

    Recommended: --filter mean:0.5s:2 --test band:1s:1
    It marked 3 of 3 weighings, with a mean wait of 2.45 s and no false approval.
    It could still be wrong in up to 70.76% of weighings that last 12s (95% confidence). More --weighings narrow that.
    That is for a mix of samples. The bound is 84.19% for solids alone, and 97.50% for evaporating samples alone.

    """)
}

test "a small bound gets the places that two significant digits need" {
  expect settle("-n 4000 --duration 0.1s --tolerance 1kg -f mean:50ms:1 -t band:50ms:99999999")
    == success("""
      Balance: 220g in steps of 0.1mg, servo 6 Hz, damping 0.8
      Room:    vibration 60 um/s^2, draft 0.02mg, noise 0.1mg, evaporation up to 0.1mg/s
      Trials:  4,000 weighings of 0.1s from seed 1, with a tolerance of 1000g

      False approvals: none

      Seconds until the stable mark, leaving out overloads:
      filter        test                 mean  median   95%  longest  no mark  false  held
      mean:0.05s:1  band:0.05s:99999999  0.10    0.10  0.10     0.10        0      0  100%

      Recommended: --filter mean:0.05s:1 --test band:0.05s:99999999
      It marked 3600 of 3600 weighings, with a mean wait of 0.10 s and no false approval.
      It could still be wrong in up to 0.084% of weighings that last 0.1s (95% confidence). More --weighings narrow that.
      That is for a mix of samples. The bound is 0.13% for solids alone, and 0.25% for evaporating samples alone.

      """)
}

test "more rooms don't narrow the bound for either kind" {
  options = "-n 16 -f mean:0.5s:3 -t band:2s:1 -t trend:2s:1"
  rooms = "--room lab:vibration=20,share=3 --room floor:vibration=400,share=0"
  expect settle("{options} {rooms}") == success("""
    Balance: 220g in steps of 0.1mg, servo 6 Hz, damping 0.8
    Room:    lab, share 3: vibration 20 um/s^2, draft 0.02mg, noise 0.1mg, evaporation up to 0.1mg/s
    Room:    floor, share 0: vibration 400 um/s^2, draft 0.02mg, noise 0.1mg, evaporation up to 0.1mg/s
    Trials:  16 weighings of 12s from seed 1, with a tolerance of 0.2mg

    False approvals, each with its worst reading:
    room   filter       test        weighing  sample       from s   to s   shown g         true g   error mg
    floor  mean:0.5s:3  trend:2s:1         5  solid         10.85  10.85  197.8845  197.884709293  -0.209293
    floor  mean:0.5s:3  trend:2s:1         6  evaporating    4.15   4.20  182.5077  182.507451308  +0.248692
    floor  mean:0.5s:3  trend:2s:1         6  evaporating    4.50   4.50  182.5077  182.507430410  +0.269590
    floor  mean:0.5s:3  trend:2s:1         6  evaporating    7.90   7.90  182.5074  182.507193563  +0.206437
    floor  mean:0.5s:3  trend:2s:1         6  evaporating    9.25   9.30  182.5073  182.507096037  +0.203963
    floor  mean:0.5s:3  trend:2s:1         6  evaporating    9.50   9.60  182.5073  182.507075139  +0.224861

    Seconds until the stable mark, leaving out overloads:
    room   filter       test         mean  median     95%  longest  no mark  false  held
    lab    mean:0.5s:3  band:2s:1    3.84    3.85    4.10     4.10        0      0   96%
    lab    mean:0.5s:3  trend:2s:1   3.78    3.80    3.90     3.90        0      0   75%
    floor  mean:0.5s:3  band:2s:1   >5.08    3.85  >12.00   >12.00        2      0   95%
    floor  mean:0.5s:3  trend:2s:1   3.78    3.80    3.90     3.90        0      6   82%

    Over all rooms, weighted by share:
    filter       test        mean  ruled out in
    mean:0.5s:3  band:2s:1   3.84  -
    mean:0.5s:3  trend:2s:1  3.78  floor

    Recommended: --filter mean:0.5s:3 --test band:2s:1
    It marked 15 of 15 weighings in working rooms, with a mean wait of 3.84 s and no false approval in any room.
    It could still be wrong in up to 21.81% of weighings that last 12s (95% confidence). More --weighings narrow that.
    That is for a mix of samples. The bound is 30.85% for solids alone, and 52.19% for evaporating samples alone.

    """)
}

type SomeWeighings = Int where 1 <= it <= 200

type SomeCandidates = Int where 1 <= it <= 20

test "each bound is the one that the weighings of its own kind support" (
  weighings: SomeWeighings,
  candidates: SomeCandidates,
  has_rooms: Bool,
) {
  numbers = List.filled_by(weighings, index => index + 1)
  evaporating = numbers.count(number => number % 10 is 3 | 6 | 9)
  solids = numbers.count(number => number % 10 is 1 | 2 | 4 | 5 | 7 | 8)

  // Every candidate marks every weighing, and no reading is wrong.
  options = "-n {weighings} --duration 0.1s --tolerance 1kg -f mean:50ms:1"
  tests = " -t band:50ms:99999999".repeat(candidates)
  rooms = if has_rooms { " --room idle:share=0 --room lab:share=3 --room bench" } else { "" }
  lines = settle("{options}{tests}{rooms}").stdout.lines()
  last = lines[lines.size - 1]
  if evaporating == 0 {
    expect last == "That is for solids alone, since no evaporating sample was tried."
  } else {
    expect last.starts_with("That is for a mix of samples. ")
    figures = last.words().filter(word => word.ends_with("%"))
    expect audit.is_bound_for(figures[0], solids, candidates)
    expect audit.is_bound_for(figures[1], evaporating, candidates)
  }

  overall = lines[lines.size - 2].words().filter(word => word.ends_with("%"))[0]
  expect audit.is_bound_for(overall, solids + evaporating, candidates)
}
