// Which candidate is recommended, and the waits that decide it, in a run without --room.
import server/scenarios
import ./main { no_winner, settle, success }

with scenarios

test "the quickest candidate that's never wrong and misses no mark is recommended" {
  expect settle("-f mean:0.5s:2 -f mean:0.5s:3 -t band:0.5s:1 -t band:1s:1 -t trend:2s:1")
    == success("""
      Balance: 220g in steps of 0.1mg, servo 6 Hz, damping 0.8
      Room:    vibration 60 um/s^2, draft 0.02mg, noise 0.1mg, evaporation up to 0.1mg/s
      Trials:  100 weighings of 12s from seed 1, with a tolerance of 0.2mg

      False approvals, each with its worst reading:
      filter       test         weighing  sample       from s  to s  shown g        true g   error mg
      mean:0.5s:2  band:0.5s:1        26  evaporating    2.25  2.30   3.9598   3.959590983  +0.209017
      mean:0.5s:2  band:0.5s:1        45  solid          1.80  1.90  14.5713  14.571082932  +0.217068
      mean:0.5s:3  band:0.5s:1        26  evaporating    2.25  2.45   3.9598   3.959577194  +0.222806

      Seconds until the stable mark, leaving out overloads:
      filter       test          mean  median   95%  longest  no mark  false  held
      mean:0.5s:2  band:0.5s:1   1.96    1.95  2.15     4.20        0      2   96%
      mean:0.5s:2  band:1s:1    >2.63    2.45  3.00   >12.00        1      0   91%
      mean:0.5s:2  trend:2s:1    3.66    3.40  6.15    11.35        0      0   77%
      mean:0.5s:3  band:0.5s:1   2.30    2.30  2.45     2.50        0      1   99%
      mean:0.5s:3  band:1s:1     2.81    2.80  3.00     3.25        0      0   98%
      mean:0.5s:3  trend:2s:1   >3.94    3.80  4.95   >12.00        1      0   71%

      Recommended: --filter mean:0.5s:3 --test band:1s:1
      It marked 90 of 90 weighings, with a mean wait of 2.81 s and no false approval.
      It could still be wrong in up to 5.19% of weighings that last 12s (95% confidence). More --weighings narrow that.
      That is for a mix of samples. The bound is 7.67% for solids alone, and 14.76% for evaporating samples alone.

      """)
}

test "none is recommended if one candidate is wrong and the other misses a mark" {
  expect settle("-f mean:0.5s:2 -t band:0.5s:1 -t band:1s:1") == no_winner("""
    Balance: 220g in steps of 0.1mg, servo 6 Hz, damping 0.8
    Room:    vibration 60 um/s^2, draft 0.02mg, noise 0.1mg, evaporation up to 0.1mg/s
    Trials:  100 weighings of 12s from seed 1, with a tolerance of 0.2mg

    False approvals, each with its worst reading:
    filter       test         weighing  sample       from s  to s  shown g        true g   error mg
    mean:0.5s:2  band:0.5s:1        26  evaporating    2.25  2.30   3.9598   3.959590983  +0.209017
    mean:0.5s:2  band:0.5s:1        45  solid          1.80  1.90  14.5713  14.571082932  +0.217068

    Seconds until the stable mark, leaving out overloads:
    filter       test          mean  median   95%  longest  no mark  false  held
    mean:0.5s:2  band:0.5s:1   1.96    1.95  2.15     4.20        0      2   96%
    mean:0.5s:2  band:1s:1    >2.63    2.45  3.00   >12.00        1      0   91%

    Recommended: none. Every candidate approved a wrong reading or left a weighing without the mark.

    """)
}

test "the exit code is 1 if no candidate can be recommended" {
  result = settle("-n 3 -f mean:0.5s:2 -t band:50ms:100 -t band:20s:1")
  expect result.exit_code == 1
  expect result.stdout.ends_with(
    "Recommended: none. Every candidate approved a wrong reading or left a weighing without the mark.\n"
  )
}

test "a candidate that hardly ever marks isn't recommended" {
  expect settle("--duration 1.3s -f adaptive:1.5s:50 -t band:0.5s:1") == no_winner("""
    Balance: 220g in steps of 0.1mg, servo 6 Hz, damping 0.8
    Room:    vibration 60 um/s^2, draft 0.02mg, noise 0.1mg, evaporation up to 0.1mg/s
    Trials:  100 weighings of 1.3s from seed 1, with a tolerance of 0.2mg

    False approvals: none

    Seconds until the stable mark, leaving out overloads:
    filter            test          mean  median    95%  longest  no mark  false  held
    adaptive:1.5s:50  band:0.5s:1  >1.29   >1.30  >1.30    >1.30       80      0  100%

    Recommended: none. Every candidate approved a wrong reading or left a weighing without the mark.

    """)
}

test "a candidate doesn't win on a wait that was cut short" {
  expect settle("--tolerance 0.3mg -f mean:0.5s:2 -f mean:0.5s:3 -t band:1s:1") == success("""
    Balance: 220g in steps of 0.1mg, servo 6 Hz, damping 0.8
    Room:    vibration 60 um/s^2, draft 0.02mg, noise 0.1mg, evaporation up to 0.1mg/s
    Trials:  100 weighings of 12s from seed 1, with a tolerance of 0.3mg

    False approvals: none

    Seconds until the stable mark, leaving out overloads:
    filter       test        mean  median   95%  longest  no mark  false  held
    mean:0.5s:2  band:1s:1  >2.63    2.45  3.00   >12.00        1      0   91%
    mean:0.5s:3  band:1s:1   2.81    2.80  3.00     3.25        0      0   98%

    Recommended: --filter mean:0.5s:3 --test band:1s:1
    It marked 90 of 90 weighings, with a mean wait of 2.81 s and no false approval.
    It could still be wrong in up to 4.02% of weighings that last 12s (95% confidence). More --weighings narrow that.
    That is for a mix of samples. The bound is 5.97% for solids alone, and 11.58% for evaporating samples alone.

    """)
}

test "a longer watch finds the wait that was cut short, and the same winner" {
  expect settle("--tolerance 0.3mg -f mean:0.5s:2 -f mean:0.5s:3 -t band:1s:1 --duration 60s")
    == success("""
      Balance: 220g in steps of 0.1mg, servo 6 Hz, damping 0.8
      Room:    vibration 60 um/s^2, draft 0.02mg, noise 0.1mg, evaporation up to 0.1mg/s
      Trials:  100 weighings of 60s from seed 1, with a tolerance of 0.3mg

      False approvals: none

      Seconds until the stable mark, leaving out overloads:
      filter       test       mean  median   95%  longest  no mark  false  held
      mean:0.5s:2  band:1s:1  2.88    2.45  3.00    34.80        0      0   90%
      mean:0.5s:3  band:1s:1  2.81    2.80  3.00     3.25        0      0   98%

      Recommended: --filter mean:0.5s:3 --test band:1s:1
      It marked 90 of 90 weighings, with a mean wait of 2.81 s and no false approval.
      It could still be wrong in up to 4.02% of weighings that last 60s (95% confidence). More --weighings narrow that.
      That is for a mix of samples. The bound is 5.97% for solids alone, and 11.58% for evaporating samples alone.

      """)
}

// In this run, one weighing's mark comes at 3.10 s, and the 18 waits then add up to 50.9 s, or
// 2.828 s each. So the next test, which stops one reading sooner, may print >2.82 but not >2.83.
test "a mark on a weighing's last reading counts" {
  expect settle("--seed 14 -n 20 --duration 3.1s -f mean:0.5s:3 -t band:1s:1") == success("""
    Balance: 220g in steps of 0.1mg, servo 6 Hz, damping 0.8
    Room:    vibration 60 um/s^2, draft 0.02mg, noise 0.1mg, evaporation up to 0.1mg/s
    Trials:  20 weighings of 3.1s from seed 14, with a tolerance of 0.2mg

    False approvals: none

    Seconds until the stable mark, leaving out overloads:
    filter       test       mean  median   95%  longest  no mark  false  held
    mean:0.5s:3  band:1s:1  2.83    2.85  3.10     3.10        0      0   99%

    Recommended: --filter mean:0.5s:3 --test band:1s:1
    It marked 18 of 18 weighings, with a mean wait of 2.83 s and no false approval.
    It could still be wrong in up to 15.34% of weighings that last 3.1s (95% confidence). More --weighings narrow that.
    That is for a mix of samples. The bound is 22.10% for solids alone, and 39.31% for evaporating samples alone.

    """)
}

test "a candidate that misses one mark by one reading keeps its row, but isn't recommended" {
  expect settle("--seed 14 -n 20 --duration 3.05s -f mean:0.5s:3 -t band:1s:1") == no_winner("""
    Balance: 220g in steps of 0.1mg, servo 6 Hz, damping 0.8
    Room:    vibration 60 um/s^2, draft 0.02mg, noise 0.1mg, evaporation up to 0.1mg/s
    Trials:  20 weighings of 3.05s from seed 14, with a tolerance of 0.2mg

    False approvals: none

    Seconds until the stable mark, leaving out overloads:
    filter       test        mean  median    95%  longest  no mark  false  held
    mean:0.5s:3  band:1s:1  >2.82    2.85  >3.05    >3.05        1      0   98%

    Recommended: none. Every candidate approved a wrong reading or left a weighing without the mark.

    """)
}
