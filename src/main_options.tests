// That each option has its effect, and what stands in for one that's left out.
import server/scenarios
import ./main { settle, success, traced }

with scenarios

test "every option reaches the study" {
  balance = "--capacity 3kg --step 10mg --servo 4.5 --damping 1"
  room = "--vibration 5 --draft 1mg --noise 2mg --evaporation 3mg"
  expect settle("{balance} {room} -n 1 --seed -4 --duration 5s").stdout.lines()[..3] == [
    "Balance: 3000g in steps of 10mg, servo 4.5 Hz, damping 1",
    "Room:    vibration 5 um/s^2, draft 1mg, noise 2mg, evaporation up to 3mg/s",
    "Trials:  1 weighing of 5s from seed -4, with a tolerance of 20mg",
  ]
  expect settle("-n 1 --tolerance 7mg").stdout.contains("with a tolerance of 7mg\n")
}

test "each option of the balance and the room changes the coil's signal" {
  option = each(
    "--capacity 200g",
    "--servo 5",
    "--damping 1",
    "--vibration 50",
    "--draft 1mg",
    "--noise 1mg",
    "--evaporation 1mg",
    "--seed 2",
  )
  signals = ["", option].map(options => {
    trace = traced(3, "{options} --duration 1s -f mean:1s:1 -t band:1s:1")
    trace.readings.map(reading => reading.coil_grams)
  })

  expect signals[0].size == 20 and signals[1].size == 20
  expect signals[0] != signals[1]
}

test "a report follows the servo, the damping and a negative seed" {
  expect settle(
    "--servo 4 --damping 1.2 --seed -7 -n 10 -f lowpass:0.2s:3 -t band:1s:1 -t trend:1.5s:1"
  )
    == success("""
      Balance: 220g in steps of 0.1mg, servo 4 Hz, damping 1.2
      Room:    vibration 60 um/s^2, draft 0.02mg, noise 0.1mg, evaporation up to 0.1mg/s
      Trials:  10 weighings of 12s from seed -7, with a tolerance of 0.2mg

      False approvals: none

      Seconds until the stable mark, leaving out overloads:
      filter          test          mean  median   95%  longest  no mark  false  held
      lowpass:0.2s:3  band:1s:1     4.86    4.95  5.55     5.55        0      0   96%
      lowpass:0.2s:3  trend:1.5s:1  5.37    5.40  6.15     6.15        0      0   73%

      Recommended: --filter lowpass:0.2s:3 --test band:1s:1
      It marked 9 of 9 weighings, with a mean wait of 4.86 s and no false approval.
      It could still be wrong in up to 33.63% of weighings that last 12s (95% confidence). More --weighings narrow that.
      That is for a mix of samples. The bound is 45.93% for solids alone, and 70.76% for evaporating samples alone.

      """)
}

test "with no -f or -t, each built-in filter is tried with each built-in test" {
  expect settle("-n 12") == success("""
    Balance: 220g in steps of 0.1mg, servo 6 Hz, damping 0.8
    Room:    vibration 60 um/s^2, draft 0.02mg, noise 0.1mg, evaporation up to 0.1mg/s
    Trials:  12 weighings of 12s from seed 1, with a tolerance of 0.2mg

    False approvals, each with its worst reading:
    filter            test         weighing  sample       from s   to s   shown g         true g   error mg
    lowpass:0.1s:4    trend:2s:1          5  solid         10.45  10.50  197.8845  197.884709293  -0.209293
    adaptive:1.5s:50  band:0.5s:1         8  solid          1.90   1.90   69.8729   69.872682444  +0.217556
    adaptive:1.5s:50  band:0.5s:1        12  solid          1.55   1.65    1.9996    1.999854536  -0.254536
    adaptive:1.5s:50  band:0.5s:1        12  solid          1.85   1.85    1.9996    1.999854536  -0.254536
    adaptive:1.5s:50  trend:2s:1          5  solid          5.00   5.00  197.8850  197.884709293  +0.290707
    adaptive:1.5s:50  trend:2s:1          5  solid          5.50   5.50  197.8845  197.884709293  -0.209293
    adaptive:1.5s:50  trend:2s:1          5  solid          6.50   6.50  197.8845  197.884709293  -0.209293
    adaptive:1.5s:50  trend:2s:1          5  solid          7.10   7.10  197.8845  197.884709293  -0.209293
    adaptive:1.5s:50  trend:2s:1          5  solid          8.45   8.45  197.8845  197.884709293  -0.209293
    adaptive:1.5s:50  trend:2s:1          5  solid          9.45   9.45  197.8845  197.884709293  -0.209293
    adaptive:1.5s:50  trend:2s:1          5  solid         10.05  10.05  197.8845  197.884709293  -0.209293
    adaptive:1.5s:50  trend:2s:1          5  solid         10.40  10.45  197.8845  197.884709293  -0.209293
    adaptive:1.5s:50  trend:2s:1          5  solid         11.05  11.05  197.8845  197.884709293  -0.209293
    adaptive:1.5s:50  trend:2s:1          5  solid         11.40  11.40  197.8845  197.884709293  -0.209293
    adaptive:1.5s:50  trend:2s:1          6  evaporating    3.70   3.70  182.5077  182.507486139  +0.213861

    Seconds until the stable mark, leaving out overloads:
    filter            test          mean  median     95%  longest  no mark  false  held
    mean:0.5s:2       band:0.5s:1   2.19    2.00    4.20     4.20        0      0   86%
    mean:0.5s:2       band:1s:1    >3.67    2.50  >12.00   >12.00        1      0   91%
    mean:0.5s:2       band:2s:1    >5.03    3.50  >12.00   >12.00        2      0   89%
    mean:0.5s:2       trend:2s:1    3.40    3.45    3.50     3.50        0      0   80%
    mean:0.5s:3       band:0.5s:1   2.34    2.40    2.45     2.45        0      0   99%
    mean:0.5s:3       band:1s:1     2.84    2.90    2.95     2.95        0      0   98%
    mean:0.5s:3       band:2s:1     3.85    3.90    4.10     4.10        0      0   94%
    mean:0.5s:3       trend:2s:1    3.79    3.80    3.90     3.90        0      0   73%
    lowpass:0.1s:4    band:0.5s:1   3.03    2.75    6.05     6.05        0      0   72%
    lowpass:0.1s:4    band:1s:1    >4.52    3.25  >12.00   >12.00        1      0   71%
    lowpass:0.1s:4    band:2s:1    >6.71    4.25  >12.00   >12.00        3      0   69%
    lowpass:0.1s:4    trend:2s:1    4.01    4.10    4.55     4.55        0      1   83%
    adaptive:1.5s:50  band:0.5s:1  >2.68    1.75  >12.00   >12.00        1      3   84%
    adaptive:1.5s:50  band:1s:1    >4.23    2.60  >12.00   >12.00        2      0   88%
    adaptive:1.5s:50  band:2s:1    >5.73    3.95  >12.00   >12.00        2      0   85%
    adaptive:1.5s:50  trend:2s:1    3.33    3.35    3.95     3.95        0     11   87%

    Recommended: --filter mean:0.5s:2 --test band:0.5s:1
    It marked 11 of 11 weighings, with a mean wait of 2.19 s and no false approval.
    It could still be wrong in up to 40.81% of weighings that last 12s (95% confidence). More --weighings narrow that.
    That is for a mix of samples. The bound is 51.38% for solids alone, and 85.38% for evaporating samples alone.

    """)
}

test "the built-in filters or tests stand in for whichever weren't given" {
  (options, count) = each(("", 16), ("-f mean:1s:1", 4), ("-t band:3s:1", 4))
  lines = settle("{options} -n 1 --duration 50ms").stdout.lines()
  rows = lines.filter(line => line.contains(">0.05"))
  expect rows.size == count and Set.of(rows.map(row => "{row}")).size == count
  if options.cut(' ').1 is some(name) { expect rows.all(row => row.contains(name)) }
}
