// What --trace prints for a run without --room.
import decimal
import server/scenarios
import ./audit
import ./main { settle, success, traced }

with scenarios

test "a trace tells a wrong mark from a right one, and both from no mark" {
  expect settle("--trace 2 --duration 1.5s --step 0.7mg -f mean:0.5s:2 -t band:50ms:30")
    == success("""
      Weighing 2 (solid). * is the stable mark, and ! is the mark on a wrong reading.

                                          mean:0.5s:2
         s        true g        coil g  band:0.05s:30
      0.05  38.890948306   0.739011271         0.0077
      0.10  38.890948306   5.433809050         0.0693
      0.15  38.890948306  13.305509999         0.2639
      0.20  38.890948306  22.365918319         0.6825
      0.25  38.890948306  30.807847427         1.4091
      0.30  38.890948306  36.827344155         2.5039
      0.35  38.890948306  38.799682915         3.9865
      0.40  38.890948306  38.649603635         5.8555
      0.45  38.890948306  38.763190660         8.1130
      0.50  38.890948306  38.854783997        10.7583
      0.55  38.890948306  38.885481370        13.7774
      0.60  38.890948306  38.891492255        17.0772
      0.65  38.890948306  38.891141924        20.5002
      0.70  38.890948306  38.892225698        23.8644
      0.75  38.890948306  38.890476359        27.0011
      0.80  38.890948306  38.890605663        29.7906
      0.85  38.890948306  38.890580455        32.1923
      0.90  38.890948306  38.890924135        34.2111
      0.95  38.890948306  38.891619742        35.8428
      1.00  38.890948306  38.889986850        37.0860
      1.05  38.890948306  38.891022688        37.9484
      1.10  38.890948306  38.890530056        38.4762
      1.15  38.890948306  38.891568606        38.7478
      1.20  38.890948306  38.890671670        38.8542
      1.25  38.890948306  38.889968341        38.8794
      1.30  38.890948306  38.891509550      ! 38.8850
      1.35  38.890948306  38.890825130      ! 38.8885
      1.40  38.890948306  38.891355836      * 38.8906
      1.45  38.890948306  38.889689313      * 38.8906
      1.50  38.890948306  38.891093402      * 38.8906

      """)
}

test "in a still room, a trace's coil column ends at the true load" {
  last = traced(1, "--vibration 0 --draft 0g --noise 0g").readings[239]
  expect [last.time, last.true_grams, last.coil_grams] == ["12.00", "16.240286381", "16.240286381"]
}

test "the slightest overload shows as one from its first reading" {
  expect settle("--trace 10 --duration 0.25s -f mean:50ms:1 -t band:50ms:99999999") == success("""
    Weighing 10 (overload). * is the stable mark, and ! is the mark on a wrong reading.

                                               mean:0.05s:1
       s         true g         coil g  band:0.05s:99999999
    0.05  220.000000017   22.301225855             overload
    0.10  220.000000017   66.841419852             overload
    0.15  220.000000017   90.791714841             overload
    0.20  220.000000017  120.841050094             overload
    0.25  220.000000017  150.890441174             overload

    """)
}

test "a trace of an overload shows no weight and no mark" {
  readings = traced(10, "-f mean:50ms:1 -t band:50ms:99999999").readings
  expect readings.size == 240
  expect readings.all(reading => reading.shown_grams is none and reading.mark == "")
}

test "every weight in a trace is a multiple of an odd step" {
  readings = traced(3, "--step 0.7mg -f lowpass:0.1s:4 -t band:1s:1").readings
  expect readings.size == 240
  for reading in readings {
    weight = reading.shown_grams else panic("no weight is shown")
    expect decimal.read(weight, 4) is some(tenths) and tenths % 7 == 0
  }
}

test "a trace shows the same false approval as the report" {
  text = settle("--trace 2 -f mean:0.5s:2 -t band:50ms:100 -t band:1s:1").stdout
  expect text.lines()[2..4].map(line => line.words().list().join(" "))
    == ["mean:0.5s:2 mean:0.5s:2", "s true g coil g band:0.05s:100 band:1s:1"]

  hasty = audit.read_trace(text, candidate: 0).readings
  patient = audit.read_trace(text, candidate: 1).readings
  expect hasty.size == 240
  wrong = hasty.filter(reading => reading.mark == "!")
  expect wrong.map(reading => reading.time) == ["1.30", "1.35", "1.40"]
  expect wrong[0].true_grams == "38.890948306" and wrong[0].shown_grams == "38.8847"
  expect patient.all(reading => reading.mark != "!")
  expect patient[25] == audit.Reading { ..wrong[0], mark: "" }
  for last in [hasty[239], patient[239]] {
    expect last.mark == "*" and last.shown_grams == "38.8910"
  }
}
