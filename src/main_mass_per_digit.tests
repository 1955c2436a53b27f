// Stability tests that have a MASS, and so allow more digits as the displayed weight grows.
import server/scenarios
import ./main { no_winner, settle, success, traced }

with scenarios

test "a MASS gets the marks that heavy loads missed, and the tolerance doesn't grow" {
  options = "--vibration 300 -n 29 -f mean:0.5s:3"
  tests = "-t band:2s:1 -t band:2s:2 -t band:2s:1:100g -t band:2s:1:60g"
  expect settle("{options} {tests}") == no_winner("""
    Balance: 220g in steps of 0.1mg, servo 6 Hz, damping 0.8
    Room:    vibration 300 um/s^2, draft 0.02mg, noise 0.1mg, evaporation up to 0.1mg/s
    Trials:  29 weighings of 12s from seed 1, with a tolerance of 0.2mg

    False approvals, each with its worst reading:
    filter       test            weighing  sample       from s  to s   shown g         true g   error mg
    mean:0.5s:3  band:2s:2              6  evaporating    9.60  9.60  182.5073  182.507075139  +0.224861
    mean:0.5s:3  band:2s:1:100g         6  evaporating    9.60  9.60  182.5073  182.507075139  +0.224861
    mean:0.5s:3  band:2s:1:60g          6  evaporating    9.25  9.25  182.5073  182.507099520  +0.200480
    mean:0.5s:3  band:2s:1:60g          6  evaporating    9.55  9.60  182.5073  182.507075139  +0.224861

    Seconds until the stable mark, leaving out overloads:
    filter       test             mean  median     95%  longest  no mark  false  held
    mean:0.5s:3  band:2s:1       >4.64    3.90  >12.00   >12.00        2      0   88%
    mean:0.5s:3  band:2s:2        3.85    3.80    3.95     5.25        0      1   95%
    mean:0.5s:3  band:2s:1:100g   4.00    3.90    4.70     6.45        0      1   87%
    mean:0.5s:3  band:2s:1:60g    3.98    3.85    4.70     6.45        0      2   93%

    Recommended: none. Every candidate approved a wrong reading or left a weighing without the mark.

    """)
}

test "a MASS that isn't a multiple of the step works on another balance" {
  options =
    "--capacity 3kg --step 10mg --vibration 3000 --draft 2mg --noise 10mg -n 12 -f mean:0.5s:3"
  tests = "-t band:1s:0 -t band:1s:0:1kg -t band:1s:0:750005mg"
  expect settle("{options} {tests}") == success("""
    Balance: 3000g in steps of 10mg, servo 6 Hz, damping 0.8
    Room:    vibration 3000 um/s^2, draft 2mg, noise 10mg, evaporation up to 0.1mg/s
    Trials:  12 weighings of 12s from seed 1, with a tolerance of 20mg

    False approvals, each with its worst reading:
    filter       test                weighing  sample  from s  to s  shown g          true g    error mg
    mean:0.5s:3  band:1s:0:750.005g         5  solid     4.45  4.45  2698.45  2698.427854002  +22.145998
    mean:0.5s:3  band:1s:0:750.005g         5  solid     5.45  5.45  2698.45  2698.427854002  +22.145998

    Seconds until the stable mark, leaving out overloads:
    filter       test                 mean  median     95%  longest  no mark  false  held
    mean:0.5s:3  band:1s:0           >4.70    3.10  >12.00   >12.00        2      0   43%
    mean:0.5s:3  band:1s:0:1000g      3.04    2.90    3.80     3.80        0      0   43%
    mean:0.5s:3  band:1s:0:750.005g   3.02    2.85    3.80     3.80        0      2   61%

    Recommended: --filter mean:0.5s:3 --test band:1s:0:1000g
    It marked 11 of 11 weighings, with a mean wait of 3.04 s and no false approval.
    It could still be wrong in up to 31.08% of weighings that last 12s (95% confidence). More --weighings narrow that.
    That is for a mix of samples. The bound is 40.06% for solids alone, and 74.46% for evaporating samples alone.

    """)
}

test "a trend test takes a MASS, which is printed as other masses are" {
  options = "-n 9 -f mean:0.5s:2"
  tests = "-t trend:2s:0 -t trend:2s:0:0.1kg -t trend:2s:1"
  expect settle("{options} {tests}") == success("""
    Balance: 220g in steps of 0.1mg, servo 6 Hz, damping 0.8
    Room:    vibration 60 um/s^2, draft 0.02mg, noise 0.1mg, evaporation up to 0.1mg/s
    Trials:  9 weighings of 12s from seed 1, with a tolerance of 0.2mg

    False approvals: none

    Seconds until the stable mark, leaving out overloads:
    filter       test              mean  median     95%  longest  no mark  false  held
    mean:0.5s:2  trend:2s:0       >6.70    5.95  >12.00   >12.00        2      0   16%
    mean:0.5s:2  trend:2s:0:100g  >5.21    3.75  >12.00   >12.00        1      0   39%
    mean:0.5s:2  trend:2s:1        3.41    3.45    3.50     3.50        0      0   78%

    Recommended: --filter mean:0.5s:2 --test trend:2s:1
    It marked 9 of 9 weighings, with a mean wait of 3.41 s and no false approval.
    It could still be wrong in up to 36.56% of weighings that last 12s (95% confidence). More --weighings narrow that.
    That is for a mix of samples. The bound is 49.46% for solids alone, and 74.46% for evaporating samples alone.

    """)
}

test "a MASS above the capacity changes no wait, and the first in the tie wins" {
  options = "-n 9 -f mean:0.5s:3"
  tests = "-t band:1s:1:1kg -t band:1s:1"
  expect settle("{options} {tests}") == success("""
    Balance: 220g in steps of 0.1mg, servo 6 Hz, damping 0.8
    Room:    vibration 60 um/s^2, draft 0.02mg, noise 0.1mg, evaporation up to 0.1mg/s
    Trials:  9 weighings of 12s from seed 1, with a tolerance of 0.2mg

    False approvals: none

    Seconds until the stable mark, leaving out overloads:
    filter       test             mean  median   95%  longest  no mark  false  held
    mean:0.5s:3  band:1s:1:1000g  2.84    2.90  2.95     2.95        0      0   98%
    mean:0.5s:3  band:1s:1        2.84    2.90  2.95     2.95        0      0   98%

    Recommended: --filter mean:0.5s:3 --test band:1s:1:1000g
    It marked 9 of 9 weighings, with a mean wait of 2.84 s and no false approval.
    It could still be wrong in up to 33.63% of weighings that last 12s (95% confidence). More --weighings narrow that.
    That is for a mix of samples. The bound is 45.93% for solids alone, and 70.76% for evaporating samples alone.

    """)
}

test "a test with a MASS is judged in each room" {
  options = "-n 9 -f mean:0.5s:3"
  tests = "-t band:2s:1 -t band:2s:1:100g"
  rooms = "--room bench --room floor:vibration=400 --room solvent:evaporation=0.5mg,share=0"
  expect settle("{options} {tests} {rooms}") == no_winner("""
    Balance: 220g in steps of 0.1mg, servo 6 Hz, damping 0.8
    Room:    bench, share 1: vibration 60 um/s^2, draft 0.02mg, noise 0.1mg, evaporation up to 0.1mg/s
    Room:    floor, share 1: vibration 400 um/s^2, draft 0.02mg, noise 0.1mg, evaporation up to 0.1mg/s
    Room:    solvent, share 0: vibration 60 um/s^2, draft 0.02mg, noise 0.1mg, evaporation up to 0.5mg/s
    Trials:  9 weighings of 12s from seed 1, with a tolerance of 0.2mg

    False approvals, each with its worst reading:
    room   filter       test            weighing  sample       from s  to s   shown g         true g   error mg
    floor  mean:0.5s:3  band:2s:1:100g         6  evaporating    4.15  4.20  182.5077  182.507451308  +0.248692
    floor  mean:0.5s:3  band:2s:1:100g         6  evaporating    4.50  4.50  182.5077  182.507430410  +0.269590

    Seconds until the stable mark, leaving out overloads:
    room     filter       test             mean  median     95%  longest  no mark  false  held
    bench    mean:0.5s:3  band:2s:1        3.86    3.90    4.10     4.10        0      0   92%
    bench    mean:0.5s:3  band:2s:1:100g   3.83    3.90    3.90     3.90        0      0   99%
    floor    mean:0.5s:3  band:2s:1       >5.68    3.90  >12.00   >12.00        2      0   95%
    floor    mean:0.5s:3  band:2s:1:100g   4.59    3.90   10.45    10.45        0      2   84%
    solvent  mean:0.5s:3  band:2s:1       >5.92    3.90  >12.00   >12.00        2      0   93%
    solvent  mean:0.5s:3  band:2s:1:100g  >5.67    3.90  >12.00   >12.00        2      0   98%

    Over all rooms, weighted by share:
    filter       test             mean  ruled out in
    mean:0.5s:3  band:2s:1       >4.77  floor
    mean:0.5s:3  band:2s:1:100g   4.21  floor

    Recommended: none. Every candidate approved a wrong reading or left a weighing without the mark.

    """)
}

test "a trace names a test with its MASS" {
  options = "--trace 5 --duration 1.5s -f mean:0.2s:2"
  tests = "-t band:0.2s:1 -t band:0.2s:1:30g"
  expect settle("{options} {tests}") == success("""
    Weighing 5 (solid). * is the stable mark, and ! is the mark on a wrong reading.

                                        mean:0.2s:2      mean:0.2s:2
       s         true g         coil g  band:0.2s:1  band:0.2s:1:30g
    0.05  197.884709293   14.488042303       0.9055           0.9055
    0.10  197.884709293   63.891039099       5.8042           5.8042
    0.15  197.884709293   86.050412022      16.0810          16.0810
    0.20  197.884709293  116.099921510      33.6141          33.6141
    0.25  197.884709293  146.149010732      58.4705          58.4705
    0.30  197.884709293  176.198398716      86.3529          86.3529
    0.35  197.884709293  199.803034391     115.9667         115.9667
    0.40  197.884709293  196.872675185     143.3726         143.3726
    0.45  197.884709293  195.621163640     165.6417         165.6417
    0.50  197.884709293  197.403702636     182.2168         182.2168
    0.55  197.884709293  197.920356347     191.5648         191.5648
    0.60  197.884709293  197.874517288     195.9271         195.9271
    0.65  197.884709293  197.868429036     197.3378         197.3378
    0.70  197.884709293  197.881688423     197.4531         197.4531
    0.75  197.884709293  197.884108741     197.6838         197.6838
    0.80  197.884709293  197.885869801     197.8526         197.8526
    0.85  197.884709293  197.883604027     197.8818         197.8818
    0.90  197.884709293  197.882717509     197.8813         197.8813
    0.95  197.884709293  197.884959917     197.8831         197.8831
    1.00  197.884709293  197.887588278     197.8842         197.8842
    1.05  197.884709293  197.887589025     197.8847         197.8847
    1.10  197.884709293  197.882209695     197.8851         197.8851
    1.15  197.884709293  197.882141732     197.8852         197.8852
    1.20  197.884709293  197.885747448     197.8852         197.8852
    1.25  197.884709293  197.885012921     197.8847       * 197.8847
    1.30  197.884709293  197.885014324     197.8844         197.8844
    1.35  197.884709293  197.885271415     197.8845         197.8845
    1.40  197.884709293  197.886714330     197.8848         197.8848
    1.45  197.884709293  197.885033756     197.8852         197.8852
    1.50  197.884709293  197.880448549     197.8852         197.8852

    """)
}

test "a trace's marks follow the displayed weight, and not the true load" {
  // The true load is 197.9 g from the start, which would allow 3 digits. The display climbs to it
  // by 2 or 3 digits a reading, so the mark comes and goes from 100 g, and stays from 150 g.
  readings = traced(5, "--duration 4s --step 1g -f mean:4s:1 -t band:50ms:0:50g").readings
  grams = readings.map(reading => reading.shown_grams?.to_int() else panic("not whole grams"))
  expect grams.size == 80 and grams[0] < 50 and grams[79] > 150
  for at in 1..grams.size {
    expect (readings[at].mark != "") == ((grams[at] - grams[at - 1]).abs() <= grams[at] / 50)
  }
}
