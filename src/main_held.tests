// The report's column for how well the mark stays on.
import server/scenarios
import ./audit { table_rows }
import ./main { no_winner, settle, success, traced }

with scenarios

test "held tells a mark that flickers from one that stays on" {
  expect settle("-f mean:0.5s:3 -t band:0.5s:1 -t band:1s:1 -t band:2s:3 -t trend:2s:1")
    == success("""
      Balance: 220g in steps of 0.1mg, servo 6 Hz, damping 0.8
      Room:    vibration 60 um/s^2, draft 0.02mg, noise 0.1mg, evaporation up to 0.1mg/s
      Trials:  100 weighings of 12s from seed 1, with a tolerance of 0.2mg

      False approvals, each with its worst reading:
      filter       test         weighing  sample       from s  to s  shown g       true g   error mg
      mean:0.5s:3  band:0.5s:1        26  evaporating    2.25  2.45   3.9598  3.959577194  +0.222806

      Seconds until the stable mark, leaving out overloads:
      filter       test          mean  median   95%  longest  no mark  false  held
      mean:0.5s:3  band:0.5s:1   2.30    2.30  2.45     2.50        0      1   99%
      mean:0.5s:3  band:1s:1     2.81    2.80  3.00     3.25        0      0   98%
      mean:0.5s:3  band:2s:3     3.76    3.80  3.90     3.95        0      0   99%
      mean:0.5s:3  trend:2s:1   >3.94    3.80  4.95   >12.00        1      0   71%

      Recommended: --filter mean:0.5s:3 --test band:1s:1
      It marked 90 of 90 weighings, with a mean wait of 2.81 s and no false approval.
      It could still be wrong in up to 4.76% of weighings that last 12s (95% confidence). More --weighings narrow that.
      That is for a mix of samples. The bound is 7.05% for solids alone, and 13.60% for evaporating samples alone.

      """)
}

test "held leaves out the weighings with no mark, and is a dash if none had one" {
  expect settle("-n 10 --duration 2.8s -f mean:0.5s:3 -t band:1s:1 -t band:2s:1") == no_winner("""
    Balance: 220g in steps of 0.1mg, servo 6 Hz, damping 0.8
    Room:    vibration 60 um/s^2, draft 0.02mg, noise 0.1mg, evaporation up to 0.1mg/s
    Trials:  10 weighings of 2.8s from seed 1, with a tolerance of 0.2mg

    False approvals: none

    Seconds until the stable mark, leaving out overloads:
    filter       test        mean  median    95%  longest  no mark  false  held
    mean:0.5s:3  band:1s:1  >2.77   >2.80  >2.80    >2.80        6      0  100%
    mean:0.5s:3  band:2s:1  >2.80   >2.80  >2.80    >2.80        9      0     -

    Recommended: none. Every candidate approved a wrong reading or left a weighing without the mark.

    """)
}

// Between them, these give marks that stay, that flicker, that are wrong and that come late.
table Steadiness | test_text: Str {
  steady         | "band:0.5s:2"
  flickering     | "trend:0.75s:0"
  hasty          | "band:50ms:100"
  late           | "band:2s:1"
}

type FewWeighings = Int where 1 <= it <= 11

type ShortWatch = Int where 30 <= it <= 100

test "held agrees with the traces, and is 100% only if no mark went off again" (
  seed: u8,
  steadiness: Steadiness,
  weighings: FewWeighings,
  ticks: ShortWatch,
) {
  set_time_limit(120s)
  options = "--seed {seed} --duration {50 * ticks}ms -f mean:0.4s:3 -t {steadiness.test_text}"
  traces = List.filled_by(weighings, index => traced(index + 1, options))

  row = table_rows(settle("{options} -n {weighings}").stdout, "Seconds until")[0]
  held = row.words().list().last() else panic("an empty row")
  expect held == audit.held_cell(traces)
  if held == "100%" { expect audit.marks_once_shown(traces).all(is_on => is_on) }
}
