// Reports and traces with --room.
import decimal
import server/scenarios
import ./audit { table_rows }
import ./main { no_winner, settle, success }

with scenarios

test "one room is enough to change the report" {
  expect settle("-n 3 -f mean:0.5s:2 -t band:1s:1 -t band:20s:1 --room bench:share=7")
    == success("""
      Balance: 220g in steps of 0.1mg, servo 6 Hz, damping 0.8
      Room:    bench, share 7: vibration 60 um/s^2, draft 0.02mg, noise 0.1mg, evaporation up to 0.1mg/s
      Trials:  3 weighings of 12s from seed 1, with a tolerance of 0.2mg

      False approvals: none

      Seconds until the stable mark, leaving out overloads:
      room   filter       test          mean  median     95%  longest  no mark  false  held
      bench  mean:0.5s:2  band:1s:1     2.45    2.45    2.50     2.50        0      0   92%
      bench  mean:0.5s:2  band:20s:1  >12.00  >12.00  >12.00   >12.00        3      0     -

      Over all rooms, weighted by share:
      filter       test          mean  ruled out in
      mean:0.5s:2  band:1s:1     2.45  -
      mean:0.5s:2  band:20s:1  >12.00  bench

      Recommended: --filter mean:0.5s:2 --test band:1s:1
      It marked 3 of 3 weighings in working rooms, with a mean wait of 2.45 s and no false approval in any room.
      It could still be wrong in up to 70.76% of weighings that last 12s (95% confidence). More --weighings narrow that.
      That is for a mix of samples. The bound is 84.19% for solids alone, and 97.50% for evaporating samples alone.

      """)
}

test "a room may have a single weighing" {
  expect settle("-n 1 -t band:1s:1 --room bench:share=7") == success("""
    Balance: 220g in steps of 0.1mg, servo 6 Hz, damping 0.8
    Room:    bench, share 7: vibration 60 um/s^2, draft 0.02mg, noise 0.1mg, evaporation up to 0.1mg/s
    Trials:  1 weighing of 12s from seed 1, with a tolerance of 0.2mg

    False approvals: none

    Seconds until the stable mark, leaving out overloads:
    room   filter            test       mean  median   95%  longest  no mark  false  held
    bench  mean:0.5s:2       band:1s:1  2.50    2.50  2.50     2.50        0      0  100%
    bench  mean:0.5s:3       band:1s:1  2.90    2.90  2.90     2.90        0      0  100%
    bench  lowpass:0.1s:4    band:1s:1  3.15    3.15  3.15     3.15        0      0   22%
    bench  adaptive:1.5s:50  band:1s:1  2.60    2.60  2.60     2.60        0      0   59%

    Over all rooms, weighted by share:
    filter            test       mean  ruled out in
    mean:0.5s:2       band:1s:1  2.50  -
    mean:0.5s:3       band:1s:1  2.90  -
    lowpass:0.1s:4    band:1s:1  3.15  -
    adaptive:1.5s:50  band:1s:1  2.60  -

    Recommended: --filter mean:0.5s:2 --test band:1s:1
    It marked 1 of 1 weighings in working rooms, with a mean wait of 2.50 s and no false approval in any room.
    It could still be wrong in up to 98.75% of weighings that last 12s (95% confidence). More --weighings narrow that.
    That is for solids alone, since no evaporating sample was tried.

    """)
}

test "a key that's left out has its option's value, even if that comes later" {
  options = "-n 10 --seed 2 -f mean:0.5s:2 -f adaptive:1.5s:50 -t band:1s:1"
  rooms = "--room lab:vibration=10 --room bench-2 --vibration 35"
  expect settle("{options} {rooms}") == success("""
    Balance: 220g in steps of 0.1mg, servo 6 Hz, damping 0.8
    Room:    lab, share 1: vibration 10 um/s^2, draft 0.02mg, noise 0.1mg, evaporation up to 0.1mg/s
    Room:    bench-2, share 1: vibration 35 um/s^2, draft 0.02mg, noise 0.1mg, evaporation up to 0.1mg/s
    Trials:  10 weighings of 12s from seed 2, with a tolerance of 0.2mg

    False approvals: none

    Seconds until the stable mark, leaving out overloads:
    room     filter            test       mean  median   95%  longest  no mark  false  held
    lab      mean:0.5s:2       band:1s:1  2.41    2.45  2.65     2.65        0      0   98%
    lab      adaptive:1.5s:50  band:1s:1  2.31    2.20  3.10     3.10        0      0   98%
    bench-2  mean:0.5s:2       band:1s:1  2.48    2.45  3.35     3.35        0      0   96%
    bench-2  adaptive:1.5s:50  band:1s:1  2.67    2.50  4.30     4.30        0      0   88%

    Over all rooms, weighted by share:
    filter            test       mean  ruled out in
    mean:0.5s:2       band:1s:1  2.44  -
    adaptive:1.5s:50  band:1s:1  2.49  -

    Recommended: --filter mean:0.5s:2 --test band:1s:1
    It marked 18 of 18 weighings in working rooms, with a mean wait of 2.44 s and no false approval in any room.
    It could still be wrong in up to 33.63% of weighings that last 12s (95% confidence). More --weighings narrow that.
    That is for a mix of samples. The bound is 45.93% for solids alone, and 70.76% for evaporating samples alone.

    """)
}

test "a room's vibration takes just what --vibration takes" {
  value = each(
    "+5",
    "1e3",
    "-0",
    ".5",
    "5.",
    "1e-400",
    "1000000",
    "1e999",
    "nan",
    "inf",
    "1_0",
    "0x10",
    "",
  )
  options = "--trace 1 --duration 0.2s"
  plain = settle("{options} --vibration={value}")
  room = settle("{options} --room a:vibration={value}")
  expect room.exit_code == plain.exit_code and room.stdout.ends_with(plain.stdout)
}

test "a larger share changes the winner" {
  options = "-n 10 --seed 2 -f mean:0.5s:2 -f adaptive:1.5s:50 -t band:1s:1"
  rooms = "--room lab:share=9,vibration=10 --room bench-2 --vibration 35"
  expect settle("{options} {rooms}") == success("""
    Balance: 220g in steps of 0.1mg, servo 6 Hz, damping 0.8
    Room:    lab, share 9: vibration 10 um/s^2, draft 0.02mg, noise 0.1mg, evaporation up to 0.1mg/s
    Room:    bench-2, share 1: vibration 35 um/s^2, draft 0.02mg, noise 0.1mg, evaporation up to 0.1mg/s
    Trials:  10 weighings of 12s from seed 2, with a tolerance of 0.2mg

    False approvals: none

    Seconds until the stable mark, leaving out overloads:
    room     filter            test       mean  median   95%  longest  no mark  false  held
    lab      mean:0.5s:2       band:1s:1  2.41    2.45  2.65     2.65        0      0   98%
    lab      adaptive:1.5s:50  band:1s:1  2.31    2.20  3.10     3.10        0      0   98%
    bench-2  mean:0.5s:2       band:1s:1  2.48    2.45  3.35     3.35        0      0   96%
    bench-2  adaptive:1.5s:50  band:1s:1  2.67    2.50  4.30     4.30        0      0   88%

    Over all rooms, weighted by share:
    filter            test       mean  ruled out in
    mean:0.5s:2       band:1s:1  2.41  -
    adaptive:1.5s:50  band:1s:1  2.34  -

    Recommended: --filter adaptive:1.5s:50 --test band:1s:1
    It marked 18 of 18 weighings in working rooms, with a mean wait of 2.34 s and no false approval in any room.
    It could still be wrong in up to 33.63% of weighings that last 12s (95% confidence). More --weighings narrow that.
    That is for a mix of samples. The bound is 45.93% for solids alone, and 70.76% for evaporating samples alone.

    """)
}

test "a room with no share rules out by a false approval, and not by a missing mark" {
  options = "-n 20 -f mean:0.5s:3 -t band:1s:1 -t band:2s:1"
  rooms = "--room lab:vibration=20,draft=0.005mg,share=3 --room bench --room solvent:evaporation=0.5mg,share=0"
  expect settle("{options} {rooms}") == success("""
    Balance: 220g in steps of 0.1mg, servo 6 Hz, damping 0.8
    Room:    lab, share 3: vibration 20 um/s^2, draft 0.005mg, noise 0.1mg, evaporation up to 0.1mg/s
    Room:    bench, share 1: vibration 60 um/s^2, draft 0.02mg, noise 0.1mg, evaporation up to 0.1mg/s
    Room:    solvent, share 0: vibration 60 um/s^2, draft 0.02mg, noise 0.1mg, evaporation up to 0.5mg/s
    Trials:  20 weighings of 12s from seed 1, with a tolerance of 0.2mg

    False approvals, each with its worst reading:
    room     filter       test       weighing  sample       from s  to s  shown g        true g   error mg
    solvent  mean:0.5s:3  band:1s:1         3  evaporating    4.00  4.25  14.3079  14.307651038  +0.248962
    solvent  mean:0.5s:3  band:1s:1         3  evaporating    4.60  4.65  14.3078  14.307583043  +0.216957
    solvent  mean:0.5s:3  band:1s:1         3  evaporating    6.35  6.40  14.3075  14.307285562  +0.214438
    solvent  mean:0.5s:3  band:1s:1        19  evaporating    7.45  7.50  53.6129  53.612686493  +0.213507
    solvent  mean:0.5s:3  band:1s:1        19  evaporating    9.75  9.80  53.6125  53.612284819  +0.215181

    Seconds until the stable mark, leaving out overloads:
    room     filter       test        mean  median     95%  longest  no mark  false  held
    lab      mean:0.5s:3  band:1s:1   2.81    2.80    2.95     2.95        0      0   99%
    lab      mean:0.5s:3  band:2s:1   3.81    3.80    3.95     3.95        0      0   96%
    bench    mean:0.5s:3  band:1s:1   2.82    2.80    2.95     2.95        0      0   99%
    bench    mean:0.5s:3  band:2s:1   3.84    3.85    4.10     4.10        0      0   96%
    solvent  mean:0.5s:3  band:1s:1  >3.37    2.85  >12.00   >12.00        1      5   91%
    solvent  mean:0.5s:3  band:2s:1  >5.33    3.90  >12.00   >12.00        3      0   91%

    Over all rooms, weighted by share:
    filter       test       mean  ruled out in
    mean:0.5s:3  band:1s:1  2.81  solvent
    mean:0.5s:3  band:2s:1  3.82  -

    Recommended: --filter mean:0.5s:3 --test band:2s:1
    It marked 36 of 36 weighings in working rooms, with a mean wait of 3.82 s and no false approval in any room.
    It could still be wrong in up to 18.54% of weighings that last 12s (95% confidence). More --weighings narrow that.
    That is for a mix of samples. The bound is 26.47% for solids alone, and 45.93% for evaporating samples alone.

    """)
}

test "a working room rules out by a missing mark" {
  options = "-n 20 -f mean:0.5s:3 -t band:1s:1 -t band:2s:1"
  rooms =
    "--room lab:vibration=20,draft=0.005mg,share=3 --room bench --room solvent:evaporation=0.5mg"
  expect settle("{options} {rooms}") == no_winner("""
    Balance: 220g in steps of 0.1mg, servo 6 Hz, damping 0.8
    Room:    lab, share 3: vibration 20 um/s^2, draft 0.005mg, noise 0.1mg, evaporation up to 0.1mg/s
    Room:    bench, share 1: vibration 60 um/s^2, draft 0.02mg, noise 0.1mg, evaporation up to 0.1mg/s
    Room:    solvent, share 1: vibration 60 um/s^2, draft 0.02mg, noise 0.1mg, evaporation up to 0.5mg/s
    Trials:  20 weighings of 12s from seed 1, with a tolerance of 0.2mg

    False approvals, each with its worst reading:
    room     filter       test       weighing  sample       from s  to s  shown g        true g   error mg
    solvent  mean:0.5s:3  band:1s:1         3  evaporating    4.00  4.25  14.3079  14.307651038  +0.248962
    solvent  mean:0.5s:3  band:1s:1         3  evaporating    4.60  4.65  14.3078  14.307583043  +0.216957
    solvent  mean:0.5s:3  band:1s:1         3  evaporating    6.35  6.40  14.3075  14.307285562  +0.214438
    solvent  mean:0.5s:3  band:1s:1        19  evaporating    7.45  7.50  53.6129  53.612686493  +0.213507
    solvent  mean:0.5s:3  band:1s:1        19  evaporating    9.75  9.80  53.6125  53.612284819  +0.215181

    Seconds until the stable mark, leaving out overloads:
    room     filter       test        mean  median     95%  longest  no mark  false  held
    lab      mean:0.5s:3  band:1s:1   2.81    2.80    2.95     2.95        0      0   99%
    lab      mean:0.5s:3  band:2s:1   3.81    3.80    3.95     3.95        0      0   96%
    bench    mean:0.5s:3  band:1s:1   2.82    2.80    2.95     2.95        0      0   99%
    bench    mean:0.5s:3  band:2s:1   3.84    3.85    4.10     4.10        0      0   96%
    solvent  mean:0.5s:3  band:1s:1  >3.37    2.85  >12.00   >12.00        1      5   91%
    solvent  mean:0.5s:3  band:2s:1  >5.33    3.90  >12.00   >12.00        3      0   91%

    Over all rooms, weighted by share:
    filter       test        mean  ruled out in
    mean:0.5s:3  band:1s:1  >2.92  solvent
    mean:0.5s:3  band:2s:1  >4.12  solvent

    Recommended: none. Every candidate approved a wrong reading or left a weighing without the mark.

    """)
}

test "every room that ruled a candidate out is named, in order" {
  options = "-n 30 -f mean:0.5s:3 -t band:0.5s:1 -t band:1s:1 -t band:2s:1"
  rooms = "--room floor:vibration=600,share=0 --room bench:share=1000"
  expect settle("{options} {rooms}") == success("""
    Balance: 220g in steps of 0.1mg, servo 6 Hz, damping 0.8
    Room:    floor, share 0: vibration 600 um/s^2, draft 0.02mg, noise 0.1mg, evaporation up to 0.1mg/s
    Room:    bench, share 1000: vibration 60 um/s^2, draft 0.02mg, noise 0.1mg, evaporation up to 0.1mg/s
    Trials:  30 weighings of 12s from seed 1, with a tolerance of 0.2mg

    False approvals, each with its worst reading:
    room   filter       test         weighing  sample       from s   to s  shown g        true g   error mg
    floor  mean:0.5s:3  band:0.5s:1        23  evaporating    4.30   4.45  93.0336  93.033381935  +0.218065
    floor  mean:0.5s:3  band:0.5s:1        23  evaporating    6.45   6.80  93.0334  93.033166048  +0.233952
    floor  mean:0.5s:3  band:0.5s:1        23  evaporating    8.65   9.05  93.0332  93.032959347  +0.240653
    floor  mean:0.5s:3  band:0.5s:1        23  evaporating   11.05  11.35  93.0330  93.032748053  +0.251947
    floor  mean:0.5s:3  band:0.5s:1        26  evaporating    2.25   2.40   3.9598   3.959581790  +0.218210
    floor  mean:0.5s:3  band:1s:1          23  evaporating    4.45   4.45  93.0336  93.033381935  +0.218065
    bench  mean:0.5s:3  band:0.5s:1        26  evaporating    2.25   2.45   3.9598   3.959577194  +0.222806

    Seconds until the stable mark, leaving out overloads:
    room   filter       test          mean  median     95%  longest  no mark  false  held
    floor  mean:0.5s:3  band:0.5s:1  >3.02    2.35  >12.00   >12.00        2      5   93%
    floor  mean:0.5s:3  band:1s:1    >3.57    2.85  >12.00   >12.00        2      1   86%
    floor  mean:0.5s:3  band:2s:1    >5.15    3.90  >12.00   >12.00        3      0   81%
    bench  mean:0.5s:3  band:0.5s:1   2.30    2.30    2.45     2.45        0      1   99%
    bench  mean:0.5s:3  band:1s:1     2.81    2.80    2.95     2.95        0      0   98%
    bench  mean:0.5s:3  band:2s:1     3.94    3.85    4.25     6.45        0      0   91%

    Over all rooms, weighted by share:
    filter       test         mean  ruled out in
    mean:0.5s:3  band:0.5s:1  2.30  floor,bench
    mean:0.5s:3  band:1s:1    2.81  floor
    mean:0.5s:3  band:2s:1    3.94  -

    Recommended: --filter mean:0.5s:3 --test band:2s:1
    It marked 27 of 27 weighings in working rooms, with a mean wait of 3.94 s and no false approval in any room.
    It could still be wrong in up to 14.08% of weighings that last 12s (95% confidence). More --weighings narrow that.
    That is for a mix of samples. The bound is 20.35% for solids alone, and 36.56% for evaporating samples alone.

    """)
}

test "a trace shows the weighing in each room" {
  options = "--trace 3 --duration 0.2s -f mean:0.5s:2 -t band:50ms:100"
  rooms = "--room dry:evaporation=0mg --room solvent:share=0,evaporation=2mg"
  expect settle("{options} {rooms}") == success("""
    Room:    dry, share 1: vibration 60 um/s^2, draft 0.02mg, noise 0.1mg, evaporation up to 0mg/s
    Weighing 3 (evaporating). * is the stable mark, and ! is the mark on a wrong reading.

                                        mean:0.5s:2
       s        true g       coil g  band:0.05s:100
    0.05  14.308373491  0.279475573          0.0028
    0.10  14.308373491  2.044941220          0.0260
    0.15  14.308373491  4.994625824          0.0992
    0.20  14.308373491  8.370281834          0.2561

    Room:    solvent, share 0: vibration 60 um/s^2, draft 0.02mg, noise 0.1mg, evaporation up to 2mg/s
    Weighing 3 (evaporating). * is the stable mark, and ! is the mark on a wrong reading.

                                        mean:0.5s:2
       s        true g       coil g  band:0.05s:100
    0.05  14.308339494  0.279474911          0.0028
    0.10  14.308305496  2.044931644          0.0260
    0.15  14.308271498  4.994590507          0.0992
    0.20  14.308237500  8.370202527          0.2561

    """)
}

test "a trace of a single room is its line, and then a plain run's trace" {
  options = "--trace 3 --duration 1s --draft 1mg"
  line =
    "Room:    lab, share 1: vibration 5 um/s^2, draft 1mg, noise 0.1mg, evaporation up to 0.1mg/s"
  plain = settle("{options} --vibration 5").stdout
  expect settle("{options} --room lab:vibration=5") == success("{line}\n{plain}")
}

// The tests' rooms each set one key, to a value that makes some candidates wrong or slow.
table Harshness | key: Str      | value: Str {
  calm          | "vibration"   | "0"
  shaky         | "vibration"   | "900"
  drafty        | "draft"       | "0.06mg"
  noisy         | "noise"       | "0.4mg"
  solvent       | "evaporation" | "0.6mg"
}

type SomeShare = Int where 0 <= it <= 3

type OtherRooms = List<(Harshness, SomeShare)> where it.size <= 2

test "a report on rooms agrees with a plain run in each of them" (
  seed: u8,
  working: Harshness,
  others: OtherRooms,
  position: u8,
) {
  set_time_limit(120s)
  var rooms = others.map(((harshness, share)) => (harshness, Int(share)))
  rooms.insert(Int(position) % (rooms.size + 1), (working, 2))

  // With five weighings, a printed mean is exact, since it's a whole number of hundredths.
  tests = ["band:0.25s:2", "band:1s:1", "band:0.5s:1"]
  options = "-n 5 --seed {seed} --duration 5s --noise 0.05mg -f mean:0.5s:3 -t {tests.join(" -t ")}"
  var arguments = "", approvals = List<Text>(), waits = List<Text>()
  var totals = [0; 3], is_bound = [false; 3], ruled_out_in = List.filled(3, List<Text>())
  for index, (harshness, share) in rooms {
    name = "{harshness.name}-{index}"
    arguments.add(" --room {name}:{harshness.key}={harshness.value},share={share}")
    plain = settle("{options} --{harshness.key} {harshness.value}").stdout
    approvals.append(table_rows(plain, "False approvals,").map(row => "{name} {row}"))
    for at, row in table_rows(plain, "Seconds until") {
      waits.push("{name} {row}")
      [_, _, mean, _, _, _, no_mark, wrong, _] = row.words().list() else panic("not a row of waits")
      totals[at] += share * (decimal.read(mean.trim_prefix(">"), 2) else panic("not a time"))
      has_missed = share > 0 and no_mark != "0"
      if has_missed { is_bound[at] = true }
      if has_missed or wrong != "0" { ruled_out_in[at].push(name) }
    }
  }

  result = settle("{arguments} {options}")
  expect table_rows(result.stdout, "False approvals,") == approvals
  expect table_rows(result.stdout, "Seconds until") == waits and waits.size == 3 * rooms.size

  shares = rooms.sum(((_, share)) => share)
  var overall = List<Text>(), qualified = List<(Int, Text)>()
  for at, stability in tests {
    mean = if is_bound[at] {
      ">{decimal.text(totals[at] / shares, 2)}"
    } else {
      decimal.text(totals[at].mul_div(1, shares, :half_even) else panic("no share"), 2)
    }

    names = if ruled_out_in[at].is_empty() { "-" } else { ruled_out_in[at].join(",") }
    overall.push("mean:0.5s:3 {stability} {mean} {names}")
    if names == "-" {
      marked = 5 * rooms.count(((_, share)) => share > 0)
      qualified.push(
        (
          totals[at],
          "--test {stability}\nIt marked {marked} of {marked} weighings in working rooms, with a mean wait of {mean} s",
        )
      )
    }
  }

  expect table_rows(result.stdout, "Over all rooms") == overall
  best = qualified.min_by(((total, _)) => total)
  expect result.stdout.contains(best?.1 else "Recommended: none.")
  expect result.exit_code == if best is none { 1 } else { 0 }
}
