// These tests run the real main on a simulated machine.
import decimal
import server/scenarios { CommandResult, run_command }

fn with_tool(scene: fn()) { scenarios.run(main, autostart: false, scene) }

fn refusal(message: Str) -> CommandResult {
  CommandResult { exit_code: 2, stderr: "settle: {message} (see --help)\n" }
}

test "the report lists false approvals, then waits, then the recommendation" with scenarios {
  expected = """
    Balance: 220g in steps of 0.1mg, servo 6 Hz, damping 0.8
    Room:    vibration 60 um/s^2, draft 0.02mg, noise 0.1mg, evaporation up to 0.1mg/s
    Trials:  3 weighings of 12s from seed 1, with a tolerance of 0.2mg

    False approvals, each with its worst reading:
    filter       test            weighing  sample       from s  to s  shown g        true g   error mg
    mean:0.5s:2  band:0.05s:100         1  solid          1.30  1.40  16.2368  16.240286381  -3.486381
    mean:0.5s:2  band:0.05s:100         2  solid          1.30  1.40  38.8847  38.890948306  -6.248306
    mean:0.5s:2  band:0.05s:100         3  evaporating    1.25  1.35  14.3048  14.308330994  -3.530994

    Seconds until the stable mark, leaving out overloads:
    filter       test              mean  median     95%  longest  no mark  false
    mean:0.5s:2  band:0.05s:100    1.28    1.30    1.30     1.30        0      3
    mean:0.5s:2  band:1s:1         2.45    2.45    2.50     2.50        0      0
    mean:0.5s:2  band:20s:1      >12.00  >12.00  >12.00   >12.00        3      0

    Recommended: --filter mean:0.5s:2 --test band:1s:1
    It marked 3 of 3 weighings, with a mean wait of 2.45 s and no false approval.
    It could still be wrong in up to 74.46% of weighings (95% confidence). More --weighings narrow that.

    """
  with_tool(() => {
    expect run_command("-n 3 -f mean:0.5s:2 -t band:50ms:100 -t band:1s:1 -t band:20s:1")
      == CommandResult { stdout: expected }
  })
}

test "the exit code is 1 if no candidate can be recommended" with scenarios {
  with_tool(() => {
    result = run_command("-n 3 -f mean:0.5s:2 -t band:50ms:100 -t band:20s:1")
    expect result.exit_code == 1
    expect result.stdout.ends_with(
      "Recommended: none. Every candidate approved a wrong reading or never showed the mark.\n"
    )
  })
}

test "a false approval is listed however long it lasts" with scenarios {
  room = "--vibration 0 --draft 0g --noise 0g"
  with_tool(() => {
    result = run_command("{room} -n 1 --step 1g --tolerance 0.1g -f mean:50ms:1 -t band:1s:0")
    expect result.exit_code == 1
    expect result.stdout.lines()[6].words().list().join(" ")
      == "mean:0.05s:1 band:1s:0 1 solid 1.40 12.00 16 16.240286381 -240.286381"
  })
}

test "every option reaches the study" with scenarios {
  balance = "--capacity 3kg --step 10mg --servo 4.5 --damping 1"
  room = "--vibration 5 --draft 1mg --noise 2mg --evaporation 3mg"
  with_tool(() => {
    expect run_command("{balance} {room} -n 1 --seed -4 --duration 5s").stdout.lines()[..3] == [
      "Balance: 3000g in steps of 10mg, servo 4.5 Hz, damping 1",
      "Room:    vibration 5 um/s^2, draft 1mg, noise 2mg, evaporation up to 3mg/s",
      "Trials:  1 weighing of 5s from seed -4, with a tolerance of 20mg",
    ]
    expect run_command("-n 1 --tolerance 7mg").stdout.contains("with a tolerance of 7mg\n")
  })
}

test "options that are out of range are refused" with scenarios {
  with_tool(() => {
    expect run_command("--step 0g") == refusal("--step: must be more than zero")
    expect run_command("--step 200g") == refusal("--capacity must be at least two steps")
    expect run_command("--servo 50") == refusal("--servo: must be from 1 to 20")
    expect run_command("--damping 0") == refusal("--damping: must be from 0.3 to 2")
    expect run_command("-n 0") == refusal("--weighings: must be at least 1")
    expect run_command("-t band:1s") == refusal(
      "--test must be band:TIME:DIGITS or trend:TIME:DIGITS, with a time in steps of 50ms"
    )
  })
}

test "a trace shows the same false approval as the report" with scenarios {
  with_tool(() => {
    lines = run_command("--trace 2 -f mean:0.5s:2 -t band:50ms:100 -t band:1s:1").stdout
      .lines()
      .map(line => line.words().list().join(" "))
    expect lines.size == 4 + 240
    expect lines[2..4] == ["mean:0.5s:2 mean:0.5s:2", "s true g coil g band:0.05s:100 band:1s:1"]
    wrong = lines[4..].filter(line => line.contains("!"))
    expect wrong.map(line => line.first_bytes(4)) == ["1.30", "1.35", "1.40"]
    expect wrong[0].starts_with("1.30 38.890948306 ")
    expect wrong[0].ends_with(" ! 38.8847 38.8847")
    expect lines[243].ends_with(" * 38.8910 * 38.8910")
  })
}

test "a trace of an overload shows no weight and no mark" with scenarios {
  with_tool(() => {
    result = run_command("--trace 10 -f mean:50ms:1 -t band:50ms:99999999")
    expect result.stdout.lines()[4..].count(line => line.ends_with(" overload")) == 240
  })
}

test "every weight in a trace is a multiple of an odd step" with scenarios {
  with_tool(() => {
    result = run_command("--trace 3 --step 0.7mg -f lowpass:0.1s:4 -t band:1s:1")
    expect result.stdout.lines().size == 4 + 240
    for line in result.stdout.lines()[4..] {
      weight = line.words().list().last() else panic("an empty row")
      expect decimal.read(weight, 4) is some(tenths) and tenths % 7 == 0
    }
  })
}
