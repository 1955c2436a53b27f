// The command lines that are refused, and what's said about each.
import server/scenarios { CommandResult }
import ./main { settle }

with scenarios

fn refusal(message: Str) -> CommandResult {
  CommandResult { exit_code: 2, stderr: "settle: {message} (see --help)\n" }
}

test "options that are out of range are refused" {
  expect settle("--step 0g") == refusal("--step: must be more than zero")
  expect settle("--capacity 0g") == refusal("--capacity: must be more than zero")
  expect settle("--step {each("200g", "110.000001g")}")
    == refusal("--capacity must be at least two steps")
  expect settle("--servo 50") == refusal("--servo: must be from 1 to 20")
  expect settle("--damping 0") == refusal("--damping: must be from 0.3 to 2")
  expect settle("--servo {each("0.99", "20.01")}") == refusal("--servo: must be from 1 to 20")
  expect settle("--damping {each("0.29", "2.01")}") == refusal("--damping: must be from 0.3 to 2")
  expect settle("--vibration {each("-1", "1000001")}")
    == refusal("--vibration: must be from 0 to 1000000")
  expect settle("-n 0") == refusal("--weighings: must be at least 1")
}

test "a filter with a MASS, or a time between two readings, is refused" {
  filter = each("mean:0.5s:3:100g", "lowpass:0.1s:4:100g", "adaptive:1.5s:50:100g", "mean:75ms:1")
  expect settle("-f {filter}") == refusal(
    "--filter must be mean:TIME:PASSES, lowpass:TIME:PASSES or adaptive:TIME:DIGITS, with a time in steps of 50ms and 1 to 16 passes"
  )
}

test "a test with too few parts, too many or a bad MASS is refused" {
  stability = each("band:1s", "band:2s:1:100g:1", "band:2s:1:0g", "trend:2s:1:100", "band:2s:1:")
  expect settle("-t {stability}") == refusal(
    "--test must be band:TIME:DIGITS or trend:TIME:DIGITS, with a time in steps of 50ms, and may end in :MASS, a mass above zero such as 100g"
  )
}

test "a room with a bad name, key or value is refused" {
  room = each("", "Lab", "-lab", "lab:", "lab:seed=2", "lab:share=1001", "lab:share=1,share=1")
  expect settle("--room bench --room={room}") == refusal(
    "--room must be NAME or NAME:KEY=VALUE,KEY=VALUE. A name has only a to z, digits and hyphens, and begins with a letter. The keys, each at most once, are share, a whole number from 0 to 1000, and vibration, draft, noise and evaporation, which take what those options take"
  )
}

test "rooms that don't go together are refused" {
  trace = each("", "--trace 1")
  idle = each("--room floor:vibration=600,share=0 --room solvent:share=0", "--room a:share=0")
  expect settle("{trace} {idle}") == refusal("--room: at least one room needs a share above 0")
  expect settle("{trace} --room lab --room bench --room lab:noise=0.2mg")
    == refusal("--room: two rooms have the same name")
}
