// That each option has its effect, and what stands in for one that's left out.
import server/scenarios
import ../main { settle, traced }

with scenarios

test "every option reaches the study" {
  balance = "--capacity 3kg --step 10mg --servo 4.5 --damping 1"
  room = "--vibration 5 --draft 1mg --noise 2mg --evaporation 3mg"
  expect settle("{balance} {room} -n 1 --seed -4 --duration 5s").stdout.lines()[..3] == [
    "Balance: 3000g in steps of 10mg, servo 4.5 Hz, damping 1",
    "Room:    vibration 5 um/s^2, draft 1mg, noise 2mg, evaporation up to 3mg/s",
    "Trials:  1 weighing of 5s from seed -4, with a tolerance of 20mg",
  ]
  expect settle("-n 1 --tolerance 7mg").stdout.contains("with a tolerance of 7mg\n")
}

test "each option of the balance and the room changes the coil's signal" {
  option = each(
    "--capacity 200g",
    "--servo 5",
    "--damping 1",
    "--vibration 50",
    "--draft 1mg",
    "--noise 1mg",
    "--evaporation 1mg",
    "--seed 2",
  )
  signals = ["", option].map(options => {
    trace = traced(3, "{options} --duration 1s -f mean:1s:1 -t band:1s:1")
    trace.readings.map(reading => reading.coil_grams)
  })

  expect signals[0].size == 20 and signals[1].size == 20
  expect signals[0] != signals[1]
}

test "the built-in filters or tests stand in for whichever weren't given" {
  (options, count) = each(("", 16), ("-f mean:1s:1", 4), ("-t band:3s:1", 4))
  lines = settle("{options} -n 1 --duration 50ms").stdout.lines()
  rows = lines.filter(line => line.contains(">0.05"))
  expect rows.size == count and Set.of(rows.map(row => "{row}")).size == count
  if options.cut(' ').1 is some(name) { expect rows.all(row => row.contains(name)) }
}
