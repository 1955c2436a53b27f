// The command line, and the survey that it describes.
import cli
import ./display { Candidate }
import ./filter { Filter }
import ./pan { Design, ServoDamping, ServoHz }
import ./room_option { RoomOption }
import ./stability { Limit, Test }
import ./study { Count, Study }
import ./survey { Survey }
import ./units { Mass, PositiveMass, Span }
import ./weighing { Bench, Conditions, Vibration }

// Simulates a precision balance, and tries every filter with every stability test on the same
// seeded weighings. It lists each false approval, and recommends the quickest candidate that had
// none and showed the mark in every weighing that isn't an overload.
//
// A default run is only a first look, since its winner depends on the seed. Confirm a winner by
// running it alone, on another seed, with a larger -n.
//
// A stability test may have a fourth part, a MASS above zero. Its limit is then DIGITS, plus one
// digit for each whole MASS that the display shows, so band:2s:1:100g allows 1 digit for 40 g and 2
// for 130 g. The tolerance doesn't grow with the load.
//
// Repeat --room to choose one setting for several rooms, as in
// --room lab:vibration=20,share=3 --room bench --room solvent:evaporation=0.5mg,share=0
// A name has only a to z, digits and hyphens, and begins with a letter. The keys vibration, draft,
// noise and evaporation take what those options take, and have those options' values if left out.
// The key share is how much of the work is done there, from 0 to 1000 (1 by default). Any room
// rules a candidate out by a false approval, but only one with a share above 0 does by a missing
// mark. Of the rest, the one with the least mean wait, weighted by share, is recommended.
//
// --servo and --damping set the controller's gains, to those that would give the loop that natural
// frequency and damping ratio, plus a lag at that frequency, if the pan moved freely and carried
// half the capacity. They leave out the pan's own 2 Hz spring, its friction and its stops, the
// coil's limit and the real load. So at the default damping, a slow servo settles later than its
// value suggests. At --servo 1, the coil's error dies away with a time constant of 0.63 s and not
// 0.2 s, and a load near the capacity takes over a minute to settle.
//
// --draft also sets the gust from the door that each weighing begins with, and so does a room's
// draft. The gust is random, up or down, and adds to the draft. Its RMS starts at 20 times the
// value, and fades with a time constant of 0.7 s.
pub data Options {
  // a filter to try: mean:TIME:PASSES, lowpass:TIME:PASSES or adaptive:TIME:DIGITS
  filters: List<Filter>,
  // a stability test to try: band:TIME:DIGITS[:MASS] or trend:TIME:DIGITS[:MASS]
  tests: List<Test>,
  trace: Count?,  // print every reading of this weighing, in place of the comparison
  weighings: Count = 100,  // how many weighings to simulate
  seed: Int = 1,  // chooses the weighings
  duration: Span = span("12s"),  // how long each weighing is watched
  tolerance: Mass?,  // how far off a stable weight may be (default: two steps)
  capacity: PositiveMass = mass("220g"),  // the heaviest load that isn't an overload
  step: PositiveMass = mass("0.1mg"),  // the display step
  servo: ServoHz = 6.0,  // the frequency that the controller is tuned for
  damping: ServoDamping = 0.8,  // the damping ratio that the controller is tuned for
  vibration: Vibration = 60.0,  // the bench's RMS acceleration, in micrometers per second squared
  draft: Mass = mass("0.02mg"),  // the air's RMS force on the pan, once the gust has faded
  noise: Mass = mass("0.1mg"),  // the RMS electrical noise in one reading
  evaporation: Mass = mass("0.1mg"),  // the most that an evaporating sample loses in a second
  rooms: Rooms,  // a room to try every candidate in: NAME or NAME:KEY=VALUE,KEY=VALUE
} where 2 * step.nanograms <= capacity.nanograms, "--capacity must be at least two steps"

pub type Rooms = List<RoomOption>
  where it.is_empty() or Set.of(it.map(room => room.name)).size == it.size,
    "two rooms have the same name",
    it.is_empty() or it.any(room => room.share != 0), "at least one room needs a share above 0"

pub Options is cli.Cli {
  filters as "-f --filter FILTER"
  tests as "-t --test TEST"
  trace as "--trace WEIGHING"
  weighings as "-n --weighings N"
  duration as "--duration TIME"
  tolerance as "--tolerance MASS"
  capacity as "--capacity MASS"
  step as "--step MASS"
  servo as "--servo HZ"
  damping as "--damping RATIO"
  vibration as "--vibration RMS"
  draft as "--draft MASS"
  noise as "--noise MASS"
  evaporation as "--evaporation MASS"
  rooms as "--room ROOM"
}

fn mass(text: Str) -> Mass { Mass.read(text) else panic("a default isn't a mass") }
fn span(text: Str) -> Span { Span.read(text) else panic("a default isn't a time") }

const default_filters: List<Filter> = [
  :mean(span("0.5s"), 2),
  :mean(span("0.5s"), 3),
  :lowpass(span("0.1s"), 4),
  :adaptive(span("1.5s"), 50),
]

const default_tests: List<Test> = [
  :band(span("0.5s"), Limit { digits: 1 }),
  :band(span("1s"), Limit { digits: 1 }),
  :band(span("2s"), Limit { digits: 1 }),
  :trend(span("2s"), Limit { digits: 1 }),
]

fn pairs(filters: [Filter], tests: [Test]) -> List<Candidate> {
  claim every filter in filters {
    every stability in tests { result.has(Candidate { filter, stability }) }
  }

  claim every candidate in result {
    filters.has(candidate.filter) and tests.has(candidate.stability)
  }

  filters.flat_map(filter => tests.map(stability => Candidate { filter, stability }))
}

fn Options.candidates(self) -> List<Candidate> {
  filters = if @filters.is_empty() { default_filters } else { @filters }
  tests = if @tests.is_empty() { default_tests } else { @tests }
  pairs(filters, tests)
}

pub fn Options.study(self) -> Study {
  // Each filter that was asked for is tried with each test that was, and no other is.
  claim if not @filters.is_empty() and not @tests.is_empty() {
    result.candidates == pairs(@filters, @tests)
  }

  // The rules are kept for the step, the capacity and the tolerance that were asked for.
  claim result.step == @step and result.bench.design.capacity == @capacity
  claim result.tolerance.nanograms == (@tolerance?.nanograms else (2 * @step.nanograms))
  claim result.weighings == @weighings and result.bench.seed == @seed
  claim result.bench.duration == @duration

  design = Design { capacity: @capacity, servo_hz: @servo, servo_damping: @damping }
  Study {
    bench: Bench { design, duration: @duration, seed: @seed },
    weighings: @weighings,
    step: @step,
    tolerance: @tolerance else Mass { nanograms: 2 * @step.nanograms },
    candidates: @candidates(),
  }
}

fn Options.conditions(self) -> Conditions {
  Conditions { vibration: @vibration, draft: @draft, noise: @noise, evaporation: @evaporation }
}

pub fn Options.survey(self) -> Survey {
  claim identical(result.study, @study()) and result.is_plain() == @rooms.is_empty()

  // Without --room, all of the work is done in the room that the other options describe.
  claim if @rooms.is_empty() {
    result.rooms.size == 1
      and result.rooms[0].share == 1
      and identical(result.rooms[0].conditions, @conditions())
  }

  // Otherwise each room is studied as in a plain run with its values, whatever the others are.
  claim if not @rooms.is_empty() { result.rooms.size == @rooms.size }
  claim every index, option in @rooms {
    room = result.rooms[index]
    plain = Options {
      ..self,
      rooms: [],
      vibration: option.vibration else @vibration,
      draft: option.draft else @draft,
      noise: option.noise else @noise,
      evaporation: option.evaporation else @evaporation,
    }

    room.name == option.name
      and room.share == (option.share else 1)
      and identical(result.study, plain.study())
      and identical(room.conditions, plain.conditions())
  }

  if @rooms.is_empty() { return Survey.plain(@study(), @conditions()) }
  Survey { study: @study(), rooms: @rooms.map(option => option.room(@conditions())) }
}
