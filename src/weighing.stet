// One seeded weighing: a sample is put on the pan at time zero, on a bench that shakes and in air
// that moves. It records what the sensors gave and, separately, what was really on the pan.
import math { tau }
import random { Rng }
import ./pan { Design, Forces, Pan }
import ./units { Mass, Span, tick_ms, tick_seconds }

const draft_seconds: F64 = 2.0  // how long a current of air lasts
const gust_ratio: F64 = 20.0    // the gust from closing the door, as a multiple of the usual draft
const gust_seconds: F64 = 0.7   // the time constant with which that gust dies away

pub type Vibration = F64 where 0.0 <= it <= 1_000_000.0, "must be from 0 to 1000000"

// What a room does to a weighing.
pub data Conditions {
  vibration: Vibration,  // µm/s², RMS
  draft: Mass,           // RMS
  noise: Mass,           // RMS, in each reading of the coil's current
  evaporation: Mass,     // the most that a sample loses in a second
}

// All that decides the weighings, apart from the room's conditions. No candidate is part of it.
pub data Bench { design: Design, duration: Span, seed: Int }

pub type Kind = solid | evaporating | overload

pub data Sample { kind: Kind, nanograms: Int, loss_per_second: Int = 0 }

// Each list has an item for each tick, as it stands at the tick's end.
pub data Weighing {
  sample: Sample,
  true_loads: List<Int>,
  signal: List<F64>,
  overload_switch: List<Bool>,
}

// The kinds go round in a fixed order, so that any ten weighings in a row have all three.
fn kind_of(number: Int) -> Kind {
  match number % 10 {
    0 => :overload
    3 | 6 | 9 => :evaporating
    else => :solid
  }
}

fn whole(nanograms: F64) -> Int {
  nanograms.round().to_int() else panic("a mass is out of range")
}

// An overload is by anything from a nanogram to half the capacity, evenly in orders of magnitude,
// since the slight ones are the hardest to notice. `size` is from 0 to 1.
fn excess_load(capacity: Int, size: F64) -> Int {
  largest = max(capacity / 2, 1)
  F64(largest).pow(size).round().to_int(1, largest) else panic("an overload is out of range")
}

// Light loads are the commoner ones.
fn draw_sample(bench: Bench, conditions: Conditions, number: Int, edit rng: Rng) -> Sample {
  capacity = bench.design.capacity.nanograms
  size = rng.float()
  volatility = rng.float()
  nanograms = whole(F64(capacity) * size * size)
  kind = kind_of(number)
  match kind {
    :solid => Sample { kind, nanograms }
    :evaporating => {
      Sample {
        kind,
        nanograms,
        loss_per_second: whole(F64(conditions.evaporation.nanograms) * volatility),
      }
    }
    :overload => Sample { kind, nanograms: capacity + excess_load(capacity, size) }
  }
}

// The mass at the end of a tick. A sample evaporates steadily until nothing is left.
fn Sample.mass_at(self, tick: Int) -> Int {
  lost = i128(@loss_per_second) * (tick + 1) * tick_ms / 1000
  Int(max(@nanograms - lost, 0))
}

// One of the bench's resonances.
type Tone { amplitude: F64, radians_per_second: F64, phase: F64 }

type Disturbances { placing_seconds: F64, tones: [Tone; 3], gust: F64, breeze: F64 }

// Three tones with an amplitude of √(2/3) each have an RMS of 1.
fn draw_tone(conditions: Conditions, low_hz: F64, high_hz: F64, edit rng: Rng) -> Tone {
  Tone {
    amplitude: conditions.vibration * 1.0e-6 * (2.0 / 3.0).sqrt(),
    radians_per_second: tau * (low_hz + (high_hz - low_hz) * rng.float()),
    phase: tau * rng.float(),
  }
}

fn draw_disturbances(conditions: Conditions, edit rng: Rng) -> Disturbances {
  draft = F64(conditions.draft.nanograms)
  Disturbances {
    placing_seconds: 0.1 + 0.3 * rng.float(),
    tones: [
      draw_tone(conditions, 2.0, 5.0, edit rng),
      draw_tone(conditions, 5.0, 12.0, edit rng),
      draw_tone(conditions, 12.0, 30.0, edit rng),
    ],
    gust: gust_ratio * draft * rng.normal(),
    breeze: draft * rng.normal(),
  }
}

// The gust dies away, and the breeze wanders with a steady RMS (an Ornstein-Uhlenbeck process).
fn Disturbances.stir_air(edit self, conditions: Conditions, edit rng: Rng) {
  kept = (-tick_seconds / draft_seconds).exp()
  @breeze =
    kept * @breeze + (1.0 - kept * kept).sqrt() * F64(conditions.draft.nanograms) * rng.normal()
  @gust *= (-tick_seconds / gust_seconds).exp()
}

fn Disturbances.forces(self, load: F64, seconds: F64) -> Forces {
  placed = min(seconds / @placing_seconds, 1.0)
  Forces {
    load: load * placed * placed * (3.0 - 2.0 * placed),  // The hand lets go smoothly.
    draft: @gust + @breeze,
    bench_acceleration: @tones.sum(tone => {
      tone.amplitude * (tone.radians_per_second * seconds + tone.phase).sin()
    }),
  }
}

// Returns the converter's readings, each of which averages the coil's force over a tick.
fn measure(bench: Bench, conditions: Conditions, true_loads: [Int], edit rng: Rng) -> List<F64> {
  claim result.size == true_loads.size

  var mechanism = Pan(bench.design), signal = List<F64>()
  var disturbances = draw_disturbances(conditions, edit rng)
  for tick, load in true_loads {
    var total = 0.0
    for step in 0..pan.steps_per_tick {
      seconds = F64(tick) * tick_seconds + F64(step) * pan.step_seconds
      total += mechanism.step(disturbances.forces(F64(load), seconds))
    }

    signal.push(total / F64(pan.steps_per_tick) + F64(conditions.noise.nanograms) * rng.normal())
    disturbances.stir_air(conditions, edit rng)
  }

  signal
}

// Each weighing has a random stream of its own, so it can be run again without the others.
pub fn simulate(bench: Bench, conditions: Conditions, number: Int) -> Weighing uses nothing {
  claim result.true_loads.size == bench.duration.ticks
  claim result.signal.size == bench.duration.ticks
  claim result.overload_switch.size == bench.duration.ticks
  claim every tick, load in result.true_loads {
    result.overload_switch[tick] == (load > bench.design.capacity.nanograms)
  }

  // The weighings that end in 0 are the overloads, and stay above the capacity to the end.
  claim (result.sample.kind is :overload) == (number % 10 == 0)
  claim if result.sample.kind is :overload {
    every load in result.true_loads { load > bench.design.capacity.nanograms }
  }

  var rng = random.stream(bench.seed, number)
  sample = draw_sample(bench, conditions, number, edit rng)
  true_loads = List.filled_by(bench.duration.ticks, tick => sample.mass_at(tick))
  signal = measure(bench, conditions, true_loads, edit rng)
  overload_switch = true_loads.map(load => load > bench.design.capacity.nanograms)
  Weighing { sample, true_loads, signal, overload_switch }
}
