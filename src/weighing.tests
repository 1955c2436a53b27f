import ./benches { lively_room, mass, still_room, usual_bench }

// The signal's RMS error, in nanograms, once the pan has had 5 s to settle.
fn late_error(weighing: Weighing) -> F64 {
  ticks = weighing.signal.size
  var total = 0.0
  for tick in 100..ticks {
    total += (weighing.signal[tick] - F64(weighing.true_loads[tick])).powi(2)
  }

  (total / F64(ticks - 100)).sqrt()
}

fn long_weighing(conditions: Conditions) -> Weighing {
  simulate(Bench { ..usual_bench(), duration: Span { ticks: 12_000 } }, conditions, 1)
}

test "in a still room the signal settles on the load" {
  expect late_error(simulate(usual_bench(), still_room(), each(1..10))) < 1.0
}

test "the noise and the draft have the strengths that were asked for" {
  expect late_error(long_weighing(Conditions { ..still_room(), noise: mass("1mg") }))
    .is_near(1.0e6, 0.03e6)
  expect late_error(long_weighing(Conditions { ..still_room(), draft: mass("1mg") }))
    .is_near(1.0e6, 0.15e6)
}

test "the bench shakes with the strength that was asked for" {
  var rng = random.new(each(1..4)), total = 0.0
  disturbances = draw_disturbances(Conditions { ..still_room(), vibration: 100.0 }, edit rng)
  for step in 0..20_000 {
    total += disturbances.forces(0.0, F64(step) * 0.005).bench_acceleration.powi(2)
  }

  expect (total / 20_000.0).sqrt().is_near(100.0e-6, 2.0e-6)
}

fn many_disturbances(conditions: Conditions) -> List<Disturbances> {
  var rng = random.new(1)
  List.filled_by(2000, _ => draw_disturbances(conditions, edit rng))
}

test "the bench's three tones cover 2 to 30 Hz" {
  hz = many_disturbances(lively_room())
    .flat_map(drawn => drawn.tones.map(tone => tone.radians_per_second / tau))
    .sorted_by(frequency => frequency)
  expect 2.0 <= hz[0] < 2.1 and 29.9 < hz[hz.size - 1] <= 30.0
  expect every at in 1..hz.size { hz[at] - hz[at - 1] < 0.2 }
}

test "a sample is let go over 0.1 to 0.4 s" {
  all = many_disturbances(still_room())
  expect all.all(drawn => drawn.forces(1.0, 0.0).load == 0.0)
  expect all.all(drawn => 0.0 < drawn.forces(1.0, 0.099).load < 1.0)
  expect all.any(drawn => drawn.forces(1.0, 0.11).load == 1.0)
  expect all.any(drawn => drawn.forces(1.0, 0.39).load < 1.0)
  expect all.all(drawn => drawn.forces(1.0, 0.4).load == 1.0)
}

test "the door's gust dies away, and leaves the usual draft" {
  conditions = Conditions { ..still_room(), draft: mass("1mg") }
  ticks = each(0, 14, 28, 200)
  var rng = random.new(2), power = 0.0
  for first in many_disturbances(conditions) {
    var air = copy first
    for _ in 0..ticks { air.stir_air(conditions, edit rng) }
    power += (air.forces(0.0, 1.0).draft / 1.0e6).powi(2)
  }

  gust = 20.0 * (-F64(ticks) / 14.0).exp()
  expect ((power / 2000.0).sqrt() / gust.hypot(1.0)).is_near(1.0, 0.05)
}

test "a current of air lasts about 2 s" {
  var rng = random.new(1)
  var air = Disturbances { ..draw_disturbances(still_room(), edit rng), breeze: 1.0 }
  for _ in 0..40 { air.stir_air(still_room(), edit rng) }
  expect air.breeze.is_near(0.368, 0.001)
}

test "vibration reaches the signal in proportion" {
  gentle = late_error(simulate(usual_bench(), Conditions { ..still_room(), vibration: 10.0 }, 1))
  rough = late_error(simulate(usual_bench(), Conditions { ..still_room(), vibration: 100.0 }, 1))
  expect gentle > 10_000.0
  expect (rough / gentle).is_near(10.0, 0.01)
}

test "a seed repeats its weighings, and another seed or number gives another" {
  first = simulate(usual_bench(7), lively_room(), 3)
  expect simulate(usual_bench(7), lively_room(), 3) == first
  expect simulate(usual_bench(8), lively_room(), 3).sample != first.sample
  expect simulate(usual_bench(7), lively_room(), 13).sample != first.sample
}

test "no weighing repeats another, as the confidence bound supposes" {
  bench = Bench { ..usual_bench(), duration: Span { ticks: 1 } }
  numbers = List.filled_by(3000, index => index + 1) + [65_537, 1_000_001, (1 << 32) + 1]
  expect Set.of(numbers.map(number => simulate(bench, lively_room(), number).signal[0].bits())).size
    == numbers.size
}

test "weighings that end in 3, 6 or 9 evaporate" {
  first = each(1, 91, 1_000_001)
  kinds = List.filled_by(10, index => kind_of(first + index).name.first_bytes(1))
  expect kinds.join("") == "ssessesseo"
}

test "a balance of any size weighs its loads, and feels vibration in proportion" {
  capacity = each("2g", "3kg", "1000kg")
  conditions = Conditions { ..still_room(), vibration: 100.0 }
  scaled = simulate(bench_with_capacity(capacity), conditions, 2)
  usual = simulate(usual_bench(), conditions, 2)
  scale = F64(mass(capacity).nanograms) / 200.0e9
  expect (late_error(scaled) / late_error(usual) / scale).is_near(1.0, 0.001)
}

test "only overloads close the switch, and only evaporating samples lose mass" {
  weighing = simulate(usual_bench(), lively_room(), each(1..=30))
  expect weighing.overload_switch.all(is_closed => is_closed == (weighing.sample.kind is :overload))
  expect (weighing.true_loads[119] < weighing.true_loads[0])
    == (weighing.sample.kind is :evaporating)
}

// The samples of one kind among the first 10,000 weighings, which needn't be simulated for this.
fn samples_of(kind: Kind, bench: Bench, conditions: Conditions = lively_room()) -> List<Sample> {
  samples = List.filled_by(10_000, index => {
    var rng = random.stream(bench.seed, index + 1)
    draw_sample(bench, conditions, index + 1, edit rng)
  })

  samples.filter(sample => sample.kind == kind)
}

fn bench_with_capacity(capacity: Str) -> Bench {
  bench = usual_bench()
  Bench { ..bench, design: Design { ..bench.design, capacity: mass(capacity) } }
}

fn excesses(bench: Bench) -> List<Int> {
  samples_of(:overload, bench).map(sample => sample.nanograms - bench.design.capacity.nanograms)
}

test "an overload is by anything from a nanogram to half the capacity" {
  bench = bench_with_capacity(each("0.002ug", "0.003ug", "0.01ug", "200g", "1000kg"))
  half = bench.design.capacity.nanograms / 2
  expect excesses(bench).min() == 1
  expect excesses(bench).max() is some(largest) and half * 8 / 10 < largest <= half
}

test "slight overloads are tried as often as gross ones" {
  // Half of 200 g is 11 orders of magnitude above a nanogram, so each should get about 91 of 1,000.
  all = excesses(bench_with_capacity("200g"))
  for order in 0..11 {
    expect 60 <= all.count(excess => 10.pow(order) <= excess < 10.pow(order + 1)) <= 120
  }
}

test "other loads range up to the capacity, and half are under a quarter of it" {
  loads = samples_of(each(Kind.solid, :evaporating), bench_with_capacity("200g"))
    .map(sample => F64(sample.nanograms) / 200.0e9)
    .sorted_by(fraction => fraction)
  expect 0.0 <= loads[0] < 0.0001
  expect loads[loads.size / 2].is_near(0.25, 0.03)
  expect 0.99 < loads[loads.size - 1] <= 1.0
}

test "rates of evaporation are spread evenly, up to the one that was asked for" {
  conditions = Conditions { ..still_room(), evaporation: mass("1mg") }
  rates = samples_of(:evaporating, usual_bench(), conditions)
    .map(sample => sample.loss_per_second)
    .sorted()
  expect 0 <= rates[0] < 10_000
  expect 460_000 < rates[rates.size / 2] < 540_000
  expect 990_000 < rates[rates.size - 1] <= 1_000_000
}

test "a sample evaporates until nothing is left" {
  sample = Sample { kind: :evaporating, nanograms: 1000, loss_per_second: 400 }
  expect [0, 19, 49, 50].map(tick => sample.mass_at(tick)) == [980, 600, 0, 0]
}

test "an evaporating sample gets lighter all through its weighing, and the signal follows it" {
  conditions = Conditions { ..still_room(), evaporation: mass("1mg") }
  weighing = simulate(usual_bench(), conditions, each(3, 6, 9))
  Sample { nanograms, loss_per_second, .. } = weighing.sample
  expect loss_per_second > 0
  for second in 1..=6 {
    expect weighing.true_loads[20 * second - 1] == nanograms - second * loss_per_second
  }

  expect late_error(weighing) < 0.01 * F64(loss_per_second)
}

test "the signal stays finite on any bench" (
  design: Design,
  conditions: Conditions,
  seed: Int,
  number: u8,
) {
  weighing = simulate(Bench { design, duration: Span { ticks: 10 }, seed }, conditions, number)
  expect weighing.signal.all(reading => reading.abs() < 1.0e17)
}
