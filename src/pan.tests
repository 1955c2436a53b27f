import ./units { PositiveMass }

const gram: F64 = 1.0e9

fn design_with(servo_hz: ServoHz, servo_damping: ServoDamping) -> Design {
  Design { capacity: units.Mass { nanograms: 200_000_000_000 }, servo_hz, servo_damping }
}

// Returns the coil's force at the end.
fn Pan.run(edit self, forces: Forces, seconds: F64) -> F64 {
  var coil = 0.0
  for _ in 0..(seconds / step_seconds).to_int_clamped() { coil = @step(forces) }
  coil
}

test "the coil ends up carrying the load, with the pan level, at every corner of the tuning" {
  var pan = Pan(design_with(each(1.0, 20.0), each(0.3, 2.0)))
  load = each(0.001, 100.0, 200.0) * gram
  expect pan.run(Forces { load }, 600.0).is_near(load, 1.0)
  expect pan.sag.abs() < 1.0e-9
}

test "a faster servo settles sooner" {
  load = 100.0 * gram
  var slow = Pan(design_with(3.0, 0.8)), fast = Pan(design_with(10.0, 0.8))
  expect not slow.run(Forces { load }, 1.0).is_near(load, 0.01 * gram)
  expect fast.run(Forces { load }, 1.0).is_near(load, 0.0001 * gram)
}

// Returns how much of a push at this frequency shows in the coil's force, once the pan has settled.
fn response(design: Design, load: F64, hz: F64) -> F64 {
  steps = (10.0 / step_seconds).round().to_int_clamped()
  var pan = Pan(design), power = 0.0
  for step in 0..4 * steps {
    push = (tau * hz * F64(step) * step_seconds).sin()
    coil = pan.step(Forces { load, draft: 1.0e6 * push })
    if step >= 3 * steps { power += ((coil - load) / 1.0e6).powi(2) }
  }

  (2.0 * power / F64(steps)).sqrt()
}

test "the loop resonates as its frequency and damping say it should" {
  hz = each(2.0, 6.0)
  damping = each(0.3, 0.8, 2.0)
  share = each(0.1, 0.5, 0.9)  // of the capacity

  // The coil's force is C / (C + P) of the push. With s in units of the servo's frequency, the
  // controller C is (s + 1)(s² + 2·damping·s + 1) - s³, and the pan P is s times its mass, friction
  // and spring, in units of the capacity. These are their real and imaginary parts at s = i.
  controller = (-2.0 * damping, 1.0 + 2.0 * damping)
  spring = 2.0 / hz
  pan = (-0.5 * 2.0 * 0.05 * spring, 0.5 * spring * spring - (0.5 + share))
  expected = controller.0.hypot(controller.1) / (controller.0 + pan.0).hypot(controller.1 + pan.1)
  expect (response(design_with(hz, damping), share * 200.0 * gram, hz) / expected).is_near(
    1.0,
    0.01,
  )
}

test "the pan's sag shrinks with the cube of the servo's frequency, over its whole range" {
  // Once the integrator carries a load, the sag has added up to g·load / (capacity·w³).
  hz = each(1.0, 6.0, 13.0, 20.0)
  var pan = Pan(design_with(hz, 0.8)), area = 0.0
  for _ in 0..100_000 {
    _ = pan.step(Forces { load: 0.2 * gram })
    area += pan.sag * step_seconds
  }

  expect (area * (tau * hz).powi(3)).is_near(9.80665 / 1000.0, 1.0e-8)
}

test "more damping means less overshoot" {
  // A gram is too light to drive the pan onto its stop, which would cut the swing short.
  peaks = [0.3, 0.8, 2.0].map(damping => {
    var pan = Pan(design_with(6.0, damping)), peak = 0.0
    for _ in 0..2000 { peak = max(peak, pan.step(Forces { load: gram })) }
    peak / gram
  })

  expect peaks[0] > peaks[1] + 0.02 and peaks[1] > peaks[2] + 0.02
}

test "a draft reads as weight" {
  var pan = Pan(design_with(6.0, 0.8))
  expect pan.run(Forces { load: gram, draft: -500.0 }, 5.0).is_near(gram - 500.0, 1.0)
}

test "a rising bench makes the pan and its load heavier by a/g" {
  var pan = Pan(design_with(6.0, 0.8))
  forces = Forces { load: 50.0 * gram, bench_acceleration: 0.00980665 }
  expect pan.run(forces, 5.0).is_near(50.15 * gram, 1.0)
}

test "a load that the coil can't lift leaves the pan on its stop" {
  var pan = Pan(design_with(6.0, 0.8))
  expect pan.run(Forces { load: 300.0 * gram }, 5.0) == 240.0 * gram
  expect pan.sag == travel
}

test "the pan comes back promptly from a long stay on its stop" {
  var pan = Pan(design_with(6.0, 0.8))
  _ = pan.run(Forces { load: 300.0 * gram }, 60.0)
  expect pan.run(Forces { load: 100.0 * gram }, 2.0).is_near(100.0 * gram, 0.0001 * gram)
}
