const gram: F64 = 1.0e9

fn design_with(servo_hz: ServoHz, servo_damping: ServoDamping) -> Design {
  Design { capacity: Mass { nanograms: 200_000_000_000 }, servo_hz, servo_damping }
}

// Returns the coil's force at the end.
fn Pan.run(edit self, forces: Forces, seconds: F64) -> F64 {
  var coil = 0.0
  for _ in 0..(seconds / step_seconds).to_int_clamped() { coil = @step(forces) }
  coil
}

test "the coil ends up carrying the load, with the pan level, at every corner of the tuning" {
  var pan = Pan(design_with(each(1.0, 20.0), each(0.3, 2.0)))
  load = each(0.001, 100.0, 200.0) * gram
  expect pan.run(Forces { load }, 600.0).is_near(load, 1.0)
  expect pan.sag.abs() < 1.0e-9
}

test "a faster servo settles sooner" {
  load = 100.0 * gram
  var slow = Pan(design_with(3.0, 0.8)), fast = Pan(design_with(10.0, 0.8))
  expect not slow.run(Forces { load }, 1.0).is_near(load, 0.01 * gram)
  expect fast.run(Forces { load }, 1.0).is_near(load, 0.0001 * gram)
}

test "a draft reads as weight" {
  var pan = Pan(design_with(6.0, 0.8))
  expect pan.run(Forces { load: gram, draft: -500.0 }, 5.0).is_near(gram - 500.0, 1.0)
}

test "a rising bench makes the pan and its load heavier by a/g" {
  var pan = Pan(design_with(6.0, 0.8))
  forces = Forces { load: 50.0 * gram, bench_acceleration: 0.00980665 }
  expect pan.run(forces, 5.0).is_near(50.15 * gram, 1.0)
}

test "a load that the coil can't lift leaves the pan on its stop" {
  var pan = Pan(design_with(6.0, 0.8))
  expect pan.run(Forces { load: 300.0 * gram }, 5.0) == 240.0 * gram
  expect pan.sag == travel
}
