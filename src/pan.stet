// The mechanism: a pan on a spring, and a coil that a PID controller drives to hold it level.
//
// Masses are in nanograms, and a force is the mass that would weigh as much. The spring carries the
// pan's own weight when the pan is level, so at rest the coil's force equals the load.
import math { tau }
import ./units { PositiveMass, tick_seconds }

pub const steps_per_tick = 100
pub const step_seconds: F64 = tick_seconds / F64(steps_per_tick)

const gravity: F64 = 9.80665       // m/s²
const travel: F64 = 0.0005         // meters from level to either stop
const spring_hz: F64 = 2.0         // how fast the empty pan would swing with the coil off
const spring_damping: F64 = 0.05   // as a fraction of critical damping
const pan_mass_ratio: F64 = 0.5    // the moving parts' mass, as a fraction of the capacity
const coil_limit_ratio: F64 = 1.2  // the coil's greatest force, as a fraction of the capacity

// Within these ranges the loop is stable for every load, and the time step can follow it.
pub type ServoHz = F64 where 1.0 <= it <= 20.0, "must be from 1 to 20"
pub type ServoDamping = F64 where 0.3 <= it <= 2.0, "must be from 0.3 to 2"

pub data Design { capacity: PositiveMass, servo_hz: ServoHz, servo_damping: ServoDamping }

// What acts on the pan from outside.
pub data Forces {
  load: F64,
  draft: F64 = 0.0,
  bench_acceleration: F64 = 0.0,  // m/s², upward
}

type Gains { proportional: F64, integral: F64, derivative: F64 }

pub type Pan {
  mass: F64,
  stiffness: F64,
  friction: F64,
  coil_limit: F64,
  gains: Gains,
  sag: F64 = 0.0,    // meters below level
  speed: F64 = 0.0,  // downward
  integrator: F64 = 0.0,
}

// Would place the loop's poles at (s + w)(s² + 2·damping·w·s + w²) for this moving mass, if it had
// no spring or friction. A heavier load rings for longer, as it does on a real balance.
fn tune(design: Design, moving_mass: F64) -> Gains {
  w = tau * design.servo_hz
  inertia = moving_mass / gravity
  spread = 1.0 + 2.0 * design.servo_damping
  Gains {
    proportional: inertia * spread * w * w,
    integral: inertia * w * w * w,
    derivative: inertia * spread * w,
  }
}

// Returns an empty pan that's level and at rest, with its controller tuned for half the capacity.
pub fn Pan.new(design: Design) -> Pan {
  capacity = F64(design.capacity.nanograms)
  mass = pan_mass_ratio * capacity
  w = tau * spring_hz
  Pan {
    mass,
    stiffness: mass / gravity * w * w,
    friction: mass / gravity * 2.0 * spring_damping * w,
    coil_limit: coil_limit_ratio * capacity,
    gains: tune(design, mass + capacity / 2.0),
  }
}

// Runs the controller for one time step, and returns the coil's force. Both the force and the
// integrator saturate, so that the integrator doesn't wind up while the pan is on a stop.
fn Pan.drive_coil(edit self) -> F64 {
  wound = @integrator + @gains.integral * @sag * step_seconds
  @integrator = wound.clamp(-@coil_limit, @coil_limit)
  wanted = @gains.proportional * @sag + @integrator + @gains.derivative * @speed
  wanted.clamp(-@coil_limit, @coil_limit)
}

// Moves on by one time step, by semi-implicit Euler, and returns the coil's force during it.
pub fn Pan.step(edit self, forces: Forces) -> F64 {
  coil = @drive_coil()
  net = forces.load + forces.draft - coil - @stiffness * @sag - @friction * @speed
  @speed += (gravity * net / (@mass + forces.load) + forces.bench_acceleration) * step_seconds
  @sag += @speed * step_seconds
  if @sag.abs() > travel {
    @sag = travel.copysign(@sag)
    @speed = 0.0
  }

  coil
}
