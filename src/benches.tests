// Benches for the tests to share.
import ./pan { Design }
import ./units { Mass, Span }
import ./weighing { Bench, Room }

pub fn mass(text: Str) -> Mass { Mass.read(text) else panic("not a mass") }

pub fn still_room() -> Room {
  Room { vibration: 0.0, draft: mass("0g"), noise: mass("0g"), evaporation: mass("0g") }
}

pub fn lively_room() -> Room {
  Room { vibration: 60.0, draft: mass("0.05mg"), noise: mass("0.1mg"), evaporation: mass("0.5mg") }
}

// A 200 g balance, with weighings that last 6 s.
pub fn bench_in(room: Room, seed: Int = 1) -> Bench {
  design = Design { capacity: mass("200g"), servo_hz: 6.0, servo_damping: 0.8 }
  Bench { design, room, duration: Span { ticks: 120 }, seed }
}
