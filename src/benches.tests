// Benches, studies and candidates for the tests to share.
import ./display { Candidate }
import ./filter { Filter }
import ./pan { Design }
import ./stability { Test }
import ./study { Study }
import ./units { Mass, Span }
import ./weighing { Bench, Conditions }

pub fn mass(text: Str) -> Mass { Mass.read(text) else panic("not a mass") }

pub fn still_room() -> Conditions {
  Conditions { vibration: 0.0, draft: mass("0g"), noise: mass("0g"), evaporation: mass("0g") }
}

pub fn lively_room() -> Conditions {
  Conditions {
    vibration: 60.0,
    draft: mass("0.05mg"),
    noise: mass("0.1mg"),
    evaporation: mass("0.5mg"),
  }
}

// A 200 g balance, with weighings that last 6 s.
pub fn usual_bench(seed: Int = 1) -> Bench {
  design = Design { capacity: mass("200g"), servo_hz: 6.0, servo_damping: 0.8 }
  Bench { design, duration: Span { ticks: 120 }, seed }
}

pub fn candidate(filter_text: Str, test_text: Str) -> Candidate {
  Candidate {
    filter: Filter.read(filter_text) else panic("not a filter"),
    stability: Test.read(test_text) else panic("not a test"),
  }
}

pub fn study_of(candidates: [Candidate], seed: Int = 1) -> Study {
  Study {
    bench: usual_bench(seed),
    weighings: 10,
    step: mass("0.1mg"),
    tolerance: mass("0.2mg"),
    candidates,
  }
}

pub fn reckless() -> Candidate { candidate("lowpass:250ms:1", "band:50ms:1000") }
pub fn brisk() -> Candidate { candidate("mean:250ms:2", "band:500ms:1") }
pub fn careful() -> Candidate { candidate("mean:1s:2", "band:1s:1") }
pub fn endless() -> Candidate { candidate("mean:1s:2", "band:10s:1") }
