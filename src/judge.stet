// Compares what the display showed in one weighing with what was really on the pan.
import ./display { Display }
import ./units { Mass }

// A weight that had the stable mark while it was wrong. Both masses are in nanograms.
pub data WrongReading { shown: Int, true_load: Int }

// An unbroken run of wrong readings, from one tick to another, including both.
pub data FalseApproval { first_tick: Int, last_tick: Int, worst: WrongReading }

pub data Verdict {
  first_stable_tick: Int?,
  lapses: Size = 0,  // readings after the first mark that had no mark
  false_approvals: List<FalseApproval>,
}

pub fn WrongReading.error(self) -> Int { @shown - @true_load }

// What no candidate should ever do: mark a weight as stable when it's off by more than the
// tolerance.
pub spec fn approves_wrongly(shown: Display, true_load: Int, tolerance: Mass) -> Bool {
  shown is :stable(weight)
    and not (true_load - tolerance.nanograms <= weight <= true_load + tolerance.nanograms)
}

// Once a reading has had the mark, so does every later one.
pub spec fn stays_on(displays: [Display]) -> Bool {
  every later, shown in displays {
    every earlier in 0..later {
      if displays[earlier] is :stable(_) { shown is :stable(_) }
    }
  }
}

spec fn covers(approvals: [FalseApproval], tick: Int) -> Bool {
  any approval in approvals { approval.first_tick <= tick <= approval.last_tick }
}

// The approval's worst reading is one that had the mark during it, and no other was further off.
spec fn names_its_worst(approval: FalseApproval, displays: [Display], true_loads: [Int]) -> Bool {
  WrongReading { shown, true_load } = approval.worst
  0 <= approval.first_tick <= approval.last_tick < min(displays.size, true_loads.size)
    and (any tick in approval.first_tick..=approval.last_tick {
      displays[tick] == :stable(shown) and true_loads[tick] == true_load
    })
    and every tick in approval.first_tick..=approval.last_tick {
      displays[tick] is :stable(weight)
        and (weight - true_loads[tick]).abs() <= (shown - true_load).abs()
    }
}

// The approvals are in order of time, and there's at least one other reading between any two.
spec fn are_separate(approvals: [FalseApproval]) -> Bool {
  every at in 1..approvals.size { approvals[at - 1].last_tick + 1 < approvals[at].first_tick }
}

pub fn wrong_reading(shown: Display, true_load: Int, tolerance: Mass) -> WrongReading? {
  :stable(weight) = shown else return none
  reading = WrongReading { shown: weight, true_load }
  if reading.error().abs() > tolerance.nanograms { reading } else { none }
}

// Extends the last false approval if it ran up to this tick, and otherwise starts another.
fn record(edit approvals: List<FalseApproval>, tick: Int, reading: WrongReading) {
  if edit approvals.last() is some(last) and last.last_tick == tick - 1 {
    last.last_tick = tick
    if reading.error().abs() > last.worst.error().abs() { last.worst = reading }
  } else {
    approvals.push(FalseApproval { first_tick: tick, last_tick: tick, worst: reading })
  }
}

fn find_false_approvals(
  displays: [Display],
  true_loads: [Int],
  tolerance: Mass,
) -> List<FalseApproval> {
  require true_loads.size == displays.size

  var approvals = List<FalseApproval>()
  for tick, shown in displays {
    invariant every approval in approvals { 0 <= approval.first_tick <= approval.last_tick < tick }

    // So far, the approvals cover exactly the ticks that were wrong.
    invariant every past in 0..tick {
      covers(approvals, past) == approves_wrongly(displays[past], true_loads[past], tolerance)
    }

    // A run that grows keeps its worst reading up to date.
    invariant every approval in approvals { names_its_worst(approval, displays, true_loads) }

    if wrong_reading(shown, true_loads[tick], tolerance) is some(reading) {
      record(edit approvals, tick, reading)
    }
  }

  approvals
}

pub fn judge(displays: [Display], true_loads: [Int], tolerance: Mass) -> Verdict {
  require true_loads.size == displays.size

  // The false approvals cover every wrong reading that had the mark, and nothing else.
  claim every tick, shown in displays {
    covers(result.false_approvals, tick) == approves_wrongly(shown, true_loads[tick], tolerance)
  }

  claim every approval in result.false_approvals {
    0 <= approval.first_tick <= approval.last_tick < displays.size
  }

  claim result.false_approvals.is_empty()
    == every tick, shown in displays { not approves_wrongly(shown, true_loads[tick], tolerance) }

  // Each unbroken run is one occasion, which is described by its worst reading.
  claim are_separate(result.false_approvals)
  claim every approval in result.false_approvals { names_its_worst(approval, displays, true_loads) }

  // The wait ends at the first mark, right or wrong.
  claim match result.first_stable_tick {
    some(first) => 0 <= first < displays.size
      and displays[first] is :stable(_)
      and every tick in 0..first { displays[tick] is not :stable(_) }
    none => every shown in displays { shown is not :stable(_) }
  }

  // Each later reading with no mark is a lapse.
  claim if result.first_stable_tick is some(first) {
    result.lapses == displays[first..].count(shown => shown is not :stable(_))
  } else {
    result.lapses == 0
  }

  claim (result.lapses == 0) == stays_on(displays)

  first_stable_tick = displays.find_where(shown => shown is :stable(_))
  since_mark = displays[(first_stable_tick else displays.size)..]
  Verdict {
    first_stable_tick,
    lapses: since_mark.count(shown => shown is not :stable(_)),
    false_approvals: find_false_approvals(displays, true_loads, tolerance),
  }
}
