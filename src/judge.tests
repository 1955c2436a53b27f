const tolerance = Mass { nanograms: 2 }

fn judge_at_100(displays: [Display]) -> Verdict {
  judge(displays, List.filled(displays.size, 100), tolerance)
}

test "a reading may be off by the tolerance, or by anything if it has no mark" {
  expect judge_at_100([:moving(5), :overload, :stable(98), :stable(102)])
    == Verdict { first_stable_tick: 2, false_approvals: [] }
}

test "a weighing may never get the mark" {
  expect judge_at_100([:moving(100), :overload])
    == Verdict { first_stable_tick: none, false_approvals: [] }
}

test "each unbroken run of wrong readings is one occasion, with its worst reading" {
  verdict = judge_at_100([
    :stable(103),
    :stable(95),
    :stable(105),
    :moving(110),
    :stable(97),
    :stable(100),
    :stable(104),
  ])
  expect verdict.false_approvals == [
    FalseApproval {
      first_tick: 0,
      last_tick: 2,
      worst: WrongReading { shown: 95, true_load: 100 },
    },
    FalseApproval {
      first_tick: 4,
      last_tick: 4,
      worst: WrongReading { shown: 97, true_load: 100 },
    },
    FalseApproval {
      first_tick: 6,
      last_tick: 6,
      worst: WrongReading { shown: 104, true_load: 100 },
    },
  ]
}

test "a reading that was right goes wrong as the sample evaporates under it" {
  verdict = judge([Display.stable(100); 4], [100, 99, 98, 97], tolerance)
  expect verdict.false_approvals == [
    FalseApproval {
      first_tick: 3,
      last_tick: 3,
      worst: WrongReading { shown: 100, true_load: 97 },
    },
  ]
}

test "a lapse is a reading with no mark after the first, whether that was right or wrong" {
  first = Display.stable(each(100, 5))
  expect judge_at_100([:moving(100), first, :moving(100), :stable(5), :moving(100)]).lapses == 2
}
