import ./audit { chance_of_luck, read_percent }

fn printed_percent(weighings: Int, candidates: Int) -> F64 {
  read_percent("{bound(weighings, candidates)}")
}

test "a clean record means less when there were more candidates" {
  expect bound(300, candidates: 1).percent.is_near(1.0, 0.01)  // the rule of three
  expect bound(300, candidates: 20).percent.is_near(2.0, 0.03)
}

test "a long clean record doesn't promise that the candidate is never wrong" {
  (weighings, figure) = each((63_000, "0.0048%"), (20_700, "0.015%"))
  expect "{bound(weighings, candidates: 1)}" == figure
}

test "a bound that's just above a printed figure is rounded up to the next" {
  // To more digits, it's 0.00000550000000215%.
  expect "{bound(54_467_858, candidates: 1)}" == "0.0000056%"
}

type Weighings = Int where 1 <= it <= 1_000_000_000
type Candidates = Int where 1 <= it <= 1000

test "the printed risk is one that the clean record supports" (
  weighings: Weighings,
  candidates: Candidates,
) {
  percent = printed_percent(weighings, candidates)

  // If every candidate were wrong that often, at most 5% of studies would find a clean one.
  expect percent <= 100.0
  expect chance_of_luck(percent, weighings, candidates) <= 0.05 + 1.0e-12

  // That isn't so of a rate that's a tenth lower.
  expect chance_of_luck(0.9 * percent, weighings, candidates) > 0.05
}

test "a figure isn't printed until there are enough weighings to support it" {
  candidates = each(1, 2, 3, 16, 250, 1000)

  // These are all the figures from 0.99% down to 0.00000010%, which takes billions of weighings.
  for places in 2..=8 {
    for digits in 10..100 {
      percent = F64.from_decimal(digits, -places)
      needed = (0.05 / F64(candidates)).ln() / (-percent / 100.0).log1p()
      too_few = needed.floor().to_int() else panic("too many weighings")
      expect printed_percent(too_few, candidates) > percent
      expect printed_percent(too_few + 1, candidates) == percent
    }
  }
}
