test "a wait that may be longer than it was watched for says so" {
  score = Score { waits: [10, 20, 30], unmarked: 1, total_wait: 180, false_approvals: 0 }
  expect "{mean(score)}" == ">2.25"
  expect [50, 75, 76, 100].map(percent => "{percentile(score, percent, Span { ticks: 120 })}")
    == ["1.00", "1.50", ">6.00", ">6.00"]
}

type WaitTicks = Int where 1 <= it <= 120

test "a printed mean holds, however soon the missing marks would have come" (
  waits: List<WaitTicks>,
  unmarked: u8,
) {
  count = waits.size + unmarked
  if count == 0 { return }
  marked = waits.map(wait => Int(wait)).sorted()
  total_wait = marked.sum() + 120 * Int(unmarked)
  score = Score { waits: marked, unmarked, total_wait, false_approvals: 0 }
  text = "{mean(score)}"

  // These totals are in hundredths of a second, of which a tick has five.
  printed = count * (decimal.read(text.trim_prefix(">"), 2) else panic("not a time"))
  watched = 5 * total_wait
  expect text.starts_with(">") == (unmarked > 0)
  if unmarked > 0 {
    expect watched - count < printed <= watched
  } else {
    expect 2 * (printed - watched).abs() <= count
  }
}
