import ./samples { corrected, minute, part, total }

test "a total covers just the parts that it lists" {
  report = total("P1 M1", 0, 5, 5)
  expect report.covers(:precinct("P1")) and report.covers(:mail_batch("M1"))
  expect not report.covers(:precinct("P2")) and not report.covers(:precinct("M1"))
}

test "reports add up by choice" {
  sum = Counts.of([part("P1", 0, 5, 1), part("P2", 0, 2, 9)])
  expect (sum.ballots, sum.votes_for("ash"), sum.votes_for("birch")) == (17, 7, 10)
}

test "votes that move between choices are a change in both directions" {
  (before, after) = (part("P1", 0, 5, 1).counts(), part("P1", 1, 1, 5).counts())
  expect before.exceeds(after) and after.exceeds(before)
  expect after.exceeds(before, allowance: 3) and not after.exceeds(before, allowance: 4)
}

test "a copy says the same at any time, and with a zero left out" {
  report = part("P1", 0, 5, 0)
  var later = Report { ..report, source: :state, as_of: minute(9) }
  later.votes.swap_remove("birch")
  expect report.says_same_as(later)
  expect not report.says_same_as(corrected(later, 9))
}

test "a correction explains only what came before it" {
  report = corrected(part("P1", 20, 5, 1), 10)
  expect report.is_corrected_after(minute(9)) and not report.is_corrected_after(minute(10))
}
