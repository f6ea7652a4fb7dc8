import ./samples { corrected, limit, part, total }

const max_jump = MaxJump { precinct: 100, mail_batch: 200, total: 300 }

// Gives each report in a poll of its own.
fn after_polls(reports: [Report]) -> Returns {
  var returns = Returns {}, next_id = 1
  for report in reports { returns.receive([report], max_jump, edit next_id) }
  returns
}

fn shown_after(reports: [Report]) -> List<Report> { after_polls(reports).shown() }

test "a total takes the place of what it includes, and the rest is added" {
  (sum, outside) = (total("P1 P2", 5, 30, 30), part("P3", 1, 7, 7))
  expect shown_after([part("P1", 1, 10, 10), outside, sum]) == [sum, outside]
}

test "a late batch is added until a total includes it" {
  (first, batch, second) = (total("P1", 1, 30, 30), part("M1", 2, 9, 1), total("P1 M1", 3, 39, 31))
  expect shown_after([first, batch]) == [first, batch]
  expect shown_after([first, batch, second]) == [second]
  expect shown_after([first, second, batch]) == [second]
}

test "a total doesn't displace a newer precinct" {
  (first, newer) = (total("P1", 1, 30, 30), part("P2", 9, 20, 20))
  expect shown_after([first, newer, total("P1 P2", 5, 35, 35)]) == [first, newer]
}

test "a precinct doesn't displace a total that has more in it" {
  sum = total("P1 P2", 1, 30, 30)
  expect shown_after([sum, part("P1", 9, 20, 20)]) == [sum]
  expect shown_after([part("P2", 0, 15, 15), sum, part("P1", 9, 20, 20)]) == [sum]
}

test "precincts take over from a total once they have all caught up" {
  (one, two) = (part("P1", 9, 20, 20), part("P2", 1, 15, 15))
  expect shown_after([total("P1 P2", 1, 30, 30), one, two]) == [one, two]
}

test "newer precincts lower a total only by a correction" {
  (sum, lower) = (total("P1", 1, 30, 30), part("P1", 2, 20, 30))
  expect shown_after([sum, lower]) == [sum]
  expect shown_after([sum, corrected(lower, 2)]) == [corrected(lower, 2)]
}

test "precincts that add up to the total are used, so a correction shows at once" {
  (one, two) = (part("P1", 1, 20, 20), part("P2", 2, 10, 10))
  (sum, fixed) = (total("P1 P2", 5, 30, 30), corrected(part("P2", 9, 1, 10), 9))
  expect shown_after([one, two, sum, fixed, sum]) == [one, fixed]
  expect shown_after([one, two, sum, fixed, total("P1 P2", 10, 30, 30)]) == [one, fixed]
  expect after_polls([one, two, sum, fixed, total("P1 P2", 10, 21, 30)]).holds().is_empty()
}

test "one poll's reports are taken in the order of their times" {
  var returns = Returns {}, next_id = 1
  sum = total("P1 P2 P3", 5, 90, 90)
  returns.receive([part("P1", 9, 40, 40), sum], max_jump, edit next_id)
  expect returns.shown() == [sum]
}

test "a held jump doesn't reach the map inside a total" {
  first = part("P1", 1, 10, 10)
  var returns = after_polls([first, part("P1", 2, 150, 10), total("P1", 3, 150, 10)])
  expect returns.shown() == [first]
  expect returns.holds().map(hold => (hold.id, hold.suspicion)) == [(1, :jump), (2, :doubted_part)]

  returns.decide(1, :approve)
  expect returns.shown() == [part("P1", 2, 150, 10)]
  expect returns.decide(1, :approve) fails :no_such_hold
}

test "what's uncounted is the limit less what's on the map" {
  counted = part("P1", 1, 30, 30)
  expect after_polls([counted]).uncounted_at_most() is none
  expect after_polls([counted, limit(0, 500)]).uncounted_at_most() == 440
  expect after_polls([counted, limit(0, 500), part("P2", 2, 200, 0)]).uncounted_at_most() == 440
  expect after_polls([counted, limit(0, 60)]).uncounted_at_most() == 0
}

test "a late batch that breaks the limit leaves it unknown until it's raised" {
  reports: List<Report> = [limit(0, 60), part("P1", 1, 30, 30), part("M1", 2, 0, 1)]
  expect after_polls(reports).uncounted_at_most() is none
  expect after_polls(reports + [limit(3, 70), limit(0, 60)]).uncounted_at_most() == 9
}

test "a total that's waiting can break the limit too" {
  returns = after_polls([limit(0, 60), part("P1", 9, 30, 30), total("P1 M1", 5, 30, 40)])
  expect returns.shown().size == 1 and returns.uncounted_at_most() is none
}

test "a total is outdated by a correction inside it, until the next total" {
  sum = total("P1 P2", 1, 30, 30)
  fixed = corrected(part("P1", 5, 1, 1), 5)
  expect not after_polls([sum, part("P1", 5, 20, 20)]).is_outdated()
  expect after_polls([sum, fixed]).is_outdated()
  expect not after_polls([sum, fixed, corrected(total("P1 P2", 6, 20, 20), 5)]).is_outdated()
}

test "a total is outdated by newer precincts that come to less" {
  expect after_polls([total("P1", 1, 30, 30), part("P1", 2, 20, 30)]).is_outdated()
}

test "the map is outdated by a corrected total that has to wait" {
  (sum, newer) = (total("P1", 1, 30, 30), part("P2", 9, 5, 5))
  expect not after_polls([sum, newer, total("P1 P2", 5, 31, 30)]).is_outdated()
  expect after_polls([sum, newer, corrected(total("P1 P2", 5, 20, 30), 5)]).is_outdated()

  var returns = after_polls([sum, newer, total("P1 P2", 5, 20, 30)])
  returns.decide(1, :approve)
  expect returns.is_outdated()
}

test "once an editor has approved a total, only a new doubt holds the next ones" {
  var returns = after_polls([part("P1", 2, 150, 10), total("P1", 3, 15, 10)]), next_id = 3
  returns.decide(1, :reject)
  returns.decide(2, :approve)
  returns.receive([total("P1 P2", 4, 20, 20)], max_jump, edit next_id)
  expect returns.holds().is_empty()

  returns.receive([part("P1", 5, 160, 10), total("P1 P2", 6, 165, 20)], max_jump, edit next_id)
  expect returns.holds().map(hold => hold.suspicion) == [:jump, :doubted_part]
}

test "each kind of report has its own allowed jump" (extra: Bool) {
  over: u32 = if extra { 1 } else { 0 }
  report = each(part("P1", 1, 100, over), part("M1", 1, 200, over), total("P1", 1, 300, over))
  expect after_polls([report]).holds().size == over
}
