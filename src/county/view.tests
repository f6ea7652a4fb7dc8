import ../nights/night { night_after }
import ../samples { corrected, limit, part, total }

fn set_aside_after(reports: [Report]) -> View { night_after(reports).view(totals_set_aside: true) }

test "with its totals set aside, a county shows every accepted part, and no total" {
  (inside, sum, outside) = (part("P1", 1, 9, 9), total("P1 P2", 5, 30, 30), part("M1", 7, 1, 2))
  view = set_aside_after([inside, sum, outside, part("P2", 9, 500, 0)])
  expect view.shown() == [inside, outside]
  expect View { ..view, totals_set_aside: false }.shown() == [sum, outside]
  expect set_aside_after([sum]).shown().is_empty()
}

fn left_beside_parts(reports: [Report]) -> Int? {
  set_aside_after([part("P1", 1, 30, 30)] + reports).uncounted_at_most()
}

test "what's uncounted is the limit less the parts, unless they or the latest total exceed it" {
  expect left_beside_parts([]) is none
  expect left_beside_parts([limit(0, 60)]) == 0
  expect left_beside_parts([limit(0, 59)]) is none
  expect left_beside_parts([limit(0, 100), total("P1 P2", 5, 50, 50)]) == 40
  expect left_beside_parts([limit(0, 100), total("P1 P2", 5, 50, 51)]) is none
}

test "the limit has to cover the latest total together with the parts outside it" {
  beside: List<Report> = [total("P1 P2", 5, 50, 50), part(each("M1", "P3"), each(4, 6), 5, 5)]
  expect left_beside_parts(beside + [limit(0, each(100, 109))]) is none
  expect left_beside_parts(beside + [limit(0, 110)]) == 40
}

test "it's the latest total that the limit has to cover, even while that one has to wait" {
  waiting: List<Report> = [
    total("P1", 2, 31, 30),
    part("P2", 9, 1, 1),
    part("M1", 9, 5, 5),
    total("P1 P2", 5, 50, 50),
  ]

  expect left_beside_parts(waiting + [limit(0, 109)]) is none
  expect left_beside_parts(waiting + [limit(0, 110)]) == 38
}

test "a held total or batch doesn't break the parts' limit" {
  expect left_beside_parts([limit(0, 100), total("P1 P2", 5, 900, 50)]) == 40
  expect left_beside_parts([limit(0, 100), total("P1 P2", 5, 50, 50), part("M1", 6, 201, 0)]) == 40
}

test "a total's hold gives no caution, but that of a part or a limit does" {
  start: List<Report> = [limit(0, 900), total("P1 P2", 5, 30, 30)]
  view = set_aside_after(start + [each(total("P1 P2", 6, 900, 30), part("P1", 4, 31, 0))])
  expect not view.is_held() and View { ..view, totals_set_aside: false }.is_held()

  other = each(part("P1", 6, 101, 0), part("M1", 6, 201, 0), limit(1, 10))
  expect set_aside_after(start + [other]).is_held()
}

fn is_outdated_after(reports: [Report]) -> Bool { set_aside_after(reports).is_outdated() }

test "a part's stale correction gives a caution even if a total has it, and so does a total's" {
  stale: List<Report> = [part("P1", 5, 9, 9), corrected(part("P1", 3, 1, 9), 3)]
  expect is_outdated_after(stale)

  // P2 carries the total's correction, so that one gives no caution.
  view = set_aside_after(
    stale + [corrected(part("P2", 6, 1, 1), 6), corrected(total("P1 P2", 7, 30, 30), 6)]
  )

  expect view.is_outdated() and not view.known.is_outdated()

  totals = set_aside_after([
    part("P1", 1, 9, 9),
    total("P1 P2", 5, 30, 30),
    corrected(total("P1 P2", 3, 20, 20), 3),
  ])

  expect totals.is_outdated() and totals.known.is_outdated()
}

test "an accepted or held total's correction gives a caution if it may be missing from its parts" {
  sum = corrected(total("P1 P2", 9, each(30, 900), 30), 5)
  older = part("P1", 4, 9, 9)
  expect is_outdated_after([older, sum])
  expect is_outdated_after([older, sum, corrected(part("P2", 6, 1, 1), each(4, 6))])
  expect is_outdated_after([older, sum, corrected(part("P3", 6, 1, 1), 5)])

  expect not is_outdated_after([older, sum, corrected(part("P2", 6, 1, 1), 5)])

  // Only an accepted total's correction gives a caution on parts that are as new as it.
  expect is_outdated_after([part("P1", 5, 9, 9), part("P3", 4, 9, 9), sum]) == (sum.ballots == 60)
  expect not is_outdated_after([part("P3", 4, 9, 9), sum])
  expect not is_outdated_after([sum])
}

test "a precinct that's corrected twice leaves a caution, until a total has the second correction" {
  reports: List<Report> = [
    part("P1", 1, 9, 9),
    corrected(part("P2", 5, 8, 8), 5),
    corrected(total("P1 P2", 6, 17, 17), 5),
    corrected(part("P2", 7, 7, 7), 7),
    corrected(total("P1 P2", 8, 16, 16), 7),
  ]

  expect not is_outdated_after(reports[..3]) and is_outdated_after(reports[..4])
  expect not is_outdated_after(reports)
}

test "a held total's correction gives a caution until it's rejected" {
  var night = night_after([part("P1", 4, 9, 9), corrected(total("P1 P2", 9, 900, 30), 5)])
  night.decide(1, :reject)
  expect not night.view(totals_set_aside: true).is_outdated()
}

test "parts that come to more than the latest total give a caution, unless it's held" {
  (sum, lower) = (total("P1 P2", 5, 30, 30), part("P1", 5, 0, 31))
  var night = night_after([sum, lower])
  expect night.known.is_held_on_map(1) and not night.view(totals_set_aside: true).is_outdated()

  night.decide(1, :approve)
  expect night.view(totals_set_aside: true).is_outdated()
  expect not is_outdated_after([sum, part("P1", 6, 0, 31), part("P3", 1, 0, 31)])
}

test "a total that's waiting is compared with its parts, even while an earlier one is held" {
  view = set_aside_after([
    total("P1", 2, 30, 30),
    part("P2", 9, 1, 1),
    total("P1 P2", 5, 30, 30),
    part("P1", 1, 0, 31),
  ])

  expect view.known.is_held_on_map(1) and view.is_outdated()
}

test "a switch that lowers the ballots or a choice's votes has to be allowed" {
  sum = total("P1 P2", 5, 30, 30)
  more_ballots = Report { ..part("P1", 5, 30, 30), ballots: 61 }
  lower = set_aside_after([sum, each(part("P1", 5, 0, 31), more_ballots)])
  expect lower.obstacle_to_switch(false) == :fall and lower.obstacle_to_switch(true) is none

  higher = set_aside_after([sum, part("P1", 4, 30, 29), part("M1", 9, 5, 5)])
  expect higher.obstacle_to_switch(false) is none
  expect View { ..higher, totals_set_aside: false }.obstacle_to_switch(false) == :fall
  expect View { ..higher, totals_set_aside: false }.obstacle_to_switch(true) is none
}

test "a total can't be restored in place of a newer part, however high it is" (allow_fall: Bool) {
  view = set_aside_after([total("P1 P2", 5, 30, 30), part("P1", 6, each(1, 99), 1)])
  expect view.obstacle_to_switch(allow_fall) == :newer_report
}

test "only the total that restoring would use has ballots waiting" {
  start: List<Report> = [total("P1", 2, 30, 30), part("P1", 1, 5, 5), part("P2", 9, 1, 1)]
  view = set_aside_after(start + [total("P1 P2", 5, 90, 90), total("P1 P2", 10, 900, 90)])
  expect view.ballots_waiting() == 50
  expect View { ..view, totals_set_aside: false }.ballots_waiting() == 0
}
