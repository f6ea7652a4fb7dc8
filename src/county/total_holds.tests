import ../nights/night { night_after }
import ../samples { corrected, part, total }

test "a held jump doesn't reach the map inside a total" {
  first = part("P1", 1, 10, 10)
  var night = night_after([first, part("P1", 2, 150, 10), total("P1", 3, 150, 10)])
  expect night.known.reports_on_map() == [first]
  expect night.held() == [(1, :jump), (2, :suspect_part)]

  night.decide(1, :approve)
  expect night.known.reports_on_map() == [part("P1", 2, 150, 10)]
  expect night.decide(1, :approve) fails :no_such_hold
}

test "once an editor has approved a total, only a new suspect part holds the next ones" {
  var night = night_after([part("P1", 2, 150, 10), total("P1", 3, 15, 10)])
  night.decide(1, :reject)
  night.decide(2, :approve)
  night.poll([total("P1 P2", 4, 20, 20)])
  expect night.known.holds().is_empty()

  night.poll([part("P1", 5, 160, 10), total("P1 P2", 6, 165, 20)])
  expect night.known.holds().map(hold => hold.suspicion) == [:jump, :suspect_part]
}

test "a total that a correction or an editor has overruled doesn't excuse the next one's jump" (
  is_corrected: Bool,
) {
  var night = night_after([total("P1", 1, 290, 0), total("P1", 2, 580, 0)])
  (mended, again) = (part("P1", 3, 110, 0), total("P1", 4, 580, 0))
  if is_corrected {
    night.poll([part("P1", 0, 10, 0), corrected(mended, 3)])
  } else {
    night.poll([mended])
    night.decide(1, :approve)
  }

  expect night.known.reports_on_map().map(report => report.ballots) == [110]
  night.poll([if is_corrected { corrected(again, 3) } else { again }])
  expect night.known.reports_on_map().map(report => report.ballots) == [110]
  expect night.known.holds().map(hold => hold.suspicion) == [:jump]
}

test "a total stays held after the precinct's conflicting report has been rejected" {
  sum = total("P1 P2", 5, 90, 10)
  var night = night_after([part("P1", 4, 9, 10), part("P1", 4, 90, 10), sum])
  night.decide(1, :reject)
  night.poll([sum])
  expect night.held() == [(2, :suspect_part)]
}

test "a jump that's older than the one that's held doesn't get in with its total" (
  is_rejected: Bool,
) {
  var night = night_after([part("P1", 9, 150, 10)])
  if is_rejected { night.decide(1, :reject) }
  night.poll([part("P1", 4, each(140, 150), 10), total("P1 P2", 5, 150, 10)])
  expect night.known.reports_on_map().is_empty() and night.held().last() is some((_, :suspect_part))
}

test "a jump holds no totals from before it or after its mend, or once it's borne out" {
  (first, jump) = (total("P1 P2", 1, 1, 1), part("P1", 4, 150, 0))
  sum = total("P1 P2", each(3, 9), 20, 10)
  expect night_after([first, jump, part("P1", 9, 15, 0), sum]).known.reports_on_map() == [sum]

  var night = night_after([first, jump, part("P1", 9, 160, 0)])
  night.decide(2, :approve)
  night.poll([total("P1 P2", 5, 200, 10)])
  expect night.held().is_empty() and night.known.reports_on_map() == [total("P1 P2", 5, 200, 10)]
}

test "a total has to keep the parts of the one on the map, even if a later one was rejected" {
  (on_map, waiting) = (total("P1 M1", 5, 30, 30), total("P1 P2 M1", 6, 40, 40))
  var night = night_after([on_map, part("P2", 9, 5, 5), waiting])
  night.poll([part("P2", 10, 150, 5), total("P1 P2 M1", 11, 40, 40)])
  night.decide(2, :reject)
  night.poll([part("P1", 12, 9, 9), corrected(total("P1", 13, 9, 9), 13)])
  expect night.held() == [(1, :jump), (3, :loses_part)] and night.known.reports_on_map().has(on_map)
}

test "once a total that drops a batch is approved, the next may drop it too, though it had to wait" {
  on_map = total("P1 M1", 5, 30, 30)
  var night = night_after([on_map, part("P2", 9, 5, 5), total("P1 P2", 6, 40, 40)])
  night.decide(1, :approve)
  expect night.known.reports_on_map().has(on_map)

  night.poll([total("P1 P2", 10, 41, 40)])
  expect night.held().is_empty() and night.known.reports_on_map() == [total("P1 P2", 10, 41, 40)]
}

test "a total on the map is held if its parts have more ballots, even with no more votes" {
  blanks = Report { ..part("M1", 4, 5, 5), ballots: 21 }
  expect night_after([total("P1 M1", 5, 10, 10), blanks]).held() == [(1, :on_map_below_parts)]
}

test "a held part that's repeated with a later time in the same poll still holds the total" {
  var night = night_after([total("P1 P2", 5, 200, 10)])
  night.poll([part("P1", 4, 150, 0), part("P1", 6, 150, 0)])
  expect night.held() == [(1, :jump), (2, :on_map_over_held_part)]

  night.decide(2, :approve)
  expect night.held() == [(1, :jump)]
}

test "a total on the map is held even if the jump in it is mended in the same poll" {
  var night = night_after([total("P1 P2", 5, 200, 10)])
  night.poll([part("P1", 4, 150, 0), part("P1", 9, 15, 0)])
  expect night.held() == [(2, :on_map_over_held_part)]
}

test "one more vote doesn't end the hold of a total with a jump in it" (is_on_map: Bool) {
  (sum, typo) = (total("P1 P2", 5, 200, 10), part("P1", 4, 150, 0))
  var night =
    night_after([total("P1 P2", 1, 1, 1)] + if is_on_map { [sum, typo] } else { [typo, sum] })
  before = night.known.reports_on_map()
  night.poll([part("P1", 9, 15, 0)])
  night.poll([total("P1 P2", each(7, 10), 201, 10)])
  expect night.known.reports_on_map() == before
  expect night.held().last() == (3, if is_on_map { :follows_doubted } else { :suspect_part })

  night.decide(3, :approve)
  night.poll([total("P1 P2", 11, 202, 10)])
  expect night.held().is_empty() and night.known.reports_on_map() == [total("P1 P2", 11, 202, 10)]
}

test "a total that's held for building on another stays held when that one is rejected" {
  next = total("P1 P2", 10, 201, 10)
  var night =
    night_after([total("P1 P2", 5, 200, 10), part("P1", 4, 150, 0), part("P1", 9, 15, 0), next])
  night.decide(2, :reject)
  night.poll([next])
  expect night.held() == [(3, :follows_doubted)]

  // The rejection stops counting here, but the precinct's typo is still suspect.
  night.poll([total("P1", 9, 15, 0), next])
  expect night.held() == [(3, :follows_doubted)]

  mended = total("P1 P2", 11, 66, 10)
  night.poll([mended])
  expect night.held().is_empty() and night.known.reports_on_map() == [mended]
}
