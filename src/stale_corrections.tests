import ./nights/night { night_after }
import ./samples { corrected, limit, part, total }

test "a stale correction gives no caution if the accepted report has it, or has its counts" {
  (newer, stale) = (part("P1", 9, 90, 10), corrected(part("P1", 5, 9, 10), 5))
  expect night_after([newer, stale]).known.is_outdated()
  expect not night_after([corrected(newer, each(5, 6)), stale]).known.is_outdated()
  expect not night_after([part("P1", 9, 9, 10), stale]).known.is_outdated()
  expect night_after([limit(9, 100), corrected(limit(5, 50), 5)]).known.is_outdated()
  expect not night_after([limit(9, 50), corrected(limit(5, 50), 5)]).known.is_outdated()
}

test "a stale correction's caution follows whichever report on the map has the precinct" {
  var night = night_after([part("P1", 9, 90, 10), corrected(part("P1", 5, 9, 10), 5)])
  night.poll([total("P1 P2", 10, 91, 10)])
  expect night.known.is_outdated()
  night.poll([corrected(total("P1 P2", 11, 92, 10), each(5, 6))])
  expect not night.known.is_outdated()
  night.poll([part("P1", 12, 91, 10), part("P2", 12, 5, 5)])
  expect night.known.reports_on_map().size == 2 and night.known.is_outdated()
}

test "a stale total's correction gives a caution on any total that lacks it, and on its parts" {
  var night = night_after([total("P1", 9, 90, 10), corrected(total("P1", 5, 9, 10), 5)])
  night.poll([total("P1 P2", 10, 91, 10)])
  expect night.known.is_outdated()
  night.poll([part("P1", 11, 90, 10), part("P2", 11, 5, 5)])
  expect night.known.is_outdated()
  night.poll([corrected(part("P1", 12, 90, 10), 5)])
  expect not night.known.is_outdated()
}

test "approving a report that lacks a stale correction ends its caution for good" {
  stale = corrected(part("P1", 5, 9, 10), 5)
  var night = night_after([part("P1", 9, 90, 10), stale, part("P2", 9, 150, 0)])
  night.decide(1, :approve)
  expect night.known.is_outdated()

  night.poll([each(part("P1", 10, 300, 10), total("P1 P2", 10, 900, 10))])
  night.decide(2, :approve)
  night.poll([stale])
  expect night.held().is_empty() and not night.known.is_outdated()
}

test "approving a report over an accepted correction overrules that, though it's sent again" (
  is_total: Bool,
) {
  (fixed, newer) = if is_total {
    (corrected(total("P1", 5, 9, 10), 5), total("P1", 9, 90, 10))
  } else {
    (corrected(part("P1", 5, 9, 10), 5), part("P1", 9, 90, 10))
  }

  var night = night_after([fixed, newer])
  night.decide(1, :approve)
  night.poll([fixed, newer])
  expect night.known.reports_on_map() == [newer] and not night.known.is_outdated()
}

test "an approval that came before a stale correction was heard of doesn't overrule it" {
  var night = night_after([part("P1", 9, 150, 10)])
  night.decide(1, :approve)
  night.poll([corrected(part("P1", 5, 15, 10), 5)])
  expect night.known.is_outdated()
}

test "a correction that an editor rejected gives no caution once it's stale" {
  wrong = corrected(part("P1", 5, 150, 10), 5)
  var night = night_after([wrong])
  night.decide(1, :reject)
  night.poll([part("P1", 9, 15, 10)])
  night.poll([wrong])
  expect night.held().is_empty() and not night.known.is_outdated()
}

test "a limit's correction and a total's don't stand for each other" {
  (sum, most) = (total("P1", 9, 90, 10), limit(9, 900))
  (stale, decided) = each(
    (corrected(limit(5, 950), 5), total("P1", 10, 900, 10)),
    (corrected(total("P1", 5, 9, 10), 5), limit(10, 200)),
  )

  var night = night_after([sum, most, stale, decided])
  night.decide(1, :approve)
  expect night.known.is_outdated()
}
