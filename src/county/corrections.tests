import ../nights/night { Night, night_after }
import ../samples { corrected, part, total }

// The precincts on the map are later than a total's correction at 5, and neither carries it.
fn undone_correction() -> Night {
  parts = [part("P1", 9, 40, 10), part("P2", 9, 10, 10)]
  night = night_after(parts + [corrected(total("P1 P2", 6, 55, 20), 5)])
  expect night.known.reports_on_map() == parts and night.known.is_outdated()
  night
}

test "a total's correction ends for good once it's known to be in the parts" {
  var night = undone_correction()
  night.poll([
    each(
      corrected(part("P1", 10, 41, 10), 5),
      corrected(part("P1", 10, 41, 10), 7),
      part("P1", 10, 45, 10),
      corrected(total("P1 P2", 10, 50, 20), 7),
    ),
  ])

  expect night.held().is_empty() and not night.known.is_outdated()
  night.poll([part("P2", 11, 12, 10), corrected(total("P1 P2", 6, 55, 20), 5)])
  expect night.known.reports_on_map().size == 2 and not night.known.is_outdated()
}

test "a total's correction isn't ended by an earlier one, by another part's, or by an old copy" {
  var night = undone_correction()
  night.poll([
    each(
      corrected(part("P1", 10, 41, 10), 4),
      corrected(part("P3", 10, 41, 10), each(5, 7)),
      total("P1 P2", 10, 50, 20),
    ),
  ])

  expect night.known.is_outdated()
}

test "a later correction doesn't end a total's while one of its parts is missing or older" {
  var night = night_after([part("P1", 9, 40, 10), corrected(total("P1 P2", 6, 55, 20), 5)])
  if each(true, false) { night.poll([part("P2", 4, 1, 1)]) }
  night.poll([corrected(part("P1", 10, 41, 10), 10)])
  expect night.known.total_corrections.standing.size == 1
  night.poll([part("P2", 5, 1, 1)])
  expect not night.known.is_outdated()
}

test "a total's correction ends even if what ends it is replaced in the same poll" {
  var twice = night_after([corrected(total("P1 P2", 6, 55, 20), 5)])
  twice.poll([corrected(part("P1", 5, 9, 9), 5), corrected(part("P1", 7, 8, 8), 7)])
  expect twice.known.total_corrections.standing.is_empty()

  var matched = night_after([])
  sum = corrected(total("P1", 6, 9, 9), 5)
  matched.poll([part("P1", 5, 9, 9), sum, part("P1", 7, 10, 10)])
  expect matched.known.reports_on_map() == [part("P1", 7, 10, 10)]
    and not matched.known.is_outdated()
}

test "approving a total that lacks a total's correction ends its caution for good" {
  var night = undone_correction()
  night.poll([total("P1 P2", 10, 50, 20)])
  night.decide(1, :approve)
  night.poll([corrected(total("P1 P2", 6, 55, 20), 5)])
  expect night.known.reports_on_map().size == 2 and not night.known.is_outdated()
}

test "rejecting a total forgets its correction, unless an accepted total has that too" (
  has_another: Bool,
) {
  var night = night_after([corrected(total("P1 P2", 6, 55, 20), 5), part("P3", 9, 1, 1)])
  if has_another { night.poll([corrected(total("P1 P2 P3", 7, 70, 30), 5)]) }
  night.poll([part("P1", 5, 9, 21)])
  night.decide(1, :reject)
  night.poll([corrected(total("P1 P2", 5, 55, 20), 5)])
  expect night.held().is_empty() and night.known.is_outdated() == has_another
}
