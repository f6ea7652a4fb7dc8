import ../nights/night { night_after }
import ../samples { corrected, part, total }

test "a total is outdated by a correction inside it, until the next total" {
  sum = total("P1 P2", 1, 30, 30)
  fixed = corrected(part("P1", 5, 1, 1), 5)
  expect not night_after([sum, part("P1", 5, 20, 20)]).known.is_outdated()
  expect night_after([sum, fixed]).known.is_outdated()
  expect not night_after([sum, fixed, corrected(total("P1 P2", 6, 20, 20), 5)]).known.is_outdated()
}

test "a total is outdated by newer precincts that come to less" {
  expect night_after([total("P1", 1, 30, 30), part("P1", 2, 20, 30)]).known.is_outdated()
}

test "the map is outdated by a corrected total that has to wait" {
  (sum, newer) = (total("P1", 1, 30, 30), part("P2", 9, 5, 5))
  expect not night_after([sum, newer, total("P1 P2", 5, 31, 30)]).known.is_outdated()
  expect night_after([sum, newer, corrected(total("P1 P2", 5, 20, 30), 5)]).known.is_outdated()

  var night = night_after([sum, newer, total("P1 P2", 5, 20, 30)])
  night.decide(1, :approve)
  expect night.known.is_outdated()
}

test "a total that doesn't carry a precinct's correction is outdated, even if it came first" {
  (one, two, sum) = (part("P1", 5, 90, 10), part("P2", 5, 10, 30), total("P1 P2", 10, 100, 40))
  expect night_after([one, two, sum, corrected(part("P1", 8, 9, 10), 8)]).known.is_outdated()

  fixed = corrected(part("P1", each(8, 10, 12), 9, 10), 8)
  expect night_after([sum, fixed, total("P1 P2", 13, 101, 40)]).known.is_outdated()
  expect not night_after([sum, fixed, corrected(total("P1 P2", 13, 19, 40), 13)]).known
    .is_outdated()
}

test "a corrected total that has to wait outdates the map, whatever else was corrected" {
  wrong = each(total("P1 P2", 1, 90, 10), part("P1", 1, 90, 10))
  (other, fixed) = (corrected(part("P3", 9, 1, 1), 8), corrected(total("P1 P2 P3", 5, 11, 91), 5))
  expect night_after([wrong, other, fixed]).known.is_outdated()
}

test "a waiting total's correction isn't forgotten when the next one carries another" {
  parts: List<Report> = [part("P1", 1, 90, 10), corrected(part("P3", 9, 1, 1), 8)]
  sums = [5, 8].map(at => corrected(total("P1 P3", at, 11, 11), at))
  expect night_after(parts + sums).known.is_outdated()
  expect not night_after(parts + [corrected(total("P1 P2 P3", 8, 95, 15), 8)]).known.is_outdated()
}

test "a total is outdated by one that waits and overrules it, even if that's the sum of its parts" {
  var night = night_after([total("P1 P2", 5, 90, 10), part("P3", 9, 1, 1)])
  night.poll([part("P1", 0, 4, 5), part("P2", 6, 5, 5)])
  if each(true, false) {
    night.poll([corrected(total("P1 P2 P3", 7, 10, 11), 7)])
  } else {
    night.poll([total("P1 P2 P3", each(5, 7), 10, 11)])
    night.decide(1, :approve)
  }

  expect night.held().is_empty() and night.known.is_outdated()
}

test "a jump that's corrected in the same poll leaves the total on the map outdated, not held" {
  var night = night_after([total("P1 P2", 5, 200, 10)])
  night.poll([part("P1", 4, 150, 0), corrected(part("P1", 9, 15, 0), 9)])
  expect night.held().is_empty() and night.known.is_outdated()
}
