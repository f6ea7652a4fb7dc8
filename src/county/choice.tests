import ../nights/night { night_after }
import ../samples { corrected, part, total }

fn on_map_after(reports: [Report]) -> List<Report> { night_after(reports).known.reports_on_map() }

test "a total takes the place of what it includes, and the rest is added" {
  (sum, outside) = (total("P1 P2", 5, 30, 30), part("P3", 1, 7, 7))
  expect on_map_after([part("P1", 1, 10, 10), outside, sum]) == [sum, outside]
}

test "a late batch is added until a total includes it" {
  (first, batch, second) = (total("P1", 1, 30, 30), part("M1", 2, 9, 1), total("P1 M1", 3, 39, 31))
  expect on_map_after([first, batch]) == [first, batch]
  expect on_map_after([first, batch, second]) == [second]
  expect on_map_after([first, second, batch]) == [second]
}

test "a total doesn't displace a newer precinct" {
  (first, newer) = (total("P1", 1, 30, 30), part("P2", 9, 20, 20))
  expect on_map_after([first, newer, total("P1 P2", 5, 35, 35)]) == [first, newer]
}

test "a precinct doesn't displace a total that has more in it" {
  sum = total("P1 P2", 1, 30, 30)
  expect on_map_after([sum, part("P1", 9, 20, 20)]) == [sum]
  expect on_map_after([part("P2", 0, 15, 15), sum, part("P1", 9, 20, 20)]) == [sum]
}

test "precincts take over from a total once they have all caught up" {
  (one, two) = (part("P1", 9, 20, 20), part("P2", 1, 15, 15))
  expect on_map_after([total("P1 P2", 1, 30, 30), one, two]) == [one, two]
}

test "newer precincts lower a total only by a correction" {
  (sum, lower) = (total("P1", 1, 30, 30), part("P1", 2, 20, 30))
  expect on_map_after([sum, lower]) == [sum]
  expect on_map_after([sum, corrected(lower, 2)]) == [corrected(lower, 2)]
}

test "precincts that add up to the total are used, so a correction shows at once" {
  (one, two) = (part("P1", 1, 20, 20), part("P2", 2, 10, 10))
  (sum, fixed) = (total("P1 P2", 5, 30, 30), corrected(part("P2", 9, 1, 10), 9))
  expect on_map_after([one, two, sum, fixed, sum]) == [one, fixed]
  expect on_map_after([one, two, sum, fixed, total("P1 P2", 10, 30, 30)]) == [one, fixed]
  expect night_after([one, two, sum, fixed, total("P1 P2", 10, 21, 30)]).known.holds().is_empty()
}
