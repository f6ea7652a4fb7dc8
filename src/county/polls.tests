import ../nights/night { night_after }
import ../samples { part, total }

test "one poll's reports are taken in the order of their times" {
  var night = night_after([])
  sum = total("P1 P2 P3", 5, 90, 90)
  night.poll([part("P1", 9, 40, 40), sum])
  expect night.known.reports_on_map() == [sum]
}

test "each kind of report has its own allowed jump" (extra: Bool) {
  over: u32 = if extra { 1 } else { 0 }
  report = each(part("P1", 1, 100, over), part("M1", 1, 200, over), total("P1", 1, 300, over))
  expect night_after([report]).known.holds().size == over
}
