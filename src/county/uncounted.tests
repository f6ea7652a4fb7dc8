import ../nights/night { night_after }
import ../samples { corrected, limit, part, total }

test "what's uncounted is the limit less what's on the map" {
  counted = part("P1", 1, 30, 30)
  expect night_after([counted]).known.uncounted_at_most() is none
  expect night_after([counted, limit(0, 500)]).known.uncounted_at_most() == 440
  expect night_after([counted, limit(0, 500), part("P2", 2, 200, 0)]).known.uncounted_at_most()
    == 440
  expect night_after([counted, limit(0, 60)]).known.uncounted_at_most() == 0
}

test "a late batch that breaks the limit leaves it unknown until it's raised" {
  reports: List<Report> = [limit(0, 60), part("P1", 1, 30, 30), part("M1", 2, 0, 1)]
  expect night_after(reports).known.uncounted_at_most() is none
  expect night_after(reports + [limit(3, 70), limit(0, 60)]).known.uncounted_at_most() == 9
}

test "a total that's waiting can break the limit too" {
  night = night_after([limit(0, 60), part("P1", 9, 30, 30), total("P1 M1", 5, 30, 40)])
  expect night.known.reports_on_map().size == 1 and night.known.uncounted_at_most() is none
}

test "newer precincts inside a total can break the limit, by their ballots or their votes" {
  start: List<Report> = [limit(0, 100), total("P1 P2", 5, 60, 30)]
  expect night_after(start + [part("P1", 9, 50, 40)]).known.uncounted_at_most() == 10
  expect night_after(start + [part("P1", 9, 5, 41)]).known.uncounted_at_most() is none
  expect night_after(start + [part("P2", 4, 30, 10), part("P1", 9, 35, 26)]).known
      .uncounted_at_most()
    is none
}

test "a total that's waiting breaks the limit together with what's outside it" {
  start: List<Report> = [limit(0, 100), part("P1", 9, 30, 0), part("P3", 1, 35, 0)]
  expect night_after(start + [total("P1 M1", 5, 30, 35)]).known.uncounted_at_most() == 35
  expect night_after(start + [total("P1 M1", 5, 20, 70)]).known.uncounted_at_most() is none
}

test "figures that a correction or an editor has overruled don't break the limit" {
  (wrong, later) = (part("P2", 4, 0, 60), part("P1", 9, 30, 10))
  sum = total("P1 P2 P3", 5, 60, 30)
  expect night_after([limit(0, 100), corrected(sum, 5), wrong, later]).known.uncounted_at_most()
    == 10

  var night = night_after([limit(0, 100), sum, wrong, later])
  night.decide(1, :approve)
  expect night.known.uncounted_at_most() == 10

  swapped = corrected(part("P1", 9, 10, 90), 9)
  expect night_after([limit(0, 100), total("P1", 5, 90, 10), swapped]).known.uncounted_at_most()
    == 0
}
