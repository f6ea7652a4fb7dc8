import ../nights/night { Night, night_after }
import ../samples { limit, part, total }

// The total on the map has its columns swapped, and is hold 1.
fn swapped_total() -> Night {
  night = night_after([total("P1 P2", 5, 90, 10), part("P1", 4, 5, 45)])
  expect night.held() == [(1, :on_map_below_parts)]
  night
}

// The total at 5 is rejected, and the precincts come to 10/20.
fn rejected_total() -> Night {
  var night = night_after([part("P1", 1, 5, 10), part("P2", 1, 5, 10), total("P1 P2", 5, 400, 20)])
  night.decide(1, :reject)
  night
}

test "a total takes a held one's place only by an approval, unless its figures are the same" {
  var night = swapped_total()
  night.poll([total("P1 P2", 6, 90, 10)])
  expect night.held() == [(1, :on_map_below_parts)]
  night.poll([total("P1 P2", 7, 91, 10)])
  expect night.held() == [(1, :on_map_below_parts), (2, :follows_doubted)]
  night.poll([total("P1 P2", 8, 91, 45)])
  expect night.held() == [(1, :on_map_below_parts), (3, :follows_doubted)]

  night.decide(3, :approve)
  expect night.held().is_empty() and night.known.reports_on_map() == [total("P1 P2", 8, 91, 45)]
  expect night.decide(1, :approve) fails :no_such_hold
}

test "a held total that has left the map holds no later total of the same poll" {
  var night = swapped_total()
  later = total("P1 P2", 8, 100, 50)
  night.poll([part("P2", 6, 90, 0), total("P1 P2", 7, 95, 45), later])
  expect night.held().is_empty() and night.known.reports_on_map() == [later]
}

test "a hold passes to the same figures with a later time, even if its grounds are gone" (
  decision: Decision,
) {
  var night = swapped_total()
  again = total("P1 P2", 6, 90, 10)
  night.poll([part("P1", 9, 5, 45), again])
  expect night.held() == [(1, :on_map_below_parts)] and night.known.reports_on_map() == [again]

  night.decide(1, decision)
  night.poll([total("P1 P2", 7, 90, 10)])
  expect night.held().is_empty()
  expect night.known.reports_on_map()
    == [if decision is :approve { total("P1 P2", 7, 90, 10) } else { part("P1", 9, 5, 45) }]
}

test "approving a later copy that was held on arrival ends the hold on the map too" {
  var night = night_after([total("P1 P2", 5, 200, 10), part("P1", 4, 150, 0)])
  night.poll([total("P1 P2", 6, 200, 10)])
  expect night.held() == [(1, :jump), (2, :on_map_over_held_part), (3, :suspect_part)]

  night.decide(3, :approve)
  expect night.held() == [(1, :jump)]
    and night.known.reports_on_map() == [total("P1 P2", 6, 200, 10)]
}

test "an approval settles the reports up to its total, for later totals too" {
  var night = swapped_total()
  night.decide(1, :approve)
  night.poll([total("P1 P2", 8, 91, 10), part("P2", 5, 150, 0)])
  expect night.held() == [(2, :jump)]
  night.poll([part("P1", 6, 5, 46)])
  expect night.held() == [(2, :jump), (3, :on_map_below_parts)]
}

test "a total that's taken off the map stays off, and older ones are still stale" {
  var night = swapped_total()
  night.decide(1, :reject)
  night.poll([limit(0, 60), total("P1", 4, 6, 46), total("P1 P2", each(5, 9), 90, 10)])
  expect night.known.reports_on_map() == [part("P1", 4, 5, 45)] and night.held().is_empty()
  expect night.known.uncounted_at_most() == 10 and not night.known.is_outdated()

  mended = total("P1 P2", 5, 10, 50)
  night.poll([mended])
  expect night.held() == [(2, :follows_doubted)]
  night.decide(2, :approve)
  expect night.known.reports_on_map() == [mended] and night.held().is_empty()
}

test "a total that's taken off the map can be approved, until a newer one has been accepted" {
  var night = swapped_total()
  night.decide(1, :reject)
  var changed_mind = copy night
  changed_mind.decide(1, :approve)
  expect changed_mind.known.reports_on_map() == [total("P1 P2", 5, 90, 10)]
  expect changed_mind.held().is_empty()

  night.poll([total("P1 P2", 8, 50, 50)])
  night.decide(2, :approve)
  expect night.decide(1, :approve) fails :overtaken
  night.poll([total("P1 P2", 10, 51, 50)])
  night.poll([part("P1", 9, 5, 51)])
  night.decide(3, :reject)
  expect night.decide(1, :approve) fails :overtaken
}

test "the total on the map can be decided on while a newer one has to wait" (
  decision: Decision,
  is_newer_approved: Bool,
) {
  (sum, inside, outside) = (total("P1 P2", 5, 90, 10), part("P1", 4, 5, 45), part("P3", 9, 1, 1))
  newer = total("P1 P2 P3", 7, if is_newer_approved { 500 } else { 95 }, 50)
  var night = night_after([sum, outside, newer])
  if is_newer_approved { night.decide(1, :approve) }

  night.poll([inside])
  [(id, :on_map_below_parts)] = night.held() else panic("the total on the map isn't held")
  night.decide(id, decision)
  night.poll([sum, newer])
  expect night.held().is_empty() and night.known.total.accepted == newer
  expect night.known.reports_on_map()
    == if decision is :approve { [sum, outside] } else { [outside, inside] }
}

test "a total that a decision puts back on the map is held at once" {
  var night = night_after([part("P1", 1, 10, 10), total("P1", 5, 10, 10), part("P1", 3, 200, 10)])
  night.decide(1, :approve)
  expect night.known.reports_on_map() == [total("P1", 5, 10, 10)]
  expect night.held() == [(2, :on_map_below_parts)]
}

test "a rejection counts from its total's date, which repeats neither move nor revive" {
  var night = rejected_total()
  night.poll([total("P1 P2", 9, 400, 20)])
  night.poll([total("P1 P2", 4, 10, 20)])
  night.poll([total("P1 P2", each(5, 6), 11, 20)])
  expect night.held() == [(2, :follows_doubted)]

  night.poll([total("P1 P2", 7, 10, 20)])
  night.poll([total("P1 P2", 10, 400, 20)])
  night.poll([total("P1 P2", 11, 12, 20)])
  expect night.held().is_empty() and night.known.reports_on_map() == [total("P1 P2", 11, 12, 20)]
}

test "each rejection counts until a total is accepted that's no older than its own" {
  var night = rejected_total()
  night.poll([total("P1 P2", 9, 50, 20)])
  night.decide(2, :reject)
  night.poll([total("P1 P2", 6, 10, 20), total("P1 P2", 7, 11, 20), total("P1 P2", 10, 51, 20)])
  expect night.held() == [(3, :follows_doubted)]
  expect night.known.reports_on_map() == [total("P1 P2", 7, 11, 20)]
}

test "rejecting a total for a conflict holds the next one, unless it's a copy of the map's" {
  var night = night_after([total("P1", 5, 10, 10), total("P1", 5, 90, 10)])
  night.decide(1, :reject)
  night.poll([total("P1", 5, 10, 10), total("P1", 6, 91, 10)])
  expect night.held() == [(2, :follows_doubted)]

  night.poll([total("P1", 7, 10, 10), total("P1", 8, 11, 10)])
  expect night.held().is_empty() and night.known.reports_on_map() == [total("P1", 8, 11, 10)]
}

test "rejecting a later copy of the total on the map holds the totals between the two" {
  var night =
    night_after([total("P1 P2", 5, 200, 10), part("P1", 7, 150, 0), total("P1 P2", 9, 200, 10)])
  night.decide(2, :reject)
  night.poll([total("P1 P2", 6, 201, 10)])
  expect night.held() == [(1, :jump), (3, :follows_doubted)]
}
