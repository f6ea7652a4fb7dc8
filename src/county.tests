import ./nights/night { Night, night_after }
import ./samples { corrected, limit, part, total }

fn shown_after(reports: [Report]) -> List<Report> { night_after(reports).known.shown() }

test "a total takes the place of what it includes, and the rest is added" {
  (sum, outside) = (total("P1 P2", 5, 30, 30), part("P3", 1, 7, 7))
  expect shown_after([part("P1", 1, 10, 10), outside, sum]) == [sum, outside]
}

test "a late batch is added until a total includes it" {
  (first, batch, second) = (total("P1", 1, 30, 30), part("M1", 2, 9, 1), total("P1 M1", 3, 39, 31))
  expect shown_after([first, batch]) == [first, batch]
  expect shown_after([first, batch, second]) == [second]
  expect shown_after([first, second, batch]) == [second]
}

test "a total doesn't displace a newer precinct" {
  (first, newer) = (total("P1", 1, 30, 30), part("P2", 9, 20, 20))
  expect shown_after([first, newer, total("P1 P2", 5, 35, 35)]) == [first, newer]
}

test "a precinct doesn't displace a total that has more in it" {
  sum = total("P1 P2", 1, 30, 30)
  expect shown_after([sum, part("P1", 9, 20, 20)]) == [sum]
  expect shown_after([part("P2", 0, 15, 15), sum, part("P1", 9, 20, 20)]) == [sum]
}

test "precincts take over from a total once they have all caught up" {
  (one, two) = (part("P1", 9, 20, 20), part("P2", 1, 15, 15))
  expect shown_after([total("P1 P2", 1, 30, 30), one, two]) == [one, two]
}

test "newer precincts lower a total only by a correction" {
  (sum, lower) = (total("P1", 1, 30, 30), part("P1", 2, 20, 30))
  expect shown_after([sum, lower]) == [sum]
  expect shown_after([sum, corrected(lower, 2)]) == [corrected(lower, 2)]
}

test "precincts that add up to the total are used, so a correction shows at once" {
  (one, two) = (part("P1", 1, 20, 20), part("P2", 2, 10, 10))
  (sum, fixed) = (total("P1 P2", 5, 30, 30), corrected(part("P2", 9, 1, 10), 9))
  expect shown_after([one, two, sum, fixed, sum]) == [one, fixed]
  expect shown_after([one, two, sum, fixed, total("P1 P2", 10, 30, 30)]) == [one, fixed]
  expect night_after([one, two, sum, fixed, total("P1 P2", 10, 21, 30)]).known.holds().is_empty()
}

test "one poll's reports are taken in the order of their times" {
  var night = night_after([])
  sum = total("P1 P2 P3", 5, 90, 90)
  night.poll([part("P1", 9, 40, 40), sum])
  expect night.known.shown() == [sum]
}

test "a held jump doesn't reach the map inside a total" {
  first = part("P1", 1, 10, 10)
  var night = night_after([first, part("P1", 2, 150, 10), total("P1", 3, 150, 10)])
  expect night.known.shown() == [first]
  expect night.held() == [(1, :jump), (2, :doubted_part)]

  night.decide(1, :approve)
  expect night.known.shown() == [part("P1", 2, 150, 10)]
  expect night.decide(1, :approve) fails :no_such_hold
}

test "what's uncounted is the limit less what's on the map" {
  counted = part("P1", 1, 30, 30)
  expect night_after([counted]).known.uncounted_at_most() is none
  expect night_after([counted, limit(0, 500)]).known.uncounted_at_most() == 440
  expect night_after([counted, limit(0, 500), part("P2", 2, 200, 0)]).known.uncounted_at_most()
    == 440
  expect night_after([counted, limit(0, 60)]).known.uncounted_at_most() == 0
}

test "a late batch that breaks the limit leaves it unknown until it's raised" {
  reports: List<Report> = [limit(0, 60), part("P1", 1, 30, 30), part("M1", 2, 0, 1)]
  expect night_after(reports).known.uncounted_at_most() is none
  expect night_after(reports + [limit(3, 70), limit(0, 60)]).known.uncounted_at_most() == 9
}

test "a total that's waiting can break the limit too" {
  night = night_after([limit(0, 60), part("P1", 9, 30, 30), total("P1 M1", 5, 30, 40)])
  expect night.known.shown().size == 1 and night.known.uncounted_at_most() is none
}

test "newer precincts inside a total can break the limit, by their ballots or their votes" {
  start: List<Report> = [limit(0, 100), total("P1 P2", 5, 60, 30)]
  expect night_after(start + [part("P1", 9, 50, 40)]).known.uncounted_at_most() == 10
  expect night_after(start + [part("P1", 9, 5, 41)]).known.uncounted_at_most() is none
  expect night_after(start + [part("P2", 4, 30, 10), part("P1", 9, 35, 26)]).known
      .uncounted_at_most()
    is none
}

test "a total that's waiting breaks the limit together with what's outside it" {
  start: List<Report> = [limit(0, 100), part("P1", 9, 30, 0), part("P3", 1, 35, 0)]
  expect night_after(start + [total("P1 M1", 5, 30, 35)]).known.uncounted_at_most() == 35
  expect night_after(start + [total("P1 M1", 5, 20, 70)]).known.uncounted_at_most() is none
}

test "figures that a correction or an editor has overruled don't break the limit" {
  (wrong, later) = (part("P2", 4, 0, 60), part("P1", 9, 30, 10))
  sum = total("P1 P2 P3", 5, 60, 30)
  expect night_after([limit(0, 100), corrected(sum, 5), wrong, later]).known.uncounted_at_most()
    == 10

  var night = night_after([limit(0, 100), sum, wrong, later])
  night.decide(1, :approve)
  expect night.known.uncounted_at_most() == 10

  swapped = corrected(part("P1", 9, 10, 90), 9)
  expect night_after([limit(0, 100), total("P1", 5, 90, 10), swapped]).known.uncounted_at_most()
    == 0
}

test "a total is outdated by a correction inside it, until the next total" {
  sum = total("P1 P2", 1, 30, 30)
  fixed = corrected(part("P1", 5, 1, 1), 5)
  expect not night_after([sum, part("P1", 5, 20, 20)]).known.is_outdated()
  expect night_after([sum, fixed]).known.is_outdated()
  expect not night_after([sum, fixed, corrected(total("P1 P2", 6, 20, 20), 5)]).known.is_outdated()
}

test "a total is outdated by newer precincts that come to less" {
  expect night_after([total("P1", 1, 30, 30), part("P1", 2, 20, 30)]).known.is_outdated()
}

test "the map is outdated by a corrected total that has to wait" {
  (sum, newer) = (total("P1", 1, 30, 30), part("P2", 9, 5, 5))
  expect not night_after([sum, newer, total("P1 P2", 5, 31, 30)]).known.is_outdated()
  expect night_after([sum, newer, corrected(total("P1 P2", 5, 20, 30), 5)]).known.is_outdated()

  var night = night_after([sum, newer, total("P1 P2", 5, 20, 30)])
  night.decide(1, :approve)
  expect night.known.is_outdated()
}

test "a total that doesn't carry a precinct's correction is outdated, even if it came first" {
  (one, two, sum) = (part("P1", 5, 90, 10), part("P2", 5, 10, 30), total("P1 P2", 10, 100, 40))
  expect night_after([one, two, sum, corrected(part("P1", 8, 9, 10), 8)]).known.is_outdated()

  fixed = corrected(part("P1", each(8, 10, 12), 9, 10), 8)
  expect night_after([sum, fixed, total("P1 P2", 13, 101, 40)]).known.is_outdated()
  expect not night_after([sum, fixed, corrected(total("P1 P2", 13, 19, 40), 13)]).known
    .is_outdated()
}

test "a corrected total that has to wait outdates the map, whatever else was corrected" {
  wrong = each(total("P1 P2", 1, 90, 10), part("P1", 1, 90, 10))
  (other, fixed) = (corrected(part("P3", 9, 1, 1), 8), corrected(total("P1 P2 P3", 5, 11, 91), 5))
  expect night_after([wrong, other, fixed]).known.is_outdated()
}

test "a waiting total's correction isn't forgotten when the next one carries another" {
  parts: List<Report> = [part("P1", 1, 90, 10), corrected(part("P3", 9, 1, 1), 8)]
  sums = [5, 8].map(at => corrected(total("P1 P3", at, 11, 11), at))
  expect night_after(parts + sums).known.is_outdated()
  expect not night_after(parts + [corrected(total("P1 P2 P3", 8, 95, 15), 8)]).known.is_outdated()
}

test "a total is outdated by one that waits and overrules it, even if that's the sum of its parts" {
  var night = night_after([total("P1 P2", 5, 90, 10), part("P3", 9, 1, 1)])
  night.poll([part("P1", 0, 4, 5), part("P2", 6, 5, 5)])
  if each(true, false) {
    night.poll([corrected(total("P1 P2 P3", 7, 10, 11), 7)])
  } else {
    night.poll([total("P1 P2 P3", each(5, 7), 10, 11)])
    night.decide(1, :approve)
  }

  expect night.held().is_empty() and night.known.is_outdated()
}

test "once an editor has approved a total, only a new doubt holds the next ones" {
  var night = night_after([part("P1", 2, 150, 10), total("P1", 3, 15, 10)])
  night.decide(1, :reject)
  night.decide(2, :approve)
  night.poll([total("P1 P2", 4, 20, 20)])
  expect night.known.holds().is_empty()

  night.poll([part("P1", 5, 160, 10), total("P1 P2", 6, 165, 20)])
  expect night.known.holds().map(hold => hold.suspicion) == [:jump, :doubted_part]
}

test "a total that a correction or an editor has overruled doesn't excuse the next one's jump" (
  is_corrected: Bool,
) {
  var night = night_after([total("P1", 1, 290, 0), total("P1", 2, 580, 0)])
  (mended, again) = (part("P1", 3, 110, 0), total("P1", 4, 580, 0))
  if is_corrected {
    night.poll([part("P1", 0, 10, 0), corrected(mended, 3)])
  } else {
    night.poll([mended])
    night.decide(1, :approve)
  }

  expect night.known.shown().map(report => report.ballots) == [110]
  night.poll([if is_corrected { corrected(again, 3) } else { again }])
  expect night.known.shown().map(report => report.ballots) == [110]
  expect night.known.holds().map(hold => hold.suspicion) == [:jump]
}

test "each kind of report has its own allowed jump" (extra: Bool) {
  over: u32 = if extra { 1 } else { 0 }
  report = each(part("P1", 1, 100, over), part("M1", 1, 200, over), total("P1", 1, 300, over))
  expect night_after([report]).known.holds().size == over
}

// The total on the map has its columns swapped, and is hold 1.
fn swapped_total() -> Night {
  night = night_after([total("P1 P2", 5, 90, 10), part("P1", 4, 5, 45)])
  expect night.held() == [(1, :shown_below_parts)]
  night
}

test "a total on the map is held if its parts have more ballots, even with no more votes" {
  blanks = Report { ..part("M1", 4, 5, 5), ballots: 21 }
  expect night_after([total("P1 M1", 5, 10, 10), blanks]).held() == [(1, :shown_below_parts)]
}

test "a held part that's repeated with a later time in the same poll still holds the total" {
  var night = night_after([total("P1 P2", 5, 200, 10)])
  night.poll([part("P1", 4, 150, 0), part("P1", 6, 150, 0)])
  expect night.held() == [(1, :jump), (2, :shown_over_held_part)]

  night.decide(2, :approve)
  expect night.held() == [(1, :jump)]
}

test "a total takes a held one's place only by an approval, unless its figures are the same" {
  var night = swapped_total()
  night.poll([total("P1 P2", 6, 90, 10)])
  expect night.held() == [(1, :shown_below_parts)]
  night.poll([total("P1 P2", 7, 91, 10)])
  expect night.held() == [(1, :shown_below_parts), (2, :follows_doubted)]
  night.poll([total("P1 P2", 8, 91, 45)])
  expect night.held() == [(1, :shown_below_parts), (3, :follows_doubted)]

  night.decide(3, :approve)
  expect night.held().is_empty() and night.known.shown() == [total("P1 P2", 8, 91, 45)]
  expect night.decide(1, :approve) fails :no_such_hold
}

test "a held total that has left the map holds no later total of the same poll" {
  var night = swapped_total()
  later = total("P1 P2", 8, 100, 50)
  night.poll([part("P2", 6, 90, 0), total("P1 P2", 7, 95, 45), later])
  expect night.held().is_empty() and night.known.shown() == [later]
}

// The total at 5 is rejected, and the precincts come to 10/20.
fn rejected_total() -> Night {
  var night = night_after([part("P1", 1, 5, 10), part("P2", 1, 5, 10), total("P1 P2", 5, 400, 20)])
  night.decide(1, :reject)
  night
}

test "a rejection counts from its total's date, which repeats neither move nor revive" {
  var night = rejected_total()
  night.poll([total("P1 P2", 9, 400, 20)])
  night.poll([total("P1 P2", 4, 10, 20)])
  night.poll([total("P1 P2", each(5, 6), 11, 20)])
  expect night.held() == [(2, :follows_doubted)]

  night.poll([total("P1 P2", 7, 10, 20)])
  night.poll([total("P1 P2", 10, 400, 20)])
  night.poll([total("P1 P2", 11, 12, 20)])
  expect night.held().is_empty() and night.known.shown() == [total("P1 P2", 11, 12, 20)]
}

test "each rejection counts until a total is accepted that's no older than its own" {
  var night = rejected_total()
  night.poll([total("P1 P2", 9, 50, 20)])
  night.decide(2, :reject)
  night.poll([total("P1 P2", 6, 10, 20), total("P1 P2", 7, 11, 20), total("P1 P2", 10, 51, 20)])
  expect night.held() == [(3, :follows_doubted)]
  expect night.known.shown() == [total("P1 P2", 7, 11, 20)]
}

test "rejecting a total for a conflict holds the next one, unless it's a copy of the map's" {
  var night = night_after([total("P1", 5, 10, 10), total("P1", 5, 90, 10)])
  night.decide(1, :reject)
  night.poll([total("P1", 5, 10, 10), total("P1", 6, 91, 10)])
  expect night.held() == [(2, :follows_doubted)]

  night.poll([total("P1", 7, 10, 10), total("P1", 8, 11, 10)])
  expect night.held().is_empty() and night.known.shown() == [total("P1", 8, 11, 10)]
}

test "rejecting a later copy of the total on the map holds the totals between the two" {
  var night =
    night_after([total("P1 P2", 5, 200, 10), part("P1", 7, 150, 0), total("P1 P2", 9, 200, 10)])
  night.decide(2, :reject)
  night.poll([total("P1 P2", 6, 201, 10)])
  expect night.held() == [(1, :jump), (3, :follows_doubted)]
}

test "a limit that falls too far waits for an editor, and stays out if it's rejected" (
  decision: Decision,
) {
  var night = night_after([limit(0, 900), part("P1", 1, 30, 30), limit(2, 90)])
  expect night.held() == [(1, :limit_drop)] and night.known.uncounted_at_most() == 840

  night.decide(1, decision)
  night.poll([limit(3, 90)])
  expect night.held().is_empty()
  expect night.known.uncounted_at_most() == if decision is :approve { 30 } else { 840 }
}

test "a hold passes to the same figures with a later time, even if its grounds are gone" (
  decision: Decision,
) {
  var night = swapped_total()
  again = total("P1 P2", 6, 90, 10)
  night.poll([part("P1", 9, 5, 45), again])
  expect night.held() == [(1, :shown_below_parts)] and night.known.shown() == [again]

  night.decide(1, decision)
  night.poll([total("P1 P2", 7, 90, 10)])
  expect night.held().is_empty()
  expect night.known.shown()
    == [if decision is :approve { total("P1 P2", 7, 90, 10) } else { part("P1", 9, 5, 45) }]
}

test "approving a later copy that was held on arrival ends the hold on the map too" {
  var night = night_after([total("P1 P2", 5, 200, 10), part("P1", 4, 150, 0)])
  night.poll([total("P1 P2", 6, 200, 10)])
  expect night.held() == [(1, :jump), (2, :shown_over_held_part), (3, :doubted_part)]

  night.decide(3, :approve)
  expect night.held() == [(1, :jump)] and night.known.shown() == [total("P1 P2", 6, 200, 10)]
}

test "an approval settles the reports up to its total, for later totals too" {
  var night = swapped_total()
  night.decide(1, :approve)
  night.poll([total("P1 P2", 8, 91, 10), part("P2", 5, 150, 0)])
  expect night.held() == [(2, :jump)]
  night.poll([part("P1", 6, 5, 46)])
  expect night.held() == [(2, :jump), (3, :shown_below_parts)]
}

test "a total that's taken off the map stays off, and older ones are still stale" {
  var night = swapped_total()
  night.decide(1, :reject)
  night.poll([limit(0, 60), total("P1", 4, 6, 46), total("P1 P2", each(5, 9), 90, 10)])
  expect night.known.shown() == [part("P1", 4, 5, 45)] and night.held().is_empty()
  expect night.known.uncounted_at_most() == 10 and not night.known.is_outdated()

  mended = total("P1 P2", 5, 10, 50)
  night.poll([mended])
  expect night.held() == [(2, :follows_doubted)]
  night.decide(2, :approve)
  expect night.known.shown() == [mended] and night.held().is_empty()
}

test "a total that's taken off the map can be approved, until a newer one has been accepted" {
  var night = swapped_total()
  night.decide(1, :reject)
  var changed_mind = copy night
  changed_mind.decide(1, :approve)
  expect changed_mind.known.shown() == [total("P1 P2", 5, 90, 10)]
  expect changed_mind.held().is_empty()

  night.poll([total("P1 P2", 8, 50, 50)])
  night.decide(2, :approve)
  expect night.decide(1, :approve) fails :overtaken
  night.poll([total("P1 P2", 10, 51, 50)])
  night.poll([part("P1", 9, 5, 51)])
  night.decide(3, :reject)
  expect night.decide(1, :approve) fails :overtaken
}

test "the total on the map can be decided on while a newer one has to wait" (
  decision: Decision,
  is_newer_approved: Bool,
) {
  (sum, inside, outside) = (total("P1 P2", 5, 90, 10), part("P1", 4, 5, 45), part("P3", 9, 1, 1))
  newer = total("P1 P2 P3", 7, if is_newer_approved { 500 } else { 95 }, 50)
  var night = night_after([sum, outside, newer])
  if is_newer_approved { night.decide(1, :approve) }

  night.poll([inside])
  [(id, :shown_below_parts)] = night.held() else panic("the total on the map isn't held")
  night.decide(id, decision)
  night.poll([sum, newer])
  expect night.held().is_empty() and night.known.total.accepted == newer
  expect night.known.shown()
    == if decision is :approve { [sum, outside] } else { [outside, inside] }
}

test "a total that a decision puts back on the map is held at once" {
  var night = night_after([part("P1", 1, 10, 10), total("P1", 5, 10, 10), part("P1", 3, 200, 10)])
  night.decide(1, :approve)
  expect night.known.shown() == [total("P1", 5, 10, 10)]
  expect night.held() == [(2, :shown_below_parts)]
}

test "a total stays held after the precinct's conflicting report has been rejected" {
  sum = total("P1 P2", 5, 90, 10)
  var night = night_after([part("P1", 4, 9, 10), part("P1", 4, 90, 10), sum])
  night.decide(1, :reject)
  night.poll([sum])
  expect night.held() == [(2, :doubted_part)]
}

test "a jump that's older than the one that's held doesn't get in with its total" (
  is_rejected: Bool,
) {
  var night = night_after([part("P1", 9, 150, 10)])
  if is_rejected { night.decide(1, :reject) }
  night.poll([part("P1", 4, each(140, 150), 10), total("P1 P2", 5, 150, 10)])
  expect night.known.shown().is_empty() and night.held().last() is some((_, :doubted_part))
}

test "a total on the map is held even if the jump in it is mended in the same poll" {
  var night = night_after([total("P1 P2", 5, 200, 10)])
  night.poll([part("P1", 4, 150, 0), part("P1", 9, 15, 0)])
  expect night.held() == [(2, :shown_over_held_part)]
}

test "a jump that's corrected in the same poll leaves the total on the map outdated, not held" {
  var night = night_after([total("P1 P2", 5, 200, 10)])
  night.poll([part("P1", 4, 150, 0), corrected(part("P1", 9, 15, 0), 9)])
  expect night.held().is_empty() and night.known.is_outdated()
}

test "one more vote doesn't end the hold of a total with a jump in it" (is_on_map: Bool) {
  (sum, typo) = (total("P1 P2", 5, 200, 10), part("P1", 4, 150, 0))
  var night =
    night_after([total("P1 P2", 1, 1, 1)] + if is_on_map { [sum, typo] } else { [typo, sum] })
  before = night.known.shown()
  night.poll([part("P1", 9, 15, 0)])
  night.poll([total("P1 P2", each(7, 10), 201, 10)])
  expect night.known.shown() == before
  expect night.held().last() == (3, if is_on_map { :follows_doubted } else { :doubted_part })

  night.decide(3, :approve)
  night.poll([total("P1 P2", 11, 202, 10)])
  expect night.held().is_empty() and night.known.shown() == [total("P1 P2", 11, 202, 10)]
}

test "a total that's held for building on another stays held when that one is rejected" {
  next = total("P1 P2", 10, 201, 10)
  var night =
    night_after([total("P1 P2", 5, 200, 10), part("P1", 4, 150, 0), part("P1", 9, 15, 0), next])
  night.decide(2, :reject)
  night.poll([next])
  expect night.held() == [(3, :follows_doubted)]

  // The rejection stops counting here, but the precinct's typo is still suspect.
  night.poll([total("P1", 9, 15, 0), next])
  expect night.held() == [(3, :follows_doubted)]

  mended = total("P1 P2", 11, 66, 10)
  night.poll([mended])
  expect night.held().is_empty() and night.known.shown() == [mended]
}

test "a jump casts no doubt on totals from before it or after its mend, or once it's borne out" {
  (first, jump) = (total("P1 P2", 1, 1, 1), part("P1", 4, 150, 0))
  sum = total("P1 P2", each(3, 9), 20, 10)
  expect shown_after([first, jump, part("P1", 9, 15, 0), sum]) == [sum]

  var night = night_after([first, jump, part("P1", 9, 160, 0)])
  night.decide(2, :approve)
  night.poll([total("P1 P2", 5, 200, 10)])
  expect night.held().is_empty() and night.known.shown() == [total("P1 P2", 5, 200, 10)]
}

// A limit of 200 at 0 is rejected in favor of 100.
fn rejected_limit() -> Night {
  var night = night_after([limit(0, 100), limit(0, 200)])
  night.decide(1, :reject)
  night
}

test "a rejected limit that was ignored while it was lower is held once it's higher" {
  var night = rejected_limit()
  night.poll([limit(1, 300), limit(5, 200)])
  expect night.held().is_empty()
  night.poll([limit(3, 100), limit(5, 200), limit(6, 200)])
  expect night.held() == [(2, :rejected_limit)] and night.known.uncounted_at_most() == 100
}

test "approving a limit by any of its ids takes back all of its rejections" {
  var night = rejected_limit()
  night.poll([limit(1, 200)])
  night.decide(2, :reject)
  night.poll([limit(2, 200)])
  night.decide(each(1, 2, 3), :approve)
  expect night.held().is_empty() and night.known.limit.accepted == limit(2, 200)

  night.poll([limit(3, 150), limit(4, 200)])
  expect night.held().is_empty() and night.known.limit.accepted == limit(4, 200)
}

test "a stale correction gives no caution if the accepted report has it, or has its counts" {
  (newer, stale) = (part("P1", 9, 90, 10), corrected(part("P1", 5, 9, 10), 5))
  expect night_after([newer, stale]).known.is_outdated()
  expect not night_after([corrected(newer, each(5, 6)), stale]).known.is_outdated()
  expect not night_after([part("P1", 9, 9, 10), stale]).known.is_outdated()
  expect night_after([limit(9, 100), corrected(limit(5, 50), 5)]).known.is_outdated()
  expect not night_after([limit(9, 50), corrected(limit(5, 50), 5)]).known.is_outdated()
}

test "a stale correction's caution follows whichever report on the map has the precinct" {
  var night = night_after([part("P1", 9, 90, 10), corrected(part("P1", 5, 9, 10), 5)])
  night.poll([total("P1 P2", 10, 91, 10)])
  expect night.known.is_outdated()
  night.poll([corrected(total("P1 P2", 11, 92, 10), each(5, 6))])
  expect not night.known.is_outdated()
  night.poll([part("P1", 12, 91, 10), part("P2", 12, 5, 5)])
  expect night.known.shown().size == 2 and night.known.is_outdated()
}

test "a stale total's correction gives a caution on any total that lacks it, and on its parts" {
  var night = night_after([total("P1", 9, 90, 10), corrected(total("P1", 5, 9, 10), 5)])
  night.poll([total("P1 P2", 10, 91, 10)])
  expect night.known.is_outdated()
  night.poll([part("P1", 11, 90, 10), part("P2", 11, 5, 5)])
  expect night.known.is_outdated()
  night.poll([corrected(part("P1", 12, 90, 10), 5)])
  expect not night.known.is_outdated()
}

test "approving a report that lacks a stale correction ends its caution for good" {
  stale = corrected(part("P1", 5, 9, 10), 5)
  var night = night_after([part("P1", 9, 90, 10), stale, part("P2", 9, 150, 0)])
  night.decide(1, :approve)
  expect night.known.is_outdated()

  night.poll([each(part("P1", 10, 300, 10), total("P1 P2", 10, 900, 10))])
  night.decide(2, :approve)
  night.poll([stale])
  expect night.held().is_empty() and not night.known.is_outdated()
}

test "approving a report over an accepted correction overrules that, though it's sent again" (
  is_total: Bool,
) {
  (fixed, newer) = if is_total {
    (corrected(total("P1", 5, 9, 10), 5), total("P1", 9, 90, 10))
  } else {
    (corrected(part("P1", 5, 9, 10), 5), part("P1", 9, 90, 10))
  }

  var night = night_after([fixed, newer])
  night.decide(1, :approve)
  night.poll([fixed, newer])
  expect night.known.shown() == [newer] and not night.known.is_outdated()
}

test "an approval that came before a stale correction was heard of doesn't overrule it" {
  var night = night_after([part("P1", 9, 150, 10)])
  night.decide(1, :approve)
  night.poll([corrected(part("P1", 5, 15, 10), 5)])
  expect night.known.is_outdated()
}

test "a correction that an editor rejected gives no caution once it's stale" {
  wrong = corrected(part("P1", 5, 150, 10), 5)
  var night = night_after([wrong])
  night.decide(1, :reject)
  night.poll([part("P1", 9, 15, 10)])
  night.poll([wrong])
  expect night.held().is_empty() and not night.known.is_outdated()
}

// The precincts on the map are later than a total's correction at 5, and neither carries it.
fn undone_correction() -> Night {
  parts = [part("P1", 9, 40, 10), part("P2", 9, 10, 10)]
  night = night_after(parts + [corrected(total("P1 P2", 6, 55, 20), 5)])
  expect night.known.shown() == parts and night.known.is_outdated()
  night
}

test "a total's correction ends for good once it's known to be in the parts" {
  var night = undone_correction()
  night.poll([
    each(
      corrected(part("P1", 10, 41, 10), 5),
      corrected(part("P1", 10, 41, 10), 7),
      part("P1", 10, 45, 10),
      corrected(total("P1 P2", 10, 50, 20), 7),
    ),
  ])

  expect night.held().is_empty() and not night.known.is_outdated()
  night.poll([part("P2", 11, 12, 10), corrected(total("P1 P2", 6, 55, 20), 5)])
  expect night.known.shown().size == 2 and not night.known.is_outdated()
}

test "a total's correction isn't ended by an earlier one, by another part's, or by an old copy" {
  var night = undone_correction()
  night.poll([
    each(
      corrected(part("P1", 10, 41, 10), 4),
      corrected(part("P3", 10, 41, 10), each(5, 7)),
      total("P1 P2", 10, 50, 20),
    ),
  ])

  expect night.known.is_outdated()
}

test "a later correction doesn't end a total's while one of its parts is missing or older" {
  var night = night_after([part("P1", 9, 40, 10), corrected(total("P1 P2", 6, 55, 20), 5)])
  if each(true, false) { night.poll([part("P2", 4, 1, 1)]) }
  night.poll([corrected(part("P1", 10, 41, 10), 10)])
  expect night.known.total_corrections.standing.size == 1
  night.poll([part("P2", 5, 1, 1)])
  expect not night.known.is_outdated()
}

test "a total's correction ends even if what ends it is replaced in the same poll" {
  var twice = night_after([corrected(total("P1 P2", 6, 55, 20), 5)])
  twice.poll([corrected(part("P1", 5, 9, 9), 5), corrected(part("P1", 7, 8, 8), 7)])
  expect twice.known.total_corrections.standing.is_empty()

  var matched = night_after([])
  sum = corrected(total("P1", 6, 9, 9), 5)
  matched.poll([part("P1", 5, 9, 9), sum, part("P1", 7, 10, 10)])
  expect matched.known.shown() == [part("P1", 7, 10, 10)] and not matched.known.is_outdated()
}

test "approving a total that lacks a total's correction ends its caution for good" {
  var night = undone_correction()
  night.poll([total("P1 P2", 10, 50, 20)])
  night.decide(1, :approve)
  night.poll([corrected(total("P1 P2", 6, 55, 20), 5)])
  expect night.known.shown().size == 2 and not night.known.is_outdated()
}

test "rejecting a total forgets its correction, unless an accepted total has that too" (
  has_another: Bool,
) {
  var night = night_after([corrected(total("P1 P2", 6, 55, 20), 5), part("P3", 9, 1, 1)])
  if has_another { night.poll([corrected(total("P1 P2 P3", 7, 70, 30), 5)]) }
  night.poll([part("P1", 5, 9, 21)])
  night.decide(1, :reject)
  night.poll([corrected(total("P1 P2", 5, 55, 20), 5)])
  expect night.held().is_empty() and night.known.is_outdated() == has_another
}

test "a total has to keep the parts of the one on the map, even if a later one was rejected" {
  (shown, waiting) = (total("P1 M1", 5, 30, 30), total("P1 P2 M1", 6, 40, 40))
  var night = night_after([shown, part("P2", 9, 5, 5), waiting])
  night.poll([part("P2", 10, 150, 5), total("P1 P2 M1", 11, 40, 40)])
  night.decide(2, :reject)
  night.poll([part("P1", 12, 9, 9), corrected(total("P1", 13, 9, 9), 13)])
  expect night.held() == [(1, :jump), (3, :loses_part)] and night.known.shown().has(shown)
}

test "once a total that drops a batch is approved, the next may drop it too, though it had to wait" {
  shown = total("P1 M1", 5, 30, 30)
  var night = night_after([shown, part("P2", 9, 5, 5), total("P1 P2", 6, 40, 40)])
  night.decide(1, :approve)
  expect night.known.shown().has(shown)

  night.poll([total("P1 P2", 10, 41, 40)])
  expect night.held().is_empty() and night.known.shown() == [total("P1 P2", 10, 41, 40)]
}

test "a limit's correction and a total's don't stand for each other" {
  (sum, most) = (total("P1", 9, 90, 10), limit(9, 900))
  (stale, decided) = each(
    (corrected(limit(5, 950), 5), total("P1", 10, 900, 10)),
    (corrected(total("P1", 5, 9, 10), 5), limit(10, 200)),
  )

  var night = night_after([sum, most, stale, decided])
  night.decide(1, :approve)
  expect night.known.is_outdated()
}
