// Plays random nights against a model of the true count. The servers never lie, but any report that
// was once true may arrive at any later time, in any order, or never.
import ../election { MaxJump }
import ../reports { Report }
import ../samples { corrected, limit, minute, part, part_named, total }
import ../standing { Standing }
import ./night { Night }

type Place = Int where 0 <= it <= 2
type Votes = u32 where it <= 20

const names: List<Text> = ["P1", "P2", "M1"]
const max_ballots: u32 = 90
const no_jumps = MaxJump { precinct: max_ballots, mail_batch: max_ballots, total: max_ballots }

type Step =
  | count(Place, Votes, Votes)
  | correct(Place, Votes, Votes)
  | send_part(Place, age: u8)
  | send_total(age: u8)
  | poll

data TrueCount { ash: u32 = 0, birch: u32 = 0, changed_at: Int? = none, corrected_at: Int? = none }

// The election office and its honest servers.
data Office {
  history: List<[TrueCount; 3]> = [[TrueCount {}, TrueCount {}, TrueCount {}]],  // for each minute
  unpolled: List<Report> = [limit(0, max_ballots)],
}

fn Office.truth(self) -> [TrueCount; 3] { @history[@history.size - 1] }

fn Office.minute_aged(self, age: u8) -> Int { @history.size - 1 - Int(age) % @history.size }

fn Office.play(edit self, edit night: Night, step: Step) {
  var next = @truth()
  now = @history.size
  match step {
    :count(place, ash, birch) => {
      next[place] = TrueCount {
        ..next[place],
        ash: next[place].ash + ash,
        birch: next[place].birch + birch,
        changed_at: now,
      }
    }
    :correct(place, ash, birch) => {
      next[place] = TrueCount { ash, birch, changed_at: now, corrected_at: now }
    }
    :send_part(place, age) => @send_part(place, @minute_aged(age))
    :send_total(age) => @send_total(@minute_aged(age))
    :poll => {
      night.poll(@unpolled)
      @unpolled.clear()
    }
  }

  if next.sum(count => count.ash + count.birch) <= max_ballots { @history.push(next) }
}

fn Office.send_part(edit self, place: Place, at: Int) {
  count = @history[at][place]
  changed_at = count.changed_at else return
  report = part(names[place], changed_at, count.ash, count.birch)
  @unpolled.push(if count.corrected_at is some(time) { corrected(report, time) } else { report })
}

fn Office.send_total(edit self, at: Int) {
  counts = @history[at]
  var included = ""
  for place, count in counts {
    if count.changed_at is not none { included.add(" {names[place]}") }
  }

  (ash, birch) = (counts.sum(count => count.ash), counts.sum(count => count.birch))
  report = total(included, at, u32(ash), u32(birch))
  corrected_at = counts.filter_map(count => count.corrected_at).max()
  @unpolled.push(if corrected_at is some(time) { corrected(report, time) } else { report })
}

fn Night.standing(self, totals_set_aside: Bool = false) -> Standing {
  choices: List<Text> = ["ash", "birch"]
  Standing.of(choices, [@view(totals_set_aside)])
}

fn Office.true_votes(self) -> (Int, Int) {
  (@truth().sum(count => count.ash), @truth().sum(count => count.birch))
}

test "with no corrections, the map only grows, never passes the truth, and makes no wrong call" (
  steps: List<Step>,
) {
  totals_set_aside = each(false, true)
  var office = Office {}, night = Night.new(no_jumps), called: Size? = none
  for step in steps {
    if step is :correct(_, _, _) { continue }
    before = night.standing(totals_set_aside)
    office.play(edit night, step)

    after = night.standing(totals_set_aside)
    (ash, birch) = office.true_votes()
    expect before.votes[0] <= after.votes[0] <= ash and before.votes[1] <= after.votes[1] <= birch
    expect (after.uncounted_at_most is none) == (night.known.accepted_for(:limit) is none)
    if after.uncounted_at_most is some(most) { expect after.ballots + most >= ash + birch }
    if called is none and after.is_unbeatable() { called = after.lead()?.leader }
    if called is some(leader) {
      expect if leader == 0 { ash > birch } else { birch > ash }
    }
  }
}

test "honest servers need no editor, and the map ends at the truth" (
  steps: List<Step>,
  ends_with_parts: Bool,
) {
  var office = Office {}, night = Night.new(no_jumps)
  for step in steps {
    office.play(edit night, step)
    expect night.known.holds().is_empty()
    for name in names {
      expect night.known.reports_on_map().count(report => report.covers(part_named(name))) <= 1
    }
  }

  if ends_with_parts {
    for place in 0..3 { office.play(edit night, :send_part(place, age: 0)) }
  }

  office.play(edit night, :send_total(age: 0))
  office.play(edit night, :poll)
  votes = night.standing().votes
  expect (votes[0], votes[1]) == office.true_votes()
  expect night.known.holds().is_empty() and not night.known.is_outdated()
  expect night.known.uncounted_at_most() == max_ballots - votes.sum()
}

test "with honest servers and totals set aside, the parts end at the truth, with no caution" (
  steps: List<Step>,
) {
  var office = Office {}, night = Night.new(no_jumps)
  for step in steps { office.play(edit night, step) }
  for place in 0..3 { office.play(edit night, :send_part(place, age: 0)) }
  office.play(edit night, :send_total(age: 0))
  office.play(edit night, :poll)

  standing = night.standing(totals_set_aside: true)
  expect (standing.votes[0], standing.votes[1]) == office.true_votes()
  expect standing.uncounted_at_most == max_ballots - standing.ballots
  expect not night.view(totals_set_aside: true).is_outdated()
}

test "with honest servers, a total on the map is held only along with a precinct or batch" (
  steps: List<Step>,
) {
  var office = Office {}, night = Night.new(MaxJump { ..no_jumps, precinct: 15, mail_batch: 15 })
  var has_held_part = false
  for step in steps {
    office.play(edit night, step)
    holds = night.known.holds()
    if holds.any(hold => hold.report.scope is :part(_)) { has_held_part = true }
    expect has_held_part or not holds.any(hold => night.known.reports_on_map().has(hold.report))
  }
}

// When the place was last corrected, by its accepted report or by the latest total.
fn Office.known_corrections(self, night: Night, place: Place) -> List<Moment> {
  var times = List<Moment>()
  if night.accepted(names[place])?.correction is some(own) { times.push(own.at) }

  // A total that's just the sum of the reports on the map has nothing to add to them.
  sum = night.latest_total() else return times
  inside =
    night.known.reports_on_map().filter(report => report.scope is :part(own) and sum.covers(own))
  if sum.correction is some(latest) and not sum.is_sum_of(inside) {
    if @history.any(counts => counts[place].corrected_at.map(at => minute(at)) == latest.at) {
      times.push(latest.at)
    }
  }

  times
}

test "figures from before a known correction are never on the map without a caution" (
  steps: List<Step>,
) {
  var office = Office {}, night = Night.new(no_jumps)
  for step in steps {
    office.play(edit night, step)
    for place in 0..3 {
      for on_map in night.known.reports_on_map() {
        if not on_map.covers(part_named(names[place])) { continue }
        expect night.known.is_outdated()
          or office.known_corrections(night, place).all(time => time <= on_map.as_of)
      }
    }
  }
}

test "with honest servers, stale reports give no other caution, and no total follows a doubted one" (
  steps: List<Step>,
) {
  // Totals may be held as jumps here. The twin is told of no stale report.
  var office = Office {}, night = Night.new(MaxJump { ..no_jumps, total: 15 })
  var twin_office = copy office, twin = copy night
  for step in steps {
    twin_office.unpolled.retain(report => {
      not (twin.known.accepted_for(report.scope) is some(newer) and newer.as_of > report.as_of)
    })

    office.play(edit night, step)
    twin_office.play(edit twin, step)

    // The next test covers the caution that a total's correction gives on its parts.
    on_map = night.known.reports_on_map()
    if not night.has_part_of_corrected_total(on_map)
        and not twin.has_part_of_corrected_total(on_map) {
      expect night.known.is_outdated() == twin.known.is_outdated()
    }

    expect night.known.holds().all(hold => hold.suspicion is not :follows_doubted)
  }
}

test "with honest servers, a total's correction only stands while its precinct's report lacks it" (
  steps: List<Step>,
) {
  var office = Office {}, night = Night.new(no_jumps)
  for step in steps {
    office.play(edit night, step)
    for place in 0..3 {
      // A report that's missing, older or corrected again can't show that the correction is in it.
      at = night.accepted(names[place])?.correction?.at else continue
      expect not night.known.total_corrections.standing.has(at)
    }
  }
}

test "with honest servers, a precinct that's corrected twice can give a needless caution" {
  var office = Office {}, night = Night.new(no_jumps)
  steps: List<Step> = [:count(0, 5, 5), :correct(1, 3, 3), :send_total(age: 0), :correct(1, 2, 2)]
  for step in steps + [:send_part(0, age: 0), :send_part(1, age: 0), :poll] {
    office.play(edit night, step)
  }

  votes = night.standing(totals_set_aside: true).votes
  expect (votes[0], votes[1]) == office.true_votes()
  expect night.view(totals_set_aside: true).is_outdated()
}
