// Plays random nights against a model of the true count. The servers never lie, but any report that
// was once true may arrive at any later time, in any order, or never.
import ./county { Returns, View }
import ./election { MaxJump }
import ./reports { Report }
import ./samples { corrected, limit, minute, part, part_named, shows_doubted_part, total }
import ./standing { Standing }

type Place = Int where 0 <= it <= 2
type Votes = u32 where it <= 20

const names: List<Text> = ["P1", "P2", "M1"]
const max_ballots: u32 = 90

type Event =
  | count(Place, Votes, Votes)
  | correct(Place, Votes, Votes)
  | send_part(Place, age: u8)
  | send_total(age: u8)
  | poll

data TrueCount { ash: u32 = 0, birch: u32 = 0, changed_at: Int? = none, corrected_at: Int? = none }

// `history` has the true count of each place, for each minute.
data Night {
  history: List<[TrueCount; 3]> = [[TrueCount {}, TrueCount {}, TrueCount {}]],
  sent: List<Report> = [limit(0, max_ballots)],
  known: Returns = Returns.new(),
  totals_set_aside: Bool = false,
  max_jump: MaxJump = MaxJump { precinct: 90, mail_batch: 90, total: 90 },
}

fn Night.truth(self) -> [TrueCount; 3] { @history[@history.size - 1] }

fn Night.minute_aged(self, age: u8) -> Int { @history.size - 1 - Int(age) % @history.size }

fn Night.play(edit self, event: Event) {
  var next = @truth()
  now = @history.size
  match event {
    :count(place, ash, birch) => {
      next[place] = TrueCount {
        ..next[place],
        ash: next[place].ash + ash,
        birch: next[place].birch + birch,
        changed_at: now,
      }
    }
    :correct(place, ash, birch) => {
      next[place] = TrueCount { ash, birch, changed_at: now, corrected_at: now }
    }
    :send_part(place, age) => @send_part(place, @minute_aged(age))
    :send_total(age) => @send_total(@minute_aged(age))
    :poll => {
      var next_id = 1
      @known.receive(@sent, @max_jump, edit next_id)
      @sent.clear()
    }
  }

  if next.sum(count => count.ash + count.birch) <= max_ballots { @history.push(next) }
}

fn Night.send_part(edit self, place: Place, at: Int) {
  count = @history[at][place]
  changed_at = count.changed_at else return
  report = part(names[place], changed_at, count.ash, count.birch)
  @sent.push(if count.corrected_at is some(time) { corrected(report, time) } else { report })
}

fn Night.send_total(edit self, at: Int) {
  counts = @history[at]
  var included = ""
  for place, count in counts {
    if count.changed_at is not none { included.add(" {names[place]}") }
  }

  (ash, birch) = (counts.sum(count => count.ash), counts.sum(count => count.birch))
  report = total(included, at, u32(ash), u32(birch))
  corrected_at = counts.filter_map(count => count.corrected_at).max()
  @sent.push(if corrected_at is some(time) { corrected(report, time) } else { report })
}

fn Night.standing(self) -> Standing {
  choices: List<Text> = ["ash", "birch"]
  Standing.of(choices, [View { known: @known, totals_set_aside: @totals_set_aside }])
}

fn Night.true_votes(self) -> (Int, Int) {
  (@truth().sum(count => count.ash), @truth().sum(count => count.birch))
}

test "with no corrections, the map only grows, never passes the truth, and makes no wrong call" (
  events: List<Event>,
) {
  var night = Night { totals_set_aside: each(false, true) }, called: Size? = none
  for event in events {
    if event is :correct(_, _, _) { continue }
    before = night.standing()
    night.play(event)

    after = night.standing()
    (ash, birch) = night.true_votes()
    expect before.votes[0] <= after.votes[0] <= ash and before.votes[1] <= after.votes[1] <= birch
    expect (after.uncounted_at_most is none) == (night.known.accepted_for(:limit) is none)
    if after.uncounted_at_most is some(most) { expect after.ballots + most >= ash + birch }
    if called is none and after.is_unbeatable() { called = after.lead()?.leader }
    if called is some(leader) {
      expect if leader == 0 { ash > birch } else { birch > ash }
    }
  }
}

test "honest servers need no editor, and the map ends at the truth" (
  events: List<Event>,
  ends_with_parts: Bool,
) {
  var night = Night {}
  for event in events {
    night.play(event)
    expect night.known.holds().is_empty()
    for name in names {
      expect night.known.shown().count(report => report.covers(part_named(name))) <= 1
    }
  }

  if ends_with_parts {
    for place in 0..3 { night.play(:send_part(place, age: 0)) }
  }

  night.play(:send_total(age: 0))
  night.play(:poll)
  votes = night.standing().votes
  expect (votes[0], votes[1]) == night.true_votes()
  expect night.known.holds().is_empty() and not night.known.is_outdated()
  expect night.known.uncounted_at_most() == max_ballots - votes.sum()
}

test "with honest servers and totals set aside, the parts end at the truth, with no caution" (
  events: List<Event>,
) {
  var night = Night { totals_set_aside: true }
  for event in events { night.play(event) }
  for place in 0..3 { night.play(:send_part(place, age: 0)) }
  night.play(:send_total(age: 0))
  night.play(:poll)

  standing = night.standing()
  expect (standing.votes[0], standing.votes[1]) == night.true_votes()
  expect standing.uncounted_at_most == max_ballots - standing.ballots
  expect not View { known: night.known, totals_set_aside: true }.is_outdated()
}

test "with honest servers, a total on the map is held only along with a precinct or batch" (
  events: List<Event>,
) {
  var night = Night { max_jump: MaxJump { precinct: 15, mail_batch: 15, total: 90 } }
  var has_held_part = false
  for event in events {
    night.play(event)
    holds = night.known.holds()
    if holds.any(hold => hold.report.scope is :part(_)) { has_held_part = true }
    expect has_held_part or not holds.any(hold => night.known.shown().has(hold.report))
  }
}

// When the place was last corrected, by its accepted report or by the latest total.
fn Night.known_corrections(self, place: Place) -> List<Moment> {
  var times = List<Moment>()
  if @known.accepted_for(:part(part_named(names[place])))?.correction is some(own) {
    times.push(own.at)
  }

  // A total that's just the sum of the reports on the map has nothing to add to them.
  sum = @known.accepted_for(:total(Set())) else return times
  inside = @known.shown().filter(report => report.scope is :part(own) and sum.covers(own))
  if sum.correction is some(latest) and not sum.is_sum_of(inside) {
    if @history.any(counts => counts[place].corrected_at.map(at => minute(at)) == latest.at) {
      times.push(latest.at)
    }
  }

  times
}

test "figures from before a known correction are never on the map without a caution" (
  events: List<Event>,
) {
  var night = Night {}
  for event in events {
    night.play(event)
    for place in 0..3 {
      for shown in night.known.shown() {
        if not shown.covers(part_named(names[place])) { continue }
        expect night.known.is_outdated()
          or night.known_corrections(place).all(time => time <= shown.as_of)
      }
    }
  }
}

test "with honest servers, stale reports give no other caution, and no total follows a doubted one" (
  events: List<Event>,
) {
  // Totals may be held as jumps here. The twin is told of no stale report.
  var night = Night { max_jump: MaxJump { precinct: 90, mail_batch: 90, total: 15 } }
  var twin = copy night
  for event in events {
    twin.sent.retain(report => {
      not (twin.known.accepted_for(report.scope) is some(newer) and newer.as_of > report.as_of)
    })

    night.play(event)
    twin.play(event)

    // The next test covers the caution that a total's correction gives on its parts.
    shown = night.known.shown()
    if not shows_doubted_part(night.known, shown) and not shows_doubted_part(twin.known, shown) {
      expect night.known.is_outdated() == twin.known.is_outdated()
    }

    expect night.known.holds().all(hold => hold.suspicion is not :follows_doubted)
  }
}

test "with honest servers, a total's correction only stands while its precinct's report lacks it" (
  events: List<Event>,
) {
  var night = Night {}
  for event in events {
    night.play(event)
    for place in 0..3 {
      // A report that's missing, older or corrected again can't show that the correction is in it.
      at = night.known.accepted_for(:part(part_named(names[place])))?.correction?.at else continue
      expect not night.known.total_corrections.standing.has(at)
    }
  }
}

test "with honest servers, a precinct that's corrected twice can give a needless caution" {
  var night = Night { totals_set_aside: true }
  events: List<Event> = [:count(0, 5, 5), :correct(1, 3, 3), :send_total(age: 0), :correct(1, 2, 2)]
  for event in events + [:send_part(0, age: 0), :send_part(1, age: 0), :poll] { night.play(event) }
  expect (night.standing().votes[0], night.standing().votes[1]) == night.true_votes()
  expect View { known: night.known, totals_set_aside: true }.is_outdated()
}
