// Plays random nights on which the servers may send anything, a total may include any of the parts,
// and an editor decides at random. Each test checks that no correction is undone in silence.
import ../election { MaxJump }
import ../reports { Report }
import ../samples { limit, part, total }
import ../slot { Decision }
import ./night { Event, Night, votes_in }

// With so few values, times often tie, figures often repeat, and totals often match their parts.
type Place = Int where 0 <= it <= 2
type Places = Int where 1 <= it <= 7  // a bit for each place
type Age = Int where 0 <= it <= 3
type Votes = u32 where it <= 2

const names: List<Text> = ["P1", "P2", "M1"]
const max_jump = MaxJump { precinct: 3, mail_batch: 3, total: 3 }

// The report is `age` behind the clock, and its correction is `corrected` behind the report.
data Sent { age: Age, ash: Votes, birch: Votes, corrected: Age? }

type Step =
  | send_part(Place, Sent)
  | send_total(Places, Sent)
  | send_sum(Places, age: Age, corrected: Age?)  // a total of the accepted parts
  | resend(pick: u8, later: Age)
  | decide(pick: u8, Decision)

fn included(places: Places) -> List<Text> {
  [0, 1, 2].filter(place => ((places >> place) & 1) == 1).map(place => names[place])
}

fn Night.play(edit self, step: Step) -> Event {
  @tick()
  match step {
    :send_part(place, sent) => {
      @send(part(names[place], @now() - sent.age, sent.ash, sent.birch), sent.corrected)
    }
    :send_total(places, sent) => {
      sum = total(included(places).join(" "), @now() - sent.age, sent.ash, sent.birch)
      @send(sum, sent.corrected)
    }
    :send_sum(places, age, correction_age) => {
      votes = votes_in(included(places).filter_map(name => @accepted(name)))
      sum = total(included(places).join(" "), @now() - age, u32(votes[0]), u32(votes[1]))
      @send(sum, correction_age)
    }
    :resend(pick, later) => @resend(pick, later)
    :decide(pick, decision) => @decide_on_waiting(pick, decision)
  }
}

fn carries(report: Report, at: Moment) -> Bool { report.correction is some(own) and own.at >= at }

// A total's correction, with the first total that brought it.
data Remembered { at: Moment, first: Report, has_ended: Bool = false }

fn remember(edit corrections: List<Remembered>, sum: Report) {
  at = sum.correction?.at else return
  if not corrections.any(each => each.at == at) { corrections.push(Remembered { at, first: sum }) }
}

// The four ways in which the servers can end a correction's caution.
fn Night.ends(self, correction: Remembered) -> Bool {
  (at, first) = (correction.at, correction.first)
  parts = @parts_inside(first)
  if parts.any(own => own.correction?.at == at) or @adds_up_to(first) { return true }
  if parts.count(own => own.as_of >= at) == first.parts().size {
    if parts.any(own => own.is_corrected_after(at)) { return true }
  }

  latest = @latest_total() else return false
  first.parts().all(own => latest.covers(own)) and carries(latest, at) and @adds_up_to(latest)
}

test "a total's correction gives a caution on its precincts, until it's known to be in them" (
  steps: List<Step>,
) {
  var night = Night.new(max_jump), corrections = List<Remembered>(), newest: Moment? = none
  var ended = Set<Moment>()
  for step in steps {
    match night.play(step) {
      :arrived(sum) if sum.scope is :total(_) => {
        is_stale = newest is some(date) and sum.as_of < date
        if is_stale and not night.has_rejected(sum) { remember(edit corrections, sum) }
      }
      :decided(hold, :reject) => {
        corrections.retain(each => each.has_ended or not each.first.says_same_as(hold.report))
      }
      :decided(hold, :approve) if hold.report.scope is :total(_) => for edit each in corrections {
        sum = hold.report
        if each.at <= sum.as_of and not carries(sum, each.at) { each.has_ended = true }
      }
      else => {}
    }

    // Overruling a stale total's correction ends it even if it was forgotten. lasting_effects.tests
    // checks which of those are overruled.
    if night.known.stale_corrections.latest.get(:total) is some(stale) and stale.is_overruled {
      ended.add(stale.at)
    }

    if night.latest_total() is some(latest) { newest = latest.as_of }
    for accepted in [night.total_on_map(), night.latest_total()] {
      if accepted is some(sum) { remember(edit corrections, sum) }
    }

    for edit each in corrections {
      each.has_ended = each.has_ended or ended.has(each.at) or night.ends(each)
    }

    standing = corrections.filter(each => not each.has_ended)
    expect night.known.total_corrections.standing == Map.of(standing, each => (each.at, each.first))
    for view in [night.view(false), night.view(true)] {
      is_undone = view.shown().any(report => {
        report.scope is :part(own) and standing.any(each => each.first.covers(own))
      })

      expect view.is_outdated() or not is_undone
    }
  }
}

test "no poll takes a part off the map or out of the latest total, unless an editor let it go" (
  steps: List<Step>,
) {
  var night = Night.new(max_jump)
  for step in steps {
    (before, last) = (night.known.reports_on_map(), night.latest_total())
    if night.play(step) is not :arrived(_) { continue }
    if last is some(sum) {
      expect night.latest_total() is some(latest) and sum.parts().all(own => latest.covers(own))
    }

    // An approved total may have had to wait, so it's a later one that drops the part.
    approved = night.approved.filter(report => report.scope is :total(_))
    for earlier in before {
      for own in earlier.parts() {
        expect night.known.reports_on_map().any(report => report.covers(own))
          or approved.any(sum => sum.as_of >= earlier.as_of and not sum.covers(own))
      }
    }
  }
}

test "the repairs for old desks change nothing on a desk of today's" (steps: List<Step>) {
  var night = Night.new(max_jump)
  for step in steps {
    _ = night.play(step)
    var repaired = copy night.desk
    repaired.repair_if_old()
    expect repaired == night.desk
  }
}

type LimitStep = send(Age, max_ballots: Votes, corrected: Age?) | decide(pick: u8, Decision)

// Sends the limit, or else a precinct with as many ballots.
fn Night.play_as(edit self, step: LimitStep, is_limit: Bool) -> Event {
  @tick()
  match step {
    :send(age, ballots, correction_age) => {
      at = @now() - age
      @send(if is_limit { limit(at, ballots) } else { part("P1", at, ballots, 0) }, correction_age)
    }
    :decide(pick, decision) => @decide_on_waiting(pick, decision)
  }
}

// A limit may fall with no new correction, and a higher one is held again after its rejection.
fn Night.has_rule_of_its_own(self, sent: Report) -> Bool {
  current = @known.accepted_for(:limit) else return false
  if @has_rejected(sent) { return sent.ballots > current.ballots }

  is_old_copy = current.correction is some(last) and not carries(sent, last.at)
  is_fall = sent.as_of > current.as_of and sent.ballots < current.ballots
  is_fall and not is_old_copy and not sent.is_corrected_after(current.as_of)
}

test "a limit's corrections are treated like a precinct's" (steps: List<LimitStep>) {
  var night = Night.new(max_jump), twin = Night.new(max_jump)
  for step in steps {
    var next = copy night
    if next.play_as(step, is_limit: true) is :arrived(sent) and night.has_rule_of_its_own(sent) {
      continue
    }

    night = next
    _ = twin.play_as(step, is_limit: false)
    expect night.held() == twin.held()
    expect night.known.limit.accepted?.ballots == twin.known.reports_on_map().first()?.ballots
    for totals_set_aside in [false, true] {
      expect night.view(totals_set_aside).is_outdated() == twin.known.is_outdated()
    }
  }
}
