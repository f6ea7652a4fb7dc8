// Plays random nights on which the servers may send anything and an editor decides at random. Each
// test keeps its own list of the rejections or the stale corrections, to check that their effect
// ends neither too soon nor too late.
import ../election { MaxJump }
import ../reports { Report }
import ../samples { limit, part, total }
import ../slot { Decision, Hold }
import ./night { Event, Night }

// With so few values, times often tie, figures often repeat, and totals often match their parts.
type Place = Int where 0 <= it <= 1
type Age = Int where 0 <= it <= 3
type Votes = u32 where it <= 3

const names: List<Text> = ["P1", "P2"]
const max_jump = MaxJump { precinct: 2, mail_batch: 2, total: 3 }

// The report is `age` behind the clock, and its correction is `corrected` behind the report.
data Sent { is_total: Bool, place: Place, age: Age, ash: Votes, birch: Votes, corrected: Age? }

type Step = send(Sent) | resend(pick: u8, Age) | decide(pick: u8, Decision)

fn Night.play(edit self, step: Step) -> Event {
  @tick()
  match step {
    :send(sent) => @send(@report(sent), sent.corrected)
    :resend(pick, later) => @resend(pick, later)
    :decide(pick, decision) => @decide_on_waiting_or_rejected(pick, decision)
  }
}

fn Night.report(self, sent: Sent) -> Report {
  at = @now() - sent.age
  if sent.is_total {
    total(names[..sent.place + 1].join(" "), at, sent.ash, sent.birch)
  } else {
    part(names[sent.place], at, sent.ash, sent.birch)
  }
}

// Whether a total has to be held, given the dates of the rejections that count.
fn Night.must_hold(self, sum: Report, rejections: [Moment]) -> Bool {
  if @adds_up_to(sum) { return false }
  if @total_on_map() is some(on_map) {
    if on_map.says_same_as(sum) { return false }
    if on_map.as_of <= sum.as_of and @known.holds().any(hold => hold.report == on_map) {
      return true
    }
  }

  rejections.any(date => date <= sum.as_of)
}

// The first hold that the last step brought.
fn Night.new_hold(self, since: Night) -> Hold? {
  @known.holds().filter(hold => since.known.find_hold(hold.id) is none).min_by(hold => hold.id)
}

test "a total that follows a doubted one needs an editor, and no other is held for that" (
  steps: List<Step>,
) {
  var night = Night.new(max_jump), rejections = List<Moment>()
  for step in steps {
    before = copy night
    match night.play(step) {
      :arrived(sum) if sum.scope is :total(_) => {
        must_hold = before.must_hold(sum, rejections)
        if night.latest_total() != before.latest_total() {
          expect not must_hold
          rejections.retain(date => date > sum.as_of)
        } else if night.new_hold(since: before) is some(hold) {
          expect (hold.suspicion.explanation == "it follows a doubted total") == must_hold
        }
      }
      :decided(hold, :approve) if hold.report.scope is :total(_) => {
        rejections.retain(date => date > hold.report.as_of)
      }
      :decided(hold, :reject) if hold.report.scope is :total(_) => {
        // The rejection takes back any earlier copy too.
        for each in [some(hold.report), before.total_on_map(), before.latest_total()] {
          if each is some(sum) and sum.says_same_as(hold.report) { rejections.push(sum.as_of) }
        }
      }
      else => {}
    }
  }
}

type MaxBallots = u32 where it <= 5
type LimitStep = send(Age, MaxBallots) | decide(pick: u8, Decision)

test "a higher limit is never ignored, unless an editor has rejected it at that date or later" (
  steps: List<LimitStep>,
) {
  var night = Night.new(max_jump), rejected = List<Report>()
  for step in steps {
    before = copy night.known
    night.tick()
    event = match step {
      :send(age, ballots) => night.send(limit(night.now() - age, ballots))
      :decide(pick, decision) => night.decide_on_waiting_or_rejected(pick, decision)
    }

    match event {
      :decided(hold, :reject) => rejected.push(hold.report)
      :decided(hold, :approve) => rejected.retain(each => each.ballots != hold.report.ballots)
      :arrived(sent) => {
        current = before.limit.accepted else continue
        dates = rejected.filter(each => each.ballots == sent.ballots).map(each => each.as_of)
        is_news = sent.ballots > current.ballots and dates.all(date => date < sent.as_of)
        holds = night.known.holds()
        if dates.is_empty() {
          if sent.as_of > current.as_of and sent.ballots >= current.ballots {
            expect night.known.limit.accepted == sent
          }

          continue
        }

        expect night.known.limit.accepted == current
        if not is_news {
          expect holds == before.holds()
        } else if sent.as_of > current.as_of {
          expect holds.any(hold => hold.report.as_of >= sent.as_of)
        }
      }
      :nothing => {}
    }
  }
}

// Whether a report has the stale one's precinct in it, or both are totals, and lacks its
// correction.
fn lacks_correction_of(report: Report, stale: Report) -> Bool {
  is_related = if stale.scope is :part(own) {
    report.covers(own)
  } else {
    report.scope is :total(_)
  }

  is_related and stale.correction is some(correction) and not report.carries(correction.at)
}

fn Night.is_lost_correction(self, report: Report) -> Bool {
  newer = @known.accepted_for(report.scope) else return false
  report.as_of < newer.as_of
    and lacks_correction_of(newer, report)
    and ["ash", "birch"].any(choice => newer.votes_for(choice) != report.votes_for(choice))
}

// Whether both are for one precinct or are totals, and the first has the other's correction.
fn stands_for(report: Report, other: Report) -> Bool {
  (report.scope == other.scope or (report.scope is :total(_) and other.scope is :total(_)))
    and not lacks_correction_of(report, other)
}

fn overrules(approved: Report, stale: Report) -> Bool {
  lacks_correction_of(approved, stale) and not stale.is_corrected_after(approved.as_of)
}

test "a stale correction changes nothing but the caution, which lasts while the map lacks it" (
  steps: List<Step>,
) {
  // The twin isn't told of the stale corrections.
  var night = Night.new(max_jump), twin = Night.new(max_jump)
  var stale = List<Report>(), overruled = List<Report>()
  for step in steps {
    before = copy night
    match night.play(step) {
      :arrived(report) => if not before.is_lost_correction(report) {
        twin.poll([report])
      } else if not night.has_rejected(report) {
        stale.push(report)
      }
      :decided(hold, decision) => {
        twin.decide(hold.id, decision)
        if decision is :approve {
          if before.known.accepted_for(hold.report.scope) is some(replaced) {
            if overrules(hold.report, replaced) { overruled.push(replaced) }
          }

          overruled += stale.filter(each => overrules(hold.report, each))
        }
      }
      :nothing => {}
    }

    on_map = night.known.reports_on_map()
    expect on_map == twin.known.reports_on_map() and night.known.holds() == twin.known.holds()
    standing = stale.filter(each => not overruled.any(later => stands_for(later, each)))
    is_hidden = standing.any(each => on_map.any(report => lacks_correction_of(report, each)))
    if is_hidden or night.has_part_of_corrected_total(on_map) {
      expect night.known.is_outdated()
    } else if not twin.has_part_of_corrected_total(on_map) {
      // The twin may have had a total's correction from a later total, and so have it for longer.
      expect night.known.is_outdated() == twin.known.is_outdated()
    }
  }
}
