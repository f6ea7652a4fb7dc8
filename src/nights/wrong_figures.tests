// Plays random nights on which the servers may send any figures in any order, and an editor decides
// at random. After each step, the total on the map is checked against NOTES.md.
import ../election { MaxJump }
import ../reports { Report }
import ../samples { corrected, limit, minute, part, total }
import ../slot { Decision }
import ./night { Event, Night }

// With so few values, times often tie, figures often repeat, and many reports are jumps.
type Place = Int where 0 <= it <= 2
type Minute = Int where 0 <= it <= 5
type Level = Int where 0 <= it <= 3

const names: List<Text> = ["P1", "P2", "M1"]
const votes_per_level = 400
const max_jump = MaxJump { precinct: 1000, mail_batch: 2000, total: 3000 }

data Figures { at: Minute, ash: Level, birch: Level, corrected_at: Minute? }

type Step =
  | send_part(Place, Figures)
  | send_total(last: Place, Figures)
  | repeat_total(Minute)  // the one on the map, under another time
  | decide(pick: u8, Decision)

fn Figures.fill(self, report: Report) -> Report {
  if @corrected_at is some(time) and time <= @at { corrected(report, time) } else { report }
}

fn votes(level: Level) -> u32 { u32(level * votes_per_level) }

fn Night.play(edit self, step: Step) -> Event {
  match step {
    :send_part(place, sent) => {
      @send(sent.fill(part(names[place], sent.at, votes(sent.ash), votes(sent.birch))))
    }
    :send_total(last, sent) => {
      included = names[..last + 1].join(" ")
      @send(sent.fill(total(included, sent.at, votes(sent.ash), votes(sent.birch))))
    }
    :repeat_total(at) => {
      sum = @total_on_map() else return :nothing
      if sum.is_corrected_after(minute(at)) { return :nothing }
      @send(Report { ..sum, as_of: minute(at) })
    }
    :decide(pick, decision) => @decide_on_waiting_or_rejected(pick, decision)
  }
}

// Whether a report that has just arrived is a part's, isn't stale, and wasn't accepted.
fn Night.is_suspect(self, report: Report) -> Bool {
  if report.scope is not :part(_) { return false }
  accepted = @known.accepted_for(report.scope) else return true
  accepted.as_of <= report.as_of and accepted != report
}

// Whether a report of this date can be grounds for holding the total.
fn Night.bears_on(self, sum: Report, date: Moment) -> Bool {
  date <= sum.as_of and not @approved.any(settled => {
    settled.scope is :total(_) and date <= settled.as_of <= sum.as_of
  })
}

fn Night.has_grounds_against(self, sum: Report) -> Bool {
  for hold in @known.holds() {
    if hold.report.scope is :part(own) and sum.covers(own) {
      if @bears_on(sum, hold.since) or @bears_on(sum, hold.report.as_of) { return true }
    }
  }

  var ash = 0, birch = 0
  for own in sum.parts() {
    report = @known.accepted_for(:part(own)) else continue
    if sum.correction is some(correction) and report.as_of < correction.at { continue }
    if not @bears_on(sum, report.as_of) { continue }
    ash += report.votes_for("ash")
    birch += report.votes_for("birch")
  }

  ash > sum.votes_for("ash") or birch > sum.votes_for("birch")
}

// Whether a report that's no longer held, or never had a hold of its own, could be in the total.
fn Night.has_suspect_in(self, sum: Report, suspects: [Report]) -> Bool {
  suspects.any(
    report => report.parts().any(own => sum.covers(own)) and @bears_on(sum, report.as_of)
  )
}

test "in any order, a total on the map is held just when there are or were grounds against it" (
  steps: List<Step>,
) {
  var night = Night.new(max_jump), newest_on_map = minute(0)
  var suspects = List<Report>(), taken_off = List<Report>()
  night.poll([limit(0, 1600)])
  for step in steps {
    before = night.hold_on_map()
    var approved: Report? = none
    match night.play(step) {
      :arrived(report) => if night.is_suspect(report) { suspects.push(report) }
      :decided(hold, decision) => {
        if decision is :approve {
          approved = hold.report
          taken_off.retain(earlier => not earlier.says_same_as(hold.report))
        } else {
          taken_off.push(hold.report)
        }

        if before?.id == hold.id { expect night.total_on_map() == approved }
      }
      :nothing => {}
    }

    sum = night.total_on_map() else continue
    own = night.hold_on_map()
    if before is some(hold) and hold.report.says_same_as(sum) and approved != sum {
      expect own?.id == hold.id
    } else if night.has_grounds_against(sum) {
      expect own is not none
    } else {
      expect own is none or night.has_suspect_in(sum, suspects)
    }

    expect not (night.written().unbeatable and own is not none)

    // What the editor took off the map stays off, and makes no room for an older total.
    expect not taken_off.any(rejected => rejected.says_same_as(sum))
    expect sum.as_of >= newest_on_map
    newest_on_map = sum.as_of
  }
}
