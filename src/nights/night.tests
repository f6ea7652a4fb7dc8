// The one way in which tests play a night without running the program: reports for the mayor's race
// in Alder go to a desk, and an editor decides on the holds. The other files in this folder play
// random nights on it. Each has its own steps and its own model, and chooses:
// - its jumps, and how fast its clock runs; and
// - whether its editor only decides on holds that are waiting, or may go back on a rejection too.
import ../county { Returns, View }
import ../desk { Answer, Desk, Race, Validators }
import ../election { Election, MaxJump }
import ../feed { Entry, Feed }
import ../map_data { ContestResult }
import ../reports { Report }
import ../review { Suspicion }
import ../samples { corrected, minute, part_named, spring_election }
import ../slot { Decision, Hold }

pub const mayor = Race { contest: "mayor", county: "alder" }

pub data Night {
  election: Election,
  desk: Desk,
  known: Returns = Returns.new(),  // what the desk has for the mayor's race
  sent: List<Report> = [],
  approved: List<Report> = [],
  rejected: List<Hold> = [],  // those that the editor hasn't approved since
  steps: Int = 0,
  steps_per_minute: Int,
}

// What a random step came to.
pub type Event = arrived(Report) | decided(Hold, Decision) | nothing

// With several steps to a minute, the reports' times often tie.
pub fn Night.new(max_jump: MaxJump, steps_per_minute: Int = 3) -> Night {
  var election = spring_election()
  election.counties[mayor.county].max_jump = max_jump
  Night { election, desk: Desk.new(election.id), steps_per_minute }
}

// Gives each report in a poll of its own, with jumps of 100, 200 and 300.
pub fn night_after(reports: [Report]) -> Night {
  var night = Night.new(MaxJump { precinct: 100, mail_batch: 200, total: 300 })
  for report in reports { night.poll([report]) }
  night
}

pub fn Night.poll(edit self, reports: [Report]) {
  entries = reports.map(report => Entry { contest: mayor.contest, county: mayor.county, report })
  validators = Validators { fingerprint: [0; 32], etag: "1", last_modified: none }
  answer = Answer.changed(Feed { entries, refusals: [] }, validators)
  @desk.receive([(:county, answer)], @election, minute(60))
  @known = @desk.returns_in(mayor)
  @sent.extend(reports)
}

pub fn Night.decide(edit self, id: Int, decision: Decision) {
  found = @known.find_hold(id)
  @desk.decide(id, decision)
  @known = @desk.returns_in(mayor)

  hold = found else panic("the desk has just decided on it")
  @rejected.retain(earlier => earlier.id != id)
  match decision {
    :approve => @approved.push(hold.report)
    :reject => @rejected.push(hold)
  }
}

// The clock of a random night, in minutes. It starts late enough for reports to be behind it.
pub fn Night.now(self) -> Int { 6 + @steps / @steps_per_minute }

pub fn Night.tick(edit self) { @steps += 1 }

// Sends the report in a poll of its own, with a correction this many minutes before it, if any.
pub fn Night.send(edit self, report: Report, correction_age: Int? = none) -> Event {
  at = (report.as_of - minute(0)).seconds() / 60
  sent = if correction_age is some(age) { corrected(report, at - age) } else { report }
  @poll([sent])
  :arrived(sent)
}

// Sends an earlier report again, dated this many minutes later.
pub fn Night.resend(edit self, pick: u8, later: Int) -> Event {
  earlier = pick_recent(@sent, pick) else return :nothing
  @send(Report { ..earlier, as_of: earlier.as_of + 1m * later })
}

pub fn Night.decide_on_waiting(edit self, pick: u8, decision: Decision) -> Event {
  holds = @known.holds()
  if holds.is_empty() { return :nothing }
  @decide_on(holds[Int(pick) % holds.size], decision)
}

pub fn Night.decide_on_waiting_or_rejected(edit self, pick: u8, decision: Decision) -> Event {
  holds = @known.holds() + @rejected.filter_map(hold => @known.find_hold(hold.id))
  hold = pick_recent(holds.sorted_by(each => each.id), pick) else return :nothing
  @decide_on(hold, decision)
}

fn Night.decide_on(edit self, hold: Hold, decision: Decision) -> Event {
  @decide(hold.id, decision) catch :overtaken {
    // An editor can always decide on the total that's on the map.
    expect @hold_on_map()?.id != hold.id
    return :nothing
  }

  :decided(hold, decision)
}

// Takes the step that a twin of this night has taken.
pub fn Night.follow(edit self, event: Event) {
  match event {
    :arrived(report) => @poll([report])
    :decided(hold, decision) => @decide(hold.id, decision)
    :nothing => {}
  }
}

// Generated numbers are often small, so this counts back from the last item.
fn pick_recent<T: Copy>(items: [T], pick: u8) -> T? {
  if items.is_empty() { none } else { items[items.size - 1 - Int(pick) % items.size] }
}

pub fn Night.held(self) -> List<(Int, Suspicion)> {
  @known.holds().map(hold => (hold.id, hold.suspicion))
}

pub fn Night.view(self, totals_set_aside: Bool) -> View { View { known: @known, totals_set_aside } }

// The mayor's race as map.json would have it.
pub fn Night.written(self) -> ContestResult {
  map_data.build(@desk, @election, minute(61)).contests[0]
}

// The rest is for the tests' models, so it's worked out apart from the code that they check.

pub fn Night.total_on_map(self) -> Report? {
  @known.reports_on_map().filter(report => report.scope is :total(_)).first()
}

pub fn Night.hold_on_map(self) -> Hold? {
  sum = try @total_on_map()
  @known.holds().filter(hold => hold.report == sum).first()
}

pub fn Night.latest_total(self) -> Report? { @known.accepted_for(:total(Set())) }

pub fn Night.accepted(self, name: Str) -> Report? { @known.accepted_for(:part(part_named(name))) }

pub fn Night.has_rejected(self, figures: Report) -> Bool {
  @rejected.any(hold => hold.report.says_same_as(figures))
}

pub fn Night.parts_inside(self, sum: Report) -> List<Report> {
  sum.parts().filter_map(own => @known.accepted_for(:part(own)))
}

pub fn Night.adds_up_to(self, sum: Report) -> Bool {
  parts = @parts_inside(sum)
  parts.size == sum.parts().size and votes_in(parts) == votes_in([sum])
}

// Whether one of these reports is for a part of a total whose correction still stands.
// corrections.tests checks which of those do.
pub fn Night.has_part_of_corrected_total(self, reports: [Report]) -> Bool {
  @known.total_corrections.standing.any((_, first) => {
    reports.any(report => report.scope is :part(own) and first.covers(own))
  })
}

// Ash's votes, and then Birch's.
pub fn votes_in(reports: [Report]) -> List<Int> {
  ["ash", "birch"].map(choice => reports.sum(report => report.votes_for(choice)))
}
