// Plays random nights on which the servers may send any figures in any order, and an editor decides
// at random. After each step, the total on the map is checked against NOTES.md.
import ./county { Returns }
import ./desk { Desk, Race }
import ./map_data
import ./reports { Report }
import ./samples { corrected, deliver, limit, minute, part, row, spring_election, total }
import ./slot { Decision, Hold }

// With so few values, times often tie, figures often repeat, and many reports are jumps.
type Place = Int where 0 <= it <= 2
type Minute = Int where 0 <= it <= 5
type Level = Int where 0 <= it <= 3

const names: List<Text> = ["P1", "P2", "M1"]
const votes_per_level = 400
const mayor = Race { contest: "mayor", county: "alder" }

data Figures { at: Minute, ash: Level, birch: Level, corrected_at: Minute? }

type Step =
  | send_part(Place, Figures)
  | send_total(last: Place, Figures)
  | repeat_total(Minute)  // the one on the map, under another time
  | decide(pick: u8, Decision)

data Newsroom {
  desk: Desk = Desk.new("2027-spring"),
  ids: List<Int> = [],  // every hold that the editor has seen
  approved: List<Report> = [],
  taken_off: List<Report> = [],  // totals that were rejected
  suspects: List<Report> = [],   // precincts and batches that weren't stale, and weren't accepted
  newest_shown: Moment = minute(0),
}

fn Figures.fill(self, report: Report) -> Report {
  if @corrected_at is some(time) and time <= @at { corrected(report, time) } else { report }
}

fn votes(level: Level) -> u32 { u32(level * votes_per_level) }

fn Newsroom.known(self) -> Returns { @desk.returns_in(mayor) }

fn Newsroom.shown_total(self) -> Report? {
  @known().shown().filter(report => report.scope is :total(_)).first()
}

fn Newsroom.own_hold(self) -> Hold? {
  sum = try @shown_total()
  @known().holds().filter(hold => hold.report == sum).first()
}

fn Newsroom.send(edit self, report: Report) {
  deliver(edit @desk, :county, [row(report)])
  if report.scope is not :part(_) { return }
  if @known().accepted_for(report.scope) is some(accepted) {
    if accepted.as_of > report.as_of or accepted == report { return }
  }

  @suspects.push(report)
}

// Returns the id that was decided on, if any.
fn Newsroom.play(edit self, step: Step) -> Int? {
  match step {
    :send_part(place, sent) => {
      @send(sent.fill(part(names[place], sent.at, votes(sent.ash), votes(sent.birch))))
    }
    :send_total(last, sent) => {
      included = names[..last + 1].join(" ")
      @send(sent.fill(total(included, sent.at, votes(sent.ash), votes(sent.birch))))
    }
    :repeat_total(at) => if @shown_total() is some(sum) and not sum.is_corrected_after(minute(at)) {
      @send(Report { ..sum, as_of: minute(at) })
    }
    :decide(pick, decision) => if not @ids.is_empty() {
      return @decide(@ids[@ids.size - 1 - Int(pick) % @ids.size], decision)
    }
  }

  none
}

fn Newsroom.decide(edit self, id: Int, decision: Decision) -> Int? {
  report = copy (try @known().find_hold(id)).report
  is_on_map = @own_hold()?.id == id
  @desk.decide(id, decision) catch _ {
    expect not is_on_map
    return none
  }

  if decision is :approve and report.scope is :total(_) {
    @approved.push(report)
    @taken_off.retain(earlier => not earlier.says_same_as(report))
  }

  if is_on_map {
    expect @shown_total() == if decision is :approve { some(report) } else { none }
  }

  if decision is :reject and report.scope is :total(_) { @taken_off.push(report) }

  id
}

// Whether a report of this date can raise a doubt about the total.
fn Newsroom.bears_on(self, sum: Report, date: Moment) -> Bool {
  date <= sum.as_of and not @approved.any(settled => date <= settled.as_of <= sum.as_of)
}

fn Newsroom.has_grounds_against(self, sum: Report) -> Bool {
  known = @known()
  for hold in known.holds() {
    if hold.report.scope is :part(own) and sum.covers(own) {
      if @bears_on(sum, hold.since) or @bears_on(sum, hold.report.as_of) { return true }
    }
  }

  var ash = 0, birch = 0
  for own in sum.parts() {
    report = known.accepted_for(:part(own)) else continue
    if sum.correction is some(correction) and report.as_of < correction.at { continue }
    if not @bears_on(sum, report.as_of) { continue }
    ash += report.votes_for("ash")
    birch += report.votes_for("birch")
  }

  ash > sum.votes_for("ash") or birch > sum.votes_for("birch")
}

// Whether a report that's no longer held, or never had a hold of its own, could be in the total.
fn Newsroom.has_suspect_in(self, sum: Report) -> Bool {
  @suspects.any(
    report => report.parts().any(own => sum.covers(own)) and @bears_on(sum, report.as_of)
  )
}

test "in any order, a total on the map is held just when there are or were grounds against it" (
  steps: List<Step>,
) {
  var newsroom = Newsroom {}
  newsroom.send(limit(0, 1600))
  for step in steps {
    before = newsroom.own_hold()
    decided = newsroom.play(step)
    for hold in newsroom.known().holds() { newsroom.ids.push_unique(hold.id) }

    sum = newsroom.shown_total() else continue
    own = newsroom.own_hold()
    is_approved = decided is not none and newsroom.approved.last() == sum
    if before is some(hold) and hold.report.says_same_as(sum) and not is_approved {
      expect own?.id == hold.id
    } else if newsroom.has_grounds_against(sum) {
      expect own is not none
    } else {
      expect own is none or newsroom.has_suspect_in(sum)
    }

    is_marked = map_data.build(newsroom.desk, spring_election(), minute(61)).contests[0].unbeatable
    expect not (is_marked and own is not none)

    // What the editor took off the map stays off, and makes no room for an older total.
    expect not newsroom.taken_off.any(rejected => rejected.says_same_as(sum))
    expect sum.as_of >= newsroom.newest_shown
    newsroom.newest_shown = sum.as_of
  }
}
