// Plays random nights on which the servers may send anything, and an editor decides and switches at
// random. Each night has a twin that's never switched, from which a plain model works out the map.
import ./desk { CatchUp, Desk, Gain, Race, Switch }
import ./election { Election, MaxJump }
import ./map_data { ContestResult }
import ./reports { Report }
import ./samples {
  corrected, deliver, limit, minute, part, part_named, row, shows_doubted_part, spring_election,
  total,
}
import ./slot { Decision }

// With so few values, times often tie, totals often match their parts, and limits are often broken.
type Place = Int where 0 <= it <= 2
type Age = Int where 0 <= it <= 3
type Votes = u32 where it <= 3

const names: List<Text> = ["P1", "P2", "M1"]
const mayor = Race { contest: "mayor", county: "alder" }

// The report is `age` behind the clock, and its correction is `corrected` behind the report.
data Sent { place: Place, age: Age, ash: Votes, birch: Votes, corrected: Age? }

type Step =
  | send_part(Sent)
  | send_total(Sent)
  | send_limit(Votes)
  | decide(pick: u8, Decision)
  | switch(Switch, allow_fall: Bool)
  | catch_up(allow_fall: Bool)

data Night {
  setup: Election = small_election(),
  desk: Desk = Desk.new("2027-spring"),
  twin: Desk = Desk.new("2027-spring"),
  is_set_aside: Bool = false,
  steps: Int = 0,
}

fn small_election() -> Election {
  var setup = spring_election()
  setup.counties["alder"].max_jump = MaxJump { precinct: 4, mail_batch: 4, total: 4 }
  setup
}

fn Night.now(self) -> Int { 6 + min(@steps / 3, 50) }

fn Night.play(edit self, step: Step) {
  @steps += 1
  match step {
    :send_part(sent) => {
      @poll(part(names[sent.place], @now() - sent.age, sent.ash, sent.birch), sent.corrected)
    }
    :send_total(sent) => {
      included = names[..sent.place + 1].join(" ")
      @poll(total(included, @now() - sent.age, sent.ash, sent.birch), sent.corrected)
    }
    :send_limit(level) => @poll(limit(@now(), 3 * level + 1), none)
    :decide(pick, decision) => {
      holds = @twin.holds()
      if holds.is_empty() { return }
      id = holds[Int(pick) % holds.size].1.id
      @twin.decide(id, decision) catch :overtaken { return }
      @desk.decide(id, decision)
    }
    :switch(switch, allow_fall) => @switch(switch, allow_fall)
    :catch_up(allow_fall) => @catch_up(allow_fall)
  }
}

fn Night.poll(edit self, report: Report, correction_age: Age?) {
  at = (report.as_of - minute(0)).seconds() / 60
  sent = if correction_age is some(age) { corrected(report, at - age) } else { report }
  deliver(edit @desk, :county, [row(sent)], @setup)
  deliver(edit @twin, :county, [row(sent)], @setup)
}

fn Night.switch(edit self, switch: Switch, allow_fall: Bool) {
  (before, after) = (@shown(@is_set_aside), @shown(switch is :set_aside))
  is_allowed = not hides_newer(before, after) and (allow_fall or not come_to_more(before, after))
  @desk.switch_totals([mayor], switch, allow_fall) catch _ {
    expect not is_allowed
    return
  }

  expect is_allowed
  @is_set_aside = switch is :set_aside
}

fn Night.catch_up(edit self, allow_fall: Bool) {
  (before, after) = (@shown(@is_set_aside), @shown(not @is_set_aside))
  ballots = votes(after).sum() - votes(before).sum()
  expected = if ballots <= 0 {
    CatchUp {}
  } else if hides_newer(before, after) {
    CatchUp { skipped: [(mayor, :newer_report)] }
  } else if @twin.holds().any(((_, hold)) => @shown(false).has(hold.report)) {
    CatchUp { skipped: [(mayor, :held_total)] }
  } else if @is_outdated(not @is_set_aside) {
    CatchUp { skipped: [(mayor, :outdated)] }
  } else if come_to_more(before, after) and not allow_fall {
    CatchUp { skipped: [(mayor, :fall)] }
  } else {
    switch: Switch = if @is_set_aside { :restore } else { :set_aside }
    CatchUp { switched: [Gain { race: mayor, switch, ballots }] }
  }

  expect @desk.catch_up(@setup, allow_fall) == expected
  if not expected.switched.is_empty() { @is_set_aside = not @is_set_aside }
}

fn hides_newer(before: [Report], after: [Report]) -> Bool {
  after.any(sum => sum.scope is :total(_) and inside(sum, before).any(own => own.as_of > sum.as_of))
}

fn Night.shown(self, is_set_aside: Bool) -> List<Report> {
  if not is_set_aside { return @twin.returns_in(mayor).shown() }
  names.filter_map(name => @twin.accepted_for(mayor, :part(part_named(name))))
}

fn Night.written(self, state: Desk) -> ContestResult {
  map_data.build(state, @setup, minute(61)).contests[0]
}

fn inside(sum: Report, reports: [Report]) -> List<Report> {
  reports.filter(report => report.scope is :part(own) and sum.covers(own))
}

fn votes(reports: [Report]) -> List<Int> {
  ["ash", "birch"].map(choice => reports.sum(report => report.votes_for(choice)))
}

fn come_to_more(reports: [Report], others: [Report]) -> Bool {
  any index in 0..2 { votes(reports)[index] > votes(others)[index] }
}

// The ballots of the latest accepted total, and of the parts outside it.
fn Night.ballots_with_latest_total(self, parts: [Report]) -> Int {
  sum = @twin.accepted_for(mayor, :total(Set())) else return 0
  outside = parts.filter(report => not inside(sum, parts).has(report))
  votes([sum] + outside).sum()
}

fn Night.is_outdated(self, is_set_aside: Bool) -> Bool {
  if not is_set_aside { return @written(@twin).cautions.has(:outdated_figures) }
  parts = @shown(true)
  @totals_contradict(parts)
    or @lacks_stale(parts)
    or shows_doubted_part(@twin.returns_in(mayor), parts)
}

// Whether the totals show that the parts are out of date.
fn Night.totals_contradict(self, parts: [Report]) -> Bool {
  held = @twin.holds().map(((_, hold)) => hold.report).filter(report => report.scope is :total(_))
  latest = @twin.accepted_for(mayor, :total(Set()))
  for sum in held + [latest].filter_map(each => each) {
    correction = sum.correction else continue
    is_carried =
      inside(sum, parts).any(own => own.correction is some(its) and its.at == correction.at)
    if not is_carried and inside(sum, parts).any(own => own.as_of < correction.at) { return true }
  }

  sum = latest else return false
  not held.has(sum)
    and come_to_more(inside(sum, parts).filter(own => own.as_of <= sum.as_of), [sum])
}

test "a switch changes nothing out of sight, and the map is as if there had been none once restored" (
  steps: List<Step>,
) {
  var night = Night {}
  for step in steps {
    night.play(step)
    expect night.desk.returns_in(mayor) == night.twin.returns_in(mayor)
    expect night.desk.holds() == night.twin.holds() and night.desk.servers == night.twin.servers

    written = night.written(night.desk)
    expect written.counties[0].totals_set_aside == night.is_set_aside
    if not night.is_set_aside { expect written == night.written(night.twin) }

    if_switched = votes(night.shown(not night.is_set_aside)).sum()
    expect written.ballots_waiting == max(if_switched - written.figures.value.ballots, 0)
  }
}

test "while totals are set aside, the figures, the limit and the cautions are the model's" (
  steps: List<Step>,
) {
  var night = Night {}
  night.switch(:set_aside, false)
  for step in steps {
    if step is :switch(_, _) | :catch_up(_) { continue }
    night.play(step)

    written = night.written(night.desk)
    (figures, parts) = (written.figures.value, night.shown(true))
    expect figures.votes.values() == votes(parts) and figures.ballots == votes(parts).sum()

    most = night.twin.accepted_for(mayor, :limit)?.ballots
    highest = max(figures.ballots, night.ballots_with_latest_total(parts))
    left = if most is some(ballots) and highest <= ballots {
      some(ballots - figures.ballots)
    } else {
      none
    }

    expect figures.uncounted_at_most == left

    is_held = night.twin.holds().any(((_, hold)) => hold.report.scope is not :total(_))
    expect written.cautions.has(:held_report) == is_held
    expect written.cautions.has(:outdated_figures) == night.is_outdated(true)
    expect written.unbeatable
      == (written.cautions.is_empty() and left is some(ballots) and figures.margin > ballots)
  }
}

test "while totals are set aside, only a part's own correction or an approval lowers a count" (
  steps: List<Step>,
) {
  var night = Night {}
  night.switch(:set_aside, false)
  for step in steps {
    if step is :switch(_, _) | :catch_up(_) { continue }
    before = night.written(night.desk).figures.value.votes
    night.play(step)

    after = night.written(night.desk).figures.value.votes
    if before.any((choice, count) => after[choice] < count) {
      expect step is :decide(_, :approve)
        or (step is :send_part(sent) and sent.corrected is not none)
    }
  }
}

test "after any step, a catch-up adds to the map just the ballots that it reports" (
  steps: List<Step>,
  allow_fall: Bool,
) {
  var night = Night {}
  for step in steps {
    night.play(step)
    var state = copy night.desk
    done = state.catch_up(night.setup, allow_fall)

    (before, after) = (night.written(night.desk).figures.value, night.written(state).figures.value)
    expect after.ballots == before.ballots + done.switched.sum(gain => gain.ballots)
    expect done.switched.all(gain => gain.ballots > 0)
    expect allow_fall or before.votes.all((choice, count) => after.votes[choice] >= count)
    expect state.catch_up(night.setup, allow_fall) == CatchUp { skipped: done.skipped }
  }
}

test "after any step, a catch-up leaves no outdated figures, and moves no held total" (
  steps: List<Step>,
  allow_fall: Bool,
) {
  var night = Night {}
  for step in steps {
    night.play(step)
    var state = copy night.desk
    if state.catch_up(night.setup, allow_fall).switched.is_empty() { continue }
    expect not night.written(state).cautions.has(:outdated_figures)

    shown = night.desk.view_of(mayor).shown() + state.view_of(mayor).shown()
    expect not state.holds()
      .any(((_, hold)) => hold.report.scope is :total(_) and shown.has(hold.report))
  }
}

// doubts.tests checks which corrections are remembered and overruled.
fn Night.lacks_stale(self, parts: [Report]) -> Bool {
  @twin.returns_in(mayor).stale_corrections.latest.any((subject, stale) => {
    own = subject else return false
    not stale.is_overruled and parts.any(report => {
      report.is_for(own) and not (report.correction is some(its) and its.at >= stale.at)
    })
  })
}
