// Plays random nights on which the servers may send anything, and an editor decides and switches at
// random. Each night has a twin that's never switched, from which a plain model works out the map.
import ../desk { CatchUp, Gain, Switch }
import ../election { MaxJump }
import ../reports { Report }
import ../samples { limit, part, total }
import ../slot { Decision }
import ./night { Night, mayor, votes_in }

// With so few values, times often tie, totals often match their parts, and limits are often broken.
type Place = Int where 0 <= it <= 2
type Age = Int where 0 <= it <= 3
type Votes = u32 where it <= 3

const names: List<Text> = ["P1", "P2", "M1"]
const max_jump = MaxJump { precinct: 4, mail_batch: 4, total: 4 }

// The report is `age` behind the clock, and its correction is `corrected` behind the report.
data Sent { place: Place, age: Age, ash: Votes, birch: Votes, corrected: Age? }

type Step =
  | send_part(Sent)
  | send_total(Sent)
  | send_limit(Votes)
  | decide(pick: u8, Decision)
  | switch(Switch, allow_fall: Bool)
  | catch_up(allow_fall: Bool)

data Twins {
  night: Night = Night.new(max_jump),
  twin: Night = Night.new(max_jump),
  is_set_aside: Bool = false,
}

fn Twins.play(edit self, step: Step) {
  @twin.tick()
  now = @twin.now()
  event = match step {
    :send_part(sent) => {
      @twin.send(part(names[sent.place], now - sent.age, sent.ash, sent.birch), sent.corrected)
    }
    :send_total(sent) => {
      included = names[..sent.place + 1].join(" ")
      @twin.send(total(included, now - sent.age, sent.ash, sent.birch), sent.corrected)
    }
    :send_limit(level) => @twin.send(limit(now, 3 * level + 1))
    :decide(pick, decision) => @twin.decide_on_waiting(pick, decision)
    :switch(switch, allow_fall) => return @switch(switch, allow_fall)
    :catch_up(allow_fall) => return @catch_up(allow_fall)
  }

  @night.follow(event)
}

fn Twins.switch(edit self, switch: Switch, allow_fall: Bool) {
  (before, after) = (@shown(@is_set_aside), @shown(switch is :set_aside))
  is_allowed = not hides_newer(before, after) and (allow_fall or not come_to_more(before, after))
  @night.desk.switch_totals([mayor], switch, allow_fall) catch _ {
    expect not is_allowed
    return
  }

  expect is_allowed
  @is_set_aside = switch is :set_aside
}

fn Twins.catch_up(edit self, allow_fall: Bool) {
  (before, after) = (@shown(@is_set_aside), @shown(not @is_set_aside))
  ballots = votes_in(after).sum() - votes_in(before).sum()
  expected = if ballots <= 0 {
    CatchUp {}
  } else if hides_newer(before, after) {
    CatchUp { skipped: [(mayor, :newer_report)] }
  } else if @twin.hold_on_map() is not none {
    CatchUp { skipped: [(mayor, :held_total)] }
  } else if @is_outdated(not @is_set_aside) {
    CatchUp { skipped: [(mayor, :outdated)] }
  } else if come_to_more(before, after) and not allow_fall {
    CatchUp { skipped: [(mayor, :fall)] }
  } else {
    switch: Switch = if @is_set_aside { :restore } else { :set_aside }
    CatchUp { switched: [Gain { race: mayor, switch, ballots }] }
  }

  expect @night.desk.catch_up(@night.election, allow_fall) == expected
  if not expected.switched.is_empty() { @is_set_aside = not @is_set_aside }
}

fn hides_newer(before: [Report], after: [Report]) -> Bool {
  after.any(sum => sum.scope is :total(_) and inside(sum, before).any(own => own.as_of > sum.as_of))
}

fn Twins.shown(self, is_set_aside: Bool) -> List<Report> {
  if not is_set_aside { return @twin.known.reports_on_map() }
  names.filter_map(name => @twin.accepted(name))
}

fn inside(sum: Report, reports: [Report]) -> List<Report> {
  reports.filter(report => report.scope is :part(own) and sum.covers(own))
}

fn come_to_more(reports: [Report], others: [Report]) -> Bool {
  any index in 0..2 { votes_in(reports)[index] > votes_in(others)[index] }
}

// The ballots of the latest accepted total, and of the parts outside it.
fn Twins.ballots_with_latest_total(self, parts: [Report]) -> Int {
  sum = @twin.latest_total() else return 0
  outside = parts.filter(report => not inside(sum, parts).has(report))
  votes_in([sum] + outside).sum()
}

fn Twins.is_outdated(self, is_set_aside: Bool) -> Bool {
  if not is_set_aside { return @twin.written().cautions.has(:outdated_figures) }
  parts = @shown(true)
  @totals_contradict(parts) or @lacks_stale(parts) or @twin.has_part_of_corrected_total(parts)
}

// lasting_effects.tests checks which corrections are remembered and overruled.
fn Twins.lacks_stale(self, parts: [Report]) -> Bool {
  @twin.known.stale_corrections.latest.any((subject, stale) => {
    :part(own) = subject else return false
    not stale.is_overruled and parts.any(report => {
      report.is_for(own) and not (report.correction is some(its) and its.at >= stale.at)
    })
  })
}

// Whether the totals show that the parts are out of date.
fn Twins.totals_contradict(self, parts: [Report]) -> Bool {
  held = @twin.known.holds().map(hold => hold.report).filter(report => report.scope is :total(_))
  latest = @twin.latest_total()
  for sum in held + [latest].filter_map(each => each) {
    correction = sum.correction else continue
    is_carried =
      inside(sum, parts).any(own => own.correction is some(its) and its.at == correction.at)
    if not is_carried and inside(sum, parts).any(own => own.as_of < correction.at) { return true }
  }

  sum = latest else return false
  not held.has(sum)
    and come_to_more(inside(sum, parts).filter(own => own.as_of <= sum.as_of), [sum])
}

test "a switch changes nothing out of sight, and the map is as if there had been none once restored" (
  steps: List<Step>,
) {
  var twins = Twins {}
  for step in steps {
    twins.play(step)
    expect twins.night.desk.returns_in(mayor) == twins.twin.known
    expect twins.night.desk.holds() == twins.twin.desk.holds()
    expect twins.night.desk.servers == twins.twin.desk.servers

    written = twins.night.written()
    expect written.counties[0].totals_set_aside == twins.is_set_aside
    if not twins.is_set_aside { expect written == twins.twin.written() }

    if_switched = votes_in(twins.shown(not twins.is_set_aside)).sum()
    expect written.ballots_waiting == max(if_switched - written.figures.value.ballots, 0)
  }
}

test "while totals are set aside, the figures, the limit and the cautions are the model's" (
  steps: List<Step>,
) {
  var twins = Twins {}
  twins.switch(:set_aside, false)
  for step in steps {
    if step is :switch(_, _) | :catch_up(_) { continue }
    twins.play(step)

    written = twins.night.written()
    (figures, parts) = (written.figures.value, twins.shown(true))
    expect figures.votes.values() == votes_in(parts) and figures.ballots == votes_in(parts).sum()

    most = twins.twin.known.accepted_for(:limit)?.ballots
    highest = max(figures.ballots, twins.ballots_with_latest_total(parts))
    left = if most is some(ballots) and highest <= ballots {
      some(ballots - figures.ballots)
    } else {
      none
    }

    expect figures.uncounted_at_most == left

    is_held = twins.twin.known.holds().any(hold => hold.report.scope is not :total(_))
    expect written.cautions.has(:held_report) == is_held
    expect written.cautions.has(:outdated_figures) == twins.is_outdated(true)
    expect written.unbeatable
      == (written.cautions.is_empty() and left is some(ballots) and figures.margin > ballots)
  }
}

test "while totals are set aside, only a part's own correction or an approval lowers a count" (
  steps: List<Step>,
) {
  var twins = Twins {}
  twins.switch(:set_aside, false)
  for step in steps {
    if step is :switch(_, _) | :catch_up(_) { continue }
    before = twins.night.written().figures.value.votes
    twins.play(step)

    after = twins.night.written().figures.value.votes
    if before.any((choice, count) => after[choice] < count) {
      expect step is :decide(_, :approve)
        or (step is :send_part(sent) and sent.corrected is not none)
    }
  }
}

test "after any step, a catch-up adds to the map just the ballots that it reports" (
  steps: List<Step>,
  allow_fall: Bool,
) {
  var twins = Twins {}
  for step in steps {
    twins.play(step)
    var caught_up = copy twins.night
    done = caught_up.desk.catch_up(caught_up.election, allow_fall)

    (before, after) = (twins.night.written().figures.value, caught_up.written().figures.value)
    expect after.ballots == before.ballots + done.switched.sum(gain => gain.ballots)
    expect done.switched.all(gain => gain.ballots > 0)
    expect allow_fall or before.votes.all((choice, count) => after.votes[choice] >= count)
    expect caught_up.desk.catch_up(caught_up.election, allow_fall)
      == CatchUp { skipped: done.skipped }
  }
}

test "after any step, a catch-up leaves no outdated figures, and moves no held total" (
  steps: List<Step>,
  allow_fall: Bool,
) {
  var twins = Twins {}
  for step in steps {
    twins.play(step)
    var caught_up = copy twins.night
    if caught_up.desk.catch_up(caught_up.election, allow_fall).switched.is_empty() { continue }
    expect not caught_up.written().cautions.has(:outdated_figures)

    shown = twins.night.desk.view_of(mayor).shown() + caught_up.desk.view_of(mayor).shown()
    expect not caught_up.desk.holds()
      .any(((_, hold)) => hold.report.scope is :total(_) and shown.has(hold.report))
  }
}
