// Everything that's kept from one run to the next.
part old_desks/desk

import bytes { Bytes }
import ./county { Obstacle, Returns, View }
import ./election { Election, Invalid }
import ./feed { Entry, Feed, Refusal }
import ./reports { Measure, Report, Scope, Source }
import ./slot { Decision, DecisionError, Hold }

pub type Desk {
  election_id: Text,
  races: Map<Race, Returns> = Map(),
  pub readonly servers: Map<Source, ServerStatus> = Map(),
  next_hold_id: Int = 1,
  pub readonly totals_set_aside: Set<Race> = Set(),
}
  claim every method { @follows(old self) }

// No county's returns are lost, and none of their reports is replaced by an older one.
pub spec fn Desk.follows(self, earlier: Desk) -> Bool {
  every race, before in earlier.races { @races.get(race) is some(now) and now.follows(before) }
}

// Rejected figures stay barred, and a total that was held on the map stays held while it's there.
pub spec fn Desk.waits_for_editor(self, earlier: Desk) -> Bool {
  every race, before in earlier.races {
    @races.get(race) is some(now) and now.keeps_bars_of(before) and now.keeps_hold_of(before)
  }
}

pub Desk is Bytes { is_saved = true }

// One contest in one county.
pub data Race { contest: Text, county: Text }

pub fn Race.name(self) -> Text { "{@contest}, {@county}" }

pub data ServerStatus {
  answered_at: Moment? = none,   // when it last sent a feed, or said that it hadn't changed
  error: Text? = none,           // why the latest poll failed
  refusals: List<Refusal> = [],  // those in its latest feed
  validators: Validators? = none,
}

// What a conditional request needs. They only hold for the address and the election file that the
// feed was read with, and `fingerprint` stands for those.
pub data Validators { fingerprint: [u8; 32], etag: Text?, last_modified: Text? }

pub type Answer = changed(Feed, Validators) | unchanged | failed(Text)

pub table Switch | outcome: Str {
  set_aside      | "set aside"
  restore        | "restored"
}

pub data SwitchRefused { obstacles: List<(Race, Obstacle)> }

// What a catch-up did with the races that had ballots waiting.
pub data CatchUp { switched: List<Gain> = [], skipped: List<(Race, Obstacle)> = [] }

pub data Gain { race: Race, switch: Switch, ballots: Int }

pub fn Desk.new(election_id: Str) -> Desk { Desk { election_id } }

// Takes in one poll's answers together, so that neither server has to come first.
pub fn Desk.receive(edit self, answers: [(Source, Answer)], election: Election, now: Moment) {
  claim @waits_for_editor(old self)
  claim @totals_set_aside == old @totals_set_aside

  // Each report goes to the returns of its own contest and county, and to no others.
  claim every race: Race, report: Report {
    if is_sent(answers, race, report) { @returns_in(race).has_heard(report) }
  }

  claim every race: Race, scope: Scope {
    if @accepted_for(race, scope) is some(report) {
      (old self).accepted_for(race, scope) == report or is_sent(answers, race, report)
    }
  }

  // A server's refusals are those of its latest feed, whatever has failed since.
  claim every source: Source {
    @refusals_of(source) == refusals_after(answers, source, (old self).refusals_of(source))
  }

  for index, (source, answer) in answers {
    invariant every each: Source {
      @refusals_of(each) == refusals_after(answers[..index], each, (old self).refusals_of(each))
    }

    @servers.get_or_insert(source, ServerStatus {}).record(answer, now)
  }

  arrived = reports_by_race(answers)
  spec start = self
  for race, batch in arrived {
    invariant every other: Race {
      if arrived.get(other) is some(reports) and not _rest.has(other) {
        @races.get(other) is some(after) and after.follows_poll(start.returns_in(other), reports)
      } else {
        identical(@races.get(other), start.races.get(other))
      }
    }

    max_jump = election.counties[race.county].max_jump
    @races.get_or_insert(race, Returns.new()).receive(batch, max_jump, edit @next_hold_id)
  }
}

pub fn Desk.decide(edit self, id: Int, decision: Decision) {
  claim every source: Source { @refusals_of(source) == (old self).refusals_of(source) }
  claim @totals_set_aside == old @totals_set_aside

  // The decision is made in the returns that have this hold, and the others are left alone.
  claim if succeeds {
    any race, before in old @races {
      @races.get(race) is some(now) and now.follows_decision(before, id, decision)
    }
  }

  claim every race, before in old @races {
    @races.get(race) is some(now)
      and (identical(now, before) or now.follows_decision(before, id, decision))
  }

  for _, edit each in @races {
    if each.find_hold(id) is none { continue }
    each.decide(id, decision, edit @next_hold_id)

    // Other reports may pass or fail review now, so the next poll fetches them again.
    for _, edit status in @servers { status.validators = none }
    return
  }

  fail DecisionError.no_such_hold
}

// Switches all of these races, or none.
pub fn Desk.switch_totals(edit self, races: [Race], switch: Switch, allow_fall: Bool) {
  // Rule 10 in NOTES.md. Even the validators stay, since a full poll could change what's accepted.
  claim identical(self, Desk { ..old self, totals_set_aside: @totals_set_aside })

  claim every race: Race {
    @totals_set_aside.has(race)
      == if succeeds and races.has(race) {
        switch is :set_aside
      } else {
        (old @totals_set_aside).has(race)
      }
  }

  claim succeeds == every race in races {
    (old @totals_set_aside).has(race) == (switch is :set_aside)
      or (old self).view_of(race).may_switch(allow_fall)
  }

  sets_aside = switch is :set_aside
  var obstacles = List<(Race, Obstacle)>()
  for race in races {
    if @totals_set_aside.has(race) == sets_aside { continue }
    obstacle = @view_of(race).obstacle_to_switch(allow_fall) else continue
    obstacles.push((race, obstacle))
  }

  if not obstacles.is_empty() { fail SwitchRefused { obstacles } }
  if sets_aside {
    @totals_set_aside.extend(races)
  } else {
    @totals_set_aside.retain(race => not races.has(race))
  }
}

// Switches each race that has ballots waiting, unless something stands in its way.
pub fn Desk.catch_up(edit self, election: Election, allow_fall: Bool) -> CatchUp {
  claim identical(self, Desk { ..old self, totals_set_aside: @totals_set_aside })

  // Rule 11 in NOTES.md. No choice's votes fall either, unless that's allowed.
  claim every race: Race, measure: Measure {
    if measure is :ballots or not allow_fall {
      @view_of(race).amount_shown(measure) >= (old self).view_of(race).amount_shown(measure)
    }
  }

  // Rule 11 in NOTES.md.
  claim every race: Race {
    if @totals_set_aside.has(race) != (old @totals_set_aside).has(race) {
      not @view_of(race).is_outdated() and not @returns_in(race).holds_total_on_map()
    }
  }

  claim every gain in result.switched {
    gain.ballots
        == @view_of(gain.race).amount_shown(:ballots)
          - (old self).view_of(gain.race).amount_shown(:ballots)
      and @totals_set_aside.has(gain.race) == (gain.switch is :set_aside)
  }

  // Each race with ballots waiting is switched or skipped, as it reports, and no other is.
  claim every race: Race {
    is_switched = any gain in result.switched { gain.race == race }
    is_skipped = any each in result.skipped { each.0 == race }
    is_due = is_in(election, race) and (old self).view_of(race).gain() > 0
    may_switch = (old self).view_of(race).may_catch_up(allow_fall)
    is_switched == (is_due and may_switch)
      and is_skipped == (is_due and not may_switch)
      and is_switched == (@totals_set_aside.has(race) != (old @totals_set_aside).has(race))
  }

  done = @plan_catch_up(election, allow_fall)
  for index, gain in done.switched {
    invariant every race: Race {
      (@totals_set_aside.has(race) != (old @totals_set_aside).has(race))
        == any earlier in 0..index { done.switched[earlier].race == race }
    }

    match gain.switch {
      :set_aside => @totals_set_aside.add(gain.race)
      :restore => _ = @totals_set_aside.swap_remove(gain.race)
    }
  }

  done
}

fn Desk.plan_catch_up(self, election: Election, allow_fall: Bool) -> CatchUp {
  claim every gain in result.switched {
    gain.ballots == @view_of(gain.race).gain()
      and @totals_set_aside.has(gain.race) == (gain.switch is :restore)
  }

  claim every race: Race {
    is_due = is_in(election, race) and @view_of(race).gain() > 0
    may_switch = @view_of(race).may_catch_up(allow_fall)
    (any gain in result.switched { gain.race == race }) == (is_due and may_switch)
      and (any each in result.skipped { each.0 == race }) == (is_due and not may_switch)
  }

  var plan = CatchUp {}
  behind = @behind(election)
  for index, (race, waiting) in behind {
    invariant every other: Race {
      is_due = @view_of(other).gain() > 0 and any earlier in 0..index { behind[earlier].0 == other }
      may_switch = @view_of(other).may_catch_up(allow_fall)
      (any gain in plan.switched { gain.race == other }) == (is_due and may_switch)
        and (any each in plan.skipped { each.0 == other }) == (is_due and not may_switch)
    }

    if waiting == 0 { continue }
    if @view_of(race).obstacle_to_catch_up(allow_fall) is some(obstacle) {
      plan.skipped.push((race, obstacle))
    } else {
      switch: Switch = if @totals_set_aside.has(race) { :restore } else { :set_aside }
      plan.switched.push(Gain { race, switch, ballots: waiting })
    }
  }

  plan
}

pub fn Desk.returns_in(self, race: Race) -> Returns { @races.get(race) else Returns.new() }

pub fn Desk.view_of(self, race: Race) -> View {
  claim result.totals_set_aside == @totals_set_aside.has(race)
  claim identical(result.known, @races.get(race) else Returns.new())

  View { known: @returns_in(race), totals_set_aside: @totals_set_aside.has(race) }
}

pub fn Desk.accepted_for(self, race: Race, scope: Scope) -> Report? {
  (try @races.get(race)).accepted_for(scope)
}

pub fn Desk.parts_of(self, race: Race, total: Report) -> List<Report> {
  known = @races.get(race) else return []
  known.parts_of(total)
}

pub fn Desk.is_held_on_map(self, race: Race, id: Int) -> Bool {
  @races.get(race) is some(known) and known.is_held_on_map(id)
}

// Such a hold can still be decided on, but nothing on the map waits for it.
pub fn Desk.is_set_aside(self, race: Race, hold: Hold) -> Bool {
  hold.report.scope is :total(_) and @totals_set_aside.has(race)
}

// The holds that wait for an editor, oldest first.
pub fn Desk.holds(self) -> List<(Race, Hold)> {
  var holds = List<(Race, Hold)>()
  for race, each in @races {
    for hold in each.holds() { holds.push((race, hold)) }
  }

  holds.sorted_by(((_, hold)) => hold.id)
}

// The races that have ballots waiting or are set aside, each with its number waiting. The most
// waiting come first, and ties stay in the map's order.
pub fn Desk.behind(self, election: Election) -> List<(Race, Int)> {
  claim every each in result {
    is_in(election, each.0) and each.1 == max(@view_of(each.0).gain(), 0)
  }

  claim every race: Race {
    if is_in(election, race) and @view_of(race).gain() > 0 {
      any each in result { each.0 == race }
    }
  }

  var behind = List<(Race, Int)>()
  for id, contest in election.contests {
    invariant every other: Race {
      if is_in(election, other) and not _rest.has(other.contest) and @view_of(other).gain() > 0 {
        any each in behind { each.0 == other }
      }
    }

    for county in contest.counties {
      invariant every other: Race {
        is_done =
          other.contest == id and contest.counties.has(other.county) and not _rest.has(other.county)
        if is_done and @view_of(other).gain() > 0 {
          any each in behind { each.0 == other }
        }
      }

      race = Race { contest: id, county }
      waiting = @view_of(race).ballots_waiting()
      if waiting > 0 or @totals_set_aside.has(race) { behind.push((race, waiting)) }
    }
  }

  behind.sorted_by(((_, waiting)) => -waiting)
}

// Whether either server's latest feed had a report for this contest that couldn't be used.
pub fn Desk.has_refusal(self, contest: Str) -> Bool {
  claim result == any source: Source {
    any refusal in @refusals_of(source) { refusal.contest is none or refusal.contest == contest }
  }

  @servers.any((_, status) => {
    status.refusals.any(refusal => refusal.contest is none or refusal.contest == contest)
  })
}

// Fails if the election file has lost a name that a saved report has. If a precinct were renamed,
// for example, its ballots would be counted under both names.
pub fn Desk.check_fits(self, election: Election) {
  if @election_id != election.id { fail Invalid { message: "they're for {@election_id}" } }
  for race, each in @races {
    contest = election.contests.get(race.contest) else continue
    for report in each.all_reports() { election.check_names(contest, race.county, report) }
  }
}

pub spec fn Desk.refusals_of(self, source: Source) -> [Refusal] {
  status = @servers.get(source) else return []
  status.refusals
}

spec fn is_in(election: Election, race: Race) -> Bool {
  election.contests.get(race.contest) is some(contest) and contest.counties.has(race.county)
}

spec fn refusals_after(
  answers: [(Source, Answer)],
  source: Source,
  earlier: [Refusal],
) -> [Refusal] {
  latest = answers.last() else return earlier
  if latest.0 == source and latest.1 is :changed(feed, _) { return feed.refusals }
  refusals_after(answers[..answers.size - 1], source, earlier)
}

spec fn is_sent(answers: [(Source, Answer)], race: Race, report: Report) -> Bool {
  any each in answers {
    each.1 is :changed(feed, _) and any entry in feed.entries { is_entry_of(entry, race, report) }
  }
}

spec fn is_entry_of(entry: Entry, race: Race, report: Report) -> Bool {
  entry.contest == race.contest and entry.county == race.county and entry.report == report
}

fn reports_by_race(answers: [(Source, Answer)]) -> Map<Race, List<Report>> {
  claim every race: Race, report: Report {
    (result.get(race) is some(reports) and reports.has(report)) == is_sent(answers, race, report)
  }

  var arrived = Map<Race, List<Report>>()
  for index, (_, answer) in answers {
    :changed(feed, _) = answer else continue
    for row, entry in feed.entries {
      invariant every race: Race, report: Report {
        (arrived.get(race) is some(reports) and reports.has(report))
          == (is_sent(answers[..index], race, report)
            or any done in 0..row { is_entry_of(feed.entries[done], race, report) })
      }

      race = Race { contest: entry.contest, county: entry.county }
      arrived.get_or_insert(race, []).push(entry.report)
    }
  }

  arrived
}

fn ServerStatus.record(edit self, answer: Answer, now: Moment) {
  match answer {
    :changed(feed, validators) => {
      // A report that was refused for its date may be fine later, so that feed is fetched again.
      kept = if feed.refusals.is_empty() { some(validators) } else { none }
      self = ServerStatus { answered_at: now, refusals: feed.refusals, validators: kept }
    }
    :unchanged => (@answered_at, @error) = (now, none)

    // The validators may be what the call failed on, so the next one goes without them.
    :failed(message) => (@error, @validators) = (message, none)
  }
}
