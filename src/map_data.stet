// What's written to map.json. README.md describes it.
import format { Flat }
import json { Json }
import ./county { View }
import ./desk { Desk, Race, ServerStatus }
import ./election { Contest, Election }
import ./reports { Correction, Part, Report, Source }
import ./standing { Standing }

pub data MapData {
  election: Text,
  written_at: Moment,
  servers: List<Server>,
  contests: List<ContestResult>,
}

pub MapData is Json { writes_null = true }

pub data Server { source: Source, answered_at: Moment?, error: Text?, refused: List<Text> }
Server is Json { writes_null = true }

pub data ContestResult {
  id: Text,
  name: Text,
  choices: Map<Text, Text>,
  figures: Flat<Figures>,
  unbeatable: Bool,
  ballots_waiting: Int,
  cautions: List<Caution>,
  counties: List<CountyResult>,
}

ContestResult is Json

pub data CountyResult {
  id: Text,
  name: Text,
  figures: Flat<Figures>,
  precincts: Int,
  precincts_reporting: Int,
  limit: Limit?,
  totals_set_aside: Bool,
  ballots_waiting: Int,
  cautions: List<Caution>,
  reports: List<ReportUsed>,
}

CountyResult is Json { writes_null = true }

pub data Figures {
  ballots: Int,
  votes: Map<Text, Int>,
  leader: Text?,
  margin: Int,
  margin_points: Points?,
  uncounted_at_most: Int?,
  oldest_as_of: Moment?,
  newest_as_of: Moment?,
}

Figures is Json { writes_null = true }

pub type Points = Decimal(2)

// A warning that the figures may be wrong. A contest that has one isn't marked unbeatable.
pub type Caution = held_report | refused_report | outdated_figures

pub data Limit { max_ballots: u32, source: Source, as_of: Moment }

pub data ReportUsed {
  is_total: Bool,
  precincts: List<Text>,
  mail_batches: List<Text>,
  source: Source,
  as_of: Moment,
  correction: Correction?,
  ballots: u32,
  votes: Map<Text, u32>,
}

pub fn build(state: Desk, election: Election, now: Moment) -> MapData {
  claim result.contests.size == election.contests.size
  claim every written in result.contests {
    election.contests.get(written.id) is some(contest) and is_true_to(written, state, contest)
  }

  MapData {
    election: election.id,
    written_at: now,
    servers: state.servers.map((source, status) => server(source, status)),
    contests: election.contests.map((id, contest) => contest_result(state, election, id, contest)),
  }
}

fn server(source: Source, status: ServerStatus) -> Server {
  refused = status.refusals.map(refusal => refusal.message)
  Server { source, answered_at: status.answered_at, error: status.error, refused }
}

fn contest_result(state: Desk, election: Election, id: Str, contest: Contest) -> ContestResult {
  claim result.id == id and is_true_to(result, state, contest)

  choices = contest.choices.keys()
  county_ids = contest.counties.keys()
  views = county_ids.map(county => state.view_of(Race { contest: id, county }))

  var counties = List<CountyResult>(), cautions = List<Caution>()
  if state.has_refusal(id) { cautions.push(:refused_report) }
  for index, county_id in county_ids {
    invariant cautions.is_empty()
      == (not state.has_refusal(id) and every done in 0..index { needs_no_caution(views[done]) })

    local = county_result(county_id, election.counties[county_id], choices, views[index])
    for caution in local.cautions { cautions.push_unique(caution) }
    counties.push(local)
  }

  overall = Standing.of(choices, views)
  totals = figures(choices, overall, views.flat_map(each => each.shown()))

  // These steps keep the proof quick.
  prove are_distinct(choices)
  prove adds_up(totals, choices, views)

  ContestResult {
    id,
    name: contest.name,
    choices: contest.choices,
    figures: Flat(totals),
    unbeatable: overall.is_unbeatable() and cautions.is_empty(),
    ballots_waiting: counties.sum(county => county.ballots_waiting),
    cautions,
    counties,
  }
}

// The figures and the limit come from every one of the contest's counties. A hold, a refused report
// or outdated figures give a caution and take the mark away. No rival can catch a marked leader.
spec fn is_true_to(written: ContestResult, state: Desk, contest: Contest) -> Bool {
  opaque

  views = contest.counties.keys().map(county => state.view_of(Race { contest: written.id, county }))
  has_no_caution = not state.has_refusal(written.id)
    and every each in views { needs_no_caution(each) }

  totals = written.figures.value
  is_clear = totals.uncounted_at_most is some(most) and totals.margin > most

  adds_up(totals, contest.choices.keys(), views)
    and written.cautions.is_empty() == has_no_caution
    and written.unbeatable == (is_clear and has_no_caution)
    and (not written.unbeatable or is_out_of_reach(totals))
}

spec fn needs_no_caution(view: View) -> Bool { not view.has_hold() and not view.is_outdated() }

spec fn adds_up(written: Figures, choices: [Text], counties: [View]) -> Bool {
  written.ballots == counties.sum(each => each.amount_shown(:ballots))
    and (every choice in choices {
      written.votes.get(choice) is some(votes)
        and votes == counties.sum(each => each.amount_shown(:votes(choice)))
    })
    and if written.uncounted_at_most is some(most) {
      (every each in counties { each.known.limit.accepted is not none })
        and most >= 0
        and written.ballots + most
          == counties.sum(each => each.known.limit.accepted?.ballots else 0)
    } else {
      true
    }
}

spec fn is_out_of_reach(written: Figures) -> Bool {
  written.uncounted_at_most is some(most)
    and written.leader is some(leader)
    and written.votes.get(leader) is some(leading)
    and every rival, votes in written.votes { rival == leader or votes + most < leading }
}

fn county_result(id: Str, county: election.County, choices: [Text], view: View) -> CountyResult {
  claim result.cautions.has(:held_report) == view.has_hold()
  claim result.cautions.has(:outdated_figures) == view.is_outdated()
  claim result.cautions.is_empty() == needs_no_caution(view)
  claim result.totals_set_aside == view.totals_set_aside
  claim result.ballots_waiting
    == max(view.switched().amount_shown(:ballots) - view.amount_shown(:ballots), 0)
  claim if are_distinct(choices) { adds_up(result.figures.value, choices, [view]) }

  shown = view.shown()
  used = shown.map(report => report_used(report))
  var cautions = List<Caution>()
  if view.is_held() { cautions.push(:held_report) }
  if view.is_outdated() { cautions.push(:outdated_figures) }

  CountyResult {
    id,
    name: county.name,
    figures: Flat(figures(choices, Standing.of(choices, [view]), shown)),
    precincts: county.precincts.size,
    precincts_reporting: used.sum(report => report.precincts.size),
    limit: view.known.limit.accepted.map(limit => {
      Limit { max_ballots: limit.ballots, source: limit.source, as_of: limit.as_of }
    }),
    totals_set_aside: view.totals_set_aside,
    ballots_waiting: view.ballots_waiting(),
    cautions,
    reports: used,
  }
}

spec fn are_distinct(choices: [Text]) -> Bool {
  every later in 0..choices.size {
    every earlier in 0..later { choices[earlier] != choices[later] }
  }
}

fn figures(choices: [Text], counted: Standing, shown: [Report]) -> Figures {
  require counted.votes.size == choices.size
  claim if counted.is_unbeatable() and are_distinct(choices) { is_out_of_reach(result) }
  claim result.margin == (counted.lead()?.margin else 0)
  claim result.ballots == counted.ballots and result.uncounted_at_most == counted.uncounted_at_most
  claim if are_distinct(choices) {
    every index, choice in choices { result.votes.get(choice) == counted.votes[index] }
  }

  var votes = Map<Text, Int>()
  for index, choice in choices {
    invariant if are_distinct(choices) {
      every done in 0..index { votes.get(choices[done]) == counted.votes[done] }
    }

    invariant every key, _ in votes {
      any done in 0..index { choices[done] == key }
    }

    votes[choice] = counted.votes[index]
  }

  lead = counted.lead()
  margin = lead?.margin else 0
  all_votes = counted.votes.sum()
  times = shown.map(report => report.as_of)
  Figures {
    ballots: counted.ballots,
    votes,
    leader: lead.map(first => choices[first.leader]),
    margin,
    margin_points: if all_votes > 0 {
      Points.from_ratio(100 * margin, all_votes, :half_even)
    } else {
      none
    },
    uncounted_at_most: counted.uncounted_at_most,
    oldest_as_of: times.min(),
    newest_as_of: times.max(),
  }
}

fn report_used(report: Report) -> ReportUsed {
  var precincts = List<Text>(), mail_batches = List<Text>()
  for part in report.parts() {
    match part {
      :precinct(name) => precincts.push(name)
      :mail_batch(name) => mail_batches.push(name)
    }
  }

  ReportUsed {
    is_total: report.scope is :total(_),
    precincts,
    mail_batches,
    source: report.source,
    as_of: report.as_of,
    correction: report.correction,
    ballots: report.ballots,
    votes: report.votes,
  }
}
