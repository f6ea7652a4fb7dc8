// Short ways to write reports in tests. The contest is between Ash and Birch.
import json
import ./desk { Answer, Desk, Race, Validators }
import ./election { Election }
import ./feed
import ./reports { Correction, Part, Report, Scope, Source }

// The scenario tests begin at 09:00 on this day, so these times are in their past.
pub fn minute(minutes: Int) -> Moment { Moment.from_seconds(1_803_859_200) + 1m * minutes }

// Names that begin with M are mail batches, and the others are precincts.
pub fn part_named(name: Str) -> Part {
  if name.starts_with("M") { :mail_batch(name) } else { :precinct(name) }
}

fn counted(scope: Scope, at: Int, ash: u32, birch: u32) -> Report {
  votes = Map<Text, u32>.of_pairs([("ash", ash), ("birch", birch)])
  Report {
    source: :county,
    scope,
    as_of: minute(at),
    correction: none,
    ballots: ash + birch,
    votes,
  }
}

pub fn part(name: Str, at: Int, ash: u32, birch: u32) -> Report {
  counted(:part(part_named(name)), at, ash, birch)
}

// `names` has spaces between the parts that the total includes.
pub fn total(names: Str, at: Int, ash: u32, birch: u32) -> Report {
  parts = Set.of(names.words().map(name => part_named(name)))
  Report { ..counted(:total(parts), at, ash, birch), source: :state }
}

pub fn limit(at: Int, max_ballots: u32) -> Report {
  Report { ..counted(:limit, at, 0, 0), ballots: max_ballots, votes: Map() }
}

pub fn corrected(report: Report, at: Int) -> Report {
  Report { ..report, correction: Correction { at: minute(at), reason: "typing error" } }
}

pub const election_json = `
  {
    "id": "2027-spring",
    "counties": {
      "alder": {
        "name": "Alder County",
        "precincts": ["P1", "P2", "P3"],
        "max_jump": {"precinct": 1000, "mail_batch": 2000, "total": 3000}
      },
      "brook": {
        "name": "Brook County",
        "precincts": ["Q1"],
        "max_jump": {"precinct": 1000, "mail_batch": 2000, "total": 3000}
      }
    },
    "contests": {
      "mayor": {"name": "Mayor", "choices": {"ash": "Ash", "birch": "Birch"}, "counties": ["alder"]},
      "judge": {
        "name": "Judge",
        "choices": {"ash": "Ash", "birch": "Birch"},
        "counties": ["alder", "brook"]
      }
    }
  }
  `

pub fn spring_election() -> Election { election.parse(election_json) }

// Writes a report as a server would.
pub fn row(report: Report, contest: Str = "mayor", county: Str = "alder") -> Text {
  counts = `"ballots":` + "{report.ballots}" + `,"votes":` + json.encode(report.votes)
  fields = match report.scope {
    :part(:precinct(name)) => `"kind":"precinct","id":` + json.quote(name) + "," + counts
    :part(:mail_batch(name)) => `"kind":"mail_batch","id":` + json.quote(name) + "," + counts
    :total(parts) => `"kind":"total","includes":` + includes(parts) + "," + counts
    :limit => `"kind":"limit","max_ballots":` + "{report.ballots}"
  }

  var head = json.object().put("contest", contest).put("county", county).put("as_of", report.as_of)
  if report.correction is some(correction) {
    note = json.object().put("at", correction.at).put("reason", correction.reason)
    head = head.raw("correction", note.finish())
  }

  head.finish().trim_suffix("}") + "," + fields + "}"
}

fn includes(parts: Set<Part>) -> Text {
  precincts = parts.filter_map(each => if each is :precinct(name) { some(name) } else { none })
  batches = parts.filter_map(each => if each is :mail_batch(name) { some(name) } else { none })
  json.object().put("precincts", precincts).put("mail_batches", batches).finish()
}

pub fn feed_json(rows: [Text]) -> Text {
  `{"election":"2027-spring","reports":[` + rows.join(",") + "]}"
}

// Polls one server, which sends these rows, an hour into the night.
pub fn deliver(
  edit state: Desk,
  source: Source,
  rows: [Text],
  setup: Election = spring_election(),
) {
  parsed = feed.parse(feed_json(rows), source, setup, minute(60))
  validators = Validators { fingerprint: [0; 32], etag: "1", last_modified: none }
  state.receive([(source, Answer.changed(parsed, validators))], setup, minute(60))
}

// The rows for a total of 10/10 that hides a newer report of one of its batches.
pub fn hiding(race: Race, ash: u32, birch: u32) -> List<Text> {
  reports = [total("M1 M2", 5, 10, 10), part("M1", 6, ash, birch)]
  reports.map(report => row(report, race.contest, race.county))
}
