// Reads what a server sends. README.md describes the format.
import json { Json }
import ./election { Election, Invalid, bad_json }
import ./reports { Correction, Part, Report, Scope, Source }

// How far a server's clock may run ahead of ours. A report that's dated later than this would make
// the real ones that follow it look stale.
const max_clock_lead = 5m

pub data Feed { entries: List<Entry>, refusals: List<Refusal> }
pub data Entry { contest: Text, county: Text, report: Report }

// A report that can't be used. `contest` is none if even that couldn't be read.
pub data Refusal { contest: Text?, message: Text }

// Each row is read by itself, so that one bad report doesn't keep the others off the map.
data Document is Json { election: Text, reports: List<json.RawJson> }
data RowContest is Json { contest: Text }

type Kind = precinct | mail_batch | total | limit

// A row has the optional fields that its kind calls for.
data Row is Json {
  kind: Kind,
  county: Text,
  as_of: Moment,
  correction: Correction?,
  id: Text?,
  includes: Includes?,
  ballots: u32?,
  votes: Map<Text, u32>?,
  max_ballots: u32?,
}

// Neither list has a default: if a total doesn't say what's in it, nothing can be added to it.
data Includes { precincts: List<Text>, mail_batches: List<Text> }

// Skips the contests that the newsroom doesn't follow.
pub fn parse(body: [u8], source: Source, election: Election, now: Moment) -> Feed {
  document = json.decode<Document>(body) catch e { fail bad_json(e) }
  if document.election != election.id {
    fail Invalid { message: "it's for the election {document.election}" }
  }

  var feed = Feed { entries: [], refusals: [] }
  for index, raw in document.reports {
    contest_id = raw.decode<RowContest>().contest catch e {
      feed.refusals.push(Refusal { contest: none, message: "report {index + 1}: {e}" })
      continue
    }

    contest = election.contests.get(contest_id) else continue
    {
      (county, report) = read_row(raw, source, now)
      election.check_names(contest, county, report)
      feed.entries.push(Entry { contest: contest_id, county, report })
    } catch e {
      message = "report {index + 1}: {e.message}"
      feed.refusals.push(Refusal { contest: contest_id, message })
    }
  }

  feed
}

// Returns the row's county and its report.
fn read_row(raw: json.RawJson, source: Source, now: Moment) -> (Text, Report) {
  row = raw.decode<Row>() catch e { fail bad_json(e) }
  if row.as_of > now + max_clock_lead { fail Invalid { message: "it's dated in the future" } }

  scope = row.scope()
  (ballots, votes) = if scope is :limit {
    (row.max_ballots else fail missing("max_ballots"), Map<Text, u32>())
  } else {
    (row.ballots else fail missing("ballots"), row.votes else fail missing("votes"))
  }

  report = Report { source, scope, as_of: row.as_of, correction: row.correction, ballots, votes }
  check_possible(report)
  (row.county, report)
}

fn Row.scope(self) -> Scope {
  match @kind {
    :precinct => :part(:precinct(@id else fail missing("id")))
    :mail_batch => :part(:mail_batch(@id else fail missing("id")))
    :total => {
      includes = @includes else fail missing("includes")
      var parts = Set<Part>()
      for name in includes.precincts { parts.add(:precinct(name)) }
      for name in includes.mail_batches { parts.add(:mail_batch(name)) }
      :total(parts)
    }
    :limit => :limit
  }
}

fn missing(field: Str) -> Invalid { Invalid { message: "it has no {field}" } }

fn check_possible(report: Report) {
  if report.votes.values().sum(count => Int(count)) > report.ballots {
    fail Invalid { message: "it has more votes than ballots" }
  }

  if report.is_corrected_after(report.as_of) {
    fail Invalid { message: "its correction is later than its figures" }
  }

  if report.scope is :total(parts) and parts.is_empty() and report.ballots > 0 {
    fail Invalid { message: "it has ballots, but includes no precinct or mail batch" }
  }
}
