// The newsroom's own description of the election, from election.json.
import json { Json }
import ./reports { Report, Scope }

// Each map's keys are the ids that the servers use.
pub data Election is Json { id: Text, counties: Map<Text, County>, contests: Map<Text, Contest> }

pub data County { name: Text, precincts: Set<Text>, max_jump: MaxJump }

// The most ballots that one report may add before it's held for an editor.
pub data MaxJump { precinct: u32, mail_batch: u32, total: u32 }

// A contest with one winner, in which a ballot has at most one vote.
pub data Contest { name: Text, choices: Choices, counties: CountyIds }

pub type Choices = Map<Text, Text> where not it.is_empty(), "needs at least one choice"
pub type CountyIds = Set<Text> where not it.is_empty(), "needs at least one county"

// Something that's wrong with an input, in words for the newsroom.
pub data Invalid { message: Text }

// The error's own text hides the keys of maps, which here are the ids that show where to look.
pub fn bad_json(error: json.Error) -> Invalid {
  Invalid {
    message: if error.path.is_empty() { "{error}" } else { "{error.path}: {error.reason}" },
  }
}

pub fn parse(contents: [u8]) -> Election {
  election = json.decode_strict<Election>(contents) catch e { fail bad_json(e) }
  for id, contest in election.contests {
    for county in contest.counties {
      if not election.counties.has(county) {
        fail Invalid { message: "contest {id} has the unknown county {county}" }
      }
    }
  }

  election
}

// The ids of the county's contests in the map's order, or of just the one that's named.
pub fn Election.contests_in(self, county_id: Str, only: Text?) -> List<Text> {
  if not @counties.has(county_id) { fail Invalid { message: "there's no county {county_id}" } }
  id = only else return @contests.keys().filter(each => @contests[each].counties.has(county_id))
  contest = @contests.get(id) else fail Invalid { message: "there's no contest {id}" }
  if not contest.counties.has(county_id) {
    fail Invalid { message: "contest {id} isn't in county {county_id}" }
  }

  [id]
}

// Fails unless the election has everything that the report names.
pub fn Election.check_names(self, contest: Contest, county_id: Str, report: Report) {
  if not contest.counties.has(county_id) {
    fail Invalid { message: "county {county_id} isn't in this contest" }
  }

  county = @counties[county_id]
  for part in report.parts() {
    if part is :precinct(name) and not county.precincts.has(name) {
      fail Invalid { message: "county {county_id} has no precinct {name}" }
    }
  }

  for choice, _ in report.votes {
    if not contest.choices.has(choice) { fail Invalid { message: "{choice} isn't a choice" } }
  }
}

pub fn MaxJump.of_scope(self, scope: Scope) -> u32 {
  match scope {
    :part(:precinct(_)) => @precinct
    :part(:mail_batch(_)) => @mail_batch
    :total(_) | :limit => @total
  }
}
