import ./samples { election_json, part, spring_election, total }

fn complaint(original: Str, replacement: Str) -> Text {
  _ = parse(election_json.replace(original, replacement)) catch e { return e.message }
  "none"
}

test "an election with a mistake is refused" {
  expect complaint(`["alder"]`, `["elder"]`) == "contest mayor has the unknown county elder"
  expect complaint(`["alder"]`, `[]`).contains("needs at least one county")
  expect complaint(`{"ash": "Ash", "birch": "Birch"}`, `{}`).contains("needs at least one choice")
  expect complaint("max_jump", "max_jmup").contains("max_j")
  expect complaint("1000", "-1").contains("precinct")
}

test "a report may name only what the election has" {
  election = spring_election()
  mayor = election.contests["mayor"]
  election.check_names(mayor, "alder", total("P1 P2 M7", 0, 1, 1))
  expect election.check_names(mayor, "brook", part("Q1", 0, 1, 1)) fails Invalid {
    message: "county brook isn't in this contest",
  }

  expect election.check_names(mayor, "alder", total("P1 Q1", 0, 1, 1)) fails Invalid {
    message: "county alder has no precinct Q1",
  }

  var write_in = part("P1", 0, 1, 1)
  write_in.votes["cedar"] = 0
  expect election.check_names(mayor, "alder", write_in) fails Invalid {
    message: "cedar isn't a choice",
  }
}
