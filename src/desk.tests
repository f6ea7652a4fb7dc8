import ./samples { deliver, election_json, hiding, minute, part, row, spring_election, total }

const mayor = Race { contest: "mayor", county: "alder" }

fn desk_with(rows: [Text]) -> Desk {
  var state = Desk.new("2027-spring")
  deliver(edit state, :county, rows)
  state
}

test "the servers' reports compete by their times, in each race" {
  var state = desk_with([row(part("P1", 5, 9, 9))])
  deliver(edit state, :state, [row(part("P1", 4, 1, 1)), row(part("P1", 4, 2, 2), "judge")])
  expect state.returns_in(mayor).reports_on_map() == [part("P1", 5, 9, 9)]
  expect state.returns_in(Race { ..mayor, contest: "judge" }).reports_on_map()[0].ballots == 4
}

test "each county has its own allowed jump" {
  var strict = spring_election()
  strict.counties["brook"].max_jump.precinct = 10
  rows = [row(part("P1", 5, 11, 0), "judge"), row(part("Q1", 5, 11, 0), "judge", "brook")]
  var state = Desk.new("2027-spring")
  deliver(edit state, :county, rows, strict)
  expect state.holds().map(((race, _)) => race.county) == ["brook"]
}

test "hold ids are unique across races, and a decision makes the next poll a full one" {
  var state = desk_with([row(part("P1", 5, 5000, 0)), row(part("P1", 5, 5000, 0), "judge")])
  expect state.holds().map(((race, hold)) => "{hold.id} {race.contest}") == ["1 mayor", "2 judge"]
  expect state.decide(3, :approve) fails :no_such_hold
  expect state.servers[:county].validators is not none

  state.decide(2, :approve)
  expect state.holds().size == 1 and state.returns_in(mayor).reports_on_map().is_empty()
  expect state.servers[:county].validators is none
}

test "a refusal lasts through an outage, until the server sends a clean feed" {
  var state = desk_with([row(part("P9", 5, 1, 1))])
  state.receive([(:county, :failed("down"))], spring_election(), minute(61))
  expect state.has_refusal("mayor") and not state.has_refusal("judge")
  expect state.servers[:county].answered_at == minute(60)
  expect state.servers[:county].validators is none

  deliver(edit state, :county, [])
  expect not state.has_refusal("mayor") and state.servers[:county].error is none
  expect desk_with(["null"]).has_refusal("judge")
}

test "saved reports have to fit the election file" {
  state = desk_with([row(part("P1", 5, 1, 1)), row(part("P2", 5, 5000, 1))])
  state.check_fits(election.parse(election_json.replace("P3", "P4")))
  state.check_fits(election.parse(election_json.replace("mayor", "clerk")))
  renamed = election_json.replace(each("P1", "P2", "birch", "alder", "spring"), "other")
  expect state.check_fits(election.parse(renamed)) fails Invalid { .. }
}

test "a desk reads back as it was saved" {
  state = desk_with([row(part("P1", 5, 1, 1)), row(part("P2", 5, 5000, 1)), "null"])
  expect bytes.try_decode<Desk>(bytes.encode(state)) == state
}

test "a validator that a server can't take doesn't block every later poll" {
  var state = desk_with([])
  state.receive([(:county, :failed("status 400"))], spring_election(), minute(61))
  expect state.servers[:county].validators is none
}

const judge = Race { contest: "judge", county: "alder" }

test "a switch is made in all its races or none, and changes nothing else" {
  var state = desk_with([row(total("P1 P2", 5, 9, 9))])
  before = copy state
  expect state.switch_totals([judge, mayor], :set_aside, false) fails SwitchRefused {
    obstacles: [(mayor, :fall)],
  }

  expect state == before

  state.switch_totals([judge, mayor], :set_aside, true)
  expect state == Desk { ..before, totals_set_aside: Set.of([judge, mayor]) }
  expect bytes.try_decode<Desk>(bytes.encode(state)) == state

  state.switch_totals([judge, mayor], :restore, false)
  expect state == before
}

test "a race that's already as asked is never in the way" {
  var state = desk_with([row(total("P1 P2", 5, 9, 9))])
  deliver(edit state, :county, [row(part("P1", 6, 20, 1))])
  state.switch_totals([mayor], :restore, false)
  state.switch_totals([mayor], :set_aside, true)
  state.switch_totals([judge, mayor], :set_aside, false)
  expect state.totals_set_aside == Set.of([judge, mayor])
}

test "a catch-up skips a race whose votes would fall, and changes nothing but the others' switches" {
  var state = desk_with(hiding(mayor, 9, 90) + hiding(judge, 10, 17))
  before = copy state
  expect state.catch_up(spring_election(), false) == CatchUp {
    switched: [Gain { race: judge, switch: :set_aside, ballots: 7 }],
    skipped: [(mayor, :fall)],
  }

  expect state == Desk { ..before, totals_set_aside: Set.of([judge]) }
  expect state.catch_up(spring_election(), true)
    == CatchUp { switched: [Gain { race: mayor, switch: :set_aside, ballots: 79 }] }
}

test "a catch-up leaves a race that would gain nothing, on either side" (allow_fall: Bool) {
  var state = desk_with(hiding(mayor, 10, 10) + hiding(judge, 11, 9))
  state.switch_totals([each(mayor, judge)], :set_aside, true)
  before = copy state
  expect state.catch_up(spring_election(), allow_fall) == CatchUp {} and state == before
}

test "a catch-up leaves a contest that the election no longer has" {
  var state = desk_with(hiding(judge, 10, 17)), shorter = spring_election()
  _ = shorter.contests.swap_remove("judge")
  expect state.catch_up(shorter, true) == CatchUp {} and state.totals_set_aside.is_empty()
}

test "a catch-up doesn't restore a total in place of a newer report" (allow_fall: Bool) {
  var state = desk_with(hiding(mayor, 1, each(1, 11)))
  state.switch_totals([mayor], :set_aside, true)
  expect state.catch_up(spring_election(), allow_fall)
    == CatchUp { skipped: [(mayor, :newer_report)] }
  expect state.totals_set_aside.has(mayor)
}

test "a catch-up skips only the race whose total is held on the map" (allow_fall: Bool) {
  var state = desk_with([row(total("M1 M2", 5, 10, 10))] + hiding(judge, 10, 17))
  held_on_arrival = row(total("M1 M2", 9, 9000, 10), "judge")
  deliver(edit state, :county, [row(part("M1", 4, 90, 10)), held_on_arrival])
  expect state.holds().size == 2
  expect state.catch_up(spring_election(), allow_fall) == CatchUp {
    switched: [Gain { race: judge, switch: :set_aside, ballots: 7 }],
    skipped: [(mayor, :held_total)],
  }
}
