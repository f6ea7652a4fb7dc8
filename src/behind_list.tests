import ./desk { Race }
import ./samples { deliver, part, row, spring_election, total }

// The rows for a total that hides this many of a batch's ballots.
fn hiding(ballots: u32, contest: Str, county: Str) -> List<Text> {
  reports = [total("M1 M2", 5, 10, 10), part("M1", 6, 10 + ballots, 10)]
  reports.map(report => row(report, contest, county))
}

test "the most waiting come first, and ties are in the map's order" {
  var state = Desk.new("2027-spring")
  deliver(edit state, :state, hiding(7, "judge", "alder") + hiding(1200, "judge", "brook"))
  deliver(edit state, :state, hiding(7, "mayor", "alder"))
  expect lines(state, spring_election())
    == ["judge, brook: 1200 waiting", "mayor, alder: 7 waiting", "judge, alder: 7 waiting"]
}

test "a race that's set aside is listed with nothing waiting, while the election has it" {
  var state = Desk.new("2027-spring"), shorter = spring_election()
  state.switch_totals([Race { contest: "judge", county: "brook" }], :set_aside, false)
  expect lines(state, spring_election()) == ["judge, brook: 0 waiting, totals set aside"]

  _ = shorter.contests.swap_remove("judge")
  expect lines(state, shorter).is_empty()
}
