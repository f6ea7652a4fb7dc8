import ./desk { Race }
import ./samples { deliver, hiding, spring_election }

test "the most waiting come first, and ties are in the map's order" {
  var state = Desk.new("2027-spring")
  deliver(edit state, :state, hiding(Race { contest: "judge", county: "alder" }, 17, 10))
  deliver(edit state, :state, hiding(Race { contest: "judge", county: "brook" }, 1210, 10))
  deliver(edit state, :state, hiding(Race { contest: "mayor", county: "alder" }, 17, 10))
  expect lines(state, spring_election())
    == ["judge, brook: 1200 waiting", "mayor, alder: 7 waiting", "judge, alder: 7 waiting"]
}

test "a race that's set aside is listed with nothing waiting, while the election has it" {
  var state = Desk.new("2027-spring"), shorter = spring_election()
  state.switch_totals([Race { contest: "judge", county: "brook" }], :set_aside, false)
  expect lines(state, spring_election()) == ["judge, brook: 0 waiting, totals set aside"]

  _ = shorter.contests.swap_remove("judge")
  expect lines(state, shorter).is_empty()
}
