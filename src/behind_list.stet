// Shows an editor where a switch would put more ballots on the map, and what's set aside already.
import ./desk { Desk, Race }
import ./election { Election }

// The most waiting come first, and ties stay in the map's order.
pub fn lines(state: Desk, election: Election) -> List<Text> {
  var behind = List<(Int, Text)>()
  for id, contest in election.contests {
    for county in contest.counties {
      race = Race { contest: id, county }
      view = state.view_of(race)
      waiting = view.ballots_waiting()
      if waiting == 0 and not view.totals_set_aside { continue }

      note = if view.totals_set_aside { ", totals set aside" } else { "" }
      behind.push((waiting, "{race.name()}: {waiting} waiting{note}"))
    }
  }

  behind.sorted_by(((waiting, _)) => -waiting).map(((_, line)) => line)
}
