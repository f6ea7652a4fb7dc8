// Shows an editor where a switch would put more ballots on the map, and what's set aside already.
import ./desk { Desk }
import ./election { Election }

pub fn lines(state: Desk, election: Election) -> List<Text> {
  state.behind(election).map(((race, waiting)) => {
    note = if state.totals_set_aside.has(race) { ", totals set aside" } else { "" }
    "{race.name()}: {waiting} waiting{note}"
  })
}
