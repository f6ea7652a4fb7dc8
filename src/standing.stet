// Who leads, by how much, and whether the remaining ballots can change that.
import ./county { View }
import ./reports { Measure, Report }

pub data Lead {
  leader: Size,  // a position in the list of votes
  margin: Size,  // over the runner-up, or all the leader's votes if there's no other choice
}

pub data Standing {
  ballots: Int,
  votes: List<Size>,  // in the order of the choices
  uncounted_at_most: Int?,
}

// Adds up one county, or all the counties of a contest.
pub fn Standing.of(choices: [Text], counties: [View]) -> Standing {
  // Each choice has the votes of the reports on the map, and no others.
  claim result.votes.size == choices.size and every index, choice in choices {
    result.votes[index]
      == counties.flat_map(each => each.shown()).sum(report => report.votes_for(choice))
  }

  claim every index, choice in choices {
    result.votes[index] == counties.sum(each => each.amount_shown(:votes(choice)))
  }

  claim result.ballots == counties.sum(each => each.amount_shown(:ballots))

  // One county with no known limit makes the whole unknown.
  claim if result.uncounted_at_most is some(most) {
    (every each in counties { each.uncounted_at_most() is not none })
      and most == counties.sum(each => each.uncounted_at_most() else 0)
  }

  claim if result.uncounted_at_most is some(most) {
    (every each in counties { each.known.limit.accepted is not none })
      and most >= 0
      and result.ballots + most == counties.sum(each => each.known.limit.accepted?.ballots else 0)
  }

  shown = counties.flat_map(each => each.shown())
  proof adds_up_by_county(counties, :ballots)
  prove every choice in choices {
    shown.sum(report => report.votes_for(choice))
      == counties.sum(each => each.amount_shown(:votes(choice)))
  } by {
    adds_up_by_county(counties, :votes(choice))
  }

  Standing {
    ballots: shown.sum(report => Int(report.ballots)),
    votes: choices.map(choice => votes_in(shown, choice)),
    uncounted_at_most: sum_if_known(counties.map(each => each.uncounted_at_most())),
  }
}

// There's no lead in a tie, or before the first vote.
pub fn Standing.lead(self) -> Lead? {
  claim (result is not none) == any first in 0..@votes.size {
    @votes[first] > 0
      and every rival in 0..@votes.size { rival == first or @votes[rival] < @votes[first] }
  }

  claim if result is some(lead) {
    lead.leader < @votes.size
      and lead.margin > 0
      and (every rival in 0..@votes.size {
        rival == lead.leader or @votes[rival] + lead.margin <= @votes[lead.leader]
      })
      and (@votes.size == 1 or any rival in 0..@votes.size {
        rival != lead.leader and @votes[rival] + lead.margin == @votes[lead.leader]
      })
  }

  leader = try @votes.find_max_by(count => count)
  var runner_up: Size = 0
  for choice, count in @votes {
    invariant every rival in 0..choice { rival == leader or @votes[rival] <= runner_up }
    invariant runner_up == 0
      or any rival in 0..choice { rival != leader and @votes[rival] == runner_up }

    if choice != leader { runner_up = max(runner_up, count) }
  }

  if @votes[leader] > runner_up {
    Lead { leader, margin: @votes[leader] - runner_up }
  } else {
    none
  }
}

pub fn Standing.is_unbeatable(self) -> Bool {
  claim result
    == (@lead() is some(lead) and @uncounted_at_most is some(most) and lead.margin > most)

  // The leader stays ahead even if every remaining ballot goes to one rival.
  claim if result {
    @uncounted_at_most is some(most) and @lead() is some(lead) and every rival in 0..@votes.size {
      rival == lead.leader or @votes[rival] + most < @votes[lead.leader]
    }
  }

  lead = @lead() else return false
  @uncounted_at_most is some(most) and lead.margin > most
}

proof fn adds_up_by_county(counties: [View], measure: Measure) {
  require every each in counties { each.shown() returns _ }
  claim counties.flat_map(each => each.shown()).sum(report => report.amount(measure))
    == counties.sum(each => each.amount_shown(measure))

  if counties.size > 0 { adds_up_by_county(counties[..counties.size - 1], measure) }
}

fn votes_in(reports: [Report], choice: Str) -> Size {
  reports.sum(report => report.votes_for(choice))
}

fn sum_if_known(limits: [Int?]) -> Int? {
  claim (result is none) == limits.any(limit => limit is none)
  claim if result is some(total) { total == limits.sum(limit => limit else 0) }

  var total = 0
  for limit in limits { total += try limit }
  total
}
