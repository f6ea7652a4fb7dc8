import ./county { Returns }
import ./election { MaxJump }
import ./samples { limit, part, total }

fn standing(votes: List<Size>, uncounted_at_most: Int?) -> Standing {
  Standing { ballots: votes.sum(), votes, uncounted_at_most }
}

fn county_with(reports: [Report]) -> View {
  var returns = Returns.new(), next_id = 1
  returns.receive(reports, MaxJump { precinct: 100, mail_batch: 100, total: 100 }, edit next_id)
  View { known: returns }
}

test "the margin is over the runner-up, and a tie has no leader" {
  expect standing([3, 9, 7], none).lead() == Lead { leader: 1, margin: 2 }
  expect standing([4], none).lead() == Lead { leader: 0, margin: 4 }
  expect standing([9, 3, 9], none).lead() is none
  expect standing([0], none).lead() is none
}

test "a lead that the remaining ballots could tie isn't unbeatable" {
  expect standing([60, 40], 19).is_unbeatable()
  expect not standing([60, 40], 20).is_unbeatable()
  expect not standing([1_000_000, 0], none).is_unbeatable()
  expect not standing([50, 50], 0).is_unbeatable()
}

test "counties add up, and each needs a limit" {
  choices: List<Text> = ["birch", "ash", "cedar"]
  alder = county_with([part("P1", 0, 5, 5), total("P1 P2", 1, 30, 10), limit(0, 45)])
  brook = county_with([part("Q1", 0, 2, 1), limit(0, 5)])
  expect Standing.of(choices, [alder, brook]) == standing([11, 32, 0], 7)
  expect Standing.of(choices, [alder, brook, county_with([])]) == standing([11, 32, 0], none)
}
