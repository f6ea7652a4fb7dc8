import ./samples { limit, part, total }

// Gives each report in a poll of its own, and then sets the totals aside.
fn set_aside_after(reports: [Report]) -> View {
  var known = Returns.new(), next_id = 1
  for report in reports {
    known.receive([report], MaxJump { precinct: 100, mail_batch: 200, total: 300 }, edit next_id)
  }

  View { known, totals_set_aside: true }
}

test "with its totals set aside, a county shows every accepted part, and no total" {
  (inside, sum, outside) = (part("P1", 1, 9, 9), total("P1 P2", 5, 30, 30), part("M1", 7, 1, 2))
  view = set_aside_after([inside, sum, outside, part("P2", 9, 500, 0)])
  expect view.shown() == [inside, outside]
  expect View { ..view, totals_set_aside: false }.shown() == [sum, outside]
  expect set_aside_after([sum]).shown().is_empty()
}

fn left_beside_parts(reports: [Report]) -> Int? {
  set_aside_after([part("P1", 1, 30, 30)] + reports).uncounted_at_most()
}

test "what's uncounted is the limit less the parts, unless they or the latest total exceed it" {
  expect left_beside_parts([]) is none
  expect left_beside_parts([limit(0, 60)]) == 0
  expect left_beside_parts([limit(0, 59)]) is none
  expect left_beside_parts([limit(0, 100), total("P1 P2", 5, 50, 50)]) == 40
  expect left_beside_parts([limit(0, 100), total("P1 P2", 5, 50, 51)]) is none
}

test "a held total doesn't break the parts' limit, and nor does one with a batch beside it" {
  expect left_beside_parts([limit(0, 100), total("P1 P2", 5, 900, 50)]) == 40
  expect left_beside_parts([limit(0, 100), total("P1 P2", 5, 50, 50), part("M1", 6, 5, 5)]) == 30
}
