// Totals that are held for what their precincts and batches show.
import server/scenarios { Peers }
import ../reports { Report }
import ../samples { corrected, limit, part, total }
import ./newsroom {
  Servers, editor, held_ids, poll, publish, race, rows, which_are_totals, with_newsroom,
}
import ./scenes { reject_typo_inside_total, total_before_typo }

with scenarios
with Peers = Servers {}

// The total arrives first, and precincts that have Birch ahead are left for the next poll.
fn total_before_precincts(sum: Report) {
  expect poll(state: [limit(130, 1000), sum]) == ""
  publish("county", rows([part("P1", 129, 50, 450), part("P2", 129, 50, 450)]))
}

test "a total on the map is held along with a precinct in it, and stays held without it" {
  with_newsroom(() => {
    reject_typo_inside_total()
    expect race() == "4700-1300, 100 left, held_report"
    expect poll() == "1 report is held." and held_ids() == [2]
    expect race() == "4700-1300, 100 left, held_report"
  })
}

test "a held total that's sent again after its precinct is mended stays held" {
  with_newsroom(() => {
    reject_typo_inside_total()
    expect poll(county: [part("P3", 149, 400, 400)]) == "1 report is held."
    expect poll(state: [total("P1 P2 P3", 145, 4700, 1300)]) == "1 report is held."
      and held_ids() == [2]
    expect race() == "4700-1300, 100 left, held_report"

    editor("reject", 2)
    expect poll() == "" and race() == "1100-1300, 3700 left"
  })
}

test "a rejected total leaves the map, and a later one that matches its precincts may be lower" {
  with_newsroom(() => {
    reject_typo_inside_total()
    editor("reject", 2)
    expect race() == "700-900, 4500 left"
    expect poll() == "" and race() == "700-900, 4500 left"

    expect poll(county: [part("P3", 149, 400, 400)], state: [total("P1 P2 P3", 150, 1100, 1300)])
      == ""
    expect race() == "1100-1300, 3700 left"
  })
}

test "an approved total stays on the map, and isn't held again" {
  with_newsroom(() => {
    reject_typo_inside_total()
    editor("approve", 2)
    expect race() == "4700-1300 unbeatable, 100 left"
    expect poll() == "" and race() == "4700-1300 unbeatable, 100 left"
  })
}

test "a total's hold ends when its precincts take its place" {
  with_newsroom(() => {
    total_before_typo()
    expect poll() == "2 reports are held."
    editor("approve", 1)
    expect held_ids().is_empty() and race() == "4700-1300 unbeatable, 100 left"
    expect which_are_totals() == [false, false, false]
  })
}

test "a newer total is held beside the one on the map" {
  with_newsroom(() => {
    reject_typo_inside_total()
    expect poll(state: [total("P1 P2 P3", 160, 4750, 1320)]) == "2 reports are held."
      and held_ids() == [2, 3]
    editor("reject", 3)
    expect held_ids() == [2] and race() == "4700-1300, 100 left, held_report"
  })
}

test "a total isn't held for a precinct's report that's later than it" {
  with_newsroom(() => {
    total_before_typo(typo_at: 142)
    expect poll() == "1 report is held."
    editor("reject", 1)
    expect race() == "4700-1300 unbeatable, 100 left"
  })
}

test "a total on the map is held when its precincts have more votes for a choice" {
  with_newsroom(() => {
    total_before_precincts(total("P1 P2", 130, 900, 100))
    expect poll() == "1 report is held." and race() == "900-100, 0 left, held_report"
    editor("reject", 1)
    expect race() == "100-900 unbeatable, 0 left"
  })
}

test "a total isn't held for precincts from before its correction" {
  with_newsroom(() => {
    total_before_precincts(corrected(total("P1 P2", 130, 900, 100), 130))
    expect poll() == "" and race() == "900-100 unbeatable, 0 left"
  })
}

test "rejecting a later copy of the total on the map takes those figures off it" {
  with_newsroom(() => {
    total_before_typo(typo_at: 142)
    expect poll() == "1 report is held."
    expect poll(state: [total("P1 P2 P3", 143, 4700, 1300)]) == "2 reports are held."
    editor("reject", 1)
    editor("reject", 2)
    expect race() == "700-900, 4500 left"
    expect poll() == "" and race() == "700-900, 4500 left"

    editor("approve", 2)
    expect race() == "4700-1300 unbeatable, 100 left"
  })
}

test "a lagging total with a typo in it stays held after the county has mended the precinct" (
  is_rejected: Bool,
) {
  with_newsroom(() => {
    early = [limit(130, 6100), total("P1 P2 P3", 132, 710, 910)]
    expect poll(county: [part("P3", 140, 4000, 400)], state: early) == "1 report is held."
    expect poll(state: [total("P1 P2 P3", 141, 4700, 1300)]) == "2 reports are held."
    if is_rejected { editor("reject", 1) }

    expect poll(county: [part("P3", 149, 400, 400)]) == "1 report is held."
    expect poll(state: [total("P1 P2 P3", 141, 4700, 1300), limit(141, 6100)])
      == "1 report is held."
    expect race() == "710-910, 4480 left, held_report"

    expect poll(state: [total("P1 P2 P3", 150, 1100, 1300)]) == ""
    expect race() == "1100-1300, 3700 left"
  })
}

test "a lagging total with a typo in it is held after the county has declared its correction" {
  with_newsroom(() => {
    expect poll(county: [limit(130, 6100), part("P1", 130, 400, 500), part("P2", 130, 300, 400)])
      == ""
    expect poll(state: [total("P1 P2 P3", 132, 800, 1000)]) == ""
    expect poll(county: [part("P3", 140, 4000, 400)]) == "1 report is held."
    expect poll(county: [corrected(part("P3", 149, 400, 400), 149)]) == ""

    expect poll(state: [total("P1 P2 P3", 141, 4700, 1300)]) == "1 report is held."
    expect race() == "800-1000, 4300 left, held_report, outdated_figures, 600 waiting"
  })
}

test "a total doesn't quietly undo the approval of a lower precinct" {
  with_newsroom(() => {
    (one, two) = (part("P1", 2, 900, 100), part("P2", 4, 100, 300))
    expect poll(state: [limit(0, 1500), one, two, total("P1 P2", 5, 1000, 400)]) == ""

    // It's a conflict at the same time, and a drop at a later one.
    expect poll(county: [part("P1", each(2, 3), 90, 100)]) == "1 report is held."
    editor("approve", 1)
    expect race() == "1000-400, 100 left, held_report"

    expect poll(state: [total("P1 P2", 6, 1001, 400)]) == "2 reports are held."
    editor("reject", 2)
    expect poll() == "1 report is held." and race() == "190-400, 910 left, held_report"
  })
}
