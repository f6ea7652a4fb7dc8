// The totals that follow a doubted one, which is one that is held on the map or was rejected.
import server/scenarios { Peers, run_command }
import ../samples { corrected, limit, part, total }
import ./newsroom { Servers, editor, held_ids, poll, race, with_newsroom }
import ./scenes { reject_typo_inside_total }

with scenarios
with Peers = Servers {}

// A total with one more vote follows a rejected one, and is hold 3.
fn total_after_rejected_one() {
  reject_typo_inside_total()
  editor("reject", 2)
  expect poll(county: [part("P3", 149, 400, 400)]) == ""
  expect poll(state: [total("P1 P2 P3", 151, 4701, 1300)]) == "1 report is held."
    and held_ids() == [3]
}

// The total on the map is hold 1, and the one that follows it is hold 2.
fn total_after_held_one() {
  expect poll(state: [limit(130, 1700), total("P1 P2", 130, 1400, 100)]) == ""
  expect poll(county: [part("P1", 129, 50, 150)]) == "1 report is held."
  expect poll(state: [total("P1 P2", 135, 1450, 200)]) == "2 reports are held."
    and held_ids() == [1, 2]
}

test "a total that follows a rejected one is held, until one matches its precincts" {
  with_newsroom(() => {
    total_after_rejected_one()
    expect race() == "1100-1300, 3700 left, held_report"
    expect run_command("holds night").stdout.trim() == """
      Hold 3: mayor, alder, total: it follows a doubted total
        held:     6001 ballots, ash 4701, birch 1300, in 3 parts, from the state as of 2027-03-01T02:31:00.000Z
        accepted: nothing
        parts:    2400 ballots, ash 1100, birch 1300, in 3 of 3 parts, as of 2027-03-01T02:10:00.000Z to 2027-03-01T02:29:00.000Z
      """

    expect poll(state: [total("P1 P2 P3", 155, 1100, 1300)]) == ""
    expect poll(state: [total("P1 P2 P3", 160, 1200, 1350)]) == ""
    expect race() == "1200-1350, 3550 left"
  })
}

test "a corrected total that follows a rejected one is held too, and its approval ends the doubt" {
  with_newsroom(() => {
    total_after_rejected_one()
    expect poll(state: [corrected(total("P1 P2 P3", 155, 1150, 1320), 155)]) == "1 report is held."
      and held_ids() == [4]
    expect race() == "1100-1300, 3700 left, held_report"

    editor("approve", 4)
    expect race() == "1150-1320, 3630 left"
    expect poll(state: [corrected(total("P1 P2 P3", 160, 1200, 1350), 155)]) == ""
    expect race() == "1200-1350, 3550 left"
  })
}

test "a total that follows one that's held on the map waits until that one is approved" {
  with_newsroom(() => {
    total_after_held_one()
    expect race() == "1400-100, 200 left, held_report"
    editor("approve", 1)
    expect poll() == "" and race() == "1450-200 unbeatable, 50 left"
  })
}

test "a total that follows one that's held on the map stays held when that one is rejected" {
  with_newsroom(() => {
    total_after_held_one()
    editor("reject", 1)
    expect held_ids() == [2] and race() == "50-150, 1500 left, held_report"
    expect poll() == "1 report is held." and held_ids() == [2]
  })
}
