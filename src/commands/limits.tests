// Rejecting and correcting a county's limit.
import server/scenarios { Peers }
import ../samples { corrected, limit, part }
import ./newsroom { Servers, editor, held_ids, output, poll, race, with_newsroom }

with scenarios
with Peers = Servers {}

test "a rejected limit is held again each time that it comes with a later date" {
  with_newsroom(() => {
    expect poll(county: [limit(120, 1000), part("P1", 130, 600, 300)]) == ""
    expect poll(state: [limit(120, 2000)]) == "1 report is held."
    editor("reject", 1)

    expect poll(county: [limit(150, 2000), part("P1", 130, 600, 300)]) == "1 report is held."
      and held_ids() == [2]
    expect race() == "600-300, 100 left, held_report"
    editor("reject", 2)
    expect race() == "600-300 unbeatable, 100 left" and poll() == ""

    expect poll(county: [limit(160, 2000), part("P1", 130, 600, 300)]) == "1 report is held."
    editor("approve", 3)
    expect race() == "600-300, 1100 left"
  })
}

test "a limit's correction gives a caution if it's stale, and holds a later limit that lacks it" {
  with_newsroom(() => {
    stale = corrected(limit(135, 3000), 135)
    expect poll(county: [part("P1", 130, 600, 300), limit(140, 1000)]) == ""
    expect poll(county: [stale]) == ""
    expect poll(county: []) == ""
    is_set_aside = each(false, true)
    if is_set_aside { _ = output("set-aside night alder") }
    note = if is_set_aside { ", set aside" } else { "" }
    expect race() == "600-300, 100 left, outdated_figures{note}"
    expect poll(county: [corrected(limit(145, 3000), 135)]) == ""
    expect race() == "600-300, 2100 left{note}"

    expect poll(county: [limit(150, 1000)]) == "1 report is held."
    expect output("holds night").contains("limit: it doesn't carry the latest correction")
    expect race() == "600-300, 2100 left, held_report{note}"
    editor("approve", 1)
    expect race() == "600-300 unbeatable, 100 left{note}"
    expect poll(county: [stale]) == "" and race() == "600-300 unbeatable, 100 left{note}"
  })
}
