// The command catch-up.
import server/scenarios {
  CommandResult, Peers, check_all_or_nothing, check_concurrent, run_command, start_command, wait,
}
import ../reports { Report }
import ../samples { corrected, limit, part, total }
import ./newsroom {
  Servers, editor, held_ids, output, poll, publish, race, rows, use_election, with_newsroom,
}
import ./scenes { early_total, frozen_county, newer_precincts, reject_typo_inside_total }

with scenarios
with Peers = Servers {}

const would_be_outdated = "the switch would leave outdated figures on the map"
const total_is_held = "its total is held, and waits for an editor"

// Why catch-up skips the mayor's race, with or without --allow-fall. The race has to stay as it is.
fn reason_for_skip() -> Text {
  before = race()
  result = run_command("catch-up night")
  expect result.exit_code == 1 and result.stdout == ""
  expect run_command("catch-up night --allow-fall") == result
  expect race() == before
  result.stderr.trim().strip_prefix("election-table: mayor, alder: ") else panic("it isn't named")
}

fn later_total() -> List<Report> { [total("P1 P2 P3", 160, 850, 1950)] }

fn caught_up_with_precincts() {
  use_election(contests: "clerk mayor", counties: "alder brook")
  expect poll(county: early_total()) == ""
  expect output("catch-up night") == "Nothing is waiting."
  expect poll(county: newer_precincts()) == ""
  expect output("catch-up night") == "mayor, alder: totals set aside, 1500 added"
  expect race() == "800-1900, 300 left, set aside"
}

// Both contests in Brook are behind their precincts, and mayor in Alder is behind its total.
fn three_races_behind() {
  caught_up_with_precincts()
  early = early_total()
  publish(
    "county",
    rows(early, "clerk") + rows(early, "clerk", "brook") + rows(early, "mayor", "brook"),
  )
  expect poll() == ""

  precincts = newer_precincts()
  in_brook = rows(precincts, "mayor", "brook") + rows(precincts, "clerk", "brook")
  publish("county", rows(later_total()) + in_brook + rows(precincts[..1], "clerk"))
  expect poll() == ""
}

fn three_races() -> List<Text> { [race("clerk", "brook"), race("mayor", "brook"), race()] }

// P1 was really 140/0, but only the total says so.
fn precincts_before_corrected_total() {
  precincts = [part("P1", 124, 1400, 0), part("P2", 124, 100, 100), part("P3", 124, 0, 1400)]
  expect poll(county: [limit(120, 4300)] + precincts) == ""
  expect poll(county: [corrected(total("P1 P2 P3", 126, 240, 1500), 125)]) == ""
}

fn second_correction() {
  reports = [total("P1 P2 P3", 131, 1440, 1550), part("P2", 132, 1300, 150)]
  expect poll(county: reports.map(report => corrected(report, 130))) == ""
}

test "catch-up sets totals aside, and restores them once they're ahead" {
  with_newsroom(() => {
    caught_up_with_precincts()
    expect output("catch-up night") == "Nothing is waiting."
    expect race() == "800-1900, 300 left, set aside"

    expect poll(county: later_total()) == ""
    expect output("catch-up night") == "mayor, alder: totals restored, 100 added"
    expect race() == "850-1950, 200 left"
  })
}

test "catch-up switches both ways in behind's order, and leaves a race with nothing waiting" {
  with_newsroom(() => {
    three_races_behind()
    expect output("catch-up night") == """
      clerk, brook: totals set aside, 1500 added
      mayor, brook: totals set aside, 1500 added
      mayor, alder: totals restored, 100 added
      """

    expect race("clerk", "alder") == "600-600, 1800 left"
    expect race("clerk", "brook") == "800-1900, 300 left, set aside"
    expect race("mayor", "brook") == "800-1900 unbeatable, 300 left, set aside"
    expect race("mayor", "alder") == "850-1950 unbeatable, 200 left"
  })
}

test "catch-up calls no server, and doesn't make the next poll a full one" {
  with_newsroom(() => {
    frozen_county()
    sent = copy Peers.feeds_sent
    expect output("STATE_URL= COUNTY_URL= catch-up night")
      == "mayor, alder: totals set aside, 1500 added"
    expect poll() == "" and Peers.feeds_sent == sent
    expect race() == "800-1900 unbeatable, 300 left, set aside"
  })
}

test "catch-up skips a race whose votes would fall, unless that's allowed" {
  with_newsroom(() => {
    use_election(contests: "clerk mayor", counties: "alder brook")
    publish("county", rows(early_total()) + rows(early_total(), "clerk"))
    expect poll() == ""
    lower = [part("P2", 150, 200, 800), part("P3", 150, 200, 900)]
    publish("county", rows(newer_precincts()) + rows(lower, "clerk"))
    expect poll() == ""

    reason = "its ballots or a choice's votes would fall, which needs --allow-fall"
    stderr = "election-table: clerk, alder: {reason}\n"
    stdout = "mayor, alder: totals set aside, 1500 added\n"
    expect run_command("catch-up night") == CommandResult { exit_code: 1, stdout, stderr }
    expect race() == "800-1900, 300 left, set aside"
    expect race("clerk") == "600-600, 1800 left, 900 waiting"
    expect run_command("catch-up night") == CommandResult { exit_code: 1, stderr }

    expect output("catch-up night --allow-fall") == "clerk, alder: totals set aside, 900 added"
    expect race("clerk") == "400-1700, 900 left, set aside"
  })
}

test "catch-up skips a total that's older than one of its precincts, even if a fall is allowed" {
  with_newsroom(() => {
    caught_up_with_precincts()
    expect poll(county: later_total() + [part("P1", 165, 210, 200)]) == ""
    reason = "restoring would put a total in place of a newer report"
    expect run_command(each("catch-up night", "catch-up night --allow-fall"))
      == CommandResult { exit_code: 1, stderr: "election-table: mayor, alder: {reason}\n" }
    expect race() == "810-1900, 290 left, set aside, 90 waiting"
  })
}

test "a total that was held on arrival doesn't stop catch-up, and then gives no caution" {
  with_newsroom(() => {
    frozen_county()
    expect poll(county: [total("P1 P2 P3", 160, 9000, 600)]) == "1 report is held."
    expect race() == "600-600, 1800 left, held_report, 1500 waiting"

    expect output("catch-up night") == "mayor, alder: totals set aside, 1500 added"
    expect race() == "800-1900 unbeatable, 300 left, set aside"
    expect output("holds night").starts_with("Hold 1: mayor, alder, total: ")
  })
}

test "a held total is only restored by name, and keeps its hold and its caution" {
  with_newsroom(() => {
    reject_typo_inside_total()
    _ = output("set-aside night alder --allow-fall")
    expect reason_for_skip() == total_is_held
    expect output("restore night alder --contest mayor") == "mayor, alder: totals restored"
    expect held_ids() == [2] and race() == "4700-1300, 100 left, held_report"
  })
}

test "catch-up doesn't put precincts from before a correction in place of the total" {
  with_newsroom(() => {
    precincts_before_corrected_total()
    expect reason_for_skip() == would_be_outdated and race() == "240-1500, 2560 left, 1260 waiting"
    expect output("behind night") == "mayor, alder: 1260 waiting"

    second_correction()
    expect reason_for_skip() == would_be_outdated and race() == "1440-1550, 1310 left, 1260 waiting"
    expect output("set-aside night alder --allow-fall") == "mayor, alder: totals set aside"
    expect race() == "2700-1550, 50 left, outdated_figures, set aside"
  })
}

test "catch-up sets a corrected total aside once its precincts have its corrections" {
  with_newsroom(() => {
    precincts_before_corrected_total()
    second_correction()
    expect poll(county: [corrected(part("P1", 125, 140, 0), 125), part("P3", 140, 0, 1500)]) == ""
    expect output("catch-up night") == "mayor, alder: totals set aside, 100 added"
    expect race() == "1440-1650, 1210 left, set aside"
  })
}

test "catch-up doesn't undo the approval of a lower total" {
  with_newsroom(() => {
    expect poll(county: [limit(120, 1700), part("P1", 125, 1400, 100)]) == ""
    expect poll(county: [total("P1", 130, 140, 100)]) == "1 report is held."
    editor("approve", 1)
    expect reason_for_skip() == would_be_outdated and race() == "140-100, 1460 left, 1260 waiting"
  })
}

test "catch-up doesn't set a held total aside until an editor has decided on it" {
  with_newsroom(() => {
    expect poll(county: [limit(120, 2000), total("P1 P2", 130, 440, 500)]) == ""
    expect poll(county: [part("P1", 129, 1400, 100), part("P2", 129, 40, 400)])
      == "1 report is held."
    expect reason_for_skip() == total_is_held
    expect race() == "440-500, 1060 left, held_report, 1000 waiting"

    editor("approve", 1)
    expect reason_for_skip() == would_be_outdated
  })
}

test "catch-up doesn't restore a held total that an editor has set aside" {
  with_newsroom(() => {
    early = [limit(120, 6000), part("P1", 130, 300, 100), part("P2", 130, 400, 100)]
    expect poll(county: early) == ""
    expect poll(county: [total("P1 P2 P3", 141, 4700, 300)]) == ""
    expect poll(county: [part("P3", 140, 4000, 100)]) == "2 reports are held."
    expect output("set-aside night alder --allow-fall") == "mayor, alder: totals set aside"
    expect reason_for_skip() == total_is_held
    expect race() == "700-200, 5100 left, held_report, set aside, 4100 waiting"

    editor("approve", 2)
    expect output("catch-up night") == "mayor, alder: totals restored, 4100 added"
  })
}

test "a crash leaves all of a catch-up's switches saved, or none" {
  with_newsroom(() => {
    three_races_behind()
    check_all_or_nothing("catch-up night", reads: ["behind night"], ignored_files: [
      "night/map.json",
    ])
  })
}

test "whatever fails during a catch-up, what's shown is saved, and the next one finishes the map" {
  with_newsroom(() => {
    three_races_behind()
    before = three_races()
    result = simulate(() => run_command("catch-up night"))
    shown = three_races()

    again = output("catch-up night")
    expect three_races() == [
      "800-1900, 300 left, set aside",
      "800-1900 unbeatable, 300 left, set aside",
      "850-1950 unbeatable, 200 left",
    ]

    if shown == before {
      expect result.exit_code != 0 and result.stdout == ""
    } else {
      expect shown == three_races() and again == "Nothing is waiting."
    }
  })
}

test "a catch-up beside a poll prints what the county gained, whichever goes first" {
  with_newsroom(() => {
    frozen_county()
    publish("state", rows([each(part("P1", 155, 250, 200), total("P1 P2 P3", 160, 850, 1950))]))
    check_concurrent("catch-up night", "poll night", reads: ["behind night"])
  })
}

test "a catch-up beside another editor acts as if one went first" {
  with_newsroom(() => {
    three_races_behind()
    other = each("catch-up night", "set-aside night brook", "restore night alder")
    check_concurrent("catch-up night", other, reads: ["behind night"])
  })
}

test "catch-up works while a poller runs" {
  with_newsroom(() => {
    frozen_county()
    poller = start_command("poll night --every 30s")
    wait(5s)
    expect output("catch-up night") == "mayor, alder: totals set aside, 1500 added"

    publish("state", rows(later_total()))
    wait(30s)
    expect race() == "800-1900 unbeatable, 300 left, set aside, 100 waiting"
    expect output("catch-up night") == "mayor, alder: totals restored, 100 added"
    wait(30s)
    expect race() == "850-1950 unbeatable, 200 left" and poller.exit_code() is none
    poller.signal(:term)
  })
}
