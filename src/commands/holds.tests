// Holding a precinct's report, and deciding on it.
import tasks
import server/scenarios { CommandResult, Peers, check_concurrent, run_command }
import ../samples { limit, part }
import ./newsroom {
  Servers, editor, poll, publish, race, refusal, rows, use_election, with_newsroom,
}

with scenarios
with Peers = Servers {}

// Polls a report of 40-10, and then a jump, which becomes hold 1.
fn hold_a_jump() {
  expect poll(county: [part("P1", 10, 40, 10)]) == "" and race() == "40-10, no limit"
  publish("county", rows([part("P1", 20, 4000, 10)]))
  expect run_command("poll night") == CommandResult { stdout: "1 report is held.\n" }
  expect race() == "40-10, no limit, held_report"
}

test "an approved jump goes on the map at once" {
  with_newsroom(() => {
    hold_a_jump()
    expect run_command("holds night").stdout
      .starts_with("Hold 1: mayor, alder, precinct P1: it adds")
    expect run_command("approve night 1") == CommandResult { stdout: "Hold 1 is approved.\n" }
    expect race() == "4000-10, no limit"
    expect run_command("holds night") == CommandResult { stdout: "Nothing is held.\n" }
  })
}

test "a rejected jump stays off the map, whichever server repeats it" {
  with_newsroom(() => {
    hold_a_jump()
    expect run_command("reject night 1") == CommandResult { stdout: "Hold 1 is rejected.\n" }
    publish("state", rows([part("P1", 25, 4000, 10)]))
    expect run_command("poll night") == CommandResult {} and race() == "40-10, no limit"
  })
}

test "an editor can't approve figures that have changed since they looked" {
  with_newsroom(() => {
    hold_a_jump()
    expect poll(county: [part("P1", 30, 9000, 10)]) == "1 report is held."
    expect race() == "40-10, no limit, held_report"
    result = run_command("approve night 1")
    expect result.exit_code == 1 and result.stderr.contains("given way to a newer report")
    expect race() == "40-10, no limit, held_report"
  })
}

test "raising max_jump ends a hold, though the feeds haven't changed" {
  with_newsroom(() => {
    expect poll(county: [part("P1", 125, 1600, 0)]) == "1 report is held."
    expect poll() == "1 report is held." and Peers.feeds_sent == 2

    use_election(precinct_jump: 1600)
    expect poll() == "" and race() == "1600-0, no limit"
    expect refusal("approve night 1").starts_with("hold 1 doesn't exist")
  })
}

test "two servers that differ about one time are put to an editor, even if one is held already" {
  with_newsroom(() => {
    expect poll(county: [limit(0, 1000), part("P1", 5, 300, 50)]) == ""
    expect poll(county: [part("P1", 10, 100, 900)], state: [part("P1", 10, 900, 100)])
      == "1 report is held."
    expect race() == "900-100, 0 left, held_report"
    expect run_command("holds night").stdout.contains("differs from a report with the same time")

    editor("approve", 1)
    expect poll() == "" and race() == "100-900 unbeatable, 0 left"
  })
}

test "whatever fails during an approval, the map never shows more than is saved" {
  with_newsroom(() => {
    hold_a_jump()
    result = simulate(() => run_command("approve night 1"))
    was_shown = race() == "4000-10, no limit"
    is_still_held = run_command("holds night").stdout.starts_with("Hold 1")
    expect was_shown or result.exit_code != 0
    expect not (was_shown and is_still_held)
    expect poll() == if is_still_held { "1 report is held." } else { "" }
    expect race()
      == if is_still_held { "40-10, no limit, held_report" } else { "4000-10, no limit" }
  })
}

test "two polls and an editor can act at once" {
  with_newsroom(() => {
    hold_a_jump()
    publish("state", rows([part("P2", 20, 5, 5)]))
    commands: List<Text> = ["poll night", "approve night 1", "poll night"]
    results = simulate(only: [], () => tasks.map(commands, command => run_command(command)))
    expect results.all(result => result.exit_code == 0) and race() == "4005-15, no limit"
  })
}

test "two editors at once act as if one went first" {
  with_newsroom(() => {
    expect poll(county: [part("P1", 20, 4000, 10), part("P2", 20, 4000, 10)])
      == "2 reports are held."
    expect race() == "0-0, no limit, held_report"
    other = each("approve night 1", "reject night 2", "holds night")
    check_concurrent("approve night 1", other, reads: ["holds night"])
  })
}
