// Corrections that come late, or only in a total.
import server/scenarios { Peers, run_command }
import ../reports { Report }
import ../samples { corrected, limit, part, total }
import ./newsroom { Servers, editor, output, poll, race, with_newsroom, written_map }
import ./scenes { corrected_total, uncorrected_precincts }

with scenarios
with Peers = Servers {}

fn total_without_batch() -> Report { corrected(total("P1", 140, 310, 700), 140) }

test "a correction that arrives after a later copy without it gives a caution" {
  with_newsroom(() => {
    expect poll(state: [limit(140, 2600), part("P1", 140, 1400, 100), part("P2", 140, 300, 700)])
      == ""
    expect poll(county: [corrected(part("P1", 135, 140, 100), 135)]) == ""
    expect race() == "1700-800, 100 left, outdated_figures"
    expect poll(county: []) == "" and race() == "1700-800, 100 left, outdated_figures"

    expect poll(county: [corrected(part("P1", 145, 140, 100), 135)]) == "1 report is held."
    expect run_command("holds night").stdout.contains("it lowers a count")
    editor("approve", 1)
    expect race() == "440-800, 1360 left"
  })
}

test "precincts that undo a total's correction give a caution, whichever comes first" {
  with_newsroom(() => {
    first = [limit(120, 2600)]
    polls: List<List<Report>> = match each(0..3) {
      0 => [first + uncorrected_precincts(140), [corrected_total()]]
      1 => [first + uncorrected_precincts(125), [corrected_total()], uncorrected_precincts(140)]
      else => [
        first + uncorrected_precincts(125) + [total("P1 P2", 140, 1700, 800)],
        [corrected_total()],
      ]
    }

    for reports in polls { expect poll(county: reports) == "" }
    expect race() == "1700-800, 100 left, outdated_figures"
    expect poll(county: []) == "" and race() == "1700-800, 100 left, outdated_figures"
  })
}

test "rejecting a total doesn't lose the correction in the one before it" {
  with_newsroom(() => {
    typo = corrected(total("P1 P2 P3", 141, 2040, 900), 135)
    expect poll(county: [limit(120, 3000)] + uncorrected_precincts(125)) == ""
    expect poll(county: [corrected_total()]) == ""
    expect poll(county: [typo]) == ""
    expect poll(county: [part("P3", 140, 1600, 100)]) == "2 reports are held."
    editor("reject", 1)
    editor("reject", 2)
    expect race() == "1700-800, 500 left, outdated_figures"

    expect poll(county: [corrected(part("P1", 135, 140, 100), 135)]) == ""
    expect race() == "440-800, 1760 left"
  })
}

test "an approval overrules a stale total's correction for good, even once that total is rejected" {
  with_newsroom(() => {
    expect poll(county: [total("P1", 129, 90, 10)]) == ""
    expect poll(county: [corrected(total("P1", 125, 9, 10), 125)]) == ""
    expect poll(county: [corrected(total("P1", 130, 9, 10), 125)]) == "1 report is held."
    editor("reject", 1)
    expect poll(county: [total("P1", 131, 95, 10)]) == "1 report is held."
    editor("approve", 2)

    expect poll(county: [part("P1", 132, 96, 10), corrected(total("P1", 126, 8, 10), 125)]) == ""
    expect race() == "96-10, no limit"
  })
}

test "a corrected total that leaves out a batch is held, and gives a caution if it's approved" {
  with_newsroom(() => {
    early = [limit(120, 2700), part("P1", 125, 300, 700), part("M1", 125, 1400, 100)]
    expect poll(county: early) == ""
    expect poll(county: [corrected(total("P1 M1", 130, 440, 800), 130)]) == ""
    expect poll(county: [total_without_batch()]) == "1 report is held."
    expect output("holds night").contains("it leaves out a precinct or batch")
    expect race() == "440-800, 1460 left, held_report, 1260 waiting"

    editor("approve", 1)
    expect race() == "1710-800, 190 left, outdated_figures"
    expect poll(county: [corrected(part("M1", 130, 140, 100), 130)]) == ""
    expect race() == "450-800, 1450 left"
  })
}

test "a batch that has no report of its own doesn't vanish with a corrected total" {
  with_newsroom(() => {
    expect poll(county: [limit(120, 2700), total("P1 M1", 130, 1700, 800)]) == ""
    expect poll(county: [total_without_batch()]) == "1 report is held."
    expect race() == "1700-800, 200 left, held_report"
  })
}

test "a batch that's corrected to zero stays withdrawn when its first report is sent again" {
  with_newsroom(() => {
    batch = part("M1", 125, 1400, 100)
    expect poll(county: [limit(120, 2500), part("P1", 125, 300, 700), batch]) == ""
    expect race() == "1700-800 unbeatable, 0 left"

    expect poll(county: [corrected(part("M1", 130, 0, 0), 130)]) == ""
    expect race() == "300-700, 1500 left"
    map = written_map()
    expect map.at("contests").item(0).at("counties").item(0).at("precincts_reporting").int() == 1
    expect poll(state: [batch]) == "" and race() == "300-700, 1500 left"
  })
}
