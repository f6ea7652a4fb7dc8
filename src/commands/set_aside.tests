// The commands set-aside, restore and behind.
import tasks
import server/scenarios { Peers, check_concurrent, read_file, read_file_bytes, run_command }
import ../samples { corrected, limit, part, total }
import ./newsroom {
  Servers, editor, held_ids, output, poll, publish, race, refusal, rows, use_election,
  which_are_totals, with_newsroom, written_map,
}
import ./scenes { early_total, frozen_county }

with scenarios
with Peers = Servers {}

fn frozen_county_set_aside() {
  frozen_county()
  expect output("set-aside night alder") == "mayor, alder: totals set aside"
}

test "a county whose totals are set aside runs on its precincts" {
  with_newsroom(() => {
    frozen_county()
    expect race() == "600-600, 1800 left, 1500 waiting"
    expect output("behind night") == "mayor, alder: 1500 waiting"
    for _ in 0..2 {
      expect output("set-aside night alder") == "mayor, alder: totals set aside"
      expect race() == "800-1900 unbeatable, 300 left, set aside"
    }

    expect which_are_totals() == [false, false, false]
  })
}

test "totals can't be restored until one has caught up with the precincts" {
  with_newsroom(() => {
    frozen_county_set_aside()
    for command in ["restore night alder", "restore night alder --allow-fall"] {
      expect refusal(command)
        == "mayor, alder: restoring would put a total in place of a newer report"
    }

    expect poll(county: [total("P1 P2 P3", 160, 850, 1950)]) == ""
    expect race() == "800-1900 unbeatable, 300 left, set aside, 100 waiting"
    for _ in 0..2 {
      expect output("restore night alder") == "mayor, alder: totals restored"
      expect race() == "850-1950 unbeatable, 200 left"
    }
  })
}

test "a switch applies to all of a county's contests or none, unless one is named" {
  with_newsroom(() => {
    use_election(contests: "clerk mayor")
    expect poll(county: early_total()) == ""
    expect poll(county: [part("P1", 125, 200, 200)]) == ""
    expect refusal("set-aside night alder")
      == "mayor, alder: its ballots or a choice's votes would fall, which needs --allow-fall"
    expect refusal("set-aside night elm") == "there's no county elm"
    expect refusal("set-aside night alder --contest sheriff") == "there's no contest sheriff"
    expect refusal("restore night brook --contest mayor") == "contest mayor isn't in county brook"
    expect output("set-aside night brook") == ""
    expect race("clerk") == "0-0, no limit" and race() == "600-600, 1800 left"

    expect output("set-aside night alder --contest clerk") == "clerk, alder: totals set aside"
    expect race("clerk") == "0-0, no limit, set aside" and race() == "600-600, 1800 left"

    expect output("set-aside night alder --allow-fall")
      == "clerk, alder: totals set aside\nmayor, alder: totals set aside"
    expect race("clerk") == "0-0, no limit, set aside"
    expect race() == "200-200, 2600 left, set aside, 800 waiting"
    expect output("behind night") == """
      mayor, alder: 800 waiting, totals set aside
      clerk, alder: 0 waiting, totals set aside
      """
  })
}

test "a county can be set aside before the first poll, but not for a contest that's added later" {
  with_newsroom(() => {
    expect output("STATE_URL= COUNTY_URL= set-aside night alder")
      == "mayor, alder: totals set aside"
    expect race() == "0-0, no limit, set aside"

    use_election(contests: "clerk mayor")
    expect poll(county: early_total()) == ""
    expect race("clerk") == "0-0, no limit" and race() == "0-0, 3000 left, set aside, 1200 waiting"
  })
}

test "a contest that's taken out of the election and put back is as it was" {
  with_newsroom(() => {
    use_election(contests: "clerk mayor")
    expect poll(county: [part("P1", 125, 40, 10)]) == ""
    expect output("set-aside night alder --contest mayor") == "mayor, alder: totals set aside"

    use_election(contests: "clerk")
    expect poll(county: [part("P1", 130, 50, 10)]) == ""
    map = written_map()
    expect map.at("contests").items().map(contest => "{contest.at("id").text()}") == ["clerk"]
    expect output("behind night") == "Nothing is waiting."

    use_election(contests: "clerk mayor")
    expect output("catch-up night") == "Nothing is waiting."
    expect race() == "40-10, no limit, set aside"
    expect poll() == "" and race() == "50-10, no limit, set aside"
  })
}

test "a total that's held while it's set aside is only listed, and a held precinct still counts" {
  with_newsroom(() => {
    frozen_county_set_aside()
    expect poll(county: [total("P1 P2 P3", 160, 9000, 600)]) == ""
    expect race() == "800-1900 unbeatable, 300 left, set aside"
    expect output("holds night") == """
      Hold 1: mayor, alder, total: its county's totals are set aside
        held:     9600 ballots, ash 9000, birch 600, in 3 parts, from the county as of 2027-03-01T02:40:00.000Z
        accepted: 1200 ballots, ash 600, birch 600, in 3 parts, from the county as of 2027-03-01T02:10:00.000Z
        parts:    2700 ballots, ash 800, birch 1900, in 3 of 3 parts, as of 2027-03-01T02:05:00.000Z to 2027-03-01T02:30:00.000Z
      """

    expect poll(county: [part("P2", 165, 2300, 800)]) == "1 report is held."
    expect race() == "800-1900, 300 left, held_report, set aside"
    expect output("holds night").contains("Hold 2: mayor, alder, precinct P2: it adds more")

    (decision, after) = each(
      ("approve", "800-1900, no limit, held_report, outdated_figures, set aside, 6900 waiting"),
      ("reject", "800-1900, 300 left, held_report, set aside"),
    )

    editor(decision, 1)
    expect held_ids() == [2] and race() == after
  })
}

test "a total that's held on the map can be set aside, and comes back with its hold" {
  with_newsroom(() => {
    expect poll(county: [limit(120, 1700), total("P1 P2", 130, 1400, 100)]) == ""
    expect poll(county: [part("P1", 129, 50, 150)]) == "1 report is held."
    listing = output("holds night")

    expect output("set-aside night alder --allow-fall") == "mayor, alder: totals set aside"
    expect race() == "50-150, 1500 left, set aside, 1300 waiting" and poll() == ""
    expect output("holds night").lines()[1..] == listing.lines()[1..]
    expect refusal("restore night alder").contains("would fall")

    expect output("restore night alder --allow-fall") == "mayor, alder: totals restored"
    expect race() == "1400-100, 200 left, held_report"
    expect output("holds night") == listing and poll() == "1 report is held."
  })
}

test "a total that's set aside gives a caution until its correction reaches a precinct" {
  with_newsroom(() => {
    frozen_county_set_aside()
    expect poll(county: [corrected(total("P1 P2 P3", 160, 1400, 1300), 158)]) == ""
    expect race() == "800-1900, 300 left, outdated_figures, set aside"
    expect poll(county: [corrected(part("P3", 158, 900, 300), 158)]) == ""
    expect race() == "1400-1300, 300 left, set aside"
  })
}

test "another precinct's later correction doesn't end the caution of a total that's set aside" {
  with_newsroom(() => {
    expect output("set-aside night alder") == "mayor, alder: totals set aside"
    later = corrected(part("P2", 130, 900, 0), 130)
    expect poll(county: [limit(120, 1800), part("P1", 124, 900, 0), later]) == ""
    expect poll(county: [corrected(total("P1 P2", 129, 900, 900), 125)]) == ""
    expect race() == "1800-0, 0 left, outdated_figures, set aside"
    expect poll(county: [corrected(part("P1", 125, 0, 900), 125)]) == ""
    expect race() == "900-900, 0 left, set aside"
  })
}

test "a total that's set aside can still show that the limit is too low" {
  with_newsroom(() => {
    frozen_county_set_aside()
    expect poll(county: [total("P1 P2 P3", 160, 1000, 2100)]) == ""
    expect race() == "800-1900, no limit, set aside, 400 waiting"
    expect poll(county: [limit(165, 3200)]) == ""
    expect race() == "800-1900 unbeatable, 500 left, set aside, 400 waiting"
  })
}

test "a total that's set aside and a batch outside it can break the limit together" {
  with_newsroom(() => {
    expect output("set-aside night alder") == "mayor, alder: totals set aside"
    expect poll(county: [limit(120, 3000), part("P1", 125, 900, 100), part("M1", 125, 1000, 100)])
      == ""
    expect race() == "1900-200 unbeatable, 900 left, set aside"
    expect poll(county: [total("P1 P2 P3", 130, 1000, 1800)]) == ""
    expect race() == "1900-200, no limit, set aside, 1800 waiting"
    expect poll(county: [limit(140, 3899)]) == ""
    expect race() == "1900-200, no limit, set aside, 1800 waiting"
    expect poll(county: [limit(145, 3900)]) == ""
    expect race() == "1900-200, 1800 left, set aside, 1800 waiting"
  })
}

test "setting aside an approved lower total doesn't bring back the mark" {
  with_newsroom(() => {
    expect poll(county: [limit(120, 1700), part("P1", 125, 1400, 100)]) == ""
    expect poll(county: [total("P1", 130, 140, 100)]) == "1 report is held."
    editor("approve", 1)
    expect output("set-aside night alder") == "mayor, alder: totals set aside"
    expect race() == "1400-100, 200 left, outdated_figures, set aside"
  })
}

test "the help says what set-aside does" {
  with_newsroom(() => {
    expect output("--help").contains("COUNTY  show precincts and batches only")
  })
}

test "behind needs no server, and writes nothing" {
  with_newsroom(() => {
    expect output("STATE_URL= COUNTY_URL= behind night") == "Nothing is waiting."
    expect read_file("night/map.json") is none and read_file_bytes("night/desk.bin") is none
    expect Peers.feeds_sent == 0
  })
}

test "a switch doesn't make the next poll a full one" {
  with_newsroom(() => {
    frozen_county()
    sent = copy Peers.feeds_sent
    expect output("set-aside night alder") == "mayor, alder: totals set aside"
    expect poll() == "" and Peers.feeds_sent == sent
  })
}

test "whatever fails during a switch, it's made in all contests or none, and saved if it's shown" {
  with_newsroom(() => {
    use_election(contests: "clerk mayor")
    expect poll(county: early_total()) == ""
    on_totals = ("0-0, no limit", "600-600, 1800 left")
    on_parts = ("0-0, no limit, set aside", "0-0, 3000 left, set aside, 1200 waiting")
    (command, before, after) =
      each(("set-aside", on_totals, on_parts), ("restore", on_parts, on_totals))
    if command == "restore" { _ = output("set-aside night alder --allow-fall") }

    result = simulate(() => run_command("{command} night alder --allow-fall"))
    shown = (race("clerk"), race())
    expect shown == after or (result.exit_code != 0 and shown == before)

    expect poll() == ""
    saved = (race("clerk"), race())
    expect saved == after or (saved == before and shown == before)
  })
}

test "whatever fails during a poll, totals stay set aside" {
  with_newsroom(() => {
    frozen_county_set_aside()
    publish("state", rows([total("P1 P2 P3", 160, 850, 1950)]))
    _ = simulate(() => run_command("poll night"))
    on_parts = "800-1900 unbeatable, 300 left, set aside"
    expect race() == on_parts or race() == "{on_parts}, 100 waiting"
    expect poll() == "" and race() == "{on_parts}, 100 waiting"
  })
}

test "a switch works beside two polls and another editor" {
  with_newsroom(() => {
    frozen_county()
    expect poll(county: [part("M1", 150, 0, 2001)]) == "1 report is held."
    publish("state", rows([part("P1", 155, 250, 200)]))
    commands: List<Text> = ["poll night", "set-aside night alder", "approve night 1", "poll night"]
    results = simulate(only: [], () => tasks.map(commands, command => run_command(command)))
    expect results.all(result => result.exit_code == 0)
    expect race() == "850-3901, no limit, set aside"
  })
}

test "two switches at once act as if one went first" {
  with_newsroom(() => {
    frozen_county()
    other = each("restore night alder", "set-aside night alder", "behind night")
    check_concurrent("set-aside night alder", other, reads: ["behind night"])
  })
}
