import tasks
import server/scenarios {
  CommandResult, Peers, check_all_or_nothing, check_concurrent, read_file, read_file_bytes,
  run_command, set_peer, start_command, wait, write_file,
}
import ./newsroom {
  Servers, complaint, editor, held_ids, output, poll, publish, race, refusal, rows, use_election,
  which_are_totals, with_newsroom, written_map,
}
import ../reports { Report }
import ../samples { corrected, limit, part, total }

with scenarios
with Peers = Servers {}

test "a night with a lagging state, a correction and a late batch" {
  with_newsroom(() => {
    expect poll() == "" and race() == "0-0, no limit"

    (one, two) = (part("P1", 10, 400, 100), part("P2", 20, 300, 200))
    expect poll(county: [limit(0, 1500), one, two], state: [total("P1", 15, 400, 100)]) == ""
      and race() == "700-300, 500 left"

    expect poll(state: [total("P1 P2", 25, 700, 300), limit(25, 1300)]) == ""
      and race() == "700-300 unbeatable, 300 left"

    fixed = corrected(part("P2", 30, 200, 300), 30)
    expect poll(county: [one, fixed], state: [one, two, total("P1 P2", 25, 700, 300)]) == ""
      and race() == "600-400, 300 left"

    expect poll(county: [one, fixed, part("M1", 40, 150, 50)]) == ""
      and race() == "750-450 unbeatable, 100 left"

    // A cache serves the evening's first feed again.
    expect poll(county: [limit(0, 1500), one, two]) == ""
      and race() == "750-450 unbeatable, 100 left"
  })
}

test "a feed that hasn't changed isn't sent again" {
  with_newsroom(() => {
    expect poll(county: [part("P1", 10, 4, 1)]) == ""
      and race() == "4-1, no limit"
      and Peers.feeds_sent == 2
    expect poll() == "" and race() == "4-1, no limit" and Peers.feeds_sent == 2

    expect poll(state: [part("P2", 10, 1, 1)]) == ""
      and race() == "5-2, no limit"
      and Peers.feeds_sent == 3
  })
}

test "when a server fails, its reports stay and the other's are taken" {
  with_newsroom(() => {
    expect poll(state: [part("P1", 10, 4, 1)]) == "" and race() == "4-1, no limit"

    set_peer("state", :status(503))
    publish("county", rows([part("P2", 10, 1, 1)]))
    stderr = "election-table: state server: it responded with status 503\n"
    expect run_command("poll night") == CommandResult { exit_code: 1, stderr }
    expect race() == "5-2, no limit"
    expect written_map().at("servers").item(1).at("error").text() == "it responded with status 503"
  })
}

test "a refused report is taken once the election file has its precinct" {
  with_newsroom(() => {
    publish("county", rows([part("P1", 10, 4, 1), part("P4", 10, 1, 1)]))
    stderr = "election-table: county server: report 2: county alder has no precinct P4\n"
    expect run_command("poll night") == CommandResult { exit_code: 1, stderr }
    expect race() == "4-1, no limit, refused_report"

    use_election(precincts: "P1 P2 P3 P4")
    expect poll() == "" and race() == "5-2, no limit"
  })
}

test "a setting or a file that can't be used leaves the map alone" {
  with_newsroom(() => {
    expect poll(county: [part("P1", 10, 4, 1)]) == "" and race() == "4-1, no limit"
    expect complaint("STATE_URL= poll night") == "STATE_URL isn't set"
    expect complaint("COUNTY_URL=county poll night").contains("COUNTY_URL")
    expect complaint("poll day") == "day/election.json: no such file or folder"

    use_election(precincts: "P01 P2 P3")
    expect complaint("poll night")
      == "the reports in desk.bin don't fit election.json: county alder has no precinct P1"

    write_file("night/desk.bin", "junk")
    expect complaint("poll night") == "desk.bin is damaged"
    expect race() == "4-1, no limit" and read_file("night/desk.bin") == "junk"
  })
}

// Polls a report of 40-10, and then a jump, which becomes hold 1.
fn hold_a_jump() {
  expect poll(county: [part("P1", 10, 40, 10)]) == "" and race() == "40-10, no limit"
  publish("county", rows([part("P1", 20, 4000, 10)]))
  expect run_command("poll night") == CommandResult { stdout: "1 report is held.\n" }
  expect race() == "40-10, no limit, held_report"
}

test "an approved jump goes on the map at once" {
  with_newsroom(() => {
    hold_a_jump()
    expect run_command("holds night").stdout
      .starts_with("Hold 1: mayor, alder, precinct P1: it adds")
    expect run_command("approve night 1") == CommandResult { stdout: "Hold 1 is approved.\n" }
    expect race() == "4000-10, no limit"
    expect run_command("holds night") == CommandResult { stdout: "Nothing is held.\n" }
  })
}

test "a rejected jump stays off the map, whichever server repeats it" {
  with_newsroom(() => {
    hold_a_jump()
    expect run_command("reject night 1") == CommandResult { stdout: "Hold 1 is rejected.\n" }
    publish("state", rows([part("P1", 25, 4000, 10)]))
    expect run_command("poll night") == CommandResult {} and race() == "40-10, no limit"
  })
}

test "an editor can't approve figures that have changed since they looked" {
  with_newsroom(() => {
    hold_a_jump()
    expect poll(county: [part("P1", 30, 9000, 10)]) == "1 report is held."
      and race() == "40-10, no limit, held_report"
    result = run_command("approve night 1")
    expect result.exit_code == 1 and result.stderr.contains("given way to a newer report")
    expect race() == "40-10, no limit, held_report"
  })
}

test "a poller keeps going through an outage, a broken election file and an editor's decision" {
  with_newsroom(() => {
    expect run_command("poll night --every 0s").stderr.contains("more than 0s")
    expect complaint("poll day --every 30s").contains("no such file")

    poller = start_command("poll night --every 30s")
    wait(5s)
    set_peer("state", :status(500))
    publish("county", rows([part("P1", 10, 40, 10), part("P2", 10, 4000, 0)]))
    wait(30s)
    expect race() == "40-10, no limit, held_report"

    write_file("night/election.json", "\{")
    wait(30s)
    expect poller.stderr().contains("election.json: ")

    use_election()
    expect run_command("approve night 1").exit_code == 0
    publish("county", rows([part("P1", 20, 50, 10), part("P2", 10, 4000, 0)]))
    wait(30s)
    expect race() == "4050-10, no limit" and poller.exit_code() is none
    poller.signal(:term)
  })
}

test "whatever fails during a poll, the map is whole and no report is lost" {
  with_newsroom(() => {
    expect poll(state: [part("P1", 10, 40, 10)]) == "" and race() == "40-10, no limit"

    publish("state", [])
    publish("county", rows([part("P2", 20, 5, 5)]))
    result = simulate(() => run_command("poll night"))
    expect race() == "45-15, no limit" or (result.exit_code != 0 and race() == "40-10, no limit")
    expect poll() == "" and race() == "45-15, no limit"
  })
}

test "whatever fails during an approval, the map never shows more than is saved" {
  with_newsroom(() => {
    hold_a_jump()
    result = simulate(() => run_command("approve night 1"))
    was_shown = race() == "4000-10, no limit"
    is_still_held = run_command("holds night").stdout.starts_with("Hold 1")
    expect was_shown or result.exit_code != 0
    expect not (was_shown and is_still_held)
    expect poll() == if is_still_held { "1 report is held." } else { "" }
    expect race()
      == if is_still_held { "40-10, no limit, held_report" } else { "4000-10, no limit" }
  })
}

test "a poll that was sent an old feed doesn't undo a quicker one" {
  with_newsroom(() => {
    publish("county", rows([part("P1", 10, 40, 10)]))
    Peers.delay_ms = 5000
    slow = start_command("poll night")
    wait(1s)

    Peers.delay_ms = 0
    expect poll(county: [part("P1", 20, 50, 10)]) == ""
      and race() == "50-10, no limit"
      and slow.exit_code() is none
    expect slow.wait_for_exit(1m) == 0 and race() == "50-10, no limit"
  })
}

test "two polls and an editor can act at once" {
  with_newsroom(() => {
    hold_a_jump()
    publish("state", rows([part("P2", 20, 5, 5)]))
    commands: List<Text> = ["poll night", "approve night 1", "poll night"]
    results = simulate(only: [], () => tasks.map(commands, command => run_command(command)))
    expect results.all(result => result.exit_code == 0) and race() == "4005-15, no limit"
  })
}

test "two editors at once act as if one went first" {
  with_newsroom(() => {
    expect poll(county: [part("P1", 20, 4000, 10), part("P2", 20, 4000, 10)])
        == "2 reports are held."
      and race() == "0-0, no limit, held_report"
    other = each("approve night 1", "reject night 2", "holds night")
    check_concurrent("approve night 1", other, reads: ["holds night"])
  })
}

// The state's total has a typo of P3's in it, and arrives before P3's own report, which is left for
// the next poll.
fn total_before_typo(typo_at: Int = 140) {
  early: List<Report> = [limit(130, 6100), part("P1", 130, 400, 500), part("P2", 130, 300, 400)]
  expect poll(county: early) == ""
  expect poll(state: [total("P1 P2 P3", 141, 4700, 1300)]) == ""
  publish("county", rows(early + [part("P3", typo_at, 4000, 400)]))
}

// P3 is hold 1, and the total is hold 2.
fn reject_typo_inside_total() {
  total_before_typo()
  expect poll() == "2 reports are held." and held_ids() == [1, 2]
  editor("reject", 1)
}

test "a total on the map is held along with a precinct in it, and stays held without it" {
  with_newsroom(() => {
    reject_typo_inside_total()
    expect race() == "4700-1300, 100 left, held_report"
    expect poll() == "1 report is held." and held_ids() == [2]
    expect race() == "4700-1300, 100 left, held_report"
  })
}

test "a held total that's sent again after its precinct is mended stays held" {
  with_newsroom(() => {
    reject_typo_inside_total()
    expect poll(county: [part("P3", 149, 400, 400)]) == "1 report is held."
    expect poll(state: [total("P1 P2 P3", 145, 4700, 1300)]) == "1 report is held."
      and held_ids() == [2]
    expect race() == "4700-1300, 100 left, held_report"

    editor("reject", 2)
    expect poll() == "" and race() == "1100-1300, 3700 left"
  })
}

test "a rejected total leaves the map, and a later one that matches its precincts may be lower" {
  with_newsroom(() => {
    reject_typo_inside_total()
    editor("reject", 2)
    expect race() == "700-900, 4500 left"
    expect poll() == "" and race() == "700-900, 4500 left"

    expect poll(county: [part("P3", 149, 400, 400)], state: [total("P1 P2 P3", 150, 1100, 1300)])
        == ""
      and race() == "1100-1300, 3700 left"
  })
}

test "an approved total stays on the map, and isn't held again" {
  with_newsroom(() => {
    reject_typo_inside_total()
    editor("approve", 2)
    expect race() == "4700-1300 unbeatable, 100 left"
    expect poll() == "" and race() == "4700-1300 unbeatable, 100 left"
  })
}

test "a total's hold ends when its precincts take its place" {
  with_newsroom(() => {
    total_before_typo()
    expect poll() == "2 reports are held."
    editor("approve", 1)
    expect held_ids().is_empty() and race() == "4700-1300 unbeatable, 100 left"
    expect which_are_totals() == [false, false, false]
  })
}

test "a newer total is held beside the one on the map" {
  with_newsroom(() => {
    reject_typo_inside_total()
    expect poll(state: [total("P1 P2 P3", 160, 4750, 1320)]) == "2 reports are held."
      and held_ids() == [2, 3]
    editor("reject", 3)
    expect held_ids() == [2] and race() == "4700-1300, 100 left, held_report"
  })
}

test "a total isn't held for a precinct's report that's later than it" {
  with_newsroom(() => {
    total_before_typo(typo_at: 142)
    expect poll() == "1 report is held."
    editor("reject", 1)
    expect race() == "4700-1300 unbeatable, 100 left"
  })
}

// The total arrives first, and precincts that have Birch ahead are left for the next poll.
fn total_before_precincts(sum: Report) {
  expect poll(state: [limit(130, 1000), sum]) == ""
  publish("county", rows([part("P1", 129, 50, 450), part("P2", 129, 50, 450)]))
}

test "a total on the map is held when its precincts have more votes for a choice" {
  with_newsroom(() => {
    total_before_precincts(total("P1 P2", 130, 900, 100))
    expect poll() == "1 report is held." and race() == "900-100, 0 left, held_report"
    editor("reject", 1)
    expect race() == "100-900 unbeatable, 0 left"
  })
}

test "a total isn't held for precincts from before its correction" {
  with_newsroom(() => {
    total_before_precincts(corrected(total("P1 P2", 130, 900, 100), 130))
    expect poll() == "" and race() == "900-100 unbeatable, 0 left"
  })
}

// An earlier release saved this after the typo in `total_before_typo`, with only P3 held.
const unreviewed_desk: [u8] = embed "../saved_samples/unreviewed_total.bin"

test "a total that an earlier release left on the map is held, though no feed has changed" {
  with_newsroom(() => {
    write_file("night/desk.bin", unreviewed_desk)
    expect held_ids() == [1, 2]
    editor("reject", 1)
    expect held_ids() == [2] and race() == "4700-1300, 100 left, held_report"
    editor("reject", 2)
    expect race() == "700-900, 4500 left"
  })
}

test "two servers that differ about one time are put to an editor, even if one is held already" {
  with_newsroom(() => {
    expect poll(county: [limit(0, 1000), part("P1", 5, 300, 50)]) == ""
    expect poll(county: [part("P1", 10, 100, 900)], state: [part("P1", 10, 900, 100)])
        == "1 report is held."
      and race() == "900-100, 0 left, held_report"
    expect run_command("holds night").stdout.contains("differs from a report with the same time")

    editor("approve", 1)
    expect poll() == "" and race() == "100-900 unbeatable, 0 left"
  })
}

test "rejecting a later copy of the total on the map takes those figures off it" {
  with_newsroom(() => {
    total_before_typo(typo_at: 142)
    expect poll() == "1 report is held."
    expect poll(state: [total("P1 P2 P3", 143, 4700, 1300)]) == "2 reports are held."
    editor("reject", 1)
    editor("reject", 2)
    expect race() == "700-900, 4500 left"
    expect poll() == "" and race() == "700-900, 4500 left"

    editor("approve", 2)
    expect race() == "4700-1300 unbeatable, 100 left"
  })
}

test "a lagging total with a typo in it stays held after the county has mended the precinct" (
  is_rejected: Bool,
) {
  with_newsroom(() => {
    early = [limit(130, 6100), total("P1 P2 P3", 132, 710, 910)]
    expect poll(county: [part("P3", 140, 4000, 400)], state: early) == "1 report is held."
    expect poll(state: [total("P1 P2 P3", 141, 4700, 1300)]) == "2 reports are held."
    if is_rejected { editor("reject", 1) }

    expect poll(county: [part("P3", 149, 400, 400)]) == "1 report is held."
    expect poll(state: [total("P1 P2 P3", 141, 4700, 1300), limit(141, 6100)])
        == "1 report is held."
      and race() == "710-910, 4480 left, held_report"

    expect poll(state: [total("P1 P2 P3", 150, 1100, 1300)]) == ""
      and race() == "1100-1300, 3700 left"
  })
}

test "a total doesn't quietly undo the approval of a lower precinct" {
  with_newsroom(() => {
    (one, two) = (part("P1", 2, 900, 100), part("P2", 4, 100, 300))
    expect poll(state: [limit(0, 1500), one, two, total("P1 P2", 5, 1000, 400)]) == ""

    // It's a conflict at the same time, and a drop at a later one.
    expect poll(county: [part("P1", each(2, 3), 90, 100)]) == "1 report is held."
    editor("approve", 1)
    expect race() == "1000-400, 100 left, held_report"

    expect poll(state: [total("P1 P2", 6, 1001, 400)]) == "2 reports are held."
    editor("reject", 2)
    expect poll() == "1 report is held." and race() == "190-400, 910 left, held_report"
  })
}

// A total with one more vote follows a rejected one, and is hold 3.
fn total_after_rejected_one() {
  reject_typo_inside_total()
  editor("reject", 2)
  expect poll(county: [part("P3", 149, 400, 400)]) == ""
  expect poll(state: [total("P1 P2 P3", 151, 4701, 1300)]) == "1 report is held."
    and held_ids() == [3]
}

test "a total that follows a rejected one is held, until one matches its precincts" {
  with_newsroom(() => {
    total_after_rejected_one()
    expect race() == "1100-1300, 3700 left, held_report"
    expect run_command("holds night").stdout.trim() == """
      Hold 3: mayor, alder, total: it follows a doubted total
        held:     6001 ballots, ash 4701, birch 1300, in 3 parts, from the state as of 2027-03-01T02:31:00.000Z
        accepted: nothing
        parts:    2400 ballots, ash 1100, birch 1300, in 3 of 3 parts, as of 2027-03-01T02:10:00.000Z to 2027-03-01T02:29:00.000Z
      """

    expect poll(state: [total("P1 P2 P3", 155, 1100, 1300)]) == ""
    expect poll(state: [total("P1 P2 P3", 160, 1200, 1350)]) == ""
      and race() == "1200-1350, 3550 left"
  })
}

test "a corrected total that follows a rejected one is held too, and its approval ends the doubt" {
  with_newsroom(() => {
    total_after_rejected_one()
    expect poll(state: [corrected(total("P1 P2 P3", 155, 1150, 1320), 155)]) == "1 report is held."
      and held_ids() == [4]
      and race() == "1100-1300, 3700 left, held_report"

    editor("approve", 4)
    expect race() == "1150-1320, 3630 left"
    expect poll(state: [corrected(total("P1 P2 P3", 160, 1200, 1350), 155)]) == ""
      and race() == "1200-1350, 3550 left"
  })
}

// The total on the map is hold 1, and the one that follows it is hold 2.
fn total_after_held_one() {
  expect poll(state: [limit(130, 1700), total("P1 P2", 130, 1400, 100)]) == ""
  expect poll(county: [part("P1", 129, 50, 150)]) == "1 report is held."
  expect poll(state: [total("P1 P2", 135, 1450, 200)]) == "2 reports are held."
    and held_ids() == [1, 2]
}

test "a total that follows one that's held on the map waits until that one is approved" {
  with_newsroom(() => {
    total_after_held_one()
    expect race() == "1400-100, 200 left, held_report"
    editor("approve", 1)
    expect poll() == "" and race() == "1450-200 unbeatable, 50 left"
  })
}

test "a total that follows one that's held on the map stays held when that one is rejected" {
  with_newsroom(() => {
    total_after_held_one()
    editor("reject", 1)
    expect held_ids() == [2] and race() == "50-150, 1500 left, held_report"
    expect poll() == "1 report is held." and held_ids() == [2]
  })
}

// An earlier release saved this after rejecting the total at 141, which the state repeated at 153.
const rejected_total_desk: [u8] = embed "../saved_samples/rejected_total.bin"

test "a total that was rejected under an earlier release holds the next one" {
  with_newsroom(() => {
    write_file("night/desk.bin", rejected_total_desk)
    expect poll(state: [total("P1 P2 P3", 151, 4701, 1300)]) == "1 report is held."
      and race() == "1100-1300, 3700 left, held_report"

    expect poll(state: [total("P1 P2 P3", 152, 1100, 1300), total("P1 P2 P3", 160, 1200, 1350)])
        == ""
      and race() == "1200-1350, 3550 left"
  })
}

test "a rejected limit is held again each time that it comes with a later date" {
  with_newsroom(() => {
    expect poll(county: [limit(120, 1000), part("P1", 130, 600, 300)]) == ""
    expect poll(state: [limit(120, 2000)]) == "1 report is held."
    editor("reject", 1)

    expect poll(county: [limit(150, 2000), part("P1", 130, 600, 300)]) == "1 report is held."
      and held_ids() == [2]
    expect race() == "600-300, 100 left, held_report"
    editor("reject", 2)
    expect race() == "600-300 unbeatable, 100 left" and poll() == ""

    expect poll(county: [limit(160, 2000), part("P1", 130, 600, 300)]) == "1 report is held."
    editor("approve", 3)
    expect race() == "600-300, 1100 left"
  })
}

// An earlier release saved this after rejecting a limit of 2,000 at 120, and ignoring it at 150.
const rejected_limit_desk: [u8] = embed "../saved_samples/rejected_limit.bin"

test "a limit that was rejected under an earlier release is held again if it's later" {
  with_newsroom(() => {
    write_file("night/desk.bin", rejected_limit_desk)
    expect poll(state: [limit(120, 2000)]) == ""
    expect poll(state: [limit(150, 2000)]) == "1 report is held."
      and race() == "600-300, 100 left, held_report"
  })
}

test "a correction that arrives after a later copy without it gives a caution" {
  with_newsroom(() => {
    expect poll(state: [limit(140, 2600), part("P1", 140, 1400, 100), part("P2", 140, 300, 700)])
      == ""
    expect poll(county: [corrected(part("P1", 135, 140, 100), 135)]) == ""
      and race() == "1700-800, 100 left, outdated_figures"
    expect poll(county: []) == "" and race() == "1700-800, 100 left, outdated_figures"

    expect poll(county: [corrected(part("P1", 145, 140, 100), 135)]) == "1 report is held."
    expect run_command("holds night").stdout.contains("it lowers a count")
    editor("approve", 1)
    expect race() == "440-800, 1360 left"
  })
}

test "a lagging total with a typo in it is held after the county has declared its correction" {
  with_newsroom(() => {
    expect poll(county: [limit(130, 6100), part("P1", 130, 400, 500), part("P2", 130, 300, 400)])
      == ""
    expect poll(state: [total("P1 P2 P3", 132, 800, 1000)]) == ""
    expect poll(county: [part("P3", 140, 4000, 400)]) == "1 report is held."
    expect poll(county: [corrected(part("P3", 149, 400, 400), 149)]) == ""

    expect poll(state: [total("P1 P2 P3", 141, 4700, 1300)]) == "1 report is held."
    expect race() == "800-1000, 4300 left, held_report, outdated_figures, 600 waiting"
  })
}

// The state has stopped, and its last total hides newer precincts.
fn frozen_county() {
  expect poll(county: early_total()) == ""
  expect output("behind night") == "Nothing is waiting."
  expect poll(county: newer_precincts()) == ""
}

fn frozen_county_set_aside() {
  frozen_county()
  expect output("set-aside night alder") == "mayor, alder: totals set aside"
}

test "a county whose totals are set aside runs on its precincts" {
  with_newsroom(() => {
    frozen_county()
    expect race() == "600-600, 1800 left, 1500 waiting"
    expect output("behind night") == "mayor, alder: 1500 waiting"
    for _ in 0..2 {
      expect output("set-aside night alder") == "mayor, alder: totals set aside"
      expect race() == "800-1900 unbeatable, 300 left, set aside"
    }

    expect which_are_totals() == [false, false, false]
  })
}

test "totals can't be restored until one has caught up with the precincts" {
  with_newsroom(() => {
    frozen_county_set_aside()
    for command in ["restore night alder", "restore night alder --allow-fall"] {
      expect refusal(command)
        == "mayor, alder: restoring would put a total in place of a newer report"
    }

    expect poll(county: [total("P1 P2 P3", 160, 850, 1950)]) == ""
    expect race() == "800-1900 unbeatable, 300 left, set aside, 100 waiting"
    for _ in 0..2 {
      expect output("restore night alder") == "mayor, alder: totals restored"
      expect race() == "850-1950 unbeatable, 200 left"
    }
  })
}

test "a switch applies to all of a county's contests or none, unless one is named" {
  with_newsroom(() => {
    use_election(contests: "clerk mayor")
    expect poll(county: early_total()) == ""
    expect poll(county: [part("P1", 125, 200, 200)]) == ""
    expect refusal("set-aside night alder")
      == "mayor, alder: its ballots or a choice's votes would fall, which needs --allow-fall"
    expect refusal("set-aside night elm") == "there's no county elm"
    expect refusal("set-aside night alder --contest sheriff") == "there's no contest sheriff"
    expect refusal("restore night brook --contest mayor") == "contest mayor isn't in county brook"
    expect output("set-aside night brook") == ""
    expect race("clerk") == "0-0, no limit" and race() == "600-600, 1800 left"

    expect output("set-aside night alder --contest clerk") == "clerk, alder: totals set aside"
    expect race("clerk") == "0-0, no limit, set aside" and race() == "600-600, 1800 left"

    expect output("set-aside night alder --allow-fall")
      == "clerk, alder: totals set aside\nmayor, alder: totals set aside"
    expect race("clerk") == "0-0, no limit, set aside"
    expect race() == "200-200, 2600 left, set aside, 800 waiting"
    expect output("behind night") == """
      mayor, alder: 800 waiting, totals set aside
      clerk, alder: 0 waiting, totals set aside
      """
  })
}

test "a county can be set aside before the first poll, but not for a contest that's added later" {
  with_newsroom(() => {
    expect output("STATE_URL= COUNTY_URL= set-aside night alder")
      == "mayor, alder: totals set aside"
    expect race() == "0-0, no limit, set aside"

    use_election(contests: "clerk mayor")
    expect poll(county: early_total()) == ""
    expect race("clerk") == "0-0, no limit" and race() == "0-0, 3000 left, set aside, 1200 waiting"
  })
}

test "a total that's held while it's set aside is only listed, and a held precinct still counts" {
  with_newsroom(() => {
    frozen_county_set_aside()
    expect poll(county: [total("P1 P2 P3", 160, 9000, 600)]) == ""
    expect race() == "800-1900 unbeatable, 300 left, set aside"
    expect output("holds night") == """
      Hold 1: mayor, alder, total: its county's totals are set aside
        held:     9600 ballots, ash 9000, birch 600, in 3 parts, from the county as of 2027-03-01T02:40:00.000Z
        accepted: 1200 ballots, ash 600, birch 600, in 3 parts, from the county as of 2027-03-01T02:10:00.000Z
        parts:    2700 ballots, ash 800, birch 1900, in 3 of 3 parts, as of 2027-03-01T02:05:00.000Z to 2027-03-01T02:30:00.000Z
      """

    expect poll(county: [part("P2", 165, 2300, 800)]) == "1 report is held."
    expect race() == "800-1900, 300 left, held_report, set aside"
    expect output("holds night").contains("Hold 2: mayor, alder, precinct P2: it adds more")

    (decision, after) = each(
      ("approve", "800-1900, no limit, held_report, outdated_figures, set aside, 6900 waiting"),
      ("reject", "800-1900, 300 left, held_report, set aside"),
    )

    editor(decision, 1)
    expect held_ids() == [2] and race() == after
  })
}

test "a total that's held on the map can be set aside, and comes back with its hold" {
  with_newsroom(() => {
    expect poll(county: [limit(120, 1700), total("P1 P2", 130, 1400, 100)]) == ""
    expect poll(county: [part("P1", 129, 50, 150)]) == "1 report is held."
    listing = output("holds night")

    expect output("set-aside night alder --allow-fall") == "mayor, alder: totals set aside"
    expect race() == "50-150, 1500 left, set aside, 1300 waiting" and poll() == ""
    expect output("holds night").lines()[1..] == listing.lines()[1..]
    expect refusal("restore night alder").contains("would fall")

    expect output("restore night alder --allow-fall") == "mayor, alder: totals restored"
    expect race() == "1400-100, 200 left, held_report"
    expect output("holds night") == listing and poll() == "1 report is held."
  })
}

test "a total that's set aside gives a caution until its correction reaches a precinct" {
  with_newsroom(() => {
    frozen_county_set_aside()
    expect poll(county: [corrected(total("P1 P2 P3", 160, 1400, 1300), 158)]) == ""
    expect race() == "800-1900, 300 left, outdated_figures, set aside"
    expect poll(county: [corrected(part("P3", 158, 900, 300), 158)]) == ""
    expect race() == "1400-1300, 300 left, set aside"
  })
}

test "another precinct's later correction doesn't end the caution of a total that's set aside" {
  with_newsroom(() => {
    expect output("set-aside night alder") == "mayor, alder: totals set aside"
    later = corrected(part("P2", 130, 900, 0), 130)
    expect poll(county: [limit(120, 1800), part("P1", 124, 900, 0), later]) == ""
    expect poll(county: [corrected(total("P1 P2", 129, 900, 900), 125)]) == ""
    expect race() == "1800-0, 0 left, outdated_figures, set aside"
    expect poll(county: [corrected(part("P1", 125, 0, 900), 125)]) == ""
    expect race() == "900-900, 0 left, set aside"
  })
}

test "a total that's set aside can still show that the limit is too low" {
  with_newsroom(() => {
    frozen_county_set_aside()
    expect poll(county: [total("P1 P2 P3", 160, 1000, 2100)]) == ""
    expect race() == "800-1900, no limit, set aside, 400 waiting"
    expect poll(county: [limit(165, 3200)]) == ""
    expect race() == "800-1900 unbeatable, 500 left, set aside, 400 waiting"
  })
}

test "a total that's set aside and a batch outside it can break the limit together" {
  with_newsroom(() => {
    expect output("set-aside night alder") == "mayor, alder: totals set aside"
    expect poll(county: [limit(120, 3000), part("P1", 125, 900, 100), part("M1", 125, 1000, 100)])
      == ""
    expect race() == "1900-200 unbeatable, 900 left, set aside"
    expect poll(county: [total("P1 P2 P3", 130, 1000, 1800)]) == ""
    expect race() == "1900-200, no limit, set aside, 1800 waiting"
    expect poll(county: [limit(140, 3899)]) == ""
      and race() == "1900-200, no limit, set aside, 1800 waiting"
    expect poll(county: [limit(145, 3900)]) == ""
      and race() == "1900-200, 1800 left, set aside, 1800 waiting"
  })
}

test "setting aside an approved lower total doesn't bring back the mark" {
  with_newsroom(() => {
    expect poll(county: [limit(120, 1700), part("P1", 125, 1400, 100)]) == ""
    expect poll(county: [total("P1", 130, 140, 100)]) == "1 report is held."
    editor("approve", 1)
    expect output("set-aside night alder") == "mayor, alder: totals set aside"
    expect race() == "1400-100, 200 left, outdated_figures, set aside"
  })
}

test "a night that an earlier release saved opens with nothing set aside" {
  with_newsroom(() => {
    write_file("night/desk.bin", unreviewed_desk)
    expect poll() == "2 reports are held." and race() == "4700-1300, 100 left, held_report"
  })
}

test "the help says what set-aside does" {
  with_newsroom(() => {
    expect output("--help").contains("COUNTY  show precincts and batches only")
  })
}

test "behind needs no server, and writes nothing" {
  with_newsroom(() => {
    expect output("STATE_URL= COUNTY_URL= behind night") == "Nothing is waiting."
    expect read_file("night/map.json") is none and read_file_bytes("night/desk.bin") is none
    expect Peers.feeds_sent == 0
  })
}

test "a switch doesn't make the next poll a full one" {
  with_newsroom(() => {
    frozen_county()
    sent = copy Peers.feeds_sent
    expect output("set-aside night alder") == "mayor, alder: totals set aside"
    expect poll() == "" and Peers.feeds_sent == sent
  })
}

test "whatever fails during a switch, it's made in all contests or none, and saved if it's shown" {
  with_newsroom(() => {
    use_election(contests: "clerk mayor")
    expect poll(county: early_total()) == ""
    on_totals = ("0-0, no limit", "600-600, 1800 left")
    on_parts = ("0-0, no limit, set aside", "0-0, 3000 left, set aside, 1200 waiting")
    (command, before, after) =
      each(("set-aside", on_totals, on_parts), ("restore", on_parts, on_totals))
    if command == "restore" { _ = output("set-aside night alder --allow-fall") }

    result = simulate(() => run_command("{command} night alder --allow-fall"))
    shown = (race("clerk"), race())
    expect shown == after or (result.exit_code != 0 and shown == before)

    expect poll() == ""
    saved = (race("clerk"), race())
    expect saved == after or (saved == before and shown == before)
  })
}

test "whatever fails during a poll, totals stay set aside" {
  with_newsroom(() => {
    frozen_county_set_aside()
    publish("state", rows([total("P1 P2 P3", 160, 850, 1950)]))
    _ = simulate(() => run_command("poll night"))
    on_parts = "800-1900 unbeatable, 300 left, set aside"
    expect race() == on_parts or race() == "{on_parts}, 100 waiting"
    expect poll() == "" and race() == "{on_parts}, 100 waiting"
  })
}

test "a switch works beside two polls and another editor" {
  with_newsroom(() => {
    frozen_county()
    expect poll(county: [part("M1", 150, 0, 2001)]) == "1 report is held."
    publish("state", rows([part("P1", 155, 250, 200)]))
    commands: List<Text> = ["poll night", "set-aside night alder", "approve night 1", "poll night"]
    results = simulate(only: [], () => tasks.map(commands, command => run_command(command)))
    expect results.all(result => result.exit_code == 0)
    expect race() == "850-3901, no limit, set aside"
  })
}

test "two switches at once act as if one went first" {
  with_newsroom(() => {
    frozen_county()
    other = each("restore night alder", "set-aside night alder", "behind night")
    check_concurrent("set-aside night alder", other, reads: ["behind night"])
  })
}

fn early_total() -> List<Report> { [limit(120, 3000), total("P1 P2 P3", 130, 600, 600)] }

fn newer_precincts() -> List<Report> {
  [part("P1", 125, 200, 200), part("P2", 150, 300, 800), part("P3", 150, 300, 900)]
}

fn later_total() -> List<Report> { [total("P1 P2 P3", 160, 850, 1950)] }

fn caught_up_with_precincts() {
  use_election(contests: "clerk mayor", counties: "alder brook")
  expect poll(county: early_total()) == ""
  expect output("catch-up night") == "Nothing is waiting."
  expect poll(county: newer_precincts()) == ""
  expect output("catch-up night") == "mayor, alder: totals set aside, 1500 added"
  expect race() == "800-1900, 300 left, set aside"
}

test "catch-up sets totals aside, and restores them once they're ahead" {
  with_newsroom(() => {
    caught_up_with_precincts()
    expect output("catch-up night") == "Nothing is waiting."
    expect race() == "800-1900, 300 left, set aside"

    expect poll(county: later_total()) == ""
    expect output("catch-up night") == "mayor, alder: totals restored, 100 added"
    expect race() == "850-1950, 200 left"
  })
}

// Both contests in Brook are behind their precincts, and mayor in Alder is behind its total.
fn three_races_behind() {
  caught_up_with_precincts()
  early = early_total()
  publish(
    "county",
    rows(early, "clerk") + rows(early, "clerk", "brook") + rows(early, "mayor", "brook"),
  )
  expect poll() == ""

  precincts = newer_precincts()
  in_brook = rows(precincts, "mayor", "brook") + rows(precincts, "clerk", "brook")
  publish("county", rows(later_total()) + in_brook + rows(precincts[..1], "clerk"))
  expect poll() == ""
}

test "catch-up switches both ways in behind's order, and leaves a race with nothing waiting" {
  with_newsroom(() => {
    three_races_behind()
    expect output("catch-up night") == """
      clerk, brook: totals set aside, 1500 added
      mayor, brook: totals set aside, 1500 added
      mayor, alder: totals restored, 100 added
      """

    expect race("clerk", "alder") == "600-600, 1800 left"
    expect race("clerk", "brook") == "800-1900, 300 left, set aside"
    expect race("mayor", "brook") == "800-1900 unbeatable, 300 left, set aside"
    expect race("mayor", "alder") == "850-1950 unbeatable, 200 left"
  })
}

test "catch-up skips a race whose votes would fall, unless that's allowed" {
  with_newsroom(() => {
    use_election(contests: "clerk mayor", counties: "alder brook")
    publish("county", rows(early_total()) + rows(early_total(), "clerk"))
    expect poll() == ""
    lower = [part("P2", 150, 200, 800), part("P3", 150, 200, 900)]
    publish("county", rows(newer_precincts()) + rows(lower, "clerk"))
    expect poll() == ""

    reason = "its ballots or a choice's votes would fall, which needs --allow-fall"
    stderr = "election-table: clerk, alder: {reason}\n"
    stdout = "mayor, alder: totals set aside, 1500 added\n"
    expect run_command("catch-up night") == CommandResult { exit_code: 1, stdout, stderr }
    expect race() == "800-1900, 300 left, set aside"
    expect race("clerk") == "600-600, 1800 left, 900 waiting"
    expect run_command("catch-up night") == CommandResult { exit_code: 1, stderr }

    expect output("catch-up night --allow-fall") == "clerk, alder: totals set aside, 900 added"
    expect race("clerk") == "400-1700, 900 left, set aside"
  })
}

test "catch-up skips a total that's older than one of its precincts, even if a fall is allowed" {
  with_newsroom(() => {
    caught_up_with_precincts()
    expect poll(county: later_total() + [part("P1", 165, 210, 200)]) == ""
    reason = "restoring would put a total in place of a newer report"
    expect run_command(each("catch-up night", "catch-up night --allow-fall"))
      == CommandResult { exit_code: 1, stderr: "election-table: mayor, alder: {reason}\n" }
    expect race() == "810-1900, 290 left, set aside, 90 waiting"
  })
}

test "a held total is only restored by name, and keeps its hold and its caution" {
  with_newsroom(() => {
    reject_typo_inside_total()
    _ = output("set-aside night alder --allow-fall")
    expect reason_for_skip() == total_is_held
    expect output("restore night alder --contest mayor") == "mayor, alder: totals restored"
    expect held_ids() == [2] and race() == "4700-1300, 100 left, held_report"
  })
}

test "catch-up calls no server, and doesn't make the next poll a full one" {
  with_newsroom(() => {
    frozen_county()
    sent = copy Peers.feeds_sent
    expect output("STATE_URL= COUNTY_URL= catch-up night")
      == "mayor, alder: totals set aside, 1500 added"
    expect poll() == "" and Peers.feeds_sent == sent
    expect race() == "800-1900 unbeatable, 300 left, set aside"
  })
}

test "a crash leaves all of a catch-up's switches saved, or none" {
  with_newsroom(() => {
    three_races_behind()
    check_all_or_nothing("catch-up night", reads: ["behind night"], ignored_files: [
      "night/map.json",
    ])
  })
}

fn three_races() -> List<Text> { [race("clerk", "brook"), race("mayor", "brook"), race()] }

test "whatever fails during a catch-up, what's shown is saved, and the next one finishes the map" {
  with_newsroom(() => {
    three_races_behind()
    before = three_races()
    result = simulate(() => run_command("catch-up night"))
    shown = three_races()

    again = output("catch-up night")
    expect three_races() == [
      "800-1900, 300 left, set aside",
      "800-1900 unbeatable, 300 left, set aside",
      "850-1950 unbeatable, 200 left",
    ]

    if shown == before {
      expect result.exit_code != 0 and result.stdout == ""
    } else {
      expect shown == three_races() and again == "Nothing is waiting."
    }
  })
}

test "a catch-up beside a poll prints what the county gained, whichever goes first" {
  with_newsroom(() => {
    frozen_county()
    publish("state", rows([each(part("P1", 155, 250, 200), total("P1 P2 P3", 160, 850, 1950))]))
    check_concurrent("catch-up night", "poll night", reads: ["behind night"])
  })
}

test "a catch-up beside another editor acts as if one went first" {
  with_newsroom(() => {
    three_races_behind()
    other = each("catch-up night", "set-aside night brook", "restore night alder")
    check_concurrent("catch-up night", other, reads: ["behind night"])
  })
}

test "catch-up works while a poller runs" {
  with_newsroom(() => {
    frozen_county()
    poller = start_command("poll night --every 30s")
    wait(5s)
    expect output("catch-up night") == "mayor, alder: totals set aside, 1500 added"

    publish("state", rows(later_total()))
    wait(30s)
    expect race() == "800-1900 unbeatable, 300 left, set aside, 100 waiting"
    expect output("catch-up night") == "mayor, alder: totals restored, 100 added"
    wait(30s)
    expect race() == "850-1950 unbeatable, 200 left" and poller.exit_code() is none
    poller.signal(:term)
  })
}

// P1 has a typo for 140/100, which only the corrected total mends.
fn uncorrected_precincts(at: Int) -> List<Report> {
  [part("P1", at, 1400, 100), part("P2", at, 300, 700)]
}

fn corrected_total() -> Report { corrected(total("P1 P2", 135, 440, 800), 135) }

test "precincts that undo a total's correction give a caution, whichever comes first" {
  with_newsroom(() => {
    first = [limit(120, 2600)]
    polls: List<List<Report>> = match each(0..3) {
      0 => [first + uncorrected_precincts(140), [corrected_total()]]
      1 => [first + uncorrected_precincts(125), [corrected_total()], uncorrected_precincts(140)]
      else => [
        first + uncorrected_precincts(125) + [total("P1 P2", 140, 1700, 800)],
        [corrected_total()],
      ]
    }

    for reports in polls { expect poll(county: reports) == "" }
    expect race() == "1700-800, 100 left, outdated_figures"
    expect poll(county: []) == "" and race() == "1700-800, 100 left, outdated_figures"
  })
}

test "rejecting a total doesn't lose the correction in the one before it" {
  with_newsroom(() => {
    typo = corrected(total("P1 P2 P3", 141, 2040, 900), 135)
    expect poll(county: [limit(120, 3000)] + uncorrected_precincts(125)) == ""
    expect poll(county: [corrected_total()]) == ""
    expect poll(county: [typo]) == ""
    expect poll(county: [part("P3", 140, 1600, 100)]) == "2 reports are held."
    editor("reject", 1)
    editor("reject", 2)
    expect race() == "1700-800, 500 left, outdated_figures"

    expect poll(county: [corrected(part("P1", 135, 140, 100), 135)]) == ""
    expect race() == "440-800, 1760 left"
  })
}

// An earlier release saved this after P1 900/100 and P2 300/700 at 140, and then `corrected_total`.
const waiting_correction_desk: [u8] = embed "../saved_samples/waiting_correction.bin"

test "a total's correction that an earlier release left waiting gives a caution" {
  with_newsroom(() => {
    write_file("night/desk.bin", waiting_correction_desk)
    expect poll() == "" and race() == "1200-800, 600 left, outdated_figures"
  })
}

// The same night went on. The editor overruled `corrected_total`, and P3's correction at 125. Then
// M1 50/0 came at 145, and a stale copy of it that was corrected at 144.
const stale_corrections_desk: [u8] = embed "../saved_samples/stale_corrections.bin"

test "stale corrections stand or stay overruled as an earlier release saved them" {
  with_newsroom(() => {
    write_file("night/desk.bin", stale_corrections_desk)
    expect poll(county: [corrected_total(), corrected(part("P3", 125, 1, 1), 125)]) == ""
    expect race() == "1255-805, 540 left, outdated_figures"
    expect poll(county: [corrected(part("M1", 146, 50, 0), 144)]) == ""
    expect race() == "1255-805, 540 left"
  })
}

// Why catch-up skips the mayor's race, with or without --allow-fall. The race has to stay as it is.
fn reason_for_skip() -> Text {
  before = race()
  result = run_command("catch-up night")
  expect result.exit_code == 1 and result.stdout == ""
  expect run_command("catch-up night --allow-fall") == result
  expect race() == before
  result.stderr.trim().strip_prefix("election-table: mayor, alder: ") else panic("it isn't named")
}

const would_be_outdated = "the switch would leave outdated figures on the map"
const total_is_held = "its total is held, and waits for an editor"

// P1 was really 140/0, but only the total says so.
fn precincts_before_corrected_total() {
  precincts = [part("P1", 124, 1400, 0), part("P2", 124, 100, 100), part("P3", 124, 0, 1400)]
  expect poll(county: [limit(120, 4300)] + precincts) == ""
  expect poll(county: [corrected(total("P1 P2 P3", 126, 240, 1500), 125)]) == ""
}

fn second_correction() {
  reports = [total("P1 P2 P3", 131, 1440, 1550), part("P2", 132, 1300, 150)]
  expect poll(county: reports.map(report => corrected(report, 130))) == ""
}

test "catch-up doesn't put precincts from before a correction in place of the total" {
  with_newsroom(() => {
    precincts_before_corrected_total()
    expect reason_for_skip() == would_be_outdated and race() == "240-1500, 2560 left, 1260 waiting"
    expect output("behind night") == "mayor, alder: 1260 waiting"

    second_correction()
    expect reason_for_skip() == would_be_outdated and race() == "1440-1550, 1310 left, 1260 waiting"
    expect output("set-aside night alder --allow-fall") == "mayor, alder: totals set aside"
    expect race() == "2700-1550, 50 left, outdated_figures, set aside"
  })
}

test "catch-up sets a corrected total aside once its precincts have its corrections" {
  with_newsroom(() => {
    precincts_before_corrected_total()
    second_correction()
    expect poll(county: [corrected(part("P1", 125, 140, 0), 125), part("P3", 140, 0, 1500)]) == ""
    expect output("catch-up night") == "mayor, alder: totals set aside, 100 added"
    expect race() == "1440-1650, 1210 left, set aside"
  })
}

test "catch-up doesn't undo the approval of a lower total" {
  with_newsroom(() => {
    expect poll(county: [limit(120, 1700), part("P1", 125, 1400, 100)]) == ""
    expect poll(county: [total("P1", 130, 140, 100)]) == "1 report is held."
    editor("approve", 1)
    expect reason_for_skip() == would_be_outdated and race() == "140-100, 1460 left, 1260 waiting"
  })
}

test "catch-up doesn't set a held total aside until an editor has decided on it" {
  with_newsroom(() => {
    expect poll(county: [limit(120, 2000), total("P1 P2", 130, 440, 500)]) == ""
    expect poll(county: [part("P1", 129, 1400, 100), part("P2", 129, 40, 400)])
      == "1 report is held."
    expect reason_for_skip() == total_is_held
    expect race() == "440-500, 1060 left, held_report, 1000 waiting"

    editor("approve", 1)
    expect reason_for_skip() == would_be_outdated
  })
}

test "catch-up doesn't restore a held total that an editor has set aside" {
  with_newsroom(() => {
    early = [limit(120, 6000), part("P1", 130, 300, 100), part("P2", 130, 400, 100)]
    expect poll(county: early) == ""
    expect poll(county: [total("P1 P2 P3", 141, 4700, 300)]) == ""
    expect poll(county: [part("P3", 140, 4000, 100)]) == "2 reports are held."
    expect output("set-aside night alder --allow-fall") == "mayor, alder: totals set aside"
    expect reason_for_skip() == total_is_held
    expect race() == "700-200, 5100 left, held_report, set aside, 4100 waiting"

    editor("approve", 2)
    expect output("catch-up night") == "mayor, alder: totals restored, 4100 added"
  })
}

fn total_without_batch() -> Report { corrected(total("P1", 140, 310, 700), 140) }

test "a corrected total that leaves out a batch is held, and gives a caution if it's approved" {
  with_newsroom(() => {
    early = [limit(120, 2700), part("P1", 125, 300, 700), part("M1", 125, 1400, 100)]
    expect poll(county: early) == ""
    expect poll(county: [corrected(total("P1 M1", 130, 440, 800), 130)]) == ""
    expect poll(county: [total_without_batch()]) == "1 report is held."
    expect output("holds night").contains("it leaves out a precinct or batch")
    expect race() == "440-800, 1460 left, held_report, 1260 waiting"

    editor("approve", 1)
    expect race() == "1710-800, 190 left, outdated_figures"
    expect poll(county: [corrected(part("M1", 130, 140, 100), 130)]) == ""
    expect race() == "450-800, 1450 left"
  })
}

test "a batch that has no report of its own doesn't vanish with a corrected total" {
  with_newsroom(() => {
    expect poll(county: [limit(120, 2700), total("P1 M1", 130, 1700, 800)]) == ""
    expect poll(county: [total_without_batch()]) == "1 report is held."
    expect race() == "1700-800, 200 left, held_report"
  })
}

test "a limit's correction gives a caution if it's stale, and holds a later limit that lacks it" {
  with_newsroom(() => {
    stale = corrected(limit(135, 3000), 135)
    expect poll(county: [part("P1", 130, 600, 300), limit(140, 1000)]) == ""
    expect poll(county: [stale]) == ""
    expect poll(county: []) == ""
    is_set_aside = each(false, true)
    if is_set_aside { _ = output("set-aside night alder") }
    note = if is_set_aside { ", set aside" } else { "" }
    expect race() == "600-300, 100 left, outdated_figures{note}"
    expect poll(county: [corrected(limit(145, 3000), 135)]) == ""
    expect race() == "600-300, 2100 left{note}"

    expect poll(county: [limit(150, 1000)]) == "1 report is held."
    expect output("holds night").contains("limit: it doesn't carry the latest correction")
    expect race() == "600-300, 2100 left, held_report{note}"
    editor("approve", 1)
    expect race() == "600-300 unbeatable, 100 left{note}"
    expect poll(county: [stale]) == "" and race() == "600-300 unbeatable, 100 left{note}"
  })
}
