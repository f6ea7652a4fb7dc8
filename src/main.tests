// These tests run the real main against two fake servers, on a simulated disk, network and clock.
import codec
import json
import sha256
import tasks
import server/scenarios {
  CommandResult, FakeResponse, PeerRequest, Peers, check_all_or_nothing, check_concurrent,
  peer_address, read_file, read_file_bytes, run_command, set_peer, start_command, wait, write_file,
}
import ./reports { Report }
import ./samples { corrected, election_json, feed_json, limit, part, row, total }

with scenarios

shared type Servers { feeds: Map<Text, Text> = Map(), feeds_sent: Int = 0, delay_ms: Int = 0 }

Servers is Peers {
  fn respond(edit self, request: PeerRequest) -> FakeResponse {
    body = @feeds.get(request.peer) else feed_json([])
    etag = json.quote(codec.hex(sha256.sha256(body)))
    if request.header("if-none-match") == etag { return FakeResponse { status: 304 } }
    @feeds_sent += 1
    FakeResponse { headers: [("etag", etag)], body, delay_ms: @delay_ms }
  }
}

with Peers = Servers {}

fn with_newsroom(scene: fn()) {
  variables: [Str] = ["STATE_URL={peer_address("state")}", "COUNTY_URL={peer_address("county")}"]
  files: [(Str, [u8])] = [("night/election.json", election_json)]
  scenarios.run(main, autostart: false, settings: variables, files: files, scene)
}

fn publish(server: Str, reports: [Report]) {
  Peers.feeds[server] = feed_json(reports.map(report => row(report)))
}

fn written_map() -> json.Doc {
  json.parse(read_file("night/map.json") else panic("there's no map"))
}

fn mayor_in(map: json.Doc) -> json.Node {
  found = map.at("contests").items().first_where(contest => contest.at("id").text() == "mayor")
  found else panic("there's no race for mayor")
}

// The mayor's race as the map has it, such as "60-40" or "60-40 unbeatable".
fn mayor() -> Text {
  map = written_map()
  contest = mayor_in(map)
  mark = if contest.at("unbeatable").bool() { " unbeatable" } else { "" }
  "{contest.at("votes").at("ash").int()}-{contest.at("votes").at("birch").int()}{mark}"
}

fn mayor_after_poll() -> Text {
  expect run_command("poll night").exit_code == 0
  mayor()
}

test "a night with a lagging state, a correction and a late batch" {
  with_newsroom(() => {
    expect mayor_after_poll() == "0-0"

    (one, two) = (part("P1", 10, 400, 100), part("P2", 20, 300, 200))
    publish("county", [limit(0, 1500), one, two])
    publish("state", [total("P1", 15, 400, 100)])
    expect mayor_after_poll() == "700-300"

    publish("state", [total("P1 P2", 25, 700, 300), limit(25, 1300)])
    expect mayor_after_poll() == "700-300 unbeatable"

    fixed = corrected(part("P2", 30, 200, 300), 30)
    publish("county", [one, fixed])
    publish("state", [one, two, total("P1 P2", 25, 700, 300)])
    expect mayor_after_poll() == "600-400"

    publish("county", [one, fixed, part("M1", 40, 150, 50)])
    expect mayor_after_poll() == "750-450 unbeatable"

    // A cache serves the evening's first feed again.
    publish("county", [limit(0, 1500), one, two])
    expect mayor_after_poll() == "750-450 unbeatable"
  })
}

test "a feed that hasn't changed isn't sent again" {
  with_newsroom(() => {
    publish("county", [part("P1", 10, 4, 1)])
    expect mayor_after_poll() == "4-1" and Peers.feeds_sent == 2
    expect mayor_after_poll() == "4-1" and Peers.feeds_sent == 2

    publish("state", [part("P2", 10, 1, 1)])
    expect mayor_after_poll() == "5-2" and Peers.feeds_sent == 3
  })
}

test "when a server fails, its reports stay and the other's are taken" {
  with_newsroom(() => {
    publish("state", [part("P1", 10, 4, 1)])
    expect mayor_after_poll() == "4-1"

    set_peer("state", :status(503))
    publish("county", [part("P2", 10, 1, 1)])
    stderr = "election-table: state server: it responded with status 503\n"
    expect run_command("poll night") == CommandResult { exit_code: 1, stderr }
    expect mayor() == "5-2"
    expect written_map().at("servers").item(1).at("error").text() == "it responded with status 503"
  })
}

test "a refused report is taken once the election file has its precinct" {
  with_newsroom(() => {
    publish("county", [part("P1", 10, 4, 1), part("P4", 10, 1, 1)])
    stderr = "election-table: county server: report 2: county alder has no precinct P4\n"
    expect run_command("poll night") == CommandResult { exit_code: 1, stderr }
    expect mayor() == "4-1"

    write_file("night/election.json", election_json.replace(`"P3"`, `"P3", "P4"`))
    expect mayor_after_poll() == "5-2"
  })
}

fn complaint(command: Str) -> Text {
  result = run_command(command)
  expect result.exit_code == 2
  result.stderr.trim().trim_prefix("election-table: ")
}

test "a setting or a file that can't be used leaves the map alone" {
  with_newsroom(() => {
    publish("county", [part("P1", 10, 4, 1)])
    expect mayor_after_poll() == "4-1"
    expect complaint("STATE_URL= poll night") == "STATE_URL isn't set"
    expect complaint("COUNTY_URL=county poll night").contains("COUNTY_URL")
    expect complaint("poll day") == "day/election.json: no such file or folder"

    write_file("night/election.json", election_json.replace("P1", "P01"))
    expect complaint("poll night")
      == "the reports in desk.bin don't fit election.json: county alder has no precinct P1"

    write_file("night/desk.bin", "junk")
    expect complaint("poll night") == "desk.bin is damaged"
    expect mayor() == "4-1" and read_file("night/desk.bin") == "junk"
  })
}

// Polls a report of 40-10, and then a jump, which becomes hold 1.
fn hold_a_jump() {
  publish("county", [part("P1", 10, 40, 10)])
  expect mayor_after_poll() == "40-10"
  publish("county", [part("P1", 20, 4000, 10)])
  expect run_command("poll night") == CommandResult { stdout: "1 report is held.\n" }
  expect mayor() == "40-10"
}

test "an approved jump goes on the map at once" {
  with_newsroom(() => {
    hold_a_jump()
    expect run_command("holds night").stdout
      .starts_with("Hold 1: mayor, alder, precinct P1: it adds")
    expect run_command("approve night 1") == CommandResult { stdout: "Hold 1 is approved.\n" }
    expect mayor() == "4000-10"
    expect run_command("holds night") == CommandResult { stdout: "Nothing is held.\n" }
  })
}

test "a rejected jump stays off the map, whichever server repeats it" {
  with_newsroom(() => {
    hold_a_jump()
    expect run_command("reject night 1") == CommandResult { stdout: "Hold 1 is rejected.\n" }
    publish("state", [part("P1", 25, 4000, 10)])
    expect run_command("poll night") == CommandResult {} and mayor() == "40-10"
  })
}

test "an editor can't approve figures that have changed since they looked" {
  with_newsroom(() => {
    hold_a_jump()
    publish("county", [part("P1", 30, 9000, 10)])
    expect mayor_after_poll() == "40-10"
    result = run_command("approve night 1")
    expect result.exit_code == 1 and result.stderr.contains("given way to a newer report")
    expect mayor() == "40-10"
  })
}

test "a poller keeps going through an outage, a broken election file and an editor's decision" {
  with_newsroom(() => {
    expect run_command("poll night --every 0s").stderr.contains("more than 0s")
    expect complaint("poll day --every 30s").contains("no such file")

    poller = start_command("poll night --every 30s")
    wait(5s)
    set_peer("state", :status(500))
    publish("county", [part("P1", 10, 40, 10), part("P2", 10, 4000, 0)])
    wait(30s)
    expect mayor() == "40-10"

    write_file("night/election.json", "\{")
    wait(30s)
    expect poller.stderr().contains("election.json: ")

    write_file("night/election.json", election_json)
    expect run_command("approve night 1").exit_code == 0
    publish("county", [part("P1", 20, 50, 10), part("P2", 10, 4000, 0)])
    wait(30s)
    expect mayor() == "4050-10" and poller.exit_code() is none
    poller.signal(:term)
  })
}

test "whatever fails during a poll, the map is whole and no report is lost" {
  with_newsroom(() => {
    publish("state", [part("P1", 10, 40, 10)])
    expect mayor_after_poll() == "40-10"

    publish("state", [])
    publish("county", [part("P2", 20, 5, 5)])
    result = simulate(() => run_command("poll night"))
    expect mayor() == "45-15" or (result.exit_code != 0 and mayor() == "40-10")
    expect mayor_after_poll() == "45-15"
  })
}

test "whatever fails during an approval, the map never shows more than is saved" {
  with_newsroom(() => {
    hold_a_jump()
    result = simulate(() => run_command("approve night 1"))
    was_shown = mayor() == "4000-10"
    is_still_held = run_command("holds night").stdout.starts_with("Hold 1")
    expect was_shown or result.exit_code != 0
    expect not (was_shown and is_still_held)
    expect mayor_after_poll() == if is_still_held { "40-10" } else { "4000-10" }
  })
}

test "a poll that was sent an old feed doesn't undo a quicker one" {
  with_newsroom(() => {
    publish("county", [part("P1", 10, 40, 10)])
    Peers.delay_ms = 5000
    slow = start_command("poll night")
    wait(1s)

    Peers.delay_ms = 0
    publish("county", [part("P1", 20, 50, 10)])
    expect mayor_after_poll() == "50-10" and slow.exit_code() is none
    expect slow.wait_for_exit(1m) == 0 and mayor() == "50-10"
  })
}

test "two polls and an editor can act at once" {
  with_newsroom(() => {
    hold_a_jump()
    publish("state", [part("P2", 20, 5, 5)])
    commands: List<Text> = ["poll night", "approve night 1", "poll night"]
    results = simulate(only: [], () => tasks.map(commands, command => run_command(command)))
    expect results.all(result => result.exit_code == 0) and mayor() == "4005-15"
  })
}

test "two editors at once act as if one went first" {
  with_newsroom(() => {
    publish("county", [part("P1", 20, 4000, 10), part("P2", 20, 4000, 10)])
    expect mayor_after_poll() == "0-0"
    other = each("approve night 1", "reject night 2", "holds night")
    check_concurrent("approve night 1", other, reads: ["holds night"])
  })
}

// The mayor's race with what's uncounted and its cautions, such as "60-40, 5 left, held_report".
fn mayor_in_full() -> Text {
  map = written_map()
  contest = mayor_in(map)
  most = contest.at("uncounted_at_most").opt_int()
  var facts: List<Text> = [mayor(), if most is some(left) { "{left} left" } else { "no limit" }]
  for caution in contest.at("cautions").items() { facts.push(caution.text()) }
  facts.join(", ")
}

// What a poll prints.
fn polled() -> Text {
  result = run_command("poll night")
  expect result.exit_code == 0
  result.stdout.trim()
}

fn held_ids() -> List<Int> {
  run_command("holds night").stdout
    .lines()
    .filter_map(line => (try line.strip_prefix("Hold ")).cut(':').0.to_int())
}

fn editor(decision: Str, id: Int) { expect run_command("{decision} night {id}").exit_code == 0 }

fn allow_larger_jumps() {
  write_file("night/election.json", election_json.replace("1000", "1500").replace("3000", "5000"))
}

// The state's total has a typo of P3's in it, and arrives before P3's own report, which is left for
// the next poll.
fn total_before_typo(typo_at: Int = 140) {
  allow_larger_jumps()
  early: List<Report> = [limit(130, 6100), part("P1", 130, 400, 500), part("P2", 130, 300, 400)]
  publish("county", early)
  expect polled() == ""
  publish("state", [total("P1 P2 P3", 141, 4700, 1300)])
  expect polled() == ""
  publish("county", early + [part("P3", typo_at, 4000, 400)])
}

// P3 is hold 1, and the total is hold 2.
fn reject_typo_inside_total() {
  total_before_typo()
  expect polled() == "2 reports are held." and held_ids() == [1, 2]
  editor("reject", 1)
}

test "a total on the map is held along with a precinct in it, and stays held without it" {
  with_newsroom(() => {
    reject_typo_inside_total()
    expect mayor_in_full() == "4700-1300, 100 left, held_report"
    expect polled() == "1 report is held." and held_ids() == [2]
    expect mayor_in_full() == "4700-1300, 100 left, held_report"
  })
}

test "a held total that's sent again after its precinct is mended stays held" {
  with_newsroom(() => {
    reject_typo_inside_total()
    publish("county", [part("P3", 149, 400, 400)])
    expect polled() == "1 report is held."
    publish("state", [total("P1 P2 P3", 145, 4700, 1300)])
    expect polled() == "1 report is held." and held_ids() == [2]
    expect mayor_in_full() == "4700-1300, 100 left, held_report"

    editor("reject", 2)
    expect polled() == "" and mayor_in_full() == "1100-1300, 3700 left"
  })
}

test "a rejected total leaves the map, and a later one that matches its precincts may be lower" {
  with_newsroom(() => {
    reject_typo_inside_total()
    editor("reject", 2)
    expect mayor_in_full() == "700-900, 4500 left"
    expect polled() == "" and mayor_in_full() == "700-900, 4500 left"

    publish("county", [part("P3", 149, 400, 400)])
    publish("state", [total("P1 P2 P3", 150, 1100, 1300)])
    expect polled() == "" and mayor_in_full() == "1100-1300, 3700 left"
  })
}

test "an approved total stays on the map, and isn't held again" {
  with_newsroom(() => {
    reject_typo_inside_total()
    editor("approve", 2)
    expect mayor_in_full() == "4700-1300 unbeatable, 100 left"
    expect polled() == "" and mayor_in_full() == "4700-1300 unbeatable, 100 left"
  })
}

test "a total's hold ends when its precincts take its place" {
  with_newsroom(() => {
    total_before_typo()
    expect polled() == "2 reports are held."
    editor("approve", 1)
    expect held_ids().is_empty() and mayor_in_full() == "4700-1300 unbeatable, 100 left"

    map = written_map()
    used = map.at("contests").item(0).at("counties").item(0).at("reports").items()
    expect used.map(report => report.at("is_total").bool()) == [false, false, false]
  })
}

test "a newer total is held beside the one on the map" {
  with_newsroom(() => {
    reject_typo_inside_total()
    publish("state", [total("P1 P2 P3", 160, 4750, 1320)])
    expect polled() == "2 reports are held." and held_ids() == [2, 3]
    editor("reject", 3)
    expect held_ids() == [2] and mayor_in_full() == "4700-1300, 100 left, held_report"
  })
}

test "a total isn't held for a precinct's report that's later than it" {
  with_newsroom(() => {
    total_before_typo(typo_at: 142)
    expect polled() == "1 report is held."
    editor("reject", 1)
    expect mayor_in_full() == "4700-1300 unbeatable, 100 left"
  })
}

// The total arrives first, and precincts that have Birch ahead are left for the next poll.
fn total_before_precincts(sum: Report) {
  allow_larger_jumps()
  publish("state", [limit(130, 1000), sum])
  expect polled() == ""
  publish("county", [part("P1", 129, 50, 450), part("P2", 129, 50, 450)])
}

test "a total on the map is held when its precincts have more votes for a choice" {
  with_newsroom(() => {
    total_before_precincts(total("P1 P2", 130, 900, 100))
    expect polled() == "1 report is held." and mayor_in_full() == "900-100, 0 left, held_report"
    editor("reject", 1)
    expect mayor_in_full() == "100-900 unbeatable, 0 left"
  })
}

test "a total isn't held for precincts from before its correction" {
  with_newsroom(() => {
    total_before_precincts(corrected(total("P1 P2", 130, 900, 100), 130))
    expect polled() == "" and mayor_in_full() == "900-100 unbeatable, 0 left"
  })
}

// An earlier release saved this after the typo in `total_before_typo`, with only P3 held.
const unreviewed_desk: [u8] = embed "saved_samples/unreviewed_total.bin"

test "a total that an earlier release left on the map is held, though no feed has changed" {
  with_newsroom(() => {
    write_file("night/desk.bin", unreviewed_desk)
    expect held_ids() == [1, 2]
    editor("reject", 1)
    expect held_ids() == [2] and mayor_in_full() == "4700-1300, 100 left, held_report"
    editor("reject", 2)
    expect mayor_in_full() == "700-900, 4500 left"
  })
}

test "two servers that differ about one time are put to an editor, even if one is held already" {
  with_newsroom(() => {
    publish("county", [limit(0, 1000), part("P1", 5, 300, 50)])
    expect polled() == ""
    publish("county", [part("P1", 10, 100, 900)])
    publish("state", [part("P1", 10, 900, 100)])
    expect polled() == "1 report is held." and mayor_in_full() == "900-100, 0 left, held_report"
    expect run_command("holds night").stdout.contains("differs from a report with the same time")

    editor("approve", 1)
    expect polled() == "" and mayor_in_full() == "100-900 unbeatable, 0 left"
  })
}

test "rejecting a later copy of the total on the map takes those figures off it" {
  with_newsroom(() => {
    total_before_typo(typo_at: 142)
    expect polled() == "1 report is held."
    publish("state", [total("P1 P2 P3", 143, 4700, 1300)])
    expect polled() == "2 reports are held."
    editor("reject", 1)
    editor("reject", 2)
    expect mayor_in_full() == "700-900, 4500 left"
    expect polled() == "" and mayor_in_full() == "700-900, 4500 left"

    editor("approve", 2)
    expect mayor_in_full() == "4700-1300 unbeatable, 100 left"
  })
}

test "a lagging total with a typo in it stays held after the county has mended the precinct" (
  is_rejected: Bool,
) {
  with_newsroom(() => {
    allow_larger_jumps()
    publish("state", [limit(130, 6100), total("P1 P2 P3", 132, 710, 910)])
    publish("county", [part("P3", 140, 4000, 400)])
    expect polled() == "1 report is held."
    publish("state", [total("P1 P2 P3", 141, 4700, 1300)])
    expect polled() == "2 reports are held."
    if is_rejected { editor("reject", 1) }

    publish("county", [part("P3", 149, 400, 400)])
    expect polled() == "1 report is held."
    publish("state", [total("P1 P2 P3", 141, 4700, 1300), limit(141, 6100)])
    expect polled() == "1 report is held." and mayor_in_full() == "710-910, 4480 left, held_report"

    publish("state", [total("P1 P2 P3", 150, 1100, 1300)])
    expect polled() == "" and mayor_in_full() == "1100-1300, 3700 left"
  })
}

test "a total doesn't quietly undo the approval of a lower precinct" {
  with_newsroom(() => {
    (one, two) = (part("P1", 2, 900, 100), part("P2", 4, 100, 300))
    publish("state", [limit(0, 1500), one, two, total("P1 P2", 5, 1000, 400)])
    expect polled() == ""

    // It's a conflict at the same time, and a drop at a later one.
    publish("county", [part("P1", each(2, 3), 90, 100)])
    expect polled() == "1 report is held."
    editor("approve", 1)
    expect mayor_in_full() == "1000-400, 100 left, held_report"

    publish("state", [total("P1 P2", 6, 1001, 400)])
    expect polled() == "2 reports are held."
    editor("reject", 2)
    expect polled() == "1 report is held." and mayor_in_full() == "190-400, 910 left, held_report"
  })
}

// A total with one more vote follows a rejected one, and is hold 3.
fn total_after_rejected_one() {
  reject_typo_inside_total()
  editor("reject", 2)
  publish("county", [part("P3", 149, 400, 400)])
  expect polled() == ""
  publish("state", [total("P1 P2 P3", 151, 4701, 1300)])
  expect polled() == "1 report is held." and held_ids() == [3]
}

test "a total that follows a rejected one is held, until one matches its precincts" {
  with_newsroom(() => {
    total_after_rejected_one()
    expect mayor_in_full() == "1100-1300, 3700 left, held_report"
    expect run_command("holds night").stdout.trim() == """
      Hold 3: mayor, alder, total: it follows a doubted total
        held:     6001 ballots, ash 4701, birch 1300, in 3 parts, from the state as of 2027-03-01T02:31:00.000Z
        accepted: nothing
        parts:    2400 ballots, ash 1100, birch 1300, in 3 of 3 parts, as of 2027-03-01T02:10:00.000Z to 2027-03-01T02:29:00.000Z
      """

    publish("state", [total("P1 P2 P3", 155, 1100, 1300)])
    expect polled() == ""
    publish("state", [total("P1 P2 P3", 160, 1200, 1350)])
    expect polled() == "" and mayor_in_full() == "1200-1350, 3550 left"
  })
}

test "a corrected total that follows a rejected one is held too, and its approval ends the doubt" {
  with_newsroom(() => {
    total_after_rejected_one()
    publish("state", [corrected(total("P1 P2 P3", 155, 1150, 1320), 155)])
    expect polled() == "1 report is held." and held_ids() == [4] and mayor() == "1100-1300"

    editor("approve", 4)
    expect mayor_in_full() == "1150-1320, 3630 left"
    publish("state", [corrected(total("P1 P2 P3", 160, 1200, 1350), 155)])
    expect polled() == "" and mayor_in_full() == "1200-1350, 3550 left"
  })
}

// The total on the map is hold 1, and the one that follows it is hold 2.
fn total_after_held_one() {
  allow_larger_jumps()
  publish("state", [limit(130, 1700), total("P1 P2", 130, 1400, 100)])
  expect polled() == ""
  publish("county", [part("P1", 129, 50, 150)])
  expect polled() == "1 report is held."
  publish("state", [total("P1 P2", 135, 1450, 200)])
  expect polled() == "2 reports are held." and held_ids() == [1, 2]
}

test "a total that follows one that's held on the map waits until that one is approved" {
  with_newsroom(() => {
    total_after_held_one()
    expect mayor_in_full() == "1400-100, 200 left, held_report"
    editor("approve", 1)
    expect polled() == "" and mayor_in_full() == "1450-200 unbeatable, 50 left"
  })
}

test "a total that follows one that's held on the map stays held when that one is rejected" {
  with_newsroom(() => {
    total_after_held_one()
    editor("reject", 1)
    expect held_ids() == [2] and mayor_in_full() == "50-150, 1500 left, held_report"
    expect polled() == "1 report is held." and held_ids() == [2]
  })
}

// An earlier release saved this after rejecting the total at 141, which the state repeated at 153.
const rejected_total_desk: [u8] = embed "saved_samples/rejected_total.bin"

test "a total that was rejected under an earlier release holds the next one" {
  with_newsroom(() => {
    allow_larger_jumps()
    write_file("night/desk.bin", rejected_total_desk)
    publish("state", [total("P1 P2 P3", 151, 4701, 1300)])
    expect polled() == "1 report is held." and mayor() == "1100-1300"

    publish("state", [total("P1 P2 P3", 152, 1100, 1300), total("P1 P2 P3", 160, 1200, 1350)])
    expect polled() == "" and mayor() == "1200-1350"
  })
}

test "a rejected limit is held again each time that it comes with a later date" {
  with_newsroom(() => {
    publish("county", [limit(120, 1000), part("P1", 130, 600, 300)])
    expect polled() == ""
    publish("state", [limit(120, 2000)])
    expect polled() == "1 report is held."
    editor("reject", 1)

    publish("county", [limit(150, 2000), part("P1", 130, 600, 300)])
    expect polled() == "1 report is held." and held_ids() == [2]
    expect mayor_in_full() == "600-300, 100 left, held_report"
    editor("reject", 2)
    expect mayor_in_full() == "600-300 unbeatable, 100 left" and polled() == ""

    publish("county", [limit(160, 2000), part("P1", 130, 600, 300)])
    expect polled() == "1 report is held."
    editor("approve", 3)
    expect mayor_in_full() == "600-300, 1100 left"
  })
}

// An earlier release saved this after rejecting a limit of 2,000 at 120, and ignoring it at 150.
const rejected_limit_desk: [u8] = embed "saved_samples/rejected_limit.bin"

test "a limit that was rejected under an earlier release is held again if it's later" {
  with_newsroom(() => {
    write_file("night/desk.bin", rejected_limit_desk)
    publish("state", [limit(120, 2000)])
    expect polled() == ""
    publish("state", [limit(150, 2000)])
    expect polled() == "1 report is held." and mayor_in_full() == "600-300, 100 left, held_report"
  })
}

test "a correction that arrives after a later copy without it gives a caution" {
  with_newsroom(() => {
    allow_larger_jumps()
    publish("state", [limit(140, 2600), part("P1", 140, 1400, 100), part("P2", 140, 300, 700)])
    expect polled() == ""
    publish("county", [corrected(part("P1", 135, 140, 100), 135)])
    expect polled() == "" and mayor_in_full() == "1700-800, 100 left, outdated_figures"
    publish("county", [])
    expect polled() == "" and mayor_in_full() == "1700-800, 100 left, outdated_figures"

    publish("county", [corrected(part("P1", 145, 140, 100), 135)])
    expect polled() == "1 report is held."
    expect run_command("holds night").stdout.contains("it lowers a count")
    editor("approve", 1)
    expect mayor_in_full() == "440-800, 1360 left"
  })
}

test "a lagging total with a typo in it is held after the county has declared its correction" {
  with_newsroom(() => {
    allow_larger_jumps()
    publish("county", [limit(130, 6100), part("P1", 130, 400, 500), part("P2", 130, 300, 400)])
    expect polled() == ""
    publish("state", [total("P1 P2 P3", 132, 800, 1000)])
    expect polled() == ""
    publish("county", [part("P3", 140, 4000, 400)])
    expect polled() == "1 report is held."
    publish("county", [corrected(part("P3", 149, 400, 400), 149)])
    expect polled() == ""

    publish("state", [total("P1 P2 P3", 141, 4700, 1300)])
    expect polled() == "1 report is held."
    expect mayor_in_full() == "800-1000, 4300 left, held_report, outdated_figures"
  })
}

// Leaves only these contests in the election, each with Alder as its one county.
fn use_contests(ids: [Str]) {
  contest = `{"name":"A race","choices":{"ash":"Ash","birch":"Birch"},"counties":["alder"]}`
  contests = ids.map(id => json.quote(id) + ":" + contest).join(",")
  allow_larger_jumps()
  counties =
    (read_file("night/election.json") else panic("it was just written")).cut_text(`"contests"`).0
  write_file("night/election.json", counties + `"contests":{` + contests + "}}")
}

// What a poll that brings only these reports prints.
fn poll_of(reports: [Report]) -> Text {
  publish("county", reports)
  polled()
}

// What a command that works prints.
fn output(command: Str) -> Text {
  result = run_command(command)
  expect result.exit_code == 0 and result.stderr == ""
  result.stdout.trim()
}

// Why a switch is refused, which has to leave both files alone.
fn refusal(command: Str) -> Text {
  before = (read_file("night/map.json"), read_file_bytes("night/desk.bin"))
  result = run_command(command)
  expect result.exit_code == 1 and result.stdout == ""
  expect (read_file("night/map.json"), read_file_bytes("night/desk.bin")) == before
  result.stderr.replace("election-table: ", "").trim()
}

// Whether Alder's totals are set aside, in each contest.
fn switches() -> List<Bool> {
  map = written_map()
  map.at("contests")
    .items()
    .map(contest => contest.at("counties").item(0).at("totals_set_aside").bool())
}

// The mayor's race has one county, so the two have the same ballots waiting.
fn waiting() -> Int {
  map = written_map()
  contest = mayor_in(map)
  ballots = contest.at("ballots_waiting").int()
  expect contest.at("counties").item(0).at("ballots_waiting").int() == ballots
  ballots
}

fn first_total() {
  expect poll_of([limit(120, 3000), total("P1 P2 P3", 130, 600, 600)]) == ""
}

// The state has stopped, and its last total hides newer precincts.
fn frozen_county() {
  use_contests(["mayor"])
  first_total()
  expect output("behind night") == "Nothing is waiting."
  precincts = [part("P1", 125, 200, 200), part("P2", 150, 300, 800), part("P3", 150, 300, 900)]
  expect poll_of(precincts) == ""
}

fn frozen_county_set_aside() {
  frozen_county()
  expect output("set-aside night alder") == "mayor, alder: totals set aside"
}

test "a county whose totals are set aside runs on its precincts" {
  with_newsroom(() => {
    frozen_county()
    expect mayor_in_full() == "600-600, 1800 left" and switches() == [false] and waiting() == 1500
    expect output("behind night") == "mayor, alder: 1500 waiting"
    for _ in 0..2 {
      expect output("set-aside night alder") == "mayor, alder: totals set aside"
      expect mayor_in_full() == "800-1900 unbeatable, 300 left" and switches() == [true]
      expect waiting() == 0
    }

    map = written_map()
    used = mayor_in(map).at("counties").item(0).at("reports").items()
    expect used.map(report => report.at("is_total").bool()) == [false, false, false]
  })
}

test "totals can't be restored until one has caught up with the precincts" {
  with_newsroom(() => {
    frozen_county_set_aside()
    for command in ["restore night alder", "restore night alder --allow-fall"] {
      expect refusal(command)
        == "mayor, alder: restoring would put a total in place of a newer report"
    }

    expect poll_of([total("P1 P2 P3", 160, 850, 1950)]) == ""
    expect mayor_in_full() == "800-1900 unbeatable, 300 left" and waiting() == 100
    for _ in 0..2 {
      expect output("restore night alder") == "mayor, alder: totals restored"
      expect mayor_in_full() == "850-1950 unbeatable, 200 left" and switches() == [false]
      expect waiting() == 0
    }
  })
}

test "a switch applies to all of a county's contests or none, unless one is named" {
  with_newsroom(() => {
    use_contests(["clerk", "mayor"])
    first_total()
    expect poll_of([part("P1", 125, 200, 200)]) == ""
    expect refusal("set-aside night alder")
      == "mayor, alder: its ballots or a choice's votes would fall, which needs --allow-fall"
    expect refusal("set-aside night elm") == "there's no county elm"
    expect refusal("set-aside night alder --contest sheriff") == "there's no contest sheriff"
    expect refusal("restore night brook --contest mayor") == "contest mayor isn't in county brook"
    expect output("set-aside night brook") == "" and switches() == [false, false]

    expect output("set-aside night alder --contest clerk") == "clerk, alder: totals set aside"
    expect switches() == [true, false] and mayor() == "600-600"

    expect output("set-aside night alder --allow-fall")
      == "clerk, alder: totals set aside\nmayor, alder: totals set aside"
    expect switches() == [true, true] and mayor_in_full() == "200-200, 2600 left"
    expect output("behind night") == """
      mayor, alder: 800 waiting, totals set aside
      clerk, alder: 0 waiting, totals set aside
      """
  })
}

test "a county can be set aside before the first poll, but not for a contest that's added later" {
  with_newsroom(() => {
    use_contests(["mayor"])
    expect output("STATE_URL= COUNTY_URL= set-aside night alder")
      == "mayor, alder: totals set aside"
    expect switches() == [true]

    use_contests(["clerk", "mayor"])
    first_total()
    expect switches() == [false, true] and mayor_in_full() == "0-0, 3000 left"
  })
}

test "a total that's held while it's set aside is only listed, and a held precinct still counts" {
  with_newsroom(() => {
    frozen_county_set_aside()
    expect poll_of([total("P1 P2 P3", 160, 9000, 600)]) == ""
    expect mayor_in_full() == "800-1900 unbeatable, 300 left"
    expect output("holds night") == """
      Hold 1: mayor, alder, total: its county's totals are set aside
        held:     9600 ballots, ash 9000, birch 600, in 3 parts, from the county as of 2027-03-01T02:40:00.000Z
        accepted: 1200 ballots, ash 600, birch 600, in 3 parts, from the county as of 2027-03-01T02:10:00.000Z
        parts:    2700 ballots, ash 800, birch 1900, in 3 of 3 parts, as of 2027-03-01T02:05:00.000Z to 2027-03-01T02:30:00.000Z
      """

    expect poll_of([part("P2", 165, 2300, 800)]) == "1 report is held."
    expect mayor_in_full() == "800-1900, 300 left, held_report"
    expect output("holds night").contains("Hold 2: mayor, alder, precinct P2: it adds more")

    editor(each("approve", "reject"), 1)
    expect held_ids() == [2] and mayor() == "800-1900" and switches() == [true]
  })
}

test "a total that's held on the map can be set aside, and comes back with its hold" {
  with_newsroom(() => {
    use_contests(["mayor"])
    expect poll_of([limit(120, 1700), total("P1 P2", 130, 1400, 100)]) == ""
    expect poll_of([part("P1", 129, 50, 150)]) == "1 report is held."
    listing = output("holds night")

    expect output("set-aside night alder --allow-fall") == "mayor, alder: totals set aside"
    expect mayor_in_full() == "50-150, 1500 left" and waiting() == 1300 and polled() == ""
    expect output("holds night").lines()[1..] == listing.lines()[1..]
    expect refusal("restore night alder").contains("would fall")

    expect output("restore night alder --allow-fall") == "mayor, alder: totals restored"
    expect mayor_in_full() == "1400-100, 200 left, held_report"
    expect output("holds night") == listing and polled() == "1 report is held."
  })
}

test "a total that's set aside gives a caution until its correction reaches a precinct" {
  with_newsroom(() => {
    frozen_county_set_aside()
    expect poll_of([corrected(total("P1 P2 P3", 160, 1400, 1300), 158)]) == ""
    expect mayor_in_full() == "800-1900, 300 left, outdated_figures"
    expect poll_of([corrected(part("P3", 158, 900, 300), 158)]) == ""
    expect mayor_in_full() == "1400-1300, 300 left" and switches() == [true]
  })
}

test "another precinct's later correction doesn't end the caution of a total that's set aside" {
  with_newsroom(() => {
    use_contests(["mayor"])
    expect output("set-aside night alder") == "mayor, alder: totals set aside"
    later = corrected(part("P2", 130, 900, 0), 130)
    expect poll_of([limit(120, 1800), part("P1", 124, 900, 0), later]) == ""
    expect poll_of([corrected(total("P1 P2", 129, 900, 900), 125)]) == ""
    expect mayor_in_full() == "1800-0, 0 left, outdated_figures"
    expect poll_of([corrected(part("P1", 125, 0, 900), 125)]) == ""
    expect mayor_in_full() == "900-900, 0 left"
  })
}

test "a total that's set aside can still show that the limit is too low" {
  with_newsroom(() => {
    frozen_county_set_aside()
    expect poll_of([total("P1 P2 P3", 160, 1000, 2100)]) == ""
    expect mayor_in_full() == "800-1900, no limit" and waiting() == 400
    expect poll_of([limit(165, 3200)]) == ""
    expect mayor_in_full() == "800-1900 unbeatable, 500 left"
  })
}

test "a total that's set aside and a batch outside it can break the limit together" {
  with_newsroom(() => {
    use_contests(["mayor"])
    expect output("set-aside night alder") == "mayor, alder: totals set aside"
    expect poll_of([limit(120, 3000), part("P1", 125, 900, 100), part("M1", 125, 1000, 100)]) == ""
    expect mayor_in_full() == "1900-200 unbeatable, 900 left"
    expect poll_of([total("P1 P2 P3", 130, 1000, 1800)]) == ""
    expect mayor_in_full() == "1900-200, no limit" and waiting() == 1800
    expect poll_of([limit(140, 3899)]) == "" and mayor_in_full() == "1900-200, no limit"
    expect poll_of([limit(145, 3900)]) == "" and mayor_in_full() == "1900-200, 1800 left"
  })
}

test "setting aside an approved lower total doesn't bring back the mark" {
  with_newsroom(() => {
    use_contests(["mayor"])
    expect poll_of([limit(120, 1700), part("P1", 125, 1400, 100)]) == ""
    expect poll_of([total("P1", 130, 140, 100)]) == "1 report is held."
    editor("approve", 1)
    expect output("set-aside night alder") == "mayor, alder: totals set aside"
    expect mayor_in_full() == "1400-100, 200 left, outdated_figures"
  })
}

test "a night that an earlier release saved opens with nothing set aside" {
  with_newsroom(() => {
    write_file("night/desk.bin", unreviewed_desk)
    expect polled() == "2 reports are held." and switches() == [false, false]
  })
}

test "the help says what set-aside does" {
  with_newsroom(() => {
    expect output("--help").contains("COUNTY  show precincts and batches only")
  })
}

test "behind needs no server, and writes nothing" {
  with_newsroom(() => {
    expect output("STATE_URL= COUNTY_URL= behind night") == "Nothing is waiting."
    expect read_file("night/map.json") is none and read_file_bytes("night/desk.bin") is none
    expect Peers.feeds_sent == 0
  })
}

test "a switch doesn't make the next poll a full one" {
  with_newsroom(() => {
    frozen_county()
    sent = copy Peers.feeds_sent
    expect output("set-aside night alder") == "mayor, alder: totals set aside"
    expect polled() == "" and Peers.feeds_sent == sent
  })
}

test "whatever fails during a switch, it's made in all contests or none, and saved if it's shown" {
  with_newsroom(() => {
    use_contests(["clerk", "mayor"])
    first_total()
    sets_aside = each(true, false)
    if not sets_aside { _ = output("set-aside night alder --allow-fall") }

    command = if sets_aside { "set-aside" } else { "restore" }
    result = simulate(() => run_command("{command} night alder --allow-fall"))
    was_shown = switches() == [sets_aside, sets_aside]
    expect was_shown or (result.exit_code != 0 and switches() == [not sets_aside, not sets_aside])

    expect polled() == ""
    is_set_aside = switches()[0]
    expect switches()[1] == is_set_aside and (is_set_aside == sets_aside or not was_shown)
    expect mayor() == if is_set_aside { "0-0" } else { "600-600" }
  })
}

test "whatever fails during a poll, totals stay set aside" {
  with_newsroom(() => {
    frozen_county_set_aside()
    publish("state", [total("P1 P2 P3", 160, 850, 1950)])
    _ = simulate(() => run_command("poll night"))
    expect switches() == [true] and mayor() == "800-1900 unbeatable"
    expect polled() == "" and switches() == [true] and waiting() == 100
  })
}

test "a switch works beside two polls and another editor" {
  with_newsroom(() => {
    frozen_county()
    expect poll_of([part("M1", 150, 0, 2001)]) == "1 report is held."
    publish("state", [part("P1", 155, 250, 200)])
    commands: List<Text> = ["poll night", "set-aside night alder", "approve night 1", "poll night"]
    results = simulate(only: [], () => tasks.map(commands, command => run_command(command)))
    expect results.all(result => result.exit_code == 0)
    expect switches() == [true] and mayor() == "850-3901"
  })
}

test "two switches at once act as if one went first" {
  with_newsroom(() => {
    frozen_county()
    other = each("restore night alder", "set-aside night alder", "behind night")
    check_concurrent("set-aside night alder", other, reads: ["behind night"])
  })
}

// The contests are clerk and mayor, and each has the counties Alder and Elm.
fn use_two_counties() {
  jumps = `{"precinct":1500,"mail_batch":2000,"total":5000}`
  county = `{"name":"A county","precincts":["P1","P2","P3"],"max_jump":` + jumps + "}"
  contest = `{"name":"A race","choices":{"ash":"Ash","birch":"Birch"},"counties":["alder","elm"]}`
  setup = json.object()
    .put("id", "2027-spring")
    .raw("counties", json.object().raw("alder", county).raw("elm", county).finish())
    .raw("contests", json.object().raw("clerk", contest).raw("mayor", contest).finish())

  write_file("night/election.json", setup.finish())
}

fn rows(reports: [Report], contest: Str = "mayor", county: Str = "alder") -> List<Text> {
  reports.map(report => row(report, contest, county))
}

fn poll_rows(sent: [Text]) {
  Peers.feeds["county"] = feed_json(sent)
  expect polled() == ""
}

fn early_total() -> List<Report> { [limit(120, 3000), total("P1 P2 P3", 130, 600, 600)] }

fn newer_precincts() -> List<Report> {
  [part("P1", 125, 200, 200), part("P2", 150, 300, 800), part("P3", 150, 300, 900)]
}

fn later_total() -> List<Report> { [total("P1 P2 P3", 160, 850, 1950)] }

// One contest in one county as the map has it, such as "60-40 set aside, 5 left, 0 waiting".
fn race(contest: Str = "mayor", county: Str = "alder") -> Text {
  map = written_map()
  whole = map.at("contests").items().first_where(each => each.at("id").text() == contest)
  counties = (whole else panic("there's no such contest")).at("counties").items()
  local = counties.first_where(each => each.at("id").text() == county) else panic("no such county")

  votes = "{local.at("votes").at("ash").int()}-{local.at("votes").at("birch").int()}"
  note = if local.at("totals_set_aside").bool() { " set aside" } else { "" }
  left = local.at("uncounted_at_most").int()
  "{votes}{note}, {left} left, {local.at("ballots_waiting").int()} waiting"
}

fn caught_up_with_precincts() {
  use_two_counties()
  poll_rows(rows(early_total()))
  expect output("catch-up night") == "Nothing is waiting."
  poll_rows(rows(newer_precincts()))
  expect output("catch-up night") == "mayor, alder: totals set aside, 1500 added"
  expect race() == "800-1900 set aside, 300 left, 0 waiting"
}

test "catch-up sets totals aside, and restores them once they're ahead" {
  with_newsroom(() => {
    caught_up_with_precincts()
    expect output("catch-up night") == "Nothing is waiting."
    expect race() == "800-1900 set aside, 300 left, 0 waiting"

    poll_rows(rows(later_total()))
    expect output("catch-up night") == "mayor, alder: totals restored, 100 added"
    expect race() == "850-1950, 200 left, 0 waiting"
  })
}

// Both contests in Elm are behind their precincts, and mayor in Alder is behind its total.
fn three_races_behind() {
  caught_up_with_precincts()
  early = early_total()
  poll_rows(rows(early, "clerk") + rows(early, "clerk", "elm") + rows(early, "mayor", "elm"))

  precincts = newer_precincts()
  in_elm = rows(precincts, "mayor", "elm") + rows(precincts, "clerk", "elm")
  poll_rows(rows(later_total()) + in_elm + rows(precincts[..1], "clerk"))
}

test "catch-up switches both ways in behind's order, and leaves a race with nothing waiting" {
  with_newsroom(() => {
    three_races_behind()
    expect output("catch-up night") == """
      clerk, elm: totals set aside, 1500 added
      mayor, elm: totals set aside, 1500 added
      mayor, alder: totals restored, 100 added
      """

    expect race("clerk", "alder") == "600-600, 1800 left, 0 waiting"
    expect race("clerk", "elm") == "800-1900 set aside, 300 left, 0 waiting"
    expect race("mayor", "elm") == "800-1900 set aside, 300 left, 0 waiting"
    expect race("mayor", "alder") == "850-1950, 200 left, 0 waiting"
  })
}

test "catch-up skips a race whose votes would fall, unless that's allowed" {
  with_newsroom(() => {
    use_two_counties()
    poll_rows(rows(early_total()) + rows(early_total(), "clerk"))
    lower = [part("P2", 150, 200, 800), part("P3", 150, 200, 900)]
    poll_rows(rows(newer_precincts()) + rows(lower, "clerk"))

    reason = "its ballots or a choice's votes would fall, which needs --allow-fall"
    stderr = "election-table: clerk, alder: {reason}\n"
    stdout = "mayor, alder: totals set aside, 1500 added\n"
    expect run_command("catch-up night") == CommandResult { exit_code: 1, stdout, stderr }
    expect race() == "800-1900 set aside, 300 left, 0 waiting"
    expect race("clerk") == "600-600, 1800 left, 900 waiting"
    expect run_command("catch-up night") == CommandResult { exit_code: 1, stderr }

    expect output("catch-up night --allow-fall") == "clerk, alder: totals set aside, 900 added"
    expect race("clerk") == "400-1700 set aside, 900 left, 0 waiting"
  })
}

test "catch-up skips a total that's older than one of its precincts, even if a fall is allowed" {
  with_newsroom(() => {
    caught_up_with_precincts()
    poll_rows(rows(later_total() + [part("P1", 165, 210, 200)]))
    reason = "restoring would put a total in place of a newer report"
    expect run_command(each("catch-up night", "catch-up night --allow-fall"))
      == CommandResult { exit_code: 1, stderr: "election-table: mayor, alder: {reason}\n" }
    expect race() == "810-1900 set aside, 290 left, 90 waiting"
  })
}

test "a held total is only restored by name, and keeps its hold and its caution" {
  with_newsroom(() => {
    reject_typo_inside_total()
    _ = output("set-aside night alder --allow-fall")
    expect reason_for_skip() == total_is_held
    expect output("restore night alder --contest mayor") == "mayor, alder: totals restored"
    expect held_ids() == [2] and mayor_in_full() == "4700-1300, 100 left, held_report"
  })
}

test "catch-up calls no server, and doesn't make the next poll a full one" {
  with_newsroom(() => {
    frozen_county()
    sent = copy Peers.feeds_sent
    expect output("STATE_URL= COUNTY_URL= catch-up night")
      == "mayor, alder: totals set aside, 1500 added"
    expect polled() == "" and Peers.feeds_sent == sent and switches() == [true]
  })
}

test "a crash leaves all of a catch-up's switches saved, or none" {
  with_newsroom(() => {
    three_races_behind()
    check_all_or_nothing("catch-up night", reads: ["behind night"], ignored_files: [
      "night/map.json",
    ])
  })
}

fn three_races() -> List<Text> { [race("clerk", "elm"), race("mayor", "elm"), race()] }

test "whatever fails during a catch-up, what's shown is saved, and the next one finishes the map" {
  with_newsroom(() => {
    three_races_behind()
    before = three_races()
    result = simulate(() => run_command("catch-up night"))
    shown = three_races()

    again = output("catch-up night")
    in_elm = "800-1900 set aside, 300 left, 0 waiting"
    expect three_races() == [in_elm, in_elm, "850-1950, 200 left, 0 waiting"]
    if shown == before {
      expect result.exit_code != 0 and result.stdout == ""
    } else {
      expect shown == three_races() and again == "Nothing is waiting."
    }
  })
}

test "a catch-up beside a poll prints what the county gained, whichever goes first" {
  with_newsroom(() => {
    frozen_county()
    publish("state", [each(part("P1", 155, 250, 200), total("P1 P2 P3", 160, 850, 1950))])
    check_concurrent("catch-up night", "poll night", reads: ["behind night"])
  })
}

test "a catch-up beside another editor acts as if one went first" {
  with_newsroom(() => {
    three_races_behind()
    other = each("catch-up night", "set-aside night elm", "restore night alder")
    check_concurrent("catch-up night", other, reads: ["behind night"])
  })
}

test "catch-up works while a poller runs" {
  with_newsroom(() => {
    frozen_county()
    poller = start_command("poll night --every 30s")
    wait(5s)
    expect output("catch-up night") == "mayor, alder: totals set aside, 1500 added"

    publish("state", later_total())
    wait(30s)
    expect race() == "800-1900 set aside, 300 left, 100 waiting"
    expect output("catch-up night") == "mayor, alder: totals restored, 100 added"
    wait(30s)
    expect race() == "850-1950, 200 left, 0 waiting" and poller.exit_code() is none
    poller.signal(:term)
  })
}

fn the_pair(at: Int) -> List<Report> { [part("P1", at, 1400, 100), part("P2", at, 300, 700)] }
fn the_fix() -> Report { corrected(total("P1 P2", 135, 440, 800), 135) }

// Polls that hold nothing, on a night with just the mayor's race.
fn quiet_polls(polls: [List<Report>]) {
  use_contests(["mayor"])
  for reports in polls { expect poll_of(reports) == "" }
}

test "precincts that undo a total's correction give a caution, whichever comes first" {
  with_newsroom(() => {
    first = [limit(120, 2600)]
    quiet_polls(match each(0..3) {
      0 => [first + the_pair(140), [the_fix()]]
      1 => [first + the_pair(125), [the_fix()], the_pair(140)]
      else => [first + the_pair(125) + [total("P1 P2", 140, 1700, 800)], [the_fix()]]
    })

    expect mayor_in_full() == "1700-800, 100 left, outdated_figures"
    expect poll_of([]) == "" and mayor_in_full() == "1700-800, 100 left, outdated_figures"
  })
}

test "rejecting a total doesn't lose the correction in the one before it" {
  with_newsroom(() => {
    typo = corrected(total("P1 P2 P3", 141, 2040, 900), 135)
    quiet_polls([[limit(120, 3000)] + the_pair(125), [the_fix()], [typo]])
    expect poll_of([part("P3", 140, 1600, 100)]) == "2 reports are held."
    editor("reject", 1)
    editor("reject", 2)
    expect mayor_in_full() == "1700-800, 500 left, outdated_figures"

    expect poll_of([corrected(part("P1", 135, 140, 100), 135)]) == ""
    expect mayor_in_full() == "440-800, 1760 left"
  })
}

// An earlier release saved this after P1 900/100 and P2 300/700 at 140, and then `the_fix`.
const waiting_correction_desk: [u8] = embed "saved_samples/waiting_correction.bin"

test "a total's correction that an earlier release left waiting gives a caution" {
  with_newsroom(() => {
    write_file("night/desk.bin", waiting_correction_desk)
    expect polled() == "" and mayor_in_full() == "1200-800, 600 left, outdated_figures"
  })
}

// The same night went on. The editor overruled `the_fix`, and P3's correction at 125. Then M1 50/0
// came at 145, and a stale copy of it that was corrected at 144.
const stale_corrections_desk: [u8] = embed "saved_samples/stale_corrections.bin"

test "stale corrections stand or stay overruled as an earlier release saved them" {
  with_newsroom(() => {
    write_file("night/desk.bin", stale_corrections_desk)
    expect poll_of([the_fix(), corrected(part("P3", 125, 1, 1), 125)]) == ""
    expect mayor_in_full() == "1255-805, 540 left, outdated_figures"
    expect poll_of([corrected(part("M1", 146, 50, 0), 144)]) == ""
    expect mayor_in_full() == "1255-805, 540 left"
  })
}

// Why catch-up skips the mayor's race, with or without --allow-fall. The race has to stay as it is.
fn reason_for_skip() -> Text {
  before = (mayor_in_full(), switches(), waiting())
  result = run_command("catch-up night")
  expect result.exit_code == 1 and result.stdout == ""
  expect run_command("catch-up night --allow-fall") == result
  expect (mayor_in_full(), switches(), waiting()) == before
  result.stderr.trim().strip_prefix("election-table: mayor, alder: ") else panic("it isn't named")
}

const would_be_outdated = "the switch would leave outdated figures on the map"
const total_is_held = "its total is held, and waits for an editor"

// P1 was really 140/0, but only the total says so.
fn precincts_before_corrected_total() {
  precincts = [part("P1", 124, 1400, 0), part("P2", 124, 100, 100), part("P3", 124, 0, 1400)]
  quiet_polls([[limit(120, 4300)] + precincts, [corrected(total("P1 P2 P3", 126, 240, 1500), 125)]])
}

fn second_correction() {
  reports = [total("P1 P2 P3", 131, 1440, 1550), part("P2", 132, 1300, 150)]
  expect poll_of(reports.map(report => corrected(report, 130))) == ""
}

test "catch-up doesn't put precincts from before a correction in place of the total" {
  with_newsroom(() => {
    precincts_before_corrected_total()
    expect reason_for_skip() == would_be_outdated and mayor_in_full() == "240-1500, 2560 left"
    expect output("behind night") == "mayor, alder: 1260 waiting"

    second_correction()
    expect reason_for_skip() == would_be_outdated and mayor_in_full() == "1440-1550, 1310 left"
    expect output("set-aside night alder --allow-fall") == "mayor, alder: totals set aside"
    expect mayor_in_full() == "2700-1550, 50 left, outdated_figures"
  })
}

test "catch-up sets a corrected total aside once its precincts have its corrections" {
  with_newsroom(() => {
    precincts_before_corrected_total()
    second_correction()
    expect poll_of([corrected(part("P1", 125, 140, 0), 125), part("P3", 140, 0, 1500)]) == ""
    expect output("catch-up night") == "mayor, alder: totals set aside, 100 added"
    expect mayor_in_full() == "1440-1650, 1210 left"
  })
}

test "catch-up doesn't undo the approval of a lower total" {
  with_newsroom(() => {
    quiet_polls([[limit(120, 1700), part("P1", 125, 1400, 100)]])
    expect poll_of([total("P1", 130, 140, 100)]) == "1 report is held."
    editor("approve", 1)
    expect reason_for_skip() == would_be_outdated and mayor_in_full() == "140-100, 1460 left"
  })
}

test "catch-up doesn't set a held total aside until an editor has decided on it" {
  with_newsroom(() => {
    quiet_polls([[limit(120, 2000), total("P1 P2", 130, 440, 500)]])
    expect poll_of([part("P1", 129, 1400, 100), part("P2", 129, 40, 400)]) == "1 report is held."
    expect reason_for_skip() == total_is_held
    expect mayor_in_full() == "440-500, 1060 left, held_report" and waiting() == 1000

    editor("approve", 1)
    expect reason_for_skip() == would_be_outdated
  })
}

test "catch-up doesn't restore a held total that an editor has set aside" {
  with_newsroom(() => {
    early = [limit(120, 6000), part("P1", 130, 300, 100), part("P2", 130, 400, 100)]
    quiet_polls([early, [total("P1 P2 P3", 141, 4700, 300)]])
    expect poll_of([part("P3", 140, 4000, 100)]) == "2 reports are held."
    expect output("set-aside night alder --allow-fall") == "mayor, alder: totals set aside"
    expect reason_for_skip() == total_is_held and mayor() == "700-200" and switches() == [true]

    editor("approve", 2)
    expect output("catch-up night") == "mayor, alder: totals restored, 4100 added"
  })
}

fn total_without_batch() -> Report { corrected(total("P1", 140, 310, 700), 140) }

test "a corrected total that leaves out a batch is held, and gives a caution if it's approved" {
  with_newsroom(() => {
    early = [limit(120, 2700), part("P1", 125, 300, 700), part("M1", 125, 1400, 100)]
    quiet_polls([early, [corrected(total("P1 M1", 130, 440, 800), 130)]])
    expect poll_of([total_without_batch()]) == "1 report is held."
    expect output("holds night").contains("it leaves out a precinct or batch")
    expect mayor_in_full() == "440-800, 1460 left, held_report"

    editor("approve", 1)
    expect mayor_in_full() == "1710-800, 190 left, outdated_figures"
    expect poll_of([corrected(part("M1", 130, 140, 100), 130)]) == ""
    expect mayor_in_full() == "450-800, 1450 left"
  })
}

test "a batch that has no report of its own doesn't vanish with a corrected total" {
  with_newsroom(() => {
    quiet_polls([[limit(120, 2700), total("P1 M1", 130, 1700, 800)]])
    expect poll_of([total_without_batch()]) == "1 report is held."
    expect mayor_in_full() == "1700-800, 200 left, held_report"
  })
}

test "a limit's correction gives a caution if it's stale, and holds a later limit that lacks it" {
  with_newsroom(() => {
    stale = corrected(limit(135, 3000), 135)
    quiet_polls([[part("P1", 130, 600, 300), limit(140, 1000)], [stale], []])
    if each(false, true) { _ = output("set-aside night alder") }
    expect mayor_in_full() == "600-300, 100 left, outdated_figures"
    expect poll_of([corrected(limit(145, 3000), 135)]) == ""
    expect mayor_in_full() == "600-300, 2100 left"

    expect poll_of([limit(150, 1000)]) == "1 report is held."
    expect output("holds night").contains("limit: it doesn't carry the latest correction")
    expect mayor_in_full() == "600-300, 2100 left, held_report"
    editor("approve", 1)
    expect mayor_in_full() == "600-300 unbeatable, 100 left"
    expect poll_of([stale]) == "" and mayor_in_full() == "600-300 unbeatable, 100 left"
  })
}
