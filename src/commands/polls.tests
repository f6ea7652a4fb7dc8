// Polling, and what happens when a server, a file or the machine fails.
import json
import server/scenarios {
  CommandResult, Peers, read_file, run_command, set_peer, start_command, wait, write_file,
}
import ../reports { Report }
import ../samples { corrected, limit, part, row, total }
import ./newsroom {
  Servers, complaint, poll, publish, race, rows, use_election, with_newsroom, written_map,
}

with scenarios
with Peers = Servers {}

test "a night with a lagging state, a correction and a late batch" {
  with_newsroom(() => {
    expect poll() == "" and race() == "0-0, no limit"

    (one, two) = (part("P1", 10, 400, 100), part("P2", 20, 300, 200))
    expect poll(county: [limit(0, 1500), one, two], state: [total("P1", 15, 400, 100)]) == ""
    expect race() == "700-300, 500 left"

    expect poll(state: [total("P1 P2", 25, 700, 300), limit(25, 1300)]) == ""
    expect race() == "700-300 unbeatable, 300 left"

    fixed = corrected(part("P2", 30, 200, 300), 30)
    expect poll(county: [one, fixed], state: [one, two, total("P1 P2", 25, 700, 300)]) == ""
    expect race() == "600-400, 300 left"

    expect poll(county: [one, fixed, part("M1", 40, 150, 50)]) == ""
    expect race() == "750-450 unbeatable, 100 left"

    // A cache serves the evening's first feed again.
    expect poll(county: [limit(0, 1500), one, two]) == ""
    expect race() == "750-450 unbeatable, 100 left"
  })
}

// P1's report in a race with a third choice, and 810 ballots.
fn three_way(at: Int, birch: u32) -> Report {
  var report = Report { ..part("P1", at, 300, birch), ballots: 810 }
  report.votes["cedar"] = 201
  report
}

// The first contest's leader and margins, as they're written.
fn lead() -> List<Text> {
  map = written_map()
  ["leader", "margin", "margin_points"].map(
    field => json.encode(map.at("contests").item(0).at(field).raw())
  )
}

test "a lead of one vote is marked when no ballot is left, and a tie has no leader" {
  with_newsroom(() => {
    use_election(choices: "ash birch cedar")
    expect poll(county: [limit(120, 810), three_way(125, birch: 299)]) == ""
    expect race() == "300-299 unbeatable, 0 left" and lead() == [`"ash"`, "1", "0.12"]
    expect poll(county: [three_way(130, birch: 300)]) == ""
    expect race() == "300-300, 0 left" and lead() == ["null", "0", "0.00"]
  })
}

// The source and the time of each report on the map in the first race.
fn sources() -> List<Text> {
  map = written_map()
  reports = map.at("contests").item(0).at("counties").item(0).at("reports").items()
  reports.map(report => "{report.at("source").text()} {report.at("as_of").text()}")
}

test "a report that both servers send is the county's, and times are compared in UTC" {
  with_newsroom(() => {
    same = part("P1", 125, 40, 10)
    expect poll(county: [same], state: [same]) == ""
    expect sources() == ["county 2027-03-01T02:05:00.000Z"]

    in_utc = row(part("P1", 130, 50, 10))
    local = in_utc.replace("2027-03-01T02:10:00.000Z", "2027-02-28T21:10:00-05:00")
    publish("state", [local])
    expect local != in_utc and poll() == ""
    expect race() == "50-10, no limit" and sources() == ["state 2027-03-01T02:10:00.000Z"]
  })
}

test "a feed that hasn't changed isn't sent again" {
  with_newsroom(() => {
    expect poll(county: [part("P1", 10, 4, 1)]) == ""
    expect race() == "4-1, no limit" and Peers.feeds_sent == 2
    expect poll() == "" and race() == "4-1, no limit" and Peers.feeds_sent == 2

    expect poll(state: [part("P2", 10, 1, 1)]) == ""
    expect race() == "5-2, no limit" and Peers.feeds_sent == 3
  })
}

test "when a server fails, its reports stay and the other's are taken" {
  with_newsroom(() => {
    expect poll(state: [part("P1", 10, 4, 1)]) == "" and race() == "4-1, no limit"

    set_peer("state", :status(503))
    publish("county", rows([part("P2", 10, 1, 1)]))
    stderr = "election-table: state server: it responded with status 503\n"
    expect run_command("poll night") == CommandResult { exit_code: 1, stderr }
    expect race() == "5-2, no limit"
    expect written_map().at("servers").item(1).at("error").text() == "it responded with status 503"
  })
}

test "a refused report is taken once the election file has its precinct" {
  with_newsroom(() => {
    publish("county", rows([part("P1", 10, 4, 1), part("P4", 10, 1, 1)]))
    stderr = "election-table: county server: report 2: county alder has no precinct P4\n"
    expect run_command("poll night") == CommandResult { exit_code: 1, stderr }
    expect race() == "4-1, no limit, refused_report"

    use_election(precincts: "P1 P2 P3 P4")
    expect poll() == "" and race() == "5-2, no limit"
  })
}

test "a setting or a file that can't be used leaves the map alone" {
  with_newsroom(() => {
    expect poll(county: [part("P1", 10, 4, 1)]) == "" and race() == "4-1, no limit"
    expect complaint("STATE_URL= poll night") == "STATE_URL isn't set"
    expect complaint("COUNTY_URL=county poll night").contains("COUNTY_URL")
    expect complaint("poll day") == "day/election.json: no such file or folder"

    use_election(precincts: "P01 P2 P3")
    expect complaint("poll night")
      == "the reports in desk.bin don't fit election.json: county alder has no precinct P1"

    write_file("night/desk.bin", "junk")
    expect complaint("poll night") == "desk.bin is damaged"
    expect race() == "4-1, no limit" and read_file("night/desk.bin") == "junk"
  })
}

test "a poller keeps going through an outage, a broken election file and an editor's decision" {
  with_newsroom(() => {
    expect run_command("poll night --every 0s").stderr.contains("more than 0s")
    expect complaint("poll day --every 30s").contains("no such file")

    poller = start_command("poll night --every 30s")
    wait(5s)
    set_peer("state", :status(500))
    publish("county", rows([part("P1", 10, 40, 10), part("P2", 10, 4000, 0)]))
    wait(30s)
    expect race() == "40-10, no limit, held_report"

    write_file("night/election.json", "\{")
    wait(30s)
    expect poller.stderr().contains("election.json: ")

    use_election()
    expect run_command("approve night 1").exit_code == 0
    publish("county", rows([part("P1", 20, 50, 10), part("P2", 10, 4000, 0)]))
    wait(30s)
    expect race() == "4050-10, no limit" and poller.exit_code() is none
    poller.signal(:term)
  })
}

test "whatever fails during a poll, the map is whole and no report is lost" {
  with_newsroom(() => {
    expect poll(state: [part("P1", 10, 40, 10)]) == "" and race() == "40-10, no limit"

    publish("state", [])
    publish("county", rows([part("P2", 20, 5, 5)]))
    result = simulate(() => run_command("poll night"))
    expect race() == "45-15, no limit" or (result.exit_code != 0 and race() == "40-10, no limit")
    expect poll() == "" and race() == "45-15, no limit"
  })
}

test "a poll that was sent an old feed doesn't undo a quicker one" {
  with_newsroom(() => {
    publish("county", rows([part("P1", 10, 40, 10)]))
    Peers.delay_ms = 5000
    slow = start_command("poll night")
    wait(1s)

    Peers.delay_ms = 0
    expect poll(county: [part("P1", 20, 50, 10)]) == ""
    expect race() == "50-10, no limit" and slow.exit_code() is none
    expect slow.wait_for_exit(1m) == 0 and race() == "50-10, no limit"
  })
}
