// The tests in this folder run the real main against two fake servers, on a simulated disk, network
// and clock. These are their helpers. Times are in minutes, so 130 is 02:10.
import codec
import json
import sha256
import server/scenarios {
  FakeResponse, PeerRequest, Peers, peer_address, read_file, read_file_bytes, run_command,
  write_file,
}
import ../election { Contest, County, Election, MaxJump }
import ../main
import ../reports { Report }
import ../samples { feed_json, row }

pub shared type Servers {
  pub feeds: Map<Text, Text> = Map(),
  pub feeds_sent: Int = 0,
  pub delay_ms: Int = 0,
}

pub Servers is Peers {
  fn respond(edit self, request: PeerRequest) -> FakeResponse {
    body = @feeds.get(request.peer) else feed_json([])
    etag = json.quote(codec.hex(sha256.sha256(body)))
    if request.header("if-none-match") == etag { return FakeResponse { status: 304 } }
    @feeds_sent += 1
    FakeResponse { headers: [("etag", etag)], body, delay_ms: @delay_ms }
  }
}

with scenarios
with Peers = Servers {}

// The scene begins with the folder `night`, which has only the usual election.json.
pub fn with_newsroom(scene: fn()) {
  variables: [Str] = ["STATE_URL={peer_address("state")}", "COUNTY_URL={peer_address("county")}"]
  files: [(Str, [u8])] = [("night/election.json", "")]
  scenarios.run(main.main, autostart: false, settings: variables, files: files, () => {
    use_election()
    scene()
  })
}

// Writes election.json. Each list has spaces between its names. It always has the counties Alder
// and Brook, and `counties` are those that its contests are in.
pub fn use_election(
  contests: Str = "mayor",
  counties: Str = "alder",
  precincts: Str = "P1 P2 P3",
  choices: Str = "ash birch",
  precinct_jump: u32 = 1500,
) {
  max_jump = MaxJump { precinct: precinct_jump, mail_batch: 2000, total: 5000 }
  county = County { name: "A county", precincts: Set.of(names(precincts)), max_jump }
  contest = Contest {
    name: "A race",
    choices: Map.of(names(choices), choice => (choice, choice)),
    counties: Set.of(names(counties)),
  }

  setup = Election {
    id: "2027-spring",
    counties: Map.of(names("alder brook"), id => (id, county)),
    contests: Map.of(names(contests), id => (id, contest)),
  }

  write_file("night/election.json", json.encode(setup))
}

fn names(list: Str) -> List<Text> { list.words().map(name => "{name}") }

pub fn rows(reports: [Report], contest: Str = "mayor", county: Str = "alder") -> List<Text> {
  reports.map(report => row(report, contest, county))
}

// Replaces a server's feed.
pub fn publish(server: Str, sent: [Text]) { Peers.feeds[server] = feed_json(sent) }

// What a poll that works prints. A server that's given reports has just those in its feed, for the
// mayor's race in Alder. Otherwise its feed stays as it was.
pub fn poll(county: List<Report>? = none, state: List<Report>? = none) -> Text {
  if county is some(reports) { publish("county", rows(reports)) }
  if state is some(reports) { publish("state", rows(reports)) }
  output("poll night")
}

// What a command that works prints.
pub fn output(command: Str) -> Text {
  result = run_command(command)
  expect result.exit_code == 0 and result.stderr == ""
  result.stdout.trim()
}

// Why a command is refused, which has to leave both files alone.
pub fn refusal(command: Str) -> Text {
  before = (read_file("night/map.json"), read_file_bytes("night/desk.bin"))
  result = run_command(command)
  expect result.exit_code == 1 and result.stdout == ""
  expect (read_file("night/map.json"), read_file_bytes("night/desk.bin")) == before
  result.stderr.replace("election-table: ", "").trim()
}

// Which setting or file a command can't use.
pub fn complaint(command: Str) -> Text {
  result = run_command(command)
  expect result.exit_code == 2
  result.stderr.trim().trim_prefix("election-table: ")
}

pub fn editor(decision: Str, id: Int) { _ = output("{decision} night {id}") }

pub fn held_ids() -> List<Int> {
  output("holds night")
    .lines()
    .filter_map(line => (try line.strip_prefix("Hold ")).cut(':').0.to_int())
}

pub fn written_map() -> json.Doc {
  json.parse(read_file("night/map.json") else panic("there's no map"))
}

// One contest in one county as the map has it, with the contest's mark and cautions. For example,
// "60-40 unbeatable, 5 left" or "60-40, no limit, held_report, set aside, 20 waiting".
pub fn race(contest: Str = "mayor", county: Str = "alder") -> Text {
  map = written_map()
  whole = with_id(map.at("contests"), contest)
  local = with_id(whole.at("counties"), county)
  (votes, left, waiting) = figures(local)
  if whole.at("counties").items().count() == 1 { expect figures(whole) == (votes, left, waiting) }

  mark = if whole.at("unbeatable").bool() { " unbeatable" } else { "" }
  var facts: List<Text> = [
    votes + mark,
    if left is some(most) { "{most} left" } else { "no limit" },
  ]
  for caution in whole.at("cautions").items() { facts.push(caution.text()) }
  if local.at("totals_set_aside").bool() { facts.push("set aside") }
  if waiting != 0 { facts.push("{waiting} waiting") }
  facts.join(", ")
}

// For each report on the map in the first race, whether it's a total.
pub fn which_are_totals() -> List<Bool> {
  map = written_map()
  reports = map.at("contests").item(0).at("counties").item(0).at("reports").items()
  reports.map(report => report.at("is_total").bool())
}

fn with_id(list: json.Node, id: Str) -> json.Node {
  list.items().first_where(each => each.at("id").text() == id) else panic("the map has no {id}")
}

fn figures(result: json.Node) -> (Text, Int?, Int) {
  votes = "{result.at("votes").at("ash").int()}-{result.at("votes").at("birch").int()}"
  (votes, result.at("uncounted_at_most").opt_int(), result.at("ballots_waiting").int())
}
