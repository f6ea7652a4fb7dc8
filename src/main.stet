// election-table poll FOLDER [--every TIME] | holds FOLDER | approve FOLDER ID | reject FOLDER ID
//   | behind FOLDER | (set-aside | restore) FOLDER COUNTY [--contest ID] [--allow-fall]
//   | catch-up FOLDER [--allow-fall]
//
// Polls the servers at STATE_URL and COUNTY_URL, writes FOLDER/map.json, and lets an editor decide
// on the reports that are held, or set a county's totals aside.
import cli
import client
import settings
import system
import tasks
import ./behind_list
import ./desk { CatchUp, Desk, Race, Switch, SwitchRefused }
import ./folder { Unusable }
import ./hold_list
import ./servers { Server }
import ./slot { Decision, DecisionError }

// Assembles election returns from a state server and a county server into map data.
data Options { command: Command }

type Command =
  | poll(folder: cli.File, Polling)  // fetch from STATE_URL and COUNTY_URL, and write the map
  | holds(folder: cli.File)  // list the reports that wait for an editor
  | approve(folder: cli.File, id: Int)  // accept a held report
  | reject(folder: cli.File, id: Int)  // keep a held report off the map
  | behind(folder: cli.File)  // list the counties that have ballots waiting
  | set_aside(folder: cli.File, county: Text, Switching)  // show precincts and batches only
  | restore(folder: cli.File, county: Text, Switching)  // use the county's totals again
  | catch_up(folder: cli.File, CatchingUp)  // switch wherever ballots are waiting

data Polling {
  interval: Interval?,  // keep polling, with this long between polls, such as 30s
}

data Switching {
  contest: Text?,    // switch only this contest, and not all the county's
  allow_fall: Bool,  // switch even if the ballots or a choice's votes would fall
}

data CatchingUp {
  allow_fall: Bool,  // switch even where a choice's votes would fall
}

type Interval = Duration where it > 0s, "has to be more than 0s"

Options is cli.Cli { command as "COMMAND" }
Polling is cli.Cli { interval as "--every TIME" }
Switching is cli.Cli { contest as "--contest ID" }

// Every change goes through the one function whose claims protect the saved desk.
claim never uses files except [files.read, folder.read_desk, folder.update]

const exit_incomplete: u8 = 1
const exit_unusable: u8 = 2

fn configured_servers() -> List<Server> {
  {
    state_url = settings.url("STATE_URL") else fail Unusable { message: "STATE_URL isn't set" }
    county_url = settings.url("COUNTY_URL") else fail Unusable { message: "COUNTY_URL isn't set" }

    // Where both have the same report, the first is named as its source.
    [servers.at(:county, county_url), servers.at(:state, state_url)]
  } catch e {
    match e {
      Unusable(unset) => fail unset
      else => fail Unusable { message: "{e}" }
    }
  }
}

fn poll(path: Path, sources: [Server]) -> u8 {
  claim Desk.switch_totals never called and Desk.catch_up never called

  election = folder.read_election(path)

  // The folder isn't locked yet, so a slow server doesn't keep an editor waiting.
  statuses = folder.read_desk(path, election).servers
  answers = tasks.map(sources, server => {
    (server.source, server.fetch(statuses.get(server.source)?.validators, election))
  })

  state =
    folder.update(path, election, (edit saved) => { saved.receive(answers, election, Clock.now()) })

  waiting = state.holds().count(((race, hold)) => not state.is_set_aside(race, hold))
  if waiting > 0 {
    Console.print("{waiting.with_noun("report is", "reports are")} held.")
  }

  problems = server_problems(state)
  for problem in problems { warn(problem) }
  if problems.is_empty() { 0 } else { exit_incomplete }
}

// After a first poll has worked, a half-edited election file or a full disk only costs a poll.
fn keep_polling(path: Path, sources: [Server], interval: Duration) {
  while tasks.sleep(interval) is :woke {
    _ = poll(path, sources) catch e { warn(e.message) }
  }
}

fn server_problems(state: Desk) -> List<Text> {
  var problems = List<Text>()
  for source, status in state.servers {
    if status.error is some(error) { problems.push("{source.name} server: {error}") }
    for refusal in status.refusals { problems.push("{source.name} server: {refusal.message}") }
  }

  problems
}

fn list_holds(path: Path) -> u8 {
  lines = hold_list.lines(folder.read_desk(path, folder.read_election(path)))
  if lines.is_empty() { Console.print("Nothing is held.") }
  for line in lines { Console.print(line) }
  0
}

fn decide(path: Path, id: Int, decision: Decision) -> u8 {
  election = folder.read_election(path)
  _ = folder.update(
    path,
    election,
    (edit saved) => saved.decide(id, decision),
  ) catch DecisionError(e) {
    warn("hold {id} {e.explanation}")
    return exit_incomplete
  }

  Console.print("Hold {id} is {decision.outcome}.")
  0
}

fn list_behind(path: Path) -> u8 {
  election = folder.read_election(path)
  lines = behind_list.lines(folder.read_desk(path, election), election)
  if lines.is_empty() { Console.print("Nothing is waiting.") }
  for line in lines { Console.print(line) }
  0
}

fn switch_totals(path: Path, county: Str, switch: Switch, options: Switching) -> u8 {
  election = folder.read_election(path)
  contests = election.contests_in(county, options.contest) catch e {
    warn(e.message)
    return exit_incomplete
  }

  races = contests.map(contest => Race { contest, county })
  _ = folder.update(
    path,
    election,
    (edit saved) => saved.switch_totals(races, switch, options.allow_fall),
  ) catch SwitchRefused(e) {
    for (race, obstacle) in e.obstacles { warn("{race.name()}: {obstacle.explanation}") }
    return exit_incomplete
  }

  for race in races { Console.print("{race.name()}: totals {switch.outcome}") }
  0
}

fn catch_up(path: Path, allow_fall: Bool) -> u8 {
  // Rule 6 in NOTES.md: all the switches are in one save.
  claim folder.update.calls.size <= 1
  claim never uses network

  election = folder.read_election(path)

  // What's waiting is worked out under the lock, so no poll can change it before it's switched.
  var done = CatchUp {}
  _ = folder.update(path, election, (edit saved) => { done = saved.catch_up(election, allow_fall) })

  if done.switched.is_empty() and done.skipped.is_empty() { Console.print("Nothing is waiting.") }
  for gain in done.switched {
    Console.print("{gain.race.name()}: totals {gain.switch.outcome}, {gain.ballots} added")
  }

  for (race, obstacle) in done.skipped { warn("{race.name()}: {obstacle.explanation}") }
  if done.skipped.is_empty() { 0 } else { exit_incomplete }
}

fn warn(message: Str) { Log.line("election-table: {system.unquoted_line(message)}") }

fn run(command: Command) -> u8 {
  match command {
    :poll(place, polling) => {
      sources = configured_servers()
      exit_code = poll(place.path(), sources)
      if polling.interval is some(interval) { keep_polling(place.path(), sources, interval) }
      exit_code
    }
    :holds(place) => list_holds(place.path())
    :approve(place, id) => decide(place.path(), id, :approve)
    :reject(place, id) => decide(place.path(), id, :reject)
    :behind(place) => list_behind(place.path())
    :set_aside(place, county, options) => switch_totals(place.path(), county, :set_aside, options)
    :restore(place, county, options) => switch_totals(place.path(), county, :restore, options)
    :catch_up(place, options) => catch_up(place.path(), options.allow_fall)
  }
}

fn main() -> u8 {
  options = cli.read<Options>("election-table") catch e { return cli.report(e) }

  // A failed call is reported with the server's name, so the client needn't log it too.
  with Http = client.new_pool(quiet: true) {
    run(options.command) catch e {
      warn(e.message)
      exit_unusable
    }
  }
}
