// election-table poll FOLDER
//
// Polls the servers at STATE_URL and COUNTY_URL, and writes FOLDER/map.json.
import cli
import client
import settings
import system
import tasks
import ./desk { Desk }
import ./folder { Unusable }
import ./servers { Server }

// Assembles election returns from a state server and a county server into map data.
data Options { command: Command }

type Command =
  | poll(folder: cli.File)  // fetch from STATE_URL and COUNTY_URL, and write the map

Options is cli.Cli { command as "COMMAND" }

const exit_incomplete: u8 = 1
const exit_unusable: u8 = 2

fn configured_servers() -> List<Server> {
  {
    state_url = settings.url("STATE_URL") else fail Unusable { message: "STATE_URL isn't set" }
    county_url = settings.url("COUNTY_URL") else fail Unusable { message: "COUNTY_URL isn't set" }

    // Where both have the same report, the first is named as its source.
    [servers.at(:county, county_url), servers.at(:state, state_url)]
  } catch e {
    match e {
      Unusable(unset) => fail unset
      else => fail Unusable { message: "{e}" }
    }
  }
}

fn poll(path: Path, sources: [Server]) -> u8 {
  election = folder.read_election(path)

  // The folder isn't locked yet, so a slow server doesn't keep an editor waiting.
  statuses = folder.read_desk(path, election).servers
  answers = tasks.map(sources, server => {
    (server.source, server.fetch(statuses.get(server.source)?.validators, election))
  })

  state =
    folder.update(path, election, (edit saved) => { saved.receive(answers, election, Clock.now()) })

  problems = server_problems(state)
  for problem in problems { warn(problem) }
  if problems.is_empty() { 0 } else { exit_incomplete }
}

fn server_problems(state: Desk) -> List<Text> {
  var problems = List<Text>()
  for source, status in state.servers {
    if status.error is some(error) { problems.push("{source.name} server: {error}") }
    for refusal in status.refusals { problems.push("{source.name} server: {refusal.message}") }
  }

  problems
}

fn warn(message: Str) { Log.line("election-table: {system.unquoted_line(message)}") }

fn run(command: Command) -> u8 {
  match command {
    :poll(place) => poll(place.path(), configured_servers())
  }
}

fn main() -> u8 {
  options = cli.read<Options>("election-table") catch e { return cli.report(e) }

  // A failed call is reported with the server's name, so the client needn't log it too.
  with Http = client.new_pool(quiet: true) {
    run(options.command) catch e {
      warn(e.message)
      exit_unusable
    }
  }
}
