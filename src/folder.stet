// The folder that has the election file, the saved desk and the map data.
import bytes
import io
import json
import ./desk { Desk }
import ./election { Election }
import ./map_data

// A file that can't be used, in words for the newsroom.
pub data Unusable { message: Text }

pub fn read_election(folder: Path) -> Election {
  contents = io.read("{folder}/election.json") catch e { fail unusable(e) }
  election.parse(contents) catch e { fail Unusable { message: "election.json: {e.message}" } }
}

pub fn read_desk(folder: Path, election: Election) -> Desk {
  claim never uses files except [files.read, io.sync]

  saved = io.read("{folder}/desk.bin") catch e {
    if e.reason is :missing { return Desk.new(election.id) }
    fail unusable(e)
  }

  var state = bytes.try_decode<Desk>(saved) else fail Unusable { message: "desk.bin is damaged" }

  // A run that was killed may have left a save unsynced. What an editor is shown has to last.
  io.sync(folder) catch e { fail unusable(e) }
  state.check_fits(election) catch e {
    fail Unusable { message: "the reports in desk.bin don't fit election.json: {e.message}" }
  }

  state.repair_if_old()
  state
}

// Changes the saved desk while other runs wait, writes the map from it, and returns it.
pub fn update<E>(folder: Path, election: Election, change: fn(edit Desk) fails E) -> Desk {
  // The map never shows what isn't saved, or a crash could let a stale report take it back.
  claim before write_map(_, state, _) { save_desk(state: state) returned _ }

  // What's saved builds on the desk that was read, and that was read after taking the lock.
  claim before save_desk(_, state) { last read_desk returned was and state.follows(was) }
  claim before read_desk(_, _) { io.lock returned _ }

  _lock = io.lock("{folder}/") catch e { fail unusable(e) }
  var state = read_desk(folder, election)
  change(edit state)
  save_desk(folder, state)
  write_map(folder, state, election)
  state
}

fn save_desk(folder: Path, state: Desk) {
  claim if succeeds { io.save returned _ }

  io.save("{folder}/desk.bin", bytes.encode(state)) catch e { fail unusable(e) }
}

fn write_map(folder: Path, state: Desk, election: Election) {
  contents = json.encode(map_data.build(state, election, Clock.now())) + "\n"
  io.save("{folder}/map.json", contents) catch e {
    fail Unusable { message: "the change is saved, but the map isn't: {e.unquoted()}" }
  }
}

fn unusable(error: io.Error) -> Unusable { Unusable { message: "{error.unquoted()}" } }
