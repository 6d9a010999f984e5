// The state machine that owns the chassis. It runs one command or batch at a time, whichever client
// sent it, and answers once that's on disk.
import error
import tasks
import server/config
import server/state_machine
import ./batch { Refused, Step }
import ./chassis { Chassis, Port }
import ./commands { Command, Report }
import ./entry { Entry }
import ./terms { PortNumber }

// The only query takes a copy of the chassis, so that a long listing is built outside the engine.
pub data WholeChassis {}

pub shared port Engine =
  state_machine.Machine<Chassis, Entry, WholeChassis, Report, Refused, Chassis>

// Loads what was saved in `folder`, and runs the engine for as long as `serve` runs.
pub fn run(folder: Path, last_port: PortNumber, serve: concurrent fn() fails error.Error) {
  state_machine.run(
    Engine,
    folder,
    () => Chassis.new(last_port),
    execute: (edit state, logged) => logged.run(edit state),
    look_up: (state, _) => {
      // **True listings.** What a listing is made from is the chassis as it really is.
      claim identical(result, state)

      copy state
    },
    serve: () => {
      // **True stops.** Success is exit code 0, which tells a script that it may upgrade.
      claim if succeeds { last state_machine.snapshot_now returned true }

      match_port_count(last_port)
      serve()
      save_for_next_release()
    },
  )
}

// Another release only starts on a snapshot with no commands after it. `state_machine.run` takes
// one as it ends, but doesn't tell its caller if that fails. So this takes one first, and gives it
// as long.
fn save_for_next_release() {
  claim if succeeds { last state_machine.snapshot_now returned true }

  timeout = state_machine.Config<Entry> {}.last_snapshot_timeout
  if not tasks.limit_waits(timeout, () => state_machine.snapshot_now(Engine)) {
    fail error.other(
      "the stop couldn't save, so start and stop this release again before upgrading"
    )
  }
}

// Adds ports to the saved chassis or drops them. Either is one command, so a crash can't split it.
fn match_port_count(wanted: PortNumber) {
  claim before execute(command) {
    last current_chassis returned saved
      and saved.ports.size != wanted
      and command
        == if saved.ports.size < wanted {
          Command.grow_to(wanted)
        } else {
          Command.shrink_to(wanted)
        }
  }

  // The port that a refused start names is the lowest that's in the way, as it was saved.
  claim before in_use_message(ports, number, port) {
    ports == wanted
      and last current_chassis returned saved
      and chassis.is_first_in_use_above(saved, wanted, number)
      and saved.ports.get(number) == port
  }

  claim if succeeds {
    last current_chassis returned found and (found.ports.size == wanted or execute returned _)
  }

  // **True codes.** The data is open by now, so no other server has it, and it isn't damaged.
  claim if fails error.Error(failure) { failure.exit_code() is 1 | 2 }

  saved = current_chassis() catch e { fail start_failure(e) }
  if wanted == saved.ports.size { return }

  // The command would refuse this too, but only after it was saved, and the disk may be full.
  if saved.first_in_use_above(wanted) is some(number) {
    fail config.exit_error(2, in_use_message(wanted, number, saved.ports[number]))
  }

  // This comes first, so that a crash can't leave a change that nobody was told of.
  Log.line("changing the number of ports from {saved.ports.size} to {wanted}")
  command: Command = if wanted > saved.ports.size { :grow_to(wanted) } else { :shrink_to(wanted) }
  _ = execute(command) catch e {
    match e {
      Refused(_) => panic("no client can have used a port since the check")
      error.Error(failure) => fail start_failure(failure)
    }
  }
}

// Keeps the message, but exits with 1. The engine calls a failing disk `:busy`, which would exit
// with 3, as if another server had the data.
fn start_failure(failure: error.Error) -> error.Error { error.other(failure.detail()) }

fn in_use_message(wanted: PortNumber, number: PortNumber, port: Port) -> LogLine {
  var message: LogLine = "--ports is {wanted}, but port {number} is at {port.speed.label}"
  if port.bundle is some(name) { message.add(" in {name}") }
  message.add(". A port can only be dropped if it's free and at 1G")
  message
}

pub fn execute(command: Command) -> Report {
  state_machine.execute(Engine, Entry { work: :single(command) })
}

pub fn commit(take steps: List<Step>) -> Report {
  state_machine.execute(Engine, Entry { work: :batch(steps) })
}

pub fn current_chassis() -> Chassis {
  claim if succeeds {
    last state_machine.look_up<Chassis, Entry, WholeChassis, Report, Refused, Chassis> returned found
      and identical(result, found)
  }

  state_machine.look_up(Engine, WholeChassis {})
}
