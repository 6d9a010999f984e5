// The state machine that owns the chassis. It runs one command at a time, whichever client sent it,
// and answers once the command is on disk.
import error
import server/config
import server/state_machine
import ./chassis { Chassis, Refusal }
import ./commands { Command, Report }
import ./terms { PortNumber }

// The only query takes a copy of the chassis, so that a long listing is built outside the engine.
pub data WholeChassis {}

pub shared port Engine =
  state_machine.Machine<Chassis, Command, WholeChassis, Report, Refusal, Chassis>

// Loads what was saved in `folder`, and runs the engine for as long as `serve` runs.
pub fn run(folder: Path, last_port: PortNumber, serve: concurrent fn() fails error.Error) {
  state_machine.run(
    Engine,
    folder,
    () => Chassis.new(last_port),
    execute: (edit state, command) => commands.apply(edit state, command),
    look_up: (state, _) => copy state,
    serve: () => {
      match_port_count(last_port)
      serve()
    },
  )
}

// A saved chassis can gain ports. It can't lose any, since their settings would go with them.
fn match_port_count(wanted: PortNumber) {
  claim before execute(command) {
    command == :grow_to(wanted)
      and last current_chassis returned saved
      and saved.ports.size < wanted
  }

  claim if succeeds {
    last current_chassis returned found and (found.ports.size == wanted or execute returned _)
  }

  saved = current_chassis().ports.size
  if wanted < saved {
    fail config.exit_error(2, "--ports is {wanted}, but the saved chassis has {saved} ports")
  }

  if wanted > saved {
    _ = execute(:grow_to(wanted)) catch Refusal(_) { panic("growth is never refused") }
  }
}

pub fn execute(command: Command) -> Report { state_machine.execute(Engine, command) }

pub fn current_chassis() -> Chassis { state_machine.look_up(Engine, WholeChassis {}) }
