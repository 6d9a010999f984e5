// The state machine that owns the chassis. It runs one command or batch at a time, whichever client
// sent it, and answers once that's on disk.
import error
import server/state_machine
import ./batch { Refused, Step }
import ./chassis { Chassis }
import ./commands { Command, Report }
import ./entry { Entry }
import ./terms { PortNumber }

// The only query takes a copy of the chassis, so that a long listing is built outside the engine.
pub data WholeChassis {}

pub shared port Engine =
  state_machine.Machine<Chassis, Entry, WholeChassis, Report, Refused, Chassis>

// Loads what was saved in `folder`, and runs the engine for as long as `work` runs. If nothing was
// saved there, the chassis is a new one whose ports go up to `last_port`.
pub fn run(folder: Path, last_port: PortNumber, work: concurrent fn() fails error.Error) {
  state_machine.run(
    Engine,
    folder,
    () => Chassis.new(last_port),
    execute: (edit state, logged) => logged.run(edit state),
    look_up: (state, _) => {
      // **True listings.** What a listing is made from is the chassis as it really is.
      claim identical(result, state)

      copy state
    },
    serve: work,
  )
}

pub fn execute(command: Command) -> Report {
  state_machine.execute(Engine, Entry { work: :single(command) })
}

pub fn commit(take steps: List<Step>) -> Report {
  state_machine.execute(Engine, Entry { work: :batch(steps) })
}

pub fn current_chassis() -> Chassis {
  claim if succeeds {
    last state_machine.look_up<Chassis, Entry, WholeChassis, Report, Refused, Chassis> returned found
      and identical(result, found)
  }

  state_machine.look_up(Engine, WholeChassis {})
}
