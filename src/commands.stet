// The changes that clients ask for. Each is logged as a Command and run again after a restart, so
// its effect depends on nothing but the chassis.
must not panic

import bytes { Bytes }
import ./chassis { Chassis, Port }
import ./terms { PortNumber, Speed }

pub type Command = set_speed(PortNumber, Speed)

pub Command is Bytes { is_saved = true }

// The part of the chassis that a reply shows.
pub data Report { ports: Map<PortNumber, Port> }

// The report is made in the same step as the change, so it can't show another client's later one.
pub fn apply(edit state: Chassis, command: Command) -> Report {
  match command {
    :set_speed(number, speed) => {
      state.set_speed(number, speed)
      Report { ports: state.ports.filter((each, _) => each == number) }
    }
  }
}
