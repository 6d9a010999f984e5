// The changes that clients ask for. Each is logged as a Command and run again after a restart, so
// its effect depends on nothing but the chassis.
must not panic

import bytes { Bytes }
import ./chassis { Bundle, Chassis, Port }
import ./terms { BundleName, PortNumber, Speed }

pub type Command =
  | set_speed(PortNumber, Speed)
  | add(PortNumber, BundleName)
  | remove(PortNumber, BundleName)
  | set_bundle_speed(BundleName, Speed)
  | grow_to(PortNumber)  // No request makes this one. It comes from --ports, at a start.

pub Command is Bytes { is_saved = true }

// The part of the chassis that a reply shows.
pub data Report { ports: Map<PortNumber, Port> = Map(), bundles: List<Bundle> = [] }

// The report is made in the same step as the change, so it can't show another client's later one.
pub fn apply(edit state: Chassis, command: Command) -> Report {
  match command {
    :set_speed(number, speed) => {
      state.set_speed(number, speed)
      Report { ports: only_port(state, number) }
    }
    :add(number, name) => {
      state.add(number, name)
      Report { ports: only_port(state, number), bundles: [state.bundle(name)] }
    }
    :remove(number, name) => {
      state.remove(number, name)
      Report { ports: only_port(state, number), bundles: [state.bundle(name)] }
    }
    :set_bundle_speed(name, speed) => {
      state.set_bundle_speed(name, speed)
      Report { ports: state.members(name), bundles: [state.bundle(name)] }
    }
    :grow_to(last) => {
      state.grow_to(last)
      Report {}
    }
  }
}

fn only_port(state: Chassis, number: PortNumber) -> Map<PortNumber, Port> {
  state.ports.filter((each, _) => each == number)
}
