// The changes that clients ask for. Each is logged as a Command and run again after a restart, so
// its effect depends on nothing but the chassis.
must not panic

import bytes { Bytes }
import ./chassis { Bundle, Chassis, Port }
import ./terms { BundleName, PortNumber, Speed }

pub type Command =
  | set_speed(PortNumber, Speed)
  | add(PortNumber, BundleName)
  | remove(PortNumber, BundleName)
  | set_bundle_speed(BundleName, Speed)
  | grow_to(PortNumber)  // No request makes this one. It comes from --ports, at a start.

pub Command is Bytes { is_saved = true }

// The part of the chassis that a reply shows.
pub data Report { ports: Map<PortNumber, Port> = Map(), bundles: List<Bundle> = [] }

// The report is made in the same step as the change, so it can't show another client's later one.
pub fn apply(edit state: Chassis, command: Command) -> Report {
  // **Refusals.** A refused command changes nothing.
  claim if fails { identical(state, old state) }

  // **No flaps.** A port stays in its bundle until it's removed from that bundle, and until then
  // only a change to the whole bundle alters its speed.
  claim every number, was in old state.ports {
    if was.bundle is some(name) and command != :remove(number, name) {
      state.ports.get(number) is some(now)
        and now.bundle == name
        and (now.speed == was.speed or command == :set_bundle_speed(name, now.speed))
    }
  }

  // **True reports.** A report shows the port and the bundle that the command named, and shows
  // everything as the command left it.
  claim if succeeds and command is :set_speed(number, _) | :add(number, _) | :remove(number, _) {
    result.ports.has(number)
  }

  claim if succeeds and command is :add(_, name) | :remove(_, name) | :set_bundle_speed(name, _) {
    result.bundles.size == 1 and result.bundles[0].name == name
  }

  claim if succeeds {
    every number, port in result.ports { state.ports.get(number) == port }
  }

  claim if succeeds {
    every bundle in result.bundles { chassis.describes(bundle, state) }
  }

  match command {
    :set_speed(number, speed) => {
      state.set_speed(number, speed)
      Report { ports: only_port(state, number) }
    }
    :add(number, name) => {
      state.add(number, name)
      Report { ports: only_port(state, number), bundles: [state.bundle(name)] }
    }
    :remove(number, name) => {
      state.remove(number, name)
      Report { ports: only_port(state, number), bundles: [state.bundle(name)] }
    }
    :set_bundle_speed(name, speed) => {
      state.set_bundle_speed(name, speed)
      Report { ports: state.members(name), bundles: [state.bundle(name)] }
    }
    :grow_to(last) => {
      state.grow_to(last)
      Report {}
    }
  }
}

fn only_port(state: Chassis, number: PortNumber) -> Map<PortNumber, Port> {
  state.ports.filter((each, _) => each == number)
}
