// The changes that clients ask for. Each is logged as a Command and run again after a restart, so
// its effect depends on nothing but the chassis.
must not panic

import bytes { Bytes }
import ./chassis { Bundle, Chassis, Port, Refusal }
import ./terms { BundleName, PortNumber, PortRange, Speed }

pub type Command =
  | set_speed(PortNumber, Speed)
  | add(PortNumber, BundleName)
  | remove(PortNumber, BundleName)
  | set_bundle_speed(BundleName, Speed)
  | set_range_speed(PortRange, Speed)
  // No request makes these two. They come from --ports, at a start.
  | grow_to(PortNumber)
  | shrink_to(PortNumber)

pub Command is Bytes { is_saved = true }

// The part of the chassis that a reply shows.
pub data Report { ports: Map<PortNumber, Port> = Map(), bundles: List<Bundle> = [] }

// The report is made in the same step as the change, so it can't show another client's later one.
pub fn apply(edit state: Chassis, command: Command) -> Report {
  // **Valid commands.** A command is accepted exactly when it's valid. It then does what it names,
  // and nothing else.
  claim succeeds == is_valid(command, old state)
  claim if succeeds {
    every number: PortNumber {
      state.ports.get(number) == port_after(command, number, (old state).ports.get(number))
    }
  }

  // **Refusals.** A refused command changes nothing, and is given the first reason that's true.
  claim if fails { identical(state, old state) }
  claim if fails refusal { is_reason(refusal, command, old state) }

  // **No flaps.** A port stays in its bundle until it's removed from that bundle, and until then
  // only a change to the whole bundle alters its speed.
  claim every number, was in old state.ports {
    if was.bundle is some(name) and command != :remove(number, name) {
      state.ports.get(number) is some(now)
        and now.bundle == name
        and (now.speed == was.speed or command == :set_bundle_speed(name, now.speed))
    }
  }

  // **No start loses a setting.** A port that's in a bundle, or at any speed but 1G, stays as it
  // is.
  claim if command is :grow_to(_) | :shrink_to(_) {
    every number, was in old state.ports {
      if was.bundle is not none or was.speed != :gbit_1 { state.ports.get(number) == was }
    }
  }

  // **True reports.** A report shows just the ports and the bundle that the command named, or
  // every port of a bundle whose speed it set. It shows everything as the command left it.
  claim if succeeds {
    every number: PortNumber { result.ports.has(number) == is_shown(number, command, state) }
  }

  claim if succeeds { chassis.is_ascending(result.ports.keys()) }
  claim if succeeds
      and command is :set_speed(_, _) | :set_range_speed(_, _) | :grow_to(_) | :shrink_to(_) {
    result.bundles.size == 0
  }

  claim if succeeds and command is :add(_, name) | :remove(_, name) | :set_bundle_speed(name, _) {
    result.bundles.size == 1 and result.bundles[0].name == name
  }

  claim if succeeds {
    every number, port in result.ports { state.ports.get(number) == port }
  }

  claim if succeeds {
    every bundle in result.bundles { chassis.describes(bundle, state) }
  }

  match command {
    :set_speed(number, speed) => {
      state.set_speed(number, speed)
      Report { ports: state.ports_in(PortRange.only(number)) }
    }
    :add(number, name) => {
      state.add(number, name)
      Report { ports: state.ports_in(PortRange.only(number)), bundles: [state.bundle(name)] }
    }
    :remove(number, name) => {
      state.remove(number, name)
      Report { ports: state.ports_in(PortRange.only(number)), bundles: [state.bundle(name)] }
    }
    :set_bundle_speed(name, speed) => {
      state.set_bundle_speed(name, speed)
      Report { ports: state.members(name), bundles: [state.bundle(name)] }
    }
    :set_range_speed(range, speed) => {
      state.set_range_speed(range, speed)
      Report { ports: state.ports_in(range) }
    }
    :grow_to(last) => {
      state.grow_to(last)
      Report {}
    }
    :shrink_to(last) => {
      state.shrink_to(last)
      Report {}
    }
  }
}

// ## Terms for claims

pub spec fn is_valid(command: Command, state: Chassis) -> Bool {
  match command {
    :set_speed(number, _) => chassis.is_free(state, number)
    :add(number, name) => chassis.is_free(state, number)
      and chassis.has_room(state, name)
      and chassis.all_members_run_at(state, name, state.ports[number].speed)
    :remove(number, name) => chassis.is_member(state, number, name)
    :set_bundle_speed(name, _) => any _, port in state.ports { port.bundle == name }
    :set_range_speed(range, _) => chassis.is_all_free(state, range)
    :grow_to(_) => true
    :shrink_to(last) => chassis.is_unused_above(state, last)
  }
}

// What an accepted command makes of the port with this number. A port that doesn't exist is none.
pub spec fn port_after(command: Command, number: PortNumber, before: Port?) -> Port? {
  was = before else {
    is_new = command is :grow_to(last) and number <= last
    return if is_new { Port { speed: :gbit_1, bundle: none } } else { none }
  }

  match command {
    :set_speed(named, speed) if named == number => Port { ..was, speed }
    :add(named, name) if named == number => Port { ..was, bundle: name }
    :remove(named, _) if named == number => Port { ..was, bundle: none }
    :set_bundle_speed(name, speed) if was.bundle == name => Port { ..was, speed }
    :set_range_speed(range, speed) if chassis.is_in_range(number, range) => Port { ..was, speed }
    :shrink_to(last) if number > last => none
    else => was
  }
}

// Says that the command names this port, by itself or in a range.
spec fn is_named(number: PortNumber, command: Command) -> Bool {
  match command {
    :set_speed(named, _) | :add(named, _) | :remove(named, _) => named == number
    :set_range_speed(range, _) => chassis.is_in_range(number, range)
    :set_bundle_speed(_, _) | :grow_to(_) | :shrink_to(_) => false
  }
}

spec fn is_shown(number: PortNumber, command: Command, state: Chassis) -> Bool {
  is_named(number, command)
    or (command is :set_bundle_speed(name, _) and chassis.is_member(state, number, name))
}

// Says that the refusal is about this command, that it's true, and that no earlier reason is. Of
// the ports that it names, the lowest missing one comes first, and then the lowest bundled one.
pub spec fn is_reason(refusal: Refusal, command: Command, state: Chassis) -> Bool {
  match refusal {
    :no_such_port(number) => is_named(number, command)
      and not state.ports.has(number)
      and every lower: PortNumber {
        if lower < number and is_named(lower, command) { state.ports.has(lower) }
      }
    :no_such_bundle(name) => command is :set_bundle_speed(named, _)
      and named == name
      and every _, port in state.ports { port.bundle != name }
    :bundled(number, name) => command is :set_speed(_, _) | :set_range_speed(_, _) | :add(_, _)
      and is_named(number, command)
      and chassis.is_member(state, number, name)
      and every other: PortNumber {
        if is_named(other, command) {
          state.ports.has(other) and (other >= number or chassis.is_free(state, other))
        }
      }
    :not_a_member(number, name) => command == :remove(number, name)
      and state.ports.get(number) is some(port)
      and port.bundle != name
    :bundle_full(name) => command is :add(number, named)
      and named == name
      and chassis.is_free(state, number)
      and not chassis.has_room(state, name)
    :speed_mismatch(port_speed, bundle_speed) => command is :add(number, name)
      and state.ports.get(number) == Port { speed: port_speed, bundle: none }
      and chassis.has_room(state, name)
      and port_speed != bundle_speed
      and any _, port in state.ports { port.bundle == name and port.speed == bundle_speed }
    :in_use(number) =>
      command is :shrink_to(last) and chassis.is_first_in_use_above(state, last, number)
    :unexpected_port(_, _) | :unexpected_bundle(_) => false
  }
}
