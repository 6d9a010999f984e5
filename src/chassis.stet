// The ports of the chassis, and the rules for changing them. Other modules can't write a port.
must not panic

import bytes { Bytes }
import ./terms { BundleName, PortNumber, PortRange, Speed }

// Claims write the 8 of SPEC.md and not this name, so that a slip here fails a proof. Otherwise it
// would change the rule along with the code.
pub const max_members = 8

// This is the only record of membership, so a port can't be in two bundles. A bundle is just the
// ports that name it, and exists for as long as one does.
pub data Port { speed: Speed = :gbit_1, bundle: BundleName? = none }

pub type Chassis { pub readonly ports: Map<PortNumber, Port> }
  // **One speed.** Any two ports in the same bundle run at the same speed.
  // allow(slow-guard): a chassis has at most 4,096 ports, and is read from disk only at a start.
  claim every _, port in @ports {
    every _, other in @ports {
      if port.bundle is not none and other.bundle == port.bundle { other.speed == port.speed }
    }
  }
  // **Eight ports.** No bundle has more. The 8 is kept apart from `max_members`, which it checks.
  claim every _, port in @ports {
    port.bundle is none or @ports.values().count(other => other.bundle == port.bundle) <= 8
  }
  // **Numbering.** The ports are kept in order from 1, with no gaps. Listings rely on the order,
  // and a restart takes the number of ports for the last one's number.
  claim every at, number in @ports.keys() { number == at + 1 }

pub Chassis is Bytes { is_saved = true }

// A bundle as a reply shows it. One that has no members has no speed.
pub data Bundle { name: BundleName, speed: Speed?, members: List<PortNumber> }

pub type Refusal =
  | no_such_port(PortNumber)
  | no_such_bundle(BundleName)
  | bundled(PortNumber, BundleName)
  | not_a_member(PortNumber, BundleName)
  | bundle_full(BundleName)
  | speed_mismatch(port_speed: Speed, bundle_speed: Speed)
  | in_use(PortNumber)
  // These two hold what was found.
  | unexpected_port(PortNumber, Port)
  | unexpected_bundle(Bundle)

pub fn Chassis.new(last: PortNumber) -> Chassis {
  claim every number: PortNumber {
    result.ports.get(number)
      == if number <= last { Port { speed: :gbit_1, bundle: none } } else { none }
  }

  var chassis = Chassis { ports: Map() }
  chassis.grow_to(last)
  chassis
}

// ## Reading

pub fn Chassis.free_ports(self) -> Map<PortNumber, Port> {
  claim every number: PortNumber {
    result.get(number) == if is_free(self, number) { @ports.get(number) } else { none }
  }

  claim is_ascending(result.keys())

  @ports.filter((_, port) => port.bundle is none)
}

pub fn Chassis.members(self, name: BundleName) -> Map<PortNumber, Port> {
  claim every number: PortNumber { result.has(number) == is_member(self, number, name) }
  claim is_ascending(result.keys())

  @ports.filter((_, port) => port.bundle == name)
}

// This visits only the range and doesn't filter the whole chassis, since most ranges are one port.
pub fn Chassis.ports_in(self, range: PortRange) -> Map<PortNumber, Port> {
  claim every number: PortNumber {
    result.get(number) == if is_in_range(number, range) { @ports.get(number) } else { none }
  }

  claim is_ascending(result.keys())

  var found = Map<PortNumber, Port>()
  found.reserve(range.last - range.first + 1)
  for number in range.first..range.last + 1 {
    invariant every key in found.keys() { key < number }

    if @ports.get(number) is some(port) { found[number] = port }
  }

  found
}

pub fn Chassis.bundle(self, name: BundleName) -> Bundle {
  claim result.name == name and describes(result, self)
  claim result.members.size == @ports.values().count(port => port.bundle == name)

  members = @members(name)
  Bundle { name, speed: members.values().first()?.speed, members: members.keys() }
}

pub fn Chassis.bundles(self) -> List<Bundle> {
  // **Every bundle, once.** Each is listed with just its ports and their speed, in order of name.
  claim every _, port in @ports {
    if port.bundle is some(name) {
      any bundle in result { bundle.name == name }
    }
  }

  claim every bundle in result { bundle.members.size > 0 and describes(bundle, self) }
  claim every later in 0..result.size {
    every earlier in 0..later { result[earlier].name < result[later].name }
  }

  var found = Map<BundleName, Bundle>()
  for number, port in @ports {
    // What's been found is true, and comes from the ports so far.
    invariant every key, bundle in found {
      bundle.name == key
        and bundle.speed is not none
        and bundle.members.size > 0
        and is_ascending(bundle.members)
        and every member in bundle.members {
          is_member(self, member, key) and member <= @ports.size - _rest.size()
        }
    }

    // None of the ports so far has been left out.
    invariant every seen, each in @ports {
      if not _rest.has(seen) and each.bundle is some(key) {
        found.get(key) is some(bundle) and bundle.members.has(seen) and bundle.speed == each.speed
      }
    }

    name = port.bundle else continue
    edit bundle = found.get_or_insert(name, Bundle { name, speed: port.speed, members: [] })
    bundle.members.push(number)
  }

  prove every bundle in found.values() { bundle.members.size > 0 and describes(bundle, self) }
  found.values().sorted_by(bundle => bundle.name[..])
}

// Returns a port that exists and is in no bundle, or refuses.
fn Chassis.free_port(self, number: PortNumber) -> Port {
  port = @ports.get(number) else fail Refusal.no_such_port(number)
  if port.bundle is some(name) { fail Refusal.bundled(number, name) }
  port
}

// Returns the lowest port above `last` that has a setting, which would be lost if it were dropped.
pub fn Chassis.first_in_use_above(self, last: PortNumber) -> PortNumber? {
  claim (result is none) == is_unused_above(self, last)
  claim if result is some(number) { is_first_in_use_above(self, last, number) }

  for number, port in @ports {
    if number > last and port != Port {} { return number }
  }

  none
}

// ## Terms for claims

pub spec fn is_free(chassis: Chassis, number: PortNumber) -> Bool {
  chassis.ports.get(number) is some(port) and port.bundle is none
}

pub spec fn is_member(chassis: Chassis, number: PortNumber, name: BundleName) -> Bool {
  chassis.ports.get(number) is some(port) and port.bundle == name
}

// The code has `PortRange.has`. Claims use this, so that a slip in that can't change them too.
pub spec fn is_in_range(number: PortNumber, range: PortRange) -> Bool {
  range.first <= number <= range.last
}

pub spec fn is_all_free(chassis: Chassis, range: PortRange) -> Bool {
  every number: PortNumber {
    if is_in_range(number, range) { is_free(chassis, number) }
  }
}

// The 8 is kept apart from `max_members`, which it checks.
pub spec fn has_room(chassis: Chassis, name: BundleName) -> Bool {
  chassis.ports.values().count(port => port.bundle == name) < 8
}

pub spec fn all_members_run_at(chassis: Chassis, name: BundleName, speed: Speed) -> Bool {
  every _, port in chassis.ports {
    if port.bundle == name { port.speed == speed }
  }
}

spec fn is_unused(port: Port) -> Bool { port.bundle is none and port.speed == :gbit_1 }

pub spec fn is_unused_above(chassis: Chassis, last: PortNumber) -> Bool {
  every number, port in chassis.ports { number <= last or is_unused(port) }
}

pub spec fn is_first_in_use_above(chassis: Chassis, last: PortNumber, number: PortNumber) -> Bool {
  number > last
    and chassis.ports.get(number) is some(port)
    and not is_unused(port)
    and every lower, other in chassis.ports {
      if last < lower < number { is_unused(other) }
    }
}

spec fn differs_only_at(before: Chassis, after: Chassis, number: PortNumber) -> Bool {
  every other: PortNumber {
    other == number or after.ports.get(other) == before.ports.get(other)
  }
}

pub spec fn is_ascending(numbers: [PortNumber]) -> Bool {
  every later in 0..numbers.size {
    every earlier in 0..later { numbers[earlier] < numbers[later] }
  }
}

// Says that `bundle` lists just the ports that are in it, by number, with the speed that they all
// run at.
pub spec fn describes(bundle: Bundle, chassis: Chassis) -> Bool {
  (every number in bundle.members { is_member(chassis, number, bundle.name) })
    and (every number, port in chassis.ports {
      if port.bundle == bundle.name { bundle.members.has(number) and bundle.speed == port.speed }
    })
    and is_ascending(bundle.members)
    and (bundle.speed is none) == (bundle.members.size == 0)
}

proof fn has_ports_up_to_size(chassis: Chassis) {
  claim every number: PortNumber { chassis.ports.has(number) == (number <= chassis.ports.size) }
}

// ## Changing
// The engine doesn't undo a refused command, so each of these makes all its checks before it edits.

pub fn Chassis.set_speed(edit self, number: PortNumber, speed: Speed) {
  claim succeeds == is_free(old self, number)
  claim if succeeds { @ports.get(number) == Port { speed, bundle: none } }
  claim differs_only_at(old self, self, number)

  _ = @free_port(number)
  @ports[number] = Port { speed }
}

// A bundled port refuses the whole range, as it would a SPEED of its own.
pub fn Chassis.set_range_speed(edit self, range: PortRange, speed: Speed) {
  claim succeeds == is_all_free(old self, range)

  // **Whole or not at all.** Every port of the range is set and no other, or else none is.
  claim every number: PortNumber {
    @ports.get(number)
      == if succeeds and is_in_range(number, range) {
        Port { speed, bundle: none }
      } else {
        (old @ports).get(number)
      }
  }

  proof has_ports_up_to_size(self)
  if range.last > @ports.size { fail Refusal.no_such_port(max(range.first, @ports.size + 1)) }

  for number, port in @ports {
    if range.has(number) and port.bundle is some(name) { fail Refusal.bundled(number, name) }
  }

  for number, edit port in @ports {
    if range.has(number) { port.speed = speed }
  }
}

// The first port that's added to a name creates the bundle, and gives it its speed.
pub fn Chassis.add(edit self, number: PortNumber, name: BundleName) {
  claim succeeds
    == (is_free(old self, number)
      and has_room(old self, name)
      and all_members_run_at(old self, name, (old @ports)[number].speed))
  claim if succeeds {
    @ports.get(number) == Port { ..(old @ports)[number], bundle: name }
  }

  claim differs_only_at(old self, self, number)

  speed = @free_port(number).speed
  bundle = @bundle(name)
  if bundle.members.size >= max_members { fail Refusal.bundle_full(name) }
  if bundle.speed is some(bundle_speed) and bundle_speed != speed {
    fail Refusal.speed_mismatch(speed, bundle_speed)
  }

  spec before = @ports.values()
  @ports[number] = Port { speed, bundle: name }

  // Only this bundle has grown. Saying so spares the prover a long search.
  prove every other: BundleName? {
    other is none
      or @ports.values().count(port => port.bundle == other)
        == before.count(port => port.bundle == other) + if other == name { 1 } else { 0 }
  }
}

// The caller names the bundle too, so that a request that's out of date can't take the port out of
// one that it has joined since.
pub fn Chassis.remove(edit self, number: PortNumber, name: BundleName) {
  claim succeeds == is_member(old self, number, name)
  claim if succeeds {
    @ports.get(number) == Port { ..(old @ports)[number], bundle: none }
  }

  claim differs_only_at(old self, self, number)

  edit port = @ports.get(number) else fail Refusal.no_such_port(number)
  if port.bundle != name { fail Refusal.not_a_member(number, name) }
  port.bundle = none
}

pub fn Chassis.set_bundle_speed(edit self, name: BundleName, speed: Speed) {
  claim succeeds == any _, was in old @ports { was.bundle == name }
  claim every number, was in old @ports {
    @ports.get(number) == if was.bundle == name { Port { ..was, speed } } else { was }
  }

  if @members(name).is_empty() { fail Refusal.no_such_bundle(name) }
  for _, edit port in @ports {
    if port.bundle == name { port.speed = speed }
  }
}

// Adds the ports up to `last` that the chassis doesn't have yet.
pub fn Chassis.grow_to(edit self, last: PortNumber) {
  // **Growth loses nothing.** Every port that was there is as it was, bundled or not.
  claim every number, was in old @ports { @ports.get(number) == was }
  claim every number: PortNumber {
    if not (old @ports).has(number) {
      @ports.get(number)
        == if number <= last { Port { speed: :gbit_1, bundle: none } } else { none }
    }
  }

  for number in 1..=last {
    // A port that's missing is the next in order, so adding it at the end keeps the numbering.
    invariant @ports.size >= number - 1

    prove if number <= @ports.size { @ports.keys()[number - 1] == number }
    if not @ports.has(number) { @ports[number] = Port {} }
  }
}

// Drops the ports above `last`, or refuses and drops none.
pub fn Chassis.shrink_to(edit self, last: PortNumber) {
  claim succeeds == is_unused_above(old self, last)
  claim if succeeds {
    every number: PortNumber {
      @ports.get(number) == if number <= last { (old @ports).get(number) } else { none }
    }
  }

  if @first_in_use_above(last) is some(number) { fail Refusal.in_use(number) }
  while @ports.size > last {
    prove @ports.keys()[@ports.size - 1] == @ports.size
    @ports.swap_remove(@ports.size)
  }
}
