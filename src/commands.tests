// There are six ports. Port 2 is at 25G, and port 5 is all of lab.
fn small_chassis() -> Chassis {
  var state = Chassis.new(6)
  _ = apply(edit state, :set_speed(2, :gbit_25))
  _ = apply(edit state, :add(5, "lab"))
  state
}

fn range_to_10g(first: PortNumber, last: PortNumber) -> Command {
  :set_range_speed(PortRange { first, last }, :gbit_10)
}

test "a range sets and shows both of its ends, and no port beyond them" {
  var state = small_chassis()
  report = apply(edit state, range_to_10g(2, 3))
  fast = Port { speed: :gbit_10 }
  expect report == Report { ports: Map.of_pairs([(2, fast), (3, fast)]) }
  expect state.ports.values() == [Port {}, fast, fast, Port {}, Port { bundle: "lab" }, Port {}]
}

test "a bundled port anywhere in a range keeps all of it from being set" {
  var state = small_chassis()
  expect apply(edit state, range_to_10g(each(1, 5), each(5, 6))) fails Refusal.bundled(5, "lab")
  expect state == small_chassis()
}

test "a range past the end names its lowest missing port, before any bundled one" {
  (first, missing) = each((1, 7), (6, 7), (7, 7), (9, 9))
  var state = small_chassis()
  expect apply(edit state, range_to_10g(first, 4_096)) fails Refusal.no_such_port(missing)
  expect state == small_chassis()
}
