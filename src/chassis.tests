import bytes

// This is saved just as a Chassis is, but can hold any ports.
data Unchecked { ports: Map<Int, Port> }

Unchecked is Bytes

fn can_load(ports: [(Int, Port)]) -> Bool {
  bytes.try_decode<Chassis>(bytes.encode(Unchecked { ports: Map.of_pairs(ports) })) is not none
}

test "a saved bundle is loaded only if it has one speed" {
  speed = each(Speed.all)
  ports = [(1, Port { speed: :gbit_10, bundle: "uplink" }), (2, Port { speed, bundle: "uplink" })]
  expect can_load(ports) == (speed == :gbit_10)
}

test "a saved bundle is loaded only if it has at most eight ports" {
  count = each(8, 9)
  expect can_load(List.filled_by(count, at => (at + 1, Port { bundle: "uplink" }))) == (count == 8)
}

test "saved ports are loaded only if they're numbered in order from 1" {
  first = each(1..=3)
  second = each(1..=3)
  if first == second { return }
  expect can_load([(first, Port {}), (second, Port {})]) == (first == 1 and second == 2)
}
