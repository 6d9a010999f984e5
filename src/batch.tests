// Ports 1 and 3 are in edge, and the other two are free.
fn small_chassis() -> Chassis {
  var state = Chassis.new(4)
  for number in [1, 3] { _ = commands.apply(edit state, :add(number, "edge")) }
  state
}

test "a report shows each port and bundle once, in order, as the whole batch left it" {
  var state = small_chassis()
  report = run(edit state, [
    :change(:remove(3, "edge")),
    :change(:set_bundle_speed("edge", :gbit_5)),
    :change(:remove(1, "edge")),
    :change(:add(1, "core")),
  ])

  expect report.ports.keys() == [1, 3]
  expect report.ports.values() == [Port { speed: :gbit_5, bundle: "core" }, Port {}]
  expect report.bundles == [
    Bundle { name: "core", speed: :gbit_5, members: [1] },
    Bundle { name: "edge", speed: none, members: [] },
  ]
  expect state.bundles() == report.bundles[..1]
}

test "the first refused step is named, and the earlier ones are undone" {
  var state = small_chassis()
  expect run(edit state, [
    :change(:remove(1, "edge")),
    :change(:remove(1, "edge")),
    :change(:remove(5, "edge")),
  ]) fails Refused { reason: :not_a_member(1, "edge"), step: some(2) }
  expect state == small_chassis()
}

test "an empty batch changes and shows nothing" {
  var state = small_chassis()
  expect run(edit state, []) == Report {} and state == small_chassis()
}

test "an expectation sees what the earlier steps left, and shows nothing" {
  var state = small_chassis()
  report = run(edit state, [
    :expectation(:bundle(Bundle { name: "lab", speed: none, members: [] })),
    :change(:add(2, "lab")),
    :expectation(:port(2, Port { bundle: "lab" })),
    :expectation(:port(4, Port {})),
    :expectation(:bundle(Bundle { name: "edge", speed: :gbit_1, members: [1, 3] })),
  ])

  expect report.ports.keys() == [2] and report.bundles.map(bundle => bundle.name) == ["lab"]
}

test "a port that differs in any way isn't as expected" {
  port = each(Port {}, Port { bundle: "core" }, Port { speed: :gbit_5, bundle: "edge" })
  var state = small_chassis()
  expect run(edit state, [:expectation(:port(1, port))]) fails Refused(refused)
    and refused.reason == :unexpected_port(1, Port { bundle: "edge" })
}

test "a bundle that differs in any way isn't as expected" {
  edge = Bundle { name: "edge", speed: :gbit_1, members: [1, 3] }
  bundle = each(
    Bundle { ..edge, speed: :gbit_5 },
    Bundle { ..edge, members: [1] },
    Bundle { ..edge, members: [1, 3, 5] },
    Bundle { ..edge, speed: none, members: [] },
  )
  var state = small_chassis()
  expect run(edit state, [:expectation(:bundle(bundle))]) fails Refused(refused)
    and refused.reason == :unexpected_bundle(edge)
}
