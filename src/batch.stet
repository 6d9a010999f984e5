// Several changes, made as one.
must not panic

import ./chassis { Bundle, Chassis, Port, Refusal }
import ./commands { Command, Report }
import ./terms { BundleName, PortNumber }

// A command that a client may send.
pub type Change = Command where it is not :grow_to(_) | :shrink_to(_)

// How a port or a bundle has to stand. A bundle's members are in order, as a reply shows them.
pub type Expectation = port(PortNumber, Port) | bundle(Bundle)

pub type Step = change(Change) | expectation(Expectation)

// Steps count from 1. A change that was sent by itself has no step.
pub data Refused { reason: Refusal, step: Int? = none }

// The engine doesn't undo a refused command, so the chassis is only replaced once every step has
// passed.
pub fn run(edit state: Chassis, steps: [Step]) -> Report {
  (after, report) = try_out(state, steps)
  state = after
  report
}

pub fn dry_run(state: Chassis, steps: [Step]) -> Report { try_out(state, steps).1 }

// Runs the steps on a copy of the chassis, and returns that with the report.
fn try_out(state: Chassis, steps: [Step]) -> (Chassis, Report) {
  var trial = copy state, shown_ports = Set<PortNumber>(), shown_bundles = Set<BundleName>()
  for at, step in steps {
    shown = take_step(edit trial, step) catch reason { fail Refused { reason, step: at + 1 } }
    for number, _ in shown.ports { shown_ports.add(number) }
    for bundle in shown.bundles { shown_bundles.add(bundle.name) }
  }

  report = Report {
    ports: trial.ports.filter((number, _) => shown_ports.has(number)),
    bundles: shown_bundles.keys().sorted().map(name => trial.bundle(name)),
  }

  (trial, report)
}

fn take_step(edit state: Chassis, step: Step) -> Report {
  match step {
    :change(command) => commands.apply(edit state, command)
    :expectation(expected) => {
      compare(state, expected)
      Report {}
    }
  }
}

fn compare(state: Chassis, expected: Expectation) {
  match expected {
    :port(number, port) => {
      found = state.ports.get(number) else fail Refusal.no_such_port(number)
      if found != port { fail Refusal.unexpected_port(number, found) }
    }
    :bundle(bundle) => {
      found = state.bundle(bundle.name)
      if found != bundle { fail Refusal.unexpected_bundle(found) }
    }
  }
}
