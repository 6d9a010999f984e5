// Several changes, made as one.
must not panic

import ./chassis { Bundle, Chassis, Port, Refusal }
import ./commands { Command, Report }
import ./terms { BundleName, PortNumber }

// A command that a client may send. No client can add or drop ports.
pub type Change = Command where it is not :grow_to(_) | :shrink_to(_)

// How a port or a bundle has to stand. A bundle's members are in order, as a reply shows them.
pub type Expectation = port(PortNumber, Port) | bundle(Bundle)

pub type Step = change(Change) | expectation(Expectation)

// Steps count from 1. A change that was sent by itself has no step.
pub data Refused { reason: Refusal, step: Int? = none }

// The engine doesn't undo a refused command, so the chassis is only replaced once every step has
// passed.
pub fn run(edit state: Chassis, steps: [Step]) -> Report {
  // **Whole or not at all.** A batch is accepted if every step passes on what the earlier ones
  // left, and then does just what its changes would singly. Otherwise it changes nothing, and its
  // first refused step is named.
  claim if succeeds {
    all_pass(steps, old state) and is_after(state, steps, old state)
  }

  claim if succeeds { is_report_of(result, steps, old state, state) }
  claim if fails { identical(state, old state) }
  claim if fails refused { is_first_refusal(refused, steps, old state) }

  // **No surprises.** A port that the report leaves out hasn't changed, and no port comes or goes.
  claim if succeeds {
    every number: PortNumber {
      state.ports.has(number) == (old state).ports.has(number)
        and (result.ports.has(number) or state.ports.get(number) == (old state).ports.get(number))
    }
  }

  // **No flaps.** A port stays in its bundle unless a step removes it from that bundle.
  claim every number, was in old state.ports {
    if was.bundle is some(name) and not steps.has(:change(:remove(number, name))) {
      state.ports.get(number) is some(now) and now.bundle == name
    }
  }

  // **True dry runs.**
  claim if succeeds { identical(result, dry_run(old state, steps)) }
  claim if fails refused { dry_run(old state, steps) fails refused }

  (after, report) = try_out(state, steps)
  prove every number: PortNumber { is_unharmed(number, steps, state) } by {
    accepted_steps_do_no_harm(number, steps, state)
  }

  state = after
  report
}

pub fn dry_run(state: Chassis, steps: [Step]) -> Report { try_out(state, steps).1 }

// Runs the steps on a copy of the chassis, and returns that with the report.
fn try_out(state: Chassis, steps: [Step]) -> (Chassis, Report) {
  claim if succeeds { all_pass(steps, state) and is_after(result.0, steps, state) }
  claim if succeeds { is_report_of(result.1, steps, state, result.0) }
  claim if fails refused { is_first_refusal(refused, steps, state) }

  var trial = copy state, shown_ports = Set<PortNumber>(), shown_bundles = Set<BundleName>()
  for at, step in steps {
    invariant is_after(trial, steps[..at], state)
    invariant all_pass(steps[..at], state)
    invariant every number: PortNumber {
      shown_ports.has(number) == shows_port(steps[..at], number, state.ports.get(number))
    }

    invariant every name: BundleName { shown_bundles.has(name) == shows_bundle(steps[..at], name) }

    shown = take_step(edit trial, step) catch reason { fail Refused { reason, step: at + 1 } }
    shown_ports.extend(shown.ports.keys())
    shown_bundles.extend(shown.bundles.map(bundle => bundle.name))
  }

  report = Report {
    ports: trial.ports.filter((number, _) => shown_ports.has(number)),
    bundles: shown_bundles.keys().sorted().map(name => trial.bundle(name)),
  }

  (trial, report)
}

fn take_step(edit state: Chassis, step: Step) -> Report {
  claim succeeds == passes(step, old state)
  claim if fails reason { is_reason(reason, step, old state) }
  claim if succeeds {
    every number: PortNumber {
      state.ports.get(number) == port_after_step(step, number, (old state).ports.get(number))
        and result.ports.has(number) == step_shows_port(step, number, (old state).ports.get(number))
    }
  }

  claim if succeeds {
    result.bundles.size <= 1 and result.bundles.first()?.name == named_bundle(step)
  }

  match step {
    :change(command) => commands.apply(edit state, command)
    :expectation(expected) => {
      compare(state, expected)
      Report {}
    }
  }
}

fn compare(state: Chassis, expected: Expectation) {
  claim succeeds == passes(:expectation(expected), state)
  claim if fails reason { is_reason(reason, :expectation(expected), state) }

  match expected {
    :port(number, port) => {
      found = state.ports.get(number) else fail Refusal.no_such_port(number)
      if found != port { fail Refusal.unexpected_port(number, found) }
    }
    :bundle(bundle) => {
      found = state.bundle(bundle.name)
      prove if chassis.describes(bundle, state) { found.members == bundle.members } by {
        same_members_sorted(found.members, bundle.members, (a, b) => a < b)
      }

      if found != bundle { fail Refusal.unexpected_bundle(found) }
    }
  }
}

// ## Terms for claims

spec fn passes(step: Step, state: Chassis) -> Bool {
  match step {
    :change(command) => commands.is_valid(command, state)
    :expectation(:port(number, port)) => state.ports.get(number) == port
    :expectation(:bundle(bundle)) => chassis.describes(bundle, state)
  }
}

spec fn is_reason(reason: Refusal, step: Step, state: Chassis) -> Bool {
  match step {
    :change(command) => commands.is_reason(reason, command, state)
    :expectation(:port(number, _)) => match state.ports.get(number) {
      some(found) => reason == :unexpected_port(number, found)
      none => reason == :no_such_port(number)
    }
    :expectation(:bundle(bundle)) => reason is :unexpected_bundle(found)
      and found.name == bundle.name
      and chassis.describes(found, state)
  }
}

spec fn port_after_step(step: Step, number: PortNumber, before: Port?) -> Port? {
  if step is :change(command) { commands.port_after(command, number, before) } else { before }
}

// What the steps' changes would make of this port, if they were sent singly and accepted.
spec fn port_after(steps: [Step], number: PortNumber, before: Port?) -> Port? {
  last = steps.last() else return before
  port_after_step(last, number, port_after(steps[..steps.size - 1], number, before))
}

spec fn is_after(after: Chassis, steps: [Step], before: Chassis) -> Bool {
  every number: PortNumber {
    after.ports.get(number) == port_after(steps, number, before.ports.get(number))
  }
}

spec fn all_pass(steps: [Step], before: Chassis) -> Bool {
  last = steps.last() else return true
  earlier = steps[..steps.size - 1]
  all_pass(earlier, before)
    and any between: Chassis { is_after(between, earlier, before) and passes(last, between) }
}

spec fn is_first_refusal(refused: Refused, steps: [Step], before: Chassis) -> Bool {
  refused.step is some(number)
    and 1 <= number <= steps.size
    and all_pass(steps[..number - 1], before)
    and any between: Chassis {
      is_after(between, steps[..number - 1], before)
        and not passes(steps[number - 1], between)
        and is_reason(refused.reason, steps[number - 1], between)
    }
}

spec fn step_shows_port(step: Step, number: PortNumber, before: Port?) -> Bool {
  match step {
    :change(:set_speed(named, _) | :add(named, _) | :remove(named, _)) => named == number
    :change(:set_bundle_speed(name, _)) => before is some(port) and port.bundle == name
    :change(:set_range_speed(range, _)) => chassis.is_in_range(number, range)
    else => false
  }
}

spec fn shows_port(steps: [Step], number: PortNumber, before: Port?) -> Bool {
  last = steps.last() else return false
  earlier = steps[..steps.size - 1]
  shows_port(earlier, number, before)
    or step_shows_port(last, number, port_after(earlier, number, before))
}

spec fn named_bundle(step: Step) -> BundleName? {
  match step {
    :change(:add(_, name) | :remove(_, name) | :set_bundle_speed(name, _)) => name
    else => none
  }
}

spec fn shows_bundle(steps: [Step], name: BundleName) -> Bool {
  any step in steps { named_bundle(step) == name }
}

// Says that the report has just what the changes would have shown singly, once each and in order,
// as it stands `after`.
spec fn is_report_of(report: Report, steps: [Step], before: Chassis, after: Chassis) -> Bool {
  (every number: PortNumber {
    report.ports.get(number)
      == if shows_port(steps, number, before.ports.get(number)) {
        after.ports.get(number)
      } else {
        none
      }
  })
    and chassis.is_ascending(report.ports.keys())
    and (every bundle in report.bundles {
      shows_bundle(steps, bundle.name) and chassis.describes(bundle, after)
    })
    and (every name: BundleName {
      if shows_bundle(steps, name) {
        any bundle in report.bundles { bundle.name == name }
      }
    })
    and every later in 0..report.bundles.size {
      every earlier in 0..later { report.bundles[earlier].name < report.bundles[later].name }
    }
}

// What the claims on `run` about surprises and flaps come to, for one port.
spec fn is_unharmed(number: PortNumber, steps: [Step], before: Chassis) -> Bool {
  was = before.ports.get(number)
  now = port_after(steps, number, was)
  is_removed = was?.bundle is some(name) and steps.has(:change(:remove(number, name)))
  (now is none) == (was is none)
    and (shows_port(steps, number, was) or now == was)
    and (was?.bundle is none or is_removed or now?.bundle == was?.bundle)
}

proof fn accepted_steps_do_no_harm(number: PortNumber, steps: [Step], before: Chassis) {
  require all_pass(steps, before)

  claim is_unharmed(number, steps, before)

  if steps.size > 0 {
    accepted_steps_do_no_harm(number, steps[..steps.size - 1], before)
  }
}
