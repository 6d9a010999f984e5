// Runs the largest batches and ranges through the built server, and has many clients commit at
// once.
import exec
import tasks
import ./client { Client, Reply, ask }
import ./largest {
  all_free_lines, client_count, full_bundle_count, full_bundle_line, full_bundle_lines,
  full_bundle_of, long_name, port_count,
}
import ./server

const max_steps = 1_000

// Sends a whole batch before it reads any reply, and returns the lines of the last one.
fn send_batch(steps: [Text], ending: Text) -> List<Text> {
  var client = Client()
  client.send(["BEGIN"] + steps + [ending])
  if client.read_reply() != Reply { head: "OK 0" } { panic("the batch wasn't opened") }
  for number in 1..=steps.size {
    if client.read_reply() != Reply { head: "OK 1", lines: ["step {number}"] } {
      panic("step {number} wasn't noted")
    }
  }

  client.read_reply().accepted_lines(ending)
}

fn main() {
  first = server.start_and_wait_until_loaded(port_count)

  // This batch takes the longest, since each of its steps sets every port.
  ranges = List.filled_by(max_steps, _ => "SPEED 1-{port_count} 800G")
  for ending in ["CHECK", "COMMIT"] {
    if send_batch(ranges, ending) != all_free_lines("800G") {
      panic("the reply to a {ending} of ranges is wrong")
    }
  }

  if ask(["SPEED 1-{port_count} 1G"]) != all_free_lines("1G") {
    panic("the longest range's reply is wrong")
  }

  additions = List.filled_by(port_count, at => "ADD {at + 1} {full_bundle_of(at + 1)}")
  for steps in additions.chunks(max_steps) { _ = send_batch(steps, "COMMIT") }

  // This batch has the longest reply, with every port and every bundle.
  speed_up =
    List.filled_by(max_steps, at => "BUNDLE-SPEED {long_name(at % full_bundle_count)} 800G")
  shown = List.filled_by(port_count, at => "port {at + 1} 800G {full_bundle_of(at + 1)}")
    + full_bundle_lines("800G")
  checks = tasks.map_index(16, _ => send_batch(speed_up, "CHECK"))
  if checks.any(reply => reply != shown) { panic("a CHECK's reply is wrong") }
  if ask(["BUNDLES"]) != full_bundle_lines("1G") { panic("a CHECK changed something") }
  if send_batch(speed_up, "COMMIT") != shown { panic("a COMMIT's reply is wrong") }

  // This one has the longest record in the log.
  expectations =
    List.filled_by(max_steps - 1, _ => "EXPECT {full_bundle_line(full_bundle_count - 1, "800G")}")
  _ = send_batch(expectations + ["BUNDLE-SPEED {long_name(0)} 5G"], "COMMIT")
  _ = exec.stop(first, :kill, 10s)

  second = server.start_and_wait_until_loaded(port_count)
  var bundles = full_bundle_lines("800G")
  bundles[0] = full_bundle_line(0, "5G")
  if ask(["BUNDLES"]) != bundles { panic("the bundles are wrong after a kill") }

  // Each batch takes the same port out and puts it back, so any that's split is refused or seen.
  _ = tasks.map_index(client_count, _ => {
    for _ in 0..5 {
      _ = send_batch(["REMOVE 1 {long_name(0)}", "ADD 1 {long_name(0)}"], "COMMIT")
      if not ask(["FREE"]).is_empty() { panic("a batch was seen half done") }
    }
  })

  _ = exec.stop(second, :term, 30s)
}
