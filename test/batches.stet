// Runs the largest batches and ranges through the built server, and has many clients commit at
// once.
import exec
import tasks
import ./client { Client, Reply, ask }
import ./server

const port_count = 4_096
const bundle_count = port_count / 8
const max_steps = 1_000

// The names are as long as they can be, and sort in the order of their numbers.
fn name(bundle: Int) -> Text { "b{bundle.zero_pad(31)}" }

fn bundle_line(bundle: Int, speed: Str) -> Text {
  members = List.filled_by(8, place => "{bundle * 8 + place + 1}").join(" ")
  "bundle {name(bundle)} {speed} {members}"
}

fn bundle_lines(speed: Str) -> List<Text> {
  List.filled_by(bundle_count, bundle => bundle_line(bundle, speed))
}

fn free_lines(speed: Str) -> List<Text> {
  List.filled_by(port_count, at => "port {at + 1} {speed} -")
}

// Sends a whole batch before it reads any reply, and returns the lines of the last one.
fn send_batch(steps: [Text], ending: Text) -> List<Text> {
  var client = Client()
  client.send(["BEGIN"] + steps + [ending])
  if client.read_reply() != Reply { head: "OK 0" } { panic("the batch wasn't opened") }
  for number in 1..=steps.size {
    if client.read_reply() != Reply { head: "OK 1", lines: ["step {number}"] } {
      panic("step {number} wasn't noted")
    }
  }

  client.read_reply().accepted_lines(ending)
}

fn main() {
  first = server.start(port_count)

  // This batch takes the longest, since each of its steps sets every port.
  ranges = List.filled_by(max_steps, _ => "SPEED 1-{port_count} 800G")
  for ending in ["CHECK", "COMMIT"] {
    if send_batch(ranges, ending) != free_lines("800G") {
      panic("the reply to a {ending} of ranges is wrong")
    }
  }

  if ask(["SPEED 1-{port_count} 1G"]) != free_lines("1G") {
    panic("the longest range's reply is wrong")
  }

  additions = List.filled_by(port_count, at => "ADD {at + 1} {name(at / 8)}")
  for steps in additions.chunks(max_steps) { _ = send_batch(steps, "COMMIT") }

  // This batch has the longest reply, with every port and every bundle.
  speed_up = List.filled_by(max_steps, at => "BUNDLE-SPEED {name(at % bundle_count)} 800G")
  shown =
    List.filled_by(port_count, at => "port {at + 1} 800G {name(at / 8)}") + bundle_lines("800G")
  checks = tasks.map_index(16, _ => send_batch(speed_up, "CHECK"))
  if checks.any(reply => reply != shown) { panic("a CHECK's reply is wrong") }
  if ask(["BUNDLES"]) != bundle_lines("1G") { panic("a CHECK changed something") }
  if send_batch(speed_up, "COMMIT") != shown { panic("a COMMIT's reply is wrong") }

  // This one has the longest record in the log.
  expectations =
    List.filled_by(max_steps - 1, _ => "EXPECT {bundle_line(bundle_count - 1, "800G")}")
  _ = send_batch(expectations + ["BUNDLE-SPEED {name(0)} 5G"], "COMMIT")
  _ = exec.stop(first, :kill, 10s)

  second = server.start(port_count)
  var bundles = bundle_lines("800G")
  bundles[0] = bundle_line(0, "5G")
  if ask(["BUNDLES"]) != bundles { panic("the bundles are wrong after a kill") }

  // Each batch takes the same port out and puts it back, so any that's split is refused or seen.
  _ = tasks.map_index(64, _ => {
    for _ in 0..5 {
      _ = send_batch(["REMOVE 1 {name(0)}", "ADD 1 {name(0)}"], "COMMIT")
      if not ask(["FREE"]).is_empty() { panic("a batch was seen half done") }
    }
  })

  _ = exec.stop(second, :term, 30s)
}
