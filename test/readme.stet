// Runs README.md's examples as they're shown, in order, on a new server, and then its script.
import exec
import ./client { Client, ask, tcp_port }
import ./server

const readme: [u8] = embed "../README.md"

fn run_bash(script: Str) -> exec.RunResult {
  own_script = script.replace("/7000", "/{tcp_port()}")
  exec.run(exec.any_program("bash", ["-c", own_script]), timeout: 60s)
}

// Returns the lines of each indented block that begins with a prompt.
fn examples() -> List<List<Text>> {
  var found = List<List<Text>>()
  text = readme.utf8_lossy()
  for block in text.split_text("\n\n") {
    if block.starts_with("    $ ") or block.starts_with("    > ") {
      found.push(block.lines().map(line => "{line.trim_start()}"))
    }
  }

  found
}

// Runs the lines that begin with "$ ", and returns them with what they printed.
fn replay_commands(example: [Text]) -> List<Text> {
  commands = example.filter(line => line.starts_with("$ "))
  printed =
    run_bash(commands.map(line => line.trim_prefix("$ ")).join("\n")).unchecked_output.utf8_lossy()
  commands + printed.lines().map(line => "{line}")
}

// Sends the lines that begin with "> ", and returns each with its reply.
fn replay_requests(example: [Text]) -> List<Text> {
  var client = Client(), seen = List<Text>()
  for line in example {
    request = line.strip_prefix("> ") else continue
    reply = client.reply_to(request)
    seen.append([line, reply.head] + reply.lines)
  }

  seen
}

fn main() {
  if server.skip_unless_linux() { return }
  running = server.start_and_wait_until_loaded(port_count: 48)

  shown = examples()
  if shown.is_empty() { panic("README.md has no examples") }
  for example in shown {
    seen = if example[0].starts_with("$ ") {
      replay_commands(example)
    } else {
      replay_requests(example)
    }

    if seen != example {
      panic("an example went like this instead:\n{seen.join("\n")}")
    }
  }

  rest = readme.cut_bytes("```bash\n").1 else panic("README.md has no script")
  script = rest.cut_bytes("```").0.utf8_lossy()
  bundles: List<Text> = ["bundle core 10G 25", "bundle uplink 10G 1 2 40"]
  if run_bash(script).status is not :exited(0) or ask(["BUNDLES"]) != bundles {
    panic("the script didn't make its batch")
  }

  // Port 25 is now in core, so its batch is refused.
  refused = run_bash(script)
  if refused.status is not :exited(1) or not refused.error.starts_with("COMMIT: ERR bundled ") {
    panic("the script didn't report a refusal")
  }

  _ = exec.stop(running, :term, 30s)
}
