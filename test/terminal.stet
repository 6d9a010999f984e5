// Closes the built server's terminal, and then gives it something to write there. A simulated
// terminal can't be closed.
import exec
import tasks
import ./client { Client, ask }
import ./server

// To the server, a limit of 0 on the size of its files is a full disk.
fn limit_file_size(running: exec.Child, size: Str) {
  _ = exec.output(exec.any_program("prlimit", ["--pid", "{Exec.pid(running)}", "--fsize={size}:"]))
}

fn main() {
  if server.skip_unless_linux() { return }
  in_terminal = exec.Start {
    input: :terminal,
    output: :terminal,
    error: :terminal,
    input_permit: exec.any_input(),
  }

  running = server.start_and_wait_until_reachable(server.command(48), in_terminal)
  _ = ask(["ADD 2 up"])
  Net.close(Exec.stream(running, :input) else panic("the server has no terminal"))

  if ask(["SPEED 17-18 5G"]) != ["port 17 5G -", "port 18 5G -"] {
    panic("the range's reply is wrong")
  }

  // The server logs this refusal.
  limit_file_size(running, "0")
  if not Client().reply_to("SPEED 19 5G").head.starts_with("ERR unavailable ") {
    panic("a change wasn't refused on a full disk")
  }

  if not ask(["FREE"]).has("port 19 1G -") { panic("a refused change was made") }

  limit_file_size(running, "unlimited")
  deadline = Clock.monotonic() + 60s
  while Client().reply_to("SPEED 19 1G").head != "OK 1" and tasks.sleep(50ms) is :woke {
    if Clock.monotonic() > deadline { panic("changes are still refused") }
  }

  if exec.stop(running, :term, 30s) is not :exited(0) { panic("the server didn't stop cleanly") }
  if server.bundles_after_upgrade(48) != ["bundle up 1G 2"] {
    panic("the next release has the wrong bundles")
  }
}
