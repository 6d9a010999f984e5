// Closes the built server's terminal, and then gives it something to write there. A simulated
// terminal can't be closed.
import exec
import net
import settings
import tasks
import server/listener
import ./server { ask }

// To the server, a limit of 0 on the size of its files is a full disk.
fn limit_file_size(running: exec.Child, size: Str) {
  _ = exec.output(exec.any_program("prlimit", ["--pid", "{Exec.pid(running)}", "--fsize={size}:"]))
}

// Sends a request, and returns the first line of its reply.
fn first_line(address: net.Port, request: Str) -> Text {
  socket = net.connect("127.0.0.1", address)
  var connection = listener.wrap_outgoing(socket.id(), 60s)
  connection.send("{request}\n")
  connection.read_line(200).utf8_lossy()
}

fn main() {
  if server.skip_unless_linux() { return }
  address = settings.port("PORT") else panic("PORT isn't set")
  in_terminal = exec.Start {
    input: :terminal,
    output: :terminal,
    error: :terminal,
    input_permit: exec.any_input(),
  }

  running = server.launch(address, server.command("127.0.0.1:{address}", 48), in_terminal)
  _ = ask(address, ["ADD 2 up"])
  Net.close(Exec.stream(running, :input) else panic("the server has no terminal"))

  if ask(address, ["SPEED 17-18 5G"]) != ["port 17 5G -", "port 18 5G -"] {
    panic("the range's reply is wrong")
  }

  // The server logs this refusal.
  limit_file_size(running, "0")
  if not first_line(address, "SPEED 19 5G").starts_with("ERR unavailable ") {
    panic("a change wasn't refused on a full disk")
  }

  if not ask(address, ["FREE"]).has("port 19 1G -") { panic("a refused change was made") }

  limit_file_size(running, "unlimited")
  deadline = Clock.monotonic() + 60s
  while first_line(address, "SPEED 19 1G") != "OK 1" and tasks.sleep(50ms) is :woke {
    if Clock.monotonic() > deadline { panic("changes are still refused") }
  }

  if exec.stop(running, :term, 30s) is not :exited(0) { panic("the server didn't stop cleanly") }
  if server.bundles_after_upgrade(address, 48) != ["bundle up 1G 2"] {
    panic("the next release has the wrong bundles")
  }
}
