// Sends a batch and closes only the sending side, which README.md calls safe.
import exec
import ./client { ask, open_socket }
import ./server

// Sends the requests in one write, closes the sending side, and reads to the end.
fn send_and_shut(requests: Str) -> Text {
  socket = open_socket()
  socket.add(requests)
  _ = Net.shutdown(socket)
  var replies = List<u8>()
  while socket.next() is some(more) { replies.extend(more) }
  replies.utf8_lossy()
}

fn main() {
  if server.skip_unless_linux() { return }
  running = server.start_and_wait_until_loaded(port_count: 48)
  for number in [2, 21, 40] { _ = ask(["SPEED {number} 10G", "ADD {number} core"]) }

  noted = "OK 0\nOK 1\nstep 1\nOK 1\nstep 2\n"
  core = "bundle core 10G 2 21 25 40"
  for _ in 0..50 {
    replies = send_and_shut("BEGIN\nSPEED 25 10G\nADD 25 core\nCOMMIT\n")
    if replies != "{noted}OK 2\nport 25 10G core\n{core}\n" { panic("a batch's replies are wrong") }
    _ = ask(["REMOVE 25 core"])
  }

  if send_and_shut("SPEED 20-22 25G\n") != "ERR bundled port 21 is in core\n" {
    panic("a range with a bundled port wasn't refused")
  }

  _ = exec.stop(running, :term, 30s)
}
