// Puts right a mistaken --ports that came with an address that can't be listened on. A simulated
// server can listen anywhere, so this takes the built one.
import exec
import ./client { ask }
import ./server

// The host is reserved for documentation, so no machine has it. With TCP port 0, the server only
// finds that out after it has opened the data.
const bad_address = "192.0.2.1:0"

fn main() {
  first = server.start_and_wait_until_loaded(port_count: 40)
  _ = ask(["ADD 1 uplink", "ADD 40 edge"])
  _ = exec.stop(first, :term, 30s)

  for mistake in [480, 4_096] {
    failed = exec.run(server.command(mistake, listen: bad_address), timeout: 30s)
    if failed.status is not :exited(1) { panic("a start that can't listen didn't exit with 1") }

    corrected = server.start_and_wait_until_loaded(port_count: 40)
    if ask(["BUNDLES"]) != ["bundle edge 1G 40", "bundle uplink 1G 1"] {
      panic("the bundles are wrong")
    }

    if ask(["FREE"]) != List.filled_by(38, at => "port {at + 2} 1G -") {
      panic("the free ports are wrong")
    }

    _ = exec.stop(corrected, :term, 30s)
  }
}
