// Runs the built server on real sockets, with the largest chassis and many clients at once. Tests
// of behavior, races and failures go in src/main.tests.
import exec
import file_details
import io
import tasks
import unix
import ./client { ask }
import ./server

const port_count = 4_096
const client_count = 64
const ports_per_client = port_count / client_count

// The names are as long as they can be, and sort in the order of their numbers.
fn name(number: Int) -> Text { "b{number.zero_pad(31)}" }

// Has all the clients work at once, each on its own share of the ports.
fn for_every_port(requests_for: fn(Int) -> List<Text>) {
  scripts = List.filled_by(client_count, client => {
    List
      .filled_by(ports_per_client, turn => turn * client_count + client + 1)
      .flat_map(requests_for)
  })

  _ = tasks.map(scripts, script => ask(script))
}

fn is_private(path: Path) -> Bool {
  details = file_details.metadata(path, follow: false) else panic("a saved file is missing")
  details.mode & 0o077 == 0
}

fn main() {
  first = server.start(port_count)
  if ask(["FREE"]) != List.filled_by(port_count, at => "port {at + 1} 1G -") {
    panic("a new chassis has the wrong ports")
  }

  // A bundle for each port makes the longest listing.
  for_every_port(number => ["ADD {number} {name(number)}", "BUNDLE-SPEED {name(number)} 800G"])
  singles = List.filled_by(port_count, at => "bundle {name(at + 1)} 800G {at + 1}")
  listings = tasks.map_index(client_count, _ => ask(["BUNDLES"]))
  if listings.any(listing => listing != singles) { panic("the bundles are wrong") }

  // Eight clients then share in filling each bundle, and the server is killed.
  for_every_port(number => ["REMOVE {number} {name(number)}", "SPEED {number} 400G"])
  for_every_port(number => ["ADD {number} {name((number - 1) / 8)}"])
  _ = exec.stop(first, :kill, 10s)

  second = server.start(port_count)
  full = List.filled_by(port_count / 8, at => {
    members = List.filled_by(8, place => "{at * 8 + place + 1}").join(" ")
    "bundle {name(at)} 400G {members}"
  })

  if ask(["BUNDLES"]) != full { panic("the bundles are wrong after a kill") }

  // On Windows, :term is a kill.
  if exec.stop(second, :term, 30s) is not :exited(0) and Process.system() is not :windows {
    panic("the server didn't stop cleanly")
  }

  // That stop left a snapshot, and a start has to check all of it against the chassis's claims.
  third = server.start(port_count)
  if ask(["BUNDLES"]) != full { panic("the bundles are wrong after a clean stop") }
  if exec.stop(third, :int, 30s) is not :exited(0) and Process.system() is not :windows {
    panic("Ctrl-C didn't stop the server cleanly")
  }

  is_all_private =
    is_private("data") and io.list_names("data").all(file => is_private("data/{file}"))
  if not is_all_private and Process.system() is not :windows {
    panic("other users can get at the saved data")
  }
}
