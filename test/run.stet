// Runs the built server on real sockets, with the largest chassis and many clients at once. Tests
// of behavior, races and failures go in src/scenes/.
import exec
import file_details
import io
import tasks
import unix
import ./client { ask }
import ./largest {
  all_free_lines, client_count, full_bundle_lines, full_bundle_of, long_name, port_count,
  ports_by_client,
}
import ./server

// Has all the clients work at once, each on its own share of the ports.
fn for_every_port(requests_for: fn(Int) -> List<Text>) {
  scripts = ports_by_client().map(share => share.flat_map(requests_for))
  _ = tasks.map(scripts, script => ask(script))
}

fn is_private(path: Path) -> Bool {
  details = file_details.metadata(path, follow: false) else panic("a saved file is missing")
  details.mode & 0o077 == 0
}

fn main() {
  first = server.start_and_wait_until_loaded(port_count)
  if ask(["FREE"]) != all_free_lines("1G") { panic("a new chassis has the wrong ports") }

  // A bundle for each port makes the longest listing.
  for_every_port(number => [
    "ADD {number} {long_name(number)}",
    "BUNDLE-SPEED {long_name(number)} 800G",
  ])
  singles = List.filled_by(port_count, at => "bundle {long_name(at + 1)} 800G {at + 1}")
  listings = tasks.map_index(client_count, _ => ask(["BUNDLES"]))
  if listings.any(listing => listing != singles) { panic("the bundles are wrong") }

  // Eight clients then share in filling each bundle, and the server is killed.
  for_every_port(number => ["REMOVE {number} {long_name(number)}", "SPEED {number} 400G"])
  for_every_port(number => ["ADD {number} {full_bundle_of(number)}"])
  _ = exec.stop(first, :kill, 10s)

  second = server.start_and_wait_until_loaded(port_count)
  full = full_bundle_lines("400G")
  if ask(["BUNDLES"]) != full { panic("the bundles are wrong after a kill") }

  // On Windows, :term is a kill.
  if exec.stop(second, :term, 30s) is not :exited(0) and Process.system() is not :windows {
    panic("the server didn't stop cleanly")
  }

  // That stop left a snapshot, and a start has to check all of it against the chassis's claims.
  third = server.start_and_wait_until_loaded(port_count)
  if ask(["BUNDLES"]) != full { panic("the bundles are wrong after a clean stop") }
  if exec.stop(third, :int, 30s) is not :exited(0) and Process.system() is not :windows {
    panic("Ctrl-C didn't stop the server cleanly")
  }

  is_all_private =
    is_private("data") and io.list_names("data").all(file => is_private("data/{file}"))
  if not is_all_private and Process.system() is not :windows {
    panic("other users can get at the saved data")
  }
}
