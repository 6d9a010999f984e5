// Stops the built server while it loads what a crash left. A simulated one doesn't treat a signal
// at that point as the real one does.
import exec
import unix
import ./client { ask }
import ./largest { port_count }
import ./server

fn main() {
  if server.skip_unless_linux() { return }
  signals: List<unix.SignalKind> = [:term, :int]
  var bundles = List<Text>()
  for at, signal in signals {
    // The next start has to run these batches again, which takes long enough to be interrupted.
    crashed = server.start_and_wait_until_loaded(port_count)
    batch = ["BEGIN"] + List.filled_by(1_000, _ => "SPEED 3-{port_count} 800G") + ["COMMIT"]
    for _ in 0..3 { _ = ask(batch) }
    bundles.push(ask(["ADD {at + 1} b{at}"])[1])
    _ = exec.stop(crashed, :kill, 10s)

    run = server.command(port_count)
    loading = server.start_and_wait_until_reachable(run, exec.Start { error: :inherit })
    if exec.stop(loading, signal, 60s) is not :exited(0) { panic("the stop failed") }
    if server.bundles_after_upgrade(port_count) != bundles {
      panic("the next release has the wrong bundles")
    }
  }
}
