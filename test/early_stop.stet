// Stops the built server while it loads what a crash left. A simulated one doesn't treat a signal
// at that point as the real one does.
import exec
import settings
import unix
import ./server { ask }

const port_count = 4_096

fn main() {
  if server.skip_unless_linux() { return }
  address = settings.port("PORT") else panic("PORT isn't set")
  signals: List<unix.SignalKind> = [:term, :int]
  var bundles = List<Text>()
  for at, signal in signals {
    // The next start has to run these batches again, which takes long enough to be interrupted.
    crashed = server.start(address, port_count)
    batch = ["BEGIN"] + List.filled_by(1_000, _ => "SPEED 3-{port_count} 800G") + ["COMMIT"]
    for _ in 0..3 { _ = ask(address, batch) }
    bundles.push(ask(address, ["ADD {at + 1} b{at}"])[1])
    _ = exec.stop(crashed, :kill, 10s)

    run = server.command("127.0.0.1:{address}", port_count)
    loading = server.launch(address, run, exec.Start { error: :inherit })
    if exec.stop(loading, signal, 60s) is not :exited(0) { panic("the stop failed") }
    if server.bundles_after_upgrade(address, port_count) != bundles {
      panic("the next release has the wrong bundles")
    }
  }
}
