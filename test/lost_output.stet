// Runs the built server with nowhere to write, from before its first line until it stops.
import exec
import net
import settings
import ./server { ask }

fn main() {
  if server.skip_unless_linux() { return }
  address = settings.port("PORT") else panic("PORT isn't set")

  :ok(reader, writer) = Exec.pipe() else panic("there's no pipe")
  :ok(window, terminal) = Exec.open_terminal(24, 80) else panic("there's no terminal")
  Net.close(reader)
  Net.close(window)
  outputs: List<exec.Stdio> = [
    :file("/dev/full", :append),
    :conn(terminal.id()),
    :conn(writer.id()),
  ]

  // Each start has something to log too, since it makes the data or adds a port.
  var bundles = List<Text>()
  for at, output in outputs {
    port_count = at + 1
    options = exec.Start { output, error: :same_as_output, input_permit: exec.any_input() }
    running = server.launch(address, server.command("127.0.0.1:{address}", port_count), options)
    bundles.push(ask(address, ["ADD {port_count} b{at}"])[1])
    if exec.stop(running, :term, 30s) is not :exited(0) {
      panic("stop {at + 1} didn't exit with 0")
    }

    if server.bundles_after_upgrade(address, port_count) != bundles {
      panic("the next release has the wrong bundles")
    }
  }
}
