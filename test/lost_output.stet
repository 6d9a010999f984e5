// Runs the built server with nowhere to write, from before its first line until it stops.
import exec
import ./client { ask }
import ./server

fn main() {
  if server.skip_unless_linux() { return }

  :ok(reader, writer) = Exec.pipe() else panic("there's no pipe")
  :ok(window, terminal) = Exec.open_terminal(24, 80) else panic("there's no terminal")
  Net.close(reader)
  Net.close(window)
  outputs: List<exec.Stdio> = [
    :file("/dev/full", :append),
    :conn(terminal.id()),
    :conn(writer.id()),
  ]

  // Each start has something to log too, since it makes the data or adds a port.
  var bundles = List<Text>()
  for at, output in outputs {
    port_count = at + 1
    options = exec.Start { output, error: :same_as_output, input_permit: exec.any_input() }
    running = server.start_and_wait_until_reachable(server.command(port_count), options)
    bundles.push(ask(["ADD {port_count} b{at}"])[1])
    if exec.stop(running, :term, 30s) is not :exited(0) {
      panic("stop {at + 1} didn't exit with 0")
    }

    if server.bundles_after_upgrade(port_count) != bundles {
      panic("the next release has the wrong bundles")
    }
  }
}
