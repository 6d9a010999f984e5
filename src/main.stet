// bundle-server --listen HOST:PORT --data DIR --ports N
//
// Keeps the port speeds and bundles of a chassis switch. README.md describes the protocol.

import cli
import io
import net
import serving
import system
import tasks
import server/config
import server/listener
import server/state_machine
import ./batch
import ./chassis
import ./commands
import ./engine { Engine }
import ./entry
import ./talk
import ./terms { PortNumber }

data Options is cli.Cli {
  listen: net.Address,  // where clients connect
  data: cli.File,       // the folder that holds the saved state
  ports: PortNumber,    // how many ports the chassis has
}

// The claims on `commands.apply` cover every change, in a batch or not, since nothing else makes
// one.
claim never uses chassis.Chassis.set_speed except [commands.apply]
claim never uses chassis.Chassis.set_range_speed except [commands.apply]
claim never uses chassis.Chassis.add except [commands.apply]
claim never uses chassis.Chassis.remove except [commands.apply]
claim never uses chassis.Chassis.set_bundle_speed except [commands.apply]
claim never uses chassis.Chassis.grow_to except [commands.apply, chassis.Chassis.new]
claim never uses chassis.Chassis.shrink_to except [commands.apply]
claim never uses batch.run except [entry.Entry.run]

fn main() {
  system.private_file_modes()  // so that this machine's other users can't read what it saves
  options = cli.read<Options>("bundle-server")

  // Clients can connect while the data loads, so a closed pipe mustn't end the program even then.
  _serving = serving.begin()
  catch_signals()

  // A start may change the number of ports, so one that can't listen ends before it opens the data.
  config.reserve_port(options.listen.host, options.listen.port)
  with Engine = state_machine.new() {
    engine.run(options.data.path(), options.ports, () => serve(options.listen))
  }
}

// Each of these ports catches its signals from its first wait on.
fn catch_signals() {
  // SIGTERM or Ctrl-C during the start would end the program with 0 and nothing saved. Now it's
  // remembered, and stops the listener as soon as that has started.
  tasks.cancel_when(() => {}, () => { _ = net.Signal.wait_for_term() })

  // SIGHUP would end it at any time. Now it's only counted.
  _ = net.Reload.wait(-1)
}

fn serve(address: net.Address) {
  has_listened = listener.serve(
    address.host,
    address.port,
    talk.options,
    port => announce(address, port),
    connection => talk.handle_connection(edit connection),
    talk.send_goodbye,
  )
  if not has_listened { tasks.quit(1) }
}

// This avoids `Console`, since a line that it loses turns a clean stop's exit code into 101. It
// waits for a slow reader only as long as that would.
fn announce(address: net.Address, port: Int) {
  line = "listening on {address.line_with_port(port)}\n"
  tasks.limit_waits(5s, () => io.write_stdout(line)) catch _ {}
}
