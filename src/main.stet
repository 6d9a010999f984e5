// bundle-server --listen HOST:PORT --data DIR --ports N
//
// Keeps the port speeds and bundles of a chassis switch. README.md describes the protocol.

import cli
import net
import system
import ./batch
import ./chassis
import ./commands
import ./entry
import ./lifecycle
import ./terms { PortNumber }

data Options is cli.Cli {
  listen: net.Address,  // where clients connect
  data: cli.File,       // the folder that holds the saved state
  ports: PortNumber,    // how many ports the chassis has
}

// The claims on `commands.apply` cover every change, in a batch or not, since nothing else makes
// one.
claim never uses chassis.Chassis.set_speed except [commands.apply]
claim never uses chassis.Chassis.set_range_speed except [commands.apply]
claim never uses chassis.Chassis.add except [commands.apply]
claim never uses chassis.Chassis.remove except [commands.apply]
claim never uses chassis.Chassis.set_bundle_speed except [commands.apply]
claim never uses chassis.Chassis.grow_to except [commands.apply, chassis.Chassis.new]
claim never uses chassis.Chassis.shrink_to except [commands.apply]
claim never uses batch.run except [entry.Entry.run]

fn main() {
  system.private_file_modes()  // so that this machine's other users can't read what it saves
  options = cli.read<Options>("bundle-server")
  lifecycle.run(options.listen, options.data.path(), options.ports)
}
