// How the server starts and stops, with the messages and exit codes of both.
import error
import io
import net
import serving
import tasks
import server/config
import server/listener
import server/state_machine
import ./batch { Refused }
import ./chassis { Port }
import ./commands { Command }
import ./engine { Engine }
import ./entry { Entry }
import ./talk
import ./terms { PortNumber }

// Runs the server until SIGTERM or Ctrl-C. If this returns, the program exits with 0, and if it
// fails, with the failure's exit code.
pub fn run(address: net.Address, folder: Path, port_count: PortNumber) {
  // Clients can connect while the data loads, so a closed pipe mustn't end the program even then.
  _serving = serving.begin()
  catch_signals()

  // A start may change the number of ports, so one that can't listen ends before it opens the data.
  config.reserve_port(address.host, address.port)
  with Engine = state_machine.new() {
    engine.run(folder, port_count, () => {
      // **True stops.** Success is exit code 0, which tells a script that it may upgrade.
      claim if succeeds { last state_machine.snapshot_now returned true }

      match_port_count(port_count)
      serve_until_stopped(address)
      save_for_next_release()
    })
  }
}

// ## Starting

// Keeps signals from ending the program at once. Stet catches a signal from the first time that the
// program waits for it, so this begins a wait for each, and blocks in neither.
fn catch_signals() {
  // Uncaught, SIGTERM or Ctrl-C during the start would exit with 0 and save nothing. Caught, it's
  // remembered, and stops the listener as soon as that has started. The second task runs as far as
  // its wait, and the empty one then ends and cancels it.
  tasks.cancel_when(() => {}, () => { _ = net.Signal.wait_for_term() })

  // Once SIGHUP is caught, it's only counted. This waits until the count is above -1, which it
  // always is.
  _ = net.Reload.wait(-1)
}

// Adds ports to the saved chassis or drops them. Either is one command, so a crash can't split it.
fn match_port_count(wanted: PortNumber) {
  claim before engine.execute(command) {
    last engine.current_chassis returned saved
      and saved.ports.size != wanted
      and command
        == if saved.ports.size < wanted {
          Command.grow_to(wanted)
        } else {
          Command.shrink_to(wanted)
        }
  }

  // The port that a refused start names is the lowest that's in the way, as it was saved.
  claim before in_use_message(ports, number, port) {
    ports == wanted
      and last engine.current_chassis returned saved
      and chassis.is_first_in_use_above(saved, wanted, number)
      and saved.ports.get(number) == port
  }

  claim if succeeds {
    last engine.current_chassis returned found
      and (found.ports.size == wanted or engine.execute returned _)
  }

  // **True codes.** The data is open by now, so no other server has it, and it isn't damaged.
  claim if fails error.Error(failure) { failure.exit_code() is 1 | 2 }

  saved = engine.current_chassis() catch e { fail start_failure(e) }
  if wanted == saved.ports.size { return }

  // `shrink_to` would refuse this too, but the engine saves a command before it answers, and a
  // refused start has to exit with 2 even on a full disk.
  if saved.first_in_use_above(wanted) is some(number) {
    fail config.exit_error(2, in_use_message(wanted, number, saved.ports[number]))
  }

  // This comes first, so that a crash can't leave a change that nobody was told of.
  Log.line("changing the number of ports from {saved.ports.size} to {wanted}")
  command: Command = if wanted > saved.ports.size { :grow_to(wanted) } else { :shrink_to(wanted) }
  _ = engine.execute(command) catch e {
    match e {
      Refused(_) => panic("no client can have used a port since the check")
      error.Error(failure) => fail start_failure(failure)
    }
  }
}

// Keeps the message, but exits with 1. The engine calls a failing disk `:busy`, which would exit
// with 3, as if another server had the data.
fn start_failure(failure: error.Error) -> error.Error { error.other(failure.detail()) }

fn in_use_message(wanted: PortNumber, number: PortNumber, port: Port) -> LogLine {
  var message: LogLine = "--ports is {wanted}, but port {number} is at {port.speed.label}"
  if port.bundle is some(name) { message.add(" in {name}") }
  message.add(". A port can only be dropped if it's free and at 1G")
  message
}

// ## Serving

// Returns after SIGTERM or Ctrl-C, once the connections have ended. If it can't listen, the program
// exits with 1.
fn serve_until_stopped(address: net.Address) {
  has_listened = listener.serve(
    address.host,
    address.port,
    talk.options,
    port => announce(address, port),
    connection => talk.handle_connection(edit connection),
    talk.send_goodbye,
  )
  if not has_listened { tasks.quit(1) }
}

// This doesn't use `Console`, because a line that `Console` fails to write turns a clean stop's
// exit code into 101. It waits 5 s for a slow reader, as `Console` would, and then drops the line.
fn announce(address: net.Address, port: Int) {
  line = "listening on {address.line_with_port(port)}\n"
  tasks.limit_waits(5s, () => io.write_stdout(line)) catch _ {}
}

// ## Stopping

// Saves a snapshot of the chassis, or fails with exit code 1. Another release only starts on a
// snapshot that has no logged commands after it.
//
// `state_machine.run` also takes a snapshot as it ends, but doesn't tell its caller if that fails.
// So the exit code goes by this one, which has the same time limit.
fn save_for_next_release() {
  claim if succeeds { last state_machine.snapshot_now returned true }

  timeout = state_machine.Config<Entry> {}.last_snapshot_timeout
  if not tasks.limit_waits(timeout, () => state_machine.snapshot_now(Engine)) {
    fail error.other(
      "the stop couldn't save, so start and stop this release again before upgrading"
    )
  }
}
