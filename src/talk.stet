// Handles one connection: it reads each line, asks the engine, and sends the reply.
import error
import net
import server/listener
import ./chassis { Refusal }
import ./commands { Report }
import ./engine
import ./protocol { BadRequest, Request }

const max_line_size = 1_024

pub const options: listener.Options = listener.Options {
  idle_timeout: 10m,  // An engineer may be typing the requests by hand.
  shutdown_timeout: 4s,
  files_per_connection: 0,
  memory_per_connection: 640 << 10,  // A listing of the largest chassis takes about 600 KB.
}

pub fn handle_connection(edit connection: listener.Connection) {
  loop {
    connection.mark_idle()  // A shutdown doesn't wait for a connection that is between requests.
    line = connection.read_line(max_line_size)
    if line.trim().is_empty() { continue }

    reply = protocol.report_reply(carry_out(protocol.parse(line))) catch e {
      match e {
        // The client may be speaking another protocol, so its later lines mustn't run as commands.
        BadRequest(:unknown_command) => {
          return connection.send(protocol.bad_request_reply(:unknown_command))
        }
        BadRequest(problem) => protocol.bad_request_reply(problem)
        Refusal(refusal) => protocol.refusal_reply(refusal)
        error.Error(failure) => {
          Log.line("can't carry out a request: {failure}")

          // A script's later lines may count on this change, so they mustn't run.
          if not failure.had_no_effect() { return connection.send(protocol.unconfirmed_reply) }
          protocol.unavailable_reply
        }
      }
    }

    connection.send(reply)
    connection.flush()  // Otherwise this reply would wait while the next request is being saved.
  }
}

fn carry_out(request: Request) -> Report {
  match request {
    :change(command) => engine.execute(command)
    :list_bundles => Report { bundles: engine.current_chassis().bundles() }
    :list_free_ports => Report { ports: engine.current_chassis().free_ports() }
  }
}

// The listener calls this whenever a connection ends, unless handle_connection returned normally.
pub fn send_goodbye(socket: net.Conn, reason: listener.EndReason) {
  match reason {
    :full => _ = Net.write(socket, protocol.busy_reply)
    :too_long => _ = Net.write(socket, protocol.too_long_reply)
    :draining | :idle | :stopped(_) | :closed | :aborted => {}
  }
}
