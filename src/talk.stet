// Handles one connection: it reads each line, asks the engine, and sends the reply.
import cores
import error
import net
import server/listener
import ./batch { Refused, Step }
import ./commands { Report }
import ./draft { Draft, Mistake }
import ./engine
import ./protocol { Reply }
import ./requests { BadRequest, Request }

const max_line_size = 1_024

pub const options: listener.Options = listener.Options {
  idle_timeout: 10m,  // An engineer may be typing the requests by hand.
  shutdown_timeout: 4s,
  files_per_connection: 0,
  memory_per_connection: 1 << 20,  // for the largest batch, and a listing or a CHECK beside it
}

pub fn handle_connection(edit connection: listener.Connection) {
  // **Only what was asked.** A request comes from the whole line that was just read, and the report
  // that's written is that request's.
  claim before carry_out(_, request) { last protocol.parse returned parsed and parsed == request }
  claim before protocol.parse(text) {
    last listener.Connection.read_line returned line and line == text
  }

  claim before protocol.report_reply(report) {
    last carry_out returned made and made is :report(shown) and identical(shown, report)
  }

  claim never uses engine.execute except [carry_out]
  claim never uses engine.commit except [carry_out]

  var pending = Draft.no_batch
  loop {
    connection.mark_idle()  // A shutdown doesn't wait for a connection that is between requests.
    line = connection.read_line(max_line_size)
    if line.trim().is_empty() { continue }

    reply = reply_text(answer(edit pending, line)) catch e {
      match e {
        // The client may be speaking another protocol, so its later lines mustn't run as commands.
        BadRequest(:unknown_command) => {
          return connection.send(protocol.bad_request_reply(:unknown_command))
        }
        BadRequest(problem) => protocol.bad_request_reply(problem)
        Mistake(mistake) => protocol.mistake_reply(mistake)
        Refused(refused) => protocol.refusal_reply(refused.reason, refused.step)
        error.Error(failure) => {
          Log.line("can't carry out a request: {failure}")

          // A script's later lines may count on this change, so they mustn't run.
          if not failure.had_no_effect() { return connection.send(protocol.unconfirmed_reply) }
          protocol.unavailable_reply
        }
      }
    }

    connection.send(reply)
    connection.flush()  // Otherwise this reply would wait while the next request is being saved.
  }
}

fn answer(edit pending: Draft, line: [u8]) -> Reply {
  // **Slips.** Every line, malformed or not, does to the batch just what src/draft.stet says.
  claim every protocol.parse(_) failed problem {
    draft.is_after_malformed(pending, problem, old pending)
  }

  claim every protocol.parse(_) returned parsed {
    draft.is_after_request(pending, parsed, old pending)
  }

  request = protocol.parse(line) catch problem {
    pending.note_malformed(problem)
    fail problem
  }

  carry_out(edit pending, request)
}

fn carry_out(edit pending: Draft, request: Request) -> Reply {
  // A change goes to the engine once, and its report is the engine's. A listing changes nothing.
  claim before engine.execute(command) {
    request is :change(asked) and asked == command and not engine.execute called
  }

  claim if succeeds and request is :change(_) and old pending is :no_batch {
    last engine.execute returned report and result is :report(shown) and identical(shown, report)
  }

  // **Only COMMIT.** Nothing in a batch goes to the engine but a COMMIT, once, with just the steps
  // that were noted, and never if it's spoiled.
  claim before engine.execute(_) { old pending is :no_batch }
  claim before engine.commit(steps) {
    request is :commit and old pending == :open(steps) and not engine.commit called
  }

  claim draft.is_after_request(pending, request, old pending)
  claim if succeeds and request is :commit {
    last engine.commit returned report and result is :report(shown) and identical(shown, report)
  }

  claim before check(steps) {
    request is :check and old pending is :open(noted) and noted == steps
  }

  claim if succeeds and request is :check {
    last check returned report and result is :report(shown) and identical(shown, report)
  }

  // A listing comes whole from one look at the chassis.
  claim engine.current_chassis.calls.size <= 1
  claim if succeeds and request is :list_bundles {
    last engine.current_chassis returned seen
      and result is :report(shown)
      and shown.bundles == seen.bundles()
      and shown.ports.size == 0
  }

  claim if succeeds and request is :list_free_ports {
    last engine.current_chassis returned seen
      and result is :report(shown)
      and identical(shown.ports, seen.free_ports())
      and shown.bundles.size == 0
  }

  match request {
    :change(command) if pending is :no_batch => :report(engine.execute(command))
    :change(command) => :noted(pending.note(:change(command)))
    :list_bundles => :report(Report { bundles: engine.current_chassis().bundles() })
    :list_free_ports => :report(Report { ports: engine.current_chassis().free_ports() })
    :begin => {
      pending.begin()
      :report(Report {})
    }
    :expectation(expected) => :noted(pending.note(:expectation(expected)))
    :check => :report(check(pending.steps()))
    :commit => :report(engine.commit(pending.finish()))
    :abort => {
      pending.abort()
      :report(Report {})
    }
  }
}

// The largest batch takes some 200 ms, so it's tried on another thread, where it holds nobody up.
fn check(steps: [Step]) -> Report {
  claim if succeeds {
    last engine.current_chassis returned seen and identical(result, batch.dry_run(seen, steps))
  }

  claim if fails Refused(refused) {
    last engine.current_chassis returned seen and batch.dry_run(seen, steps) fails refused
  }

  state = engine.current_chassis()
  cores.compute(() => batch.dry_run(state, steps))
    else fail error.unavailable("CHECK was cut short")
}

fn reply_text(reply: Reply) -> Text {
  match reply {
    :report(report) => protocol.report_reply(report)
    :noted(step) => protocol.noted_reply(step)
  }
}

// The listener calls this whenever a connection ends, unless handle_connection returned normally.
pub fn send_goodbye(socket: net.Conn, reason: listener.EndReason) {
  match reason {
    :full => _ = Net.write(socket, protocol.busy_reply)
    :too_long => _ = Net.write(socket, protocol.too_long_reply)
    :draining | :idle | :stopped(_) | :closed | :aborted => {}
  }
}
