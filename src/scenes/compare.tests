// Helpers that compare the server's replies with the model's.
import concurrency_check { Call, Timing }
import tasks
import server/scenarios { power_loss, start }
import ../model { Line, Model, Session, SingleRequest }
import ./client { no_batch, send }

const listings: List<SingleRequest> = [:bundles, :free]

// ## One client at a time

// Sends the lines together. The session is the model's record of this connection's batch.
pub fn expect_session_replies(
  connection: Str,
  edit plain: Model,
  edit session: Session,
  lines: [Line],
) {
  expected = lines.map(line => plain.reply_in(edit session, line))
  expect send(connection, lines.map(line => line.text()).join("\n")) == expected.join("\n")
}

// Sends the requests on a connection that has no batch, and then lists the whole chassis.
pub fn expect_model_replies(connection: Str, edit plain: Model, requests: List<SingleRequest>) {
  var session = Session {}
  lines = (requests + listings).map(request => Line.single(request))
  expect_session_replies(connection, edit plain, edit session, lines)
}

// Puts the first ports in uplink, and returns a model in the same state.
pub fn fill_uplink(count: model.Number) -> Model {
  var plain = Model {}
  expect_model_replies("setup", edit plain, model.filling_requests(count))
  plain
}

// ## Clients who act at once

// A single request, or a batch from its BEGIN to its COMMIT or CHECK. Only the last line may read
// or change the chassis, so it's the one whose reply and timing are recorded.
pub type Exchange = List<Line>

pub type History = List<Call<Exchange, Text>>

pub fn singly(requests: [SingleRequest]) -> List<Exchange> {
  requests.map(request => List.filled(1, Line.single(request)))
}

pub fn as_batch(changes: [SingleRequest], ending: Line) -> Exchange {
  [Line.begin] + changes.map(change => Line.single(change)) + [ending]
}

// Sends all but the last line, and returns that one.
fn prepare(connection: Str, exchange: Exchange) -> Text {
  texts = exchange.map(line => line.text())
  if texts.size > 1 { _ = send(connection, texts[..texts.size - 1].join("\n")) }
  texts[texts.size - 1]
}

// Makes the exchanges one after another, and records when each began and ended.
pub fn run_client(name: Str, exchanges: [Exchange]) -> History {
  timing = Timing { gaps: [0s, 0s, 1ms, 150ms] }
  var history: History = [], connection = "{name}"
  for at, exchange in exchanges {
    last = prepare(connection, exchange)
    history.push(concurrency_check.call(exchange, timing, _ => send(connection, last)))

    // A CHECK leaves its batch open, so the next exchange needs a new connection.
    if exchange.has(:check) { connection = "{name}-{at}" }
  }

  history
}

// Like run_client, but an exchange may have no result. Each uses a new connection, since a fault
// may have ended the last.
pub fn run_client_through_faults(name: Str, exchanges: [Exchange]) -> History {
  var history: History = []
  for at, exchange in exchanges {
    last = prepare("{name}-{at}", exchange)
    call = concurrency_check.call_or_unknown(exchange, Timing {}, _ => {
      reply = send("{name}-{at}", last)
      if reply.is_empty() or reply.starts_with("ERR unconfirmed ") { none } else { reply }
    })

    // One that's said to have changed nothing is left out, so it can't explain a later reply. That
    // includes a batch that a crash took away with its connection.
    was_unavailable = call.result?.starts_with("ERR unavailable ") == true
    was_lost = exchange.has(:begin) and call.result == no_batch
    if not (was_unavailable or was_lost) { history.push(call) }
  }

  history
}

// Adds a last look at the chassis, and checks that the model gives every reply in some order.
pub fn expect_serial_order(first: Model, take histories: List<History>) {
  histories.push(run_client("operator", singly(listings)))
  unexplained = concurrency_check.find_violation(
    first,
    concurrency_check.merge(histories),
    (edit plain, call) => {
      var session = Session {}, reply = ""
      for line in call.request { reply = plain.reply_in(edit session, line) }
      call.result == reply
    },
  )
  expect unexplained is none
}

// Runs a client for each script, many times over, with a crash, a power loss, a full disk or a
// failed sync at each write. Then the power fails, and the model has to explain what's left.
pub fn expect_serial_order_through_faults(
  first: Model,
  scripts: [List<Exchange>],
  later: Exchange,
) {
  var histories = simulate(() => {
    tasks.map_index(scripts.size, i => run_client_through_faults("client-{i}", scripts[i]))
  })

  // A failed sync can spoil the writes that follow it, so make one more before the power fails.
  histories.push(run_client("later", [later]))
  power_loss()
  start([])
  expect_serial_order(first, histories)
}
