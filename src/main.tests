// These tests run the real main on a simulated network, disk and clock.
import server/scenarios { checkpoint, close, power_loss, send_sigterm, start, write_bytes }

with scenarios

fn arguments(ports: Int) -> List<Text> {
  ["--listen", "127.0.0.1:8090", "--data", "data", "--ports", "{ports}"]
}

fn with_server(ports: Int, scene: fn()) {
  scenarios.run(main, settings: arguments(ports).map(word => word[..]), scene)
}

// Sends a request on the named connection, which stays open. Returns the reply without its last
// line ending, or an empty text if there wasn't one.
fn send(connection: Str, request: Str) -> Text {
  write_bytes(connection, "{request}\n", 10s).bytes().utf8_lossy().trim_suffix("\n")
}

test "one client sees the speed that another has set" {
  with_server(ports: 2, () => {
    expect send("ann", "SPEED 2 10G") == "OK 1\nport 2 10G"
    expect send("ann", "SPEED 3 10G") == "ERR no_such_port the chassis has no port 3"
    expect send("bo", "FREE") == "OK 2\nport 1 1G\nport 2 10G"
  })
}

test "confirmed changes survive a power failure and a restart" {
  with_server(ports: 2, () => {
    expect send("before", "SPEED 1 2.5G") == "OK 1\nport 1 2.5G"
    power_loss()
    start([])
    expect send("between", "SPEED 2 100M") == "OK 1\nport 2 100M"
    send_sigterm()
    start([])
    expect send("after", "FREE") == "OK 2\nport 1 2.5G\nport 2 100M"
  })
}

// ## Connections

test "requests that are sent together are answered in order, and blank lines are skipped" {
  with_server(ports: 1, () => {
    expect send("ann", "speed 1 5g\r\n\r\n \t\nSPEED 1\n  Free ")
      == "OK 1\nport 1 5G\nERR usage SPEED port speed\nOK 1\nport 1 5G"
  })
}

test "an unknown command or an overlong line closes the connection, and later lines aren't run" {
  (line, code) = each(("HELLO", "unknown_command"), ("SPEED 1 5G".pad_end(1_025), "too_long"))
  with_server(ports: 1, () => {
    reply = write_bytes("stranger", "{line}\nSPEED 1 10G\n", 1s)
    expect reply.bytes().starts_with("ERR {code} ") and reply.is_closed()
    expect send("ann", "FREE") == "OK 1\nport 1 1G"
  })
}

test "a line that's cut off by a disconnection isn't run" {
  with_server(ports: 1, () => {
    expect write_bytes("ann", "SPEED 1 10G", 1s).bytes().is_empty()
    close("ann")
    expect send("bo", "FREE") == "OK 1\nport 1 1G"
  })
}

test "a shutdown doesn't wait for an idle client" {
  with_server(ports: 1, () => {
    expect send("ann", "FREE") == "OK 1\nport 1 1G"
    since = checkpoint()
    send_sigterm()
    expect since.exit_codes() == [0]
    expect checkpoint().at - since.at < 1_000
  })
}
