// What a connection takes as a request, and when it's closed.
import server/scenarios { close, set_disk_fault, wait, write_bytes }
import ../main { with_server }
import ./client { codes, send }

with scenarios

// ## Lines

test "requests that are sent together are answered in order, and blank lines are skipped" {
  with_server(ports: 1, () => {
    expect send("ann", "speed 1 5g\r\n\r\n \t\nSPEED 1\n  Free ")
      == "OK 1\nport 1 5G -\nERR usage SPEED port speed\nOK 1\nport 1 5G -"
  })
}

test "a malformed request is told why, changes nothing, and leaves the connection open" {
  (request, reply) = each(
    ("BUNDLES 1", "ERR usage BUNDLES"),
    ("SPEED 0 10G", "ERR bad_port a port is a number from 1 to 4096"),
    (
      "SPEED 1 3G",
      "ERR bad_speed a speed is one of 100M 1G 2.5G 5G 10G 25G 40G 50G 100G 200G 400G 800G",
    ),
    ("ADD 1 2", "ERR bad_name use up to 32 of [a-z0-9._-], beginning with a letter"),
  )
  with_server(ports: 1, () => {
    expect send("ann", "{request}\nFREE") == "{reply}\nOK 1\nport 1 1G -"
  })
}

test "a line with several mistakes is told of its first malformed word" {
  with_server(ports: 48, () => {
    _ = send("ann", "ADD 2 core")
    for (request, code) in [
      ("SPEED 0 3G", "bad_port"),
      ("SPEED 15-13 3G", "bad_port"),
      ("ADD 0 9x", "bad_port"),
      ("BUNDLE-SPEED 9x 3G", "bad_name"),
      ("SPEED 49 3G", "bad_speed"),
      ("SPEED 2 3G", "bad_speed"),
    ] {
      expect codes("ann", [request]) == "ERR {code}"
    }
  })
}

test "an unknown command is told every command" {
  with_server(ports: 1, () => {
    expect send("ann", "HELLO")
      == "ERR unknown_command use SPEED, ADD, REMOVE, BUNDLE-SPEED, BUNDLES, FREE, "
        + "BEGIN, EXPECT, CHECK, COMMIT or ABORT"
  })
}

test "a line of 1,024 bytes is run, whichever ending it has" {
  line = "SPEED 1 5G".pad_end(1_024) + each("", "\r")
  with_server(ports: 1, () => { expect send("ann", line) == "OK 1\nport 1 5G -" })
}

test "a line that's cut off by a disconnection isn't run" {
  with_server(ports: 1, () => {
    expect write_bytes("ann", "SPEED 1 10G", 1s).bytes().is_empty()
    close("ann")
    expect send("bo", "FREE") == "OK 1\nport 1 1G -"
  })
}

// ## Clients that misbehave

test "an unknown command or an overlong line closes the connection, and later lines aren't run" {
  (line, code) = each(("HELLO", "unknown_command"), ("SPEED 1 5G".pad_end(1_025), "too_long"))
  with_server(ports: 1, () => {
    reply = write_bytes("stranger", "{line}\nSPEED 1 10G\n", 1s)
    expect reply.bytes().starts_with("ERR {code} ") and reply.is_closed()
    expect send("ann", "FREE") == "OK 1\nport 1 1G -"
  })
}

test "a connection is closed after ten minutes of silence, and no sooner" {
  unfinished = each("", "SPEED 1 10G")
  with_server(ports: 1, () => {
    // The ten minutes count from the last request, and not from the connection's start.
    _ = send("ann", "FREE")
    expect not write_bytes("ann", "", 1m).is_closed()
    _ = send("ann", "FREE")

    expect not write_bytes("ann", unfinished, 10m - 2s).is_closed()
    last = write_bytes("ann", "", 4s)
    expect last.is_closed() and last.bytes().is_empty()
    expect send("bo", "FREE") == "OK 1\nport 1 1G -"
  })
}

test "a web page can't make a change by posting to the port" {
  with_server(ports: 1, () => {
    reply = write_bytes("browser", "POST / HTTP/1.1\r\n\r\nSPEED 1 10G\n", 1s)
    expect reply.is_closed() and reply.bytes().is_empty()
    expect send("ann", "FREE") == "OK 1\nport 1 1G -"
  })
}

test "a client that doesn't read its replies holds up nobody else" {
  with_server(ports: 100, () => {
    // The slow disk holds the replies back until this client has stopped reading. They come to
    // over 64 KB, so the server's sends wait, and its last request isn't reached.
    set_disk_fault(:slow(1s))
    _ = write_bytes("stalled", "SPEED 2 5G\n" + "FREE\n".repeat(200) + "SPEED 1 5G\n", 10ms)
    wait(5s)
    expect send("ann", "ADD 1 uplink") == "OK 2\nport 1 1G uplink\nbundle uplink 1G 1"
  })
}
