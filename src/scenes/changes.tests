// Single changes to ports and bundles, and the listings.
import tasks
import server/scenarios { power_loss, send_sigterm, set_disk_fault, start, wait, write_bytes }
import ../main { Stop, arguments, stop, with_server, with_three_bundles }
import ../model { Model, SingleRequest }
import ../terms { PortNumber }
import ./client { free_lines, port_numbers, send, send_in_vain }
import ./compare {
  expect_model_replies, expect_serial_order, expect_serial_order_through_faults, fill_uplink,
  run_client, singly,
}

with scenarios

// ## Changes

test "one client sees the speed that another has set" {
  with_server(ports: 2, () => {
    expect send("ann", "SPEED 2 10G") == "OK 1\nport 2 10G -"
    expect send("ann", "SPEED 3 10G") == "ERR no_such_port the chassis has no port 3"
    expect send("bo", "FREE") == "OK 2\nport 1 1G -\nport 2 10G -"
  })
}

test "a bundled port can't change its speed or join a bundle" {
  request = each("SPEED 1 10G", "SPEED 1 1G", "ADD 1 core", "ADD 1 uplink")
  with_server(ports: 1, () => {
    _ = send("ann", "ADD 1 uplink")
    expect send("bo", request) == "ERR bundled port 1 is in uplink"
    expect send("bo", "BUNDLES") == "OK 1\nbundle uplink 1G 1"
  })
}

test "a port can't join a bundle of another speed" {
  with_server(ports: 2, () => {
    _ = send("ann", "ADD 1 uplink\nSPEED 2 10G")
    expect send("ann", "ADD 2 uplink") == "ERR speed_mismatch the port is 10G and the bundle is 1G"
    expect send("ann", "FREE") == "OK 1\nport 2 10G -"
  })
}

test "a change that could be refused for several reasons is given the first" {
  with_three_bundles(ports: 48, () => {
    _ = send("ann", "ADD 2 core")
    expect send_in_vain("ann", "ADD 12 uplink") == "ERR bundle_full uplink already has 8 ports"
    expect send_in_vain("ann", "ADD 2 uplink") == "ERR bundled port 2 is in core"
    expect send_in_vain("ann", "REMOVE 26 nowhere") == "ERR not_a_member port 26 isn't in nowhere"
  })
}

test "a removed port keeps its speed, and a bundle ends with its last port" {
  with_server(ports: 3, () => {
    _ = send("ann", "SPEED 1 10G\nSPEED 2 10G\nADD 1 uplink\nADD 2 uplink")
    expect send("ann", "REMOVE 1 uplink") == "OK 2\nport 1 10G -\nbundle uplink 10G 2"
    expect send("ann", "REMOVE 2 uplink") == "OK 2\nport 2 10G -\nbundle uplink -"
    expect send("ann", "BUNDLES") == "OK 0"
    expect send("ann", "ADD 3 uplink") == "OK 2\nport 3 1G uplink\nbundle uplink 1G 3"
  })
}

test "a late removal doesn't take a port out of the bundle that it has joined since" {
  with_server(ports: 1, () => {
    _ = send("ann", "ADD 1 uplink\nREMOVE 1 uplink\nADD 1 core")
    expect send("bo", "REMOVE 1 uplink") == "ERR not_a_member port 1 isn't in uplink"
    expect send("bo", "BUNDLES") == "OK 1\nbundle core 1G 1"
  })
}

test "a bundle's new speed reaches all of its ports and no others" {
  with_server(ports: 4, () => {
    _ = send("ann", "ADD 1 uplink\nADD 2 core\nADD 3 uplink")
    expect send("ann", "BUNDLE-SPEED uplink 40G")
      == "OK 3\nport 1 40G uplink\nport 3 40G uplink\nbundle uplink 40G 1 3"
    expect send("ann", "BUNDLE-SPEED edge 40G") == "ERR no_such_bundle no port is in edge"
    expect send("bo", "BUNDLES") == "OK 2\nbundle core 1G 2\nbundle uplink 40G 1 3"
    expect send("bo", "FREE") == "OK 1\nport 4 1G -"
  })
}

// ## Listings

test "bundles are listed by name, and their ports are no longer free" {
  with_server(ports: 4, () => {
    expect send("ann", "BUNDLES") == "OK 0"
    expect send("ann", "ADD 4 uplink") == "OK 2\nport 4 1G uplink\nbundle uplink 1G 4"
    expect send("ann", "ADD 1 Uplink") == "OK 2\nport 1 1G uplink\nbundle uplink 1G 1 4"
    expect send("ann", "SPEED 2 25G") == "OK 1\nport 2 25G -"
    expect send("ann", "ADD 2 core") == "OK 2\nport 2 25G core\nbundle core 25G 2"
    expect send("bo", "BUNDLES") == "OK 2\nbundle core 25G 2\nbundle uplink 1G 1 4"
    expect send("bo", "FREE") == "OK 1\nport 3 1G -"
  })
}

test "names are listed in order of their characters" {
  with_three_bundles(ports: 48, () => {
    _ = send("ann", "ADD 23 spare")
    expect send("ann", "ADD 30 po2") == "OK 2\nport 30 1G po2\nbundle po2 1G 30"
    expect send("ann", "ADD 31 Po10") == "OK 2\nport 31 1G po10\nbundle po10 1G 31"
    expect send("bo", "BUNDLES").lines()[1..].map(line => line.words().list()[1]).join(" ")
      == "core lab po10 po2 spare uplink"
  })
}

test "the listings show a chassis of any size as it is" (one: PortNumber, other: PortNumber) {
  (bundled, size) = (min(one, other), max(one, other))
  with_server(ports: size, () => {
    _ = send("ann", "ADD {bundled} edge")
    expect send("bo", "BUNDLES") == "OK 1\nbundle edge 1G {bundled}"
    others = port_numbers(1, size).filter(number => number != bundled)
    expect send("bo", "FREE") == "OK {size - 1}" + free_lines(others, "1G")
  })
}

// ## Against the model

test "the server gives the model's replies" (filled: model.Number, requests: List<SingleRequest>) {
  var plain = Model {}
  with_server(model.port_count, () => {
    expect_model_replies("ann", edit plain, model.filling_requests(filled) + requests)
  })
}

test "the server gives the model's replies across a restart" (
  before: List<SingleRequest>,
  how: Stop,
  grows: Bool,
  after: List<SingleRequest>,
) {
  var plain = Model {}
  with_server(model.port_count, () => {
    expect_model_replies("before", edit plain, model.filling_requests(4) + before)
    stop(how)
    if grows { _ = plain.start_with(model.port_count + 1) }
    start(arguments(plain.last_port))
    expect_model_replies("after", edit plain, after)
  })
}

// ## Races

test "of three clients who race for a bundle's eighth place, one gets it" {
  with_server(ports: 10, () => {
    for number in 1..=7 { _ = send("ann", "ADD {number} uplink") }
    replies = simulate(only: [], () => {
      tasks.map([8, 9, 10], number => send("client-{number}", "ADD {number} uplink"))
    })

    expect replies.count(reply => reply == "ERR bundle_full uplink already has 8 ports") == 2
    winner = 8 + (replies.find_where(reply => reply.starts_with("OK")) else panic("nobody won"))
    expect send("ann", "BUNDLES") == "OK 1\nbundle uplink 1G 1 2 3 4 5 6 7 {winner}"
  })
}

test "a port that's added during a change of speed is either changed too or refused" {
  with_server(ports: 2, () => {
    _ = send("ann", "ADD 1 uplink")
    (added, changed) = simulate(only: [], () => {
      tasks.all(() => send("bo", "ADD 2 uplink"), () => send("cy", "BUNDLE-SPEED uplink 10G"))
    })

    if added.starts_with("OK") {
      expect added == "OK 2\nport 2 1G uplink\nbundle uplink 1G 1 2"
      expect changed == "OK 3\nport 1 10G uplink\nport 2 10G uplink\nbundle uplink 10G 1 2"
    } else {
      expect added == "ERR speed_mismatch the port is 1G and the bundle is 10G"
      expect changed == "OK 2\nport 1 10G uplink\nbundle uplink 10G 1"
    }
  })
}

test "the replies to clients who act at once are those of some serial order" {
  with_server(model.port_count, () => {
    first = fill_uplink(7)
    histories = simulate(only: [], () => {
      tasks.map_index(4, i => {
        run_client("client-{i}", singly(List.filled_by(4, _ => model.contested_request())))
      })
    })

    expect_serial_order(first, histories)
  })
}

// ## Faults

test "confirmed changes survive a power failure and a restart" {
  with_server(ports: 2, () => {
    expect send("before", "SPEED 1 2.5G") == "OK 1\nport 1 2.5G -"
    power_loss()
    start([])
    expect send("between", "SPEED 2 100M") == "OK 1\nport 2 100M -"
    send_sigterm()
    start([])
    expect send("after", "FREE") == "OK 2\nport 1 2.5G -\nport 2 100M -"
  })
}

test "a change that the disk has no room for isn't made, and listings go on" {
  with_server(ports: 2, () => {
    _ = send("ann", "ADD 1 uplink\nADD 2 uplink")
    set_disk_fault(:full)
    expect send("ann", "BUNDLE-SPEED uplink 10G")
      == "ERR unavailable nothing was changed, so try again later"
    expect send("ann", "BUNDLES") == "OK 1\nbundle uplink 1G 1 2"

    set_disk_fault(:ok)
    wait(10s)
    expect send("ann", "REMOVE 1 uplink") == "OK 2\nport 1 1G -\nbundle uplink 1G 2"
  })
}

test "a change that fails to sync is reported as in doubt, and later lines aren't run" {
  with_server(ports: 2, () => {
    set_disk_fault(:error)
    reply = write_bytes("ann", "SPEED 1 10G\nADD 2 uplink\n", 1m)
    expect reply.bytes() == "ERR unconfirmed the change may or may not have been made\n"
    expect reply.is_closed()

    set_disk_fault(:ok)
    start([])
    expect send("bo", "BUNDLES") == "OK 0"
  })
}

test "a listing shows no change that a power failure then undoes" {
  with_server(ports: 1, () => {
    set_disk_fault(:slow(5s))
    expect write_bytes("ann", "SPEED 1 10G\n", 100ms).bytes().is_empty()
    expect send("bo", "FREE") == "OK 1\nport 1 10G -"

    power_loss()
    set_disk_fault(:ok)
    start([])
    expect send("cy", "FREE") == "OK 1\nport 1 10G -"
  })
}

test "whatever fails, a change is made whole or not at all, and a confirmed one is kept" {
  scripts = [
    singly([:bundle_speed(:uplink, :fast), :remove(1, :uplink)]),
    singly([:add(8, :uplink), :bundles, :speed(9, :fast)]),
  ]
  with_server(model.port_count, () => {
    expect_serial_order_through_faults(fill_uplink(7), scripts, later: [:single(:add(10, :core))])
  })
}
