// SPEED with a range of ports.
import tasks
import server/scenarios { send_sigterm, start }
import ../main { Stop, arguments, stop, with_server, with_three_bundles }
import ../model { Model }
import ./client { begin, commit, free_lines, port_numbers, send, send_in_vain }
import ./compare { expect_serial_order_through_faults, singly }

with scenarios

test "a range sets and shows each of its ports, whatever it ran at" {
  with_three_bundles(ports: 96, () => {
    expect send("ann", "SPEED 13-15 10G") == "OK 3\nport 13 10G -\nport 14 10G -\nport 15 10G -"
    expect send("bo", "FREE")
      .contains("\nport 12 25G -{free_lines([13, 14, 15], "10G")}\nport 16 1G -\n")
    expect send("ann", "SPEED 12-14 10G") == "OK 3\nport 12 10G -\nport 13 10G -\nport 14 10G -"
    expect send("ann", "speed 016-16 2.5g") == "OK 1\nport 16 2.5G -"
  })
}

test "a line card's ports are set at once, kept through a kill, and put back to be dropped" {
  with_three_bundles(ports: 96, () => {
    _ = commit("ann", ["SPEED 20-22 10G", "ADD 21 core"])
    expect send("ann", "SPEED 49-96 25G") == "OK 48" + free_lines(port_numbers(49, 96), "25G")
    stop(each(Stop.all))
    start([])
    free = send("second", "FREE")
    expect free.starts_with("OK 85\n")
    expect free.ends_with("\nport 48 1G -" + free_lines(port_numbers(49, 96), "25G"))

    expect send("second", "SPEED 49-96 1G") == "OK 48" + free_lines(port_numbers(49, 96), "1G")
    send_sigterm()
    start(arguments(ports: 48))
    expect send("third", "FREE").starts_with("OK 37\n")
  })
}

// ## Refusals

test "a malformed range is told why, and changes nothing" {
  with_three_bundles(ports: 96, () => {
    for range in ["13-", "-13", "0-2", "13-14-15", "90-4097"] {
      expect send_in_vain("ann", "SPEED {range} 1G")
        == "ERR bad_port a port is a number from 1 to 4096"
    }

    expect send_in_vain("ann", "SPEED 15-13 1G") == "ERR bad_port a range's lower port comes first"
    expect send_in_vain("ann", "ADD 13-14 core").starts_with("ERR bad_port ")
    expect send_in_vain("ann", "SPEED 13 - 15 1G") == "ERR usage SPEED port speed"
    expect send_in_vain("ann", "SPEED 13-15 3G").starts_with("ERR bad_speed ")
  })
}

test "a range that runs past the end names the lowest port that's missing, and sets none" {
  with_three_bundles(ports: 96, () => {
    for (range, missing) in [("95-99", 97), ("200-300", 200), ("1-97", 97)] {
      expect send_in_vain("ann", "SPEED {range} 40G")
        == "ERR no_such_port the chassis has no port {missing}"
    }
  })
}

test "a range can't set a bundled port, even with all of its bundle or to the speed that it has" {
  with_three_bundles(ports: 96, () => {
    for (request, obstacle) in [
      ("SPEED 1-3 40G", "3 is in uplink"),
      ("SPEED 10-13 40G", "10 is in uplink"),
      ("SPEED 3-10 40G", "3 is in uplink"),
      ("SPEED 11-11 40G", "11 is in lab"),
      ("SPEED 39-41 10G", "40 is in core"),
    ] {
      expect send_in_vain("ann", request) == "ERR bundled port {obstacle}"
    }
  })
}

// ## In a batch

test "a range is one step of a batch, and CHECK and COMMIT show each of its ports" {
  with_three_bundles(ports: 96, () => {
    begin("ann", ["SPEED 20-22 10G", "ADD 21 core"])
    shown = "OK 4\nport 20 10G -\nport 21 10G core\nport 22 10G -\nbundle core 10G 21 40"
    expect send_in_vain("ann", "CHECK") == shown
    expect send("ann", "COMMIT") == shown
  })
}

test "a range that's refused undoes its batch" {
  with_three_bundles(ports: 96, () => {
    begin("ann", ["SPEED 30-31 5G", "SPEED 96-97 5G"])
    expect send_in_vain("ann", "COMMIT") == "ERR no_such_port step 2: the chassis has no port 97"
    begin("ann", ["ADD 31 lab", "SPEED 30-32 5G"])
    expect send_in_vain("ann", "COMMIT") == "ERR bundled step 2: port 31 is in lab"
  })
}

// ## Races and faults

test "a range that races with an ADD is set whole before it, or refused whole after it" {
  with_server(ports: 3, () => {
    (added, set) = simulate(only: [], () => {
      tasks.all(() => send("ann", "ADD 3 lab"), () => send("bo", "SPEED 1-3 10G"))
    })

    speed = if set.starts_with("OK") { "10G" } else { "1G" }
    expect set == "OK 3" + free_lines([1, 2, 3], "10G") or set == "ERR bundled port 3 is in lab"
    expect added == "OK 2\nport 3 {speed} lab\nbundle lab {speed} 3"
    expect send("cy", "FREE") == "OK 2" + free_lines([1, 2], speed)
  })
}

test "whatever fails, a range is set whole or not at all, and a confirmed one is kept" {
  scripts = [
    singly([:range_speed(1, 6, :fast), :range_speed(3, 9, :slow)]),
    singly([:add(8, :core), :free, :range_speed(9, 10, :fast)]),
  ]
  with_server(model.port_count, () => {
    expect_serial_order_through_faults(Model {}, scripts, later: [:single(:add(7, :uplink))])
  })
}
