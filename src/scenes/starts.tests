// Starts: what --ports does to the chassis, and what a start does when it can't go on.
import io
import system
import server/scenarios {
  checkpoint, kill, power_loss, run_command, send_sigterm, set_disk_fault, start, start_build, wait,
}
import ../main {
  Stop, arguments, logged_start, refused_start, run_to_exit, start_process, stop, uplink_line,
  with_server, with_three_bundles, without_server,
}
import ../model { Model, SingleRequest }
import ./client { free_lines, port_numbers, send }
import ./compare { expect_model_replies }

with scenarios

fn port_count_lines(since: scenarios.Checkpoint) -> List<Text> {
  since.log_lines().filter(line => line.contains("number of ports"))
}

// ## Adding and dropping ports

test "a first start says nothing of the number of ports" {
  without_server(() => {
    expect not logged_start(ports: 48).any(line => line.contains("48"))
    expect send("ann", "FREE").starts_with("OK 48\n")
  })
}

test "a restart with more ports keeps every port's speed and bundle" {
  with_server(ports: 3, () => {
    _ = send("before", "SPEED 1 10G\nSPEED 2 25G\nADD 2 uplink\nSPEED 3 100M")
    for ports in [4, 5] {
      // The first start finds the changes in the log or a snapshot. The second finds a growth too.
      stop(each(Stop.all))
      start(arguments(ports))
    }

    expect send("after", "BUNDLES") == "OK 1\nbundle uplink 25G 2"
    expect send("after", "FREE") == "OK 4\nport 1 10G -\nport 3 100M -\nport 4 1G -\nport 5 1G -"
  })
}

test "a mistaken --ports is shown at once, and can be put right" {
  with_server(ports: 48, () => {
    _ = send("before", "ADD 1 uplink\nSPEED 48 10G")
    expect logged_start(ports: 480) == ["changing the number of ports from 48 to 480"]
    expect logged_start(ports: 48) == ["changing the number of ports from 480 to 48"]

    expect send("after", "BUNDLES") == "OK 1\nbundle uplink 1G 1"
    free = send("after", "FREE")
    expect free.starts_with("OK 47\n") and free.ends_with("\nport 48 10G -")
    expect send("after", "SPEED 49 10G") == "ERR no_such_port the chassis has no port 49"
  })
}

test "a restart can add ports, but can't drop one that's in a bundle" {
  with_server(ports: 1, () => {
    _ = send("before", "ADD 1 uplink")
    start(arguments(ports: 3))
    expect send("grown", "ADD 3 uplink") == "OK 2\nport 3 1G uplink\nbundle uplink 1G 1 3"
    send_sigterm()

    shrunk = run_to_exit(ports: 2)
    expect shrunk.exit_code == 2
    expect shrunk.stderr.contains("--ports is 2, but port 3 is at 1G in uplink.")

    start(arguments(ports: 3))
    expect send("after", "BUNDLES\nFREE") == "OK 1\nbundle uplink 1G 1 3\nOK 1\nport 2 1G -"
  })
}

test "a start names the lowest port that's in its way, and works once that's cleared" {
  bundles = "OK 2\nbundle edge 1G 40\nbundle uplink 1G 1"
  with_server(ports: 48, () => {
    _ = send("first", "ADD 1 uplink\nSPEED 48 10G\nADD 40 edge")
    send_sigterm()
    expect refused_start(ports: 24)
      == "error: --ports is 24, but port 40 is at 1G in edge. A port can only be dropped if it's free and at 1G\n"
    expect refused_start(ports: 47).contains("--ports is 47, but port 48 is at 10G.")
    expect logged_start(ports: 48) == []
    expect send("second", "FREE").starts_with("OK 46\n")

    _ = send("second", "SPEED 48 1G")
    start(arguments(ports: 40))
    expect send("third", "BUNDLES") == bundles
    expect send("third", "FREE") == "OK 38" + free_lines(port_numbers(2, 39), "1G")

    kill()
    expect refused_start(ports: 39).contains("--ports is 39, but port 40 is at 1G in edge.")
    start(arguments(ports: 40))
    expect send("fourth", "ADD 41 edge") == "ERR no_such_port the chassis has no port 41"

    start(arguments(ports: 96))
    expect send("fifth", "BUNDLES") == bundles
    expect send("fifth", "FREE")
      == "OK 94" + free_lines(port_numbers(2, 39) + port_numbers(41, 96), "1G")
    expect send("fifth", "SPEED 40 10G") == "ERR bundled port 40 is in edge"
  })
}

test "a port that has left its bundle can be dropped, unless it kept a higher speed" {
  with_server(ports: 3, () => {
    _ = send(
      "before",
      "ADD 2 core\nBUNDLE-SPEED core 40G\nREMOVE 2 core\nADD 3 core\nREMOVE 3 core",
    )
    stop(each(Stop.all))
    expect refused_start(ports: 1).contains("--ports is 1, but port 2 is at 40G.")
    start(arguments(ports: 2))
    expect send("after", "FREE") == "OK 2\nport 1 1G -\nport 2 40G -"
  })
}

test "a refused start needs no room on the disk, and doesn't hold up a new release" {
  with_server(ports: 2, () => {
    _ = send("before", "SPEED 2 100M")
    send_sigterm()
    if each(false, true) { set_disk_fault(:full, optional: true) }
    expect refused_start(ports: 1).contains("--ports is 1, but port 2 is at 100M.")

    set_disk_fault(:ok)
    start_build(1, [])
    expect send("after", "FREE") == "OK 2\nport 1 1G -\nport 2 100M -"
  })
}

test "a start with a wrong flag or too few ports exits with 2, and leaves the chassis alone" {
  with_three_bundles(ports: 48, () => {
    _ = send("before", "ADD 2 core\nSPEED 21-22 10G\nADD 21 core\nSPEED 25 10G\nADD 25 core")
    _ = send("before", "BUNDLE-SPEED lab 25G\nADD 12 lab\nSPEED 26 40G")
    _ = send("before", "ADD 23 spare\nADD 24 spare\nADD 30 po2\nADD 31 po10")
    send_sigterm()
    for ports in [0, 4_097] { expect refused_start(ports).contains("--ports") }
    expect run_command("--listen 127.0.0.1:8090 --ports 48").exit_code == 2
    expect refused_start(ports: 25).contains("--ports is 25, but port 26 is at 40G.")

    start(arguments(ports: 48))
    expect send("after", "BUNDLES")
      == "OK 6\nbundle core 10G 2 21 25 40\nbundle lab 25G 11 12\nbundle po10 1G 31\n"
        + "bundle po2 1G 30\nbundle spare 1G 23 24\n{uplink_line}"
    expect send("after", "FREE").starts_with("OK 30\n")
  })
}

// Some requests, and then a restart.
data Round { requests: List<SingleRequest>, how: Stop, ports: model.Number }

test "each start gets the ports that it asks for, unless one in use would be dropped" (
  rounds: [Round; 3],
) {
  var plain = Model {}
  with_server(model.port_count, () => {
    for at, round in rounds {
      expect_model_replies("round-{at}", edit plain, round.requests)
      stop(round.how)

      saved = plain.last_port
      since = checkpoint()
      start(arguments(round.ports))
      if plain.start_with(round.ports) is some(obstacle) {
        expect since.exit_codes() == [2]
        expect since.was_logged("--ports is {round.ports}, but {obstacle}.")
        start(arguments(saved))
      } else {
        expect since.exit_codes() == []
      }

      change = "changing the number of ports from {saved} to {plain.last_port}"
      expect port_count_lines(since) == if plain.last_port == saved { [] } else { [change] }
    }

    expect_model_replies("after", edit plain, [])
  })
}

// ## Another server has the data or the address

test "a second server can't share the first one's data or address" {
  (flags, code) = each(("127.0.0.1:9000 --data data", 3), ("127.0.0.1:8090 --data other", 1))
  with_server(ports: 1, () => {
    _ = send("ann", "SPEED 1 10G")
    expect run_command("--listen {flags} --ports 2").exit_code == code
    since = checkpoint()
    start([])
    expect port_count_lines(since) == []
    expect send("bo", "FREE") == "OK 1\nport 1 10G -"
  })
}

test "a start that can't listen adds no ports to the chassis" {
  with_server(ports: 2, () => {
    _ = send("before", "SPEED 1 10G")
    stop(each(Stop.all))
    start(["--listen", "127.0.0.1:8090", "--data", "other", "--ports", "1"])
    expect run_to_exit(ports: 20).exit_code == 1

    since = checkpoint()
    start(arguments(ports: 2))
    expect port_count_lines(since) == []
    expect send("after", "FREE") == "OK 2\nport 1 10G -\nport 2 1G -"
  })
}

test "a first start that can't listen leaves the number of ports open" {
  with_server(ports: 1, () => {
    expect run_command("--listen 127.0.0.1:8090 --data new --ports 20").exit_code == 1

    since = checkpoint()
    start(["--listen", "127.0.0.1:8090", "--data", "new", "--ports", "2"])
    expect port_count_lines(since) == []
    expect send("after", "FREE") == "OK 2\nport 1 1G -\nport 2 1G -"
  })
}

// ## Missing data

test "a start with no data warns of it, or with DATA_THERE=1 exits with 2" {
  without_server(() => {
    guarded = "DATA_THERE=1 {arguments(ports: 1).join(" ")}"
    expect run_command(guarded).exit_code == 2
    expect logged_start(ports: 1).any(line => line.contains("DATA_THERE"))

    _ = send("before", "SPEED 1 10G")
    start(["DATA_THERE=1"])
    expect send("after", "FREE") == "OK 1\nport 1 10G -"
  })
}

// ## Faults

test "whatever fails as a restart adds ports, the old ones are kept and the new ones come" {
  with_server(ports: 2, () => {
    _ = send("before", "SPEED 1 10G\nSPEED 2 25G\nADD 2 uplink")
    simulate(() => start(arguments(ports: 4)))

    expect send("grown", "SPEED 4 5G") == "OK 1\nport 4 5G -"
    power_loss()
    start([])
    expect send("after", "BUNDLES") == "OK 1\nbundle uplink 25G 2"
    expect send("after", "FREE") == "OK 3\nport 1 10G -\nport 3 1G -\nport 4 5G -"
  })
}

test "whatever fails during a start, it leaves the old number of ports or the new one" {
  ports = each(3, 9)
  with_server(ports: 6, () => {
    _ = send("before", "SPEED 1 10G\nSPEED 2 25G\nADD 2 uplink\nADD 5 core\nREMOVE 5 core")
    stop(each(Stop.sigterm, Stop.kill))
    since = checkpoint()
    simulate(() => start(arguments(ports)))

    // A start that's cut short is made again, and reports any number that it finds but the new one.
    expect Set.of(port_count_lines(since)).keys()
      == ["changing the number of ports from 6 to {ports}"]

    // Once the server has answered, the new number is there to stay.
    expect send("started", "SPEED 3 5G") == "OK 1\nport 3 5G -"
    power_loss()
    expect not logged_start(ports).any(line => line.contains("number of ports"))
    expect send("after", "BUNDLES") == "OK 1\nbundle uplink 25G 2"
    expect send("after", "FREE").starts_with("OK {ports - 1}\nport 1 10G -\nport 3 5G -")
  })
}

test "whatever fails during a start with too few ports, none is dropped" {
  with_server(ports: 4, () => {
    _ = send("before", "SPEED 1 10G\nADD 3 uplink")
    stop(each(Stop.sigterm, Stop.kill))
    simulate(() => { _ = run_to_exit(ports: 2) })

    expect not logged_start(ports: 4).any(line => line.contains("number of ports"))
    expect send("after", "BUNDLES") == "OK 1\nbundle uplink 1G 3"
    expect send("after", "FREE") == "OK 3\nport 1 10G -\nport 2 1G -\nport 4 1G -"
  })
}

// Runs `f` while every write gets this error, though syncs and all else go on working.
fn with_failing_writes(problem: system.FsError, f: fn()) {
  // Each answer fails one write, and this is more than any start tries.
  for _ in 0..1_000 { Disk.write_at.answer_next(:failed(problem)) }
  f()

  // This uses up the errors that are left.
  scratch = io.open_to_write("scratch")
  loop {
    scratch.write_at(0, "x") catch _ { continue }
    return
  }
}

test "a start that can't save its new ports exits with 1, and a second server with 3" {
  with_three_bundles(ports: 48, () => {
    start([])  // This leaves a snapshot, so the log has only what follows.
    _ = send("before", "ADD 1 lab\nADD 2 core")
    send_sigterm()
    with_failing_writes(each(:other, :full), () => { expect run_to_exit(ports: 96).exit_code == 1 })

    start(arguments(ports: 48))
    expect send("after", "FREE").starts_with("OK 36\n")
    expect run_command("--listen 127.0.0.1:9000 --data data --ports 48").exit_code == 3
  })
}

test "however and whenever writes begin to fail, a start that gives up exits with 1" {
  problem: system.FsError = each(:other, :full, :read_only, :too_large)
  (how, ports) = each((Stop.sigterm, 1), (Stop.sigterm, 3), (Stop.kill, 2), (Stop.kill, 3))
  with_server(ports: 2, () => {
    _ = send("before", "ADD 1 uplink")
    stop(how)
    set_disk_fault(:slow(100ms))
    server = start_process(ports)
    wait(50ms + 100ms * each(0..12))
    with_failing_writes(problem, () => {
      exit_code = server.wait_for_exit(10s)
      expect exit_code == if server.stdout().is_empty() { 1 } else { none }
      server.signal(:kill)
    })

    start(arguments(ports: 2))
    expect send("after", "BUNDLES") == "OK 1\nbundle uplink 1G 1"
  })
}
