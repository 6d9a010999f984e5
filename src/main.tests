// These tests run the real main on a simulated network, disk and clock.
import io
import system
import tasks
import server/scenarios {
  becomes_true, checkpoint, kill, main_host, power_loss, program_is_running, read_file_bytes,
  run_command, send_sigterm, set_disk_fault, start, start_build, start_command, wait, write_file,
}
import ./model { Line, Model, Session, SingleRequest }
import ./scenes/client { begin, free_lines, port_numbers, send }
import ./scenes/compare {
  expect_model_replies, expect_serial_order, expect_session_replies, run_client,
  run_client_through_faults, singly,
}

with scenarios

// ## Beginning a scene

pub fn arguments(ports: Int) -> List<Text> {
  ["--listen", "127.0.0.1:8090", "--data", "data", "--ports", "{ports}"]
}

pub fn with_server(ports: Int, scene: fn()) {
  scenarios.run(main, settings: arguments(ports).map(word => word[..]), scene)
}

// The program is installed, but has never been started.
pub fn without_server(scene: fn()) { scenarios.run(main, autostart: false, scene) }

// Port 40 is in core, at 10G. Port 11 is in lab, and 3 to 10 fill uplink. Of the free ports, 2 is
// at 10G and 12 at 25G.
pub fn with_three_bundles(ports: Int, scene: fn()) {
  with_server(ports, () => {
    for number in 3..=10 { _ = send("setup", "ADD {number} uplink") }
    _ = send("setup", "ADD 11 lab\nSPEED 40 10G\nADD 40 core\nSPEED 2 10G\nSPEED 12 25G")
    scene()
  })
}

pub const core_line = "bundle core 10G 40"
pub const uplink_line = "bundle uplink 1G 3 4 5 6 7 8 9 10"

// ## Stopping and starting

pub type Stop = sigterm | kill | power_loss

pub fn stop(how: Stop) {
  match how {
    :sigterm => send_sigterm()
    :kill => kill()
    :power_loss => power_loss()
  }
}

// Starts the server, and returns the lines that it wrote to standard error.
pub fn logged_start(ports: Int) -> List<Text> {
  since = checkpoint()
  start(arguments(ports))
  since.log_lines()
}

// Makes a start that isn't expected to last, and waits for it to end.
pub fn run_to_exit(ports: Int) -> scenarios.CommandResult {
  run_command(arguments(ports).join(" "))
}

// Starts the server, which has to exit with 2. Returns what it wrote to standard error.
pub fn refused_start(ports: Int) -> Text {
  result = run_to_exit(ports)
  expect result.exit_code == 2
  result.stderr
}

// Starts the server as a process that can be sent any signal, and doesn't wait for it to listen.
pub fn start_process(ports: Int) -> scenarios.HostProcess {
  start_command(arguments(ports).join(" "))
}

// ## Starting

fn port_count_lines(since: scenarios.Checkpoint) -> List<Text> {
  since.log_lines().filter(line => line.contains("number of ports"))
}

test "a restart can add ports, but can't drop one that's in a bundle" {
  with_server(ports: 1, () => {
    _ = send("before", "ADD 1 uplink")
    start(arguments(ports: 3))
    expect send("grown", "ADD 3 uplink") == "OK 2\nport 3 1G uplink\nbundle uplink 1G 1 3"
    send_sigterm()

    shrunk = run_to_exit(ports: 2)
    expect shrunk.exit_code == 2
    expect shrunk.stderr.contains("--ports is 2, but port 3 is at 1G in uplink.")

    start(arguments(ports: 3))
    expect send("after", "BUNDLES\nFREE") == "OK 1\nbundle uplink 1G 1 3\nOK 1\nport 2 1G -"
  })
}

test "a restart with more ports keeps every port's speed and bundle" {
  with_server(ports: 3, () => {
    _ = send("before", "SPEED 1 10G\nSPEED 2 25G\nADD 2 uplink\nSPEED 3 100M")
    for ports in [4, 5] {
      // The first start finds the changes in the log or a snapshot. The second finds a growth too.
      stop(each(Stop.all))
      start(arguments(ports))
    }

    expect send("after", "BUNDLES") == "OK 1\nbundle uplink 25G 2"
    expect send("after", "FREE") == "OK 4\nport 1 10G -\nport 3 100M -\nport 4 1G -\nport 5 1G -"
  })
}

test "a new release takes over after a clean stop, but won't run commands left by a crash" {
  with_server(ports: 1, () => {
    _ = send("before", "SPEED 1 10G")
    kill()
    since = checkpoint()
    start_build(1, [])
    expect since.exit_codes() == [2]

    start_build(0, [])
    send_sigterm()
    start_build(1, [])
    expect send("after", "FREE") == "OK 1\nport 1 10G -"
  })
}

test "a second server can't share the first one's data or address" {
  (flags, code) = each(("127.0.0.1:9000 --data data", 3), ("127.0.0.1:8090 --data other", 1))
  with_server(ports: 1, () => {
    _ = send("ann", "SPEED 1 10G")
    expect run_command("--listen {flags} --ports 2").exit_code == code
    since = checkpoint()
    start([])
    expect port_count_lines(since) == []
    expect send("bo", "FREE") == "OK 1\nport 1 10G -"
  })
}

test "a start that can't listen adds no ports to the chassis" {
  with_server(ports: 2, () => {
    _ = send("before", "SPEED 1 10G")
    stop(each(Stop.all))
    start(["--listen", "127.0.0.1:8090", "--data", "other", "--ports", "1"])
    expect run_to_exit(ports: 20).exit_code == 1

    since = checkpoint()
    start(arguments(ports: 2))
    expect port_count_lines(since) == []
    expect send("after", "FREE") == "OK 2\nport 1 10G -\nport 2 1G -"
  })
}

test "a first start that can't listen leaves the number of ports open" {
  with_server(ports: 1, () => {
    expect run_command("--listen 127.0.0.1:8090 --data new --ports 20").exit_code == 1

    since = checkpoint()
    start(["--listen", "127.0.0.1:8090", "--data", "new", "--ports", "2"])
    expect port_count_lines(since) == []
    expect send("after", "FREE") == "OK 2\nport 1 1G -\nport 2 1G -"
  })
}

// ## Changing the number of ports

test "a mistaken --ports is shown at once, and can be put right" {
  with_server(ports: 48, () => {
    _ = send("before", "ADD 1 uplink\nSPEED 48 10G")
    expect logged_start(ports: 480) == ["changing the number of ports from 48 to 480"]
    expect logged_start(ports: 48) == ["changing the number of ports from 480 to 48"]

    expect send("after", "BUNDLES") == "OK 1\nbundle uplink 1G 1"
    free = send("after", "FREE")
    expect free.starts_with("OK 47\n") and free.ends_with("\nport 48 10G -")
    expect send("after", "SPEED 49 10G") == "ERR no_such_port the chassis has no port 49"
  })
}

test "a first start says nothing of the number of ports" {
  without_server(() => {
    expect not logged_start(ports: 48).any(line => line.contains("48"))
    expect send("ann", "FREE").starts_with("OK 48\n")
  })
}

test "a start names the lowest port that's in its way, and works once that's cleared" {
  bundles = "OK 2\nbundle edge 1G 40\nbundle uplink 1G 1"
  with_server(ports: 48, () => {
    _ = send("first", "ADD 1 uplink\nSPEED 48 10G\nADD 40 edge")
    send_sigterm()
    expect refused_start(ports: 24)
      == "error: --ports is 24, but port 40 is at 1G in edge. A port can only be dropped if it's free and at 1G\n"
    expect refused_start(ports: 47).contains("--ports is 47, but port 48 is at 10G.")
    expect logged_start(ports: 48) == []
    expect send("second", "FREE").starts_with("OK 46\n")

    _ = send("second", "SPEED 48 1G")
    start(arguments(ports: 40))
    expect send("third", "BUNDLES") == bundles
    expect send("third", "FREE") == "OK 38" + free_lines(port_numbers(2, 39), "1G")

    kill()
    expect refused_start(ports: 39).contains("--ports is 39, but port 40 is at 1G in edge.")
    start(arguments(ports: 40))
    expect send("fourth", "ADD 41 edge") == "ERR no_such_port the chassis has no port 41"

    start(arguments(ports: 96))
    expect send("fifth", "BUNDLES") == bundles
    expect send("fifth", "FREE")
      == "OK 94" + free_lines(port_numbers(2, 39) + port_numbers(41, 96), "1G")
    expect send("fifth", "SPEED 40 10G") == "ERR bundled port 40 is in edge"
  })
}

test "a start with a wrong flag or too few ports exits with 2, and leaves the chassis alone" {
  with_three_bundles(ports: 48, () => {
    _ = send("before", "ADD 2 core\nSPEED 21-22 10G\nADD 21 core\nSPEED 25 10G\nADD 25 core")
    _ = send("before", "BUNDLE-SPEED lab 25G\nADD 12 lab\nSPEED 26 40G")
    _ = send("before", "ADD 23 spare\nADD 24 spare\nADD 30 po2\nADD 31 po10")
    send_sigterm()
    for ports in [0, 4_097] { expect refused_start(ports).contains("--ports") }
    expect run_command("--listen 127.0.0.1:8090 --ports 48").exit_code == 2
    expect refused_start(ports: 25).contains("--ports is 25, but port 26 is at 40G.")

    start(arguments(ports: 48))
    expect send("after", "BUNDLES")
      == "OK 6\nbundle core 10G 2 21 25 40\nbundle lab 25G 11 12\nbundle po10 1G 31\n"
        + "bundle po2 1G 30\nbundle spare 1G 23 24\n{uplink_line}"
    expect send("after", "FREE").starts_with("OK 30\n")
  })
}

test "a port that has left its bundle can be dropped, unless it kept a higher speed" {
  with_server(ports: 3, () => {
    _ = send(
      "before",
      "ADD 2 core\nBUNDLE-SPEED core 40G\nREMOVE 2 core\nADD 3 core\nREMOVE 3 core",
    )
    stop(each(Stop.all))
    expect refused_start(ports: 1).contains("--ports is 1, but port 2 is at 40G.")
    start(arguments(ports: 2))
    expect send("after", "FREE") == "OK 2\nport 1 1G -\nport 2 40G -"
  })
}

test "a refused start needs no room on the disk, and doesn't hold up a new release" {
  with_server(ports: 2, () => {
    _ = send("before", "SPEED 2 100M")
    send_sigterm()
    if each(false, true) { set_disk_fault(:full, optional: true) }
    expect refused_start(ports: 1).contains("--ports is 1, but port 2 is at 100M.")

    set_disk_fault(:ok)
    start_build(1, [])
    expect send("after", "FREE") == "OK 2\nport 1 1G -\nport 2 100M -"
  })
}

// ## Connections

test "a shutdown doesn't wait for an idle client" {
  with_server(ports: 1, () => {
    expect send("ann", "FREE") == "OK 1\nport 1 1G -"
    since = checkpoint()
    send_sigterm()
    expect since.exit_codes() == [0]
    expect checkpoint().at - since.at < 1_000
  })
}

// ## Against the model

// Some requests, and then a restart.
data Round { requests: List<SingleRequest>, how: Stop, ports: model.Number }

test "each start gets the ports that it asks for, unless one in use would be dropped" (
  rounds: [Round; 3],
) {
  var plain = Model {}
  with_server(model.port_count, () => {
    for at, round in rounds {
      expect_model_replies("round-{at}", edit plain, round.requests)
      stop(round.how)

      saved = plain.last_port
      since = checkpoint()
      start(arguments(round.ports))
      if plain.start_with(round.ports) is some(obstacle) {
        expect since.exit_codes() == [2]
        expect since.was_logged("--ports is {round.ports}, but {obstacle}.")
        start(arguments(saved))
      } else {
        expect since.exit_codes() == []
      }

      change = "changing the number of ports from {saved} to {plain.last_port}"
      expect port_count_lines(since) == if plain.last_port == saved { [] } else { [change] }
    }

    expect_model_replies("after", edit plain, [])
  })
}

// ## Faults

test "a shutdown waits for a change that has begun" {
  with_server(ports: 1, () => {
    set_disk_fault(:slow(1s))
    (reply, _) = tasks.all(
      () => send("ann", "SPEED 1 10G"),
      () => {
        wait(100ms)
        send_sigterm()
      },
    )
    expect reply == "OK 1\nport 1 10G -"
  })
}

test "whatever fails as a restart adds ports, the old ones are kept and the new ones come" {
  with_server(ports: 2, () => {
    _ = send("before", "SPEED 1 10G\nSPEED 2 25G\nADD 2 uplink")
    simulate(() => start(arguments(ports: 4)))

    expect send("grown", "SPEED 4 5G") == "OK 1\nport 4 5G -"
    power_loss()
    start([])
    expect send("after", "BUNDLES") == "OK 1\nbundle uplink 25G 2"
    expect send("after", "FREE") == "OK 3\nport 1 10G -\nport 3 1G -\nport 4 5G -"
  })
}

test "whatever fails during a start, it leaves the old number of ports or the new one" {
  ports = each(3, 9)
  with_server(ports: 6, () => {
    _ = send("before", "SPEED 1 10G\nSPEED 2 25G\nADD 2 uplink\nADD 5 core\nREMOVE 5 core")
    stop(each(Stop.sigterm, Stop.kill))
    since = checkpoint()
    simulate(() => start(arguments(ports)))

    // A start that's cut short is made again, and reports any number that it finds but the new one.
    expect Set.of(port_count_lines(since)).keys()
      == ["changing the number of ports from 6 to {ports}"]

    // Once the server has answered, the new number is there to stay.
    expect send("started", "SPEED 3 5G") == "OK 1\nport 3 5G -"
    power_loss()
    expect not logged_start(ports).any(line => line.contains("number of ports"))
    expect send("after", "BUNDLES") == "OK 1\nbundle uplink 25G 2"
    expect send("after", "FREE").starts_with("OK {ports - 1}\nport 1 10G -\nport 3 5G -")
  })
}

test "whatever fails during a start with too few ports, none is dropped" {
  with_server(ports: 4, () => {
    _ = send("before", "SPEED 1 10G\nADD 3 uplink")
    stop(each(Stop.sigterm, Stop.kill))
    simulate(() => { _ = run_to_exit(ports: 2) })

    expect not logged_start(ports: 4).any(line => line.contains("number of ports"))
    expect send("after", "BUNDLES") == "OK 1\nbundle uplink 1G 3"
    expect send("after", "FREE") == "OK 3\nport 1 10G -\nport 2 1G -\nport 4 1G -"
  })
}

// ## Stops and exit codes

test "a stop that can't save says so and exits with 1, and the next one makes up for it" {
  bundles = "OK 3\n{core_line}\nbundle lab 1G 1 11\n{uplink_line}"
  with_three_bundles(ports: 48, () => {
    start([])  // This leaves a snapshot, so the log has only what follows.
    expect send("ann", "ADD 1 lab") == "OK 2\nport 1 1G lab\nbundle lab 1G 1 11"
    since = checkpoint()
    set_disk_fault(each(:full, :error))
    send_sigterm()
    expect since.exit_codes() == [1]
    expect since.was_logged("error: the stop couldn't save")

    set_disk_fault(:ok)
    start_build(1, [])
    expect since.exit_codes() == [1, 2]

    start_build(0, [])
    expect send("bo", "BUNDLES") == bundles
    send_sigterm()
    expect since.exit_codes() == [1, 2, 0]

    start_build(1, [])
    expect send("cy", "BUNDLES") == bundles
  })
}

// Does as an upgrade script would: starts the next release after exit code 0, or else this one.
fn start_after(exit_code: Int?, ports: Int) {
  since = checkpoint()
  start_build(if exit_code == 0 { 1 } else { 0 }, arguments(ports))
  expect since.exit_codes() == []
}

test "whatever fails during a stop, nothing confirmed is lost, and 0 lets the next release start" {
  with_server(model.port_count, () => {
    before = run_client("before", singly([:add(1, :uplink)]))
    since = checkpoint()
    (during, _) = simulate(() => {
      tasks.all(() => run_client_through_faults("ann", singly([:add(2, :uplink)])), send_sigterm)
    })

    // If a crash came first, the simulation has started the server again.
    exit_code = if program_is_running() { none } else { since.exit_codes().last() }
    power_loss()
    start_after(exit_code, model.port_count)
    expect_serial_order(Model {}, [before, during])
  })
}

// A fake disk fails only as often as it's told to, so this stands for every time.
const failure_count = 1_000

// Lets this many writes, syncs and other changes through, and then fails each with an I/O error.
fn break_disk_after(changes: Int) {
  // Each entry lets that many changes through, fails the next one, and is then removed.
  plan = [changes] + List.filled(failure_count, 0)
  main_host().edit_disk(disk => { disk.failing_changes = plan })
}

// Undoes break_disk_after, and returns whether any change had failed.
fn mend_disk() -> Bool {
  unused = main_host().edit_disk(disk => replace(edit disk.failing_changes, []))

  // The plan had one entry more than this, and only a failure removes one.
  unused.size <= failure_count
}

test "wherever the disk breaks in a stop, it exits with 1 or lets the next release start" {
  changes = each(0..=40)
  with_server(ports: 2, () => {
    _ = send("before", "ADD 1 uplink\nADD 2 uplink")
    since = checkpoint()
    break_disk_after(changes)
    send_sigterm()
    has_failed = mend_disk()
    expect changes < 40 or not has_failed  // So every point in the stop is tried.

    exit_code = if since.was_logged("error: the stop couldn't save") { 1 } else { 0 }
    expect since.exit_codes() == [exit_code] and (has_failed or exit_code == 0)
    if each(false, true) { power_loss() }
    start_after(exit_code, ports: 2)
    expect send("after", "BUNDLES") == "OK 1\nbundle uplink 1G 1 2"
  })
}

test "a stop at any point in a start saves, and lets the next release start" {
  (how, ports) = each((Stop.kill, 1), (Stop.kill, 2), (Stop.sigterm, 2))
  with_server(ports: 1, () => {
    _ = send("before", "ADD 1 uplink")
    stop(how)
    set_disk_fault(:slow(100ms))
    server = start_process(ports)
    wait(50ms + 100ms * each(0..12))
    server.signal(each(:term, :int))
    expect server.wait_for_exit(1m) == 0

    start_after(0, ports)
    expect send("after", "BUNDLES") == "OK 1\nbundle uplink 1G 1"
  })
}

// Runs `f` while every write gets this error, though syncs and all else go on working.
fn with_failing_writes(problem: system.FsError, f: fn()) {
  for _ in 0..failure_count { Disk.write_at.answer_next(:failed(problem)) }
  f()

  // This uses up the errors that are left.
  scratch = io.open_to_write("scratch")
  loop {
    scratch.write_at(0, "x") catch _ { continue }
    return
  }
}

test "a start that can't save its new ports exits with 1, and a second server with 3" {
  with_three_bundles(ports: 48, () => {
    start([])  // This leaves a snapshot, so the log has only what follows.
    _ = send("before", "ADD 1 lab\nADD 2 core")
    send_sigterm()
    with_failing_writes(each(:other, :full), () => { expect run_to_exit(ports: 96).exit_code == 1 })

    start(arguments(ports: 48))
    expect send("after", "FREE").starts_with("OK 36\n")
    expect run_command("--listen 127.0.0.1:9000 --data data --ports 48").exit_code == 3
  })
}

test "however and whenever writes begin to fail, a start that gives up exits with 1" {
  problem: system.FsError = each(:other, :full, :read_only, :too_large)
  (how, ports) = each((Stop.sigterm, 1), (Stop.sigterm, 3), (Stop.kill, 2), (Stop.kill, 3))
  with_server(ports: 2, () => {
    _ = send("before", "ADD 1 uplink")
    stop(how)
    set_disk_fault(:slow(100ms))
    server = start_process(ports)
    wait(50ms + 100ms * each(0..12))
    with_failing_writes(problem, () => {
      exit_code = server.wait_for_exit(10s)
      expect exit_code == if server.stdout().is_empty() { 1 } else { none }
      server.signal(:kill)
    })

    start(arguments(ports: 2))
    expect send("after", "BUNDLES") == "OK 1\nbundle uplink 1G 1"
  })
}

// ## Hanging up

// Starts the server again, as a process that can be sent any signal.
fn restart_as_process(ports: Int) -> scenarios.HostProcess {
  send_sigterm()
  server = start_process(ports)
  expect becomes_true(1s, () => server.stdout() == "listening on 127.0.0.1:8090\n")
  server
}

test "SIGHUP leaves the server running, with its connections and their batches" {
  with_three_bundles(ports: 48, () => {
    server = restart_as_process(ports: 48)
    begin("ann", ["ADD 2 core"])
    for _ in 0..2 {
      server.signal(:hup)
      expect server.wait_for_exit(1m) is none
    }

    expect send("ann", "COMMIT") == "OK 2\nport 2 10G core\nbundle core 10G 2 40"
    expect send("bo", "BUNDLES") == "OK 3\nbundle core 10G 2 40\nbundle lab 1G 11\n{uplink_line}"
    server.signal(:int)
    expect server.wait_for_exit(1s) == 0
  })
}

test "no SIGHUP changes a reply or the exit code, from the start to the end of the stop" (
  lines: List<Line>,
  is_disk_full: Bool,
) {
  var plain = Model {}, session = Session {}
  with_server(model.port_count, () => {
    send_sigterm()
    set_disk_fault(:slow(10ms))
    server = start_process(model.port_count)
    tasks.cancel_when(
      () => {
        wait(1s)
        for line in [Line.begin] + lines + [Line.commit] {
          expect_session_replies("ann", edit plain, edit session, [line])
        }

        expect_model_replies("bo", edit plain, [])
        if is_disk_full { set_disk_fault(:full) }
        server.signal(:term)
        expect server.wait_for_exit(1m) == if is_disk_full { 1 } else { 0 }
      },
      () => {
        while tasks.sleep(7ms) is :woke { server.signal(:hup) }
      },
    )
  })
}

// ## What a crash leaves

// Confirms two changes, and kills the server. Each is a record that ends with the bundle's name.
fn with_crashed_log(scene: fn(Text, List<u8>)) {
  with_three_bundles(ports: 48, () => {
    start([])  // This leaves a snapshot, so the log has only what follows.
    _ = send("before", "ADD 23 spare")
    _ = send("before", "ADD 24 spare")
    kill()
    for file in ["data/state_machine.0", "data/state_machine.1"] {
      if read_file_bytes(file) is some(log) and log.contains("spare\n") { return scene(file, log) }
    }

    panic("neither file has the log")
  })
}

// Returns where the record with this index ends, of those two.
fn record_end(log: [u8], index: Int) -> Int {
  var end = 0
  for _ in 0..=index {
    end += (log[end..].find_bytes("spare\n") else panic("a record is missing")) + "spare\n".size
  }

  end
}

// Some 10 ms after a sync, the server adds a mark that vouches for the records before it. A scene's
// kill comes later than that, so this gives the log that a kill at once would have left.
fn without_last_mark(log: [u8]) -> List<u8> { copy log[..record_end(log, 1)] }

fn with_bit_flipped(take log: List<u8>, record: Int) -> List<u8> {
  at = record_end(log, record) - 2
  log[at] ^= 1
  log
}

fn bundles_with_spare(ports: Str) -> Text {
  "OK 4\n{core_line}\nbundle lab 1G 11\nbundle spare 1G {ports}\n{uplink_line}"
}

test "a damaged last record is dropped with a warning" {
  with_crashed_log((file, log) => {
    write_file(file, with_bit_flipped(without_last_mark(log), record: 1))
    expect logged_start(ports: 48).any(line => line.contains("so they're being removed"))
    expect send("after", "BUNDLES") == bundles_with_spare("23")
    expect read_file_bytes("data/state_machine.torn") is not none
  })
}

test "damage to an earlier record stops a start with 4" {
  with_crashed_log((file, log) => {
    write_file(file, with_bit_flipped(without_last_mark(log), record: 0))
    expect run_to_exit(ports: 48).exit_code == 4
  })
}

test "damage to the last change stops a start too, if the crash came well after it" {
  with_crashed_log((file, log) => {
    write_file(file, with_bit_flipped(log, record: 1))
    expect run_to_exit(ports: 48).exit_code == 4
  })
}

test "a log that's cut short between records loses the later ones without a warning" {
  with_crashed_log((file, log) => {
    write_file(file, log[..record_end(log, 0)])
    expect logged_start(ports: 48) == []
    expect send("after", "BUNDLES") == bundles_with_spare("23")
  })
}

test "DATA_NEW_RULES=1 lets a new release run what a crash left, and isn't needed after a stop" {
  with_crashed_log((_, _) => {
    if each(false, true) { start_build(1, ["DATA_NEW_RULES=1"]) } else { start([]) }
    expect send("first", "BUNDLES") == bundles_with_spare("23 24")
    send_sigterm()
    start_build(2, ["DATA_NEW_RULES=0"])
    expect send("second", "BUNDLES") == bundles_with_spare("23 24")
  })
}
