// These tests run the real main on a simulated network, disk and clock.
import tasks
import server/scenarios {
  becomes_true, checkpoint, kill, main_host, power_loss, program_is_running, read_file_bytes,
  run_command, send_sigterm, set_disk_fault, start, start_build, start_command, wait, write_file,
}
import ./model { Line, Model, Session }
import ./scenes/client { begin, send }
import ./scenes/compare {
  expect_model_replies, expect_serial_order, expect_session_replies, run_client,
  run_client_through_faults, singly,
}

with scenarios

// ## Beginning a scene

pub fn arguments(ports: Int) -> List<Text> {
  ["--listen", "127.0.0.1:8090", "--data", "data", "--ports", "{ports}"]
}

pub fn with_server(ports: Int, scene: fn()) {
  scenarios.run(main, settings: arguments(ports).map(word => word[..]), scene)
}

// The program is installed, but has never been started.
pub fn without_server(scene: fn()) { scenarios.run(main, autostart: false, scene) }

// Port 40 is in core, at 10G. Port 11 is in lab, and 3 to 10 fill uplink. Of the free ports, 2 is
// at 10G and 12 at 25G.
pub fn with_three_bundles(ports: Int, scene: fn()) {
  with_server(ports, () => {
    for number in 3..=10 { _ = send("setup", "ADD {number} uplink") }
    _ = send("setup", "ADD 11 lab\nSPEED 40 10G\nADD 40 core\nSPEED 2 10G\nSPEED 12 25G")
    scene()
  })
}

pub const core_line = "bundle core 10G 40"
pub const uplink_line = "bundle uplink 1G 3 4 5 6 7 8 9 10"

// ## Stopping and starting

pub type Stop = sigterm | kill | power_loss

pub fn stop(how: Stop) {
  match how {
    :sigterm => send_sigterm()
    :kill => kill()
    :power_loss => power_loss()
  }
}

// Starts the server, and returns the lines that it wrote to standard error.
pub fn logged_start(ports: Int) -> List<Text> {
  since = checkpoint()
  start(arguments(ports))
  since.log_lines()
}

// Makes a start that isn't expected to last, and waits for it to end.
pub fn run_to_exit(ports: Int) -> scenarios.CommandResult {
  run_command(arguments(ports).join(" "))
}

// Starts the server, which has to exit with 2. Returns what it wrote to standard error.
pub fn refused_start(ports: Int) -> Text {
  result = run_to_exit(ports)
  expect result.exit_code == 2
  result.stderr
}

// Starts the server as a process that can be sent any signal, and doesn't wait for it to listen.
pub fn start_process(ports: Int) -> scenarios.HostProcess {
  start_command(arguments(ports).join(" "))
}

// ## Starting

test "a new release takes over after a clean stop, but won't run commands left by a crash" {
  with_server(ports: 1, () => {
    _ = send("before", "SPEED 1 10G")
    kill()
    since = checkpoint()
    start_build(1, [])
    expect since.exit_codes() == [2]

    start_build(0, [])
    send_sigterm()
    start_build(1, [])
    expect send("after", "FREE") == "OK 1\nport 1 10G -"
  })
}

// ## Connections

test "a shutdown doesn't wait for an idle client" {
  with_server(ports: 1, () => {
    expect send("ann", "FREE") == "OK 1\nport 1 1G -"
    since = checkpoint()
    send_sigterm()
    expect since.exit_codes() == [0]
    expect checkpoint().at - since.at < 1_000
  })
}

// ## Faults

test "a shutdown waits for a change that has begun" {
  with_server(ports: 1, () => {
    set_disk_fault(:slow(1s))
    (reply, _) = tasks.all(
      () => send("ann", "SPEED 1 10G"),
      () => {
        wait(100ms)
        send_sigterm()
      },
    )
    expect reply == "OK 1\nport 1 10G -"
  })
}

// ## Stops and exit codes

test "a stop that can't save says so and exits with 1, and the next one makes up for it" {
  bundles = "OK 3\n{core_line}\nbundle lab 1G 1 11\n{uplink_line}"
  with_three_bundles(ports: 48, () => {
    start([])  // This leaves a snapshot, so the log has only what follows.
    expect send("ann", "ADD 1 lab") == "OK 2\nport 1 1G lab\nbundle lab 1G 1 11"
    since = checkpoint()
    set_disk_fault(each(:full, :error))
    send_sigterm()
    expect since.exit_codes() == [1]
    expect since.was_logged("error: the stop couldn't save")

    set_disk_fault(:ok)
    start_build(1, [])
    expect since.exit_codes() == [1, 2]

    start_build(0, [])
    expect send("bo", "BUNDLES") == bundles
    send_sigterm()
    expect since.exit_codes() == [1, 2, 0]

    start_build(1, [])
    expect send("cy", "BUNDLES") == bundles
  })
}

// Does as an upgrade script would: starts the next release after exit code 0, or else this one.
fn start_after(exit_code: Int?, ports: Int) {
  since = checkpoint()
  start_build(if exit_code == 0 { 1 } else { 0 }, arguments(ports))
  expect since.exit_codes() == []
}

test "whatever fails during a stop, nothing confirmed is lost, and 0 lets the next release start" {
  with_server(model.port_count, () => {
    before = run_client("before", singly([:add(1, :uplink)]))
    since = checkpoint()
    (during, _) = simulate(() => {
      tasks.all(() => run_client_through_faults("ann", singly([:add(2, :uplink)])), send_sigterm)
    })

    // If a crash came first, the simulation has started the server again.
    exit_code = if program_is_running() { none } else { since.exit_codes().last() }
    power_loss()
    start_after(exit_code, model.port_count)
    expect_serial_order(Model {}, [before, during])
  })
}

// A fake disk fails only as often as it's told to, so this stands for every time.
const failure_count = 1_000

// Lets this many writes, syncs and other changes through, and then fails each with an I/O error.
fn break_disk_after(changes: Int) {
  // Each entry lets that many changes through, fails the next one, and is then removed.
  plan = [changes] + List.filled(failure_count, 0)
  main_host().edit_disk(disk => { disk.failing_changes = plan })
}

// Undoes break_disk_after, and returns whether any change had failed.
fn mend_disk() -> Bool {
  unused = main_host().edit_disk(disk => replace(edit disk.failing_changes, []))

  // The plan had one entry more than this, and only a failure removes one.
  unused.size <= failure_count
}

test "wherever the disk breaks in a stop, it exits with 1 or lets the next release start" {
  changes = each(0..=40)
  with_server(ports: 2, () => {
    _ = send("before", "ADD 1 uplink\nADD 2 uplink")
    since = checkpoint()
    break_disk_after(changes)
    send_sigterm()
    has_failed = mend_disk()
    expect changes < 40 or not has_failed  // So every point in the stop is tried.

    exit_code = if since.was_logged("error: the stop couldn't save") { 1 } else { 0 }
    expect since.exit_codes() == [exit_code] and (has_failed or exit_code == 0)
    if each(false, true) { power_loss() }
    start_after(exit_code, ports: 2)
    expect send("after", "BUNDLES") == "OK 1\nbundle uplink 1G 1 2"
  })
}

test "a stop at any point in a start saves, and lets the next release start" {
  (how, ports) = each((Stop.kill, 1), (Stop.kill, 2), (Stop.sigterm, 2))
  with_server(ports: 1, () => {
    _ = send("before", "ADD 1 uplink")
    stop(how)
    set_disk_fault(:slow(100ms))
    server = start_process(ports)
    wait(50ms + 100ms * each(0..12))
    server.signal(each(:term, :int))
    expect server.wait_for_exit(1m) == 0

    start_after(0, ports)
    expect send("after", "BUNDLES") == "OK 1\nbundle uplink 1G 1"
  })
}

// ## Hanging up

// Starts the server again, as a process that can be sent any signal.
fn restart_as_process(ports: Int) -> scenarios.HostProcess {
  send_sigterm()
  server = start_process(ports)
  expect becomes_true(1s, () => server.stdout() == "listening on 127.0.0.1:8090\n")
  server
}

test "SIGHUP leaves the server running, with its connections and their batches" {
  with_three_bundles(ports: 48, () => {
    server = restart_as_process(ports: 48)
    begin("ann", ["ADD 2 core"])
    for _ in 0..2 {
      server.signal(:hup)
      expect server.wait_for_exit(1m) is none
    }

    expect send("ann", "COMMIT") == "OK 2\nport 2 10G core\nbundle core 10G 2 40"
    expect send("bo", "BUNDLES") == "OK 3\nbundle core 10G 2 40\nbundle lab 1G 11\n{uplink_line}"
    server.signal(:int)
    expect server.wait_for_exit(1s) == 0
  })
}

test "no SIGHUP changes a reply or the exit code, from the start to the end of the stop" (
  lines: List<Line>,
  is_disk_full: Bool,
) {
  var plain = Model {}, session = Session {}
  with_server(model.port_count, () => {
    send_sigterm()
    set_disk_fault(:slow(10ms))
    server = start_process(model.port_count)
    tasks.cancel_when(
      () => {
        wait(1s)
        for line in [Line.begin] + lines + [Line.commit] {
          expect_session_replies("ann", edit plain, edit session, [line])
        }

        expect_model_replies("bo", edit plain, [])
        if is_disk_full { set_disk_fault(:full) }
        server.signal(:term)
        expect server.wait_for_exit(1m) == if is_disk_full { 1 } else { 0 }
      },
      () => {
        while tasks.sleep(7ms) is :woke { server.signal(:hup) }
      },
    )
  })
}

// ## What a crash leaves

// Confirms two changes, and kills the server. Each is a record that ends with the bundle's name.
fn with_crashed_log(scene: fn(Text, List<u8>)) {
  with_three_bundles(ports: 48, () => {
    start([])  // This leaves a snapshot, so the log has only what follows.
    _ = send("before", "ADD 23 spare")
    _ = send("before", "ADD 24 spare")
    kill()
    for file in ["data/state_machine.0", "data/state_machine.1"] {
      if read_file_bytes(file) is some(log) and log.contains("spare\n") { return scene(file, log) }
    }

    panic("neither file has the log")
  })
}

// Returns where the record with this index ends, of those two.
fn record_end(log: [u8], index: Int) -> Int {
  var end = 0
  for _ in 0..=index {
    end += (log[end..].find_bytes("spare\n") else panic("a record is missing")) + "spare\n".size
  }

  end
}

// Some 10 ms after a sync, the server adds a mark that vouches for the records before it. A scene's
// kill comes later than that, so this gives the log that a kill at once would have left.
fn without_last_mark(log: [u8]) -> List<u8> { copy log[..record_end(log, 1)] }

fn with_bit_flipped(take log: List<u8>, record: Int) -> List<u8> {
  at = record_end(log, record) - 2
  log[at] ^= 1
  log
}

fn bundles_with_spare(ports: Str) -> Text {
  "OK 4\n{core_line}\nbundle lab 1G 11\nbundle spare 1G {ports}\n{uplink_line}"
}

test "a damaged last record is dropped with a warning" {
  with_crashed_log((file, log) => {
    write_file(file, with_bit_flipped(without_last_mark(log), record: 1))
    expect logged_start(ports: 48).any(line => line.contains("so they're being removed"))
    expect send("after", "BUNDLES") == bundles_with_spare("23")
    expect read_file_bytes("data/state_machine.torn") is not none
  })
}

test "damage to an earlier record stops a start with 4" {
  with_crashed_log((file, log) => {
    write_file(file, with_bit_flipped(without_last_mark(log), record: 0))
    expect run_to_exit(ports: 48).exit_code == 4
  })
}

test "damage to the last change stops a start too, if the crash came well after it" {
  with_crashed_log((file, log) => {
    write_file(file, with_bit_flipped(log, record: 1))
    expect run_to_exit(ports: 48).exit_code == 4
  })
}

test "a log that's cut short between records loses the later ones without a warning" {
  with_crashed_log((file, log) => {
    write_file(file, log[..record_end(log, 0)])
    expect logged_start(ports: 48) == []
    expect send("after", "BUNDLES") == bundles_with_spare("23")
  })
}

test "DATA_NEW_RULES=1 lets a new release run what a crash left, and isn't needed after a stop" {
  with_crashed_log((_, _) => {
    if each(false, true) { start_build(1, ["DATA_NEW_RULES=1"]) } else { start([]) }
    expect send("first", "BUNDLES") == bundles_with_spare("23 24")
    send_sigterm()
    start_build(2, ["DATA_NEW_RULES=0"])
    expect send("second", "BUNDLES") == bundles_with_spare("23 24")
  })
}
