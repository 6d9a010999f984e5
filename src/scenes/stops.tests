// Stops by SIGTERM or Ctrl-C, the upgrades that follow them, and SIGHUP, which isn't one.
import tasks
import server/scenarios {
  becomes_true, checkpoint, main_host, power_loss, program_is_running, send_sigterm, set_disk_fault,
  start, start_build, wait,
}
import ../main {
  Stop, arguments, core_line, start_process, stop, uplink_line, with_server, with_three_bundles,
}
import ../model { Line, Model, Session }
import ./client { begin, send }
import ./compare {
  expect_model_replies, expect_serial_order, expect_session_replies, run_client,
  run_client_through_faults, singly,
}

with scenarios

// Does as an upgrade script would: starts the next release after exit code 0, or else this one.
fn start_after(exit_code: Int?, ports: Int) {
  since = checkpoint()
  start_build(if exit_code == 0 { 1 } else { 0 }, arguments(ports))
  expect since.exit_codes() == []
}

// ## Stopping

test "a shutdown doesn't wait for an idle client" {
  with_server(ports: 1, () => {
    expect send("ann", "FREE") == "OK 1\nport 1 1G -"
    since = checkpoint()
    send_sigterm()
    expect since.exit_codes() == [0]
    expect checkpoint().at - since.at < 1_000
  })
}

test "a shutdown waits for a change that has begun" {
  with_server(ports: 1, () => {
    set_disk_fault(:slow(1s))
    (reply, _) = tasks.all(
      () => send("ann", "SPEED 1 10G"),
      () => {
        wait(100ms)
        send_sigterm()
      },
    )
    expect reply == "OK 1\nport 1 10G -"
  })
}

test "a stop at any point in a start saves, and lets the next release start" {
  (how, ports) = each((Stop.kill, 1), (Stop.kill, 2), (Stop.sigterm, 2))
  with_server(ports: 1, () => {
    _ = send("before", "ADD 1 uplink")
    stop(how)
    set_disk_fault(:slow(100ms))
    server = start_process(ports)
    wait(50ms + 100ms * each(0..12))
    server.signal(each(:term, :int))
    expect server.wait_for_exit(1m) == 0

    start_after(0, ports)
    expect send("after", "BUNDLES") == "OK 1\nbundle uplink 1G 1"
  })
}

// ## Faults

test "a stop that can't save says so and exits with 1, and the next one makes up for it" {
  bundles = "OK 3\n{core_line}\nbundle lab 1G 1 11\n{uplink_line}"
  with_three_bundles(ports: 48, () => {
    start([])  // This leaves a snapshot, so the log has only what follows.
    expect send("ann", "ADD 1 lab") == "OK 2\nport 1 1G lab\nbundle lab 1G 1 11"
    since = checkpoint()
    set_disk_fault(each(:full, :error))
    send_sigterm()
    expect since.exit_codes() == [1]
    expect since.was_logged("error: the stop couldn't save")

    set_disk_fault(:ok)
    start_build(1, [])
    expect since.exit_codes() == [1, 2]

    start_build(0, [])
    expect send("bo", "BUNDLES") == bundles
    send_sigterm()
    expect since.exit_codes() == [1, 2, 0]

    start_build(1, [])
    expect send("cy", "BUNDLES") == bundles
  })
}

test "whatever fails during a stop, nothing confirmed is lost, and 0 lets the next release start" {
  with_server(model.port_count, () => {
    before = run_client("before", singly([:add(1, :uplink)]))
    since = checkpoint()
    (during, _) = simulate(() => {
      tasks.all(() => run_client_through_faults("ann", singly([:add(2, :uplink)])), send_sigterm)
    })

    // If a crash came first, the simulation has started the server again.
    exit_code = if program_is_running() { none } else { since.exit_codes().last() }
    power_loss()
    start_after(exit_code, model.port_count)
    expect_serial_order(Model {}, [before, during])
  })
}

// A fake disk fails only as often as it's told to, so this stands for every time.
const failure_count = 1_000

// Lets this many writes, syncs and other changes through, and then fails each with an I/O error.
fn break_disk_after(changes: Int) {
  // Each entry lets that many changes through, fails the next one, and is then removed.
  plan = [changes] + List.filled(failure_count, 0)
  main_host().edit_disk(disk => { disk.failing_changes = plan })
}

// Undoes break_disk_after, and returns whether any change had failed.
fn mend_disk() -> Bool {
  unused = main_host().edit_disk(disk => replace(edit disk.failing_changes, []))

  // The plan had one entry more than this, and only a failure removes one.
  unused.size <= failure_count
}

test "wherever the disk breaks in a stop, it exits with 1 or lets the next release start" {
  changes = each(0..=40)
  with_server(ports: 2, () => {
    _ = send("before", "ADD 1 uplink\nADD 2 uplink")
    since = checkpoint()
    break_disk_after(changes)
    send_sigterm()
    has_failed = mend_disk()
    expect changes < 40 or not has_failed  // So every point in the stop is tried.

    exit_code = if since.was_logged("error: the stop couldn't save") { 1 } else { 0 }
    expect since.exit_codes() == [exit_code] and (has_failed or exit_code == 0)
    if each(false, true) { power_loss() }
    start_after(exit_code, ports: 2)
    expect send("after", "BUNDLES") == "OK 1\nbundle uplink 1G 1 2"
  })
}

// ## SIGHUP

// Starts the server again, as a process that can be sent any signal.
fn restart_as_process(ports: Int) -> scenarios.HostProcess {
  send_sigterm()
  server = start_process(ports)
  expect becomes_true(1s, () => server.stdout() == "listening on 127.0.0.1:8090\n")
  server
}

test "SIGHUP leaves the server running, with its connections and their batches" {
  with_three_bundles(ports: 48, () => {
    server = restart_as_process(ports: 48)
    begin("ann", ["ADD 2 core"])
    for _ in 0..2 {
      server.signal(:hup)
      expect server.wait_for_exit(1m) is none
    }

    expect send("ann", "COMMIT") == "OK 2\nport 2 10G core\nbundle core 10G 2 40"
    expect send("bo", "BUNDLES") == "OK 3\nbundle core 10G 2 40\nbundle lab 1G 11\n{uplink_line}"
    server.signal(:int)
    expect server.wait_for_exit(1s) == 0
  })
}

test "no SIGHUP changes a reply or the exit code, from the start to the end of the stop" (
  lines: List<Line>,
  is_disk_full: Bool,
) {
  var plain = Model {}, session = Session {}
  with_server(model.port_count, () => {
    send_sigterm()
    set_disk_fault(:slow(10ms))
    server = start_process(model.port_count)
    tasks.cancel_when(
      () => {
        wait(1s)
        for line in [Line.begin] + lines + [Line.commit] {
          expect_session_replies("ann", edit plain, edit session, [line])
        }

        expect_model_replies("bo", edit plain, [])
        if is_disk_full { set_disk_fault(:full) }
        server.signal(:term)
        expect server.wait_for_exit(1m) == if is_disk_full { 1 } else { 0 }
      },
      () => {
        while tasks.sleep(7ms) is :woke { server.signal(:hup) }
      },
    )
  })
}
