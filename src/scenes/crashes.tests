// What a start makes of the log that a crash left.
import server/scenarios {
  checkpoint, kill, read_file_bytes, send_sigterm, start, start_build, write_file,
}
import ../main {
  core_line, logged_start, run_to_exit, uplink_line, with_server, with_three_bundles,
}
import ./client { send }

with scenarios

// Confirms two changes, and kills the server. Each is a record that ends with the bundle's name.
fn with_crashed_log(scene: fn(Text, List<u8>)) {
  with_three_bundles(ports: 48, () => {
    start([])  // This leaves a snapshot, so the log has only what follows.
    _ = send("before", "ADD 23 spare")
    _ = send("before", "ADD 24 spare")
    kill()
    for file in ["data/state_machine.0", "data/state_machine.1"] {
      if read_file_bytes(file) is some(log) and log.contains("spare\n") { return scene(file, log) }
    }

    panic("neither file has the log")
  })
}

fn bundles_with_spare(ports: Str) -> Text {
  "OK 4\n{core_line}\nbundle lab 1G 11\nbundle spare 1G {ports}\n{uplink_line}"
}

// ## A new release

test "a new release takes over after a clean stop, but won't run commands left by a crash" {
  with_server(ports: 1, () => {
    _ = send("before", "SPEED 1 10G")
    kill()
    since = checkpoint()
    start_build(1, [])
    expect since.exit_codes() == [2]

    start_build(0, [])
    send_sigterm()
    start_build(1, [])
    expect send("after", "FREE") == "OK 1\nport 1 10G -"
  })
}

test "DATA_NEW_RULES=1 lets a new release run what a crash left, and isn't needed after a stop" {
  with_crashed_log((_, _) => {
    if each(false, true) { start_build(1, ["DATA_NEW_RULES=1"]) } else { start([]) }
    expect send("first", "BUNDLES") == bundles_with_spare("23 24")
    send_sigterm()
    start_build(2, ["DATA_NEW_RULES=0"])
    expect send("second", "BUNDLES") == bundles_with_spare("23 24")
  })
}

// ## Damage

// Returns where the record with this index ends, of those two.
fn record_end(log: [u8], index: Int) -> Int {
  var end = 0
  for _ in 0..=index {
    end += (log[end..].find_bytes("spare\n") else panic("a record is missing")) + "spare\n".size
  }

  end
}

// Some 10 ms after a sync, the server adds a mark that vouches for the records before it. A scene's
// kill comes later than that, so this gives the log that a kill at once would have left.
fn without_last_mark(log: [u8]) -> List<u8> { copy log[..record_end(log, 1)] }

fn with_bit_flipped(take log: List<u8>, record: Int) -> List<u8> {
  at = record_end(log, record) - 2
  log[at] ^= 1
  log
}

test "a damaged last record is dropped with a warning" {
  with_crashed_log((file, log) => {
    write_file(file, with_bit_flipped(without_last_mark(log), record: 1))
    expect logged_start(ports: 48).any(line => line.contains("so they're being removed"))
    expect send("after", "BUNDLES") == bundles_with_spare("23")
    expect read_file_bytes("data/state_machine.torn") is not none
  })
}

test "damage to an earlier record stops a start with 4" {
  with_crashed_log((file, log) => {
    write_file(file, with_bit_flipped(without_last_mark(log), record: 0))
    expect run_to_exit(ports: 48).exit_code == 4
  })
}

test "damage to the last change stops a start too, if the crash came well after it" {
  with_crashed_log((file, log) => {
    write_file(file, with_bit_flipped(log, record: 1))
    expect run_to_exit(ports: 48).exit_code == 4
  })
}

test "a log that's cut short between records loses the later ones without a warning" {
  with_crashed_log((file, log) => {
    write_file(file, log[..record_end(log, 0)])
    expect logged_start(ports: 48) == []
    expect send("after", "BUNDLES") == bundles_with_spare("23")
  })
}
