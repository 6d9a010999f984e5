// These tests run the real main on a simulated network, disk and clock.
import io
import sim
import system
import tasks
import server/scenarios {
  becomes_true, checkpoint, close, kill, main_host, power_loss, program_is_running, read_file_bytes,
  run_command, send_sigterm, set_disk_fault, start, start_build, start_command, wait, write_bytes,
  write_file,
}
import ./model { Line, Model, Session, SingleRequest, Step }
import ./scenes/client { begin, codes, commit, free_lines, no_batch, port_numbers, send }
import ./scenes/compare {
  Exchange, as_batch, expect_model_replies, expect_serial_order, expect_serial_order_through_faults,
  expect_session_replies, fill_uplink, run_client, run_client_through_faults, singly,
}

with scenarios

// ## Beginning a scene

pub fn arguments(ports: Int) -> List<Text> {
  ["--listen", "127.0.0.1:8090", "--data", "data", "--ports", "{ports}"]
}

pub fn with_server(ports: Int, scene: fn()) {
  scenarios.run(main, settings: arguments(ports).map(word => word[..]), scene)
}

// The program is installed, but has never been started.
pub fn without_server(scene: fn()) { scenarios.run(main, autostart: false, scene) }

// Port 40 is in core, at 10G. Port 11 is in lab, and 3 to 10 fill uplink. Of the free ports, 2 is
// at 10G and 12 at 25G.
pub fn with_three_bundles(ports: Int, scene: fn()) {
  with_server(ports, () => {
    for number in 3..=10 { _ = send("setup", "ADD {number} uplink") }
    _ = send("setup", "ADD 11 lab\nSPEED 40 10G\nADD 40 core\nSPEED 2 10G\nSPEED 12 25G")
    scene()
  })
}

pub const core_line = "bundle core 10G 40"
pub const uplink_line = "bundle uplink 1G 3 4 5 6 7 8 9 10"

// ## Stopping and starting

pub type Stop = sigterm | kill | power_loss

pub fn stop(how: Stop) {
  match how {
    :sigterm => send_sigterm()
    :kill => kill()
    :power_loss => power_loss()
  }
}

// Starts the server, and returns the lines that it wrote to standard error.
pub fn logged_start(ports: Int) -> List<Text> {
  since = checkpoint()
  start(arguments(ports))
  since.log_lines()
}

// Makes a start that isn't expected to last, and waits for it to end.
pub fn run_to_exit(ports: Int) -> scenarios.CommandResult {
  run_command(arguments(ports).join(" "))
}

// Starts the server, which has to exit with 2. Returns what it wrote to standard error.
pub fn refused_start(ports: Int) -> Text {
  result = run_to_exit(ports)
  expect result.exit_code == 2
  result.stderr
}

// Starts the server as a process that can be sent any signal, and doesn't wait for it to listen.
pub fn start_process(ports: Int) -> scenarios.HostProcess {
  start_command(arguments(ports).join(" "))
}

// ## Starting

fn port_count_lines(since: scenarios.Checkpoint) -> List<Text> {
  since.log_lines().filter(line => line.contains("number of ports"))
}

test "a restart can add ports, but can't drop one that's in a bundle" {
  with_server(ports: 1, () => {
    _ = send("before", "ADD 1 uplink")
    start(arguments(ports: 3))
    expect send("grown", "ADD 3 uplink") == "OK 2\nport 3 1G uplink\nbundle uplink 1G 1 3"
    send_sigterm()

    shrunk = run_to_exit(ports: 2)
    expect shrunk.exit_code == 2
    expect shrunk.stderr.contains("--ports is 2, but port 3 is at 1G in uplink.")

    start(arguments(ports: 3))
    expect send("after", "BUNDLES\nFREE") == "OK 1\nbundle uplink 1G 1 3\nOK 1\nport 2 1G -"
  })
}

test "a restart with more ports keeps every port's speed and bundle" {
  with_server(ports: 3, () => {
    _ = send("before", "SPEED 1 10G\nSPEED 2 25G\nADD 2 uplink\nSPEED 3 100M")
    for ports in [4, 5] {
      // The first start finds the changes in the log or a snapshot. The second finds a growth too.
      stop(each(Stop.all))
      start(arguments(ports))
    }

    expect send("after", "BUNDLES") == "OK 1\nbundle uplink 25G 2"
    expect send("after", "FREE") == "OK 4\nport 1 10G -\nport 3 100M -\nport 4 1G -\nport 5 1G -"
  })
}

test "a new release takes over after a clean stop, but won't run commands left by a crash" {
  with_server(ports: 1, () => {
    _ = send("before", "SPEED 1 10G")
    kill()
    since = checkpoint()
    start_build(1, [])
    expect since.exit_codes() == [2]

    start_build(0, [])
    send_sigterm()
    start_build(1, [])
    expect send("after", "FREE") == "OK 1\nport 1 10G -"
  })
}

test "a second server can't share the first one's data or address" {
  (flags, code) = each(("127.0.0.1:9000 --data data", 3), ("127.0.0.1:8090 --data other", 1))
  with_server(ports: 1, () => {
    _ = send("ann", "SPEED 1 10G")
    expect run_command("--listen {flags} --ports 2").exit_code == code
    since = checkpoint()
    start([])
    expect port_count_lines(since) == []
    expect send("bo", "FREE") == "OK 1\nport 1 10G -"
  })
}

test "a start that can't listen adds no ports to the chassis" {
  with_server(ports: 2, () => {
    _ = send("before", "SPEED 1 10G")
    stop(each(Stop.all))
    start(["--listen", "127.0.0.1:8090", "--data", "other", "--ports", "1"])
    expect run_to_exit(ports: 20).exit_code == 1

    since = checkpoint()
    start(arguments(ports: 2))
    expect port_count_lines(since) == []
    expect send("after", "FREE") == "OK 2\nport 1 10G -\nport 2 1G -"
  })
}

test "a first start that can't listen leaves the number of ports open" {
  with_server(ports: 1, () => {
    expect run_command("--listen 127.0.0.1:8090 --data new --ports 20").exit_code == 1

    since = checkpoint()
    start(["--listen", "127.0.0.1:8090", "--data", "new", "--ports", "2"])
    expect port_count_lines(since) == []
    expect send("after", "FREE") == "OK 2\nport 1 1G -\nport 2 1G -"
  })
}

// ## Changing the number of ports

test "a mistaken --ports is shown at once, and can be put right" {
  with_server(ports: 48, () => {
    _ = send("before", "ADD 1 uplink\nSPEED 48 10G")
    expect logged_start(ports: 480) == ["changing the number of ports from 48 to 480"]
    expect logged_start(ports: 48) == ["changing the number of ports from 480 to 48"]

    expect send("after", "BUNDLES") == "OK 1\nbundle uplink 1G 1"
    free = send("after", "FREE")
    expect free.starts_with("OK 47\n") and free.ends_with("\nport 48 10G -")
    expect send("after", "SPEED 49 10G") == "ERR no_such_port the chassis has no port 49"
  })
}

test "a first start says nothing of the number of ports" {
  without_server(() => {
    expect not logged_start(ports: 48).any(line => line.contains("48"))
    expect send("ann", "FREE").starts_with("OK 48\n")
  })
}

test "a start names the lowest port that's in its way, and works once that's cleared" {
  bundles = "OK 2\nbundle edge 1G 40\nbundle uplink 1G 1"
  with_server(ports: 48, () => {
    _ = send("first", "ADD 1 uplink\nSPEED 48 10G\nADD 40 edge")
    send_sigterm()
    expect refused_start(ports: 24)
      == "error: --ports is 24, but port 40 is at 1G in edge. A port can only be dropped if it's free and at 1G\n"
    expect refused_start(ports: 47).contains("--ports is 47, but port 48 is at 10G.")
    expect logged_start(ports: 48) == []
    expect send("second", "FREE").starts_with("OK 46\n")

    _ = send("second", "SPEED 48 1G")
    start(arguments(ports: 40))
    expect send("third", "BUNDLES") == bundles
    expect send("third", "FREE") == "OK 38" + free_lines(port_numbers(2, 39), "1G")

    kill()
    expect refused_start(ports: 39).contains("--ports is 39, but port 40 is at 1G in edge.")
    start(arguments(ports: 40))
    expect send("fourth", "ADD 41 edge") == "ERR no_such_port the chassis has no port 41"

    start(arguments(ports: 96))
    expect send("fifth", "BUNDLES") == bundles
    expect send("fifth", "FREE")
      == "OK 94" + free_lines(port_numbers(2, 39) + port_numbers(41, 96), "1G")
    expect send("fifth", "SPEED 40 10G") == "ERR bundled port 40 is in edge"
  })
}

test "a start with a wrong flag or too few ports exits with 2, and leaves the chassis alone" {
  with_three_bundles(ports: 48, () => {
    _ = send("before", "ADD 2 core\nSPEED 21-22 10G\nADD 21 core\nSPEED 25 10G\nADD 25 core")
    _ = send("before", "BUNDLE-SPEED lab 25G\nADD 12 lab\nSPEED 26 40G")
    _ = send("before", "ADD 23 spare\nADD 24 spare\nADD 30 po2\nADD 31 po10")
    send_sigterm()
    for ports in [0, 4_097] { expect refused_start(ports).contains("--ports") }
    expect run_command("--listen 127.0.0.1:8090 --ports 48").exit_code == 2
    expect refused_start(ports: 25).contains("--ports is 25, but port 26 is at 40G.")

    start(arguments(ports: 48))
    expect send("after", "BUNDLES")
      == "OK 6\nbundle core 10G 2 21 25 40\nbundle lab 25G 11 12\nbundle po10 1G 31\n"
        + "bundle po2 1G 30\nbundle spare 1G 23 24\n{uplink_line}"
    expect send("after", "FREE").starts_with("OK 30\n")
  })
}

test "a port that has left its bundle can be dropped, unless it kept a higher speed" {
  with_server(ports: 3, () => {
    _ = send(
      "before",
      "ADD 2 core\nBUNDLE-SPEED core 40G\nREMOVE 2 core\nADD 3 core\nREMOVE 3 core",
    )
    stop(each(Stop.all))
    expect refused_start(ports: 1).contains("--ports is 1, but port 2 is at 40G.")
    start(arguments(ports: 2))
    expect send("after", "FREE") == "OK 2\nport 1 1G -\nport 2 40G -"
  })
}

test "a refused start needs no room on the disk, and doesn't hold up a new release" {
  with_server(ports: 2, () => {
    _ = send("before", "SPEED 2 100M")
    send_sigterm()
    if each(false, true) { set_disk_fault(:full, optional: true) }
    expect refused_start(ports: 1).contains("--ports is 1, but port 2 is at 100M.")

    set_disk_fault(:ok)
    start_build(1, [])
    expect send("after", "FREE") == "OK 2\nport 1 1G -\nport 2 100M -"
  })
}

// ## Batches

// There are 96 ports. Port 1 is in uplink, and ports 2 and 40 are in core, at 10G.
fn with_core_and_uplink(scene: fn()) {
  with_server(ports: 96, () => {
    _ = send("ann", "ADD 1 uplink\nSPEED 2 10G\nADD 2 core\nSPEED 40 10G\nADD 40 core")
    scene()
  })
}

const core_and_uplink = "OK 2\nbundle core 10G 2 40\nbundle uplink 1G 1"

test "a batch moves a port to a bundle of another speed, and shows nothing until COMMIT" {
  with_server(ports: 96, () => {
    _ = send("ann", "ADD 1 uplink\nADD 40 edge\nSPEED 2 10G\nADD 2 core")
    begin("ann", ["REMOVE 40 edge", "SPEED 40 10G", "ADD 40 core"])
    for client in ["ann", "bo"] {
      expect send(client, "BUNDLES")
        == "OK 3\nbundle core 10G 2\nbundle edge 1G 40\nbundle uplink 1G 1"
    }

    expect send("ann", "COMMIT") == "OK 3\nport 40 10G core\nbundle core 10G 2 40\nbundle edge -"
    expect send("bo", "BUNDLES") == core_and_uplink
  })
}

test "a refused batch changes nothing, and is over" {
  with_core_and_uplink(() => {
    expect commit("ann", ["REMOVE 40 core", "ADD 40 uplink"])
      == "ERR speed_mismatch step 2: the port is 10G and the bundle is 1G"
    expect send("ann", "BUNDLES") == core_and_uplink
    expect send("ann", "COMMIT") == no_batch
  })
}

test "a full bundle can swap a port only if the removal comes first" {
  with_core_and_uplink(() => {
    for number in 3..=9 { _ = send("ann", "ADD {number} uplink") }
    expect commit("ann", ["ADD 10 uplink", "REMOVE 1 uplink"])
      == "ERR bundle_full step 1: uplink already has 8 ports"
    expect commit("ann", ["REMOVE 1 uplink", "ADD 10 uplink"])
      == "OK 3\nport 1 1G -\nport 10 1G uplink\nbundle uplink 1G 3 4 5 6 7 8 9 10"
  })
}

test "a batch can end a bundle, set a range over its old port, and start it again" {
  with_three_bundles(ports: 48, () => {
    _ = send("ann", "ADD 1 lab\nSPEED 12-13 10G")
    steps = ["REMOVE 1 lab", "REMOVE 11 lab", "SPEED 11-13 25G", "ADD 11 lab", "ADD 12 lab"]
    expect commit("ann", steps)
      == "OK 5\nport 1 1G -\nport 11 25G lab\nport 12 25G lab\nport 13 25G -\nbundle lab 25G 11 12"
  })
}

test "a bundle that ends inside a batch is shown as ended, and later steps can't use it" {
  with_server(ports: 48, () => {
    _ = send("ann", "ADD 23 spare\nADD 24 spare")
    expect commit("ann", ["ADD 26 brief", "BUNDLE-SPEED brief 40G", "REMOVE 26 brief"])
      == "OK 2\nport 26 40G -\nbundle brief -"
    expect commit("ann", ["REMOVE 23 spare", "REMOVE 24 spare", "BUNDLE-SPEED spare 5G"])
      == "ERR no_such_bundle step 3: no port is in spare"
  })
}

test "ABORT throws a batch away, and changes are then made singly again" {
  with_server(ports: 2, () => {
    begin("ann", ["SPEED 1 10G"])
    expect send("ann", "ABORT") == "OK 0"
    expect send("ann", "SPEED 2 5G") == "OK 1\nport 2 5G -"
    expect commit("ann", []) == "OK 0"
    expect send("ann", "FREE") == "OK 2\nport 1 1G -\nport 2 5G -"
  })
}

test "a batch belongs to its connection, and reserves nothing" {
  with_server(ports: 1, () => {
    begin("ann", ["ADD 1 core"])
    expect send("bo", each("CHECK", "COMMIT", "ABORT")) == no_batch
    expect send("bo", "ADD 1 edge") == "OK 2\nport 1 1G edge\nbundle edge 1G 1"
    expect send("ann", "COMMIT") == "ERR bundled step 1: port 1 is in edge"
  })
}

type Ending = hang_up | unknown_command | too_long | silence | shutdown

test "a batch is thrown away however its connection ends" {
  with_server(ports: 1, () => {
    begin("ann", ["SPEED 1 10G"])
    match each(Ending.all) {
      :hang_up => _ = write_bytes("ann", "COMMIT", 1s)
      :unknown_command => expect write_bytes("ann", "HELLO\nCOMMIT\n", 1s).is_closed()
      :too_long => expect write_bytes("ann", "FREE".pad_end(1_025) + "\nCOMMIT\n", 1s).is_closed()
      :silence => expect write_bytes("ann", "", 11m).is_closed()
      :shutdown => {
        since = checkpoint()
        send_sigterm()
        expect since.exit_codes() == [0] and checkpoint().at - since.at < 1_000
        start([])
      }
    }

    close("ann")
    expect send("ann", "COMMIT") == no_batch
    expect send("ann", "FREE") == "OK 1\nport 1 1G -"
  })
}

test "a slip keeps the rest of a batch from running, even if it's in BEGIN" {
  with_server(ports: 3, () => {
    _ = send("ann", "ADD 3 uplink")
    expect codes("ann", [
      "BEGIN", "REMOVE 3 uplink", "SPEED 3 11G", "ADD 3 core", "COMMIT", "BEGIN now",
      "REMOVE 3 uplink", "ABORT",
    ])
      == "OK 0 / OK 1 / step 1 / ERR bad_speed / ERR spoiled / ERR spoiled / "
        + "ERR usage / ERR spoiled / OK 0"
    expect send("ann", "BUNDLES") == "OK 1\nbundle uplink 1G 3"
    expect send("ann", "COMMIT") == no_batch
  })
}

test "any mistake spoils a batch, which stays until COMMIT or ABORT" {
  (line, code) = each(
    ("BEGIN", "in_batch"),
    ("BEGIN now", "usage"),
    ("COMMIT now", "usage"),
    ("ABORT now", "usage"),
    ("CHECK now", "usage"),
    ("FREE 1", "usage"),
    ("ADD 1", "usage"),
    ("EXPECT bundle a 1G", "usage"),
    ("ADD 0 a", "bad_port"),
    ("SPEED 2-1 1G", "bad_port"),
    ("ADD 1 2", "bad_name"),
  )
  (ending, reply) = each(("COMMIT", "ERR spoiled"), ("ABORT", "OK 0"))
  with_server(ports: 1, () => {
    begin("ann", ["SPEED 1 10G"])
    expect codes("ann", [line, "SPEED 1 5G", "CHECK", line, "FREE", ending, "COMMIT", "FREE"])
      == "ERR {code} / ERR spoiled / ERR spoiled / ERR {code} / OK 1 / port 1 1G - / "
        + "{reply} / ERR no_batch / OK 1 / port 1 1G -"
  })
}

test "a blank line doesn't spoil a batch, nor a malformed one before it" {
  with_server(ports: 1, () => {
    expect codes("ann", ["COMMIT now", "begin", "", "speed 1 5g", " ", "commit"])
      == "ERR usage / OK 0 / OK 1 / step 1 / OK 1 / port 1 5G -"
  })
}

test "a batch can have 1,000 steps, and one more spoils it" {
  with_server(ports: 12, () => {
    expect commit("ann", List.filled(1_000, "SPEED 12 25G")) == "OK 1\nport 12 25G -"
    begin("ann", List.filled(1_000, "SPEED 12 40G"))
    expect codes("ann", ["SPEED 12 40G", "SPEED 12 40G", "COMMIT"])
      == "ERR batch_full / ERR spoiled / ERR spoiled"
    expect send("ann", "FREE").ends_with("\nport 12 25G -")
  })
}

test "EXPECT looks at what the earlier steps left, and adds no line" {
  with_server(ports: 96, () => {
    expect commit("ann", [
      "EXPECT bundle lab -",
      "ADD 11 lab",
      "EXPECT port 11 1G lab",
      "EXPECT port 12 1G -",
    ]) == "OK 2\nport 11 1G lab\nbundle lab 1G 11"
    expect commit("ann", ["SPEED 12 5G", "EXPECT port 12 1G -"])
      == "ERR not_as_expected step 2: found port 12 5G -"
    expect commit("ann", ["EXPECT port 97 1G -"])
      == "ERR no_such_port step 1: the chassis has no port 97"
    expect commit("ann", ["EXPECT bundle lab 1G 11 97"])
      == "ERR not_as_expected step 1: found bundle lab 1G 11"
    expect commit("ann", ["EXPECT bundle edge 1G 11"])
      == "ERR not_as_expected step 1: found bundle edge -"
    expect commit("ann", ["EXPECT port 12 1G -"]) == "OK 0"
  })
}

test "EXPECT counts as a step, and needs a batch that isn't spoiled" {
  line = "EXPECT port 1 1G -"
  with_server(ports: 1, () => {
    expect codes("ann", [line, "EXPECT port 1"]) == "ERR no_batch / ERR usage"
    begin("ann", List.filled(1_000, line))
    expect codes("ann", [line, line]) == "ERR batch_full / ERR spoiled"
  })
}

test "CHECK tries the batch on the chassis as it is now, and promises nothing" {
  with_core_and_uplink(() => {
    begin("ann", ["EXPECT bundle core 10G 40 2", "BUNDLE-SPEED core 25G"])
    expect send("ann", "CHECK") == "OK 3\nport 2 25G core\nport 40 25G core\nbundle core 25G 2 40"
    expect send("bo", "REMOVE 2 core") == "OK 2\nport 2 10G -\nbundle core 10G 40"
    expect send("ann", "COMMIT") == "ERR not_as_expected step 1: found bundle core 10G 40"
  })
}

test "a CHECK leaves the batch open, even if it's refused" {
  with_server(ports: 1, () => {
    begin("ann", ["REMOVE 1 core"])
    expect send("ann", "CHECK") == "ERR not_a_member step 1: port 1 isn't in core"
    _ = send("bo", "ADD 1 core")
    expect send("ann", "SPEED 1 5G") == "OK 1\nstep 2"
    for request in ["CHECK", "CHECK", "COMMIT"] {
      expect send("ann", request) == "OK 2\nport 1 5G -\nbundle core -"
    }
  })
}

test "a kill keeps the batches that were committed, and none that was dropped or only checked" {
  with_core_and_uplink(() => {
    for number in 3..=9 { _ = send("ann", "ADD {number} uplink") }
    _ = commit("ann", ["REMOVE 2 core", "REMOVE 1 uplink", "ADD 10 uplink", "ADD 11 lab"])
    _ = commit("ann", ["SPEED 12 25G"])
    _ = commit("ann", ["SPEED 12 5G", "EXPECT port 12 1G -"])
    begin("bo", ["REMOVE 11 lab"])
    close("bo")
    begin("ann", ["REMOVE 40 core"])
    expect send("ann", "CHECK") == "OK 2\nport 40 10G -\nbundle core -"

    stop(each(Stop.all))
    start([])
    expect send("after", "BUNDLES")
      == "OK 3\nbundle core 10G 40\nbundle lab 1G 11\nbundle uplink 1G 3 4 5 6 7 8 9 10"
    free = send("after", "FREE")
    expect free.starts_with("OK 86\n") and free.contains("\nport 12 25G -\n")
  })
}

// ## Connections

test "a shutdown doesn't wait for an idle client" {
  with_server(ports: 1, () => {
    expect send("ann", "FREE") == "OK 1\nport 1 1G -"
    since = checkpoint()
    send_sigterm()
    expect since.exit_codes() == [0]
    expect checkpoint().at - since.at < 1_000
  })
}

// ## Against the model

// Some requests, and then a restart.
data Round { requests: List<SingleRequest>, how: Stop, ports: model.Number }

test "each start gets the ports that it asks for, unless one in use would be dropped" (
  rounds: [Round; 3],
) {
  var plain = Model {}
  with_server(model.port_count, () => {
    for at, round in rounds {
      expect_model_replies("round-{at}", edit plain, round.requests)
      stop(round.how)

      saved = plain.last_port
      since = checkpoint()
      start(arguments(round.ports))
      if plain.start_with(round.ports) is some(obstacle) {
        expect since.exit_codes() == [2]
        expect since.was_logged("--ports is {round.ports}, but {obstacle}.")
        start(arguments(saved))
      } else {
        expect since.exit_codes() == []
      }

      change = "changing the number of ports from {saved} to {plain.last_port}"
      expect port_count_lines(since) == if plain.last_port == saved { [] } else { [change] }
    }

    expect_model_replies("after", edit plain, [])
  })
}

test "two clients who take turns get the model's replies, in batches and out of them" (
  turns: List<(Bool, Line)>,
) {
  with_server(model.port_count, () => {
    var plain = fill_uplink(7), sessions = [Session {}, Session {}]
    opening: List<(Bool, Line)> = [(false, :begin)]
    closing: List<(Bool, Line)> = [(false, :commit), (true, :commit)]
    for (is_second, line) in opening + turns + closing {
      client = if is_second { 1 } else { 0 }
      expect_session_replies("client-{client}", edit plain, edit sessions[client], [line])
    }

    expect_model_replies("after", edit plain, [])
  })
}

// Few long batches would be accepted by chance, so the steps that would be refused are left out.
test "a long batch does what its changes would singly, or nothing if one more step is refused" (
  filled: model.Number,
  candidates: [SingleRequest; 24],
  last: Line,
  how: Stop,
) {
  with_server(model.port_count, () => {
    var plain = fill_uplink(filled), session = Session {}, steps = List<Step>()
    for step in candidates.map(candidate => Line.single(candidate)) {
      if step.is_step() and plain.outcome_of(steps + [step]).1.starts_with("OK") {
        steps.push(step)
      }
    }

    after = plain.outcome_of(steps).0
    steps.append(model.Name.all.map(name => after.true_expectation(name)))
    var script: List<Line> = [:begin]
    script.extend(steps)
    script.append([Line.check, last, Line.check, Line.commit])
    expect_session_replies("ann", edit plain, edit session, script)
    expect_model_replies("bo", edit plain, [])

    stop(how)
    start([])
    expect_model_replies("after", edit plain, [])
  })
}

// Picks a single request, or a batch that would be seen in a bad state if it were split.
fn contested_exchange() -> Exchange {
  number: model.Number = 7 + Sim.below(2)
  ending = sim.one_of([Line.commit, Line.commit, Line.check])
  to_core: List<SingleRequest> = [
    :remove(number, :uplink),
    :speed(number, :fast),
    :add(number, :core),
  ]
  to_uplink: List<SingleRequest> = [
    :remove(number, :core),
    :speed(number, :slow),
    :add(number, :uplink),
  ]
  swap: List<SingleRequest> = [:remove(7, :uplink), :add(8, :uplink)]
  if Sim.below(3) == 0 { return [:single(model.contested_request())] }

  var exchange = as_batch(sim.one_of([to_core, to_uplink, swap]), ending)
  if Sim.below(3) == 0 { exchange.insert(1, :expect_port(9, :slow, none)) }
  exchange
}

test "batches that are committed at once take their turns, and nobody sees one half done" {
  with_server(model.port_count, () => {
    first = fill_uplink(7)
    histories = simulate(only: [], () => {
      tasks.map_index(
        4,
        i => run_client("client-{i}", List.filled_by(3, _ => contested_exchange())),
      )
    })

    expect_serial_order(first, histories)
  })
}

test "of three clients who expect the same thing and then change it, one succeeds" {
  with_server(ports: 3, () => {
    for number in 1..=3 {
      begin("client-{number}", ["EXPECT bundle lab -", "ADD {number} lab"])
    }

    replies = simulate(only: [], () => {
      tasks.map([1, 2, 3], number => send("client-{number}", "COMMIT"))
    })

    winner = 1 + (replies.find_where(reply => reply.starts_with("OK")) else panic("nobody won"))
    lost = "ERR not_as_expected step 1: found bundle lab 1G {winner}"
    expect replies.count(reply => reply == lost) == 2
    expect send("ann", "BUNDLES") == "OK 1\nbundle lab 1G {winner}"
  })
}

// ## Faults

test "a shutdown waits for a change that has begun" {
  with_server(ports: 1, () => {
    set_disk_fault(:slow(1s))
    (reply, _) = tasks.all(
      () => send("ann", "SPEED 1 10G"),
      () => {
        wait(100ms)
        send_sigterm()
      },
    )
    expect reply == "OK 1\nport 1 10G -"
  })
}

test "a batch that the disk has no room for is over and changes nothing, but can be checked" {
  with_server(ports: 2, () => {
    begin("ann", ["SPEED 1 10G", "SPEED 2 10G"])
    set_disk_fault(:full)
    expect send("ann", "CHECK") == "OK 2\nport 1 10G -\nport 2 10G -"
    expect send("ann", "COMMIT") == "ERR unavailable nothing was changed, so try again later"
    expect send("ann", "COMMIT") == no_batch
    expect send("ann", "FREE") == "OK 2\nport 1 1G -\nport 2 1G -"
  })
}

test "a batch that fails to sync is reported as in doubt, and later lines aren't run" {
  with_server(ports: 2, () => {
    begin("ann", ["SPEED 1 10G", "SPEED 2 10G"])
    set_disk_fault(:error)
    reply = write_bytes("ann", "COMMIT\nADD 2 uplink\n", 1m)
    expect reply.bytes() == "ERR unconfirmed the change may or may not have been made\n"
    expect reply.is_closed()

    set_disk_fault(:ok)
    start([])
    expect send("bo", "FREE") is "OK 2\nport 1 1G -\nport 2 1G -"
      | "OK 2\nport 1 10G -\nport 2 10G -"
  })
}

test "whatever fails, a batch is made whole or not at all, and a confirmed one is kept" {
  scripts: List<List<Exchange>> = [
    [
      as_batch([:remove(1, :uplink), :speed(1, :fast), :add(1, :core)], :commit),
      as_batch([:remove(2, :uplink), :speed(3, :fast)], :commit),
    ],
    [
      as_batch([:add(8, :uplink), :speed(9, :fast)], :commit),
      as_batch([:bundle_speed(:uplink, :fast)], :check),
    ],
  ]
  later = as_batch([:speed(10, :fast)], :commit)
  with_server(model.port_count, () => {
    expect_serial_order_through_faults(fill_uplink(7), scripts, later)
  })
}

test "whatever fails as a restart adds ports, the old ones are kept and the new ones come" {
  with_server(ports: 2, () => {
    _ = send("before", "SPEED 1 10G\nSPEED 2 25G\nADD 2 uplink")
    simulate(() => start(arguments(ports: 4)))

    expect send("grown", "SPEED 4 5G") == "OK 1\nport 4 5G -"
    power_loss()
    start([])
    expect send("after", "BUNDLES") == "OK 1\nbundle uplink 25G 2"
    expect send("after", "FREE") == "OK 3\nport 1 10G -\nport 3 1G -\nport 4 5G -"
  })
}

test "whatever fails during a start, it leaves the old number of ports or the new one" {
  ports = each(3, 9)
  with_server(ports: 6, () => {
    _ = send("before", "SPEED 1 10G\nSPEED 2 25G\nADD 2 uplink\nADD 5 core\nREMOVE 5 core")
    stop(each(Stop.sigterm, Stop.kill))
    since = checkpoint()
    simulate(() => start(arguments(ports)))

    // A start that's cut short is made again, and reports any number that it finds but the new one.
    expect Set.of(port_count_lines(since)).keys()
      == ["changing the number of ports from 6 to {ports}"]

    // Once the server has answered, the new number is there to stay.
    expect send("started", "SPEED 3 5G") == "OK 1\nport 3 5G -"
    power_loss()
    expect not logged_start(ports).any(line => line.contains("number of ports"))
    expect send("after", "BUNDLES") == "OK 1\nbundle uplink 25G 2"
    expect send("after", "FREE").starts_with("OK {ports - 1}\nport 1 10G -\nport 3 5G -")
  })
}

test "whatever fails during a start with too few ports, none is dropped" {
  with_server(ports: 4, () => {
    _ = send("before", "SPEED 1 10G\nADD 3 uplink")
    stop(each(Stop.sigterm, Stop.kill))
    simulate(() => { _ = run_to_exit(ports: 2) })

    expect not logged_start(ports: 4).any(line => line.contains("number of ports"))
    expect send("after", "BUNDLES") == "OK 1\nbundle uplink 1G 3"
    expect send("after", "FREE") == "OK 3\nport 1 10G -\nport 2 1G -\nport 4 1G -"
  })
}

// ## Stops and exit codes

test "a stop that can't save says so and exits with 1, and the next one makes up for it" {
  bundles = "OK 3\n{core_line}\nbundle lab 1G 1 11\n{uplink_line}"
  with_three_bundles(ports: 48, () => {
    start([])  // This leaves a snapshot, so the log has only what follows.
    expect send("ann", "ADD 1 lab") == "OK 2\nport 1 1G lab\nbundle lab 1G 1 11"
    since = checkpoint()
    set_disk_fault(each(:full, :error))
    send_sigterm()
    expect since.exit_codes() == [1]
    expect since.was_logged("error: the stop couldn't save")

    set_disk_fault(:ok)
    start_build(1, [])
    expect since.exit_codes() == [1, 2]

    start_build(0, [])
    expect send("bo", "BUNDLES") == bundles
    send_sigterm()
    expect since.exit_codes() == [1, 2, 0]

    start_build(1, [])
    expect send("cy", "BUNDLES") == bundles
  })
}

// Does as an upgrade script would: starts the next release after exit code 0, or else this one.
fn start_after(exit_code: Int?, ports: Int) {
  since = checkpoint()
  start_build(if exit_code == 0 { 1 } else { 0 }, arguments(ports))
  expect since.exit_codes() == []
}

test "whatever fails during a stop, nothing confirmed is lost, and 0 lets the next release start" {
  with_server(model.port_count, () => {
    before = run_client("before", singly([:add(1, :uplink)]))
    since = checkpoint()
    (during, _) = simulate(() => {
      tasks.all(() => run_client_through_faults("ann", singly([:add(2, :uplink)])), send_sigterm)
    })

    // If a crash came first, the simulation has started the server again.
    exit_code = if program_is_running() { none } else { since.exit_codes().last() }
    power_loss()
    start_after(exit_code, model.port_count)
    expect_serial_order(Model {}, [before, during])
  })
}

// A fake disk fails only as often as it's told to, so this stands for every time.
const failure_count = 1_000

// Lets this many writes, syncs and other changes through, and then fails each with an I/O error.
fn break_disk_after(changes: Int) {
  // Each entry lets that many changes through, fails the next one, and is then removed.
  plan = [changes] + List.filled(failure_count, 0)
  main_host().edit_disk(disk => { disk.failing_changes = plan })
}

// Undoes break_disk_after, and returns whether any change had failed.
fn mend_disk() -> Bool {
  unused = main_host().edit_disk(disk => replace(edit disk.failing_changes, []))

  // The plan had one entry more than this, and only a failure removes one.
  unused.size <= failure_count
}

test "wherever the disk breaks in a stop, it exits with 1 or lets the next release start" {
  changes = each(0..=40)
  with_server(ports: 2, () => {
    _ = send("before", "ADD 1 uplink\nADD 2 uplink")
    since = checkpoint()
    break_disk_after(changes)
    send_sigterm()
    has_failed = mend_disk()
    expect changes < 40 or not has_failed  // So every point in the stop is tried.

    exit_code = if since.was_logged("error: the stop couldn't save") { 1 } else { 0 }
    expect since.exit_codes() == [exit_code] and (has_failed or exit_code == 0)
    if each(false, true) { power_loss() }
    start_after(exit_code, ports: 2)
    expect send("after", "BUNDLES") == "OK 1\nbundle uplink 1G 1 2"
  })
}

test "a stop at any point in a start saves, and lets the next release start" {
  (how, ports) = each((Stop.kill, 1), (Stop.kill, 2), (Stop.sigterm, 2))
  with_server(ports: 1, () => {
    _ = send("before", "ADD 1 uplink")
    stop(how)
    set_disk_fault(:slow(100ms))
    server = start_process(ports)
    wait(50ms + 100ms * each(0..12))
    server.signal(each(:term, :int))
    expect server.wait_for_exit(1m) == 0

    start_after(0, ports)
    expect send("after", "BUNDLES") == "OK 1\nbundle uplink 1G 1"
  })
}

// Runs `f` while every write gets this error, though syncs and all else go on working.
fn with_failing_writes(problem: system.FsError, f: fn()) {
  for _ in 0..failure_count { Disk.write_at.answer_next(:failed(problem)) }
  f()

  // This uses up the errors that are left.
  scratch = io.open_to_write("scratch")
  loop {
    scratch.write_at(0, "x") catch _ { continue }
    return
  }
}

test "a start that can't save its new ports exits with 1, and a second server with 3" {
  with_three_bundles(ports: 48, () => {
    start([])  // This leaves a snapshot, so the log has only what follows.
    _ = send("before", "ADD 1 lab\nADD 2 core")
    send_sigterm()
    with_failing_writes(each(:other, :full), () => { expect run_to_exit(ports: 96).exit_code == 1 })

    start(arguments(ports: 48))
    expect send("after", "FREE").starts_with("OK 36\n")
    expect run_command("--listen 127.0.0.1:9000 --data data --ports 48").exit_code == 3
  })
}

test "however and whenever writes begin to fail, a start that gives up exits with 1" {
  problem: system.FsError = each(:other, :full, :read_only, :too_large)
  (how, ports) = each((Stop.sigterm, 1), (Stop.sigterm, 3), (Stop.kill, 2), (Stop.kill, 3))
  with_server(ports: 2, () => {
    _ = send("before", "ADD 1 uplink")
    stop(how)
    set_disk_fault(:slow(100ms))
    server = start_process(ports)
    wait(50ms + 100ms * each(0..12))
    with_failing_writes(problem, () => {
      exit_code = server.wait_for_exit(10s)
      expect exit_code == if server.stdout().is_empty() { 1 } else { none }
      server.signal(:kill)
    })

    start(arguments(ports: 2))
    expect send("after", "BUNDLES") == "OK 1\nbundle uplink 1G 1"
  })
}

// ## Hanging up

// Starts the server again, as a process that can be sent any signal.
fn restart_as_process(ports: Int) -> scenarios.HostProcess {
  send_sigterm()
  server = start_process(ports)
  expect becomes_true(1s, () => server.stdout() == "listening on 127.0.0.1:8090\n")
  server
}

test "SIGHUP leaves the server running, with its connections and their batches" {
  with_three_bundles(ports: 48, () => {
    server = restart_as_process(ports: 48)
    begin("ann", ["ADD 2 core"])
    for _ in 0..2 {
      server.signal(:hup)
      expect server.wait_for_exit(1m) is none
    }

    expect send("ann", "COMMIT") == "OK 2\nport 2 10G core\nbundle core 10G 2 40"
    expect send("bo", "BUNDLES") == "OK 3\nbundle core 10G 2 40\nbundle lab 1G 11\n{uplink_line}"
    server.signal(:int)
    expect server.wait_for_exit(1s) == 0
  })
}

test "no SIGHUP changes a reply or the exit code, from the start to the end of the stop" (
  lines: List<Line>,
  is_disk_full: Bool,
) {
  var plain = Model {}, session = Session {}
  with_server(model.port_count, () => {
    send_sigterm()
    set_disk_fault(:slow(10ms))
    server = start_process(model.port_count)
    tasks.cancel_when(
      () => {
        wait(1s)
        for line in [Line.begin] + lines + [Line.commit] {
          expect_session_replies("ann", edit plain, edit session, [line])
        }

        expect_model_replies("bo", edit plain, [])
        if is_disk_full { set_disk_fault(:full) }
        server.signal(:term)
        expect server.wait_for_exit(1m) == if is_disk_full { 1 } else { 0 }
      },
      () => {
        while tasks.sleep(7ms) is :woke { server.signal(:hup) }
      },
    )
  })
}

// ## What a crash leaves

// Confirms two changes, and kills the server. Each is a record that ends with the bundle's name.
fn with_crashed_log(scene: fn(Text, List<u8>)) {
  with_three_bundles(ports: 48, () => {
    start([])  // This leaves a snapshot, so the log has only what follows.
    _ = send("before", "ADD 23 spare")
    _ = send("before", "ADD 24 spare")
    kill()
    for file in ["data/state_machine.0", "data/state_machine.1"] {
      if read_file_bytes(file) is some(log) and log.contains("spare\n") { return scene(file, log) }
    }

    panic("neither file has the log")
  })
}

// Returns where the record with this index ends, of those two.
fn record_end(log: [u8], index: Int) -> Int {
  var end = 0
  for _ in 0..=index {
    end += (log[end..].find_bytes("spare\n") else panic("a record is missing")) + "spare\n".size
  }

  end
}

// Some 10 ms after a sync, the server adds a mark that vouches for the records before it. A scene's
// kill comes later than that, so this gives the log that a kill at once would have left.
fn without_last_mark(log: [u8]) -> List<u8> { copy log[..record_end(log, 1)] }

fn with_bit_flipped(take log: List<u8>, record: Int) -> List<u8> {
  at = record_end(log, record) - 2
  log[at] ^= 1
  log
}

fn bundles_with_spare(ports: Str) -> Text {
  "OK 4\n{core_line}\nbundle lab 1G 11\nbundle spare 1G {ports}\n{uplink_line}"
}

test "a damaged last record is dropped with a warning" {
  with_crashed_log((file, log) => {
    write_file(file, with_bit_flipped(without_last_mark(log), record: 1))
    expect logged_start(ports: 48).any(line => line.contains("so they're being removed"))
    expect send("after", "BUNDLES") == bundles_with_spare("23")
    expect read_file_bytes("data/state_machine.torn") is not none
  })
}

test "damage to an earlier record stops a start with 4" {
  with_crashed_log((file, log) => {
    write_file(file, with_bit_flipped(without_last_mark(log), record: 0))
    expect run_to_exit(ports: 48).exit_code == 4
  })
}

test "damage to the last change stops a start too, if the crash came well after it" {
  with_crashed_log((file, log) => {
    write_file(file, with_bit_flipped(log, record: 1))
    expect run_to_exit(ports: 48).exit_code == 4
  })
}

test "a log that's cut short between records loses the later ones without a warning" {
  with_crashed_log((file, log) => {
    write_file(file, log[..record_end(log, 0)])
    expect logged_start(ports: 48) == []
    expect send("after", "BUNDLES") == bundles_with_spare("23")
  })
}

test "DATA_NEW_RULES=1 lets a new release run what a crash left, and isn't needed after a stop" {
  with_crashed_log((_, _) => {
    if each(false, true) { start_build(1, ["DATA_NEW_RULES=1"]) } else { start([]) }
    expect send("first", "BUNDLES") == bundles_with_spare("23 24")
    send_sigterm()
    start_build(2, ["DATA_NEW_RULES=0"])
    expect send("second", "BUNDLES") == bundles_with_spare("23 24")
  })
}
