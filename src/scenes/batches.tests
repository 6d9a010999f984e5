// Batches, from BEGIN to COMMIT or ABORT.
import sim
import tasks
import server/scenarios { checkpoint, close, send_sigterm, set_disk_fault, start, write_bytes }
import ../main { Stop, stop, with_server, with_three_bundles }
import ../model { Line, Session, SingleRequest, Step }
import ./client { begin, codes, commit, no_batch, send }
import ./compare {
  Exchange, as_batch, expect_model_replies, expect_serial_order, expect_serial_order_through_faults,
  expect_session_replies, fill_uplink, run_client,
}

with scenarios

// There are 96 ports. Port 1 is in uplink, and ports 2 and 40 are in core, at 10G.
fn with_core_and_uplink(scene: fn()) {
  with_server(ports: 96, () => {
    _ = send("ann", "ADD 1 uplink\nSPEED 2 10G\nADD 2 core\nSPEED 40 10G\nADD 40 core")
    scene()
  })
}

const core_and_uplink = "OK 2\nbundle core 10G 2 40\nbundle uplink 1G 1"

// ## COMMIT and ABORT

test "a batch moves a port to a bundle of another speed, and shows nothing until COMMIT" {
  with_server(ports: 96, () => {
    _ = send("ann", "ADD 1 uplink\nADD 40 edge\nSPEED 2 10G\nADD 2 core")
    begin("ann", ["REMOVE 40 edge", "SPEED 40 10G", "ADD 40 core"])
    for client in ["ann", "bo"] {
      expect send(client, "BUNDLES")
        == "OK 3\nbundle core 10G 2\nbundle edge 1G 40\nbundle uplink 1G 1"
    }

    expect send("ann", "COMMIT") == "OK 3\nport 40 10G core\nbundle core 10G 2 40\nbundle edge -"
    expect send("bo", "BUNDLES") == core_and_uplink
  })
}

test "a refused batch changes nothing, and is over" {
  with_core_and_uplink(() => {
    expect commit("ann", ["REMOVE 40 core", "ADD 40 uplink"])
      == "ERR speed_mismatch step 2: the port is 10G and the bundle is 1G"
    expect send("ann", "BUNDLES") == core_and_uplink
    expect send("ann", "COMMIT") == no_batch
  })
}

test "a full bundle can swap a port only if the removal comes first" {
  with_core_and_uplink(() => {
    for number in 3..=9 { _ = send("ann", "ADD {number} uplink") }
    expect commit("ann", ["ADD 10 uplink", "REMOVE 1 uplink"])
      == "ERR bundle_full step 1: uplink already has 8 ports"
    expect commit("ann", ["REMOVE 1 uplink", "ADD 10 uplink"])
      == "OK 3\nport 1 1G -\nport 10 1G uplink\nbundle uplink 1G 3 4 5 6 7 8 9 10"
  })
}

test "a batch can end a bundle, set a range over its old port, and start it again" {
  with_three_bundles(ports: 48, () => {
    _ = send("ann", "ADD 1 lab\nSPEED 12-13 10G")
    steps = ["REMOVE 1 lab", "REMOVE 11 lab", "SPEED 11-13 25G", "ADD 11 lab", "ADD 12 lab"]
    expect commit("ann", steps)
      == "OK 5\nport 1 1G -\nport 11 25G lab\nport 12 25G lab\nport 13 25G -\nbundle lab 25G 11 12"
  })
}

test "a bundle that ends inside a batch is shown as ended, and later steps can't use it" {
  with_server(ports: 48, () => {
    _ = send("ann", "ADD 23 spare\nADD 24 spare")
    expect commit("ann", ["ADD 26 brief", "BUNDLE-SPEED brief 40G", "REMOVE 26 brief"])
      == "OK 2\nport 26 40G -\nbundle brief -"
    expect commit("ann", ["REMOVE 23 spare", "REMOVE 24 spare", "BUNDLE-SPEED spare 5G"])
      == "ERR no_such_bundle step 3: no port is in spare"
  })
}

test "ABORT throws a batch away, and changes are then made singly again" {
  with_server(ports: 2, () => {
    begin("ann", ["SPEED 1 10G"])
    expect send("ann", "ABORT") == "OK 0"
    expect send("ann", "SPEED 2 5G") == "OK 1\nport 2 5G -"
    expect commit("ann", []) == "OK 0"
    expect send("ann", "FREE") == "OK 2\nport 1 1G -\nport 2 5G -"
  })
}

// ## A batch and its connection

test "a batch belongs to its connection, and reserves nothing" {
  with_server(ports: 1, () => {
    begin("ann", ["ADD 1 core"])
    expect send("bo", each("CHECK", "COMMIT", "ABORT")) == no_batch
    expect send("bo", "ADD 1 edge") == "OK 2\nport 1 1G edge\nbundle edge 1G 1"
    expect send("ann", "COMMIT") == "ERR bundled step 1: port 1 is in edge"
  })
}

type Ending = hang_up | unknown_command | too_long | silence | shutdown

test "a batch is thrown away however its connection ends" {
  with_server(ports: 1, () => {
    begin("ann", ["SPEED 1 10G"])
    match each(Ending.all) {
      :hang_up => _ = write_bytes("ann", "COMMIT", 1s)
      :unknown_command => expect write_bytes("ann", "HELLO\nCOMMIT\n", 1s).is_closed()
      :too_long => expect write_bytes("ann", "FREE".pad_end(1_025) + "\nCOMMIT\n", 1s).is_closed()
      :silence => expect write_bytes("ann", "", 11m).is_closed()
      :shutdown => {
        since = checkpoint()
        send_sigterm()
        expect since.exit_codes() == [0] and checkpoint().at - since.at < 1_000
        start([])
      }
    }

    close("ann")
    expect send("ann", "COMMIT") == no_batch
    expect send("ann", "FREE") == "OK 1\nport 1 1G -"
  })
}

// ## What spoils a batch

test "a slip keeps the rest of a batch from running, even if it's in BEGIN" {
  with_server(ports: 3, () => {
    _ = send("ann", "ADD 3 uplink")
    expect codes("ann", [
      "BEGIN", "REMOVE 3 uplink", "SPEED 3 11G", "ADD 3 core", "COMMIT", "BEGIN now",
      "REMOVE 3 uplink", "ABORT",
    ])
      == "OK 0 / OK 1 / step 1 / ERR bad_speed / ERR spoiled / ERR spoiled / "
        + "ERR usage / ERR spoiled / OK 0"
    expect send("ann", "BUNDLES") == "OK 1\nbundle uplink 1G 3"
    expect send("ann", "COMMIT") == no_batch
  })
}

test "any mistake spoils a batch, which stays until COMMIT or ABORT" {
  (line, code) = each(
    ("BEGIN", "in_batch"),
    ("BEGIN now", "usage"),
    ("COMMIT now", "usage"),
    ("ABORT now", "usage"),
    ("CHECK now", "usage"),
    ("FREE 1", "usage"),
    ("ADD 1", "usage"),
    ("EXPECT bundle a 1G", "usage"),
    ("ADD 0 a", "bad_port"),
    ("SPEED 2-1 1G", "bad_port"),
    ("ADD 1 2", "bad_name"),
  )
  (ending, reply) = each(("COMMIT", "ERR spoiled"), ("ABORT", "OK 0"))
  with_server(ports: 1, () => {
    begin("ann", ["SPEED 1 10G"])
    expect codes("ann", [line, "SPEED 1 5G", "CHECK", line, "FREE", ending, "COMMIT", "FREE"])
      == "ERR {code} / ERR spoiled / ERR spoiled / ERR {code} / OK 1 / port 1 1G - / "
        + "{reply} / ERR no_batch / OK 1 / port 1 1G -"
  })
}

test "a blank line doesn't spoil a batch, nor a malformed one before it" {
  with_server(ports: 1, () => {
    expect codes("ann", ["COMMIT now", "begin", "", "speed 1 5g", " ", "commit"])
      == "ERR usage / OK 0 / OK 1 / step 1 / OK 1 / port 1 5G -"
  })
}

test "a batch can have 1,000 steps, and one more spoils it" {
  with_server(ports: 12, () => {
    expect commit("ann", List.filled(1_000, "SPEED 12 25G")) == "OK 1\nport 12 25G -"
    begin("ann", List.filled(1_000, "SPEED 12 40G"))
    expect codes("ann", ["SPEED 12 40G", "SPEED 12 40G", "COMMIT"])
      == "ERR batch_full / ERR spoiled / ERR spoiled"
    expect send("ann", "FREE").ends_with("\nport 12 25G -")
  })
}

// ## EXPECT and CHECK

test "EXPECT looks at what the earlier steps left, and adds no line" {
  with_server(ports: 96, () => {
    expect commit("ann", [
      "EXPECT bundle lab -",
      "ADD 11 lab",
      "EXPECT port 11 1G lab",
      "EXPECT port 12 1G -",
    ]) == "OK 2\nport 11 1G lab\nbundle lab 1G 11"
    expect commit("ann", ["SPEED 12 5G", "EXPECT port 12 1G -"])
      == "ERR not_as_expected step 2: found port 12 5G -"
    expect commit("ann", ["EXPECT port 97 1G -"])
      == "ERR no_such_port step 1: the chassis has no port 97"
    expect commit("ann", ["EXPECT bundle lab 1G 11 97"])
      == "ERR not_as_expected step 1: found bundle lab 1G 11"
    expect commit("ann", ["EXPECT bundle edge 1G 11"])
      == "ERR not_as_expected step 1: found bundle edge -"
    expect commit("ann", ["EXPECT port 12 1G -"]) == "OK 0"
  })
}

test "EXPECT counts as a step, and needs a batch that isn't spoiled" {
  line = "EXPECT port 1 1G -"
  with_server(ports: 1, () => {
    expect codes("ann", [line, "EXPECT port 1"]) == "ERR no_batch / ERR usage"
    begin("ann", List.filled(1_000, line))
    expect codes("ann", [line, line]) == "ERR batch_full / ERR spoiled"
  })
}

test "CHECK tries the batch on the chassis as it is now, and promises nothing" {
  with_core_and_uplink(() => {
    begin("ann", ["EXPECT bundle core 10G 40 2", "BUNDLE-SPEED core 25G"])
    expect send("ann", "CHECK") == "OK 3\nport 2 25G core\nport 40 25G core\nbundle core 25G 2 40"
    expect send("bo", "REMOVE 2 core") == "OK 2\nport 2 10G -\nbundle core 10G 40"
    expect send("ann", "COMMIT") == "ERR not_as_expected step 1: found bundle core 10G 40"
  })
}

test "a CHECK leaves the batch open, even if it's refused" {
  with_server(ports: 1, () => {
    begin("ann", ["REMOVE 1 core"])
    expect send("ann", "CHECK") == "ERR not_a_member step 1: port 1 isn't in core"
    _ = send("bo", "ADD 1 core")
    expect send("ann", "SPEED 1 5G") == "OK 1\nstep 2"
    for request in ["CHECK", "CHECK", "COMMIT"] {
      expect send("ann", request) == "OK 2\nport 1 5G -\nbundle core -"
    }
  })
}

// ## Against the model

test "two clients who take turns get the model's replies, in batches and out of them" (
  turns: List<(Bool, Line)>,
) {
  with_server(model.port_count, () => {
    var plain = fill_uplink(7), sessions = [Session {}, Session {}]
    opening: List<(Bool, Line)> = [(false, :begin)]
    closing: List<(Bool, Line)> = [(false, :commit), (true, :commit)]
    for (is_second, line) in opening + turns + closing {
      client = if is_second { 1 } else { 0 }
      expect_session_replies("client-{client}", edit plain, edit sessions[client], [line])
    }

    expect_model_replies("after", edit plain, [])
  })
}

// Few long batches would be accepted by chance, so the steps that would be refused are left out.
test "a long batch does what its changes would singly, or nothing if one more step is refused" (
  filled: model.Number,
  candidates: [SingleRequest; 24],
  last: Line,
  how: Stop,
) {
  with_server(model.port_count, () => {
    var plain = fill_uplink(filled), session = Session {}, steps = List<Step>()
    for step in candidates.map(candidate => Line.single(candidate)) {
      if step.is_step() and plain.outcome_of(steps + [step]).1.starts_with("OK") {
        steps.push(step)
      }
    }

    after = plain.outcome_of(steps).0
    steps.append(model.Name.all.map(name => after.true_expectation(name)))
    var script: List<Line> = [:begin]
    script.extend(steps)
    script.append([Line.check, last, Line.check, Line.commit])
    expect_session_replies("ann", edit plain, edit session, script)
    expect_model_replies("bo", edit plain, [])

    stop(how)
    start([])
    expect_model_replies("after", edit plain, [])
  })
}

// ## Races

test "of three clients who expect the same thing and then change it, one succeeds" {
  with_server(ports: 3, () => {
    for number in 1..=3 {
      begin("client-{number}", ["EXPECT bundle lab -", "ADD {number} lab"])
    }

    replies = simulate(only: [], () => {
      tasks.map([1, 2, 3], number => send("client-{number}", "COMMIT"))
    })

    winner = 1 + (replies.find_where(reply => reply.starts_with("OK")) else panic("nobody won"))
    lost = "ERR not_as_expected step 1: found bundle lab 1G {winner}"
    expect replies.count(reply => reply == lost) == 2
    expect send("ann", "BUNDLES") == "OK 1\nbundle lab 1G {winner}"
  })
}

// Picks a single request, or a batch that would be seen in a bad state if it were split.
fn contested_exchange() -> Exchange {
  number: model.Number = 7 + Sim.below(2)
  ending = sim.one_of([Line.commit, Line.commit, Line.check])
  to_core: List<SingleRequest> = [
    :remove(number, :uplink),
    :speed(number, :fast),
    :add(number, :core),
  ]
  to_uplink: List<SingleRequest> = [
    :remove(number, :core),
    :speed(number, :slow),
    :add(number, :uplink),
  ]
  swap: List<SingleRequest> = [:remove(7, :uplink), :add(8, :uplink)]
  if Sim.below(3) == 0 { return [:single(model.contested_request())] }

  var exchange = as_batch(sim.one_of([to_core, to_uplink, swap]), ending)
  if Sim.below(3) == 0 { exchange.insert(1, :expect_port(9, :slow, none)) }
  exchange
}

test "batches that are committed at once take their turns, and nobody sees one half done" {
  with_server(model.port_count, () => {
    first = fill_uplink(7)
    histories = simulate(only: [], () => {
      tasks.map_index(
        4,
        i => run_client("client-{i}", List.filled_by(3, _ => contested_exchange())),
      )
    })

    expect_serial_order(first, histories)
  })
}

// ## Faults

test "a kill keeps the batches that were committed, and none that was dropped or only checked" {
  with_core_and_uplink(() => {
    for number in 3..=9 { _ = send("ann", "ADD {number} uplink") }
    _ = commit("ann", ["REMOVE 2 core", "REMOVE 1 uplink", "ADD 10 uplink", "ADD 11 lab"])
    _ = commit("ann", ["SPEED 12 25G"])
    _ = commit("ann", ["SPEED 12 5G", "EXPECT port 12 1G -"])
    begin("bo", ["REMOVE 11 lab"])
    close("bo")
    begin("ann", ["REMOVE 40 core"])
    expect send("ann", "CHECK") == "OK 2\nport 40 10G -\nbundle core -"

    stop(each(Stop.all))
    start([])
    expect send("after", "BUNDLES")
      == "OK 3\nbundle core 10G 40\nbundle lab 1G 11\nbundle uplink 1G 3 4 5 6 7 8 9 10"
    free = send("after", "FREE")
    expect free.starts_with("OK 86\n") and free.contains("\nport 12 25G -\n")
  })
}

test "a batch that the disk has no room for is over and changes nothing, but can be checked" {
  with_server(ports: 2, () => {
    begin("ann", ["SPEED 1 10G", "SPEED 2 10G"])
    set_disk_fault(:full)
    expect send("ann", "CHECK") == "OK 2\nport 1 10G -\nport 2 10G -"
    expect send("ann", "COMMIT") == "ERR unavailable nothing was changed, so try again later"
    expect send("ann", "COMMIT") == no_batch
    expect send("ann", "FREE") == "OK 2\nport 1 1G -\nport 2 1G -"
  })
}

test "a batch that fails to sync is reported as in doubt, and later lines aren't run" {
  with_server(ports: 2, () => {
    begin("ann", ["SPEED 1 10G", "SPEED 2 10G"])
    set_disk_fault(:error)
    reply = write_bytes("ann", "COMMIT\nADD 2 uplink\n", 1m)
    expect reply.bytes() == "ERR unconfirmed the change may or may not have been made\n"
    expect reply.is_closed()

    set_disk_fault(:ok)
    start([])
    expect send("bo", "FREE") is "OK 2\nport 1 1G -\nport 2 1G -"
      | "OK 2\nport 1 10G -\nport 2 10G -"
  })
}

test "whatever fails, a batch is made whole or not at all, and a confirmed one is kept" {
  scripts: List<List<Exchange>> = [
    [
      as_batch([:remove(1, :uplink), :speed(1, :fast), :add(1, :core)], :commit),
      as_batch([:remove(2, :uplink), :speed(3, :fast)], :commit),
    ],
    [
      as_batch([:add(8, :uplink), :speed(9, :fast)], :commit),
      as_batch([:bundle_speed(:uplink, :fast)], :check),
    ],
  ]
  later = as_batch([:speed(10, :fast)], :commit)
  with_server(model.port_count, () => {
    expect_serial_order_through_faults(fill_uplink(7), scripts, later)
  })
}
