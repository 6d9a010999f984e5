// Helpers that run the real main on a simulated network, disk and clock. A test that does so is a
// scene, and the scenes are in src/scenes/, with a file for each subject.
import server/scenarios {
  checkpoint, kill, power_loss, run_command, send_sigterm, start, start_command,
}
import ./scenes/client { send }

// ## Beginning a scene

pub fn arguments(ports: Int) -> List<Text> {
  ["--listen", "127.0.0.1:8090", "--data", "data", "--ports", "{ports}"]
}

pub fn with_server(ports: Int, scene: fn()) {
  scenarios.run(main, settings: arguments(ports).map(word => word[..]), scene)
}

// The program is installed, but has never been started.
pub fn without_server(scene: fn()) { scenarios.run(main, autostart: false, scene) }

// Port 40 is in core, at 10G. Port 11 is in lab, and 3 to 10 fill uplink. Of the free ports, 2 is
// at 10G and 12 at 25G.
pub fn with_three_bundles(ports: Int, scene: fn()) {
  with_server(ports, () => {
    for number in 3..=10 { _ = send("setup", "ADD {number} uplink") }
    _ = send("setup", "ADD 11 lab\nSPEED 40 10G\nADD 40 core\nSPEED 2 10G\nSPEED 12 25G")
    scene()
  })
}

pub const core_line = "bundle core 10G 40"
pub const uplink_line = "bundle uplink 1G 3 4 5 6 7 8 9 10"

// ## Stopping and starting

pub type Stop = sigterm | kill | power_loss

pub fn stop(how: Stop) {
  match how {
    :sigterm => send_sigterm()
    :kill => kill()
    :power_loss => power_loss()
  }
}

// Starts the server, and returns the lines that it wrote to standard error.
pub fn logged_start(ports: Int) -> List<Text> {
  since = checkpoint()
  start(arguments(ports))
  since.log_lines()
}

// Makes a start that isn't expected to last, and waits for it to end.
pub fn run_to_exit(ports: Int) -> scenarios.CommandResult {
  run_command(arguments(ports).join(" "))
}

// Starts the server, which has to exit with 2. Returns what it wrote to standard error.
pub fn refused_start(ports: Int) -> Text {
  result = run_to_exit(ports)
  expect result.exit_code == 2
  result.stderr
}

// Starts the server as a process that can be sent any signal, and doesn't wait for it to listen.
pub fn start_process(ports: Int) -> scenarios.HostProcess {
  start_command(arguments(ports).join(" "))
}
