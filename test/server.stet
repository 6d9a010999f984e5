// How the scripts start the built server.
//
// A script starts in an empty folder, with the program's path in PROGRAM and a free port in PORT.
import exec
import file_details
import io
import tasks
import unix
import ./client { ask, open_socket, tcp_port }

// For a script that needs Linux. Anywhere else, this marks it as skipped and returns true.
pub fn skip_unless_linux() -> Bool {
  if Process.system() is :linux { return false }
  io.save("{Env.get("SKIP_FILE") else panic("SKIP_FILE isn't set")}", "it needs Linux")
  true
}

fn this_release() -> Setting { Env.get("PROGRAM") else panic("PROGRAM isn't set") }

fn arguments(port_count: Int, listen: Str? = none) -> List<Text> {
  own_address = "127.0.0.1:{tcp_port()}"
  ["--listen", listen else own_address, "--data", "data", "--ports", "{port_count}"]
}

pub fn command(port_count: Int, listen: Str? = none) -> exec.Command {
  exec.any_program(this_release(), arguments(port_count, listen))
}

// Returns once the server has written "listening on", which it does after it has loaded its data.
pub fn start_and_wait_until_loaded(
  port_count: Int,
  limits: List<exec.ResourceLimit> = [],
) -> exec.Child {
  options = exec.Start { output: :pipe, error: :inherit, limits }
  :started(server) = exec.start(command(port_count), options) else panic("the server didn't start")
  if Exec.stream(server, :output)?.next() is none { panic("the server didn't start") }
  server
}

// Returns as soon as the server takes connections, which is before it has loaded its data. It
// doesn't read the server's output, so that can go anywhere.
pub fn start_and_wait_until_reachable(run: exec.Command, options: exec.Start) -> exec.Child {
  :started(server) = exec.start(run, options) else panic("the server didn't start")
  while not Exec.has_ended(server) and tasks.sleep(1ms) is :woke {
    _ = open_socket() catch _ { continue }
    return server
  }

  panic("the server didn't start")
}

// Returns the bundles that another release finds in the data. That release is a copy of the program
// with one bit of its build id changed, which is how the server tells releases apart.
pub fn bundles_after_upgrade(port_count: Int) -> List<Text> {
  var program = io.read("{this_release()}")
  note = program.find_bytes("GNU\0") else panic("the program has no build id")
  program[note + 4] ^= 1
  io.save("next-release", program)
  file_details.chmod("next-release", 0o700)

  run = exec.any_program("./next-release", arguments(port_count))
  server =
    start_and_wait_until_reachable(run, exec.Start { error: :file("next-release.log", :truncate) })
  bundles = ask(["BUNDLES"])
  if exec.stop(server, :term, 30s) is not :exited(0) { panic("the next release didn't stop") }

  // Scripts may be given a development build, which only warns where a release would exit with 2.
  if io.read_text("next-release.log").contains("DATA_NEW_RULES") {
    panic("the next release would refuse the data")
  }

  bundles
}
