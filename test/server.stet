// What the scripts share: starting the built server, and talking to it on real sockets.
//
// A script starts in an empty folder, with the program's path in PROGRAM and a free port in PORT.
import exec
import net
import server/listener

pub fn command(listen: Str, port_count: Int) -> exec.Command {
  program = Env.get("PROGRAM") else panic("PROGRAM isn't set")
  exec.any_program(program, ["--listen", listen, "--data", "data", "--ports", "{port_count}"])
}

pub fn start(
  address: net.Port,
  port_count: Int,
  limits: List<exec.ResourceLimit> = [],
) -> exec.Child {
  options = exec.Start { output: :pipe, error: :inherit, limits }
  :started(server) = exec.start(command("127.0.0.1:{address}", port_count), options)
    else panic("the server didn't start")
  if Exec.stream(server, :output)?.next() is none { panic("the server didn't start") }
  server
}

// Sends the requests on a new connection, and returns the lines of the last reply after its "OK n".
pub fn ask(address: net.Port, requests: [Text]) -> List<Text> {
  socket = net.connect("127.0.0.1", address)
  var connection = listener.wrap_outgoing(socket.id(), 60s), lines = List<Text>()
  for request in requests {
    connection.send("{request}\n")
    head = connection.read_line(200).utf8_lossy()
    count = head.strip_prefix("OK ")?.to_int() else panic("{request} got {head}")
    lines.clear()
    for _ in 0..count { lines.push(connection.read_line(200).utf8_lossy()) }
  }

  lines
}
