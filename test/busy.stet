// Fills the built server with clients, and checks what the next one is told. A simulated server has
// room for many thousands, so this one is started with few file descriptors instead.
import exec
import net
import settings
import tasks
import server/listener
import ./server

const max_files = 200

// Asks for the bundles, and returns the first line of the reply.
fn list_bundles(socket: net.Conn) -> Text {
  var connection = listener.wrap_outgoing(socket.id(), 60s)
  connection.send("BUNDLES\n")
  connection.read_line(200).utf8_lossy()
}

fn main() {
  address = settings.port("PORT") else panic("PORT isn't set")
  few_files = exec.ResourceLimit { resource: :files, soft: max_files, hard: max_files }
  running = server.start(address, port_count: 1, limits: [few_files])

  var admitted = List<net.Conn>()
  loop {
    if admitted.size == max_files { panic("the server never filled up") }
    socket = net.connect("127.0.0.1", address)
    if list_bundles(socket) != "OK 0" { break }
    admitted.push(socket)
  }

  if admitted.size < 64 { panic("the server was full with {admitted.size} clients") }

  // The next client gets one line and then the end of the connection, and its request isn't run.
  late = net.connect("127.0.0.1", address)
  var connection = listener.wrap_outgoing(late.id(), 60s)
  connection.send("ADD 1 uplink\n")
  reply = connection.read_line(200).utf8_lossy()
  if reply != "ERR busy the server has no room for this connection" {
    panic("a full server replied {reply}")
  }

  more = connection.read_line(200) catch :closed { [] }
  if not more.is_empty() { panic("a full server kept the connection open") }
  if admitted.any(socket => list_bundles(socket) != "OK 0") {
    panic("an earlier client lost its place, or the late request was run")
  }

  _ = exec.stop(running, :term, 30s)
}
