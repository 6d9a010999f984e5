// Asks the built server for each refusal at every port number. The model's chassis is small, and a
// wrong reason could come from anywhere between the rules and the socket.
import exec
import net
import settings
import tasks
import server/listener
import ./server { ask }

const client_count = 64

// Shares the ports from `first` up among many clients. Each sends a port's requests, and compares
// the first line of each reply.
fn check_ports_from(first: Int, address: net.Port, exchanges_for: fn(Int) -> List<(Text, Text)>) {
  scripts = List.filled_by(client_count, client => {
    var script = List<(Text, Text)>()
    for number in first + client..=4_096 by client_count { script.append(exchanges_for(number)) }
    script
  })

  _ = tasks.map(scripts, script => {
    socket = net.connect("127.0.0.1", address)
    var connection = listener.wrap_outgoing(socket.id(), 60s)
    for (request, expected) in script {
      connection.send("{request}\n")
      reply = connection.read_line(200).utf8_lossy()
      if reply != expected { panic("{request} got {reply}") }
      if reply.strip_prefix("OK ")?.to_int() is some(count) {
        for _ in 0..count { connection.skip_line() }
      }
    }
  })
}

fn main() {
  address = settings.port("PORT") else panic("PORT isn't set")
  smallest = server.start(address, port_count: 1)
  check_ports_from(2, address, number => {
    missing = "ERR no_such_port the chassis has no port {number}"
    [
      ("SPEED {number} 10G", missing),
      ("SPEED {number}-4096 10G", missing),
      ("ADD {number} edge", missing),
      ("REMOVE {number} edge", missing),
    ]
  })

  _ = exec.stop(smallest, :term, 30s)

  // These two bundles take the first nine ports, whose refusals are compared with the model's.
  largest = server.start(address, port_count: 4_096)
  _ = ask(address, List.filled_by(8, at => "ADD {at + 1} full") + ["SPEED 9 10G", "ADD 9 fast"])
  check_ports_from(10, address, number => [
    ("ADD {number} full", "ERR bundle_full full already has 8 ports"),
    ("ADD {number} fast", "ERR speed_mismatch the port is 1G and the bundle is 10G"),
    ("ADD {number} b{number}", "OK 2"),
    ("SPEED {number} 10G", "ERR bundled port {number} is in b{number}"),
    ("SPEED {number}-4096 10G", "ERR bundled port {number} is in b{number}"),
    ("ADD {number} edge", "ERR bundled port {number} is in b{number}"),
    ("REMOVE {number} edge", "ERR not_a_member port {number} isn't in edge"),
  ])
  _ = exec.stop(largest, :term, 30s)
}
