// Asks the built server for each refusal at every port number. The model's chassis is small, and a
// wrong reason could come from anywhere between the rules and the socket.
import exec
import tasks
import ./client { Client, ask }
import ./largest { ports_by_client }
import ./server

// Shares the ports from `first` up among many clients. Each sends a port's requests, and compares
// the first line of each reply.
fn check_ports_from(first: Int, exchanges_for: fn(Int) -> List<(Text, Text)>) {
  scripts = ports_by_client(first).map(share => share.flat_map(exchanges_for))
  _ = tasks.map(scripts, script => {
    var client = Client()
    for (request, expected) in script {
      reply = client.reply_to(request).head
      if reply != expected { panic("{request} got {reply}") }
    }
  })
}

fn main() {
  small = server.start_and_wait_until_loaded(port_count: 1)
  check_ports_from(2, number => {
    missing = "ERR no_such_port the chassis has no port {number}"
    [
      ("SPEED {number} 10G", missing),
      ("SPEED {number}-4096 10G", missing),
      ("ADD {number} edge", missing),
      ("REMOVE {number} edge", missing),
    ]
  })

  _ = exec.stop(small, :term, 30s)

  // These two bundles take the first nine ports, whose refusals are compared with the model's.
  large = server.start_and_wait_until_loaded(largest.port_count)
  _ = ask(List.filled_by(8, at => "ADD {at + 1} full") + ["SPEED 9 10G", "ADD 9 fast"])
  check_ports_from(10, number => [
    ("ADD {number} full", "ERR bundle_full full already has 8 ports"),
    ("ADD {number} fast", "ERR speed_mismatch the port is 1G and the bundle is 10G"),
    ("ADD {number} b{number}", "OK 2"),
    ("SPEED {number} 10G", "ERR bundled port {number} is in b{number}"),
    ("SPEED {number}-4096 10G", "ERR bundled port {number} is in b{number}"),
    ("ADD {number} edge", "ERR bundled port {number} is in b{number}"),
    ("REMOVE {number} edge", "ERR not_a_member port {number} isn't in edge"),
  ])
  _ = exec.stop(large, :term, 30s)
}
