// Fills the built server with clients, and checks what the next one is told. A simulated server has
// room for many thousands, so this one is started with few file descriptors instead.
import exec
import tasks
import ./client { Client }
import ./server

const max_files = 200

fn main() {
  few_files = exec.ResourceLimit { resource: :files, soft: max_files, hard: max_files }
  running = server.start_and_wait_until_loaded(port_count: 1, limits: [few_files])

  var admitted = List<Client>()
  loop {
    if admitted.size == max_files { panic("the server never filled up") }
    var client = Client()
    if client.reply_to("BUNDLES").head != "OK 0" { break }
    admitted.push(client)
  }

  if admitted.size < 64 { panic("the server was full with {admitted.size} clients") }

  // The next client gets one line and then the end of the connection, and its request isn't run.
  var late = Client()
  reply = late.reply_to("ADD 1 uplink").head
  if reply != "ERR busy the server has no room for this connection" {
    panic("a full server replied {reply}")
  }

  if not late.is_closed() { panic("a full server kept the connection open") }
  for edit client in admitted {
    if client.reply_to("BUNDLES").head != "OK 0" {
      panic("an earlier client lost its place, or the late request was run")
    }
  }

  _ = exec.stop(running, :term, 30s)
}
