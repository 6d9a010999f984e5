// How the scripts talk to the built server, on real sockets.
import net
import settings
import server/listener

const max_line_size = 200

// Each script is given a free TCP port of its own, for its server to listen on.
pub fn tcp_port() -> net.Port { settings.port("PORT") else panic("PORT isn't set") }

pub fn open_socket() -> net.Conn { net.connect("127.0.0.1", tcp_port()) }

// The head is "OK n" or an error, and the lines are the n that follow it.
pub data Reply { head: Text, lines: List<Text> = [] }

// The connection only wraps the socket, which stays open for as long as it's kept here.
pub unique type Client { socket: net.Conn, connection: listener.Connection }

pub fn Client.new() -> Client {
  socket = open_socket()
  connection = listener.wrap_outgoing(socket.id(), 60s)
  Client { socket, connection }
}

// Sends the requests in one write, and doesn't wait for their replies.
pub fn Client.send(edit self, requests: [Text]) { @connection.send(requests.join("\n") + "\n") }

pub fn Client.read_reply(edit self) -> Reply {
  var reply = Reply { head: @read_line() }
  if reply.head.strip_prefix("OK ")?.to_int() is some(count) {
    for _ in 0..count { reply.lines.push(@read_line()) }
  }

  reply
}

pub fn Client.reply_to(edit self, request: Text) -> Reply {
  @send([request])
  @read_reply()
}

// Waits for the server to close the connection, and returns false if it sends a line instead.
pub fn Client.is_closed(edit self) -> Bool {
  _ = @read_line() catch :closed { return true }
  false
}

fn Client.read_line(edit self) -> Text { @connection.read_line(max_line_size).utf8_lossy() }

// Returns the lines of a reply to this request, which has to have been accepted.
pub fn Reply.accepted_lines(self, request: Str) -> List<Text> {
  if @head != "OK {@lines.size}" { panic("{request} got {@head}") }
  @lines
}

// Sends the requests one by one on a new connection. Each has to be accepted, and this returns the
// lines of the last reply.
pub fn ask(requests: [Text]) -> List<Text> {
  var client = Client(), lines = List<Text>()
  for request in requests { lines = client.reply_to(request).accepted_lines(request) }
  lines
}
