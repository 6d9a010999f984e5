// Helpers that talk to the server in a scene, and spell its replies.
import server/scenarios { write_bytes }

// Sends a request on the named connection, which stays open. Returns the reply without its last
// line ending, or an empty text if there wasn't one.
pub fn send(connection: Str, request: Str) -> Text {
  write_bytes(connection, "{request}\n", 10s).bytes().utf8_lossy().trim_suffix("\n")
}

// Returns the reply to a request that has to leave the whole chassis as it was.
pub fn send_in_vain(connection: Str, request: Str) -> Text {
  before = send("operator", "BUNDLES\nFREE")
  reply = send(connection, request)
  expect send("operator", "BUNDLES\nFREE") == before
  reply
}

// Sends the lines in one write, and returns the replies' lines without the errors' explanations.
pub fn codes(connection: Str, lines: [Str]) -> Text {
  send(connection, lines.join("\n"))
    .lines()
    .map(line => if line.starts_with("ERR ") { line.words().list()[..2].join(" ") } else { line })
    .join(" / ")
}

// ## Batches

// Opens a batch, and checks that each step is only noted.
pub fn begin(connection: Str, steps: [Str]) {
  noted = List.filled_by(steps.size, at => "\nOK 1\nstep {at + 1}").join("")
  expect send(connection, "BEGIN" + steps.map(step => "\n{step}").join("")) == "OK 0" + noted
}

pub fn commit(connection: Str, steps: [Str]) -> Text {
  begin(connection, steps)
  send(connection, "COMMIT")
}

// ## Replies

pub const no_batch = "ERR no_batch no batch is open, so send BEGIN first"

// Both ends are included.
pub fn port_numbers(first: Int, last: Int) -> List<Int> {
  List.filled_by(last - first + 1, at => first + at)
}

// The lines that show these ports as free and at this speed, each after a line ending.
pub fn free_lines(numbers: [Int], speed: Str) -> Text {
  numbers.map(number => "\nport {number} {speed} -").join("")
}
