// What a line can be read as: a request, or what's wrong with it.
import ./batch { Change, Expectation }

pub type Request =
  | change(Change)
  | list_bundles
  | list_free_ports
  | begin
  | expectation(Expectation)
  | check
  | commit
  | abort

pub type BadRequest =
  | unknown_command
  | usage(Text)
  // BEGIN with extra words. Its reply is a `usage` error, but unlike those it opens a batch
  // (`Draft.note_malformed`).
  | bad_begin
  | bad_port
  | backward_range
  | bad_speed
  | bad_name
