// A plain model of the server, written from SPEC.md and README.md. It calls none of the server's
// code, and keeps its data the other way round: each bundle has a speed and a list of members.
import sim

// There are few values, so that requests often meet. The chassis lacks the last port at first.
pub const port_count = 10

pub type Number = Int where 1 <= it <= port_count + 1
pub type Name = core | uplink

pub table Rate | label: Str {
  slow         | "1G"
  fast         | "10G"
}

// A request that needs no batch.
pub type SingleRequest =
  | speed(Number, Rate)
  | range_speed(Number, Number, Rate)  // The two ends are sent with the lower first.
  | add(Number, Name)
  | remove(Number, Name)
  | bundle_speed(Name, Rate)
  | bundles
  | free

pub fn SingleRequest.text(self) -> Text {
  match self {
    :speed(number, rate) => "SPEED {number} {rate.label}"
    :range_speed(one, other, rate) => "SPEED {min(one, other)}-{max(one, other)} {rate.label}"
    :add(number, name) => "ADD {number} {name.name}"
    :remove(number, name) => "REMOVE {number} {name.name}"
    :bundle_speed(name, rate) => "BUNDLE-SPEED {name.name} {rate.label}"
    :bundles => "BUNDLES"
    :free => "FREE"
  }
}

// Puts the first ports in uplink, since random requests would seldom fill a bundle.
pub fn filling_requests(count: Number) -> List<SingleRequest> {
  List.filled_by(count, at => SingleRequest.add(at + 1, :uplink))
}

// Picks a request that's likely to collide with others, once uplink has the first seven ports.
pub fn contested_request() -> SingleRequest {
  number: Number = 7 + Sim.below(3)
  name = sim.one_of([Name.uplink, Name.uplink, Name.core])
  rate = sim.one_of(Rate.all)
  sim.one_of([
    SingleRequest.speed(number, rate),
    SingleRequest.range_speed(number, port_count, rate),
    SingleRequest.add(number, name),
    SingleRequest.add(number, name),
    SingleRequest.remove(number, name),
    SingleRequest.bundle_speed(name, rate),
    SingleRequest.bundles,
    SingleRequest.free,
  ])
}

data Group { rate: Rate, members: List<Number> }

pub data Model {
  free: Map<Number, Rate> = Map.of_pairs(List.filled_by(port_count, at => (at + 1, Rate.slow))),
  groups: Map<Name, Group> = Map(),
  last_port: Number = port_count,
}

// Does what a start with this --ports should. If it should be refused, returns what its message
// should say is in the way.
pub fn Model.start_with(edit self, ports: Number) -> Text? {
  for number in ports + 1..=@last_port {
    if @owner(number) is some(name) {
      return "port {number} is at {@groups[name].rate.label} in {name.name}"
    }

    if @free[number] != :slow { return "port {number} is at {@free[number].label}" }
  }

  for number in ports + 1..=@last_port { @free.swap_remove(number) }
  for number in @last_port + 1..=ports { @free[number] = :slow }
  @last_port = ports
  none
}

// Carries out a request, and returns the reply that the server should give.
pub fn Model.reply_to(edit self, request: SingleRequest) -> Text {
  if request is :speed(number, _) | :add(number, _) | :remove(number, _) and number > @last_port {
    return "ERR no_such_port the chassis has no port {number}"
  }

  if request is :speed(number, _) | :add(number, _) and @owner(number) is some(owner) {
    return "ERR bundled port {number} is in {owner.name}"
  }

  match request {
    :speed(number, rate) => {
      @free[number] = rate
      ok([@port_line(number)])
    }
    :range_speed(one, other, rate) => @set_range(min(one, other), max(one, other), rate)
    :add(number, name) => {
      rate = @free[number]
      edit group = @groups.get_or_insert(name, Group { rate, members: [] })
      if group.members.size == 8 { return "ERR bundle_full {name.name} already has 8 ports" }
      if group.rate != rate {
        return "ERR speed_mismatch the port is {rate.label} and the bundle is {group.rate.label}"
      }

      group.members = (group.members + [number]).sorted()
      @free.swap_remove(number)
      ok([@port_line(number), @bundle_line(name)])
    }
    :remove(number, name) => {
      if @owner(number) != name { return "ERR not_a_member port {number} isn't in {name.name}" }
      @free[number] = @groups[name].rate
      @groups[name].members.retain(member => member != number)
      @groups.retain((_, group) => not group.members.is_empty())
      ok([@port_line(number), @bundle_line(name)])
    }
    :bundle_speed(name, rate) => {
      if not @groups.has(name) { return "ERR no_such_bundle no port is in {name.name}" }
      @groups[name].rate = rate
      ok(@groups[name].members.map(number => @port_line(number)) + [@bundle_line(name)])
    }
    :bundles => ok(@groups.keys().map(name => @bundle_line(name)).sorted())
    :free => ok(@free.keys().sorted().map(number => @port_line(number)))
  }
}

fn Model.set_range(edit self, first: Number, last: Number, rate: Rate) -> Text {
  numbers = List.filled_by(last - first + 1, at => Number(first + at))
  for number in numbers {
    if number > @last_port { return "ERR no_such_port the chassis has no port {number}" }
  }

  for number in numbers {
    if @owner(number) is some(owner) { return "ERR bundled port {number} is in {owner.name}" }
  }

  for number in numbers { @free[number] = rate }
  ok(numbers.map(number => @port_line(number)))
}

fn Model.owner(self, number: Number) -> Name? {
  @groups.keys().first_where(name => @groups[name].members.has(number))
}

fn Model.port_line(self, number: Number) -> Text {
  name = @owner(number) else return "port {number} {@free[number].label} -"
  "port {number} {@groups[name].rate.label} {name.name}"
}

fn Model.bundle_line(self, name: Name) -> Text {
  group = @groups.get(name) else return "bundle {name.name} -"
  "bundle {name.name} {group.rate.label} {group.members.map(number => "{number}").join(" ")}"
}

fn ok(lines: [Text]) -> Text { "OK {lines.size}" + lines.map(line => "\n{line}").join("") }

// ## Batches

// Any line that a client may send, in a batch or out of one.
pub type Line =
  | single(SingleRequest)
  | expect_port(Number, Rate, Name?)
  | expect_bundle(Name, Rate, Set<Number>)
  | begin
  | check
  | commit
  | abort
  | malformed_begin
  | malformed

pub fn Line.text(self) -> Text {
  match self {
    :single(request) => request.text()
    :expect_port(number, rate, name) => "EXPECT port {number} {rate.label} {name?.name else "-"}"
    :expect_bundle(name, rate, members) => {
      "EXPECT {group_line(name, rate, members.keys().first_items(8))}"
    }
    :begin => "BEGIN"
    :check => "CHECK"
    :commit => "COMMIT"
    :abort => "ABORT"
    :malformed_begin => "BEGIN now"
    :malformed => "COMMIT now"
  }
}

// A line that an open batch notes, to be run by its COMMIT.
pub type Step = Line where it.is_step()

pub fn Line.is_step(self) -> Bool {
  self is :expect_port(_, _, _) | :expect_bundle(_, _, _)
    or (self is :single(request) and request is not :bundles | :free)
}

fn group_line(name: Name, rate: Rate, members: [Number]) -> Text {
  if members.is_empty() { return "bundle {name.name} -" }
  "bundle {name.name} {rate.label} {members.map(number => "{number}").join(" ")}"
}

// What one connection has open. No test gives the model as many as 1,000 steps.
pub data Session { is_open: Bool = false, is_spoiled: Bool = false, steps: List<Step> = [] }

// Takes a line from the session's connection, and returns the reply that the server should give.
pub fn Model.reply_in(edit self, edit session: Session, line: Line) -> Text {
  was = copy session
  if line is :single(request) and not (was.is_open and line.is_step()) { return @reply_to(request) }
  if line is :malformed_begin or (line is :malformed | :begin and was.is_open) {
    session = Session { is_open: true, is_spoiled: true }
  }

  if line is :malformed_begin { return "ERR usage BEGIN" }
  if line is :malformed { return "ERR usage COMMIT" }
  if line is :begin {
    session.is_open = true
    return if was.is_open {
      "ERR in_batch a batch was already open, and is now spoiled"
    } else {
      "OK 0"
    }
  }

  if not was.is_open { return "ERR no_batch no batch is open, so send BEGIN first" }
  if line is :commit | :abort { session = Session {} }
  if line is :abort { return "OK 0" }
  if was.is_spoiled {
    return "ERR spoiled the batch had a mistake, so none of it is run"
  }

  if line.is_step() {
    session.steps.push(line)
    return "OK 1\nstep {session.steps.size}"
  }

  (after, reply) = @outcome_of(was.steps)
  if line is :commit { self = after }
  reply
}

// Sends the steps singly to a copy of the model, and returns what a COMMIT should leave and reply.
pub fn Model.outcome_of(self, steps: [Step]) -> (Model, Text) {
  var after = copy self, shown = List<Text>()
  for at, step in steps {
    reply = after.reply_to_step(step)
    if reply.strip_prefix("ERR ") is some(refusal) {
      (code, explanation) = refusal.cut(' ')
      return (self, "ERR {code} step {at + 1}: {explanation else panic("there's no explanation")}")
    }

    shown.push(reply)
  }

  replies = shown.join("\n")
  ports = List
    .filled_by(@last_port, at => Number(at + 1))
    .filter(number => replies.contains("\nport {number} "))
    .map(number => after.port_line(number))
  bundles = Name.all
    .filter(name => replies.contains("\nbundle {name.name} "))
    .map(name => after.bundle_line(name))
  (after, ok(ports + bundles.sorted()))
}

fn Model.reply_to_step(edit self, step: Step) -> Text {
  (expected, found) = match step {
    :single(request) => return @reply_to(request)
    :expect_port(number, _, _) if number > @last_port => {
      return "ERR no_such_port the chassis has no port {number}"
    }
    :expect_port(number, _, _) => (step.text(), @port_line(number))
    :expect_bundle(name, rate, members) => {
      sorted = members.keys().first_items(8).sorted()
      ("EXPECT {group_line(name, rate, sorted)}", @bundle_line(name))
    }
    else => panic("that isn't a step")
  }

  if expected == "EXPECT {found}" { "OK 0" } else { "ERR not_as_expected found {found}" }
}

// Returns an EXPECT that's true of the bundle as it stands, with its members backward.
pub fn Model.true_expectation(self, name: Name) -> Line {
  group = @groups.get(name) else return :expect_bundle(name, :slow, Set())
  :expect_bundle(name, group.rate, Set.of(group.members.reversed()))
}
