// The words of the protocol: how a line becomes a request, and how each reply is written.
must not panic

import ./batch { Expectation }
import ./chassis { Bundle, Port, Refusal }
import ./commands { Report }
import ./draft { Mistake }
import ./requests { BadRequest, Request }
import ./terms { BundleName, PortNumber, PortRange, Speed }

pub type Reply = report(Report) | noted(step: Int)

// Upper and lower case are the same in every word.
pub fn parse(line: [u8]) -> Request {
  text = line.utf8_lossy().lower_ascii()
  words = text.words().list()
  match words {
    ["speed", ports, speed] if ports.cut('-') is (first, some(last)) => {
      :change(:set_range_speed(parse_range(first, last), parse_speed(speed)))
    }
    ["speed", port, speed] => :change(:set_speed(parse_port(port), parse_speed(speed)))
    ["speed", ..] => fail BadRequest.usage("SPEED port speed")
    ["add", port, bundle] => :change(:add(parse_port(port), parse_name(bundle)))
    ["add", ..] => fail BadRequest.usage("ADD port bundle")
    ["remove", port, bundle] => :change(:remove(parse_port(port), parse_name(bundle)))
    ["remove", ..] => fail BadRequest.usage("REMOVE port bundle")
    ["bundle-speed", bundle, speed] => {
      :change(:set_bundle_speed(parse_name(bundle), parse_speed(speed)))
    }
    ["bundle-speed", ..] => fail BadRequest.usage("BUNDLE-SPEED bundle speed")
    ["bundles"] => :list_bundles
    ["bundles", ..] => fail BadRequest.usage("BUNDLES")
    ["free"] => :list_free_ports
    ["free", ..] => fail BadRequest.usage("FREE")
    ["begin"] => :begin
    ["begin", ..] => fail BadRequest.bad_begin
    ["expect", ..] => :expectation(parse_expectation(words[1..]))
    ["check"] => :check
    ["check", ..] => fail BadRequest.usage("CHECK")
    ["commit"] => :commit
    ["commit", ..] => fail BadRequest.usage("COMMIT")
    ["abort"] => :abort
    ["abort", ..] => fail BadRequest.usage("ABORT")
    else => fail BadRequest.unknown_command
  }
}

const expect_form = "EXPECT port NUMBER SPEED BUNDLE, or EXPECT bundle NAME SPEED PORT..."

const members_form =
  "EXPECT bundle NAME -, or NAME SPEED and 1 to {chassis.max_members} different ports"

// Reads a port's or a bundle's line, as a reply has it.
fn parse_expectation(words: [Str]) -> Expectation {
  match words {
    ["port", port, speed, "-"] => :port(parse_port(port), Port { speed: parse_speed(speed) })
    ["port", port, speed, bundle] => {
      :port(parse_port(port), Port { speed: parse_speed(speed), bundle: parse_name(bundle) })
    }
    ["bundle", name, "-"] => :bundle(Bundle { name: parse_name(name), speed: none, members: [] })
    ["bundle", name, speed, ..] => :bundle(parse_bundle(name, speed, words[3..]))
    else => fail BadRequest.usage(expect_form)
  }
}

fn parse_bundle(name: Str, speed: Str, ports: [Str]) -> Bundle {
  // A number in the speed's place is a member.
  has_speed = speed != "-" and not speed.bytes.all(c => c.is_digit())
  if not (has_speed and 1 <= ports.size <= chassis.max_members) {
    fail BadRequest.usage(members_form)
  }

  bundle = Bundle {
    name: parse_name(name),
    speed: parse_speed(speed),
    members: ports.map(port => parse_port(port)).sorted(),
  }

  if Set.of(bundle.members).size < ports.size { fail BadRequest.usage(members_form) }
  bundle
}

fn parse_port(word: Str) -> PortNumber {
  number = word.parse_digits(10) else fail BadRequest.bad_port
  PortNumber.of(number) else fail BadRequest.bad_port
}

fn parse_range(first_word: Str, last_word: Str) -> PortRange {
  (first, last) = (parse_port(first_word), parse_port(last_word))
  if first > last { fail BadRequest.backward_range }
  PortRange { first, last }
}

fn parse_speed(word: Str) -> Speed {
  Speed.all.first_where(speed => speed.label.equals_no_case_ascii(word))
    else fail BadRequest.bad_speed
}

fn parse_name(word: Str) -> BundleName { BundleName.of(word) else fail BadRequest.bad_name }

// ## Replies

pub fn report_reply(report: Report) -> Text {
  // Each port and each bundle has its line, whatever the report's size.
  claim result
    == "OK {report.ports.size + report.bundles.size}\n"
      + report.ports.entry_list().map(entry => port_line(entry.key, entry.value)).join("")
      + report.bundles.map(bundle => bundle_line(bundle)).join("")

  var reply = "OK {report.ports.size + report.bundles.size}\n"
  for number, port in report.ports { reply.add(port_line(number, port)) }
  for bundle in report.bundles { reply.add(bundle_line(bundle)) }
  reply
}

pub fn noted_reply(step: Int) -> Text { "OK 1\nstep {step}\n" }

fn port_line(number: PortNumber, port: Port) -> Text {
  "port {number} {port.speed.label} {port.bundle else "-"}\n"
}

fn bundle_line(bundle: Bundle) -> Text {
  var line = "bundle {bundle.name} {bundle.speed?.label else "-"}"
  for number in bundle.members { line.add(" {number}") }
  line + "\n"
}

pub fn refusal_reply(refusal: Refusal, step: Int? = none) -> Text {
  // **True reasons.** The code depends on the kind of refusal alone, whatever port or name it has.
  claim result.starts_with(code_of(refusal))

  at = if step is some(number) { "step {number}: " } else { "" }
  match refusal {
    :no_such_port(number) => "ERR no_such_port {at}the chassis has no port {number}\n"
    :no_such_bundle(name) => "ERR no_such_bundle {at}no port is in {name}\n"
    :bundled(number, name) => "ERR bundled {at}port {number} is in {name}\n"
    :not_a_member(number, name) => "ERR not_a_member {at}port {number} isn't in {name}\n"
    :bundle_full(name) => "ERR bundle_full {at}{name} already has {chassis.max_members} ports\n"
    :speed_mismatch(port, bundle) => {
      "ERR speed_mismatch {at}the port is {port.label} and the bundle is {bundle.label}\n"
    }
    :in_use(number) => "ERR in_use {at}port {number} is in use\n"  // No request can get this one.
    :unexpected_port(number, port) => "ERR not_as_expected {at}found {port_line(number, port)}"
    :unexpected_bundle(bundle) => "ERR not_as_expected {at}found {bundle_line(bundle)}"
  }
}

spec fn code_of(refusal: Refusal) -> Str {
  match refusal {
    :no_such_port(_) => "ERR no_such_port "
    :no_such_bundle(_) => "ERR no_such_bundle "
    :bundled(_, _) => "ERR bundled "
    :not_a_member(_, _) => "ERR not_a_member "
    :bundle_full(_) => "ERR bundle_full "
    :speed_mismatch(_, _) => "ERR speed_mismatch "
    :in_use(_) => "ERR in_use "
    :unexpected_port(_, _) | :unexpected_bundle(_) => "ERR not_as_expected "
  }
}

pub fn bad_request_reply(problem: BadRequest) -> Text {
  match problem {
    :unknown_command => "ERR unknown_command use SPEED, ADD, REMOVE, BUNDLE-SPEED, BUNDLES, FREE, BEGIN, EXPECT, CHECK, COMMIT or ABORT\n"
    :usage(form) => "ERR usage {form}\n"
    :bad_begin => "ERR usage BEGIN\n"
    :bad_port => "ERR bad_port a port is a number from 1 to {terms.max_ports}\n"
    :backward_range => "ERR bad_port a range's lower port comes first\n"
    :bad_speed => {
      labels = Speed.all.map(speed => speed.label).join(" ")
      "ERR bad_speed a speed is one of {labels}\n"
    }
    :bad_name => {
      "ERR bad_name use up to {terms.max_name_size} of [a-z0-9._-], beginning with a letter\n"
    }
  }
}

pub fn mistake_reply(mistake: Mistake) -> Text {
  match mistake {
    :no_batch => "ERR no_batch no batch is open, so send BEGIN first\n"
    :in_batch => "ERR in_batch a batch was already open, and is now spoiled\n"
    :batch_full => "ERR batch_full a batch has at most {draft.max_steps} steps\n"
    :spoiled => "ERR spoiled the batch had a mistake, so none of it is run\n"
  }
}

pub const unavailable_reply = "ERR unavailable nothing was changed, so try again later\n"
pub const unconfirmed_reply = "ERR unconfirmed the change may or may not have been made\n"
pub const too_long_reply = "ERR too_long the line is too long\n"
pub const busy_reply = "ERR busy the server has no room for this connection\n"
