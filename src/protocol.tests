expect parse("SPEED 4096 800G") == :change(:set_speed(4_096, :gbit_800))
expect parse("FREE 1") fails BadRequest.usage("FREE")
expect parse("") fails BadRequest.unknown_command

test "a port is a number in range" {
  word = each("0", "4097", "-1", "+1", "1.0", "one", "99999999999999999999999")
  expect parse("SPEED {word} 1G") fails BadRequest.bad_port
}

test "each speed is read as it's written" {
  speed = each(Speed.all)
  expect parse("SPEED 1 {speed.label}") == :change(:set_speed(1, speed))
}

test "no other speed is accepted" {
  expect parse("SPEED 1 {each("3G", "10", "G", "10GG", "0G")}") fails BadRequest.bad_speed
}

test "a bundle's name is folded to lower case" {
  name = each("a", "Port-Channel_1.2", "z".repeat(32))
  expect parse("ADD 1 {name}") is :change(:add(1, read_name)) and read_name == name.lower_ascii()
}

test "a name begins with a letter, and is short and plain" {
  name = each("1", "10G", "-", "a/b", "café", "a\u{1b}", "z".repeat(33))
  expect parse("ADD 1 {name}") fails BadRequest.bad_name
}

test "a command with too few or too many words is told its form" {
  form =
    each("SPEED port speed", "ADD port bundle", "REMOVE port bundle", "BUNDLE-SPEED bundle speed")
  expect parse("{form.cut(' ').0}{each("", " 1", " 1 2 3")}") fails BadRequest(:usage(told))
    and told == form
}

fn is_accepted(line: [u8]) -> Bool {
  _ = parse(line) catch _ { return false }
  true
}

test "a name can have just letters, digits, dots, underscores and hyphens" {
  letters = "abcdefghijklmnopqrstuvwxyzABCDEFGHIJKLMNOPQRSTUVWXYZ"
  allowed = letters + "0123456789._-"
  for value in 0..=255 {
    byte = u8(value)
    expect is_accepted(concat(["ADD 1 ", [byte], "-"])) == letters.bytes.has(byte)
    expect is_accepted(concat(["ADD 1 a", [byte], "a"])) == allowed.bytes.has(byte)
  }
}

// The model has only eleven ports and two speeds.
test "every command names the port and the speed that were sent" (
  number: PortNumber,
  speed: Speed,
) {
  expect parse("SPEED {number} {speed.label}") == :change(:set_speed(number, speed))
  expect parse("ADD {number} a") == :change(:add(number, "a"))
  expect parse("REMOVE {number} a") == :change(:remove(number, "a"))
  expect parse("BUNDLE-SPEED a {speed.label}") == :change(:set_bundle_speed("a", speed))
}

// Generated reports would miss a slip at just one number.
test "every port is listed under its own number, free or in a bundle" {
  for number in 1..=4_096 {
    for speed in Speed.all {
      expect port_line(number, Port { speed }) == "port {number} {speed.label} -\n"
      expect port_line(number, Port { speed, bundle: "a" }) == "port {number} {speed.label} a\n"
    }

    for count in 1..=min(8, number) {
      members = List.filled_by(count, at => PortNumber(number - count + 1 + at))
      listed = members.map(member => "{member}").join(" ")
      expect bundle_line(Bundle { name: "a", speed: :gbit_1, members }) == "bundle a 1G {listed}\n"
    }
  }
}

test "a client can read back everything in a report" (report: Report) {
  lines = report_reply(report).lines()
  expect lines[0] == "OK {lines.size - 1}"

  var read_back = Report {}
  for line in lines[1..] {
    words = line.words().list()
    speed = if words[2] == "-" { none } else { parse_speed(words[2]) }
    if words[0] == "port" {
      bundle = if words[3] == "-" { none } else { parse_name(words[3]) }
      read_back.ports[parse_port(words[1])] = Port { speed: speed else panic("no speed"), bundle }
    } else {
      members = words[3..].map(word => parse_port(word))
      read_back.bundles.push(Bundle { name: parse_name(words[1]), speed, members })
    }
  }

  expect read_back == report and read_back.ports.keys() == report.ports.keys()
}

test "a refusal names its own port, whatever the number" {
  for number in 1..=4_096 {
    expect refusal_reply(:no_such_port(number))
      == "ERR no_such_port the chassis has no port {number}\n"
    expect refusal_reply(:bundled(number, "edge")) == "ERR bundled port {number} is in edge\n"
    expect refusal_reply(:not_a_member(number, "edge"))
      == "ERR not_a_member port {number} isn't in edge\n"
  }
}

test "a refusal names its own bundle" (name: BundleName) {
  expect refusal_reply(:no_such_bundle(name)) == "ERR no_such_bundle no port is in {name}\n"
  expect refusal_reply(:bundled(1, name)) == "ERR bundled port 1 is in {name}\n"
  expect refusal_reply(:not_a_member(1, name)) == "ERR not_a_member port 1 isn't in {name}\n"
  expect refusal_reply(:bundle_full(name)) == "ERR bundle_full {name} already has 8 ports\n"
}

test "a mismatch names the port's speed and then the bundle's" {
  (port, bundle) = (each(Speed.all), each(Speed.all))
  expect refusal_reply(:speed_mismatch(port, bundle))
    == "ERR speed_mismatch the port is {port.label} and the bundle is {bundle.label}\n"
}

test "a refused step gets its usual error, with its number before the explanation" (
  refusal: Refusal,
) {
  [_, code, ..] = refusal_reply(refusal).words().list() else panic("there's no code")
  explanation = refusal_reply(refusal).trim_prefix("ERR {code} ")
  for step in 1..=1_000 {
    expect refusal_reply(refusal, step) == "ERR {code} step {step}: {explanation}"
  }
}

// ## Ranges

test "a range names the ports and the speed that were sent, unless it's backward" (
  one: PortNumber,
  other: PortNumber,
  speed: Speed,
) {
  (first, last) = (min(one, other), max(one, other))
  expect parse("SPEED {first}-{last} {speed.label}")
    == :change(:set_range_speed(PortRange { first, last }, speed))
  if first < last {
    expect parse("SPEED {last}-{first} {speed.label}") fails BadRequest.backward_range
  }
}

test "each end of a range is a port number" {
  end = each("", "0", "4097", "-1", "+1", "1.0", "one", "1-1", "99999999999999999999999")
  expect parse("SPEED {each("{end}-4096", "1-{end}", "{end}-{end}")} 1G") fails BadRequest.bad_port
}

test "only SPEED takes a range" {
  line = each("ADD 1-2 a", "REMOVE 1-2 a", "EXPECT port 1-2 1G -", "EXPECT bundle a 1G 1-2")
  expect parse(line) fails BadRequest.bad_port
}

// ## EXPECT

test "a port's line can be expected as a reply printed it" (number: PortNumber, port: Port) {
  expect parse("EXPECT {port_line(number, port)}") == :expectation(:port(number, port))
}

test "a bundle's line can be expected with its members in any order" (
  name: BundleName,
  speed: Speed,
  ports: Set<PortNumber>,
) {
  members = copy ports.keys().first_items(8)
  bundle = Bundle { name, speed: if members.is_empty() { none } else { speed }, members }
  expect parse("EXPECT {bundle_line(bundle)}")
    == :expectation(:bundle(Bundle { ..bundle, members: members.sorted() }))
}

expect parse("Expect BUNDLE Lab 10g 10 9 8 7 6 5 4 3") is :expectation(:bundle(bundle))
  and bundle == Bundle { name: "lab", speed: :gbit_10, members: [3, 4, 5, 6, 7, 8, 9, 10] }

test "an EXPECT that isn't a whole port or bundle line is told its form" {
  rest = each(
    "",
    "speed 1 1G",
    "port",
    "port 1 1G",
    "port 1 1G - -",
    "bundle",
    "bundle lab",
    "bundle lab 1G",
    "bundle lab - 4",
    "bundle lab 4",
    "bundle lab 4 5",
    "bundle lab 1G 4 5 4",
    "bundle lab 1G 4 04",
    "bundle lab 1G 1 2 3 4 5 6 7 8 9",
  )
  expect parse("EXPECT {rest}") fails BadRequest(:usage(_))
}

expect parse("EXPECT port 4097 1G -") fails BadRequest.bad_port
expect parse("EXPECT port 1 - -") fails BadRequest.bad_speed
expect parse("EXPECT port 1 1G 2") fails BadRequest.bad_name
expect parse("EXPECT bundle - -") fails BadRequest.bad_name
expect parse("EXPECT bundle 2 1G 1") fails BadRequest.bad_name
expect parse("EXPECT bundle lab 3G 1") fails BadRequest.bad_speed
expect parse("EXPECT bundle lab 1G 1 0") fails BadRequest.bad_port

test "a failed EXPECT gives the line that was found" (
  number: PortNumber,
  port: Port,
  bundle: Bundle,
) {
  expect refusal_reply(:unexpected_port(number, port), 2)
    == "ERR not_as_expected step 2: found " + port_line(number, port)
  expect refusal_reply(:unexpected_bundle(bundle), 2)
    == "ERR not_as_expected step 2: found " + bundle_line(bundle)
}
