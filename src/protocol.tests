expect parse("SPEED 4096 800G") == :change(:set_speed(4_096, :gbit_800))
expect parse("FREE 1") fails BadRequest.usage("FREE")
expect parse("") fails BadRequest.unknown_command

test "a port is a number in range" {
  word = each("0", "4097", "-1", "+1", "1.0", "one", "99999999999999999999999")
  expect parse("SPEED {word} 1G") fails BadRequest.bad_port
}

test "each speed is read as it's written" {
  speed = each(Speed.all)
  expect parse("SPEED 1 {speed.label}") == :change(:set_speed(1, speed))
}

test "no other speed is accepted" {
  expect parse("SPEED 1 {each("3G", "10", "G", "10GG", "0G")}") fails BadRequest.bad_speed
}

test "a bundle's name is folded to lower case" {
  name = each("a", "Port-Channel_1.2", "z".repeat(32))
  expect parse("ADD 1 {name}") is :change(:add(1, read_name)) and read_name == name.lower_ascii()
}

test "a name begins with a letter, and is short and plain" {
  name = each("1", "10G", "-", "a/b", "café", "a\u{1b}", "z".repeat(33))
  expect parse("ADD 1 {name}") fails BadRequest.bad_name
}

test "a command with too few or too many words is told its form" {
  form =
    each("SPEED port speed", "ADD port bundle", "REMOVE port bundle", "BUNDLE-SPEED bundle speed")
  expect parse("{form.cut(' ').0}{each("", " 1", " 1 2 3")}") fails BadRequest(:usage(told))
    and told == form
}
