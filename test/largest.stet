// The largest chassis, for the scripts that fill it and have many clients work on it.

pub const port_count = 4_096
pub const client_count = 64
pub const full_bundle_count = port_count / 8

// The names are as long as they can be, and sort in the order of their numbers.
pub fn long_name(number: Int) -> Text { "b{number.zero_pad(31)}" }

// Deals the ports from `first` up among the clients, so that neighbors go to different ones.
pub fn ports_by_client(first: Int = 1) -> List<List<Int>> {
  var shares = List.filled(client_count, List<Int>())
  for number in first..=port_count { shares[(number - first) % client_count].push(number) }
  shares
}

pub fn all_free_lines(speed: Str) -> List<Text> {
  List.filled_by(port_count, at => "port {at + 1} {speed} -")
}

// When every bundle is full, the first has ports 1 to 8, the second 9 to 16, and so on.
pub fn full_bundle_of(number: Int) -> Text { long_name((number - 1) / 8) }

pub fn full_bundle_line(index: Int, speed: Str) -> Text {
  members = List.filled_by(8, place => "{index * 8 + place + 1}").join(" ")
  "bundle {long_name(index)} {speed} {members}"
}

pub fn full_bundle_lines(speed: Str) -> List<Text> {
  List.filled_by(full_bundle_count, index => full_bundle_line(index, speed))
}
