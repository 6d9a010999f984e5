// The values that a request can name. Each is checked once, where it's read from a request, the
// command line or the disk.

pub const max_ports = 4_096
pub const max_name_size = 32

pub type PortNumber = Int where 1 <= it <= max_ports

// Both ends are included.
pub data PortRange { first: PortNumber, last: PortNumber } where first <= last

pub fn PortRange.only(number: PortNumber) -> PortRange { PortRange { first: number, last: number } }

pub fn PortRange.has(self, number: PortNumber) -> Bool { @first <= number <= @last }

pub table Speed | label: Str {
  mbit_100      | "100M"
  gbit_1        | "1G"
  mbit_2500     | "2.5G"
  gbit_5        | "5G"
  gbit_10       | "10G"
  gbit_25       | "25G"
  gbit_40       | "40G"
  gbit_50       | "50G"
  gbit_100      | "100G"
  gbit_200      | "200G"
  gbit_400      | "400G"
  gbit_800      | "800G"
}

pub type BundleName = Text where is_bundle_name(it)

// A name begins with a letter, so that it can't be mistaken for a port, a speed or a reply's "-".
fn is_bundle_name(text: Str) -> Bool {
  1 <= text.size <= max_name_size
    and text[0] is 'a'..='z'
    and text.bytes.all(c => c is 'a'..='z' | '0'..='9' | '-' | '_' | '.')
}
