// The ports of the chassis, and the rules for changing them. Other modules can't write a port.
must not panic

import bytes { Bytes }
import ./terms { PortNumber, Speed }

pub data Port { speed: Speed = :gbit_1 }

pub type Chassis { pub readonly ports: Map<PortNumber, Port> }

pub Chassis is Bytes { is_saved = true }

pub type Refusal = no_such_port(PortNumber)

pub fn Chassis.new(last: PortNumber) -> Chassis {
  var ports = Map<PortNumber, Port>()
  for number in 1..=last { ports[number] = Port {} }
  Chassis { ports }
}

pub fn Chassis.set_speed(edit self, number: PortNumber, speed: Speed) {
  edit port = @ports.get(number) else fail Refusal.no_such_port(number)
  port.speed = speed
}
