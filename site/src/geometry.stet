// Where things are on the map.
import ./cast { Provider, Server }
import ./lookup { Chain }

pub const width = 640.0
pub const height = 372.0
pub const provider_width = 138.0
pub const server_left = 430.0
pub const server_width = 150.0

pub data Point { x: F64, y: F64 }

// Where a lookup puts someone on the map. One that finds no server leads nowhere.
pub type Stop = server(Server) | nowhere

pub fn stop_of(chain: Chain) -> Stop {
  if chain.destination is :server(server) { :server(server) } else { :nowhere }
}

pub fn provider_y(provider: Provider) -> F64 { 31.0 + 62.0 * F64(Int(provider)) }

pub table stop_y(stop: Stop) -> F64 {
  :server(:old_web)  => 34.0
  :server(:new_web)  => 110.0
  :nowhere           => 186.0
  :server(:old_mail) => 262.0
  :server(:new_mail) => 338.0
}

// A cubic Bézier curve.
pub data Curve { from: Point, pull_from: Point, pull_to: Point, to: Point }

pub fn wire(provider: Provider, stop: Stop) -> Curve {
  from = Point { x: provider_width, y: provider_y(provider) }

  // The wires fan in along the server's edge, so that each can be told from the others.
  to = Point { x: server_left, y: stop_y(stop) + 5.0 * (F64(Int(provider)) - 2.5) }
  middle = (from.x + to.x) / 2.0
  Curve { from, pull_from: Point { ..from, x: middle }, pull_to: Point { ..to, x: middle }, to }
}

// A forward bulges out to the right, and one that leads back to its own server makes a loop.
pub fn forward(server: Server, stop: Stop) -> Curve {
  x = server_left + server_width
  from = Point { x, y: stop_y(:server(server)) - 12.0 }
  to = Point { x, y: stop_y(stop) + 12.0 }
  bulge = x + if stop == :server(server) { 48.0 } else { 66.0 }
  Curve { from, pull_from: Point { ..from, x: bulge }, pull_to: Point { ..to, x: bulge }, to }
}

// The point that's this far along, from 0 to 1.
pub fn Curve.at(self, t: F64) -> Point {
  u = 1.0 - t
  (a, b, c, d) = (u * u * u, 3.0 * u * u * t, 3.0 * u * t * t, t * t * t)
  Point {
    x: a * @from.x + b * @pull_from.x + c * @pull_to.x + d * @to.x,
    y: a * @from.y + b * @pull_from.y + c * @pull_to.y + d * @to.y,
  }
}

pub fn Curve.path(self) -> Text {
  "M{@from.x} {@from.y} C{@pull_from.x} {@pull_from.y} {@pull_to.x} {@pull_to.y} {@to.x} {@to.y}"
}

expect wire(:northline, :nowhere).at(0.0) == Point { x: 138.0, y: 31.0 }
expect wire(:northline, :nowhere).at(1.0) == Point { x: 430.0, y: 173.5 }
