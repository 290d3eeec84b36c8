import ./lookup

test "a forwarded spark flies to the old server, and then round to the new one" {
  route = Route {
    provider: :northline,
    name: :tallow,
    first: lookup.Chain { names: [:tallow], destination: :server(:old_web) },
    onward: lookup.Chain { names: [:lumen], destination: :server(:new_web) },
    ending: :reached(:new_web),
  }

  expect Spark { id: 1, route, age: wire_time }.position() == Point { x: 430.0, y: 21.5 }
  expect Spark { id: 1, route, age: wire_time + forward_time }.position()
    == Point { x: 580.0, y: 122.0 }
}
