// The dots that fly across the map. Each is a trip that really happened, but only some are shown.
import ./cast
import ./geometry { Point }
import ./routing { Route }

// In seconds.
const wire_time = 1.0
const forward_time = 0.5
const least_gap = 0.04

pub data Spark { key id: Int, route: Route, age: F64 = 0.0 }

pub var flying: List<Spark> = []
var launched = 0

pub fn launch(routes: [Route]) {
  route = routes.first() else return
  if @flying.last() is some(newest) and newest.age < least_gap { return }
  @launched += 1
  @flying.push(Spark { id: @launched, route })
}

task fly {
  run while not @flying.is_empty()

  var last_frame = await Window.next_frame()
  loop {
    frame = await Window.next_frame()
    for edit spark in @flying { spark.age += (frame - last_frame) / 1000.0 }
    @flying.retain(spark => spark.age < spark.flight_time())
    last_frame = frame
  }
}

fn Spark.flight_time(self) -> F64 {
  if @route.onward is none { wire_time } else { wire_time + forward_time }
}

pub fn Spark.position(self) -> Point {
  if @age > wire_time and @route.onward is some(onward) {
    server = cast.old_server(@route.name.service)
    return geometry.forward(server, geometry.stop_of(onward)).at((@age - wire_time) / forward_time)
  }

  geometry.wire(@route.provider, geometry.stop_of(@route.first)).at(@age / wire_time)
}
