// Where everyone would be sent right now, gathered up for the console to draw.
import ./cast { Name, Provider, Server }
import ./game { Game }
import ./geometry { Stop, stop_of }
import ./ledger { Fault }
import ./routing { Course, Route }

// A route from each provider for each name that the public is using.
pub fn routes(game: Game) -> List<Route> {
  names = Name.all.filter(name => game.scenario.is_in_use(name, game.now()))
  Provider.all.flat_map(provider => {
    names.map(name => routing.route_for(game.world.dns, game.world.fleet, provider, name))
  })
}

pub data Wire { provider: Provider, stop: Stop, course: Course }

// Each wire on the map, with the number of names that lead along it.
pub fn wires(all_routes: [Route]) -> Map<Wire, Int> {
  var counts = Map<Wire, Int>()
  for route in all_routes {
    wire = Wire { provider: route.provider, stop: stop_of(route.first), course: route.course() }
    counts.get_or_insert(wire, 0) += 1
  }

  counts
}

pub data Forward { server: Server, stop: Stop, course: Course }

// Each way in which someone is being forwarded.
pub fn forwards(all_routes: [Route]) -> List<Forward> {
  var found = List<Forward>()
  for route in all_routes {
    onward = route.onward else continue
    server = cast.old_server(route.name.service)
    forward = Forward { server, stop: stop_of(onward), course: route.course() }
    if not found.has(forward) { found.push(forward) }
  }

  found
}

pub data Outage { name: Name, fault: Fault, providers: Int }

// Each way in which a name is failing, with the number of providers that it fails at.
pub fn outages(all_routes: [Route]) -> List<Outage> {
  var found = List<Outage>()
  for name in Name.all {
    for fault in Fault.all {
      providers = all_routes.count(route => route.name == name and route.ending == :failed(fault))
      if providers > 0 { found.push(Outage { name, fault, providers }) }
    }
  }

  found
}
