// What the administrator is judged on when the lease ends.
import ./cast { Name, Provider, Service }
import ./outlook
import ./routing
import ./world { World }

pub table Goal    | label: Str {
  servers_retired | "Both old servers are retired"
  names_moved     | "Every name leads to a new server"
  no_visitor_lost | "No visitor was lost"
  mail_delivered  | "Every message was delivered"
}

pub fn Goal.is_met(self, world: World) -> Bool {
  // A server that's off too soon isn't retired, and a message that's waiting isn't delivered.
  claim if self == :servers_retired {
    result == every service: Service {
      world.can_spare(service) and not world.fleet.old_one(service).is_on
    }
  }

  claim if self == :mail_delivered {
    result == every message in world.ledger.messages { message.fate == :delivered }
  }

  match self {
    :servers_retired => Service.all.all(service => outlook.of(world, service) == :retired)
    :names_moved => names_moved(world) == Name.all.size
    :no_visitor_lost => world.visitors.lost == 0
    :mail_delivered => world.ledger.delivered == world.ledger.messages.size
  }
}

// How many names lead straight to a new server, at every provider.
pub fn names_moved(world: World) -> Int {
  Name.all.count(name => Provider.all.all(provider => has_moved(world, provider, name)))
}

fn has_moved(world: World, provider: Provider, name: Name) -> Bool {
  route = routing.plan(world.dns, world.fleet, provider, name)
  route.ending == :reached(cast.new_server(name.service)) and route.onward is none
}
