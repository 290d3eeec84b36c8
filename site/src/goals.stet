// What the administrator is judged on when the lease ends.
import ./cast { Name, Provider, Service }
import ./dns { Dns }
import ./lookup
import ./outlook
import ./routing { Fleet }
import ./world { World }

pub table Goal    | label: Str {
  servers_retired | "Both old servers are retired"
  names_moved     | "Every name leads to a new server"
  no_visitor_lost | "No visitor was lost"
  mail_delivered  | "Every message was delivered"
}

pub fn Goal.is_met(self, world: World) -> Bool {
  // A server that's off too soon isn't retired, and a message that's waiting isn't delivered.
  claim if self == :servers_retired {
    result == every service: Service {
      world.can_spare(service) and not world.fleet.old_one(service).is_on
    }
  }

  claim if self == :mail_delivered {
    result == every message in world.ledger.messages { message.fate == :delivered }
  }

  // The names have moved when they lead to the new servers both today and by the records alone.
  claim every later: Dns {
    if self == :names_moved and has_run_out(world.dns, later) {
      result
        == (world.dns.now >= world.fleet.moving_day
          and leads_to_new_servers(world.dns)
          and leads_to_new_servers(later))
    }
  }

  proof all_have_moved(world.dns, world.dns, world.fleet)
  prove every later: Dns {
    if has_run_out(world.dns, later) {
      (every name: Name { has_moved(world.dns.without_copies(), world.fleet, name) })
        == (world.dns.now >= world.fleet.moving_day and leads_to_new_servers(later))
    }
  } by {
    all_have_moved(world.dns.without_copies(), later, world.fleet)
  }

  match self {
    :servers_retired => Service.all.all(service => outlook.of(world, service) == :retired)
    :names_moved => names_moved(world) == Name.all.size
    :no_visitor_lost => world.visitors.lost == 0
    :mail_delivered => world.ledger.delivered == world.ledger.messages.size
  }
}

// Every number that the report gives.
pub data Figures { servers: Int, names: Int, served: Int, lost: Int, delivered: Int, sent: Int }

pub fn figures(world: World) -> Figures {
  Figures {
    servers: Service.all.count(service => outlook.of(world, service) == :retired),
    names: names_moved(world),
    served: world.visitors.new_site + world.visitors.old_site,
    lost: world.visitors.lost,
    delivered: world.ledger.delivered,
    sent: world.ledger.messages.size,
  }
}

// The records are the same, and no provider holds a copy any more.
spec fn has_run_out(today: Dns, later: Dns) -> Bool {
  every name: Name {
    later.record(name) == today.record(name)
      and every provider: Provider { later.copy_at(provider, name) is none }
  }
}

spec fn leads_to_new_servers(dns: Dns) -> Bool {
  every name: Name {
    every provider: Provider {
      lookup.leads_to(dns, provider, name, if name.service == :web { :new_web } else { :new_mail })
    }
  }
}

// How many names lead straight to a new server at every provider, and will when the copies are
// gone.
pub fn names_moved(world: World) -> Int {
  records_alone = world.dns.without_copies()
  Name.all.count(
    name => has_moved(world.dns, world.fleet, name) and has_moved(records_alone, world.fleet, name)
  )
}

fn has_moved(dns: Dns, fleet: Fleet, name: Name) -> Bool {
  Provider.all.all(provider => {
    route = routing.route_for(dns, fleet, provider, name)
    route.ending == :reached(cast.new_server(name.service)) and route.onward is none
  })
}

// What `has_moved` finds holds wherever the providers believe the same things.
proof fn all_have_moved(dns: Dns, alike: Dns, fleet: Fleet) {
  require every provider: Provider {
    every name: Name { dns.belief(provider, name) == alike.belief(provider, name) }
  }

  claim (every name: Name { has_moved(dns, fleet, name) })
    == (dns.now >= fleet.moving_day and leads_to_new_servers(alike))

  prove every name: Name {
    every provider: Provider {
      server = cast.new_server(name.service)
      route = routing.route_for(dns, fleet, provider, name)
      (route.ending == :reached(server) and route.onward is none)
        == (dns.now >= fleet.moving_day and lookup.leads_to(alike, provider, name, server))
    }
  } by {
    lookup.same_beliefs_lead_alike(dns, alike, provider, name)
  }

  prove every name: Name {
    has_moved(dns, fleet, name)
      == (dns.now >= fleet.moving_day and every provider: Provider {
        lookup.leads_to(alike, provider, name, cast.new_server(name.service))
      })
  }
}
