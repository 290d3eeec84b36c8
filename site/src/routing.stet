// Where a visitor or a message ends up, once lookups and forwarding have had their say.
import ./cast { Name, Provider, Server, Service }
import ./dns { Dns, only_refreshes }
import ./ledger { Fault }
import ./lookup { Chain, Destination }

// A server forwards to a name and not to an address, so whoever it forwards has to look that up.
pub data OldServer { is_on: Bool = true, forwards_to: Name? = none }

// The new servers come online on moving day, and stay on.
pub data Fleet { moving_day: Int, web: OldServer = OldServer {}, mail: OldServer = OldServer {} }

pub fn Fleet.old_one(self, service: Service) -> edit OldServer {
  if service == :web { @web } else { @mail }
}

// The claims about moves and routes go through `old_one`, so it's pinned down here.
claim every fleet: Fleet {
  fleet.old_one(:web) == fleet.web and fleet.old_one(:mail) == fleet.mail
}

pub fn Fleet.is_on(self, server: Server, now: Int) -> Bool {
  if server.is_old { @old_one(server.service).is_on } else { now >= @moving_day }
}

pub fn Fleet.has_old_one_on(self) -> Bool { @web.is_on or @mail.is_on }

// A route has the lookup of the name that was asked for, and a second if that was forwarded.
pub data Route { provider: Provider, name: Name, first: Chain, onward: Chain?, ending: Ending }

pub type Ending = reached(Server) | failed(Fault)

// Whether the trip knocks at this server, on the way or at the end.
pub fn Route.touches(self, server: Server) -> Bool {
  @first.destination == :server(server) or @onward?.destination == some(:server(server))
}

pub type Course = by_old | direct | failed

pub fn Route.course(self) -> Course {
  if @ending is :failed(_) { return :failed }
  if @touches(cast.old_server(@name.service)) { :by_old } else { :direct }
}

// Whether a route is the one that the rules give. Its own provider looks up its name, and also the
// forwarding name if it comes to a running old server that has one.
pub spec fn is_route(dns: Dns, fleet: Fleet, route: Route) -> Bool {
  (service, machine) = (route.name.service, fleet.old_one(route.name.service))
  is_at_old = route.first.destination == :server(cast.old_server(service)) and machine.is_on
  lookup.is_chain(dns, route.provider, route.name, route.first)
    and if is_at_old and machine.forwards_to is some(next) {
      route.onward is some(onward)
        and lookup.is_chain(dns, route.provider, next, onward)
        and route.ending == ending_at(onward.destination, service, fleet, dns.now, true)
    } else {
      route.onward is none
        and route.ending == ending_at(route.first.destination, service, fleet, dns.now, false)
    }
}

// A server answers only for its own service: an old one while it's on, and a new one from moving
// day. To be forwarded back to the old server is to go in a circle.
pub spec fn ending_at(
  place: Destination,
  service: Service,
  fleet: Fleet,
  now: Int,
  was_forwarded: Bool,
) -> Ending {
  match (place, service) {
    (:server(:old_web), :web) if fleet.web.is_on => if was_forwarded {
      :failed(:circle)
    } else {
      :reached(:old_web)
    }
    (:server(:old_mail), :mail) if fleet.mail.is_on => if was_forwarded {
      :failed(:circle)
    } else {
      :reached(:old_mail)
    }
    (:server(:new_web), :web) if now >= fleet.moving_day => :reached(:new_web)
    (:server(:new_mail), :mail) if now >= fleet.moving_day => :reached(:new_mail)
    (:server(_), _) => :failed(:no_answer)
    (:no_such_name, _) => :failed(:no_such_name)
    (:circle, _) => :failed(:circle)
  }
}

// Whether someone has taken the route in this minute, and left a copy of each link that it used.
pub spec fn was_taken(dns: Dns, fleet: Fleet, route: Route) -> Bool {
  is_route(dns, fleet, route)
    and lookup.is_remembered(dns, route.provider, route.first)
    and if route.onward is some(onward) { lookup.is_remembered(dns, route.provider, onward) }
}

// A route that was right earlier in the minute is still right after other trips.
pub proof fn route_stands(before: Dns, after: Dns, fleet: Fleet, route: Route) {
  require only_refreshes(before, after) and after.now == before.now
  claim is_route(after, fleet, route) == is_route(before, fleet, route)

  lookup.chain_stands(before, after, route.provider, route.name, route.first)

  // So does the forwarding name's chain, if there is one.
  if route.onward is some(onward) and fleet.old_one(route.name.service).forwards_to is some(next) {
    lookup.chain_stands(before, after, route.provider, next, onward)
  }
}

// The route that someone at this provider would take now. Nothing is remembered.
pub fn route_for(dns: Dns, fleet: Fleet, provider: Provider, name: Name) -> Route {
  claim result.provider == provider and result.name == name and is_route(dns, fleet, result)
  claim every server: Server {
    if result.touches(server) {
      any last: Name { dns.belief(provider, last) == :server(server) }
    }
  }

  claim if result.ending is :reached(server) {
    result.touches(server) and server.service == name.service and fleet.is_on(server, dns.now)
  }

  first = lookup.follow(dns, provider, name)
  ending = knock(fleet, dns.now, first, name.service)
  old_server = cast.old_server(name.service)
  if ending == :reached(old_server) and fleet.old_one(name.service).forwards_to is some(next) {
    onward = lookup.follow(dns, provider, next)
    second = knock_onward(fleet, dns.now, onward, name.service)
    return Route { provider, name, first, onward, ending: second }
  }

  Route { provider, name, first, onward: none, ending }
}

fn knock(fleet: Fleet, now: Int, chain: Chain, service: Service) -> Ending {
  match chain.destination {
    :server(server) if server.service == service and fleet.is_on(server, now) => :reached(server)
    :server(_) => :failed(:no_answer)
    :no_such_name => :failed(:no_such_name)
    :circle => :failed(:circle)
  }
}

// What the old server has forwarded mustn't come back to it.
fn knock_onward(fleet: Fleet, now: Int, chain: Chain, service: Service) -> Ending {
  ending = knock(fleet, now, chain, service)
  if ending == :reached(cast.old_server(service)) { :failed(:circle) } else { ending }
}

// A real trip, after which the provider remembers every link that it used.
pub fn travel(edit dns: Dns, fleet: Fleet, provider: Provider, name: Name) -> Route {
  claim result == route_for(old dns, fleet, provider, name) and was_taken(dns, fleet, result)
  claim only_refreshes(old dns, dns) and dns.now == old dns.now

  route = route_for(dns, fleet, provider, name)
  lookup.remember(edit dns, provider, route.first)
  if route.onward is some(onward) { lookup.remember(edit dns, provider, onward) }
  proof route_stands(old dns, dns, fleet, route)
  route
}

// The trip of a message that the old mail server forwards to this name. It needs a mail server,
// whatever the name is for.
pub fn relay(edit dns: Dns, fleet: Fleet, provider: Provider, name: Name) -> Ending {
  claim was_relayed(dns, fleet, provider, name, result)
  claim only_refreshes(old dns, dns) and dns.now == old dns.now

  chain = lookup.follow(dns, provider, name)
  lookup.remember(edit dns, provider, chain)
  knock_onward(fleet, dns.now, chain, :mail)
}

// Whether this provider has looked the name up in this minute, remembered each link, and found
// this.
pub spec fn was_relayed(
  dns: Dns,
  fleet: Fleet,
  provider: Provider,
  name: Name,
  ending: Ending,
) -> Bool {
  any chain: Chain {
    lookup.is_chain(dns, provider, name, chain)
      and lookup.is_remembered(dns, provider, chain)
      and ending == ending_at(chain.destination, :mail, fleet, dns.now, true)
  }
}
