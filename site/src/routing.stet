// Where a visitor or a message ends up, once lookups and forwarding have had their say.
import ./cast { Name, Provider, Server, Service }
import ./dns { Dns }
import ./ledger { Fault }
import ./lookup { Chain }

// A server forwards to a name and not to an address, so whoever it forwards has to look that up.
pub data OldServer { is_on: Bool = true, forwards_to: Name? = none }

// The new servers come online on moving day, and stay on.
pub data Fleet { moving_day: Int, web: OldServer = OldServer {}, mail: OldServer = OldServer {} }

pub fn Fleet.old_one(self, service: Service) -> edit OldServer {
  if service == :web { @web } else { @mail }
}

// The claims about moves and routes go through `old_one`, so it's pinned down here.
claim every fleet: Fleet {
  fleet.old_one(:web) == fleet.web and fleet.old_one(:mail) == fleet.mail
}

pub fn Fleet.is_on(self, server: Server, now: Int) -> Bool {
  if server.is_old { @old_one(server.service).is_on } else { now >= @moving_day }
}

// A route has the lookup of the name that was asked for, and a second if that was forwarded.
pub data Route { provider: Provider, name: Name, first: Chain, onward: Chain?, ending: Ending }

pub type Ending = reached(Server) | failed(Fault)

// Whether the trip knocks at this server, on the way or at the end.
pub fn Route.touches(self, server: Server) -> Bool {
  @first.destination == :server(server) or @onward?.destination == some(:server(server))
}

pub type Course = by_old | direct | failed

pub fn Route.course(self) -> Course {
  if @ending is :failed(_) { return :failed }
  if @touches(cast.old_server(@name.service)) { :by_old } else { :direct }
}

// The route that someone at this provider would take now. Nothing is remembered.
pub fn plan(dns: Dns, fleet: Fleet, provider: Provider, name: Name) -> Route {
  claim result.provider == provider and result.name == name
  claim every server: Server {
    if result.touches(server) {
      any last: Name { dns.belief(provider, last) == :server(server) }
    }
  }

  claim if result.ending is :reached(server) {
    result.touches(server) and server.service == name.service and fleet.is_on(server, dns.now)
  }

  first = lookup.follow(dns, provider, name)
  ending = knock(fleet, dns.now, first, name.service)
  old_server = cast.old_server(name.service)
  if ending == :reached(old_server) and fleet.old_one(name.service).forwards_to is some(next) {
    onward = lookup.follow(dns, provider, next)
    second = knock_onward(fleet, dns.now, onward, name.service)
    return Route { provider, name, first, onward, ending: second }
  }

  Route { provider, name, first, onward: none, ending }
}

fn knock(fleet: Fleet, now: Int, chain: Chain, service: Service) -> Ending {
  match chain.destination {
    :server(server) if server.service == service and fleet.is_on(server, now) => :reached(server)
    :server(_) => :failed(:no_answer)
    :no_such_name => :failed(:no_such_name)
    :circle => :failed(:circle)
  }
}

// What the old server has forwarded mustn't come back to it.
fn knock_onward(fleet: Fleet, now: Int, chain: Chain, service: Service) -> Ending {
  ending = knock(fleet, now, chain, service)
  if ending == :reached(cast.old_server(service)) { :failed(:circle) } else { ending }
}

// A real trip, after which the provider remembers every link that it used.
pub fn travel(edit dns: Dns, fleet: Fleet, provider: Provider, name: Name) -> Route {
  route = plan(dns, fleet, provider, name)
  lookup.remember(edit dns, provider, route.first)
  if route.onward is some(onward) { lookup.remember(edit dns, provider, onward) }
  route
}

// The trip of a message that the old mail server forwards to this name. It needs a mail server,
// whatever the name is for.
pub fn relay(edit dns: Dns, fleet: Fleet, provider: Provider, name: Name) -> Ending {
  chain = lookup.follow(dns, provider, name)
  lookup.remember(edit dns, provider, chain)
  knock_onward(fleet, dns.now, chain, :mail)
}
