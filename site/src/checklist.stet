// The usual order of a move. Each item is ticked by the state of the world, however it got there.
// Whatever is broken comes before them all.
import ./cast { Name, Provider, Server, Service }
import ./clock { hour }
import ./dns { Dns }
import ./game { Game }
import ./goals { Goal }
import ./lookup
import ./outlook
import ./routing
import ./world { World }

pub table Item | title: Str {
  shorten      | "Shorten the lifetimes"
  wait         | "Wait for moving day"
  repoint      | "Point away from the old servers"
  forward      | "Forward the old mail"
  retire       | "Retire each server once it's ready"
  finish       | "See out the lease"
}

pub fn Item.is_done(self, game: Game) -> Bool {
  match self {
    :shorten | :repoint => @names_to_edit(game.world).is_empty()
    :wait => game.now() >= game.scenario.moving_day
    :forward => game.world.is_ready(:mail) or is_forwarding_mail(game.world)
    :retire => Goal.servers_retired.is_met(game.world)
    :finish => game.is_over()
  }
}

pub type Repair = switch_on(Service) | edit_record(Name)

// What has to be mended before the clock is run.
pub fn repairs(game: Game) -> List<Repair> {
  spec is_running = game.world.dns.now < game.scenario.lease_ends_at
  claim every service: Service {
    result.has(:switch_on(service)) == (is_running and is_off_too_soon(game.world, service))
  }

  claim every name: Name {
    result.has(:edit_record(name))
      == (is_running and not leads_somewhere(game.world.dns.without_copies(), name))
  }

  if game.is_over() { return [] }
  records_alone = game.world.dns.without_copies()
  servers = Service.all.filter(service => outlook.of(game.world, service) == :off_too_soon)
  names = Name.all.filter(name => not finds_a_server(records_alone, name))
  servers.map(service => Repair.switch_on(service)) + names.map(name => Repair.edit_record(name))
}

fn finds_a_server(dns: Dns, name: Name) -> Bool {
  claim result == leads_somewhere(dns, name)

  prove every provider: Provider {
    every server: Server {
      lookup.leads_to(dns, provider, name, server)
        == (lookup.follow(dns, provider, name).destination == :server(server))
    }
  } by {
    lookup.same_beliefs_lead_alike(dns, dns, provider, name)
  }

  Provider.all.all(provider => lookup.follow(dns, provider, name).destination is :server(_))
}

// The first item that's left, unless the game is over or needs repairs. From moving day on, it's
// too late to prepare.
pub fn current(game: Game) -> Item? {
  // The harm that must never happen: it gives the usual advice while something is broken.
  claim (result is not none)
    == (game.world.dns.now < game.scenario.lease_ends_at
      and (every service: Service { not is_off_too_soon(game.world, service) })
      and every name: Name { leads_somewhere(game.world.dns.without_copies(), name) })

  if game.is_over() or not repairs(game).is_empty() { return none }
  Item.all.first_where(
    item => not item.is_done(game) and not (item == :shorten and Item.wait.is_done(game))
  )
}

spec fn is_off_too_soon(world: World, service: Service) -> Bool {
  not world.fleet.old_one(service).is_on and not world.can_spare(service)
}

// The name leads to a server at every provider, though that server may not be on.
spec fn leads_somewhere(dns: Dns, name: Name) -> Bool {
  every provider: Provider {
    any server: Server { lookup.leads_to(dns, provider, name, server) }
  }
}

// The records that stand between the administrator and this item.
pub fn Item.names_to_edit(self, world: World) -> List<Name> {
  Name.all.filter(name => {
    record = world.dns.record(name)
    names_old_server = record.target is :server(server) and server.is_old
    names_old_server and (self == :repoint or (self == :shorten and record.lifetime > hour))
  })
}

fn is_forwarding_mail(world: World) -> Bool {
  name = world.fleet.mail.forwards_to else return false
  world.fleet.mail.is_on and Provider.all.all(provider => {
    routing.route_for(world.dns, world.fleet, provider, name).ending == :reached(:new_mail)
  })
}
