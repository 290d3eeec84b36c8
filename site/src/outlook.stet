// What an old server's card says.
import ./cast { Name, Provider, Server, Service }
import ./dns { Dns }
import ./drain
import ./routing
import ./world { Trip, World }

pub type Outlook =
  // A record still names it. `soonest` is when it would be drained if that were changed now.
  | in_records(soonest: Int)
  | draining(until: Int)
  // `until` is when the last copy goes, if any still leads there.
  | holding_mail(until: Int?)
  | ready
  | retired
  | off_too_soon

pub fn of(world: World, service: Service) -> Outlook {
  spec server = cast.old_server(service)
  claim (result is :ready | :retired) == world.is_ready(service)
  claim (result is :retired | :off_too_soon) == not world.fleet.old_one(service).is_on

  // A server is never marked ready while an unexpired answer leads to it.
  claim every provider: Provider {
    every name: Name {
      if result is :ready | :retired and world.dns.copy_at(provider, name) is some(it) {
        it.target != :server(server)
      }
    }
  }

  // The harm that must never happen: a ready server is where somebody, asking for any name at any
  // provider, would be sent or forwarded.
  claim every trip: Trip {
    if result is :ready | :retired {
      not routing.route_for(world.dns, world.fleet, trip.provider, trip.name).touches(server)
    }
  }

  // The time that's given for the last copy is the very minute that the server is drained.
  claim if result is :draining(until) | :holding_mail(some(until)) {
    drain.is_drained_by(world.dns, server, until)
      and not drain.is_drained_by(world.dns, server, until - 1)
  }

  // "If you repoint now" gives the very minute too, wherever the records are then pointed.
  claim every repointed: Dns {
    if result is :in_records(soonest) and is_repointed(world.dns, repointed, server) {
      soonest >= world.dns.now
        and drain.is_drained_by(repointed, server, soonest)
        and (soonest == world.dns.now or not drain.is_drained_by(repointed, server, soonest - 1))
    }
  }

  // A running server's card names the first thing that holds it back: a record, mail or a copy.
  spec is_running = world.fleet.old_one(service).is_on
  spec is_in_records = any name: Name { world.dns.record(name).target == :server(server) }
  spec is_drained = drain.is_drained_by(world.dns, server, world.dns.now)
  spec holds_mail = service == :mail and world.ledger.messages.any(message => message.fate == :held)
  claim (result is :in_records(_)) == (is_running and is_in_records)
  claim (result is :holding_mail(_)) == (is_running and not is_in_records and holds_mail)
  claim (result is :draining(_))
    == (is_running and not is_in_records and not holds_mail and not is_drained)
  claim if result is :holding_mail(until) { (until is none) == is_drained }

  is_on = world.fleet.old_one(service).is_on
  if world.is_ready(service) {
    return if is_on { :ready } else { :retired }
  }

  if not is_on { return :off_too_soon }

  until = drain.last_forgotten_at(world.dns, cast.old_server(service))
  if not drain.records_naming(world.dns, cast.old_server(service)).is_empty() {
    return :in_records(until)
  }

  if not world.holds_mail(service) { return :draining(until) }
  :holding_mail(if until > world.now() { until } else { none })
}

// It's the same minute and the same copies are out, but no record names the server any more.
spec fn is_repointed(before: Dns, after: Dns, server: Server) -> Bool {
  after.now == before.now and every name: Name {
    after.record(name).target != :server(server) and every provider: Provider {
      after.copy_at(provider, name) == before.copy_at(provider, name)
    }
  }
}
