// The whole simulation: what the administrator can do, and what happens in each minute.
import ./cast { Name, Provider, Server, Service }
import ./dns { Dns, Record }
import ./drain
import ./ledger { Ledger, Message }
import ./lookup
import ./post
import ./routing { Fleet, OldServer, Route }

// The last four are about a service's old server.
pub type Move =
  | set_record(Name, Record)
  | forward(Service, Name?)
  | retire(Service)
  | pull_plug(Service)
  | switch_on(Service)

// A visit or a message, depending on the name that it's for.
pub data Trip { provider: Provider, name: Name }

pub data Visitors { new_site: Int = 0, old_site: Int = 0, lost: Int = 0 }

pub type World {
  pub readonly dns: Dns,
  pub readonly fleet: Fleet,
  pub readonly ledger: Ledger,
  pub readonly visitors: Visitors = Visitors {},
}
  // Mail waits on the old server only while that's on, and only once the staff have left it.
  claim every message in @ledger.messages {
    if message.fate == :held { @fleet.mail.is_on and @dns.now >= @fleet.moving_day }
  }
  claim every message in @ledger.messages { message.to.service == :mail }
  // These cover any method that's added later, too.
  claim every method { dns.keeps_copies((old self).dns, @dns) }
  claim every method { ledger.keeps_history((old self).ledger, @ledger) }

pub fn World.new(take dns: Dns, moving_day: Int) -> World {
  World { dns, fleet: Fleet { moving_day }, ledger: Ledger() }
}

pub fn World.now(self) -> Int { @dns.now }

// No record and no copy names the service's old server, and it holds no mail.
pub spec fn World.can_spare(self, service: Service) -> Bool { @can_spare_by(service, @dns.now) }

// The same, but for any copies that will be forgotten by this minute.
spec fn World.can_spare_by(self, service: Service, minute: Int) -> Bool {
  holds_mail = service == :mail and @ledger.messages.any(message => message.fate == :held)
  drain.is_drained_by(@dns, cast.old_server(service), minute) and not holds_mail
}

// Whether the service's old server can go. It's the only test behind the words "Ready to retire".
pub fn World.is_ready(self, service: Service) -> Bool {
  claim result == @can_spare(service)

  drain.is_drained(@dns, cast.old_server(service)) and not @holds_mail(service)
}

pub fn World.holds_mail(self, service: Service) -> Bool { service == :mail and @ledger.held() > 0 }

// Whether the message's provider sends it to the mailboxes that the staff are reading now, either
// straight or by the old server's forwarding. That's the only way for a message that's held there,
// and no way for one that never gets there. This is worded without the rules in post.stet.
spec fn reaches_staff(world: World, message: Message, was_held: Bool) -> Bool {
  old_mail = world.fleet.mail
  goes_to_old = lookup.leads_to(world.dns, message.provider, message.to, :old_mail)
  if world.dns.now < world.fleet.moving_day { return old_mail.is_on and goes_to_old }

  (not was_held and lookup.leads_to(world.dns, message.provider, message.to, :new_mail))
    or ((was_held or goes_to_old)
      and old_mail.is_on
      and old_mail.forwards_to is some(name)
      and lookup.leads_to(world.dns, message.provider, name, :new_mail))
}

proof fn retried_mail_is_read(world: World, message: Message) {
  require post.is_next_fate(world.dns, world.fleet, message, :delivered)
    and message.to.service == :mail
  require message.fate == :retrying or (message.fate == :held and world.fleet.mail.is_on)
  claim reaches_staff(world, message, message.fate == :held)
}

proof fn no_retry_is_held_once_drained(world: World, message: Message) {
  require drain.is_drained_by(world.dns, :old_mail, world.dns.now) and message.fate != :held
  claim not post.is_next_fate(world.dns, world.fleet, message, :held)
}

// Returns false, and changes nothing, for an attempt to retire a server that isn't ready.
pub fn World.apply(edit self, move: Move) -> Bool {
  claim result == not (move is :retire(service) and not (old self).is_ready(service))
  claim result or identical(self, old self)

  // Nothing that the administrator does reaches a copy that has been handed out.
  claim every provider: Provider {
    every name: Name {
      @dns.copy_at(provider, name) == old @dns.copy_at(provider, name)
    }
  }

  // A move does what it says, and nothing else.
  claim @dns.now == old @dns.now and @visitors == old @visitors
  claim @fleet.moving_day == old @fleet.moving_day
  claim every name: Name {
    @dns.record(name) == match move {
      :set_record(edited, record) if edited == name => record
      else => old @dns.record(name)
    }
  }

  claim every service: Service {
    (was, now) = (old @fleet.old_one(service), @fleet.old_one(service))
    now == match move {
      :forward(chosen, name) if chosen == service => OldServer { ..was, forwards_to: name }
      :switch_on(chosen) if chosen == service => OldServer { ..was, is_on: true }
      :pull_plug(chosen) if chosen == service => OldServer { ..was, is_on: false }
      :retire(chosen) if chosen == service and result => OldServer { ..was, is_on: false }
      else => was
    }
  }

  // Only pulling the plug touches the mail, and that bounces just what the old server held.
  claim if move == :pull_plug(:mail) {
    ledger.bounces_held(old @ledger, @ledger)
  } else {
    @ledger == old @ledger
  }

  match move {
    :set_record(name, record) => @dns.set_record(name, record)
    :forward(service, name) => @fleet.old_one(service).forwards_to = name
    :switch_on(service) => @fleet.old_one(service).is_on = true
    :retire(service) => {
      if not @is_ready(service) { return false }
      @fleet.old_one(service).is_on = false
    }
    :pull_plug(service) => {
      @fleet.old_one(service).is_on = false
      if service == :mail { @ledger.bounce_held() }
    }
  }

  true
}

// Lets a minute pass, in which these trips are made. Returns the routes that they took.
pub fn World.advance(edit self, trips: [Trip]) -> List<Route> {
  claim @dns.now == old @dns.now + 1
  claim dns.only_refreshes(old @dns, @dns)

  // Each trip takes the route that the rules give, and leaves a copy of each link that it used.
  claim @fleet == old @fleet and result.size == trips.size
  claim every i, route in result {
    route.provider == trips[i].provider
      and route.name == trips[i].name
      and routing.was_taken(@dns, @fleet, route)
  }

  // A countdown is never put back by traffic, and a drained server stays drained.
  claim drain.keeps_countdowns(old @dns, @dns)

  // No mail reaches a server from the minute that its last copy goes, so a ready one stays ready.
  claim every service: Service {
    if (old self).can_spare_by(service, @dns.now) { @can_spare(service) }
  }

  // Each message that's sent gets one new entry in the ledger, in the state that its route
  // deserves.
  claim @ledger.messages.size
    == old @ledger.messages.size + trips.count(trip => trip.name.service == :mail)
  claim @ledger.messages[old @ledger.messages.size..]
    == result.filter(route => route.name.service == :mail).map(route => Message {
      provider: route.provider,
      to: route.name,
      sent_at: @dns.now,
      fate: post.first_fate(route.ending, @fleet, @dns.now),
    })

  // Waiting mail is tried again every ten minutes, and left alone in between.
  claim every id, message in old @ledger.messages {
    fate = @ledger.messages[id].fate
    if @dns.now % 10 == 0 {
      post.is_next_fate(@dns, @fleet, message, fate)
    } else {
      fate == message.fate
    }
  }

  // The harm that must never happen: a message is counted as delivered, and nobody will read it.
  claim every id, message in @ledger.messages {
    was_delivered = id < old @ledger.messages.size and old @ledger.messages[id].fate == :delivered
    was_held = id < old @ledger.messages.size and old @ledger.messages[id].fate == :held
    if message.fate == :delivered and not was_delivered { reaches_staff(self, message, was_held) }
  }

  // Each visitor is counted once, by where the trip ended.
  claim @visitors.old_site
    == old @visitors.old_site + result.count(route => route.ending == :reached(:old_web))
  claim @visitors.new_site
    == old @visitors.new_site + result.count(route => route.ending == :reached(:new_web))
  claim @visitors.lost
    == old @visitors.lost
      + result.count(route => route.name.service == :web and route.ending is :failed(_))

  @dns.tick()
  if @dns.now % post.retry_interval == 0 { post.retry_waiting(edit @ledger, edit @dns, @fleet) }

  spec after_retries = self
  var routes = List<Route>()
  for trip in trips {
    invariant dns.only_refreshes(old @dns, @dns)
    invariant dns.only_refreshes(after_retries.dns, @dns) and @dns.now == after_retries.dns.now
    invariant @ledger.messages.size >= after_retries.ledger.messages.size
    invariant every id, message in after_retries.ledger.messages { @ledger.messages[id] == message }
    invariant every id in after_retries.ledger.messages.size..@ledger.messages.size {
      if (old self).can_spare_by(:mail, @dns.now) { @ledger.messages[id].fate != :held }
    }

    route = routing.travel(edit @dns, @fleet, trip.provider, trip.name)

    // Once its last copy has gone, no trip reaches the old mail server.
    prove if (old self).can_spare_by(:mail, @dns.now) {
      drain.is_drained_by(@dns, :old_mail, @dns.now) and route.ending != :reached(:old_mail)
    }

    match (trip.name.service, route.ending) {
      (:mail, _) => post.send(edit @ledger, route, @fleet, @dns.now)
      (:web, :reached(:old_web)) => @visitors.old_site += 1
      (:web, :reached(_)) => @visitors.new_site += 1
      (:web, :failed(_)) => @visitors.lost += 1
    }

    routes.push(route)
  }

  // The retries came first, and the trips since then haven't changed what they deserved.
  prove every id, message in old @ledger.messages {
    if @dns.now % 10 == 0 {
      post.is_next_fate(@dns, @fleet, message, @ledger.messages[id].fate)
    }
  } by {
    post.fate_stands(after_retries.dns, @dns, @fleet, message, @ledger.messages[id].fate)
  }

  // What was delivered is read, whether it's new or was waiting.
  prove every id in old @ledger.messages.size..@ledger.messages.size {
    if @ledger.messages[id].fate == :delivered { reaches_staff(self, @ledger.messages[id], false) }
  }

  prove every id, message in old @ledger.messages {
    if message.fate != :delivered and @ledger.messages[id].fate == :delivered {
      reaches_staff(self, message, message.fate == :held)
    }
  } by {
    retried_mail_is_read(self, message)
  }

  prove if (old self).can_spare_by(:mail, @dns.now) {
    every message in @ledger.messages { message.fate != :held }
  } by {
    prove drain.is_drained_by(@dns, :old_mail, @dns.now)
    prove every id, message in old @ledger.messages { @ledger.messages[id].fate != :held } by {
      no_retry_is_held_once_drained(self, message)
    }
  }

  routes
}
