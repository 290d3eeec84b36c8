// One minute of the game, from the top down: its traffic, what the journal says of that, and then
// the plan's steps.
part of game

// Lets a minute pass, unless the lease has ended: first its traffic, and then the plan's steps.
// Returns the routes that were taken in it.
pub fn Game.play_minute(edit self) -> List<Route> {
  spec is_running = old @world.dns.now < old @scenario.lease_ends_at
  claim @world.dns.now == old @world.dns.now + if is_running { 1 } else { 0 }
  claim is_running or identical(self, old self)
  claim @scenario == old @scenario and are_new_entries_current(old self, self)
  claim stays_ready(old self, self)
  claim @world.ledger.messages.size
    == old @world.ledger.messages.size + result.count(route => route.name.service == :mail)

  // The steps for this minute leave the plan, and no others do.
  claim @plan.timed == (old @plan.timed).filter(timed => timed.at != @world.dns.now)

  // After the traffic, each step that left is entered once, in order, and does what its move does.
  claim if is_running {
    has_made(after_traffic(old self), self, steps_that_left(old @plan, @plan, @world.dns.now))
  }

  // A retirement is made exactly when it has nothing to wait for, and the lease hasn't ended.
  claim every service: Service {
    is_due = @world.dns.now < @scenario.lease_ends_at
      and (old @world).fleet.old_one(service).is_on
      and is_spare_for_good(self, service)
    @plan.retires(service) == ((old @plan).retires(service) and not is_due)
  }

  // The harm that must never happen: a server goes off unasked, or while it is or will be needed.
  claim every service: Service {
    if (old @world).fleet.old_one(service).is_on and not @world.fleet.old_one(service).is_on {
      (old @plan).retires(service) and is_spare_for_good(self, service)
    }
  }

  if @is_over() { return [] }

  // The steps come out first, since a game can't be in a minute that its plan still has a step for.
  due = @plan.take_due(@now() + 1)
  routes = @play_traffic()
  spec arrived = self
  @carry_out_all(due)
  spec changed = self
  @retire_if_due(:web)
  spec web_gone = self
  @retire_if_due(:mail)

  // Each of those stages keeps the journal true and makes its own steps, so together they do too.
  prove identical(arrived, after_traffic(old self))
  prove keeps_journal_true(old self, arrived) and stays_ready(old self, arrived)
  proof journal_stays_true(old self, arrived, changed)
  proof journal_stays_true(old self, changed, web_gone)
  proof journal_stays_true(old self, web_gone, self)
  spec timed_steps = due.map(timed => Step.timed(timed))
  spec web_steps = retirement(old @plan, @plan, :web)
  spec mail_steps = retirement(old @plan, @plan, :mail)
  proof made_in_turn(arrived, changed, web_gone, timed_steps, web_steps)
  proof made_in_turn(arrived, web_gone, self, timed_steps + web_steps, mail_steps)
  routes
}

// The minute's traffic, and what the journal has to say of it.
fn Game.play_traffic(edit self) -> List<Route> {
  proved require every timed in @plan.timed { timed.at != @world.dns.now + 1 }
  claim identical(@plan, old @plan) and @scenario == old @scenario

  // Just one minute passes. No record or server changes, and each message is entered once.
  spec is_running = old @world.dns.now < old @scenario.lease_ends_at
  claim @world.dns.now == old @world.dns.now + if is_running { 1 } else { 0 }
  claim dns.only_refreshes(old @world.dns, @world.dns) and @world.fleet == old @world.fleet
  claim @world.ledger.messages.size
    == old @world.ledger.messages.size + result.count(route => route.name.service == :mail)

  // What happens is entered under the minute that it happens in.
  claim are_new_entries_current(old self, self)

  // The journal says that a running server is ready in the very minute that it becomes so.
  claim every service: Service {
    is_noted(old self, self, :ready(service))
      == (@world.fleet.old_one(service).is_on
        and @world.can_spare(service)
        and not (old self).world.can_spare(service))
  }

  // If the last copy goes while it still holds mail, the journal says that instead.
  claim every service: Service {
    server = cast.old_server(service)
    is_noted(old self, self, :drained(service))
      == (@world.fleet.old_one(service).is_on
        and not @world.can_spare(service)
        and drain.is_drained_by(@world.dns, server, @world.dns.now)
        and not drain.is_drained_by(old @world.dns, server, old @world.dns.now))
  }

  // So what the journal has said stays true while time passes.
  claim every service: Service {
    if (old self).world.can_spare(service) { @world.can_spare(service) }
  }

  // There's a warning an hour before the lease ends, just if either old server is still on.
  claim is_noted(old self, self, :last_hour)
    == (@world.dns.now == @scenario.lease_ends_at - 60
      and any service: Service { @world.fleet.old_one(service).is_on })

  // Nobody waits out a countdown only to find that the server still can't go.
  claim every service: Service {
    if outlook.of((old self).world, service) == :draining(@world.dns.now) {
      outlook.of(@world, service) == :ready
    }
  }

  // The harm that must never happen: a trip fails or a message bounces, and nobody is told.
  claim every route in result {
    if route.ending is :failed(fault) { tells_of(@journal, route.name.service, fault) }
  }

  claim every id, message in old @world.ledger.messages {
    if message.fate is :retrying | :held and @world.ledger.messages[id].fate is :bounced(fault) {
      tells_of(@journal, :mail, fault)
    }
  }

  if @is_over() { return [] }
  (web_before, mail_before) = (@progress(:web), @progress(:mail))
  waiting = @world.ledger.waiting_ids()
  routes = @world.advance(traffic.trips_at(@scenario, @now() + 1))
  tallies.add_minute(edit @tallies, @now(), routes)

  if @now() == @scenario.moving_day { @note(:moving_day) }
  @note_bounces(waiting)
  @note_failed_trips(routes)
  spec trouble_noted = self
  @note_progress(:web, web_before)
  spec web_noted = self
  @note_progress(:mail, mail_before)
  spec both_noted = self
  @note_lease()

  // Those calls all come after the clock has moved on.
  prove are_new_entries_current(old self, trouble_noted)

  // Each kind of news is noted by just one of those calls.
  prove every event: Event {
    if is_noted(old self, trouble_noted, event) { event is :moving_day | :trouble(_, _) }
  }

  proof noted_in_turn(old self, trouble_noted, web_noted)
  proof noted_in_turn(old self, web_noted, both_noted)
  proof noted_in_turn(old self, both_noted, self)

  // Each failure began a spell or kept one going, and every spell has its entry.
  prove every route in routes {
    if route.ending is :failed(fault) { @last_failures.has((route.name.service, fault)) }
  }

  // So did each waiting message that bounced.
  prove every id, message in old @world.ledger.messages {
    if message.fate is :retrying | :held and @world.ledger.messages[id].fate is :bounced(fault) {
      @last_failures.has((:mail, fault))
    }
  }

  prove every service: Service {
    every fault: Fault {
      if @last_failures.has((service, fault)) { tells_of(@journal, service, fault) }
    }
  }

  routes
}

// How close a running old server has come to being ready.
fn Game.progress(self, service: Service) -> Event? {
  if not @world.fleet.old_one(service).is_on { return none }
  if not drain.is_drained(@world.dns, cast.old_server(service)) { return none }
  if @world.is_ready(service) { :ready(service) } else { :drained(service) }
}

fn Game.note_progress(edit self, service: Service, before: Event?) {
  claim identical(@world, old @world) and @scenario == old @scenario
  claim identical(@last_failures, old @last_failures) and are_new_entries_current(old self, self)
  claim every event: Event {
    is_noted(old self, self, event) == (@progress(service) == event and before != event)
  }

  if @progress(service) is some(event) and before != event { @note(event) }
}

fn Game.note_lease(edit self) {
  claim identical(@world, old @world) and @scenario == old @scenario
  claim identical(@last_failures, old @last_failures) and are_new_entries_current(old self, self)
  claim every event: Event {
    is_noted(old self, self, event) == match event {
      :last_hour => @now() == @scenario.lease_ends_at - hour and @world.fleet.has_old_one_on()
      :lease_ended => @is_over()
      else => false
    }
  }

  is_last_hour = @now() == @scenario.lease_ends_at - hour
  if is_last_hour and @world.fleet.has_old_one_on() { @note(:last_hour) }
  if @is_over() { @note(:lease_ended) }
}
