// The plan's steps: how they're added and removed, and how they're made when they fall due.
part of game

// Why a step can't be timed for a minute.
pub type BadTime = too_early | too_late

pub fn Game.check_time(self, minute: Int) -> BadTime? {
  claim (result is none) == (@world.dns.now < minute < @scenario.lease_ends_at)
  claim (result == :too_early) == (minute <= @world.dns.now)

  if minute <= @now() { return :too_early }
  if minute >= @scenario.lease_ends_at { :too_late } else { none }
}

// The id for a step that's added now. It follows those that were made too, since they may come
// back.
pub fn Game.new_step_id(self) -> Int {
  claim every timed in @plan.timed { timed.id < result }
  claim every entry in @journal {
    if entry.event is :planned(:timed(timed)) { timed.id < result }
  }

  var last = 0
  for timed in @plan.timed { last = max(last, timed.id) }
  for entry in @journal {
    if entry.event is :planned(:timed(timed)) { last = max(last, timed.id) }
  }

  last + 1
}

// Adds a step to the plan, or changes the one that has its id. Returns false if its time is
// refused.
pub fn Game.plan_step(edit self, step: Step) -> Bool {
  claim result == if step is :timed(timed) { @world.dns.now < timed.at < @scenario.lease_ends_at }
  claim if result { @plan.has(step) } else { identical(self, old self) }
  claim only_plans(old self, self, step)

  if step is :timed(timed) and @check_time(timed.at) is not none { return false }
  @plan.put(step)
  true
}

pub fn Game.remove_step(edit self, step: Step) {
  claim not @plan.has(step) and only_plans(old self, self, step)

  @plan.remove(step)
}

fn Game.carry_out_all(edit self, due: [Timed]) {
  proved require due.is_empty() or @world.dns.now < @scenario.lease_ends_at
  claim has_made(old self, self, due.map(timed => Step.timed(timed)))
  claim takes_no_time(old self, self) and stays_ready(old self, self)
  claim identical(@plan, old @plan)
  claim every service: Service {
    @world.fleet.old_one(service).is_on == (old @world).fleet.old_one(service).is_on
  }

  for done, timed in due {
    invariant has_made(old self, self, due[..done].map(it => Step.timed(it)))
    invariant takes_no_time(old self, self) and stays_ready(old self, self)
    invariant keeps_journal_true(old self, self)

    spec before = self
    @carry_out(:timed(timed))
    proof journal_stays_true(old self, before, self)
    proof made_in_turn(old self, before, self, due[..done].map(it => Step.timed(it)), [
      Step.timed(timed),
    ])
    prove due[..done + 1].map(it => Step.timed(it))
      == due[..done].map(it => Step.timed(it)) + [Step.timed(timed)]
  }
}

fn Game.retire_if_due(edit self, service: Service) {
  spec is_due = (old @plan).retires(service)
    and old @world.dns.now < old @scenario.lease_ends_at
    and (old @world).fleet.old_one(service).is_on
    and is_spare_for_good(old self, service)
  claim has_made(old self, self, retirement(old @plan, @plan, service))
  claim takes_no_time(old self, self) and @plan.timed == old @plan.timed
  claim every other: Service {
    is_going = other == service and is_due
    @plan.retires(other) == ((old @plan).retires(other) and not is_going)
      and @world.fleet.old_one(other).is_on
        == ((old @world).fleet.old_one(other).is_on and not is_going)
      and @world.can_spare(other) == (old @world).can_spare(other)
  }

  if @is_over() or not @plan.retires(service) { return }
  if @plan.wait_for(service, @world) is not none { return }
  @plan.remove(:retire(service))
  @carry_out(:retire(service))
}

// Makes a step's move, by the same rules as one that's made by hand.
pub fn Game.carry_out(edit self, step: Step) {
  spec is_too_soon = step is :retire(service) and not (old self).world.can_spare(service)
  claim if old @world.dns.now < old @scenario.lease_ends_at and not is_too_soon {
    has_made(old self, self, [step])
  } else {
    identical(self, old self)
  }

  claim takes_no_time(old self, self) and stays_ready(old self, self)

  if not @is_over() { _ = @enact(:planned(step)) }
}
