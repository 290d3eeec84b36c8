// The terms in which the game's claims are stated. They restate the code on purpose, so that one
// slip can't change both, and the game never runs them.
part of game

// The records and their edits.

// What the record says once these entries have been made.
spec fn last_said(chosen: Scenario, entries: [Entry], name: Name) -> Record {
  last = entries.last() else return chosen.zone()[Int(name)]
  if last.event.move() is some(:set_record(it, record)) and it == name { return record }
  last_said(chosen, entries[..entries.size - 1], name)
}

// Taking an edit back isn't itself an edit.
spec fn edited_name(event: Event) -> Name? {
  match event {
    :made(:set_record(name, _)) | :inherited(:set_record(name, _)) => name
    :planned(:timed(Timed { change: :set_record(name, _), .. })) => name
    else => none
  }
}

spec fn is_taken_back(journal: [Entry], position: Int) -> Bool {
  any entry in journal {
    entry.event is :took_back(taken) and taken.position == position
  }
}

// The entry is an edit of this record, and hasn't been taken back.
spec fn stands(journal: [Entry], position: Int, name: Name) -> Bool {
  edited_name(journal[position].event) == name and not is_taken_back(journal, position)
}

// The journal's news.

// The journal only grows, and a new entry calls a server ready only if it is, or if a later one
// says that the plan has pointed a record back at it.
spec fn keeps_journal_true(before: Game, after: Game) -> Bool {
  after.journal.starts_with(before.journal)
    and every position in before.journal.size..after.journal.size {
      if after.journal[position].event is :ready(service) {
        is_ready_or_pointed_back(after, position, service)
      }
    }
}

spec fn is_ready_or_pointed_back(game: Game, since: Int, service: Service) -> Bool {
  game.world.can_spare(service) or any later in 0..game.journal.size {
    later >= since
      and game.journal[later].event is :planned(:timed(timed))
      and timed.points_at(service)
  }
}

// A ready server stays ready, unless a new entry says that the plan has pointed a record at it.
spec fn stays_ready(before: Game, after: Game) -> Bool {
  every service: Service {
    if before.world.can_spare(service) {
      is_ready_or_pointed_back(after, before.journal.size, service)
    }
  }
}

spec fn is_noted(before: Game, after: Game, event: Event) -> Bool {
  any position in before.journal.size..after.journal.size { after.journal[position].event == event }
}

// The clock is still in the minute of each new entry.
spec fn are_new_entries_current(before: Game, after: Game) -> Bool {
  every position in before.journal.size..after.journal.size {
    after.journal[position].at == after.world.dns.now
  }
}

// Since the last move, by hand or by the plan, the journal has said that this service fails so.
spec fn tells_of(journal: [Entry], service: Service, fault: Fault) -> Bool {
  any position in 0..journal.size {
    journal[position].event is :trouble(trip, told)
      and (trip.name.service, told) == (service, fault)
      and every later in position..journal.size {
        journal[later].event is not :made(_) | :planned(_) | :took_back(_)
      }
  }
}

spec fn only_notes_trouble(before: Game, after: Game) -> Bool {
  identical(after.world, before.world)
    and after.scenario == before.scenario
    and are_new_entries_current(before, after)
    and every spell, _ in before.last_failures { after.last_failures.has(spell) }
    and every position in before.journal.size..after.journal.size {
      after.journal[position].event is :trouble(_, _)
    }
}

// The plan's steps.

// Nothing has changed but this step of the plan.
spec fn only_plans(before: Game, after: Game, step: Step) -> Bool {
  identical(after.world, before.world)
    and after.journal == before.journal
    and after.scenario == before.scenario
    and every other: Step {
      plan.are_one(other, step) or after.plan.has(other) == before.plan.has(other)
    }
}

// The server is ready, and no step in the plan would point a record at it.
spec fn is_spare_for_good(game: Game, service: Service) -> Bool {
  game.world.can_spare(service) and every timed in game.plan.timed { not timed.points_at(service) }
}

// The minute's timed steps in the order that they were added, and then the retirements that went.
spec fn steps_that_left(before: Plan, after: Plan, minute: Int) -> [Step] {
  before.timed.filter(timed => timed.at == minute).map(timed => Step.timed(timed))
    + retirement(before, after, :web)
    + retirement(before, after, :mail)
}

spec fn retirement(before: Plan, after: Plan, service: Service) -> [Step] {
  if before.retires(service) and not after.retires(service) { [Step.retire(service)] } else { [] }
}

// The journal has gained just these steps, and the world is as their moves leave it.
spec fn has_made(before: Game, after: Game, steps: [Step]) -> Bool {
  identical(after.world, moved_by(before.world, steps))
    and after.journal.starts_with(before.journal)
    and after.journal.size == before.journal.size + steps.size
    and every i, step in steps {
      after.journal[before.journal.size + i].event == :planned(step)
    }
}

spec fn moved_by(world: World, steps: [Step]) -> World {
  last = steps.last() else return world
  moved(moved_by(world, steps[..steps.size - 1]), last.move())
}

spec fn takes_no_time(before: Game, after: Game) -> Bool {
  after.world.dns.now == before.world.dns.now
    and after.world.ledger == before.world.ledger
    and after.scenario == before.scenario
    and are_new_entries_current(before, after)
}

// Playing ahead.

// The game as it will be when the lease ends, if nothing more is done.
pub spec fn ending(game: Game) -> Game {
  after_minutes(game, game.scenario.lease_ends_at - game.world.dns.now)
}

spec fn after_minutes(game: Game, minutes: Int) -> Game {
  if minutes <= 0 { game } else { after_minutes(a_minute_later(game), minutes - 1) }
}

// A claim can't call a function that edits, so these three do that to a copy.
fn a_minute_later(game: Game) -> Game {
  var next = copy game
  _ = next.play_minute()
  next
}

fn moved(world: World, move: Move) -> World {
  var next = copy world
  _ = next.apply(move)
  next
}

fn after_traffic(game: Game) -> Game {
  var next = copy game
  _ = next.plan.take_due(next.now() + 1)
  _ = next.play_traffic()
  next
}
