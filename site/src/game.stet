// One attempt at a scenario: the world, and the story of what has happened in it. This file
// has the game itself and the making of a move, and each of its parts has one other subject.
import ./cast { Name, Provider, Service }
import ./clock { hour }
import ./dns { Record }
import ./drain
import ./events { Edit, Entry, Event, Order }
import ./ledger { Fault }
import ./outlook
import ./plan { Plan, Step, Timed }
import ./routing { Route }
import ./scenario { Scenario }
import ./tallies { Tally }
import ./traffic
import ./world { Move, Trip, World }

part game/minute, game/running, game/steps, game/edits, game/trouble, game/specs, game/lemmas

pub type Game {
  pub readonly scenario: Scenario,
  pub readonly world: World,
  pub readonly plan: Plan = Plan(),
  pub readonly journal: List<Entry> = [],
  pub readonly tallies: List<Tally> = [],
  // The edits that haven't been taken back, oldest first.
  standing: List<Edit> = [],
  last_failures: Map<(Service, Fault), Int> = Map(),
}
  claim every spell, _ in @last_failures { tells_of(@journal, spell.0, spell.1) }
  // No step is left behind by the clock, or timed for when nothing can be done.
  claim every timed in @plan.timed { @world.dns.now < timed.at < @scenario.lease_ends_at }
  // The journal tells what each record says, and what it said before each edit that stands.
  claim every name: Name {
    @world.dns.record(name) == last_said(@scenario, @journal, name)
  }
  claim every it in @standing {
    it.position < @journal.size
      and stands(@journal, it.position, it.name)
      and it.before == last_said(@scenario, @journal[..it.position], it.name)
  }
  // No edit that stands is missing from the list, or out of its place.
  claim every position in 0..@journal.size {
    if edited_name(@journal[position].event) is not none and not is_taken_back(@journal, position) {
      @standing.any(it => it.position == position)
    }
  }
  claim every later in 0..@standing.size {
    every earlier in 0..later { @standing[earlier].position < @standing[later].position }
  }
  claim every entry in @journal {
    if entry.event is :took_back(taken) { taken.position < @journal.size }
  }
  // However a game is played, it never cuts a copy short or rewrites the ledger.
  claim every method { dns.keeps_copies((old self).world.dns, @world.dns) }
  claim every method { ledger.keeps_history((old self).world.ledger, @world.ledger) }
  claim every method { keeps_journal_true(old self, self) }

pub fn Game.new(chosen: Scenario) -> Game {
  var game = Game { scenario: chosen, world: chosen.opening() }
  for move in chosen.inherited_moves() { _ = game.enact(:inherited(move)) }
  game
}

pub fn Game.now(self) -> Int { @world.now() }

pub fn Game.is_over(self) -> Bool { @now() >= @scenario.lease_ends_at }

// Returns false if the order was refused.
pub fn Game.give(edit self, order: Order) -> Bool {
  match order {
    :now(move) => @make(move)
    :later(step) => @plan_step(step)
    :take_back(name) => @take_back(name)
  }
}

// Returns false if the move was refused.
pub fn Game.make(edit self, move: Move) -> Bool {
  spec is_too_soon = move is :retire(service) and not (old self).world.can_spare(service)
  claim result == (old @world.dns.now < old @scenario.lease_ends_at and not is_too_soon)
  claim result or identical(self, old self)

  // A move takes no time, so it can't run a copy out.
  claim @world.dns.now == old @world.dns.now
  claim if result { identical(@world, moved(old @world, move)) }
  claim identical(@plan, old @plan)

  not @is_over() and @enact(:made(move))
}

// Every move is made and entered here, whoever makes it. Returns false if it was refused.
fn Game.enact(edit self, take event: Event) -> Bool {
  proved require event.move() is not none
  proved require if event is :took_back(taken) { @standing.has(taken) }

  move = event.move() else panic("the event has no move")
  if event is :took_back(taken) {
    @standing.retain(other => other != taken)
  } else if move is :set_record(name, _) {
    @standing.push(Edit { position: @journal.size, name, before: @world.dns.record(name) })
  }

  // Only a retirement is ever refused, and that has changed nothing above.
  if not @world.apply(move) { return false }

  // What still fails after a move is news, since the move may have caused it or failed to mend it.
  @last_failures.clear()
  @journal.push(Entry { at: @world.now(), event })
  true
}

fn Game.note(edit self, take event: Event) {
  proved require event.move() is none
  proved require if event is :ready(service) { @world.can_spare(service) }

  @journal.push(Entry { at: @now(), event })
}
