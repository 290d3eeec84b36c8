// Dry runs, which play a copy of the game and its plan to the end of the lease.
import ./cast { Service }
import ./events { Order }
import ./game { Game }
import ./goals { Goal }
import ./outlook
import ./rehearsal { Rehearsal }
import ./world { World }

// Mail that's still waiting when the lease ends is never delivered, so it counts too.
pub data Losses { visitors: Int, bounced: Int, waiting: Int }

pub fn Losses.is_clean(self) -> Bool { @visitors == 0 and @bounced == 0 and @waiting == 0 }

// How the game would end if this order were the last.
pub fn after(game: Game, order: Order) -> Rehearsal {
  var trial = copy game
  _ = trial.give(order)
  Rehearsal(trial)
}

// What's still to be lost on the way to a rehearsal's end.
pub fn between(today: World, end: World) -> Losses {
  // A dry run is clean just when no more visitors are lost, and the only mail that isn't delivered
  // in the end is what had bounced already.
  spec undelivered = end.ledger.messages.count(message => message.fate != :delivered)
  claim if end.ledger.bounced >= today.ledger.bounced {
    result.is_clean()
      == (end.visitors.lost == today.visitors.lost and undelivered == today.ledger.bounced)
  }

  // So if nothing has been lost yet, it says what the report will say.
  claim if today.visitors.lost == 0 and today.ledger.bounced == 0 {
    result.is_clean() == (Goal.no_visitor_lost.is_met(end) and Goal.mail_delivered.is_met(end))
  }

  Losses {
    visitors: end.visitors.lost - today.visitors.lost,
    bounced: end.ledger.bounced - today.ledger.bounced,
    waiting: end.ledger.waiting,
  }
}

// How the ending with a change compares with the ending without it.
pub type Likeness = same | same_losses | other_losses

pub fn compare(today: World, changed: Rehearsal, unchanged: Rehearsal) -> Likeness {
  claim (result == :other_losses) == (between(today, changed.end) != between(today, unchanged.end))

  // The harm that must never happen: a change is called the same, and the report then differs.
  claim if result == :same { goals.figures(changed.end) == goals.figures(unchanged.end) }

  if between(today, changed.end) != between(today, unchanged.end) { return :other_losses }
  if goals.figures(changed.end) != goals.figures(unchanged.end) { return :same_losses }
  do_servers_end_alike = Service.all.all(
    service => changed.farewell(service, today.now()) == unchanged.farewell(service, today.now())
  )
  if do_servers_end_alike { :same } else { :same_losses }
}

// The old servers that would end off too soon. They're news only if the change brings that about,
// or alters the report's figure for servers or for names.
pub fn left_off_too_soon(changed: World, unchanged: World) -> List<Service> {
  (with_it, without_it) = (goals.figures(changed), goals.figures(unchanged))
  is_altered = with_it.servers != without_it.servers or with_it.names != without_it.names
  Service.all.filter(service => {
    outlook.of(changed, service) == :off_too_soon
      and (is_altered or outlook.of(unchanged, service) != :off_too_soon)
  })
}

test "a dry run gives what then happens, and leaves out what was lost already" {
  var game = Game(:handover)
  game.run_until(game.now() + 100)
  before = copy game.world
  expect before.visitors.lost > 0 and before.ledger.bounced > 0

  predicted = between(before, after(game, :now(:switch_on(:web))).end)
  expect predicted.visitors < between(before, Rehearsal(game).end).visitors
  expect game.make(:switch_on(:web))
  game.run_until(game.scenario.lease_ends_at)
  expect game.world.visitors.lost == before.visitors.lost + predicted.visitors
  expect game.world.ledger.bounced == before.ledger.bounced + predicted.bounced
  expect game.world.ledger.waiting == predicted.waiting
}
