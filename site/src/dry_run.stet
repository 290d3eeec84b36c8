// Dry runs, which play a copy of the game and its plan to the end of the lease. What the page says
// of one is in dry_run_panel.stet.
import ./cast { Service }
import ./events { Order }
import ./game { Game }
import ./goals { Figures, Goal }
import ./outlook
import ./rehearsal { Rehearsal }
import ./world { World }

// Mail that's still waiting when the lease ends is never delivered, so it counts too.
pub data Losses { visitors: Int, bounced: Int, waiting: Int }

pub fn Losses.is_clean(self) -> Bool { @visitors == 0 and @bounced == 0 and @waiting == 0 }

// How the game would end if this order were the last.
pub fn after(game: Game, order: Order) -> Rehearsal {
  var trial = copy game
  _ = trial.give(order)
  Rehearsal(trial)
}

// What's still to be lost on the way to a rehearsal's end.
pub fn between(today: World, end: World) -> Losses {
  // A dry run is clean just when no more visitors are lost, and the only mail that isn't delivered
  // in the end is what had bounced already.
  spec undelivered = end.ledger.messages.count(message => message.fate != :delivered)
  claim if end.ledger.bounced >= today.ledger.bounced {
    result.is_clean()
      == (end.visitors.lost == today.visitors.lost and undelivered == today.ledger.bounced)
  }

  // So if nothing has been lost yet, it says what the report will say.
  claim if today.visitors.lost == 0 and today.ledger.bounced == 0 {
    result.is_clean() == (Goal.no_visitor_lost.is_met(end) and Goal.mail_delivered.is_met(end))
  }

  Losses {
    visitors: end.visitors.lost - today.visitors.lost,
    bounced: end.ledger.bounced - today.ledger.bounced,
    waiting: end.ledger.waiting,
  }
}

pub type Likeness = same | same_losses | other_losses

// How the ending with a change compares with the ending without it.
pub data Comparison {
  likeness: Likeness,
  losses: Losses,
  losses_without: Losses,
  figures: Figures,
  figures_without: Figures,
  // The goals for which those figures differ.
  altered: List<Goal>,
  // The old servers to warn of.
  off_too_soon: List<Service>,
}

pub fn compare(today: World, changed: Rehearsal, unchanged: Rehearsal) -> Comparison {
  claim result.losses == between(today, changed.end)
  claim result.losses_without == between(today, unchanged.end)
  claim (result.likeness == :other_losses) == (result.losses != result.losses_without)

  // The harm that must never happen: a change is called the same, and the report then differs.
  claim if result.likeness == :same { goals.figures(changed.end) == goals.figures(unchanged.end) }

  (losses, losses_without) = (between(today, changed.end), between(today, unchanged.end))
  (figures, figures_without) = (goals.figures(changed.end), goals.figures(unchanged.end))
  altered = Goal.all.filter(goal => is_altered(goal, figures, figures_without))
  do_servers_end_alike = Service.all.all(
    service => changed.farewell(service, today.now()) == unchanged.farewell(service, today.now())
  )
  likeness: Likeness = if losses != losses_without {
    :other_losses
  } else if altered.is_empty() and do_servers_end_alike {
    :same
  } else {
    :same_losses
  }

  off_too_soon = left_off_too_soon(changed.end, unchanged.end, altered)
  Comparison { likeness, losses, losses_without, figures, figures_without, altered, off_too_soon }
}

fn is_altered(goal: Goal, one: Figures, other: Figures) -> Bool {
  match goal {
    :servers_retired => one.servers != other.servers
    :names_moved => one.names != other.names
    :no_visitor_lost => one.served != other.served or one.lost != other.lost
    :mail_delivered => one.delivered != other.delivered or one.sent != other.sent
  }
}

// The old servers that would end off too soon. They're news only if the change brings that about,
// or alters the report's figure for servers or for names.
fn left_off_too_soon(changed: World, unchanged: World, altered: [Goal]) -> List<Service> {
  is_beside_a_figure = altered.has(:servers_retired) or altered.has(:names_moved)
  Service.all.filter(service => {
    outlook.of(changed, service) == :off_too_soon
      and (is_beside_a_figure or outlook.of(unchanged, service) != :off_too_soon)
  })
}

test "a dry run gives what then happens, and leaves out what was lost already" {
  var game = Game(:handover)
  game.run_until(game.now() + 100)
  before = copy game.world
  expect before.visitors.lost > 0 and before.ledger.bounced > 0

  predicted = between(before, after(game, :now(:switch_on(:web))).end)
  expect predicted.visitors < between(before, Rehearsal(game).end).visitors
  expect game.make(:switch_on(:web))
  game.run_until(game.scenario.lease_ends_at)
  expect game.world.visitors.lost == before.visitors.lost + predicted.visitors
  expect game.world.ledger.bounced == before.ledger.bounced + predicted.bounced
  expect game.world.ledger.waiting == predicted.waiting
}
