// Dry runs, which play a copy of the game to the end of the lease with nobody at the console.
import ./game { Game }
import ./world { Move }

pub data Losses { visitors: Int, messages: Int }

// What's still to be lost if nothing more is done.
pub fn left_alone(game: Game) -> Losses { losses(game, copy game) }

// What's still to be lost if this move is the last.
pub fn after(game: Game, move: Move) -> Losses {
  var trial = copy game
  _ = trial.make(move)
  losses(game, trial)
}

fn losses(game: Game, take trial: Game) -> Losses {
  trial.run_until(trial.scenario.lease_ends_at)
  Losses {
    visitors: trial.world.visitors.lost - game.world.visitors.lost,
    messages: trial.world.ledger.bounced - game.world.ledger.bounced,
  }
}

test "a dry run gives what then happens, and leaves out what was lost already" {
  var game = Game(:handover)
  game.run_until(game.now() + 100)
  before = copy game.world
  expect before.visitors.lost > 0 and before.ledger.bounced > 0

  predicted = after(game, :switch_on(:web))
  expect predicted.visitors < left_alone(game).visitors
  expect game.make(:switch_on(:web))
  game.run_until(game.scenario.lease_ends_at)
  expect game.world.visitors.lost == before.visitors.lost + predicted.visitors
  expect game.world.ledger.bounced == before.ledger.bounced + predicted.messages
}
