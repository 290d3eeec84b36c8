// A game can be rebuilt from its moves alone, which is how it's rewound and how it's saved.
import json { Json }
import ./game { Entry, Game }
import ./scenario { Scenario }
import ./world { Move }

pub data TimedMove { at: Int, move: Move }
pub data Recording { scenario: Scenario, moves: List<TimedMove> = [], now: Int = scenario.start }

pub Recording is Json

pub fn of(game: Game) -> Recording {
  Recording { scenario: game.scenario, moves: moves_in(game.journal), now: game.now() }
}

// The game up to a journal entry. If that's a move, it hasn't been made yet.
pub fn up_to(game: Game, position: Size) -> Recording {
  Recording {
    scenario: game.scenario,
    moves: moves_in(game.journal[..position]),
    now: game.journal[position].at,
  }
}

fn moves_in(entries: [Entry]) -> List<TimedMove> {
  entries.filter_map(entry => if entry.event is :made(move) {
    TimedMove { at: entry.at, move }
  } else {
    none
  })
}

// Every move goes through the rules again, so a recording can't hold anything that they forbid.
pub fn Recording.play(self) -> Game {
  var game = Game(@scenario)
  for timed in @moves {
    game.run_until(timed.at)
    _ = game.make(timed.move)
  }

  game.run_until(@now)
  game
}

test "a recording plays back the very same game" (chosen: Scenario, steps: [(u8, Move); 6]) {
  var game = Game(chosen)
  for (minutes, move) in steps {
    game.run_until(game.now() + minutes % 40)
    _ = game.make(move)
  }

  game.run_until(game.now() + 15)
  expect of(game).play() == game
}
