// A game can be rebuilt from its moves alone, which is how it's rewound and how it's saved.
import json { Json }
import ./cast { Name }
import ./events { Entry }
import ./game { Game }
import ./plan { Step }
import ./scenario { Scenario }
import ./world { Move }

// One move of a saved game. `step` is the plan's step that made it, and `takes_back` is the record
// whose latest edit it took back. If neither is set, it was made by hand.
//
// When one of them is set, `play` ignores `move`, since a step or a take back has to go through its
// own rules again. It's still written because the first saves had only `at` and `move`, so the
// format requires it.
pub data TimedMove { at: Int, move: Move, step: Step? = none, takes_back: Name? = none }

// `plan` has the steps that are still to come.
pub data Recording {
  scenario: Scenario,
  moves: List<TimedMove> = [],
  now: Int = scenario.start,
  plan: List<Step> = [],
}

pub Recording is Json

pub fn of(game: Game) -> Recording {
  Recording {
    scenario: game.scenario,
    moves: moves_in(game.journal),
    now: game.now(),
    plan: game.plan.steps(),
  }
}

// The minute that going back to an entry leads to. A step is made, and a trip fails, as its minute
// arrives, so each can only be prevented in the one before.
pub fn return_time(entry: Entry) -> Int {
  if entry.event is :planned(_) | :trouble(_, _) { entry.at - 1 } else { entry.at }
}

// The game up to a journal entry. If that's a move, it hasn't been made yet. The plan is kept, and
// gets back the steps that it made in later minutes.
pub fn up_to(game: Game, position: Size) -> Recording {
  spec chosen = game.journal[position]
  claim result.now
    == if chosen.event is :planned(_) | :trouble(_, _) { chosen.at - 1 } else { chosen.at }

  // The plan has what it had, and the steps that were made after that minute, and nothing else.
  claim every step: Step {
    result.plan.has(step)
      == (game.plan.has(step)
        or any entry in game.journal { entry.event == :planned(step) and entry.at > result.now })
  }

  // So no step is both made and still to come.
  claim every timed in result.moves { timed.step is none or timed.at <= result.now }

  now = return_time(game.journal[position])
  var kept = List<Entry>(), steps = game.plan.steps()
  for place, entry in game.journal {
    match entry.event {
      :planned(step) if entry.at > now => steps.push(step)
      :planned(_) => kept.push(entry)
      else => if place < position { kept.push(entry) }
    }
  }

  Recording { scenario: game.scenario, moves: moves_in(kept), now, plan: steps }
}

fn moves_in(entries: [Entry]) -> List<TimedMove> {
  entries.filter_map(entry => match entry.event {
    :made(move) => TimedMove { at: entry.at, move }
    :planned(step) => TimedMove { at: entry.at, move: step.move(), step }
    :took_back(taken) => TimedMove { at: entry.at, move: taken.reversal(), takes_back: taken.name }
    else => none
  })
}

// Every move goes through the rules again, so a recording can't hold anything that they forbid.
pub fn Recording.play(self) -> Game {
  var game = Game(@scenario)
  for timed in @moves {
    game.run_until(timed.at)
    if timed.step is some(step) {
      game.carry_out(step)
    } else if timed.takes_back is some(name) {
      _ = game.take_back(name)
    } else {
      _ = game.make(timed.move)
    }
  }

  // The plan comes last, so that none of its steps acts on a minute that has been reached.
  game.run_until(@now)
  for step in @plan { _ = game.plan_step(step) }
  game
}

test "a recording plays back the very same game" (chosen: Scenario, steps: [(u8, Move); 6]) {
  var game = Game(chosen)
  for (minutes, move) in steps {
    game.run_until(game.now() + minutes % 40)
    _ = game.make(move)
  }

  game.run_until(game.now() + 15)
  expect of(game).play() == game
}
