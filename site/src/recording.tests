import json
import ./cast { Name }
import ./clock { day, hour }
import ./dns { Record }
import ./events { Event }
import ./helpers { plan_at, pointing, tuesday, usual_plan, usual_plan_at }

fn back_to(game: Game, event: Event) -> Game {
  position = game.journal.find_last_where(entry => entry.event == event) else panic("no such entry")
  up_to(game, position).play()
}

test "a game with a plan is saved and read back as it was" {
  game = usual_plan_at(each(9 * hour, 12 * hour, tuesday(12), tuesday(15, minutes: 2), 2 * day))
  expect json.decode<Recording>(json.encode(of(game))).play() == game
}

test "going back to an event keeps the steps of its minute, and returns the later ones" {
  game = usual_plan_at(tuesday(17))
  expect back_to(game, :moving_day) == usual_plan_at(tuesday(12))
  expect back_to(game, :ready(:web)) == usual_plan_at(tuesday(15, minutes: 2))
}

test "undoing any step goes to the minute before it, with the plan as it was then" {
  game = usual_plan_at(2 * day)
  steps = game.journal.filter(entry => entry.event is :planned(_))
  expect steps.size == 7
  for entry in steps {
    expect back_to(game, entry.event) == usual_plan_at(entry.at - 1)
  }
}

test "undoing a move keeps the steps of its minute, and undoing a step takes later moves with it" {
  var game = usual_plan_at(tuesday(12))
  expect game.make(:forward(:web, :lumen))
  expect back_to(game, :made(:forward(:web, :lumen))) == usual_plan_at(tuesday(12))
  expect back_to(game, :planned(usual_plan().plan.steps()[4])) == usual_plan_at(tuesday(12) - 1)
}

test "steps that come back go before one that was added later, and a removed one stays removed" {
  var game = usual_plan_at(tuesday(12))
  game.remove_step(:retire(:mail))
  plan_at(edit game, tuesday(13), pointing(:tallow, :old_web))
  usual = usual_plan().plan.steps()
  var back = back_to(game, :planned(usual[2]))

  later = Step.timed(plan.Timed { ..game.plan.timed[0], at: tuesday(12) })
  expect back.plan_step(later)
  expect back.plan.steps() == [usual[2], usual[3], usual[4], later, :retire(:web)]
}

test "a retirement that's added late doesn't act on the past, and comes back just once" {
  var game = usual_plan_at(tuesday(18))
  expect game.make(:switch_on(:web))
  game.run_until(tuesday(20))
  expect game.plan_step(:retire(:web))
  expect of(game).play() == game and game.world.fleet.web.is_on
  expect back_to(game, :moving_day).plan.steps() == [:retire(:web), :retire(:mail)]
}

test "a forged save can't have the plan retire a server that isn't ready, or act on the past" {
  early = Step.timed(plan.Timed { id: 1, at: 10 * hour, change: pointing(:tallow, :new_web) })
  moves: List<TimedMove> = [TimedMove { at: 10 * hour, move: :retire(:web), step: :retire(:web) }]
  forged = Recording { scenario: :by_the_book, moves, now: 11 * hour, plan: [early] }
  expect forged.play() == Recording { scenario: :by_the_book, now: 11 * hour }.play()
}

test "a step that's taken back returns to the plan only on going back to before it was made" {
  var game = usual_plan_at(tuesday(12))
  expect game.take_back(:tallow) and game.plan.steps().size == 2
  taking_back = game.journal[game.journal.size - 1].event
  game.run_until(tuesday(18))
  expect of(game).play() == game
  expect back_to(game, taking_back) == usual_plan_at(tuesday(12))
  expect back_to(game, :moving_day) == usual_plan_at(tuesday(12))
  expect back_to(game, :planned(usual_plan().plan.steps()[2])) == usual_plan_at(tuesday(12) - 1)
}

test "going back to after a take back leaves the edit taken back" {
  var game = usual_plan_at(tuesday(12) - 1)
  expect game.take_back(:tallow)
  before = copy game
  game.run_until(tuesday(13))
  expect back_to(game, :planned(usual_plan().plan.steps()[2])) == before
}

test "among edits, steps and take backs, saving and each Undo give the game as it was" (
  chosen: Scenario,
  deeds: [(u8, Bool, Record?); 6],
) {
  set_time_limit(2m)
  var game = Game(chosen), befores = List<Game>()
  plan_at(edit game, 10 * hour, pointing(:tallow, :new_web))
  for (halves, is_mail, typed) in deeds {
    name = if is_mail { Name.mail_tallow } else { Name.tallow }
    game.run_until(game.now() + 30 * (halves % 2))
    before = copy game
    is_made = game.give(
      if typed is some(record) { :now(:set_record(name, record)) } else { :take_back(name) }
    )
    if is_made { befores.push(before) }
  }

  expect json.decode<Recording>(json.encode(of(game))).play() == game
  for before in befores { expect up_to(game, before.journal.size).play() == before }
}

test "a forged save can't take back an edit that was never made" {
  move = Move.set_record(:tallow, Record { target: :nothing, lifetime: 5 })
  moves: List<TimedMove> = [TimedMove { at: 9 * hour, move, takes_back: :tallow }]
  expect Recording { scenario: :by_the_book, moves }.play() == Game(:by_the_book)
}

test "rewinding a failure gives the game at the end of the minute before, with its plan" {
  var game = Game(:handover), befores = List<(Size, Game)>()

  // A step in each minute comes right after one minute's failures, and right before the next's.
  for minute in 1..=12 {
    plan_at(edit game, game.now() + minute, pointing(:lumen, :new_web))
  }

  for _ in 0..12 {
    expect game.make(:forward(:web, none))
    before = copy game
    _ = game.play_minute()
    for position in before.journal.size..game.journal.size {
      if game.journal[position].event is :trouble(_, _) { befores.push((position, copy before)) }
    }
  }

  expect befores.size > 6
  for (position, before) in befores { expect up_to(game, position).play() == before }
}
