import json
import ./clock { day, hour }
import ./game { Event }
import ./helpers { plan_at, pointing, tuesday, usual_plan }

fn back_to(game: Game, event: Event) -> Game {
  position = game.journal.find_last_where(entry => entry.event == event) else panic("no such entry")
  up_to(game, position).play()
}

fn usual_plan_at(minute: Int) -> Game {
  var game = usual_plan()
  game.run_until(minute)
  game
}

test "a game with a plan is saved and read back as it was" {
  game = usual_plan_at(each(9 * hour, 12 * hour, tuesday(12), tuesday(15, minutes: 2), 2 * day))
  expect json.decode<Recording>(json.encode(of(game))).play() == game
}

test "going back to an event keeps the steps of its minute, and returns the later ones" {
  game = usual_plan_at(tuesday(17))
  expect back_to(game, :moving_day) == usual_plan_at(tuesday(12))
  expect back_to(game, :ready(:web)) == usual_plan_at(tuesday(15, minutes: 2))
}

test "undoing any step goes to the minute before it, with the plan as it was then" {
  game = usual_plan_at(2 * day)
  steps = game.journal.filter(entry => entry.event is :planned(_))
  expect steps.size == 7
  for entry in steps {
    expect back_to(game, entry.event) == usual_plan_at(entry.at - 1)
  }
}

test "undoing a move keeps the steps of its minute, and undoing a step takes later moves with it" {
  var game = usual_plan_at(tuesday(12))
  expect game.make(:forward(:web, :lumen))
  expect back_to(game, :made(:forward(:web, :lumen))) == usual_plan_at(tuesday(12))
  expect back_to(game, :planned(usual_plan().plan.steps()[4])) == usual_plan_at(tuesday(12) - 1)
}

test "steps that come back go before one that was added later, and a removed one stays removed" {
  var game = usual_plan_at(tuesday(12))
  game.remove_step(:retire(:mail))
  plan_at(edit game, tuesday(13), pointing(:tallow, :old_web))
  usual = usual_plan().plan.steps()
  var back = back_to(game, :planned(usual[2]))

  later = Step.timed(plan.Timed { ..game.plan.timed[0], at: tuesday(12) })
  expect back.plan_step(later)
  expect back.plan.steps() == [usual[2], usual[3], usual[4], later, :retire(:web)]
}

test "a retirement that's added late doesn't act on the past, and comes back just once" {
  var game = usual_plan_at(tuesday(18))
  expect game.make(:switch_on(:web))
  game.run_until(tuesday(20))
  expect game.plan_step(:retire(:web))
  expect of(game).play() == game and game.world.fleet.web.is_on
  expect back_to(game, :moving_day).plan.steps() == [:retire(:web), :retire(:mail)]
}

test "a forged save can't have the plan retire a server that isn't ready, or act on the past" {
  early = Step.timed(plan.Timed { id: 1, at: 10 * hour, change: pointing(:tallow, :new_web) })
  moves: List<TimedMove> = [TimedMove { at: 10 * hour, move: :retire(:web), step: :retire(:web) }]
  forged = Recording { scenario: :by_the_book, moves, now: 11 * hour, plan: [early] }
  expect forged.play() == Recording { scenario: :by_the_book, now: 11 * hour }.play()
}
