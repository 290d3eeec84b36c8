import ../clock { day }
import ../dns { Target }
import ../goals { Goal }
import ../helpers { plan_at, pointing, tuesday, usual_plan }

fn Game.steps_made(self) -> List<(Int, Move)> {
  @journal.filter_map(entry => if entry.event is :planned(step) {
    (entry.at, step.move())
  } else {
    none
  })
}

test "planning changes nothing but the plan, and the clock stops once for each minute's steps" {
  var game = usual_plan(), stops = List<(Text, Int)>()
  expect game.world == Game(:by_the_book).world and game.journal == []
  while not game.is_over() {
    _ = game.run_for(2 * day)
    stops.push((clock.moment(game.now()), game.plan.steps().size))
  }

  expect stops
    == [("Mon 12:00", 5), ("Tue 12:00", 2), ("Tue 15:02", 1), ("Tue 16:42", 0), ("Wed 00:00", 0)]
  expect Goal.all.all(goal => goal.is_met(game.world))
}

test "a step is timed after the present minute and before the lease ends" {
  (at, refusal): (Int, BadTime?) =
    each((9 * hour, :too_early), (9 * hour + 1, none), (2 * day - 1, none), (2 * day, :too_late))
  var game = Game(:by_the_book)
  step = Step.timed(Timed { id: 1, at, change: :forward(:web, none) })
  expect game.check_time(at) == refusal and game.plan_step(step) == (refusal is none)
  game.run_until(2 * day)
  expect game.steps_made() == if refusal is none { [(at, step.move())] } else { [] }
}

test "a retirement is made as the clock arrives, and never in the minute that the lease ends" {
  added_at = each(tuesday(20), 2 * day - 2, 2 * day - 1)
  var game = usual_plan()
  game.remove_step(:retire(:web))
  game.run_until(added_at)
  expect game.plan_step(:retire(:web)) and game.world.fleet.web.is_on
  _ = game.play_minute()
  expect game.world.fleet.web.is_on == game.is_over()
  expect game.plan.retires(:web) == game.is_over()
}

test "a retirement waits while its server is off, and is made just once" {
  var game = usual_plan()
  game.run_until(tuesday(15))
  expect game.make(:pull_plug(:web))
  game.run_until(tuesday(18))
  expect game.plan.steps() == [:retire(:web)]
  for _ in 0..2 {
    expect game.make(:switch_on(:web))
    game.run_until(game.now() + 10)
  }

  expect game.steps_made()[6..] == [(tuesday(18, minutes: 1), :retire(:web))]
  expect game.world.fleet.web.is_on
}

test "a step that points a record back in the minute that a server is ready keeps it on" {
  var game = usual_plan()
  plan_at(edit game, tuesday(15, minutes: 2), pointing(:www_lumen, :old_web))
  game.run_until(2 * day)
  expect game.world.fleet.web.is_on and game.plan.steps() == [:retire(:web)]
}

// The model keeps a plain list of steps, and makes each one by hand.
test "a plan plays the same game as someone who follows it by hand" (
  extras: [(u8, Name, cast.Server, Bool); 4],
) {
  set_time_limit(2m)
  var game = usual_plan(), by_hand = Game(:by_the_book)
  for (tens, name, server, is_forward) in extras {
    change = if is_forward { :forward(server.service, name) } else { pointing(name, server) }
    plan_at(edit game, tuesday(12) + 10 * (tens % 40), change)
  }

  var left = game.plan.timed.map(timed => (timed.at, timed.change.move()))
  var retiring: List<Service> = [:web, :mail]
  while by_hand.now() < 2 * day {
    _ = by_hand.play_minute()
    now = by_hand.now()
    for (at, move) in left {
      if at == now { expect by_hand.make(move) }
    }

    left.retain(((at, _)) => at > now)
    for service in copy retiring {
      old_one = Target.server(cast.old_server(service))
      if left.any(((_, move)) => move is :set_record(_, it) and it.target == old_one) { continue }
      if by_hand.make(:retire(service)) { retiring.retain(other => other != service) }
    }
  }

  game.run_until(2 * day)
  expect game.world == by_hand.world and game.tallies == by_hand.tallies
  expect by_hand.journal == game.journal.map(entry => if entry.event is :planned(step) {
    Entry { ..entry, event: :made(step.move()) }
  } else {
    entry
  })
}
