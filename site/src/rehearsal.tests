import ./cast { Server }
import ./clock { day, hour }
import ./helpers { plan_at, pointing, tuesday, usual_plan }
import ./recording
import ./scenario { Scenario }
import ./world { Move }
import ./plan

fn farewells(game: Game) -> List<Farewell?> {
  rehearsal = Rehearsal(game)
  Service.all.map(service => rehearsal.farewell(service, game.now()))
}

test "a server that's left on is ready from the last time that it becomes so" {
  var game = usual_plan()
  game.remove_step(:retire(:web))
  expect farewells(game)
    == [some(:left_on(tuesday(15, minutes: 2))), some(:retired(tuesday(16, minutes: 42)))]

  plan_at(edit game, tuesday(17), pointing(:tallow, :old_web))
  expect farewells(game)[0] == :not_ready
  plan_at(edit game, tuesday(17, minutes: 10), pointing(:tallow, :new_web))
  expect farewells(game)[0] == :left_on(tuesday(17, minutes: 15))

  game.run_until(tuesday(18))
  expect farewells(game) == [some(:left_on(tuesday(18))), none]
}

test "a server that's ready only in the minute that the lease ends isn't ready in time" {
  // Held mail is passed on every ten minutes, and the last two tries are at 23:50 and midnight.
  (at, farewell): (Int, Farewell) =
    each((2 * day - 11, :retired(2 * day - 10)), (2 * day - 10, :not_ready))
  var game = usual_plan()
  expect game.plan_step(:timed(plan.Timed { ..game.plan.timed[4], at }))
  expect farewells(game)[1] == farewell and Rehearsal(game).end.is_ready(:mail)
}

test "mail that's being retried isn't a loss until its sender gives up" {
  var game = Game(:by_the_book)
  expect Rehearsal(game).next_loss(game.now()) is none
  expect game.make(:pull_plug(:mail))
  expect Rehearsal(game).next_loss(game.now())
    == Loss { at: 17 * hour + 10, name: :mail_tallow, fault: :no_answer }
}

fn losses_so_far(game: Game) -> (Int, Int) { (game.world.visitors.lost, game.world.ledger.bounced) }

// The judge here reads only the totals and the switches, a minute at a time.
test "the game goes as it was rehearsed, and a rehearsal stays true as the clock runs" (
  chosen: Scenario,
  moves: [Move; 2],
  steps: [(u8, Name, Server, Bool); 5],
  reload_after: u8,
) {
  set_time_limit(2m)
  var game = Game(chosen)
  for move in moves { _ = game.make(move) }
  for (tens, name, server, is_forward) in steps {
    change = if is_forward { :forward(server.service, name) } else { pointing(name, server) }
    plan_at(edit game, game.now() + 1 + 7 * Int(tens), change)
  }

  for service in Service.all { expect game.plan_step(:retire(service)) }
  (rehearsal, reload_at) = (Rehearsal(game), game.now() + 7 * Int(reload_after))
  while not game.is_over() {
    (now, before, fleet) = (game.now(), losses_so_far(game), game.world.fleet)
    if now == reload_at {
      game = recording.of(game).play()
      expect farewells(game) == Service.all.map(service => rehearsal.farewell(service, now))
      expect Rehearsal(game).next_loss(now) == rehearsal.next_loss(now)
    }

    _ = game.play_minute()
    after = losses_so_far(game)
    match rehearsal.next_loss(now) {
      some(loss) if loss.at == now + 1 => expect if loss.name.service == :web {
        after.0 > before.0
      } else {
        after.1 > before.1
      }
      else => expect after == before
    }

    for service in Service.all {
      (was_on, is_on) = (fleet.old_one(service).is_on, game.world.fleet.old_one(service).is_on)
      expect (rehearsal.farewell(service, now) is not none) == was_on
      expect (rehearsal.farewell(service, now) == :retired(now + 1)) == (was_on and not is_on)
    }
  }

  expect game.world == rehearsal.end
}
