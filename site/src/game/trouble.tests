test "the journal tells of held mail that bounces, in a minute when no new trip fails" {
  var game = Game(:by_the_book)
  game.shorten()
  game.run_until(game.scenario.moving_day)
  game.repoint()
  game.run_until(game.now() + 2 * hour + 9)
  expect game.make(:forward(:mail, :mail_tallow))
  expect game.play_minute().all(route => route.ending is :reached(_))
  expect game.world.ledger.bounced == 21
  expect game.journal.last()?.event is some(:trouble(Trip { name: :mail_tallow, .. }, :circle))
}

test "a mistake that's mended and then made again is noted again" {
  var game = Game(:by_the_book)
  for move in [Move.pull_plug(:web), :switch_on(:web), :pull_plug(:web)] {
    expect game.make(move)
    game.run_until(game.now() + 30)
  }

  expect game.troubles() == [(:web, :no_answer), (:web, :no_answer)]
}
