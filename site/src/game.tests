import ./clock { day }
import ./dns { Lifetime, Target }
import ./goals { Goal }

fn Game.point(edit self, name: Name, target: Target, lifetime: Lifetime) {
  expect @make(:set_record(name, Record { target, lifetime }))
}

fn Game.shorten(edit self) {
  @point(:tallow, :server(:old_web), 5)
  @point(:mail_tallow, :server(:old_mail), 5)
}

fn Game.repoint(edit self) {
  @point(:tallow, :server(:new_web), hour)
  @point(:mail_tallow, :server(:new_mail), hour)
}

fn Game.forward_both(edit self) {
  expect @make(:forward(:web, :lumen)) and @make(:forward(:mail, :mail_lumen))
}

fn Game.milestones(self) -> List<Event> {
  @journal.map(entry => entry.event).filter(event => event is :drained(_) | :ready(_))
}

fn Game.troubles(self) -> List<(Service, Fault)> {
  @journal.filter_map(entry => if entry.event is :trouble(trip, fault) {
    (trip.name.service, fault)
  } else {
    none
  })
}

// Retires each server at the last minute if it's ready, and returns the goals that were missed.
fn Game.finish(edit self) -> List<Goal> {
  @run_until(@scenario.lease_ends_at - 1)
  for service in Service.all { _ = @make(:retire(service)) }
  _ = @play_minute()
  Goal.all.filter(goal => not goal.is_met(@world))
}

test "by the book is won by shortening first" {
  var game = Game(:by_the_book)
  game.shorten()
  game.run_until(game.scenario.moving_day)
  game.repoint()
  game.forward_both()
  expect game.finish() == []
}

test "by the book is lost by shortening only on moving day" {
  var game = Game(:by_the_book)
  game.run_until(game.scenario.moving_day)
  game.shorten()
  game.repoint()
  game.forward_both()
  expect game.finish() == [:servers_retired, :names_moved]
}

test "pointing at the new servers too soon loses visitors and mail" {
  var game = Game(:by_the_book)
  game.repoint()
  game.run_until(game.scenario.moving_day)
  game.forward_both()
  expect game.finish() == [:no_visitor_lost, :mail_delivered]
}

test "the parked name is won by forwarding only once nothing leads back" (is_hasty: Bool) {
  var game = Game(:parked_name)
  game.shorten()
  game.run_until(game.scenario.moving_day)
  game.repoint()
  if not is_hasty { game.run_until(game.now() + 7 * hour) }
  game.forward_both()
  missed: List<Goal> = if is_hasty { [:no_visitor_lost, :mail_delivered] } else { [] }
  expect game.finish() == missed
}

test "the handover is won by mending everything before the clock starts" {
  var game = Game(:handover)
  expect game.make(:switch_on(:web))
  game.forward_both()
  game.point(:www_tallow, :alias(:lumen), hour)
  game.point(:mail_tallow, :alias(:mail_lumen), hour)
  expect game.finish() == []
}

test "the handover misses every goal if it's left alone" {
  var game = Game(:handover)
  game.run_until(3 * day)
  expect Goal.all.all(goal => not goal.is_met(game.world))
  expect game.troubles() == [(:web, :no_answer), (:mail, :circle), (:web, :no_such_name)]
  expect not game.make(:switch_on(:web))
}

test "the tallies hold every trip, in half hours" {
  var game = Game(:handover)
  game.run_until(scenario.start + 61)
  visitors = game.world.visitors
  expect game.tallies.size == 3
  expect game.tallies.sum(it => it.direct + it.by_old + it.failed)
    == visitors.new_site + visitors.old_site + visitors.lost + game.world.ledger.messages.size
}

test "the journal calls a mail server ready only once its mail has gone, forwarding or not" {
  var game = Game(:by_the_book)
  game.shorten()
  game.run_until(game.scenario.moving_day + hour)

  // No mail server answers at the forwarding name, so the mail that's held stays where it is.
  game.point(:mail_tallow, :server(:new_mail), hour)
  expect game.make(:forward(:mail, :www_lumen))
  game.run_until(game.now() + 7 * hour)
  expect game.world.ledger.held() > 0 and game.milestones() == [:drained(:mail)]

  expect game.make(:forward(:mail, :mail_lumen))
  game.run_until(game.now() + 10)
  expect game.world.ledger.held() == 0 and game.milestones() == [:drained(:mail), :ready(:mail)]
}

test "a server whose plug was pulled too soon doesn't count as retired" {
  var game = Game(:by_the_book)
  for service in Service.all { expect game.make(:pull_plug(service)) }
  expect not Goal.servers_retired.is_met(game.world)
}
