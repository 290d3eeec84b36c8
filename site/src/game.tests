import ./cast { Name }
import ./clock { day }
import ./dns { Lifetime, Record, Target }
import ./goals { Goal }
import ./helpers { plan_at, pointing, tuesday, usual_plan }
import ./plan { Timed }

fn Game.point(edit self, name: Name, target: Target, lifetime: Lifetime) {
  expect @make(:set_record(name, Record { target, lifetime }))
}

fn Game.shorten(edit self) {
  @point(:tallow, :server(:old_web), 5)
  @point(:mail_tallow, :server(:old_mail), 5)
}

fn Game.repoint(edit self) {
  @point(:tallow, :server(:new_web), hour)
  @point(:mail_tallow, :server(:new_mail), hour)
}

fn Game.forward_both(edit self) {
  expect @make(:forward(:web, :lumen)) and @make(:forward(:mail, :mail_lumen))
}

fn Game.milestones(self) -> List<Event> {
  @journal.map(entry => entry.event).filter(event => event is :drained(_) | :ready(_))
}

fn Game.troubles(self) -> List<(Service, Fault)> {
  @journal.filter_map(entry => if entry.event is :trouble(trip, fault) {
    (trip.name.service, fault)
  } else {
    none
  })
}

// Retires each server at the last minute if it's ready, and returns the goals that were missed.
fn Game.finish(edit self) -> List<Goal> {
  @run_until(@scenario.lease_ends_at - 1)
  for service in Service.all { _ = @make(:retire(service)) }
  _ = @step()
  Goal.all.filter(goal => not goal.is_met(@world))
}

test "by the book is won by shortening first" {
  var game = Game(:by_the_book)
  game.shorten()
  game.run_until(game.scenario.moving_day)
  game.repoint()
  game.forward_both()
  expect game.finish() == []
}

test "by the book is lost by shortening only on moving day" {
  var game = Game(:by_the_book)
  game.run_until(game.scenario.moving_day)
  game.shorten()
  game.repoint()
  game.forward_both()
  expect game.finish() == [:servers_retired, :names_moved]
}

test "pointing at the new servers too soon loses visitors and mail" {
  var game = Game(:by_the_book)
  game.repoint()
  game.run_until(game.scenario.moving_day)
  game.forward_both()
  expect game.finish() == [:no_visitor_lost, :mail_delivered]
}

test "the parked name is won by forwarding only once nothing leads back" (is_hasty: Bool) {
  var game = Game(:parked_name)
  game.shorten()
  game.run_until(game.scenario.moving_day)
  game.repoint()
  if not is_hasty { game.run_until(game.now() + 7 * hour) }
  game.forward_both()
  missed: List<Goal> = if is_hasty { [:no_visitor_lost, :mail_delivered] } else { [] }
  expect game.finish() == missed
}

test "the handover is won by mending everything before the clock starts" {
  var game = Game(:handover)
  expect game.make(:switch_on(:web))
  game.forward_both()
  game.point(:www_tallow, :alias(:lumen), hour)
  game.point(:mail_tallow, :alias(:mail_lumen), hour)
  expect game.finish() == []
}

test "the handover misses every goal if it's left alone" {
  var game = Game(:handover)
  game.run_until(3 * day)
  expect Goal.all.all(goal => not goal.is_met(game.world))
  expect game.troubles() == [(:web, :no_answer), (:mail, :circle), (:web, :no_such_name)]
  expect not game.make(:switch_on(:web))
}

test "the tallies hold every trip, in half hours" {
  var game = Game(:handover)
  game.run_until(scenario.start + 61)
  visitors = game.world.visitors
  expect game.tallies.size == 3
  expect game.tallies.sum(it => it.direct + it.by_old + it.failed)
    == visitors.new_site + visitors.old_site + visitors.lost + game.world.ledger.messages.size
}

test "the journal calls a mail server ready only once its mail has gone, forwarding or not" {
  var game = Game(:by_the_book)
  game.shorten()
  game.run_until(game.scenario.moving_day + hour)

  // No mail server answers at the forwarding name, so the mail that's held stays where it is.
  game.point(:mail_tallow, :server(:new_mail), hour)
  expect game.make(:forward(:mail, :www_lumen))
  game.run_until(game.now() + 7 * hour)
  expect game.world.ledger.kept() > 0 and game.milestones() == [:drained(:mail)]

  expect game.make(:forward(:mail, :mail_lumen))
  game.run_until(game.now() + 10)
  expect game.world.ledger.kept() == 0 and game.milestones() == [:drained(:mail), :ready(:mail)]
}

test "a server whose plug was pulled too soon doesn't count as retired" {
  var game = Game(:by_the_book)
  for service in Service.all { expect game.make(:pull_plug(service)) }
  expect not Goal.servers_retired.is_met(game.world)
}

test "the journal tells of held mail that bounces, in a minute when no new trip fails" {
  var game = Game(:by_the_book)
  game.shorten()
  game.run_until(game.scenario.moving_day)
  game.repoint()
  game.run_until(game.now() + 2 * hour + 9)
  expect game.make(:forward(:mail, :mail_tallow))
  expect game.step().all(route => route.ending is :reached(_))
  expect game.world.ledger.bounced == 21
  expect game.journal.last()?.event is some(:trouble(Trip { name: :mail_tallow, .. }, :circle))
}

test "a mistake that's mended and then made again is noted again" {
  var game = Game(:by_the_book)
  for move in [Move.pull_plug(:web), :switch_on(:web), :pull_plug(:web)] {
    expect game.make(move)
    game.run_until(game.now() + 30)
  }

  expect game.troubles() == [(:web, :no_answer), (:web, :no_answer)]
}

fn Game.steps_made(self) -> List<(Int, Move)> {
  @journal.filter_map(entry => if entry.event is :planned(step) {
    (entry.at, step.move())
  } else {
    none
  })
}

test "planning changes nothing but the plan, and the clock stops once for each minute's steps" {
  var game = usual_plan(), stops = List<(Text, Int)>()
  expect game.world == Game(:by_the_book).world and game.journal == []
  while not game.is_over() {
    _ = game.run_for(2 * day)
    stops.push((clock.moment(game.now()), game.plan.steps().size))
  }

  expect stops
    == [("Mon 12:00", 5), ("Tue 12:00", 2), ("Tue 15:02", 1), ("Tue 16:42", 0), ("Wed 00:00", 0)]
  expect Goal.all.all(goal => goal.is_met(game.world))
}

test "a step is timed after the present minute and before the lease ends" {
  (at, refusal): (Int, BadTime?) =
    each((9 * hour, :too_early), (9 * hour + 1, none), (2 * day - 1, none), (2 * day, :too_late))
  var game = Game(:by_the_book)
  step = Step.timed(Timed { id: 1, at, change: :forward(:web, none) })
  expect game.check_time(at) == refusal and game.plan_step(step) == (refusal is none)
  game.run_until(2 * day)
  expect game.steps_made() == if refusal is none { [(at, step.move())] } else { [] }
}

test "a retirement is made as the clock arrives, and never in the minute that the lease ends" {
  added_at = each(tuesday(20), 2 * day - 2, 2 * day - 1)
  var game = usual_plan()
  game.remove_step(:retire(:web))
  game.run_until(added_at)
  expect game.plan_step(:retire(:web)) and game.world.fleet.web.is_on
  _ = game.step()
  expect game.world.fleet.web.is_on == game.is_over()
  expect game.plan.retires(:web) == game.is_over()
}

test "a retirement waits while its server is off, and is made just once" {
  var game = usual_plan()
  game.run_until(tuesday(15))
  expect game.make(:pull_plug(:web))
  game.run_until(tuesday(18))
  expect game.plan.steps() == [:retire(:web)]
  for _ in 0..2 {
    expect game.make(:switch_on(:web))
    game.run_until(game.now() + 10)
  }

  expect game.steps_made()[6..] == [(tuesday(18, minutes: 1), :retire(:web))]
  expect game.world.fleet.web.is_on
}

test "a step that points a record back in the minute that a server is ready keeps it on" {
  var game = usual_plan()
  plan_at(edit game, tuesday(15, minutes: 2), pointing(:www_lumen, :old_web))
  game.run_until(2 * day)
  expect game.world.fleet.web.is_on and game.plan.steps() == [:retire(:web)]
}

// The model keeps a plain list of steps, and makes each one by hand.
test "a plan plays the same game as someone who follows it by hand" (
  extras: [(u8, Name, cast.Server, Bool); 4],
) {
  set_time_limit(2m)
  var game = usual_plan(), by_hand = Game(:by_the_book)
  for (tens, name, server, is_forward) in extras {
    change = if is_forward { :forward(server.service, name) } else { pointing(name, server) }
    plan_at(edit game, tuesday(12) + 10 * (tens % 40), change)
  }

  var left = game.plan.timed.map(timed => (timed.at, timed.change.move()))
  var retiring: List<Service> = [:web, :mail]
  while by_hand.now() < 2 * day {
    _ = by_hand.step()
    now = by_hand.now()
    for (at, move) in left {
      if at == now { expect by_hand.make(move) }
    }

    left.retain(((at, _)) => at > now)
    for service in copy retiring {
      old_one = Target.server(cast.old_server(service))
      if left.any(((_, move)) => move is :set_record(_, it) and it.target == old_one) { continue }
      if by_hand.make(:retire(service)) { retiring.retain(other => other != service) }
    }
  }

  game.run_until(2 * day)
  expect game.world == by_hand.world and game.tallies == by_hand.tallies
  expect by_hand.journal == game.journal.map(entry => if entry.event is :planned(step) {
    Entry { ..entry, event: :made(step.move()) }
  } else {
    entry
  })
}

fn Game.offers(self) -> List<Size> {
  Name.all.filter_map(name => @edit_to_take_back(name)?.position)
}

test "a record's edits are taken back newest first, whoever made them" {
  var game = Game(:handover)
  plan_at(edit game, 10 * hour, pointing(:tallow, :new_web))
  game.run_until(10 * hour)
  game.point(:tallow, :nothing, hour)
  earlier = [
    Record { target: :server(:new_web), lifetime: 5 },
    Record { target: :alias(:lumen), lifetime: 5 },
    Record { target: :server(:old_web), lifetime: 2 * day },
  ]
  for record in earlier {
    expect game.take_back(:tallow) and game.world.dns.record(:tallow) == record
  }

  expect game.offers() == [1, 2] and not game.take_back(:tallow)
  expect game.now() == 10 * hour and game.plan.steps() == []
}

test "an edit that follows a take back goes back to what was restored" {
  var game = Game(:by_the_book)
  game.point(:tallow, :server(:old_web), hour)
  game.point(:tallow, :nothing, 5)
  expect game.take_back(:tallow)
  game.point(:tallow, :server(:new_web), 5)
  expect game.offers() == [3] and game.take_back(:tallow) and game.offers() == [0]
  expect game.world.dns.record(:tallow) == Record { target: :server(:old_web), lifetime: hour }
}

test "a step that changed nothing is still the edit that's taken back" {
  var game = usual_plan()
  game.shorten()
  game.run_until(12 * hour)
  before = copy game.world
  expect game.take_back(:tallow) and game.world == before and game.offers() == [0, 3]
}

test "an edit can be taken back in the lease's last minute, and no later" {
  minute = each(2 * day - 1, 2 * day)
  var game = usual_plan()
  game.run_until(minute)
  expect game.take_back(:tallow) == (minute < 2 * day)
}

test "taking back leaves the copies and the losses of the time that the edit stood" {
  var game = Game(:by_the_book)
  game.point(:tallow, :nothing, day)
  game.run_until(18 * hour)
  before = copy game.world
  expect before.visitors.lost > 0 and game.take_back(:tallow)
  expect game.world.dns.memories() == before.dns.memories()
  expect game.world.visitors == before.visitors

  // The copies go on losing visitors, which is news after a move.
  game.run_until(19 * hour)
  expect game.troubles() == [(:web, :no_such_name), (:web, :no_such_name)]
}

// The model remembers what each record has said, and types the last of that in again.
test "taking back plays the same game as someone who retypes the record" (
  chosen: Scenario,
  deeds: [(u8, Bool, Record?); 12],
) {
  var game = Game(chosen), by_hand = Game(chosen), said = Map<Name, List<Record>>()
  for move in chosen.inherited_moves() {
    if move is :set_record(name, _) { said[name] = [chosen.opening().dns.record(name)] }
  }

  for (minutes, is_mail, typed) in deeds {
    name = if is_mail { Name.mail_tallow } else { Name.tallow }
    game.run_until(game.now() + minutes % 30)
    by_hand.run_until(game.now())
    if typed is some(record) {
      said.get_or_insert(name, []).push(by_hand.world.dns.record(name))
      expect game.make(:set_record(name, record)) and by_hand.make(:set_record(name, record))
    } else {
      earlier = said.get_or_insert(name, []).pop()
      expect game.take_back(name) == (earlier is not none)
      if earlier is some(record) { expect by_hand.make(:set_record(name, record)) }
    }

    expect game.world == by_hand.world and game.journal.size == by_hand.journal.size
  }
}
