// One attempt at a scenario: the world, and the story of what has happened in it.
import ./cast { Name, Provider, Service }
import ./clock { hour }
import ./dns { Record }
import ./drain
import ./events { Edit, Entry, Event, Order }
import ./ledger { Fault }
import ./outlook
import ./plan { Plan, Step, Timed }
import ./routing { Route }
import ./scenario { Scenario }
import ./tallies { Tally }
import ./traffic
import ./world { Move, Trip, World }

// While a service keeps failing in the same way more often than this, it's one spell of trouble.
const quiet_minutes = 2 * hour

pub type Game {
  pub readonly scenario: Scenario,
  pub readonly world: World,
  pub readonly plan: Plan = Plan(),
  pub readonly journal: List<Entry> = [],
  pub readonly tallies: List<Tally> = [],
  // The edits that haven't been taken back, oldest first.
  standing: List<Edit> = [],
  last_failures: Map<(Service, Fault), Int> = Map(),
}
  claim every spell, _ in @last_failures { tells_of(@journal, spell.0, spell.1) }
  // No step is left behind by the clock, or timed for when nothing can be done.
  claim every timed in @plan.timed { @world.dns.now < timed.at < @scenario.lease_ends_at }
  // The journal tells what each record says, and what it said before each edit that stands.
  claim every name: Name {
    @world.dns.record(name) == last_said(@scenario, @journal, name)
  }
  claim every it in @standing {
    it.position < @journal.size
      and stands(@journal, it.position, it.name)
      and it.before == last_said(@scenario, @journal[..it.position], it.name)
  }
  // No edit that stands is missing from the list, or out of its place.
  claim every position in 0..@journal.size {
    if edited_name(@journal[position].event) is not none and not is_taken_back(@journal, position) {
      @standing.any(it => it.position == position)
    }
  }
  claim every later in 0..@standing.size {
    every earlier in 0..later { @standing[earlier].position < @standing[later].position }
  }
  claim every entry in @journal {
    if entry.event is :took_back(taken) { taken.position < @journal.size }
  }
  // However a game is played, it never cuts a copy short or rewrites the ledger.
  claim every method { dns.keeps_answers((old self).world.dns, @world.dns) }
  claim every method { ledger.keeps_history((old self).world.ledger, @world.ledger) }
  claim every method { keeps_journal_true(old self, self) }

// What the record says once these entries have been made.
spec fn last_said(chosen: Scenario, entries: [Entry], name: Name) -> Record {
  last = entries.last() else return chosen.zone()[Int(name)]
  if last.event.move() is some(:set_record(it, record)) and it == name { return record }
  last_said(chosen, entries[..entries.size - 1], name)
}

// Taking an edit back isn't itself an edit.
spec fn edited_name(event: Event) -> Name? {
  match event {
    :made(:set_record(name, _)) | :inherited(:set_record(name, _)) => name
    :planned(:timed(Timed { change: :set_record(name, _), .. })) => name
    else => none
  }
}

spec fn is_taken_back(journal: [Entry], position: Int) -> Bool {
  any entry in journal {
    entry.event is :took_back(taken) and taken.position == position
  }
}

// The entry is an edit of this record, and hasn't been taken back.
spec fn stands(journal: [Entry], position: Int, name: Name) -> Bool {
  edited_name(journal[position].event) == name and not is_taken_back(journal, position)
}

// The journal only grows, and a new entry calls a server ready only if it is, or if a later one
// says that the plan has pointed a record back at it.
spec fn keeps_journal_true(before: Game, after: Game) -> Bool {
  after.journal.starts_with(before.journal)
    and every position in before.journal.size..after.journal.size {
      if after.journal[position].event is :ready(service) {
        is_ready_or_pointed_back(after, position, service)
      }
    }
}

spec fn is_ready_or_pointed_back(game: Game, since: Int, service: Service) -> Bool {
  game.world.can_spare(service) or any later in 0..game.journal.size {
    later >= since
      and game.journal[later].event is :planned(:timed(timed))
      and timed.points_at(service)
  }
}

// A ready server stays ready, unless a new entry says that the plan has pointed a record at it.
spec fn stays_ready(before: Game, after: Game) -> Bool {
  every service: Service {
    if before.world.can_spare(service) {
      is_ready_or_pointed_back(after, before.journal.size, service)
    }
  }
}

proof fn journal_stays_true(first: Game, second: Game, third: Game) {
  require keeps_journal_true(first, second) and keeps_journal_true(second, third)
  require stays_ready(second, third)
  claim keeps_journal_true(first, third)
  claim if stays_ready(first, second) { stays_ready(first, third) }
}

spec fn is_noted(before: Game, after: Game, event: Event) -> Bool {
  any position in before.journal.size..after.journal.size { after.journal[position].event == event }
}

proof fn noted_in_turn(first: Game, second: Game, third: Game) {
  require second.journal.starts_with(first.journal) and third.journal.starts_with(second.journal)
  claim every event: Event {
    is_noted(first, third, event)
      == (is_noted(first, second, event) or is_noted(second, third, event))
  }
}

// The clock is still in the minute of each new entry.
spec fn are_new_entries_current(before: Game, after: Game) -> Bool {
  every position in before.journal.size..after.journal.size {
    after.journal[position].at == after.world.dns.now
  }
}

// Since the last move, by hand or by the plan, the journal has said that this service fails so.
spec fn tells_of(journal: [Entry], service: Service, fault: Fault) -> Bool {
  any position in 0..journal.size {
    journal[position].event is :trouble(trip, told)
      and (trip.name.service, told) == (service, fault)
      and every later in position..journal.size {
        journal[later].event is not :made(_) | :planned(_) | :took_back(_)
      }
  }
}

pub fn Game.new(chosen: Scenario) -> Game {
  var game = Game { scenario: chosen, world: chosen.opening() }
  for move in chosen.inherited_moves() { _ = game.enact(:inherited(move)) }
  game
}

pub fn Game.now(self) -> Int { @world.now() }

pub fn Game.is_over(self) -> Bool { @now() >= @scenario.lease_ends_at }

// Returns false if the move was refused.
pub fn Game.make(edit self, move: Move) -> Bool {
  spec is_too_soon = move is :retire(service) and not (old self).world.can_spare(service)
  claim result == (old @world.dns.now < old @scenario.lease_ends_at and not is_too_soon)
  claim result or identical(self, old self)

  // A move takes no time, so it can't run a copy out.
  claim @world.dns.now == old @world.dns.now
  claim if result { identical(@world, moved(old @world, move)) }
  claim identical(@plan, old @plan)

  not @is_over() and @enact(:made(move))
}

// The record's latest edit that still stands, unless the lease has ended.
pub fn Game.edit_to_take_back(self, name: Name) -> Edit? {
  spec has_any = any position in 0..@journal.size { stands(@journal, position, name) }
  claim (result is not none) == (has_any and @world.dns.now < @scenario.lease_ends_at)
  claim if result is some(latest) {
    latest.name == name
      and latest.position < @journal.size
      and stands(@journal, latest.position, name)
      and latest.before == last_said(@scenario, @journal[..latest.position], name)
      and every later in latest.position + 1..@journal.size { not stands(@journal, later, name) }
  }

  if @is_over() { none } else { @standing.last_where(it => it.name == name) }
}

// The positions in the journal of the edits that have been taken back.
pub fn Game.taken_back(self) -> List<Size> {
  claim every position: Size { result.has(position) == is_taken_back(@journal, position) }

  @journal.filter_map(entry => if entry.event is :took_back(taken) { taken.position } else { none })
}

// Returns false if the record has no edit to take back.
pub fn Game.take_back(edit self, name: Name) -> Bool {
  spec offered = (old self).edit_to_take_back(name)
  claim result == (offered is not none)
  claim result or identical(self, old self)

  // The record says what it did before the edit, and the journal gains one entry, in this minute.
  claim if offered is some(latest) {
    @world.dns.record(name) == last_said(@scenario, old @journal[..latest.position], name)
      and @journal == old @journal + [Entry { at: @world.dns.now, event: :took_back(latest) }]
  }

  // The harm that must never happen: something else is lost with the slip, or the past is changed.
  claim @world.dns.now == old @world.dns.now and identical(@plan, old @plan)
  claim every other: Name {
    other == name or @world.dns.record(other) == old @world.dns.record(other)
  }

  claim @world.fleet == old @world.fleet and @world.ledger == old @world.ledger
  claim @world.visitors == old @world.visitors
  claim every provider: Provider {
    every asked: Name {
      @world.dns.held(provider, asked) == old @world.dns.held(provider, asked)
    }
  }

  taken = @edit_to_take_back(name) else return false
  @enact(:took_back(taken))
}

// Why a step can't be timed for a minute.
pub type BadTime = too_early | too_late

pub fn Game.check_time(self, minute: Int) -> BadTime? {
  claim (result is none) == (@world.dns.now < minute < @scenario.lease_ends_at)
  claim (result == :too_early) == (minute <= @world.dns.now)

  if minute <= @now() { return :too_early }
  if minute >= @scenario.lease_ends_at { :too_late } else { none }
}

// The id for a step that's added now. It follows those that were made too, since they may come
// back.
pub fn Game.new_step_id(self) -> Int {
  claim every timed in @plan.timed { timed.id < result }
  claim every entry in @journal {
    if entry.event is :planned(:timed(timed)) { timed.id < result }
  }

  var last = 0
  for timed in @plan.timed { last = max(last, timed.id) }
  for entry in @journal {
    if entry.event is :planned(:timed(timed)) { last = max(last, timed.id) }
  }

  last + 1
}

// Adds a step to the plan, or changes the one that has its id. Returns false if its time is
// refused.
pub fn Game.plan_step(edit self, step: Step) -> Bool {
  claim result == if step is :timed(timed) { @world.dns.now < timed.at < @scenario.lease_ends_at }
  claim if result { @plan.has(step) } else { identical(self, old self) }
  claim only_plans(old self, self, step)

  if step is :timed(timed) and @check_time(timed.at) is not none { return false }
  @plan.put(step)
  true
}

// Returns false if the order was refused.
pub fn Game.give(edit self, order: Order) -> Bool {
  match order {
    :now(move) => @make(move)
    :later(step) => @plan_step(step)
    :take_back(name) => @take_back(name)
  }
}

pub fn Game.remove_step(edit self, step: Step) {
  claim not @plan.has(step) and only_plans(old self, self, step)

  @plan.remove(step)
}

// Nothing has changed but this step of the plan.
spec fn only_plans(before: Game, after: Game, step: Step) -> Bool {
  identical(after.world, before.world)
    and after.journal == before.journal
    and after.scenario == before.scenario
    and every other: Step {
      plan.are_one(other, step) or after.plan.has(other) == before.plan.has(other)
    }
}

// Lets a minute pass, unless the lease has ended: first its traffic, and then the plan's steps.
// Returns the routes that were taken in it.
pub fn Game.step(edit self) -> List<Route> {
  spec is_running = old @world.dns.now < old @scenario.lease_ends_at
  claim @world.dns.now == old @world.dns.now + if is_running { 1 } else { 0 }
  claim is_running or identical(self, old self)
  claim @scenario == old @scenario and are_new_entries_current(old self, self)
  claim stays_ready(old self, self)
  claim @world.ledger.messages.size
    == old @world.ledger.messages.size + result.count(route => route.name.service == :mail)

  // The steps for this minute leave the plan, and no others do.
  claim @plan.timed == (old @plan.timed).filter(timed => timed.at != @world.dns.now)

  // After the traffic, each step that left is entered once, in order, and does what its move does.
  claim if is_running {
    has_made(after_traffic(old self), self, steps_that_left(old @plan, @plan, @world.dns.now))
  }

  // A retirement is made exactly when it has nothing to wait for, and the lease hasn't ended.
  claim every service: Service {
    is_due = @world.dns.now < @scenario.lease_ends_at
      and (old @world).fleet.old_one(service).is_on
      and is_spare_for_good(self, service)
    @plan.retires(service) == ((old @plan).retires(service) and not is_due)
  }

  // The harm that must never happen: a server goes off unasked, or while it is or will be needed.
  claim every service: Service {
    if (old @world).fleet.old_one(service).is_on and not @world.fleet.old_one(service).is_on {
      (old @plan).retires(service) and is_spare_for_good(self, service)
    }
  }

  if @is_over() { return [] }
  due = @plan.take_due(@now() + 1)
  routes = @pass_minute()
  spec arrived = self
  @carry_out_all(due)
  spec changed = self
  @retire_if_due(:web)
  spec web_gone = self
  @retire_if_due(:mail)

  // Each of those stages keeps the journal true and makes its own steps, so together they do too.
  prove identical(arrived, after_traffic(old self))
  prove keeps_journal_true(old self, arrived) and stays_ready(old self, arrived)
  proof journal_stays_true(old self, arrived, changed)
  proof journal_stays_true(old self, changed, web_gone)
  proof journal_stays_true(old self, web_gone, self)
  spec timed_steps = due.map(timed => Step.timed(timed))
  spec web_steps = retirement(old @plan, @plan, :web)
  spec mail_steps = retirement(old @plan, @plan, :mail)
  proof made_in_turn(arrived, changed, web_gone, timed_steps, web_steps)
  proof made_in_turn(arrived, web_gone, self, timed_steps + web_steps, mail_steps)
  routes
}

// The server is ready, and no step in the plan would point a record at it.
spec fn is_spare_for_good(game: Game, service: Service) -> Bool {
  game.world.can_spare(service) and every timed in game.plan.timed { not timed.points_at(service) }
}

// The minute's timed steps in the order that they were added, and then the retirements that went.
spec fn steps_that_left(before: Plan, after: Plan, minute: Int) -> [Step] {
  before.timed.filter(timed => timed.at == minute).map(timed => Step.timed(timed))
    + retirement(before, after, :web)
    + retirement(before, after, :mail)
}

spec fn retirement(before: Plan, after: Plan, service: Service) -> [Step] {
  if before.retires(service) and not after.retires(service) { [Step.retire(service)] } else { [] }
}

// The journal has gained just these steps, and the world is as their moves leave it.
spec fn has_made(before: Game, after: Game, steps: [Step]) -> Bool {
  identical(after.world, moved_by(before.world, steps))
    and after.journal.starts_with(before.journal)
    and after.journal.size == before.journal.size + steps.size
    and every i, step in steps {
      after.journal[before.journal.size + i].event == :planned(step)
    }
}

spec fn moved_by(world: World, steps: [Step]) -> World {
  last = steps.last() else return world
  moved(moved_by(world, steps[..steps.size - 1]), last.move())
}

// The game as it will be when the lease ends, if nothing more is done.
pub spec fn ending(game: Game) -> Game {
  after_minutes(game, game.scenario.lease_ends_at - game.world.dns.now)
}

spec fn after_minutes(game: Game, minutes: Int) -> Game {
  if minutes <= 0 { game } else { after_minutes(stepped(game), minutes - 1) }
}

// A claim can't call a function that edits, so these three do that to a copy.
fn stepped(game: Game) -> Game {
  var next = copy game
  _ = next.step()
  next
}

fn moved(world: World, move: Move) -> World {
  var next = copy world
  _ = next.apply(move)
  next
}

fn after_traffic(game: Game) -> Game {
  var next = copy game
  _ = next.plan.take_due(next.now() + 1)
  _ = next.pass_minute()
  next
}

proof fn made_in_turn(first: Game, second: Game, third: Game, steps: [Step], last: [Step]) {
  require has_made(first, second, steps) and has_made(second, third, last) and last.size <= 1
  claim has_made(first, third, steps + last)
}

fn Game.carry_out_all(edit self, due: [Timed]) {
  proved require due.is_empty() or @world.dns.now < @scenario.lease_ends_at
  claim has_made(old self, self, due.map(timed => Step.timed(timed)))
  claim takes_no_time(old self, self) and stays_ready(old self, self)
  claim identical(@plan, old @plan)
  claim every service: Service {
    @world.fleet.old_one(service).is_on == (old @world).fleet.old_one(service).is_on
  }

  for done, timed in due {
    invariant has_made(old self, self, due[..done].map(it => Step.timed(it)))
    invariant takes_no_time(old self, self) and stays_ready(old self, self)
    invariant keeps_journal_true(old self, self)

    spec before = self
    @carry_out(:timed(timed))
    proof journal_stays_true(old self, before, self)
    proof made_in_turn(old self, before, self, due[..done].map(it => Step.timed(it)), [
      Step.timed(timed),
    ])
    prove due[..done + 1].map(it => Step.timed(it))
      == due[..done].map(it => Step.timed(it)) + [Step.timed(timed)]
  }
}

spec fn takes_no_time(before: Game, after: Game) -> Bool {
  after.world.dns.now == before.world.dns.now
    and after.world.ledger == before.world.ledger
    and after.scenario == before.scenario
    and are_new_entries_current(before, after)
}

fn Game.retire_if_due(edit self, service: Service) {
  spec is_due = (old @plan).retires(service)
    and old @world.dns.now < old @scenario.lease_ends_at
    and (old @world).fleet.old_one(service).is_on
    and is_spare_for_good(old self, service)
  claim has_made(old self, self, retirement(old @plan, @plan, service))
  claim takes_no_time(old self, self) and @plan.timed == old @plan.timed
  claim every other: Service {
    is_going = other == service and is_due
    @plan.retires(other) == ((old @plan).retires(other) and not is_going)
      and @world.fleet.old_one(other).is_on
        == ((old @world).fleet.old_one(other).is_on and not is_going)
      and @world.can_spare(other) == (old @world).can_spare(other)
  }

  if @is_over() or not @plan.retires(service) { return }
  if @plan.wait_for(service, @world) is not none { return }
  @plan.remove(:retire(service))
  @carry_out(:retire(service))
}

// Makes a step's move, by the same rules as one that's made by hand.
pub fn Game.carry_out(edit self, step: Step) {
  spec is_too_soon = step is :retire(service) and not (old self).world.can_spare(service)
  claim if old @world.dns.now < old @scenario.lease_ends_at and not is_too_soon {
    has_made(old self, self, [step])
  } else {
    identical(self, old self)
  }

  claim takes_no_time(old self, self) and stays_ready(old self, self)

  if not @is_over() { _ = @enact(:planned(step)) }
}

// The minute's traffic, and what the journal has to say of it.
fn Game.pass_minute(edit self) -> List<Route> {
  proved require every timed in @plan.timed { timed.at != @world.dns.now + 1 }
  claim identical(@plan, old @plan) and @scenario == old @scenario

  // Just one minute passes. No record or server changes, and each message is entered once.
  spec is_running = old @world.dns.now < old @scenario.lease_ends_at
  claim @world.dns.now == old @world.dns.now + if is_running { 1 } else { 0 }
  claim dns.only_refreshes(old @world.dns, @world.dns) and @world.fleet == old @world.fleet
  claim @world.ledger.messages.size
    == old @world.ledger.messages.size + result.count(route => route.name.service == :mail)

  // What happens is entered under the minute that it happens in.
  claim are_new_entries_current(old self, self)

  // The journal says that a running server is ready in the very minute that it becomes so.
  claim every service: Service {
    is_noted(old self, self, :ready(service))
      == (@world.fleet.old_one(service).is_on
        and @world.can_spare(service)
        and not (old self).world.can_spare(service))
  }

  // If the last copy goes while it still holds mail, the journal says that instead.
  claim every service: Service {
    server = cast.old_server(service)
    is_noted(old self, self, :drained(service))
      == (@world.fleet.old_one(service).is_on
        and not @world.can_spare(service)
        and drain.is_drained_by(@world.dns, server, @world.dns.now)
        and not drain.is_drained_by(old @world.dns, server, old @world.dns.now))
  }

  // So what the journal has said stays true while time passes.
  claim every service: Service {
    if (old self).world.can_spare(service) { @world.can_spare(service) }
  }

  // There's a warning an hour before the lease ends, just if either old server is still on.
  claim is_noted(old self, self, :last_hour)
    == (@world.dns.now == @scenario.lease_ends_at - 60
      and any service: Service { @world.fleet.old_one(service).is_on })

  // Nobody waits out a countdown only to find that the server still can't go.
  claim every service: Service {
    if outlook.of((old self).world, service) == :draining(@world.dns.now) {
      outlook.of(@world, service) == :ready
    }
  }

  // The harm that must never happen: a trip fails or a message bounces, and nobody is told.
  claim every route in result {
    if route.ending is :failed(fault) { tells_of(@journal, route.name.service, fault) }
  }

  claim every id, message in old @world.ledger.messages {
    if message.fate is :retrying | :kept and @world.ledger.messages[id].fate is :bounced(fault) {
      tells_of(@journal, :mail, fault)
    }
  }

  if @is_over() { return [] }
  (web_before, mail_before) = (@progress(:web), @progress(:mail))
  waiting = @world.ledger.waiting_ids()
  routes = @world.advance(traffic.trips_at(@scenario, @now() + 1))
  tallies.add_minute(edit @tallies, @now(), routes)

  if @now() == @scenario.moving_day { @note(:moving_day) }
  @note_bounces(waiting)
  @note_failed_trips(routes)
  spec trouble_noted = self
  @note_progress(:web, web_before)
  spec web_noted = self
  @note_progress(:mail, mail_before)
  spec both_noted = self

  is_any_on = @world.fleet.web.is_on or @world.fleet.mail.is_on
  if is_any_on and @now() == @scenario.lease_ends_at - hour { @note(:last_hour) }
  if @is_over() { @note(:lease_ended) }

  // Only the notes of progress can have called a server ready.
  prove every service: Service { not is_noted(old self, trouble_noted, :ready(service)) }
  prove every service: Service { not is_noted(both_noted, self, :ready(service)) }
  proof noted_in_turn(old self, trouble_noted, web_noted)
  proof noted_in_turn(old self, web_noted, both_noted)

  // Each failure began a spell or kept one going, and every spell has its entry.
  prove every route in routes {
    if route.ending is :failed(fault) { @last_failures.has((route.name.service, fault)) }
  }

  // So did each waiting message that bounced.
  prove every id, message in old @world.ledger.messages {
    if message.fate is :retrying | :kept and @world.ledger.messages[id].fate is :bounced(fault) {
      @last_failures.has((:mail, fault))
    }
  }

  prove every service: Service {
    every fault: Fault {
      if @last_failures.has((service, fault)) { tells_of(@journal, service, fault) }
    }
  }

  routes
}

// Lets some minutes pass, but stops at the first that gets an entry. Returns the routes that were
// taken.
pub fn Game.run_for(edit self, minutes: Int) -> List<Route> {
  // The harm that must never happen: the clock runs past something that the journal tells of.
  claim are_new_entries_current(old self, self)

  // Nothing else stops it, but for the end of the lease.
  spec began_at = old @world.dns.now
  spec goal = max(began_at, min(began_at + minutes, old @scenario.lease_ends_at))
  claim if @journal.size == old @journal.size {
    @world.dns.now == goal
  } else {
    @world.dns.now <= goal
  }

  // However the clock is run, the game is bound for the same end.
  claim identical(ending(self), ending(old self))

  entries = @journal.size
  var routes = List<Route>()
  for _ in 0..minutes {
    invariant @journal.size == entries and identical(ending(self), ending(old self))

    routes.append(@step())
    if @journal.size > entries or @is_over() { break }
  }

  routes
}

pub fn Game.run_until(edit self, minute: Int) {
  claim identical(ending(self), ending(old self))

  while @now() < minute and not @is_over() {
    invariant keeps_journal_true(old self, self) and identical(ending(self), ending(old self))

    spec before = self
    _ = @step()
    proof journal_stays_true(old self, before, self)
  }
}

// How close a running old server has come to being ready.
fn Game.progress(self, service: Service) -> Event? {
  if not @world.fleet.old_one(service).is_on { return none }
  if not drain.is_drained(@world.dns, cast.old_server(service)) { return none }
  if @world.is_ready(service) { :ready(service) } else { :drained(service) }
}

fn Game.note_progress(edit self, service: Service, before: Event?) {
  claim identical(@world, old @world) and @scenario == old @scenario
  claim identical(@last_failures, old @last_failures) and are_new_entries_current(old self, self)
  claim every event: Event {
    is_noted(old self, self, event) == (@progress(service) == event and before != event)
  }

  if @progress(service) is some(event) and before != event { @note(event) }
}

spec fn only_notes_trouble(before: Game, after: Game) -> Bool {
  identical(after.world, before.world)
    and after.scenario == before.scenario
    and are_new_entries_current(before, after)
    and every spell, _ in before.last_failures { after.last_failures.has(spell) }
    and every position in before.journal.size..after.journal.size {
      after.journal[position].event is :trouble(_, _)
    }
}

fn Game.note_failed_trips(edit self, routes: [Route]) {
  claim only_notes_trouble(old self, self)
  claim every route in routes {
    if route.ending is :failed(fault) { @last_failures.has((route.name.service, fault)) }
  }

  for route in routes {
    if route.ending is :failed(fault) {
      @note_failure(Trip { provider: route.provider, name: route.name }, fault)
    }
  }
}

fn Game.note_bounces(edit self, were_waiting: [Size]) {
  claim only_notes_trouble(old self, self)
  claim every id in were_waiting {
    if @world.ledger.messages[id].fate is :bounced(fault) { @last_failures.has((:mail, fault)) }
  }

  for id in were_waiting {
    message = @world.ledger.messages[id]
    if message.fate is :bounced(fault) {
      @note_failure(Trip { provider: message.provider, name: message.to }, fault)
    }
  }
}

fn Game.note_failure(edit self, trip: Trip, fault: Fault) {
  spell = (trip.name.service, fault)
  is_same_spell = @last_failures.get(spell) is some(last) and @now() - last < quiet_minutes
  if not is_same_spell { @note(:trouble(trip, fault)) }
  @last_failures[spell] = @now()
}

fn Game.note(edit self, take event: Event) {
  proved require event.move() is none
  proved require if event is :ready(service) { @world.can_spare(service) }

  @journal.push(Entry { at: @now(), event })
}

// Every move is made and entered here, whoever makes it. Returns false if it was refused.
fn Game.enact(edit self, take event: Event) -> Bool {
  proved require event.move() is not none
  proved require if event is :took_back(taken) { @standing.has(taken) }

  move = event.move() else panic("the event has no move")
  if event is :took_back(taken) {
    @standing.retain(other => other != taken)
  } else if move is :set_record(name, _) {
    @standing.push(Edit { position: @journal.size, name, before: @world.dns.record(name) })
  }

  // Only a retirement is ever refused, and that has changed nothing above.
  if not @world.apply(move) { return false }

  // What still fails after a move is news, since the move may have caused it or failed to mend it.
  @last_failures.clear()
  @journal.push(Entry { at: @world.now(), event })
  true
}
