// How the game would end if nothing more were done and the plan ran.
//
// A rehearsal plays every minute that's left, which is too much work for each frame. So it keeps
// enough to answer for any of those minutes, and lasts until something is done.
import ./cast { Name, Service }
import ./game { Game, ending }
import ./ledger { Fault }
import ./routing { Route }
import ./world { World }

// What becomes of an old server.
pub type Farewell = retired(at: Int) | left_on(ready_from: Int) | not_ready

// A visitor who's lost or a message that bounces, depending on the name that it was for.
pub data Loss { at: Int, name: Name, fault: Fault }

pub type Rehearsal {
  pub readonly end: World,
  // These are none for a server that was off at the start.
  web: Farewell?,
  mail: Farewell?,
  // One for each minute that has any.
  losses: List<Loss>,
}

pub fn Rehearsal.new(game: Game) -> Rehearsal {
  claim identical(result.end, ending(game).world)

  var trial = copy game, losses = List<Loss>()
  var web = first_farewell(trial.world, :web), mail = first_farewell(trial.world, :mail)
  while not trial.is_over() {
    invariant identical(ending(trial), ending(game))

    (waiting, sent) = (trial.world.ledger.waiting_ids(), trial.world.ledger.messages.size)
    routes = trial.play_minute()
    if loss_in(trial.world, waiting, sent, routes) is some(loss) { losses.push(loss) }

    // To be ready only as the lease ends is to be too late.
    if trial.is_over() { break }
    web = web.map(so_far => next_farewell(so_far, trial.world, :web))
    mail = mail.map(so_far => next_farewell(so_far, trial.world, :mail))
  }

  Rehearsal { end: trial.world, web, mail, losses }
}

// What becomes of the service's old server, if it's on in this minute.
pub fn Rehearsal.farewell(self, service: Service, now: Int) -> Farewell? {
  match try (if service == :web { @web } else { @mail }) {
    :retired(at) => if at > now { :retired(at) } else { none }
    :left_on(ready_from) => :left_on(max(ready_from, now))
    :not_ready => :not_ready
  }
}

pub fn Rehearsal.next_loss(self, now: Int) -> Loss? { @losses.first_where(loss => loss.at > now) }

fn first_farewell(world: World, service: Service) -> Farewell? {
  if world.fleet.old_one(service).is_on { next_farewell(:not_ready, world, service) } else { none }
}

// With nobody at the console, only the plan can switch a server off.
fn next_farewell(so_far: Farewell, world: World, service: Service) -> Farewell {
  if so_far is :retired(_) { return so_far }
  if not world.fleet.old_one(service).is_on { return :retired(world.now()) }
  if not world.is_ready(service) { return :not_ready }
  if so_far is :left_on(_) { so_far } else { :left_on(world.now()) }
}

// A loss in the minute that has just passed, before which `sent` messages were in the ledger.
fn loss_in(world: World, were_waiting: [Size], sent: Size, routes: [Route]) -> Loss? {
  for id in were_waiting {
    if bounce_of(world, id) is some(loss) { return loss }
  }

  for id in sent..world.ledger.messages.size {
    if bounce_of(world, id) is some(loss) { return loss }
  }

  for route in routes {
    if route.name.service == :web and route.ending is :failed(fault) {
      return Loss { at: world.now(), name: route.name, fault }
    }
  }

  none
}

fn bounce_of(world: World, id: Size) -> Loss? {
  message = world.ledger.messages[id]
  :bounced(fault) = message.fate else return none
  Loss { at: world.now(), name: message.to, fault }
}
