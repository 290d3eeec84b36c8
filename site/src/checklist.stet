// The usual order of a move. Each step is ticked by the state of the world, however it got there.
import ./cast { Name, Provider }
import ./clock { hour }
import ./game { Game }
import ./goals { Goal }
import ./routing
import ./world { World }

pub table Step | title: Str {
  shorten      | "Shorten the lifetimes"
  wait         | "Wait for moving day"
  repoint      | "Point away from the old servers"
  forward      | "Forward the old mail"
  retire       | "Retire each server once it's ready"
  finish       | "See out the lease"
}

pub fn Step.is_done(self, game: Game) -> Bool {
  match self {
    :shorten | :repoint => @names_to_edit(game.world).is_empty()
    :wait => game.now() >= game.scenario.moving_day
    :forward => game.world.is_ready(:mail) or is_forwarding_mail(game.world)
    :retire => Goal.servers_retired.is_met(game.world)
    :finish => game.is_over()
  }
}

// The first step that's left, if the game isn't over. From moving day on, it's too late to prepare.
pub fn current(game: Game) -> Step? {
  if game.is_over() { return none }
  Step.all.first_where(
    step => not step.is_done(game) and not (step == :shorten and Step.wait.is_done(game))
  )
}

// The records that stand between the administrator and this step.
pub fn Step.names_to_edit(self, world: World) -> List<Name> {
  Name.all.filter(name => {
    record = world.dns.record(name)
    names_old_server = record.target is :server(server) and server.is_old
    names_old_server and (self == :repoint or (self == :shorten and record.lifetime > hour))
  })
}

fn is_forwarding_mail(world: World) -> Bool {
  name = world.fleet.mail.forwards_to else return false
  world.fleet.mail.is_on and Provider.all.all(provider => {
    routing.plan(world.dns, world.fleet, provider, name).ending == :reached(:new_mail)
  })
}
