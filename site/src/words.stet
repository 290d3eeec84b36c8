// How the console words and colors things.
import ./cast { Name, Service, old_server }
import ./clock
import ./dns { Dns, Record, Target }
import ./drain
import ./events { Event }
import ./goals { Figures, Goal }
import ./plan { Step }
import ./routing { Course }
import ./world { Move, World }

pub table tone(course: Course) -> Literal {
  :by_old => "tone-old"
  :direct => "tone-new"
  :failed => "tone-failed"
}

pub fn target(target: Target) -> Text {
  match target {
    :server(server) => server.label
    :alias(name) => "Alias of {name.label}"
    :nothing => "No such name"
  }
}

pub fn short_target(full: Target) -> Text {
  if full is :alias(name) { "→ {name.short}" } else { target(full) }
}

pub fn event(event: Event) -> Text {
  match event {
    :made(move) => "You {deed(move)}."
    :planned(step) => "Your plan {deed(step.move())}."
    :inherited(move) => "Your predecessor {deed(move)}."
    :took_back(taken) =>
      "You took back an edit of {taken.name.label}, returning it to {setting(taken.before)}."
    :moving_day =>
      "It's moving day. The new servers are on, and the staff have left the old mailboxes."
    :drained(service) =>
      "Nothing leads to {old_server(service).label} now, but it still holds mail."
    :ready(service) => "{old_server(service).label} is ready to retire."
    :trouble(trip, fault) =>
      "Someone at {trip.provider.label} couldn't reach {trip.name.label}: {fault.label}."
    :last_hour => "The lease ends in an hour, and an old server is still on."
    :lease_ended => "The lease on the old servers has ended."
  }
}

// What the journal says in place of an event that's no longer true of the server.
pub fn correction(event: Event, world: World) -> Text? {
  match event {
    :ready(service) if not world.is_ready(service) =>
      "{old_server(service).label} was ready then, but is needed again."
    :drained(service) if not drain.is_drained(world.dns, old_server(service)) =>
      "Nothing led to {old_server(service).label} then, but something does now."
    else => none
  }
}

pub fn step(step: Step) -> Text {
  match step {
    :timed(timed) => match timed.change {
      :set_record(name, record) => "Set {name.label} to {setting(record)}."
      :forward(service, some(name)) => "Forward {old_server(service).label} to {name.label}."
      :forward(service, none) => "Stop forwarding {old_server(service).label}."
    }
    :retire(service) => "Retire {old_server(service).label}."
  }
}

pub fn setting(record: Record) -> Text {
  "“{target(record.target)}”, with a lifetime of {clock.span(record.lifetime)}"
}

// What a dialog says of the copies that a change to this record won't reach.
pub fn copies_out(dns: Dns, name: Name) -> Text {
  copies = dns.copies_in_use().filter(it => it.name == name)
  last = copies.max_by(it => it.forgotten_at)
    else return "No provider remembers this name, so a change reaches everyone at once."
  holders = copies.size.with_noun("provider holds", "providers hold")
  until = clock.moment(last.forgotten_at)
  "{holders} a copy that no edit can reach. The last to let go is {last.provider.label}, at {until}."
}

// What the report says beside a goal.
pub fn figure(goal: Goal, figures: Figures) -> Text {
  match goal {
    :servers_retired => "{figures.servers} of {Service.all.size}"
    :names_moved => "{figures.names} of {Name.all.size}"
    :no_visitor_lost => "{figures.served.with_commas()} served, {figures.lost.with_commas()} lost"
    :mail_delivered => "{figures.delivered.with_commas()} of {figures.sent.with_commas()}"
  }
}

fn deed(move: Move) -> Text {
  match move {
    :set_record(name, record) => "set {name.label} to {setting(record)}"
    :forward(service, some(name)) => "forwarded {old_server(service).label} to {name.label}"
    :forward(service, none) => "stopped forwarding {old_server(service).label}"
    :retire(service) => "retired {old_server(service).label}"
    :pull_plug(service) => "pulled the plug on {old_server(service).label}"
    :switch_on(service) => "switched on {old_server(service).label}"
  }
}
