// The situations that the administrator can be dropped into.
import random
import ./cast { Name, Provider }
import ./clock { day, hour }
import ./dns { Dns, Record, Target, Zone }
import ./world { Move, World }

// Every scenario starts at nine on Monday morning.
pub const start = 9 * hour

// The public uses the new name from `announced_at`, and the old servers go at `lease_ends_at`.
pub table Scenario | title: Str        | announced_at: Int | moving_day: Int | lease_ends_at: Int {
  by_the_book      | "By the book"     | day + 12 * hour   | day + 12 * hour | 2 * day
  parked_name      | "The parked name" | -7 * day          | day + 9 * hour  | day + 19 * hour
  handover         | "The handover"    | -7 * day          | 8 * hour        | 2 * day + 18 * hour
}

pub table Scenario.story(self) -> Str {
  :by_the_book => "Retire both old servers without losing a visitor or a message. The catch: providers remember your address for a day, and the old and new servers overlap for only twelve hours."
  :parked_name => "Marketing announced the new name early, so it was parked as an alias of the old one. Those aliases are remembered for two days, and anything that points back at them makes a circle."
  :handover    => "Your predecessor did the whole move in one minute and went on holiday. Mend it before you start the clock. Not everything that's broken has failed yet."
}

// The records as they've stood for the past week.
pub fn Scenario.zone(self) -> Zone {
  match self {
    :by_the_book => with_new_names_ready(day)
    :handover => with_new_names_ready(2 * day)
    :parked_name => [
      record(:server(:old_web), 12 * hour),
      record(:alias(:tallow), 12 * hour),
      record(:server(:old_mail), 12 * hour),
      record(:alias(:tallow), 2 * day),
      record(:alias(:www_tallow), 2 * day),
      record(:alias(:mail_tallow), 2 * day),
    ]
  }
}

fn with_new_names_ready(old_lifetime: dns.Lifetime) -> Zone {
  [
    record(:server(:old_web), old_lifetime),
    record(:alias(:tallow), old_lifetime),
    record(:server(:old_mail), old_lifetime),
    record(:server(:new_web), 4 * hour),
    record(:alias(:lumen), 4 * hour),
    record(:server(:new_mail), 4 * hour),
  ]
}

fn record(target: Target, lifetime: dns.Lifetime) -> Record { Record { target, lifetime } }

// What somebody else did just before the start.
pub fn Scenario.inherited_moves(self) -> List<Move> {
  if self != :handover { return [] }
  [
    :set_record(:tallow, record(:alias(:lumen), 5)),
    :set_record(:www_tallow, record(:nothing, 5)),
    :set_record(:mail_tallow, record(:server(:old_mail), 5)),
    :forward(:mail, :mail_tallow),
    :pull_plug(:web),
  ]
}

pub fn Scenario.is_in_use(self, name: Name, minute: Int) -> Bool {
  name.is_old or minute >= @announced_at
}

// The world at the start, where each provider is partway through a copy for each name in use.
pub fn Scenario.opening(self) -> World {
  claim every name: Name { result.dns.record(name) == @zone()[Int(name)] }

  zone = @zone()
  var rng = random.new(Int(self) + 1), lookups = List<(Int, Provider, Name)>()
  for provider in Provider.all {
    for name in Name.all.filter(name => @is_in_use(name, start)) {
      age = 5 * rng.below(zone[Int(name)].lifetime / 5)
      lookups.push((start - age, provider, name))
    }
  }

  lookups.sort_by(lookup => lookup.0)
  var past = Dns(zone, lookups[0].0)
  for (minute, provider, name) in lookups {
    while past.now < minute { past.tick() }
    past.ask(provider, name)
  }

  while past.now < start { past.tick() }
  World(past, @moving_day)
}
