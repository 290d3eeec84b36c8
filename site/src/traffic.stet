// Who comes calling. It depends only on the scenario and the minute, so a replay or a dry run meets
// the very same visitors and messages.
import random
import ./cast { Name, Provider, Service }
import ./clock
import ./scenario { Scenario }
import ./world { Trip }

// How busy each hour of the day is from midnight on, in twelfths of the most that could come.
const busyness = [2, 2, 1, 1, 1, 2, 3, 5, 7, 9, 10, 10, 9, 9, 10, 10, 9, 8, 7, 7, 6, 5, 4, 3]

// No minute has more trips than this.
pub const peak_trips = 5

pub fn trips_at(scenario: Scenario, minute: Int) -> List<Trip> {
  var rng = random.stream(Int(scenario), minute), trips = List<Trip>()
  for _ in 0..peak_trips {
    if rng.below(12) >= busyness[clock.hour_of_day(minute)] { continue }
    service: Service = if rng.below(4) == 0 { :mail } else { :web }
    names = Name.all.filter(name => name.service == service and scenario.is_in_use(name, minute))
    provider = Provider.all[rng.below(Provider.all.size)]
    trips.push(Trip { provider, name: names[rng.below(names.size)] })
  }

  trips
}

test "nobody uses the new name before it's announced" {
  announced_at = Scenario.by_the_book.announced_at
  for minute in announced_at - 60..announced_at {
    expect trips_at(:by_the_book, minute).all(trip => trip.name.is_old)
  }

  soon_after = List.filled_by(10, i => trips_at(:by_the_book, announced_at + i))
  expect soon_after.any(trips => trips.any(trip => not trip.name.is_old))
}
