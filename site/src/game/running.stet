// Running the clock for many minutes.
part of game

// Lets some minutes pass, but stops at the first that gets an entry. Returns the routes that were
// taken.
pub fn Game.run_for(edit self, minutes: Int) -> List<Route> {
  // The harm that must never happen: the clock runs past something that the journal tells of.
  claim are_new_entries_current(old self, self)

  // Nothing else stops it, but for the end of the lease.
  spec began_at = old @world.dns.now
  spec goal = max(began_at, min(began_at + minutes, old @scenario.lease_ends_at))
  claim if @journal.size == old @journal.size {
    @world.dns.now == goal
  } else {
    @world.dns.now <= goal
  }

  // However the clock is run, the game is bound for the same end.
  claim identical(ending(self), ending(old self))

  entries = @journal.size
  var routes = List<Route>()
  for _ in 0..minutes {
    invariant @journal.size == entries and identical(ending(self), ending(old self))

    routes.append(@play_minute())
    if @journal.size > entries or @is_over() { break }
  }

  routes
}

pub fn Game.run_until(edit self, minute: Int) {
  claim identical(ending(self), ending(old self))

  while @now() < minute and not @is_over() {
    invariant keeps_journal_true(old self, self) and identical(ending(self), ending(old self))

    spec before = self
    _ = @play_minute()
    proof journal_stays_true(old self, before, self)
  }
}
