// Taking back an edit of a record. `Game.enact` keeps the list of the edits that stand.
part of game

// The record's latest edit that still stands, unless the lease has ended.
pub fn Game.edit_to_take_back(self, name: Name) -> Edit? {
  spec has_any = any position in 0..@journal.size { stands(@journal, position, name) }
  claim (result is not none) == (has_any and @world.dns.now < @scenario.lease_ends_at)
  claim if result is some(latest) {
    latest.name == name
      and latest.position < @journal.size
      and stands(@journal, latest.position, name)
      and latest.before == last_said(@scenario, @journal[..latest.position], name)
      and every later in latest.position + 1..@journal.size { not stands(@journal, later, name) }
  }

  if @is_over() { none } else { @standing.last_where(it => it.name == name) }
}

// The positions in the journal of the edits that have been taken back.
pub fn Game.taken_back(self) -> List<Size> {
  claim every position: Size { result.has(position) == is_taken_back(@journal, position) }

  @journal.filter_map(entry => if entry.event is :took_back(taken) { taken.position } else { none })
}

// Returns false if the record has no edit to take back.
pub fn Game.take_back(edit self, name: Name) -> Bool {
  spec offered = (old self).edit_to_take_back(name)
  claim result == (offered is not none)
  claim result or identical(self, old self)

  // The record says what it did before the edit, and the journal gains one entry, in this minute.
  claim if offered is some(latest) {
    @world.dns.record(name) == last_said(@scenario, old @journal[..latest.position], name)
      and @journal == old @journal + [Entry { at: @world.dns.now, event: :took_back(latest) }]
  }

  // The harm that must never happen: something else is lost with the slip, or the past is changed.
  claim @world.dns.now == old @world.dns.now and identical(@plan, old @plan)
  claim every other: Name {
    other == name or @world.dns.record(other) == old @world.dns.record(other)
  }

  claim @world.fleet == old @world.fleet and @world.ledger == old @world.ledger
  claim @world.visitors == old @world.visitors
  claim every provider: Provider {
    every asked: Name {
      @world.dns.copy_at(provider, asked) == old @world.dns.copy_at(provider, asked)
    }
  }

  taken = @edit_to_take_back(name) else return false
  @enact(:took_back(taken))
}
