// Failed trips and bounced mail. The journal has one entry for each spell of them.
part of game

// While a service keeps failing in the same way more often than this, it's one spell of trouble.
const quiet_minutes = 2 * hour

fn Game.note_failed_trips(edit self, routes: [Route]) {
  claim only_notes_trouble(old self, self)
  claim every route in routes {
    if route.ending is :failed(fault) { @last_failures.has((route.name.service, fault)) }
  }

  for route in routes {
    if route.ending is :failed(fault) {
      @note_failure(Trip { provider: route.provider, name: route.name }, fault)
    }
  }
}

fn Game.note_bounces(edit self, were_waiting: [Size]) {
  claim only_notes_trouble(old self, self)
  claim every id in were_waiting {
    if @world.ledger.messages[id].fate is :bounced(fault) { @last_failures.has((:mail, fault)) }
  }

  for id in were_waiting {
    message = @world.ledger.messages[id]
    if message.fate is :bounced(fault) {
      @note_failure(Trip { provider: message.provider, name: message.to }, fault)
    }
  }
}

fn Game.note_failure(edit self, trip: Trip, fault: Fault) {
  spell = (trip.name.service, fault)
  is_same_spell = @last_failures.get(spell) is some(last) and @now() - last < quiet_minutes
  if not is_same_spell { @note(:trouble(trip, fault)) }
  @last_failures[spell] = @now()
}
