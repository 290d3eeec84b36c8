// What becomes of a message, when it's sent and while it waits.
import ./clock { hour }
import ./dns { Dns, only_refreshes }
import ./ledger { Fate, Ledger, Message }
import ./lookup { Chain }
import ./routing { Ending, Fleet, Route }

// Waiting mail is tried again this often, in minutes.
pub const retry_interval = 10

// A sender gives up on a message that no server has taken for this long.
pub const patience = 8 * hour

// The next three say what a message deserves. They spell out the times, and share no helper with
// the code below, so that a slip there can't change them too.

// A message that's sent in this minute.
pub spec fn first_fate(ending: Ending, fleet: Fleet, now: Int) -> Fate {
  match ending {
    :reached(:old_mail) => if now < fleet.moving_day { :delivered } else { :held }
    :reached(_) => :delivered
    :failed(fault) => if fault == :no_answer { :retrying } else { :bounced(fault) }
  }
}

// A message that its sender tries again, by its own provider and the name that it was sent to.
spec fn was_resent(dns: Dns, fleet: Fleet, message: Message, fate: Fate) -> Bool {
  any route: Route {
    gives_up = route.ending == :failed(:no_answer) and dns.now >= message.sent_at + 8 * 60
    route.provider == message.provider
      and route.name == message.to
      and routing.was_taken(dns, fleet, route)
      and fate
        == if gives_up { :bounced(:no_answer) } else { first_fate(route.ending, fleet, dns.now) }
  }
}

// A message that the old server holds. Its own provider looks up the forwarding name.
spec fn was_passed_on(dns: Dns, fleet: Fleet, message: Message, fate: Fate) -> Bool {
  name = fleet.mail.forwards_to else return fate == :held
  any ending: Ending {
    routing.was_relayed(dns, fleet, message.provider, name, ending)
      and fate == match ending {
        :reached(_) => :delivered
        :failed(fault) => if fault == :no_answer { :held } else { :bounced(fault) }
      }
  }
}

// Whether this is what becomes of a message when waiting mail is tried again.
pub spec fn is_next_fate(dns: Dns, fleet: Fleet, message: Message, fate: Fate) -> Bool {
  opaque

  match message.fate {
    :retrying => was_resent(dns, fleet, message, fate)
    :held => was_passed_on(dns, fleet, message, fate)
    else => fate == message.fate
  }
}

// The trips that come later in the minute don't change what a message deserved.
pub proof fn fate_stands(before: Dns, after: Dns, fleet: Fleet, message: Message, fate: Fate) {
  require only_refreshes(before, after) and after.now == before.now
  claim if is_next_fate(before, fleet, message, fate) { is_next_fate(after, fleet, message, fate) }

  prove every route: Route {
    if routing.was_taken(before, fleet, route) { routing.was_taken(after, fleet, route) }
  } by {
    routing.route_stands(before, after, fleet, route)
  }

  if fleet.mail.forwards_to is some(name) {
    prove every chain: Chain {
      lookup.is_chain(after, message.provider, name, chain)
        == lookup.is_chain(before, message.provider, name, chain)
    }
  }
}

pub fn send(edit ledger: Ledger, route: Route, fleet: Fleet, now: Int) {
  fate = fate_of(route.ending, has_moved: now >= fleet.moving_day)
  ledger.post(Message { provider: route.provider, to: route.name, sent_at: now, fate })
}

// The staff read the old mailboxes until moving day, and only the new ones after that.
table fate_of(ending: Ending, has_moved: Bool) -> Fate {
  :reached(:old_mail) | true => :held
  :reached(_)         | _    => :delivered
  :failed(:no_answer) | _    => :retrying
  :failed(fault)      | _    => :bounced(fault)
}

pub fn retry_waiting(edit ledger: Ledger, edit dns: Dns, fleet: Fleet) {
  claim only_refreshes(old dns, dns) and dns.now == old dns.now
  claim ledger.messages.size == old ledger.messages.size
  claim every id, message in old ledger.messages {
    is_next_fate(dns, fleet, message, ledger.messages[id].fate)
  }

  if ledger.waiting == 0 { return }
  for id in 0..ledger.messages.size {
    invariant every later in id..ledger.messages.size {
      ledger.messages[later] == old ledger.messages[later]
    }

    invariant every done in 0..id {
      is_next_fate(dns, fleet, old ledger.messages[done], ledger.messages[done].fate)
    }

    spec before = dns
    message = ledger.messages[id]
    match message.fate {
      :retrying => ledger.update(id, resend(edit dns, fleet, message))
      :held => ledger.update(id, pass_on(edit dns, fleet, message))
      else => continue
    }

    prove every done in 0..id {
      is_next_fate(dns, fleet, old ledger.messages[done], ledger.messages[done].fate)
    } by {
      fate_stands(before, dns, fleet, old ledger.messages[done], ledger.messages[done].fate)
    }
  }
}

// The sender looks the name up again each time.
fn resend(edit dns: Dns, fleet: Fleet, message: Message) -> Fate {
  claim was_resent(dns, fleet, message, result)
  claim only_refreshes(old dns, dns) and dns.now == old dns.now

  route = routing.travel(edit dns, fleet, message.provider, message.to)
  fate = fate_of(route.ending, has_moved: dns.now >= fleet.moving_day)
  if fate == :retrying and dns.now - message.sent_at >= patience {
    :bounced(:no_answer)
  } else {
    fate
  }
}

// The old server holds on to a message until it forwards to a name where something answers.
fn pass_on(edit dns: Dns, fleet: Fleet, message: Message) -> Fate {
  claim was_passed_on(dns, fleet, message, result)
  claim only_refreshes(old dns, dns) and dns.now == old dns.now

  name = fleet.mail.forwards_to else return :held
  fate = fate_of(routing.relay(edit dns, fleet, message.provider, name), has_moved: true)
  if fate == :retrying { :held } else { fate }
}
