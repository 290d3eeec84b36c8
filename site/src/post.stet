// What becomes of a message, when it's sent and while it waits.
import ./clock { hour }
import ./dns { Dns, only_refreshes }
import ./ledger { Fate, Ledger, Message }
import ./routing { Ending, Fleet, Route }

// Waiting mail is tried again this often, in minutes.
pub const retry_interval = 10

// A sender gives up on a message that no server has taken for this long.
pub const patience = 8 * hour

pub fn send(edit ledger: Ledger, route: Route, fleet: Fleet, now: Int) {
  fate = fate_of(route.ending, has_moved: now >= fleet.moving_day)
  ledger.post(Message { provider: route.provider, to: route.name, sent_at: now, fate })
}

// The staff read the old mailboxes until moving day, and only the new ones after that.
table fate_of(ending: Ending, has_moved: Bool) -> Fate {
  :reached(:old_mail) | true => :kept
  :reached(_)         | _    => :delivered
  :failed(:no_answer) | _    => :retrying
  :failed(fault)      | _    => :bounced(fault)
}

pub fn retry_waiting(edit ledger: Ledger, edit dns: Dns, fleet: Fleet) {
  claim only_refreshes(old dns, dns)

  if ledger.waiting == 0 { return }
  for id in 0..ledger.messages.size {
    invariant only_refreshes(old dns, dns)

    message = ledger.messages[id]
    match message.fate {
      :retrying => ledger.update(id, resend(edit dns, fleet, message))
      :kept => ledger.update(id, pass_on(edit dns, fleet, message))
      else => continue
    }
  }
}

// The sender looks the name up again each time.
fn resend(edit dns: Dns, fleet: Fleet, message: Message) -> Fate {
  route = routing.travel(edit dns, fleet, message.provider, message.to)
  fate = fate_of(route.ending, has_moved: dns.now >= fleet.moving_day)
  if fate == :retrying and dns.now - message.sent_at >= patience {
    :bounced(:no_answer)
  } else {
    fate
  }
}

// The old server holds on to a message until it forwards to a name where something answers.
fn pass_on(edit dns: Dns, fleet: Fleet, message: Message) -> Fate {
  name = fleet.mail.forwards_to else return :kept
  fate = fate_of(routing.relay(edit dns, fleet, message.provider, name), has_moved: true)
  if fate == :retrying { :kept } else { fate }
}
