import ./clock { day, hour }
import ./helpers { sample_dns }
import ./ledger { Fate }

const letter = Trip { provider: :harbor, name: :mail_tallow }

const to_new_mail =
  Move.set_record(:mail_tallow, Record { target: :server(:new_mail), lifetime: 5 })

fn World.idle(edit self, minutes: Int) {
  for _ in 0..minutes { _ = @advance([]) }
}

fn World.fates(self) -> List<Fate> { @ledger.messages.map(message => message.fate) }

// A world in which one message reached the old server at minute 1, after the staff had moved.
fn with_held_message() -> World {
  var world = World(sample_dns(), 0)
  _ = world.advance([letter])
  world
}

test "the old mailboxes are read until moving day, and not after" {
  var world = World(sample_dns(), 2)
  _ = world.advance([letter])
  _ = world.advance([letter])
  expect world.fates() == [:delivered, :held]
}

test "a drained server isn't ready until it has passed on its mail" {
  var world = with_held_message()
  expect world.apply(to_new_mail)
  world.idle(day)
  expect drain.is_drained(world.dns, :old_mail)
  expect not world.apply(:retire(:mail))

  expect world.apply(:forward(:mail, :mail_lumen))
  world.idle(post.retry_interval)
  expect world.fates() == [:delivered]
  expect world.apply(:retire(:mail)) and not world.fleet.mail.is_on and world.fleet.web.is_on
}

test "forwarding in a circle bounces the mail that was held" {
  var world = with_held_message()
  expect world.apply(:forward(:mail, :mail_tallow))
  world.idle(post.retry_interval)
  expect world.fates() == [:bounced(:circle)]
}

test "held mail stays where it is while nothing answers at the forwarding name" {
  var world = with_held_message()
  expect world.apply(:set_record(:mail_lumen, Record { target: :server(:new_web), lifetime: 5 }))
  expect world.apply(:forward(:mail, :mail_lumen))
  world.idle(day)
  expect world.fates() == [:held]
}

test "pulling the plug bounces held mail, and senders try for eight hours" {
  var world = with_held_message()
  expect world.apply(:pull_plug(:mail))
  world.idle(8)
  _ = world.advance([letter])
  world.idle(8 * hour - 1)
  expect world.fates() == [:bounced(:switched_off), :retrying]
  world.idle(1)
  expect world.fates() == [:bounced(:switched_off), :bounced(:no_answer)]
}

test "a sender that's retrying finds the new address, but a visitor is gone" {
  var world = World(sample_dns(), 0)
  expect world.apply(:set_record(:mail_tallow, Record {
    target: :server(:old_mail),
    lifetime: hour,
  }))

  expect world.apply(:pull_plug(:mail)) and world.apply(:pull_plug(:web))
  _ = world.advance([
    letter,
    Trip { provider: :harbor, name: :tallow },
    Trip { provider: :harbor, name: :lumen },
  ])
  expect world.apply(to_new_mail)
  world.idle(hour - 1)
  expect world.fates() == [:retrying]
  world.idle(post.retry_interval)
  expect world.fates() == [:delivered]
  expect world.visitors == Visitors { new_site: 1, lost: 1 }
}

// The forwarding dialog offers only mail names, but a saved game can hold any move.
test "held mail that's forwarded to a website isn't delivered" {
  var world = with_held_message()
  expect world.apply(:forward(:mail, each(Name.tallow, Name.lumen)))
  world.idle(post.retry_interval)
  expect world.fates() == [:held]
}

test "a server that's switched on again forwards as it did" {
  var world = World(sample_dns(), 0)
  expect world.apply(:forward(:web, :lumen)) and world.apply(:forward(:mail, :mail_lumen))
  for service in Service.all {
    expect world.apply(:pull_plug(service)) and world.apply(:switch_on(service))
  }

  _ = world.advance([letter, Trip { provider: :harbor, name: :tallow }])
  expect world.fates() == [:delivered] and world.visitors == Visitors { new_site: 1 }
}

test "pulling the plug again doesn't bounce mail that's still with its sender" {
  var world = World(sample_dns(), 0)
  expect world.apply(:pull_plug(:mail))
  _ = world.advance([letter])
  expect world.apply(:switch_on(:mail)) and world.apply(:pull_plug(:mail))
  expect world.fates() == [:retrying]
}

test "a message that's retried into the old mailboxes is delivered only while they're read" {
  // The retry comes at minute 10.
  (moving_day, fate) = each((11, Fate.delivered), (10, Fate.held))
  var world = World(sample_dns(), moving_day)
  expect world.apply(:pull_plug(:mail))
  _ = world.advance([letter])
  expect world.apply(:switch_on(:mail))
  world.idle(8)
  expect world.fates() == [:retrying]
  world.idle(1)
  expect world.fates() == [fate]
}

test "each held message is passed on by what its own provider believes" {
  var world = World(sample_dns(), 0)
  expect world.apply(:set_record(:mail_lumen, Record { target: :nothing, lifetime: hour }))
  _ = world.advance([
    letter,
    Trip { provider: :campus, name: :mail_tallow },
    Trip { provider: :campus, name: :mail_lumen },
  ])

  // Campus still remembers that there's no such name, and Harbor has yet to ask.
  expect world.apply(:set_record(:mail_lumen, Record {
    target: :server(:new_mail),
    lifetime: hour,
  }))

  expect world.apply(:forward(:mail, :mail_lumen))
  world.idle(post.retry_interval)
  expect world.fates() == [:delivered, :bounced(:no_such_name), :bounced(:no_such_name)]
  expect Provider.all.filter(it => world.dns.copy_at(it, :mail_lumen) is not none)
    == [:harbor, :campus]
}
