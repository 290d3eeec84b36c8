import ./clock { hour }
import ./dns { Record }
import ./helpers { pass, sample_dns }

const forwarding = Fleet { moving_day: 0, web: OldServer { forwards_to: :www_lumen } }

test "a new server doesn't answer before moving day" {
  var dns = sample_dns()
  fleet = Fleet { moving_day: 1 }
  expect route_for(dns, fleet, :harbor, :lumen).ending == :failed(:no_answer)
  dns.tick()
  expect route_for(dns, fleet, :harbor, :lumen).ending == :reached(:new_web)
}

test "a forwarded trip is looked up again, and both lookups are remembered" {
  var dns = sample_dns()
  route = travel(edit dns, forwarding, :harbor, :www_tallow)
  expect route.ending == :reached(:new_web) and route.touches(:old_web)
  expect dns.copies_in_use().map(it => it.name) == [:www_tallow, :tallow, :www_lumen, :lumen]
  expect route_for(dns, forwarding, :harbor, :mail_tallow).ending == :reached(:old_mail)
}

test "a forward is a circle for as long as its name is believed to lead back" {
  var dns = sample_dns()
  dns.set_record(:lumen, Record { target: :server(:old_web), lifetime: hour })
  dns.ask(:harbor, :lumen)
  dns.set_record(:lumen, Record { target: :server(:new_web), lifetime: hour })
  expect route_for(dns, forwarding, :harbor, :tallow).ending == :failed(:circle)
  expect route_for(dns, forwarding, :campus, :tallow).ending == :reached(:new_web)
  pass(edit dns, hour)
  expect route_for(dns, forwarding, :harbor, :tallow).ending == :reached(:new_web)
}

test "a server that's off forwards nothing" {
  fleet = Fleet { moving_day: 0, web: OldServer { is_on: false, forwards_to: :lumen } }
  expect route_for(sample_dns(), fleet, :harbor, :tallow).ending == :failed(:no_answer)
}

test "a web server doesn't take mail" {
  var dns = sample_dns()
  dns.set_record(:mail_tallow, Record { target: :alias(:lumen), lifetime: hour })
  expect route_for(dns, forwarding, :harbor, :mail_tallow).ending == :failed(:no_answer)
}
