import ./clock { day, hour }
import ./dns { Record }
import ./helpers { pass, sample_dns }

fn look_up(edit dns: Dns, provider: Provider, name: Name) -> Destination {
  chain = follow(dns, provider, name)
  remember(edit dns, provider, chain)
  chain.destination
}

test "a fresh alias can lead to an old address" {
  var dns = sample_dns()
  expect look_up(edit dns, :harbor, :www_tallow) == :server(:old_web)
  dns.set_record(:tallow, Record { target: :server(:new_web), lifetime: hour })
  pass(edit dns, 2 * hour)
  expect dns.copy_at(:harbor, :www_tallow) is none
  expect follow(dns, :harbor, :www_tallow)
    == Chain { names: [:www_tallow, :tallow], destination: :server(:old_web) }
}

test "turning an alias round makes a circle for those who remember it" {
  var dns = sample_dns()
  dns.ask(:harbor, :www_tallow)
  dns.set_record(:www_tallow, Record { target: :server(:new_web), lifetime: hour })
  dns.set_record(:tallow, Record { target: :alias(:www_tallow), lifetime: hour })
  expect follow(dns, :harbor, :tallow)
    == Chain { names: [:tallow, :www_tallow], destination: :circle }
  expect follow(dns, :campus, :tallow).destination == :server(:new_web)
}

test "a missing name is remembered too" {
  var dns = sample_dns()
  dns.set_record(:lumen, Record { target: :nothing, lifetime: hour })
  expect look_up(edit dns, :harbor, :www_lumen) == :no_such_name
  dns.set_record(:lumen, Record { target: :server(:new_web), lifetime: day })
  expect look_up(edit dns, :harbor, :lumen) == :no_such_name
  pass(edit dns, hour)
  expect look_up(edit dns, :harbor, :lumen) == :server(:new_web)
}

test "a chain through every name isn't taken for a circle" {
  var dns = sample_dns()
  for i in 0..5 {
    dns.set_record(Name.all[i], Record { target: :alias(Name.all[i + 1]), lifetime: 1 })
  }

  expect follow(dns, :harbor, :tallow).destination == :server(:new_mail)
}
