import ./clock { hour }
import ./helpers { pass, sample_dns }

test "a shorter lifetime doesn't shorten a copy that was handed out" {
  var dns = sample_dns()
  dns.ask(:northline, :tallow)
  dns.set_record(:tallow, Record { target: :server(:new_web), lifetime: 5 })
  pass(edit dns, day - 1)
  dns.ask(:northline, :tallow)
  expect dns.belief(:northline, :tallow) == :server(:old_web)
  expect dns.belief(:kestrel, :tallow) == :server(:new_web)

  dns.tick()
  expect dns.copy_at(:northline, :tallow) is none
  dns.ask(:northline, :tallow)
  expect dns.copy_at(:northline, :tallow)?.expires_at == day + 5
}

test "a provider that overstays goes on using an expired copy" {
  var dns = sample_dns()
  dns.ask(:molasses, :tallow)
  dns.set_record(:tallow, Record { target: :server(:new_web), lifetime: day })
  pass(edit dns, day + 6 * hour - 1)
  expect dns.belief(:molasses, :tallow) == :server(:old_web)
  dns.tick()
  expect dns.belief(:molasses, :tallow) == :server(:new_web)
}
