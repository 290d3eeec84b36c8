import ./clock { day, hour }
import ./dns { Record }
import ./helpers { pass, sample_dns }

test "a server that's in the records isn't drained, though nobody has asked yet" {
  expect not is_drained(sample_dns(), :old_web)
}

test "the last copy sets the time, and an overstay counts" {
  var dns = sample_dns()
  dns.ask(:molasses, :tallow)
  pass(edit dns, hour)
  dns.ask(:northline, :tallow)
  pass(edit dns, 10 * hour)
  dns.ask(:northline, :mail_tallow)
  dns.set_record(:tallow, Record { target: :alias(:lumen), lifetime: 5 })
  expect copies_naming(dns, :old_web).map(it => it.provider) == [:molasses, :northline]
  expect last_forgotten_at(dns, :old_web) == day + 6 * hour

  pass(edit dns, 19 * hour - 1)
  expect not is_drained(dns, :old_web)
  dns.tick()
  expect is_drained(dns, :old_web)
}
