// The company's records, and the copies of them that providers remember.
import ./cast { Name, Provider, Server }
import ./clock { day }

// What a name stands for. Providers remember that a name stands for nothing, too.
pub type Target = server(Server) | alias(Name) | nothing

// In minutes. Real resolvers commonly cap a lifetime at a week.
pub type Lifetime = Int where 1 <= it <= 7 * day

pub data Record { target: Target, lifetime: Lifetime }

// There's a record for each name, in the order of `Name.all`.
pub type Zone = [Record; 6]

// A name's record as it was when a provider asked for it. The provider goes on using it after it
// expires, for the length of its overstay. `copy` is a keyword, so one is usually named `it`.
pub data Copy {
  provider: Provider,
  name: Name,
  target: Target,
  given_at: Int,
  expires_at: Int,
  forgotten_at: Int,
} where given_at < expires_at <= forgotten_at

pub fn Copy.has_expired(self, now: Int) -> Bool { now >= @expires_at }

pub type Dns { pub readonly now: Int, zone: Zone, copies: Map<(Provider, Name), Copy> }
  claim every key, it in @copies { key == (it.provider, it.name) }
  // Whatever is done, a provider holds on to a copy, unchanged, until its time is up.
  claim every method { keeps_copies(old self, self) }

pub spec fn keeps_copies(before: Dns, after: Dns) -> Bool {
  after.now >= before.now and every provider: Provider {
    every name: Name {
      if before.copy_at(provider, name) is some(it) and after.now < it.forgotten_at {
        after.copy_at(provider, name) == it
      }
    }
  }
}

// What traffic can do: the records and the copies in use stay as they were, and any other copy
// has only just been given.
pub spec fn only_refreshes(before: Dns, after: Dns) -> Bool {
  keeps_copies(before, after) and after.zone == before.zone and every provider: Provider {
    every name: Name {
      if after.copy_at(provider, name) is some(it) {
        before.copy_at(provider, name) == it or is_new(after, provider, name, it)
      }
    }
  }
}

// A new copy is the record as it stands. It lasts for the lifetime that the record states, and
// then for the provider's overstay.
spec fn is_new(dns: Dns, provider: Provider, name: Name, it: Copy) -> Bool {
  it.target == dns.record(name).target
    and it.given_at == dns.now
    and it.expires_at == dns.now + dns.record(name).lifetime
    and it.forgotten_at == it.expires_at + provider.overstay
}

pub fn Dns.new(zone: Zone, now: Int) -> Dns { Dns { now, zone, copies: Map() } }

// The same records, as they look to someone who remembers nothing.
pub fn Dns.without_copies(self) -> Dns { Dns(@zone, @now) }

pub fn Dns.record(self, name: Name) -> Record { @zone[Int(name)] }

// The copy that the provider is still using for this name, if it has one.
pub fn Dns.copy_at(self, provider: Provider, name: Name) -> Copy? {
  claim if result is some(it) {
    it.provider == provider and it.name == name and @now < it.forgotten_at
  }

  it = try @copies.get((provider, name))
  if @now < it.forgotten_at { it } else { none }
}

// Every copy that some provider is still using, whether or not it has expired.
pub fn Dns.copies_in_use(self) -> List<Copy> {
  claim every it in result { @copy_at(it.provider, it.name) == it }
  claim every provider: Provider {
    every name: Name {
      if @copy_at(provider, name) is some(it) { result.has(it) }
    }
  }

  var found = List<Copy>()
  for _, it in @copies {
    invariant every key, seen in @copies {
      if not _rest.has(key) and @now < seen.forgotten_at { found.has(seen) }
    }

    if @now < it.forgotten_at { found.push(it) }
  }

  found
}

// What the provider would say if it were asked now.
pub fn Dns.belief(self, provider: Provider, name: Name) -> Target {
  // While it holds a copy, the record makes no difference.
  claim if @copy_at(provider, name) is some(it) { result == it.target }
  claim if @copy_at(provider, name) is none { result == @record(name).target }

  @copy_at(provider, name)?.target else @record(name).target
}

pub fn Dns.set_record(edit self, name: Name, record: Record) {
  claim @record(name) == record and @now == old @now
  claim every other: Name { other == name or @record(other) == old @record(other) }

  // No edit reaches a copy that has been handed out, and that includes a shorter lifetime.
  claim every provider: Provider {
    every asked: Name { @copy_at(provider, asked) == old @copy_at(provider, asked) }
  }

  @zone[Int(name)] = record
}

pub fn Dns.tick(edit self) {
  claim @now == old @now + 1

  @now += 1
}

// Has the provider fetch the record, unless it holds a copy already.
pub fn Dns.ask(edit self, provider: Provider, name: Name) {
  claim if old @copy_at(provider, name) is none {
    @copy_at(provider, name) is some(it) and is_new(self, provider, name, it)
  }

  if @copy_at(provider, name) is not none { return }
  record = @record(name)
  expires_at = @now + record.lifetime
  @copies[(provider, name)] = Copy {
    provider,
    name,
    target: record.target,
    given_at: @now,
    expires_at,
    forgotten_at: expires_at + provider.overstay,
  }
}
