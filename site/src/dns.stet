// The company's records, and the copies of them that providers remember.
import ./cast { Name, Provider, Server }
import ./clock { day }

// What a name stands for. Providers remember that a name stands for nothing, too.
pub type Target = server(Server) | alias(Name) | nothing

// In minutes. Real resolvers commonly cap a lifetime at a week.
pub type Lifetime = Int where 1 <= it <= 7 * day

pub data Record { target: Target, lifetime: Lifetime }

// There's a record for each name, in the order of `Name.all`.
pub type Zone = [Record; 6]

// A record as it was when a provider asked for it.
pub data Answer { target: Target, given_at: Int, expires_at: Int, forgotten_at: Int }
  where given_at < expires_at <= forgotten_at

pub data Memory { provider: Provider, name: Name, answer: Answer }

pub type Dns { pub readonly now: Int, zone: Zone, answers: Map<(Provider, Name), Answer> }
  // Whatever is done, a provider holds on to an answer, unchanged, until its time is up.
  claim every method { keeps_answers(old self, self) }

pub spec fn keeps_answers(before: Dns, after: Dns) -> Bool {
  after.now >= before.now and every provider: Provider {
    every name: Name {
      if before.held(provider, name) is some(answer) and after.now < answer.forgotten_at {
        after.held(provider, name) == answer
      }
    }
  }
}

// What traffic can do: the records and the held answers stay as they were, and any other answer
// has only just been given.
pub spec fn only_refreshes(before: Dns, after: Dns) -> Bool {
  keeps_answers(before, after) and after.zone == before.zone and every provider: Provider {
    every name: Name {
      if after.held(provider, name) is some(answer) {
        before.held(provider, name) == answer or is_new(after, provider, name, answer)
      }
    }
  }
}

// A new answer is the record as it stands. It lasts for the lifetime that the record states, and
// then for the provider's overstay.
spec fn is_new(dns: Dns, provider: Provider, name: Name, answer: Answer) -> Bool {
  answer.target == dns.record(name).target
    and answer.given_at == dns.now
    and answer.expires_at == dns.now + dns.record(name).lifetime
    and answer.forgotten_at == answer.expires_at + provider.overstay
}

pub fn Dns.new(zone: Zone, now: Int) -> Dns { Dns { now, zone, answers: Map() } }

// The same records, as they look to someone who remembers nothing.
pub fn Dns.without_copies(self) -> Dns { Dns(@zone, @now) }

pub fn Dns.record(self, name: Name) -> Record { @zone[Int(name)] }

// The answer that the provider is still using for this name, if it has one.
pub fn Dns.held(self, provider: Provider, name: Name) -> Answer? {
  claim if result is some(answer) { @now < answer.forgotten_at }

  answer = try @answers.get((provider, name))
  if @now < answer.forgotten_at { answer } else { none }
}

// Every answer that some provider is still using, whether or not it has expired.
pub fn Dns.memories(self) -> List<Memory> {
  claim every memory in result { @held(memory.provider, memory.name) == memory.answer }
  claim every provider: Provider {
    every name: Name {
      if @held(provider, name) is some(answer) { result.has(Memory { provider, name, answer }) }
    }
  }

  var found = List<Memory>()
  for (provider, name), answer in @answers {
    invariant every key, seen in @answers {
      if not _rest.has(key) and @now < seen.forgotten_at {
        found.has(Memory { provider: key.0, name: key.1, answer: seen })
      }
    }

    if @now < answer.forgotten_at { found.push(Memory { provider, name, answer }) }
  }

  found
}

// What the provider would say if it were asked now.
pub fn Dns.belief(self, provider: Provider, name: Name) -> Target {
  // While it holds an answer, the record makes no difference.
  claim if @held(provider, name) is some(answer) { result == answer.target }
  claim if @held(provider, name) is none { result == @record(name).target }

  @held(provider, name)?.target else @record(name).target
}

pub fn Dns.set_record(edit self, name: Name, record: Record) {
  claim @record(name) == record and @now == old @now
  claim every other: Name { other == name or @record(other) == old @record(other) }

  // No edit reaches an answer that has been handed out, and that includes a shorter lifetime.
  claim every provider: Provider {
    every asked: Name { @held(provider, asked) == old @held(provider, asked) }
  }

  @zone[Int(name)] = record
}

pub fn Dns.tick(edit self) {
  claim @now == old @now + 1

  @now += 1
}

// Has the provider fetch the record, unless it holds an answer already.
pub fn Dns.ask(edit self, provider: Provider, name: Name) {
  claim if old @held(provider, name) is none {
    @held(provider, name) is some(answer) and is_new(self, provider, name, answer)
  }

  if @held(provider, name) is not none { return }
  record = @record(name)
  expires_at = @now + record.lifetime
  @answers[(provider, name)] = Answer {
    target: record.target,
    given_at: @now,
    expires_at,
    forgotten_at: expires_at + provider.overstay,
  }
}
