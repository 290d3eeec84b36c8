// Following a name through its aliases. A provider remembers each link of the chain separately, so
// a chain can mix old copies with new ones.
import ./cast { Name, Provider, Server }
import ./dns { Dns, only_refreshes }

pub type Destination = server(Server) | no_such_name | circle

// The names that were passed through, in order, and where they led.
pub data Chain { names: List<Name>, destination: Destination }

// Whether this is the chain that the provider believes in. It begins at the name that was asked
// for, takes each alias in turn, and stops at a server, a missing name or a name that it has
// passed.
pub spec fn is_chain(dns: Dns, provider: Provider, start: Name, chain: Chain) -> Bool {
  names = chain.names
  names.size > 0
    and names[0] == start
    and names.all_distinct(name => name)
    and every i in 1..names.size { dns.belief(provider, names[i - 1]) == :alias(names[i]) }
    and match dns.belief(provider, names[names.size - 1]) {
      :server(server) => chain.destination == :server(server)
      :nothing => chain.destination == :no_such_name
      :alias(next) => chain.destination == :circle and names.has(next)
    }
}

pub spec fn leads_to(dns: Dns, provider: Provider, name: Name, server: Server) -> Bool {
  any chain: Chain {
    is_chain(dns, provider, name, chain) and chain.destination == :server(server)
  }
}

// Where the provider would send someone now. Nothing is remembered.
pub fn follow(dns: Dns, provider: Provider, start: Name) -> Chain {
  claim is_chain(dns, provider, start, result)
  claim if result.destination is :server(server) {
    any name: Name { dns.belief(provider, name) == :server(server) }
  }

  var names = List<Name>(), name = start
  for _ in Name.all {
    if names.has(name) { break }
    names.push(name)
    match dns.belief(provider, name) {
      :server(server) => return Chain { names, destination: :server(server) }
      :nothing => return Chain { names, destination: :no_such_name }
      :alias(next) => name = next
    }
  }

  Chain { names, destination: :circle }
}

// `is_chain` leaves no choice, so it says all that there is to say about a lookup.
pub proof fn only_one_chain(dns: Dns, provider: Provider, start: Name, chain: Chain) {
  require is_chain(dns, provider, start, chain)
  claim chain == follow(dns, provider, start)
}

// Where a name leads depends on nothing but what the provider believes.
pub proof fn same_beliefs_lead_alike(one: Dns, other: Dns, provider: Provider, start: Name) {
  require every name: Name { one.belief(provider, name) == other.belief(provider, name) }
  claim every server: Server {
    leads_to(other, provider, start, server)
      == (follow(one, provider, start).destination == :server(server))
  }

  prove every chain: Chain {
    if is_chain(other, provider, start, chain) { chain == follow(one, provider, start) }
  } by {
    only_one_chain(one, provider, start, chain)
  }
}

// A new copy says what the record says, so one trip never changes another's chain in that minute.
pub proof fn chain_stands(before: Dns, after: Dns, provider: Provider, start: Name, chain: Chain) {
  require only_refreshes(before, after) and after.now == before.now
  claim is_chain(after, provider, start, chain) == is_chain(before, provider, start, chain)

  prove every name: Name {
    after.belief(provider, name) == before.belief(provider, name)
  }
}

pub spec fn is_remembered(dns: Dns, provider: Provider, chain: Chain) -> Bool {
  every name in chain.names { dns.copy_at(provider, name) is not none }
}

// Has the provider remember every link of a chain that it has just followed.
pub fn remember(edit dns: Dns, provider: Provider, chain: Chain) {
  claim only_refreshes(old dns, dns) and dns.now == old dns.now
  claim is_remembered(dns, provider, chain)

  // No other copy is made.
  claim every other: Provider {
    every name: Name {
      (other == provider and chain.names.has(name))
        or dns.copy_at(other, name) == old dns.copy_at(other, name)
    }
  }

  for name in chain.names {
    invariant only_refreshes(old dns, dns)

    dns.ask(provider, name)
  }
}
