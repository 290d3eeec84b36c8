// Following a name through its aliases. A provider remembers each link of the chain separately, so
// a chain can mix old answers with new ones.
import ./cast { Name, Provider, Server }
import ./dns { Dns, only_refreshes }

pub type Destination = server(Server) | no_such_name | circle

// The names that were passed through, in order, and where they led.
pub data Chain { names: List<Name>, destination: Destination }

// Where the provider would send someone now. Nothing is remembered.
pub fn follow(dns: Dns, provider: Provider, start: Name) -> Chain {
  claim if result.destination is :server(server) {
    any name: Name { dns.belief(provider, name) == :server(server) }
  }

  var names = List<Name>(), name = start
  for _ in Name.all {
    if names.has(name) { break }
    names.push(name)
    match dns.belief(provider, name) {
      :server(server) => return Chain { names, destination: :server(server) }
      :nothing => return Chain { names, destination: :no_such_name }
      :alias(next) => name = next
    }
  }

  Chain { names, destination: :circle }
}

// Has the provider remember every link of a chain that it has just followed.
pub fn remember(edit dns: Dns, provider: Provider, chain: Chain) {
  claim only_refreshes(old dns, dns)

  for name in chain.names {
    invariant only_refreshes(old dns, dns)

    dns.ask(provider, name)
  }
}
