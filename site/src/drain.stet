// How long the outside world can go on being led to a server.
//
// However many aliases and forwards a trip goes through, its last link is a copy or a record that
// names the server itself. So those are the only ones that have to be watched.
import ./cast { Name, Provider, Server }
import ./dns { Copy, Dns }
import ./lookup

// The records that are still handing out the server's address.
pub fn records_naming(dns: Dns, server: Server) -> List<Name> {
  Name.all.filter(name => dns.record(name).target == :server(server))
}

// The copies that name the server and are still in use, whether or not they've expired.
pub fn copies_naming(dns: Dns, server: Server) -> List<Copy> {
  dns.copies_in_use().filter(it => it.target == :server(server))
}

// When the last copy that names the server will be forgotten, which is now if there's none.
pub fn last_forgotten_at(dns: Dns, server: Server) -> Int {
  // It's never too early.
  claim result >= dns.now and are_forgotten_by(dns, server, result)

  // It's never too late either, since someone holds on right up to that minute.
  claim result == dns.now or any provider: Provider {
    any name: Name {
      dns.copy_at(provider, name) is some(it)
        and it.target == :server(server)
        and it.forgotten_at == result
    }
  }

  copies_naming(dns, server).map(it => it.forgotten_at).max() else dns.now
}

spec fn are_forgotten_by(dns: Dns, server: Server, minute: Int) -> Bool {
  every provider: Provider {
    every name: Name {
      if dns.copy_at(provider, name) is some(it) and it.target == :server(server) {
        it.forgotten_at <= minute
      }
    }
  }
}

// Whether nothing leads to the server any more.
pub fn is_drained(dns: Dns, server: Server) -> Bool {
  claim result == is_drained_by(dns, server, dns.now)

  records_naming(dns, server).is_empty() and last_forgotten_at(dns, server) == dns.now
}

pub spec fn is_drained_by(dns: Dns, server: Server, minute: Int) -> Bool {
  are_forgotten_by(dns, server, minute)
    and every name: Name { dns.record(name).target != :server(server) }
}

// The harm that must never happen: someone asks for any name, at any provider, and is sent to a
// server that was thought to be drained.
pub proof fn nobody_is_sent_there(dns: Dns, server: Server, provider: Provider, name: Name) {
  claim if is_drained(dns, server) {
    lookup.follow(dns, provider, name).destination != :server(server)
  }
}

// If a server was going to be drained by some minute, then it still is.
pub spec fn keeps_countdowns(before: Dns, after: Dns) -> Bool {
  every server: Server {
    every minute: Int {
      if is_drained_by(before, server, minute) { is_drained_by(after, server, minute) }
    }
  }
}
