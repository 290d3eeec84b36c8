// How long the outside world can go on being led to a server.
//
// However many aliases and forwards a trip goes through, its last link is an answer that names the
// server itself. So those are the only answers and records that have to be watched.
import ./cast { Name, Provider, Server }
import ./dns { Dns, Memory }
import ./lookup

// The records that are still handing out the server's address.
pub fn records_naming(dns: Dns, server: Server) -> List<Name> {
  Name.all.filter(name => dns.record(name).target == :server(server))
}

// The answers that name the server and are still in use, whether or not they've expired.
pub fn stragglers(dns: Dns, server: Server) -> List<Memory> {
  dns.memories().filter(memory => memory.answer.target == :server(server))
}

// When the last answer that names the server will be forgotten, which is now if there's none.
pub fn last_forgotten_at(dns: Dns, server: Server) -> Int {
  // It's never too early.
  claim result >= dns.now and are_forgotten_by(dns, server, result)

  // It's never too late either, since someone holds on right up to that minute.
  claim result == dns.now or any provider: Provider {
    any name: Name {
      dns.held(provider, name) is some(answer)
        and answer.target == :server(server)
        and answer.forgotten_at == result
    }
  }

  stragglers(dns, server).map(straggler => straggler.answer.forgotten_at).max() else dns.now
}

spec fn are_forgotten_by(dns: Dns, server: Server, minute: Int) -> Bool {
  every provider: Provider {
    every name: Name {
      if dns.held(provider, name) is some(answer) and answer.target == :server(server) {
        answer.forgotten_at <= minute
      }
    }
  }
}

// Whether nothing leads to the server any more.
pub fn is_drained(dns: Dns, server: Server) -> Bool {
  claim result == is_drained_by(dns, server, dns.now)

  records_naming(dns, server).is_empty() and last_forgotten_at(dns, server) == dns.now
}

pub spec fn is_drained_by(dns: Dns, server: Server, minute: Int) -> Bool {
  are_forgotten_by(dns, server, minute)
    and every name: Name { dns.record(name).target != :server(server) }
}

// The harm that must never happen: someone asks for any name, at any provider, and is sent to a
// server that was thought to be drained.
pub proof fn nobody_is_sent_there(dns: Dns, server: Server, provider: Provider, name: Name) {
  claim if is_drained(dns, server) {
    lookup.follow(dns, provider, name).destination != :server(server)
  }
}

// If a server was going to be drained by some minute, then it still is.
pub spec fn keeps_countdowns(before: Dns, after: Dns) -> Bool {
  every server: Server {
    every minute: Int {
      if is_drained_by(before, server, minute) { is_drained_by(after, server, minute) }
    }
  }
}
