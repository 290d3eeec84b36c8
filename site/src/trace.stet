// One provider's route for one name, link by link.
import widgets/dialog
import ./cast { Name, Provider }
import ./clock { moment }
import ./dns { Dns }
import ./lookup { Chain }
import ./routing { Route }
import ./session
import ./words

pub view TraceDialog(provider: Provider, name: Name) {
  live route = routing.route_for(session.world.dns, session.world.fleet, provider, name)

  <dialog.Dialog aria-label="Route" on.close={session.close()}>
    <h2>"{name.label}, from {provider.label}"</h2>
    <ol class="trace {words.tone(@route.course())}">
      <Links provider={provider} chain={@route.first}/>
      if @route.onward is some(onward) {
        <li><strong>"{cast.old_server(name.service).label} forwards it"</strong></li>
        <Links provider={provider} chain={onward}/>
      }
      <li class="ending"><strong>{ending(@route)}</strong></li>
    </ol>
    <footer><button on.click={session.close()}>"Close"</button></footer>
  </dialog.Dialog>
}

view Links(provider: Provider, chain: Chain) {
  for name in chain.names {
    <li>
      <strong>"{name.label}: {words.target(session.world.dns.belief(provider, name))}"</strong>
      <small>{provenance(session.world.dns, provider, name)}</small>
    </li>
  }
}

fn provenance(dns: Dns, provider: Provider, name: Name) -> Text {
  found = dns.copy_at(provider, name) else return "Not remembered, so it comes from your record."
  tense = if found.has_expired(dns.now) { "expired" } else { "expires" }
  var text = "Remembered since {moment(found.given_at)}, {tense} {moment(found.expires_at)}"
  if found.forgotten_at > found.expires_at {
    text += ", but used until {moment(found.forgotten_at)}"
  }

  current = dns.record(name).target
  if current == found.target {
    "{text}."
  } else {
    "{text}. Your record now says: {words.target(current)}."
  }
}

fn ending(route: Route) -> Text {
  match route.ending {
    :reached(server) => "Arrives at {server.label}"
    :failed(fault) => "Fails: {fault.label}"
  }
}
