// The company's records, each beside what every provider believes about it.
import fields
import icons { Icon }
import extra/data_table
import ./cast { Name, Provider }
import ./clock
import ./dns { Copy }
import ./routing
import ./session
import ./words

data Row { name: Name }
Row is fields.Fields

pub view Beliefs() {
  live columns = [column("name", "Name"), column("record", "Your record")]
    + Provider.all.map(provider => column(provider.name, provider.label))
  live table = data_table.table(Name.all.map(name => Row { name }), row => row.name.name, @columns)

  <section class="panel beliefs">
    <header>
      <h2>"Who believes what"</h2>
      <ul class="legend">
        <li class="plain-key"><Icon name={icons.history}/>"Differs from your record"</li>
        <li class="overstay-key">"Expired, but still in use"</li>
      </ul>
    </header>
    <data_table.Table
      table={@table}
      label="Records and beliefs"
      class="belief-table pin-first"
      cards={false}
    >
      view cell(row, field) {
        if Provider.from_name(field) is some(provider) {
          <Belief provider={provider} name={row.name}/>
        } else if field == "record" {
          <OwnRecord name={row.name}/>
        } else {
          <strong class="name">{row.name.short}<span>".example"</span></strong>
        }
      }
    </data_table.Table>
  </section>
}

fn column(field: Str, label: Str) -> data_table.Column {
  data_table.column(field, label, sortable: false, has_data: field == "name")
}

view OwnRecord(name: Name) {
  live record = session.world.dns.record(name)

  <button
    class="plain record"
    aria-label="Edit {name.label}"
    disabled={session.is_over}
    on.click={session.open(:record(name))}
  >
    <span>{words.short_target(@record.target)} <Icon name={icons.pencil}/></span>
    <small>"lifetime {clock.span(@record.lifetime)}"</small>
  </button>
}

view Belief(provider: Provider, name: Name) {
  live its_copy = session.world.dns.copy_at(provider, name)
  live target = session.world.dns.belief(provider, name)
  live is_outdated = @target != session.world.dns.record(name).target
  live is_in_use = session.game.scenario.is_in_use(name, session.now)
  live course = routing.route_for(session.world.dns, session.world.fleet, provider, name).course()

  <button
    class="plain belief {if @is_in_use { words.tone(@course) } else { "unused" }}"
    class.has-copy={@its_copy is not none}
    class.outdated={@is_outdated}
    class.overstaying={@its_copy is some(it) and it.has_expired(session.now)}
    aria-label="{provider.label} on {name.label}: {words.target(@target)}"
    on.click={session.open(:trace(provider, name))}
  >
    <span>
      {words.short_target(@target)} if @is_outdated { <Icon name={icons.history}/> }
    </span>
    if @its_copy is some(it) {
      <small>{time_left(it, session.now)}</small>
      <i style.width="{percent_left(it, session.now)}%"></i>
    } else {
      <small>
        if @is_in_use { "asks afresh" } else { "not announced" }
      </small>
    }
  </button>
}

fn time_left(it: Copy, now: Int) -> Text {
  if it.has_expired(now) { return "overstays {clock.span(it.forgotten_at - now)}" }
  "expires in {clock.span(it.expires_at - now)}"
}

fn percent_left(it: Copy, now: Int) -> Int {
  100 * (it.forgotten_at - now) / (it.forgotten_at - it.given_at)
}
