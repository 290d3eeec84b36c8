// The panel that says what's going on and what to do next.
import icons { Icon }
import ./cast
import ./checklist { Item, Repair }
import ./scenario
import ./session
import ./survey

pub view Guide() {
  live current = checklist.current(session.game)
  live repairs = checklist.repairs(session.game)
  live outages = survey.outages(survey.routes(session.game))

  <section class="panel guide" aria-label="Guide" tabindex="-1">
    // Once the clock has run, outages take the story's place.
    if @outages.is_empty() or session.now == scenario.start {
      <p class="story">{session.game.scenario.story()}</p>
    }
    if not @outages.is_empty() {
      <ul class="outages tone-failed" aria-label="Outages">
        for i, outage in @outages key i {
          <li>
            <strong>{outage.name.short}</strong>
            " fails at {outage.providers.with_noun("provider", "providers")}: {outage.fault.label}"
          </li>
        }
      </ul>
    }
    <ol>
      if not @repairs.is_empty() {
        <li class="current">
          <Icon name={icons.wrench}/>
          <div>
            <strong>"Mend what's broken"</strong>
            for repair in @repairs key repair { <RepairLine repair={repair}/> }
          </div>
        </li>
      }
      for item in Item.all { <ItemLine item={item} is_current={@current == item}/> }
    </ol>
    if session.is_over {
      <button class="primary" on.click={session.open(:report)}>"See the report"</button>
    }
  </section>
}

view RepairLine(repair: Repair) {
  <div class="repair item-buttons">
    match repair {
      :switch_on(service) => {
        label = cast.old_server(service).label
        <p>"{label} is off too soon."</p>
        <button class="small" on.click={session.give(:now(:switch_on(service)))}>
          <Icon name={icons.plug}/>"Switch {label} on"
        </button>
      }
      :edit_record(name) => {
        <p>"{name.label} leads to no server."</p>
        <button class="small" on.click={session.open(:record(name))}>
          <Icon name={icons.pencil}/>"Edit {name.short}"
        </button>
      }
    }
  </div>
}

view ItemLine(item: Item, is_current: Bool) {
  live is_done = item.is_done(session.game)

  <li class.done={@is_done} class.current={is_current}>
    <Icon
      name={
        if @is_done {
          icons.circle_check
        } else if is_current {
          icons.circle_arrow_right
        } else {
          icons.circle
        }
      }
    />
    <div>
      if @is_done { <span class="sr-only">"Done: "</span> }
      <strong>{item.title}</strong>
      if is_current {
        <p>{hint(item)}</p>
        <div class="item-buttons"><ItemButtons item={item}/></div>
      }
    </div>
  </li>
}

view ItemButtons(item: Item) {
  for name in item.names_to_edit(session.world) {
    <button class="small" on.click={session.open(:record(name))}>
      <Icon name={icons.pencil}/>"Edit {name.short}"
    </button>
  }
  if item == :forward {
    <button class="small" on.click={session.open(:forwarding(:mail))}>
      <Icon name={icons.forward}/>"Set forwarding"
    </button>
  }
}

table hint(item: Item) -> Str {
  :shorten => "Make them an hour or less. Copies that are already out keep their old lifetime, so do it early."
  :wait    => "Press Run, and watch the long-lived copies give way to short ones. The clock stops on the day."
  :repoint => "Point each at its new server. Providers will follow only as their copies run out."
  :forward => "Nobody reads the old mailboxes now. If the dry run shows bounces, the name still leads back here for somebody, so wait."
  :retire  => "Run the clock until the countdowns end. If its dry run is clean, forward Old web too, so that stragglers see the new site."
  :finish  => "The old servers are gone. Press Next event to see how the move went."
}
