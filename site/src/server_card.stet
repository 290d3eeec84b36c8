// An old server: how long until it can go, what's holding it up, and its controls.
import icons { Icon }
import ./cast { Service }
import ./clock { moment, span }
import ./drain
import ./notices
import ./outlook { Outlook }
import ./post
import ./session

pub view ServerCard(service: Service) {
  live server = cast.old_server(service)
  live state = outlook.of(session.world, service)
  live news = notices.card_news(@state, service)

  task announce {
    run while not session.is_over
    restart on @news

    if @news is some(news) { await notices.announce_card(service, news) }
  }

  <section
    id="card-{service.name}"
    class="panel server-card card-{service.name} {tone(@state)}"
    aria-label={@server.label}
    tabindex="-1"
  >
    <header>
      <h2>
        <Icon name={if service == :web { icons.globe } else { icons.mail }}/>{@server.label}
      </h2>
      <strong class="headline">{headline(@state)}</strong>
    </header>
    <p class="detail">{detail(@state, service)}</p>
    <Blockers service={service}/>
    <Controls service={service} is_ready={@state == :ready}/>
  </section>
}

table tone(state: Outlook) -> Literal {
  :ready or :retired => "tone-new"
  :off_too_soon      => "tone-failed"
  else               => "tone-old"
}

fn headline(state: Outlook) -> Text {
  match state {
    :in_records(_) => "Still needed"
    :draining(until) => "{span(until - session.now)} to go"
    :holding_mail(_) => "Holding mail"
    :ready => "Ready to retire"
    :retired => "Retired"
    :off_too_soon => "Off too soon"
  }
}

fn detail(state: Outlook, service: Service) -> Text {
  is_forwarding = session.world.fleet.old_one(service).forwards_to is not none
  passing_on = "It tries to pass its mail on every {post.retry_interval} minutes."
  match state {
    :in_records(soonest) =>
      "If you repoint now, the last copy goes in {span(soonest - session.now)}{lateness(soonest)}."
    :draining(until) => last_copy(until)
    :holding_mail(some(until)) if is_forwarding => "{passing_on} {last_copy(until)}"
    :holding_mail(some(until)) => "Its mail has to be forwarded. {last_copy(until)}"
    :holding_mail(none) if is_forwarding => passing_on
    :holding_mail(none) => "Nothing leads here, but its mail has to be forwarded."
    :ready => "Nothing leads here any more."
    :retired => "It's switched off, and nothing leads here any more.{plug_losses(service)}"
    :off_too_soon => "People are still led here, and nothing answers.{plug_losses(service)}"
  }
}

fn plug_losses(service: Service) -> Text {
  bounced = session.world.ledger.bounced_by_plug()
  if service == :web or bounced == 0 { return "" }
  " Pulling the plug bounced {bounced.with_noun("message", "messages")}."
}

fn last_copy(until: Int) -> Text {
  "The last copy that leads here goes at {moment(until)}{lateness(until)}."
}

// A server can't be retired in the minute that the lease ends, so that's too late as well.
fn lateness(minute: Int) -> Text {
  if minute >= session.game.scenario.lease_ends_at { ", too late for the lease" } else { "" }
}

view Blockers(service: Service) {
  live records = drain.records_naming(session.world.dns, cast.old_server(service)).size
  live copies = drain.copies_naming(session.world.dns, cast.old_server(service))
  live overstaying = @copies.count(it => it.has_expired(session.now))

  <ul class="blockers">
    <Blocker count={@records} label={if @records == 1 { "record" } else { "records" }}/>
    <Blocker count={@copies.size - @overstaying} label="unexpired"/>
    <Blocker count={@overstaying} label="overstaying"/>
    if service == :mail {
      <Blocker count={session.world.ledger.held()} label="mail held"/>
    }
  </ul>
}

view Blocker(count: Int, label: Str) {
  <li class.clear={count == 0}><strong>{count.with_commas()}</strong>" {label}"</li>
}

view Controls(service: Service, is_ready: Bool) {
  live machine = session.world.fleet.old_one(service)
  live label = cast.old_server(service).label

  <fieldset class="controls" disabled={session.is_over}>
    if @machine.is_on {
      <button
        class="small forwarding"
        aria-label="Forwarding for {@label}"
        on.click={session.open(:forwarding(service))}
      >
        <Icon name={icons.forward}/>
        if @machine.forwards_to is some(name) {
          "Forwards to {name.short}"
        } else {
          "Forwarding is off"
        }
      </button>
      if is_ready {
        <button
          class="small primary"
          aria-label="Retire {@label}"
          on.click={session.give(:now(:retire(service)))}
        >
          <Icon name={icons.power}/>"Retire"
        </button>
      } else {
        <button
          class="small ghost"
          aria-label="Pull the plug on {@label}"
          on.click={session.open(:plug(service))}
        >
          <Icon name={icons.unplug}/>"Pull the plug"
        </button>
      }
      if session.game.plan.retires(service) {
        <span class="planned">
          <Icon name={icons.calendar_check}/>"Its retirement is in your plan"
        </span>
      } else {
        <button
          class="small"
          aria-label="Retire {@label} when ready"
          on.click={session.give(:later(:retire(service)))}
        >
          <Icon name={icons.calendar_plus}/>"Retire when ready"
        </button>
      }
    } else {
      <button
        class="small"
        aria-label="Switch on {@label}"
        on.click={session.give(:now(:switch_on(service)))}
      >
        <Icon name={icons.plug}/>"Switch on"
      </button>
    }
  </fieldset>
}
