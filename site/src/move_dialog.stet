// The frame of every dialog that makes a move. It shows a dry run before anything is done.
import icons { Icon }
import widgets/dialog
import ./cast
import ./events { Order }
import ./farewells { Farewells }
import ./forecast { Losses }
import ./goals { Figures }
import ./session
import ./words

// `order` is none while the form says what's true already, or has a time that's refused.
pub view MoveDialog(
  title: Str,
  order: Order?,
  accept: Str = "Save",
  is_drastic: Bool = false,
  children: view(),
) {
  fn submit() {
    chosen = order else return
    session.close()
    session.give(chosen)
  }

  <dialog.Dialog aria-label={title} on.close={session.close()}>
    <form on.submit={submit()}>
      <h2>{title}</h2>
      children()
      <DryRun order={order}/>
      <footer>
        <button type="button" on.click={session.close()}>"Cancel"</button>
        <button class={if is_drastic { "danger" } else { "primary" }} disabled={order is none}>
          {accept}
        </button>
      </footer>
    </form>
  </dialog.Dialog>
}

view DryRun(order: Order?) {
  live trial = if order is some(chosen) {
    forecast.after(session.game, chosen)
  } else {
    session.rehearsed
  }

  live as_it_is = forecast.between(session.world, session.rehearsed.end)
  live changed = forecast.between(session.world, @trial.end)
  live altered = altered_figures(goals.figures(@trial.end), goals.figures(session.rehearsed.end))

  <div class="dry-run {tone(@changed)}" role="status">
    <Icon name={icons.flask_conical}/>
    <div>
      <small>"Dry run to the end of the lease, if you did nothing more"</small>
      <strong>{describe(@changed)}</strong>
      <small>
        if order is none {
          "That's as things stand."
        } else {
          match forecast.compare(session.world, @trial, session.rehearsed) {
            :same => "That's the same as without this change."
            :same_losses => "The losses are the same as without this change."
            :other_losses => "Without this change: {describe(@as_it_is).lower_ascii()}"
          }
        }
      </small>
      if @altered is some(altered) { <p>{altered}</p> }
      for service in forecast.left_off_too_soon(@trial.end, session.rehearsed.end) {
        <p>"{cast.old_server(service).label} would be off too soon."</p>
      }
      <Farewells rehearsed={@trial}/>
    </div>
  </div>
}

// The losses tell of the report's other two figures.
fn altered_figures(changed: Figures, unchanged: Figures) -> Text? {
  var with_it = List<Text>(), without_it = List<Text>()
  if changed.servers != unchanged.servers {
    with_it.push("{words.figure(:servers_retired, changed)} servers")
    without_it.push(words.figure(:servers_retired, unchanged))
  }

  if changed.names != unchanged.names {
    with_it.push("{words.figure(:names_moved, changed)} names")
    without_it.push(words.figure(:names_moved, unchanged))
  }

  if with_it.is_empty() { return none }
  "The report would have {with_it.join(" and ")}, against {without_it.join(" and ")} without it."
}

// The colors are those of the totals, where waiting mail is amber.
fn tone(losses: Losses) -> Literal {
  if losses.is_clean() { return "tone-new" }
  if losses.visitors > 0 or losses.bounced > 0 { "tone-failed" } else { "tone-old" }
}

fn describe(losses: Losses) -> Text {
  if losses.is_clean() { return "No visitor is lost and no message bounces." }
  lost = "{losses.visitors.with_noun("visitor", "visitors")} lost"
  bounced = "{losses.bounced.with_noun("message", "messages")} bounced"
  waiting = if losses.waiting > 0 { ", {losses.waiting.with_commas()} left waiting" } else { "" }
  "{lost}, {bounced}{waiting}."
}
