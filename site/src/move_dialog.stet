// The frame of every dialog that makes a move. It shows a dry run before anything is done.
import icons { Icon }
import widgets/dialog
import ./forecast { Losses }
import ./session
import ./world { Move }

// `move` is none while the form says what's true already.
pub view MoveDialog(
  title: Str,
  move: Move?,
  accept: Str = "Save",
  is_drastic: Bool = false,
  children: view(),
) {
  fn submit() {
    chosen = move else return
    session.close()
    session.make(chosen)
  }

  <dialog.Dialog aria-label={title} on.close={session.close()}>
    <form on.submit={submit()}>
      <h2>{title}</h2>
      children()
      <DryRun move={move}/>
      <footer>
        <button type="button" on.click={session.close()}>"Cancel"</button>
        <button class={if is_drastic { "danger" } else { "primary" }} disabled={move is none}>
          {accept}
        </button>
      </footer>
    </form>
  </dialog.Dialog>
}

view DryRun(move: Move?) {
  live as_it_is = forecast.left_alone(session.game)
  live changed = if move is some(chosen) { forecast.after(session.game, chosen) } else { @as_it_is }

  <div class="dry-run {tone(@changed)}" role="status">
    <Icon name={icons.flask_conical}/>
    <div>
      <small>"Dry run to the end of the lease, if you did nothing more"</small>
      <strong>{describe(@changed)}</strong>
      <small>
        if move is none {
          "That's as things stand."
        } else if @changed == @as_it_is {
          "That's the same as without this change."
        } else {
          "Without this change: {describe(@as_it_is).lower_ascii()}"
        }
      </small>
    </div>
  </div>
}

// The colors are those of the totals, where waiting mail is amber.
fn tone(losses: Losses) -> Literal {
  if losses.is_clean() { return "tone-new" }
  if losses.visitors > 0 or losses.bounced > 0 { "tone-failed" } else { "tone-old" }
}

fn describe(losses: Losses) -> Text {
  if losses.is_clean() { return "No visitor is lost and no message bounces." }
  lost = "{losses.visitors.with_noun("visitor", "visitors")} lost"
  bounced = "{losses.bounced.with_noun("message", "messages")} bounced"
  waiting = if losses.waiting > 0 { ", {losses.waiting.with_commas()} left waiting" } else { "" }
  "{lost}, {bounced}{waiting}."
}

// One radio button in a `.choices` fieldset.
pub view Choice(group: HtmlName, is_chosen: Bool, on.choose, children: view()) {
  <label class="choice">
    <input
      type="radio"
      name={group}
      checked={is_chosen}
      autofocus={is_chosen}
      on.change={on.choose()}
    />
    <span>children()</span>
  </label>
}
