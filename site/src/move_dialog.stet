// The frame of every dialog that makes a move. It shows a dry run before anything is done.
import icons { Icon }
import widgets/dialog
import ./forecast { Losses }
import ./session
import ./world { Move }

// `move` is none while the form says what's true already.
pub view MoveDialog(
  title: Str,
  move: Move?,
  accept: Str = "Save",
  is_drastic: Bool = false,
  children: view(),
) {
  fn submit() {
    chosen = move else return
    session.close()
    session.make(chosen)
  }

  <dialog.Dialog aria-label={title} on.close={session.close()}>
    <form on.submit={submit()}>
      <h2>{title}</h2>
      children()
      <DryRun move={move}/>
      <footer>
        <button type="button" on.click={session.close()}>"Cancel"</button>
        <button class={if is_drastic { "danger" } else { "primary" }} disabled={move is none}>
          {accept}
        </button>
      </footer>
    </form>
  </dialog.Dialog>
}

view DryRun(move: Move?) {
  live as_it_is = forecast.left_alone(session.game)
  live changed = if move is some(chosen) { forecast.after(session.game, chosen) } else { @as_it_is }
  live is_harmless = @changed.is_clean()

  <div
    class="dry-run"
    class.tone-new={@is_harmless}
    class.tone-failed={not @is_harmless}
    role="status"
  >
    <Icon name={icons.flask_conical}/>
    <div>
      <small>"Dry run to the end of the lease, if you did nothing more"</small>
      <strong>{describe(@changed)}</strong>
      <small>
        if move is none {
          "That's as things stand."
        } else if @changed == @as_it_is {
          "That's the same as without this change."
        } else {
          "Without this change: {describe(@as_it_is).lower_ascii()}"
        }
      </small>
    </div>
  </div>
}

fn describe(losses: Losses) -> Text {
  if losses.is_clean() { return "No visitor is lost and no message bounces." }

  "{losses.visitors.with_noun("visitor", "visitors")} lost, {losses.messages.with_noun("message", "messages")} bounced."
}

// One radio button in a `.choices` fieldset.
pub view Choice(group: HtmlName, is_chosen: Bool, on.choose, children: view()) {
  <label class="choice">
    <input
      type="radio"
      name={group}
      checked={is_chosen}
      autofocus={is_chosen}
      on.change={on.choose()}
    />
    <span>children()</span>
  </label>
}
