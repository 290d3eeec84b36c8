// The frame of every dialog that makes a move. It shows a dry run before anything is done.
import widgets/dialog
import ./dry_run_panel { DryRunPanel }
import ./events { Order }
import ./session

// `order` is none while the form says what's true already, or has a time that's refused.
pub view MoveDialog(
  title: Str,
  order: Order?,
  accept: Str = "Save",
  is_drastic: Bool = false,
  children: view(),
) {
  fn submit() {
    chosen = order else return
    session.close()
    session.give(chosen)
  }

  <dialog.Dialog aria-label={title} on.close={session.close()}>
    <form on.submit={submit()}>
      <h2>{title}</h2>
      children()
      <DryRunPanel order={order}/>
      <footer>
        <button type="button" on.click={session.close()}>"Cancel"</button>
        <button class={if is_drastic { "danger" } else { "primary" }} disabled={order is none}>
          {accept}
        </button>
      </footer>
    </form>
  </dialog.Dialog>
}
