// The dialog that asks before an edit of a record is taken back.
import ./events { Edit, Order }
import ./move_dialog { MoveDialog }
import ./session
import ./words

pub view TakeBackDialog(chosen: Edit) {
  <MoveDialog
    title="Take back the edit of {chosen.name.label}?"
    order={Order.take_back(chosen.name)}
    accept="Take back"
  >
    <p class="restored">
      "The record will say "
      <strong>{words.setting(chosen.before)}</strong>
      ". The clock, your other moves and your plan stay as they are."
    </p>
    <p class="copies">{words.copies_out(session.world.dns, chosen.name)}</p>
  </MoveDialog>
}
