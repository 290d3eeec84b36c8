// The dialogs that an old server's card opens.
import ./cast { Name, Service }
import ./game { Order }
import ./move_dialog { Choice, MoveDialog }
import ./session

pub view ForwardingEditor(service: Service) {
  var draft = session.world.fleet.old_one(service).forwards_to
  live is_changed = @draft != session.world.fleet.old_one(service).forwards_to
  live order: Order? = if @is_changed { :now(:forward(service, @draft)) } else { none }

  <MoveDialog title="Forwarding for {cast.old_server(service).label}" order={@order}>
    <fieldset class="choices two">
      <legend>"Send whatever arrives here on to"</legend>
      <Choice group="forward" is_chosen={@draft is none} on.choose={@draft = none}>
        "Don't forward"
      </Choice>
      for name in Name.all.filter(name => name.service == service) {
        <Choice group="forward" is_chosen={@draft == name} on.choose={@draft = name}>
          {name.label}
        </Choice>
      }
    </fieldset>
    <p>
      "That name is looked up like any other. Anyone whose provider believes that it leads back "
      "here goes in a circle."
      if service == :mail { " Mail that's held here is passed on in the same way." }
    </p>
  </MoveDialog>
}

pub view PlugDialog(service: Service) {
  live held = if service == :mail { session.world.ledger.kept() } else { 0 }

  <MoveDialog
    title="Pull the plug on {cast.old_server(service).label}?"
    order={Order.now(:pull_plug(service))}
    accept="Pull the plug"
    is_drastic
  >
    <p>
      "It isn't ready to retire. Anyone who's still led here will get no answer."
      if @held > 0 {
        " The {@held.with_noun("message", "messages")} that it holds will bounce at once."
      }
    </p>
  </MoveDialog>
}
