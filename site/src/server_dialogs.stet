// The dialogs that an old server's card opens.
import ./cast { Name, Service }
import ./change_dialog { ChangeDialog }
import ./choice { Choice }
import ./events { Order }
import ./move_dialog { MoveDialog }
import ./plan { Change, Timed }
import ./session

pub view ForwardingEditor(service: Service, step: Timed? = none) {
  live label = cast.old_server(service).label
  live today = session.world.fleet.old_one(service).forwards_to
  var draft = if step?.change is some(:forward(_, planned)) { planned } else { @today }

  <ChangeDialog
    title={if step is none { "Forwarding for {@label}" } else { "Change the step for {@label}" }}
    change={Change.forward(service, @draft)}
    is_so_already={@draft == @today}
    step={step}
  >
    <fieldset class="choices two">
      <legend>"Send whatever arrives here on to"</legend>
      <Choice group="forward" is_chosen={@draft is none} on.choose={@draft = none}>
        "Don't forward"
      </Choice>
      for name in Name.all.filter(name => name.service == service) {
        <Choice group="forward" is_chosen={@draft == name} on.choose={@draft = name}>
          {name.label}
        </Choice>
      }
    </fieldset>
    <p>
      "That name is looked up like any other. Anyone whose provider believes that it leads back "
      "here goes in a circle."
      if service == :mail { " Mail that's held here is passed on in the same way." }
    </p>
  </ChangeDialog>
}

pub view PlugDialog(service: Service) {
  live held = if service == :mail { session.world.ledger.held() } else { 0 }

  <MoveDialog
    title="Pull the plug on {cast.old_server(service).label}?"
    order={Order.now(:pull_plug(service))}
    accept="Pull the plug"
    is_drastic
  >
    <p>
      "It isn't ready to retire. Anyone who's still led here will get no answer."
      if @held > 0 {
        " The {@held.with_noun("message", "messages")} that it holds will bounce at once."
      }
    </p>
  </MoveDialog>
}
