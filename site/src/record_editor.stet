// The dialog that edits one record, or a step that will.
import ./cast { Name }
import ./change_dialog { ChangeDialog }
import ./choice { Choice }
import ./clock { day, hour }
import ./dns { Lifetime, Target }
import ./plan { Change, Timed }
import ./session
import ./words

const lifetimes: List<Lifetime> = [5, hour, 4 * hour, 12 * hour, day, 2 * day]

pub view RecordEditor(name: Name, step: Timed? = none) {
  live today = session.world.dns.record(name)
  var draft = if step?.change is some(:set_record(_, planned)) { planned } else { @today }

  <ChangeDialog
    title={if step is none { "Edit {name.label}" } else { "Change the step for {name.label}" }}
    change={Change.set_record(name, @draft)}
    is_so_already={@draft == @today}
    step={step}
  >
    <fieldset class="choices two">
      <legend>"Answer with"</legend>
      for i, target in targets(name) key i {
        <Choice
          group="target"
          is_chosen={@draft.target == target}
          on.choose={@draft.target = target}
        >
          {words.target(target)}
        </Choice>
      }
    </fieldset>
    <fieldset class="choices">
      <legend>"Lifetime, which is how long providers may remember the answer"</legend>
      for lifetime in lifetimes {
        <Choice
          group="lifetime"
          is_chosen={@draft.lifetime == lifetime}
          on.choose={@draft.lifetime = lifetime}
        >
          {clock.span(lifetime)}
        </Choice>
      }
    </fieldset>
    <p class="copies">{words.copies_out(session.world.dns, name)}</p>
  </ChangeDialog>
}

fn targets(name: Name) -> List<Target> {
  var choices: List<Target> = [
    :server(cast.old_server(name.service)),
    :server(cast.new_server(name.service)),
  ]
  for other in Name.all {
    if other != name and other.service == name.service { choices.push(:alias(other)) }
  }

  choices.push(:nothing)
  choices
}
