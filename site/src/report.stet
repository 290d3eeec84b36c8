// The verdict, once the lease has ended.
import icons { Icon }
import widgets/dialog
import ./goals { Figures, Goal }
import ./scenario { Scenario }
import ./session
import ./words
import ./world { World }

pub view Report() {
  live is_clean = Goal.all.all(goal => goal.is_met(session.world))

  <dialog.Dialog aria-label="Report" on.close={session.close()}>
    <div class="verdict" class.tone-new={@is_clean} class.tone-failed={not @is_clean}>
      <Icon
        name={if @is_clean { icons.party_popper } else { icons.package_x }}
        width="40"
        height="40"
      />
      <h2>
        if @is_clean { "Nobody noticed a thing" } else { "Something was left behind" }
      </h2>
      <p>
        if @is_clean {
          "That's the best that can be said of a move. Welcome to Lumen."
        } else {
          "The journal shows what happened, and can take you back to before it did."
        }
      </p>
    </div>
    <Goals world={session.world}/>
    <footer>
      <button on.click={session.close()}>"Look back"</button>
      if @is_clean {
        <MoveOn/>
      } else {
        <button class="primary" on.click={session.ask_to_restart()}>"Try again"</button>
      }
    </footer>
  </dialog.Dialog>
}

// The main button after a win. A claim in app.stet names this view, as one that may start a game.
pub view MoveOn() {
  if Scenario.all.get(Int(session.game.scenario) + 1) is some(next) {
    <button class="primary" on.click={session.start(next)}>"Next: {next.title}"</button>
  } else {
    <button class="primary" on.click={session.open(:scenarios)}>"Choose a scenario"</button>
  }
}

pub view Goals(world: World) {
  live figures = goals.figures(world)

  <ul class="goals">
    for goal in Goal.all {
      <GoalLine goal={goal} is_met={goal.is_met(world)} figures={@figures}/>
    }
  </ul>
}

view GoalLine(goal: Goal, is_met: Bool, figures: Figures) {
  <li class.tone-new={is_met} class.tone-failed={not is_met}>
    <Icon name={if is_met { icons.circle_check } else { icons.circle_x }}/>
    <span class="sr-only">
      if is_met { "Met: " } else { "Missed: " }
    </span>
    <strong>{goal.label}</strong>
    <small>{words.figure(goal, figures)}</small>
  </li>
}
