// The dialog that starts a scenario.
import widgets/dialog
import ./clock { moment }
import ./scenario { Scenario }
import ./session

pub view ScenarioChooser() {
  <dialog.Dialog aria-label="Scenarios" on.close={session.close()}>
    <h2>"Choose a scenario"</h2>
    <p class="muted">"Starting one replaces the game that you're in."</p>
    <ul>
      for choice in Scenario.all {
        <li>
          <div>
            <h3>{choice.title}</h3>
            <p>{choice.story()}</p>
            <small>
              "New servers {moment(choice.moving_day)} · lease ends {moment(choice.lease_ends_at)}"
            </small>
          </div>
          verb = if choice == session.game.scenario { "Restart" } else { "Start" }
          <button aria-label="{verb} {choice.title}" on.click={session.start(choice)}>
            {verb}
          </button>
        </li>
      }
    </ul>
    <footer><button autofocus on.click={session.close()}>"Keep playing"</button></footer>
  </dialog.Dialog>
}
