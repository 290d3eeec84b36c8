// The steps that are still to come, beside the rehearsal of how they'd end the game.
import icons { Icon }
import ./cast { Service }
import ./clock { moment }
import ./farewells { Farewells }
import ./ledger { Fault }
import ./plan { Step }
import ./rehearsal { Loss }
import ./report { Goals }
import ./session
import ./words

pub view PlanPanel() {
  live steps = session.game.plan.steps()

  <section class="panel plan" aria-label="Plan">
    <div class="steps" tabindex="-1">
      <h2>"Plan"</h2>
      if @steps.is_empty() {
        <p class="muted">
          "Nothing is planned. To begin, edit a record or a server's forwarding and choose Later, "
          "or press Retire when ready on an old server's card."
        </p>
      }
      <ol>
        for step in @steps key row_key(step) { <StepLine step={step}/> }
      </ol>
    </div>
    if not session.is_over { <RehearsalPart/> }
  </section>
}

fn row_key(step: Step) -> Text {
  match step {
    :timed(timed) => "{timed.id}"
    :retire(service) => service.name
  }
}

view StepLine(step: Step) {
  live time: Text = if step is :timed(timed) { moment(timed.at) } else { "When ready" }
  live text = words.step(step)

  <li>
    <time>{@time}</time>
    <div>
      <span>{@text}</span>
      if step is :retire(service) { <small>{waiting(service)}</small> }
    </div>
    if step is :timed(timed) {
      <button
        class="ghost small"
        aria-label="Change: {@time}, {@text}"
        on.click={session.open(:step(timed))}
      >
        <Icon name={icons.pencil}/>"Change"
      </button>
    }
    <button
      class="ghost small"
      aria-label="Remove: {@time}, {@text}"
      on.click={session.remove_step(step)}
    >
      <Icon name={icons.x}/>"Remove"
    </button>
  </li>
}

fn waiting(service: Service) -> Text {
  if session.is_over { return "The lease ended before this could be made." }
  if session.now + 1 == session.game.scenario.lease_ends_at {
    return "Too late, since no step is made in the minute that the lease ends."
  }

  match session.game.plan.wait_for(service, session.world) {
    some(:off) => "Waiting, since it's switched off."
    some(:not_ready) => "Waiting, since it's still needed."
    some(:needed_by(timed)) =>
      "Waiting, since the step at {moment(timed.at)} will point a record at it."
    none => "It's ready, and will go in the next minute."
  }
}

view RehearsalPart() {
  live next_loss = session.rehearsed.next_loss(session.now)

  <section class="rehearsal" aria-label="Rehearsal">
    <h2>"Rehearsal " <small>"How it ends, if you do nothing more"</small></h2>
    <RehearsedGoals/>
    <Farewells rehearsed={session.rehearsed}/>
    <p class="next-loss" class.tone-failed={@next_loss is not none}>
      if @next_loss is some(loss) {
        {describe(loss)}
      } else {
        "From here on, no visitor is lost and no message bounces."
      }
    </p>
  </section>
}

// This reads nothing that the clock changes, so it isn't drawn again at each frame.
view RehearsedGoals() { <Goals world={session.rehearsed.end}/> }

fn describe(loss: Loss) -> Text {
  outcome = if loss.name.service == :web { "A visitor is lost" } else { "A message bounces" }
  "{outcome} at {moment(loss.at)} on the way to {loss.name.label}, {cause(loss.fault)}."
}

table cause(fault: Fault) -> Str {
  :no_answer    => "since no server answered"
  :no_such_name => "having found no such name"
  :circle       => "having gone in a circle"
  :switched_off => "since the old server was switched off"
}
