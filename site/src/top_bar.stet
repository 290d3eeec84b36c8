// The title, the clock and the controls for time.
import icons { Icon }
import ./clock
import ./session { Speed }

pub view TopBar() {
  <header class="top-bar">
    <hgroup>
      <h1>"Moving to a New Address"</h1>
      <p>
        <span class="old-brand">"Tallow & Wick"</span>
        " is becoming "
        <span class="new-brand">"Lumen"</span>
      </p>
    </hgroup>
    <div class="menu">
      <button class="ghost" aria-label="Scenarios" on.click={session.open(:scenarios)}>
        {session.game.scenario.title}<Icon name={icons.chevron_down}/>
      </button>
      <button class="ghost icon" aria-label="How it works" on.click={session.open(:help)}>
        <Icon name={icons.circle_help}/>
      </button>
    </div>
    <div class="time">
      <div class="clock">
        <strong>{clock.moment(session.now)}</strong>
        <small>{next_deadline()}</small>
      </div>
      <ClockControls/>
    </div>
  </header>
}

fn next_deadline() -> Text {
  scenario = session.game.scenario
  if session.is_over { return "The lease has ended" }
  if session.now < scenario.moving_day {
    return "Moving day in {clock.span(scenario.moving_day - session.now)}"
  }

  "Lease ends in {clock.span(scenario.lease_ends_at - session.now)}"
}

view ClockControls() {
  <button class="primary play" disabled={session.is_over} on.click={session.toggle_clock()}>
    if session.is_playing {
      <Icon name={icons.pause}/>"Pause"
    } else {
      <Icon name={icons.play}/>"Run"
    }
  </button>
  <div class="segmented" role="group" aria-label="Speed">
    for speed in Speed.all {
      <button aria-pressed={session.speed == speed} on.click={session.set_speed(speed)}>
        {speed.label}
      </button>
    }
  </div>
  <button disabled={session.is_over} on.click={session.skip_an_hour()}>"+1 hour"</button>
  <button disabled={session.is_over} on.click={session.skip_to_next_event()}>
    <Icon name={icons.skip_forward}/>"Next event"
  </button>
}
