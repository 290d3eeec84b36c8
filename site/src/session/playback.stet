// The clock that drives the game, and its controls.
part of session

pub table Speed | label: Str | minutes_a_second: F64 {
  slow          | "Slow"     | 10.0
  steady        | "Steady"   | 40.0
  fast          | "Fast"     | 160.0
}

pub var is_playing = false
pub var speed = Speed.steady

task run_clock {
  run while @is_playing and @sheet is none

  var last_frame = await Window.next_frame(), minutes_due = 0.0
  loop {
    frame = await Window.next_frame()

    // A hidden tab gets no frames, so a long gap counts as a short one.
    minutes_due += min(frame - last_frame, 250.0) / 1000.0 * @speed.minutes_a_second
    last_frame = frame
    minutes = minutes_due.floor()
    minutes_due -= minutes
    if minutes > 0.0 { run_for(minutes.to_int_clamped(0, hour)) }
  }
}

// The clock stops early when something happens, so that nobody sails past moving day.
fn run_for(minutes: Int) {
  (entries, began_at) = (@game.journal.size, @game.now())
  sparks.launch(@game.run_for(minutes))
  if @game.journal.size > entries or @game.is_over() { @is_playing = false }

  // While the clock is running, a save for each hour is enough.
  if not @is_playing or @game.now() / hour > began_at / hour { save() }

  if @game.is_over() {
    @sheet = :report
  } else {
    for notice in notices.of_entries(@game, entries) { notices.show(notice) }
  }
}

fn pause() {
  @is_playing = false
  save()
}

pub fn toggle_clock() {
  if @is_playing { pause() } else { @is_playing = not @game.is_over() }
}

pub fn set_speed(speed: Speed) { @speed = speed }

pub fn skip_an_hour() { run_for(hour) }

pub fn skip_to_next_event() { run_for(@game.scenario.lease_ends_at - @game.now()) }
