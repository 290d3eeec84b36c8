// The game that's being played, and the clock that drives it.
import storage
import widgets/dialog
import ./cast { Name, Provider, Service }
import ./clock { hour }
import ./events { Edit, Order }
import ./game { Game }
import ./notices
import ./plan { Step, Timed }
import ./recording { Recording }
import ./rehearsal { Rehearsal }
import ./scenario { Scenario }
import ./sparks

pub table Speed | label: Str | minutes_a_second: F64 {
  slow          | "Slow"     | 10.0
  steady        | "Steady"   | 40.0
  fast          | "Fast"     | 160.0
}

// The dialog that's open. The clock waits for it, so that what it says stays true.
pub type Sheet =
  | trace(Provider, Name)
  | record(Name)
  | forwarding(Service)
  | step(Timed)
  | plug(Service)
  | take_back(Edit)
  | mail_log
  | scenarios
  | report
  | help

// There's one saved game, and every tab shows it.
live saved =
  storage.slot("game", Recording { scenario: :by_the_book }, on.outside_change: catch_up())

pub var sheet: Sheet? = none
pub var game = @saved.value.play()

// This is renewed whenever something is done to the game, and stays true while the clock runs.
pub var rehearsed = Rehearsal(@game)
pub var is_playing = false
pub var speed = Speed.steady

pub live world = @game.world
pub live now = @game.now()
pub live is_over = @game.is_over()

task run_clock {
  run while @is_playing and @sheet is none

  var last_frame = await Window.next_frame(), minutes_due = 0.0
  loop {
    frame = await Window.next_frame()

    // A hidden tab gets no frames, so a long gap counts as a short one.
    minutes_due += min(frame - last_frame, 250.0) / 1000.0 * @speed.minutes_a_second
    last_frame = frame
    minutes = minutes_due.floor()
    minutes_due -= minutes
    if minutes > 0.0 { run_for(minutes.to_int_clamped(0, hour)) }
  }
}

// The clock stops early when something happens, so that nobody sails past moving day.
fn run_for(minutes: Int) {
  (entries, began_at) = (@game.journal.size, @game.now())
  sparks.launch(@game.run_for(minutes))
  if @game.journal.size > entries or @game.is_over() { @is_playing = false }

  // While the clock is running, a save for each hour is enough.
  if not @is_playing or @game.now() / hour > began_at / hour { save() }

  if @game.is_over() { @sheet = :report } else { notices.announce_entries(@game, entries) }
}

// The notices of the game that's left go with it.
fn replace_game(take next: Game) {
  notices.withdraw()
  @game = next
  @rehearsed = Rehearsal(@game)
}

fn save() { @saved.set(recording.of(@game)) }

// Another tab has played. Whatever this one was doing or asking was about a game that has gone.
fn catch_up() {
  newest = @saved.found else return
  replace_game(newest.play())
  @is_playing = false
  @sheet = none
  ask_to_rewind.stop()
  ask_to_restart.stop()
}

fn pause() {
  @is_playing = false
  save()
}

pub fn toggle_clock() {
  if @is_playing { pause() } else { @is_playing = not @game.is_over() }
}

pub fn set_speed(speed: Speed) { @speed = speed }

pub fn skip_an_hour() { run_for(hour) }

pub fn skip_to_next_event() { run_for(@game.scenario.lease_ends_at - @game.now()) }

pub fn open(sheet: Sheet) { @sheet = sheet }

pub fn close() { @sheet = none }

pub fn give(order: Order) {
  if @game.give(order) { rehearse_and_save() }
}

pub fn remove_step(step: Step) {
  @game.remove_step(step)
  rehearse_and_save()
}

fn rehearse_and_save() {
  @rehearsed = Rehearsal(@game)
  save()
}

pub action ask_to_rewind(position: Size) {
  skip if running

  pause()
  question = "Go back to {clock.moment(recording.return_time(@game.journal[position]))}?"
  var detail =
    "Everything that was done from there on is undone, and the same traffic will come again."
  has_planned = @game.journal.any(entry => entry.event is :planned(_))
  if has_planned or not @game.plan.steps().is_empty() {
    detail += " Your plan is kept, and gets back any steps that it made after that minute."
  }

  if not await dialog.confirm(question, detail: detail, accept: "Go back") { return }
  replace_game(recording.up_to(@game, position).play())
  pause()
}

pub action ask_to_restart() {
  skip if running

  is_sure = await dialog.confirm(
    "Try again from the start?",
    detail: "Your journal and your plan will both go, and nothing can bring them back. To keep your plan, choose Look back, and go back from the journal instead.",
    accept: "Start afresh",
    is_destructive: true,
  )
  if is_sure { restart() }
}

pub fn restart() { start(@game.scenario) }

pub fn start(scenario: Scenario) {
  replace_game(Game(scenario))
  @sheet = none
  pause()
}
