// The game that's being played, and the dialog that's open over it. This module's parts have the
// clock and the questions.
import widgets/dialog
import ./cast { Name, Provider, Service }
import ./clock { hour }
import ./events { Edit, Order }
import ./game { Game }
import ./notices
import ./plan { Step, Timed }
import ./recording
import ./rehearsal { Rehearsal }
import ./saving
import ./scenario { Scenario }
import ./sparks

part session/playback, session/questions

// The dialog that's open. The clock waits for it, so that what it says stays true.
pub type Sheet =
  | trace(Provider, Name)
  | record(Name)
  | forwarding(Service)
  | step(Timed)
  | plug(Service)
  | take_back(Edit)
  | mail_log
  | scenarios
  | report
  | help

pub var sheet: Sheet? = none
pub var game = saving.load()

// This is renewed whenever something is done to the game, and stays true while the clock runs.
pub var rehearsed = Rehearsal(@game)

pub live world = @game.world
pub live now = @game.now()
pub live is_over = @game.is_over()

pub fn open(sheet: Sheet) { @sheet = sheet }

pub fn close() { @sheet = none }

pub fn give(order: Order) {
  if @game.give(order) { rehearse_and_save() }
}

pub fn remove_step(step: Step) {
  @game.remove_step(step)
  rehearse_and_save()
}

fn rehearse_and_save() {
  @rehearsed = Rehearsal(@game)
  save()
}

// Handing over the game itself would have it copied at its next change.
fn save() { saving.save(recording.of(@game)) }

pub fn start(scenario: Scenario) {
  replace_game(Game(scenario))
  @sheet = none
  pause()
}

// Another tab has played. Whatever this one was doing or asking was about a game that has gone.
pub fn catch_up(take newest: Game) {
  replace_game(newest)
  @is_playing = false
  @sheet = none
  ask_to_rewind.stop()
  ask_to_restart.stop()
}

// The notices of the game that's left go with it.
fn replace_game(take next: Game) {
  notices.withdraw()
  @game = next
  @rehearsed = Rehearsal(@game)
}
