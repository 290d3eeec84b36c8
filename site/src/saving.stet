// The saved game. There's only one, and every tab shows it.
import storage
import ./game { Game }
import ./recording { Recording }
import ./session

live saved =
  storage.slot("game", Recording { scenario: :by_the_book }, on.outside_change: follow_other_tab())

pub fn load() -> Game { @saved.value.play() }

pub fn save(take latest: Recording) { @saved.set(latest) }

// A save that can't be read leaves the game as it is.
fn follow_other_tab() {
  if @saved.found is some(newest) { session.catch_up(newest.play()) }
}
