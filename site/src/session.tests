import test_tabs { css, open_tab, wait }
import ./helpers { edit_record, forward, open_saved, start_scenario }

with test_tabs

test "a reload brings back the same screen, with the clock stopped" {
  tab = open_tab("/")
  start_scenario(tab, "The handover")
  tab.click("+1 hour")
  forward(tab, "Old mail", "mail.lumen.example")
  tab.click("Switch on Old web")
  tab.click("Run")
  wait(500ms)
  tab.click("Pause")
  before = tab.texts(css("main, .top-bar"))
  tab.reload()
  wait(1s)
  expect tab.texts(css("main, .top-bar")) == before
}

test "a move is saved at once, and so is undoing it" {
  tab = open_tab("/")
  edit_record(tab, "tallow.example", ["5m"])
  tab.reload()
  tab.click(css(".journal button"))
  tab.click("Go back")
  tab.reload()
  expect tab.texts(css(".record small"))[0] == "lifetime 1d"
}

test "a save that can't be read gives a fresh game" {
  tab = open_tab("/")
  tab.store(:local, "game", `{"scenario":"handover","moves":7}`)
  tab.reload()
  expect tab.texts(css(".clock > *")) == ["Mon 09:00", "Moving day in 1d 3h"]
}

test "a forged save can't retire a server that isn't ready, or run past the lease" {
  forged = Recording {
    scenario: :by_the_book,
    moves: [recording.TimedMove { at: -5, move: :retire(:web) }],
    now: 999_999_999,
  }

  tab = open_saved(forged)
  expect tab.texts(css(".clock strong, .card-web .headline")) == ["Wed 00:00", "Still needed"]
}

test "a tab that was left open doesn't erase what was played in another" {
  left_open = open_tab("/")
  played = open_tab("/")
  edit_record(played, "tallow.example", ["5m"])
  played.click("Next event")
  played.close()

  left_open.click("+1 hour")
  left_open.reload()
  expect left_open.texts(css(".record small"))[0] == "lifetime 5m"
  expect left_open.texts(css(".clock strong")) == ["Tue 13:00"]
}
