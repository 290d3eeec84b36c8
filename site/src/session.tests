import test_tabs { css, open_tab, wait }
import ./helpers {
  clock_on, edit_record, forward, forward_at_noon, open_saved, start_scenario, tuesday, usual_start,
}
import ./recording { Recording, TimedMove }

with test_tabs

test "a reload brings back the same screen, with the clock stopped" {
  tab = open_tab("/")
  start_scenario(tab, "The handover")
  tab.click("+1 hour")
  forward(tab, "Old mail", "mail.lumen.example")
  tab.click("Switch on Old web")
  tab.click("Run")
  wait(500ms)
  tab.click("Pause")
  before = tab.texts(css("main, .top-bar"))
  tab.reload()
  wait(1s)
  expect tab.texts(css("main, .top-bar")) == before
}

test "a move is saved at once, and so is undoing it" {
  tab = open_tab("/")
  edit_record(tab, "tallow.example", ["5m"])
  tab.reload()
  tab.click(css(".journal [aria-label^=Undo]"))
  tab.click("Go back")
  tab.reload()
  expect tab.texts(css(".record small"))[0] == "lifetime 1d"
}

test "a save that can't be read gives a fresh game" {
  tab = open_tab("/")
  tab.store(:local, "game", `{"scenario":"handover","moves":7}`)
  tab.reload()
  expect tab.texts(css(".clock > *")) == ["Mon 09:00", "Moving day in 1d 3h"]
}

test "a forged save can't retire a server that isn't ready, or run past the lease" {
  forged = Recording {
    scenario: :by_the_book,
    moves: [TimedMove { at: -5, move: :retire(:web) }],
    now: 999_999_999,
  }

  tab = open_saved(forged)
  expect tab.texts(css(".clock strong, .card-web .headline")) == ["Wed 00:00", "Still needed"]
}

test "a tab that was left open doesn't erase what was played in another" {
  left_open = open_tab("/")
  played = open_tab("/")
  edit_record(played, "tallow.example", ["5m"])
  played.click("Next event")
  played.close()

  left_open.click("+1 hour")
  left_open.reload()
  expect left_open.texts(css(".record small"))[0] == "lifetime 5m"
  expect clock_on(left_open) == "Tue 13:00"
}

test "a move is kept while the clock is running in another tab" {
  (running, editing) = (open_tab("/"), open_tab("/"))
  running.click("Run")
  wait(500ms)
  edit_record(editing, "tallow.example", ["5m"])
  wait(3s)
  for tab in [running, editing] {
    expect tab.texts(css(".record small"))[0] == "lifetime 5m" and tab.is_visible("Run")
  }
}

test "if the clock is started in two tabs, it goes on in just one" {
  tabs = [open_tab("/"), open_tab("/")]
  for tab in tabs {
    tab.click("Run")
    wait(200ms)
  }

  wait(3s)
  expect tabs.count(tab => tab.is_visible("Pause")) == 1
}

test "a dialog or a question goes when another tab replaces its game" {
  (asking, other) = (open_tab("/"), open_tab("/"))
  edit_record(asking, "tallow.example", ["5m"])
  asking.click(
    each(
      css(".journal [aria-label^=Undo]"),
      css(".journal [aria-label^=Take]"),
      css(".card-web .forwarding"),
    )
  )
  expect asking.count(css("dialog")) == 1
  start_scenario(other, "The parked name")
  expect asking.count(css("dialog")) == 0
  expect asking.texts(css(".clock > *")) == ["Mon 09:00", "Moving day in 1d"]
}

test "a game in progress outlasts a save that's spoiled from outside" {
  tab = open_tab("/")
  tab.click("+1 hour")
  tab.store(:local, "game", "?")
  tab.click("+1 hour")
  tab.reload()
  expect clock_on(tab) == "Mon 11:00"
}

test "+1 hour and its key stop for the last chance to retire a server" {
  tab = open_saved(usual_start(tuesday(23), [forward_at_noon], shortened_at: 21 * hour))
  expect tab.texts(css(".card-web .headline")) == ["40m to go"]
  if each(true, false) { tab.press("h") } else { tab.click("+1 hour") }
  expect clock_on(tab) == "Tue 23:40"
  tab.click("Retire Old web")
  expect tab.texts(css(".card-web .headline")) == ["Retired"]
}

test "+1 hour goes the whole hour, unless something happens in it" {
  (minute, stop) = each((9 * hour, "Mon 10:00"), (tuesday(11, minutes: 30), "Tue 12:00"))
  tab = open_saved(Recording { scenario: :by_the_book, now: minute })
  tab.click("+1 hour")
  expect clock_on(tab) == stop
}

test "going back removes the notices of what was undone" {
  tab = open_tab("/")
  edit_record(tab, "mail.tallow.example", ["5m"])
  tab.click("Next event")
  undo = "Undo: You set mail.tallow.example to “Old mail”, with a lifetime of 5m."
  tab.click(undo)
  tab.click("Cancel")
  expect tab.has_text(css(".toast"), "It's moving day.")

  tab.click(undo)
  tab.click("Go back")
  expect tab.texts(css(".clock strong, .toast")) == ["Mon 09:00"]
}

test "starting a scenario removes the last one's notices" {
  tab = open_tab("/")
  start_scenario(tab, "The handover")
  tab.click("Next event")
  expect tab.has_text(css(".toast"), "couldn't reach")
  start_scenario(tab, "By the book")
  expect tab.texts(css(".clock strong, .toast")) == ["Mon 09:00"]
}

type Exit = undo | rewind | new_scenario | try_again | other_tab

test "however a game is left, the only notices are those that its cards call for" {
  set_time_limit(2m)
  tab = open_saved(usual_start(tuesday(22)))
  edit_record(tab, "mail.tallow.example", ["No such name"])
  for _ in 0..2 { tab.click("Next event") }

  // There's one from each card, one for a failure and one for the last hour.
  expect tab.count(css(".toast")) == 4
  match each(Exit.undo, :rewind, :new_scenario, :try_again, :other_tab) {
    :undo => {
      tab.click("Undo: You set mail.tallow.example to “No such name”, with a lifetime of 5m.")
      tab.click("Go back")
    }
    :rewind => {
      tab.click("Rewind: Old web is ready to retire.")
      tab.click("Go back")
    }
    :new_scenario => start_scenario(tab, "The parked name")
    :try_again => {
      tab.click("Next event")
      tab.click("Try again")
      tab.click("Start afresh")
    }
    :other_tab => open_tab("/").click("Retire Old web")
  }

  var expected = List<Text>()
  if tab.is_visible("Retire Old web") { expected.push("Old web is ready to retire.") }
  if tab.has_text(css(".card-mail"), "Nothing leads here") {
    expected.push("Nothing leads to Old mail now")
  }

  expect tab.count(css(".toast")) == expected.size
  expect expected.all(text => tab.has_text(css(".toast"), text))
}

test "a game that was saved before there were plans still opens" {
  tab = open_tab("/")
  shorten =
    `{"at":540,"move":{"set_record":["tallow",{"target":{"server":"old_web"},"lifetime":5}]}}`
  tab.store(:local, "game", `{"scenario":"by_the_book","moves":[` + shorten + `],"now":700}`)
  tab.reload()
  expect tab.texts(css(".clock strong, .journal li > span"))
    == ["Mon 11:40", "You set tallow.example to “Old web”, with a lifetime of 5m."]
}
