import test_tabs { BrowserTab, css, open_tab, wait }
import ./clock { day }
import ./dns { Record }
import ./helpers {
  clock_on, edit_record, open_game, rehearsal_on, run_to_report, start_scenario, take_back,
  take_back_button, tuesday, usual_plan, winning_figures,
}

with test_tabs

const slip = "You set www.tallow.example to “Old web”, with a lifetime of 1d."
const mended = "You took back an edit of www.tallow.example, returning it to “Alias of tallow.example”, with a lifetime of 1d."

fn record_on(tab: BrowserTab, name: Str) -> List<Text> {
  tab.texts(css(".record[aria-label='Edit {name}'] :is(span, small)"))
}

// The entries that have the button, newest first.
fn offers(tab: BrowserTab) -> List<Text> {
  tab.texts(css(".journal li:has([aria-label^='Take back']) > span"))
}

fn struck(tab: BrowserTab) -> List<Text> { tab.texts(css(".journal s")) }

test "a slip is taken back an hour later, and the clock and the other edit stay" {
  tab = open_tab("/")
  edit_record(tab, "tallow.example", ["No such name", "5m"])
  edit_record(tab, "mail.tallow.example", ["5m"])
  tab.click("+1 hour")
  expect rehearsal_on(tab)[2] == "2,459 served, 2,327 lost"

  (shown, saved) = (tab.screen(), tab.stored(:local, "game"))
  tab.click(take_back_button("tallow.example"))
  expect tab.texts(css("dialog :is(h2, strong, strong + small)")) == [
    "Take back the edit of tallow.example?",
    "“Old web”, with a lifetime of 1d",
    "0 visitors lost, 0 messages bounced, 261 left waiting.",
    "Without this change: 2,327 visitors lost, 0 messages bounced, 261 left waiting.",
  ]
  tab.click("Cancel")
  expect tab.screen() == shown and tab.stored(:local, "game") == saved

  take_back(tab, "tallow.example")
  expect clock_on(tab) == "Mon 10:00" and rehearsal_on(tab)[2] == winning_figures[2]
  expect record_on(tab, "tallow.example") == ["Old web", "lifetime 1d"]
  expect record_on(tab, "mail.tallow.example") == ["Old mail", "lifetime 5m"]
  expect tab.texts(css(".journal li")) == [
    "Mon 10:00 You took back an edit of tallow.example, returning it to “Old web”, with a lifetime of 1d. Undo",
    "Mon 09:00 You set mail.tallow.example to “Old mail”, with a lifetime of 5m. Take back Undo",
    "Mon 09:00 You set tallow.example to “No such name”, with a lifetime of 5m. Taken back Undo",
  ]
  expect struck(tab) == ["You set tallow.example to “No such name”, with a lifetime of 5m."]
}

// The usual plan at Tue 13:00, an hour after a slip that has just been taken back.
fn open_mended() -> BrowserTab {
  tab = open_game(usual_plan())
  for _ in 0..2 { tab.click("Next event") }
  edit_record(tab, "www.tallow.example", ["Old web", "1d"])
  tab.click("+1 hour")
  expect tab.texts(css(".card-web .headline")) == ["Still needed"]
  expect rehearsal_on(tab)[4] == "Old web: Not ready in time"
  take_back(tab, "www.tallow.example")
  tab
}

test "taking back mends a countdown, in every tab, and the game goes on to a clean report" {
  set_time_limit(2m)
  other = open_tab("/")
  tab = open_mended()
  expect record_on(tab, "www.tallow.example") == ["→ tallow", "lifetime 1d"]
  expect tab.texts(css(".card-web .headline")) == ["2h 2m to go"]
  expect rehearsal_on(tab)[..5] == winning_figures + ["Old web: Retired at Tue 15:02"]

  shown = tab.texts(css("main, .clock"))
  tab.reload()
  for it in [tab, other, open_tab("/")] { expect it.texts(css("main, .clock")) == shown }

  expect offers(tab).size == 2
  run_to_report(tab)
  expect tab.is_visible("Nobody noticed a thing")
  tab.click("Look back")
  expect offers(tab) == [] and struck(tab) == [slip]
}

test "undoing a take back makes the edit stand again" {
  tab = open_mended()
  tab.click("Undo: {mended}")
  tab.click("Go back")
  expect clock_on(tab) == "Tue 13:00"
  expect record_on(tab, "www.tallow.example") == ["Old web", "lifetime 1d"]
  expect struck(tab) == [] and not tab.is_visible("Taken back") and offers(tab)[0] == slip
  expect tab.texts(css(".steps li span")) == ["Retire Old web.", "Retire Old mail."]
  expect rehearsal_on(tab)[..2] == ["1 of 2", "5 of 6"]
}

test "the button moves to the record's edit before, until none stands" {
  tab = open_tab("/")
  for lifetime in ["4h", "5m"] { edit_record(tab, "tallow.example", [lifetime]) }
  for (said, earlier) in [("5m", "4h"), ("4h", "1d")] {
    expect offers(tab) == ["You set tallow.example to “Old web”, with a lifetime of {said}."]
    expect tab.is_visible("Edit tallow") == (said == "4h")
    take_back(tab, "tallow.example")
    expect record_on(tab, "tallow.example") == ["Old web", "lifetime {earlier}"]
  }

  expect tab.has_text(css(".guide .current"), "Shorten the lifetimes")
  expect tab.is_visible("Edit tallow") and offers(tab) == [] and struck(tab).size == 2
}

test "a step that's taken back stays out of the plan, until its own entry is undone" {
  tab = open_game(usual_plan())
  tab.click("Next event")
  take_back(tab, "mail.tallow.example")
  expect record_on(tab, "mail.tallow.example") == ["Old mail", "lifetime 1d"]
  expect tab.count(css(".steps li")) == 5
  shown = rehearsal_on(tab)
  expect shown[..2] == ["1 of 2", "5 of 6"] and shown[5] == "Old mail: Not ready in time"

  tab.click("Undo: Your plan set mail.tallow.example to “Old mail”, with a lifetime of 5m.")
  tab.click("Go back")
  expect clock_on(tab) == "Mon 11:59" and tab.count(css(".steps li")) == 7
  expect rehearsal_on(tab)[..4] == winning_figures
}

test "a copy that was taken while the slip stood still holds the server back" {
  var game = usual_plan()
  game.run_until(tuesday(12))
  expect game.make(:set_record(:www_tallow, Record { target: :server(:old_web), lifetime: day }))
  game.run_until(tuesday(18))
  tab = open_game(game)
  tab.click(take_back_button("www.tallow.example"))
  expect tab.has_text(css("dialog"), "a copy that no edit can reach")
  expect tab.texts(css(".dry-run li")) == ["Old web: Not ready in time"]
  tab.click(css("dialog button.primary"))

  // Molasses asked again soon after 13:05, and Kestrel after 16:20.
  expect tab.texts(css(".card-web li"))[..2] == ["0 records", "2 unexpired"]
  expect tab.has_text(css(".card-web"), "too late for the lease")
}

test "the edits of a game that was saved before the page had Take back can be taken back" {
  tab = open_tab("/")
  change = `{"set_record":["tallow",{"target":{"server":"old_web"},"lifetime":5}]}`
  step = `{"timed":{"id":1,"at":600,"change":` + change + `}}`
  by_hand = `{"at":540,"move":{"set_record":["tallow",{"target":"nothing","lifetime":60}]}}`
  planned = `{"at":600,"move":` + change + `,"step":` + step + `}`
  moves = "[{by_hand},{planned}]"
  tab.store(:local, "game", `{"scenario":"by_the_book","moves":` + moves + `,"now":700,"plan":[]}`)
  tab.reload()
  expect offers(tab) == ["Your plan set tallow.example to “Old web”, with a lifetime of 5m."]
  for (answer, lifetime) in [("No such name", "1h"), ("Old web", "1d")] {
    take_back(tab, "tallow.example")
    expect record_on(tab, "tallow.example") == [answer, "lifetime {lifetime}"]
    expect clock_on(tab) == "Mon 11:40"
  }
}

test "an edit is taken back by keyboard, and the focus stays in the journal" {
  tab = open_tab("/")
  edit_record(tab, "tallow.example", ["5m"])
  button = take_back_button("tallow.example")
  tab.press_in(button, "enter")
  expect tab.is_focused("Cancel")
  tab.press("escape")
  expect tab.is_focused(button) and struck(tab) == []

  for key in ["enter", "tab", "enter"] { tab.press(key) }
  expect record_on(tab, "tallow.example") == ["Old web", "lifetime 1d"]
  expect tab.is_focused(css(".journal"))
  tab.press("tab")
  expect tab.is_focused(css(".journal [aria-label^='Undo: You took back']"))
}

fn expect_within(tab: BrowserTab, frame: Str, parts: Str) {
  outer = tab.bounding_box(css(frame))
  expect outer.x >= 0.0 and outer.x + outer.width <= 390.0
  expect not tab.overflows_horizontally(css("html")) and not tab.overflows_horizontally(css(frame))
  for box in tab.bounding_boxes(css("{frame} :is({parts})")) {
    expect box.x >= outer.x and box.x + box.width <= outer.x + outer.width
    expect box.y >= outer.y and box.y + box.height <= outer.y + outer.height
  }
}

test "on a phone, a predecessor's edit is taken back, and nothing is cut off" {
  set_time_limit(2m)
  tab = open_tab("/")
  tab.resize(390, 800)
  start_scenario(tab, "The handover")
  expect tab.count(css(".journal li")) == 5
    and offers(tab) == [
      "Your predecessor set mail.tallow.example to “Old mail”, with a lifetime of 5m.",
      "Your predecessor set www.tallow.example to “No such name”, with a lifetime of 5m.",
      "Your predecessor set tallow.example to “Alias of lumen.example”, with a lifetime of 5m.",
    ]
  expect rehearsal_on(tab)[2].ends_with(" 2,405 lost")

  tab.click(take_back_button("www.tallow.example"))
  expect_within(tab, "dialog", "h2, p, .dry-run, button")
  tab.click(css("dialog button.primary"))
  expect record_on(tab, "www.tallow.example") == ["→ tallow", "lifetime 2d"]
  expect rehearsal_on(tab)[2].ends_with(" 1,486 lost")
  expect_within(tab, ".journal ol", "time, span, small, button")
}

test "taking back can point a record at a retired server, and the dry run warns of it" {
  var game = usual_plan()
  game.run_until(tuesday(17))
  tab = open_game(game)
  tab.click(take_back_button("tallow.example"))
  expect tab.count(css(".dry-run.tone-failed")) == 1
  tab.click(css("dialog button.primary"))
  expect tab.texts(css(".card-web .headline")) == ["Off too soon"]
  expect tab.is_visible("Old web was ready then, but is needed again.")
}

test "a running clock waits for the answer, and then goes on" {
  tab = open_tab("/")
  edit_record(tab, "tallow.example", ["5m"])
  tab.click("Run")
  wait(500ms)
  tab.click(take_back_button("tallow.example"))
  asked_at = clock_on(tab)
  wait(2s)
  tab.click(css("dialog button.primary"))
  wait(500ms)
  expect tab.texts(css(".journal time"))[0] == asked_at and clock_on(tab) != asked_at
}

test "if two tabs ask about the same edit, it's taken back once" {
  (first, second) = (open_tab("/"), open_tab("/"))
  for lifetime in ["4h", "5m"] { edit_record(first, "tallow.example", [lifetime]) }
  second.click(take_back_button("tallow.example"))
  take_back(first, "tallow.example")
  for tab in [first, second] {
    expect tab.count(css("dialog")) == 0
    expect record_on(tab, "tallow.example") == ["Old web", "lifetime 4h"]
  }
}
