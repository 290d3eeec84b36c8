import test_tabs { BrowserTab, css, open_tab }
import ./helpers {
  clock_on, edit_record, forward, forward_at_noon, open_game, open_saved, repeat_until_report,
  run_to_report, run_until_shown, start_scenario, take_back, totals_on, tuesday, usual_plan,
  usual_start, winning_figures,
}

with test_tabs

fn retire_both_and_finish(tab: BrowserTab) {
  repeat_until_report(tab, () => {
    for button in ["Retire Old web", "Retire Old mail"] {
      if tab.is_visible(button) { tab.click(button) }
    }

    tab.click("Next event")
  })
}

test "a move by the book is clean, and leads on to the next scenario" {
  tab = open_tab("/")
  edit_record(tab, "tallow.example", ["5m"])
  edit_record(tab, "mail.tallow.example", ["5m"])
  tab.click("Next event")
  edit_record(tab, "tallow.example", ["Alias of lumen.example"])
  edit_record(tab, "mail.tallow.example", ["New mail"])
  forward(tab, "Old mail", "mail.lumen.example")
  retire_both_and_finish(tab)
  expect tab.is_visible("Nobody noticed a thing")
  expect tab.texts(css(".goals small"))[..2] == ["2 of 2", "6 of 6"]

  tab.click("Next: The parked name")
  expect tab.texts(css(".clock > *")) == ["Mon 09:00", "Moving day in 1d"]
  expect tab.texts(css(".record span"))[3..] == ["→ tallow", "→ www.tallow", "→ mail.tallow"]
}

test "the report says which goals were missed, and by how much" {
  tab = open_tab("/")
  edit_record(tab, "tallow.example", ["5m"])
  tab.click("Next event")
  edit_record(tab, "tallow.example", ["New web"])
  retire_both_and_finish(tab)
  expect tab.is_visible("Something was left behind")
  expect tab.texts(css(".goals .tone-new strong")) == ["No visitor was lost"]

  totals = totals_on(tab, ".totals")
  expect tab.texts(css(".goals small")) == [
    "1 of 2",
    "5 of 6",
    "{(totals[0] + totals[1]).with_commas()} served, 0 lost",
    "{totals[3].with_commas()} of {(totals[3] + totals[4]).with_commas()}",
  ]

  tab.click("Try again")
  tab.click("Start afresh")
  expect clock_on(tab) == "Mon 09:00" and tab.count(css(".journal li")) == 0
}

test "starting a scenario stops the clock, and a predecessor's moves can't be undone" {
  tab = open_tab("/")
  tab.click("Run")
  start_scenario(tab, "The handover")
  test_tabs.wait(1s)
  expect tab.texts(css(".clock > *")) == ["Mon 09:00", "Lease ends in 2d 9h"]
  expect tab.count(css(".journal li")) == 5
  expect tab.texts(css(".journal button")) == ["Take back", "Take back", "Take back"]
}

fn retire_both_and_wait_for_the_last_hour() -> BrowserTab {
  tab = open_saved(usual_start(tuesday(19), [forward_at_noon]))
  tab.click("Retire Old web")
  tab.click("Retire Old mail")
  for _ in 0..4 { tab.click("+1 hour") }
  expect clock_on(tab) == "Tue 23:00"
  tab
}

test "a deleted name spoils the report, though every provider still remembers it" {
  (is_deleted, verdict, names) =
    each((true, "Something was left behind", "4 of 6"), (false, "Nobody noticed a thing", "6 of 6"))
  tab = retire_both_and_wait_for_the_last_hour()
  if is_deleted { edit_record(tab, "lumen.example", ["No such name"]) }
  tab.click("Next event")
  expect tab.texts(css(".verdict h2")) == [verdict]
  expect tab.texts(css(".goals small")) == ["2 of 2", names] + winning_figures[2..]

  missed: List<Text> = if is_deleted { ["Every name leads to a new server"] } else { [] }
  expect tab.texts(css(".goals .tone-failed strong")) == missed
}

// The report of the usual plan without its forwarding.
fn open_lost_game() -> BrowserTab {
  var game = usual_plan()
  game.remove_step(game.plan.steps()[4])
  game.run_until(tuesday(23, minutes: 59))
  tab = open_game(game)
  run_to_report(tab)
  tab
}

test "Try again asks first, and the journal and the plan go only on a yes" {
  tab = open_lost_game()
  figures: List<Text> = ["1 of 2", "6 of 6", winning_figures[2], "1,600 of 1,637"]
  expect tab.texts(css(".goals small")) == figures
  saved = tab.stored(:local, "game")
  tab.click("Try again")
  expect tab.stored(:local, "game") == saved
  expect tab.screen().contains("Your journal and your plan will both go")
  tab.click("Cancel")
  expect tab.texts(css(".goals small")) == figures and tab.is_enabled("Try again")
  tab.reload()
  expect tab.count(css(".journal li")) == 10

  tab.click(css(".journal li:last-child [aria-label^=Undo]"))
  tab.click("Go back")
  expect clock_on(tab) == "Mon 11:59" and tab.count(css(".steps li")) == 6
  run_to_report(tab)
  tab.click("Try again")
  tab.click("Start afresh")
  expect clock_on(tab) == "Mon 09:00"
  expect tab.count(css(".journal li, .steps li, dialog")) == 0
}

test "a second Enter or an Escape declines to try again, and leaves the report open" {
  tab = open_lost_game()
  saved = tab.stored(:local, "game")
  for key in ["enter", "escape"] {
    tab.press_in("Try again", "enter")
    expect tab.is_visible("Start afresh")
    tab.press(key)
    expect tab.count(css("dialog")) == 1 and tab.is_focused("Try again")
    expect tab.stored(:local, "game") == saved
  }
}

test "the question goes when another tab goes back to mend the game" {
  asking = open_lost_game()
  other = open_tab("/")
  asking.click("Try again")
  other.click(css(".journal li:last-child [aria-label^=Undo]"))
  other.click("Go back")
  expect asking.count(css("dialog")) == 0 and asking.count(css(".steps li")) == 6
}

test "a win in the last scenario leads to the list of scenarios, which can be left" {
  tab = open_tab("/")
  start_scenario(tab, "The handover")
  tab.click("Switch on Old web")
  take_back(tab, "www.tallow.example")
  edit_record(tab, "mail.tallow.example", ["New mail"])
  forward(tab, "Old mail", "mail.lumen.example")
  for server in ["Old web", "Old mail"] { tab.click("Retire {server} when ready") }
  for (stop, server) in [("Tue 22:35", "Old mail"), ("Wed 14:30", "Old web")] {
    run_until_shown(tab, "Your plan retired {server}.")
    expect clock_on(tab) == stop
  }

  run_to_report(tab)
  expect tab.count(css(".goals .tone-new")) == 4
  expect tab.texts(css("dialog button.primary")) == ["Choose a scenario"]
  tab.click("Choose a scenario")
  expect tab.texts(css("dialog li :is(h3, button)"))
    == ["By the book", "Start", "The parked name", "Start", "The handover", "Restart"]
  tab.click("Keep playing")
  expect tab.count(css("dialog")) == 0
  expect clock_on(tab) == "Wed 18:00" and tab.count(css(".journal li")) == 14
}
