import test_tabs { css, open_tab }
import ./helpers {
  clock_on, edit_record, enter_usual_plan, move_step, no_loss, open_game, open_saved, plan_change,
  rehearsal_on, set_time, start_scenario, tuesday, usual_plan, winning_figures,
}
import ./recording { Recording }

with test_tabs

test "the usual plan can be entered, and that changes nothing else" {
  tab = open_tab("/")
  rest = css(".record, .belief, .headline, .detail, .guide li, .clock, .journal")
  before = tab.texts(rest)
  enter_usual_plan(tab)
  expect tab.texts(rest) == before and tab.count(css(".journal li")) == 0
  planned = tab.texts(css(".plan"))
  expect planned == open_game(usual_plan()).texts(css(".plan"))
}

test "the rehearsal shows how late the lifetimes can be shortened" {
  tab = open_game(usual_plan())
  for words in ["Old web”", "Old mail”"] { move_step(tab, words, "Mon 21:00") }
  expect rehearsal_on(tab)
    == winning_figures
      + ["Old web: Retired at Tue 23:40", "Old mail: Retired at Tue 19:48", no_loss]

  for words in ["Old web”", "Old mail”"] { move_step(tab, words, "Mon 22:00") }
  shown = rehearsal_on(tab)
  expect shown[..4] == ["1 of 2", "5 of 6"] + winning_figures[2..]
  expect shown[5..] == ["Old mail: Not ready in time", no_loss]
}

test "a dry run makes the change at its time, and a time outside the game is refused" {
  tab = open_game(usual_plan())
  tab.click("Remove: Tue 12:00, Forward Old mail to mail.lumen.example.")
  tab.click("Forwarding for Old mail")
  for choice in ["mail.lumen.example", "Later"] { tab.click(choice) }
  set_time(tab, "Tue 12:00")
  expect tab.texts(css(".dry-run.tone-new :is(strong, strong + small, li)")) == [
    "No visitor is lost and no message bounces.",
    "Without this change: 0 visitors lost, 0 messages bounced, 37 left waiting.",
    "Old web: Retired at Tue 15:02",
    "Old mail: Retired at Tue 16:42",
  ]

  answers: List<(Text, Text)> = [
    ("Mon 09:00", "That's too early. It must be after the present minute, Mon 09:00."),
    ("Mon 09:01", ""),
    ("Wed 00:00", "That's too late. It must be before the lease ends, at Wed 00:00."),
    ("Tue 23:59", ""),
    ("Tue ", "Give a time, with its hour and its minute."),
  ]
  for (moment, refusal) in answers {
    set_time(tab, moment)
    expect tab.texts(css("#refusal")).join("") == refusal
    expect tab.is_disabled("Add to plan") == (refusal != "")
  }

  tab.press_in("Time", "enter")
  expect tab.count(css(".steps li")) == 6
}

test "the rehearsal of the parked name warns of a circle, until the forwarding waits" {
  tab = open_tab("/")
  start_scenario(tab, "The parked name")
  for name in ["tallow.example", "mail.tallow.example"] { edit_record(tab, name, ["5m"]) }
  plan_change(tab, "Edit tallow.example", ["New web"], "Tue 09:00")
  plan_change(tab, "Edit mail.tallow.example", ["New mail"], "Tue 09:00")
  plan_change(tab, "Forwarding for Old mail", ["mail.lumen.example"], "Tue 09:00")
  for server in ["Old web", "Old mail"] { tab.click("Retire {server} when ready") }
  shown = rehearsal_on(tab)
  expect shown[3] == "1,338 of 1,388" and shown[6].starts_with("A message bounces at Tue 09:03 ")
  expect shown[6].ends_with(", having gone in a circle.")

  move_step(tab, "Forward", "Tue 12:00")
  expect tab.count(css(".rehearsal .tone-new")) == 4
  expect rehearsal_on(tab)[4..]
    == ["Old web: Retired at Tue 11:18", "Old mail: Retired at Tue 12:10", no_loss]
}

test "a step that matches today's setting is added, and sets both answer and lifetime" {
  tab = open_tab("/")
  plan_change(tab, "Edit lumen.example", [], "Mon 09:30")
  edit_record(tab, "lumen.example", ["Old web", "5m"])
  tab.click("+1 hour")
  expect clock_on(tab) == "Mon 09:30"
  expect tab.texts(css(".record :is(span, small)"))[6..8] == ["New web", "lifetime 4h"]
}

test "a step's dialog starts from the step, and a change keeps its place among ties" {
  tab = open_game(usual_plan())
  tab.click("Change: Mon 12:00, Set mail.tallow.example to “Old mail”, with a lifetime of 5m.")
  expect tab.is_checked("5m") and tab.value("Time") == "12:00" and tab.is_disabled("Save")
  tab.click("1h")
  set_time(tab, "Tue 12:00")
  tab.click("Save")
  expect tab.texts(css(".steps li span"))[1..3] == [
    "Set mail.tallow.example to “Old mail”, with a lifetime of 1h.",
    "Set tallow.example to “New web”, with a lifetime of 5m.",
  ]
  expect tab.count(css(".steps li")) == 7
}

test "a step can be added, changed and removed by keyboard" {
  tab = open_tab("/")
  tab.press_in("Edit tallow.example", "enter")
  expect tab.is_focused("1d")
  tab.press("tab")
  expect tab.is_focused("Now")
  for key in ["right", "tab", "down", "tab", "up", "enter"] { tab.press(key) }
  expect tab.texts(css(".steps time")) == ["Tue 11:00"] and tab.is_focused("Edit tallow.example")

  tab.press_in(css(".steps [aria-label^=Change]"), "enter")
  for key in ["shift+tab", "down", "enter"] { tab.press(key) }
  expect tab.has_text(css(".steps li"), "New web")
    and tab.is_focused(css(".steps [aria-label^=Change]"))
  for key in ["tab", "enter"] { tab.press(key) }
  expect tab.count(css(".steps li")) == 0 and tab.is_focused(css(".steps"))

  tab.press_in("Retire Old web when ready", "enter")
  expect tab.count(css(".steps li")) == 1 and tab.is_focused(css(".card-web"))
}

test "on a phone, the usual plan can be entered, read, changed and removed" {
  set_time_limit(2m)
  tab = open_tab("/")
  tab.resize(390, 800)
  enter_usual_plan(tab)
  expect not tab.overflows_horizontally(css("html")) and rehearsal_on(tab)[3] == winning_figures[3]
  for box in tab.bounding_boxes(css(".plan :is(time, span, small, button, li, p)")) {
    expect box.x >= 0.0 and box.x + box.width <= 390.0
  }

  // These have the longest choices, the longest list of losses and the longest refusal.
  tab.click("Edit tallow.example")
  for choice in ["No such name", "Later"] { tab.click(choice) }
  for moment in ["Tue 13:00", "Wed 00:00"] {
    set_time(tab, moment)
    expect not tab.overflows_horizontally(css("dialog"))
    frame = tab.bounding_box(css("dialog"))
    expect frame.y >= 0.0 and frame.y + frame.height <= 800.0
    expect tab.bounding_boxes(css("dialog button"))
      .all(box => box.y + box.height < frame.y + frame.height)
  }

  tab.click("Cancel")
  move_step(tab, "Forward", "Tue 13:00")
  expect tab.texts(css(".steps time"))[4] == "Tue 13:00"
  for _ in 0..6 { tab.click(css(".steps li:first-child [aria-label^=Remove]")) }
  expect tab.texts(css(".steps li span")) == ["Retire Old mail."]

  // The title and its menu have scrolled away.
  tab.scroll_by(css(".steps"), 0.0, -5000.0)
  start_scenario(tab, "The handover")
  expect tab.count(css(".steps li")) == 0 and not tab.overflows_horizontally(css("html"))
}

test "the time on offer is the next whole hour, or the next minute once that's too late" {
  too_late = "That's too late. It must be before the lease ends, at Wed 00:00."
  (now, offered, refusal) = each(
    (tuesday(22, minutes: 30), "Tue 23:00", ""),
    (tuesday(23, minutes: 30), "Tue 23:31", ""),
    (tuesday(23, minutes: 59), "Wed 00:00", too_late),
  )
  tab = open_saved(Recording { scenario: :by_the_book, now })
  for target in ["Edit lumen.example", "Later"] { tab.click(target) }
  expect tab.texts(css("#refusal")).join("") == refusal
  expect tab.value("Time") == offered[4..]

  tab.press_in("Time", "enter")
  planned: List<Text> = if refusal == "" { [offered] } else { [] }
  expect tab.texts(css(".steps time")) == planned
}
