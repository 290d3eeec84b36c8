import test_tabs { css, open_tab, wait }
import ./helpers { clock_on }

with test_tabs

test "the keys drive the clock, but not from inside a dialog" {
  tab = open_tab("/")
  tab.press("h")
  expect clock_on(tab) == "Mon 10:00"
  tab.press("?")
  expect tab.is_visible("Skip to the next event")
  tab.press("n")
  tab.click("Close")
  expect clock_on(tab) == "Mon 10:00"
  tab.press("n")
  expect clock_on(tab) == "Tue 12:00"
  tab.press("r")
  wait(100ms)
  expect tab.is_visible("Pause")
  tab.press("r")
  expect tab.is_visible("Run")
}

test "the help explains planning" {
  tab = open_tab("/")
  tab.click("How it works")
  for words in ["Later", "Retire when ready", "rehearsal"] {
    expect tab.has_text(css("dialog"), words)
  }
}

test "the help says how Take back differs from Undo, and its button stays in view on a phone" {
  tab = open_tab("/")
  tab.resize(390, 800)
  tab.click("How it works")
  for words in ["Take back", "The clock and your other moves stay", "Undo goes back in time"] {
    expect tab.has_text(css("dialog"), words)
  }

  (frame, button) = (tab.bounding_box(css("dialog")), tab.bounding_box("Close"))
  expect button.y + button.height < frame.y + frame.height
}
