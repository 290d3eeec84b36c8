import test_tabs { css, open_tab }
import ./helpers { clock_on, edit_record, open_saved }
import ./recording { Recording }

with test_tabs

// Molasses was given this address on Sunday at 11:40, for a day, and it overstays by six hours.
const molasses = "Molasses on tallow.example: Old web"

test "a belief counts down through its lifetime, and then through its overstay" {
  tab = open_tab("/")
  cell = `[aria-label="Molasses on tallow.example: Old web"]`
  expect tab.texts(css("{cell} small")) == ["expires in 2h 40m"]
  expect tab.count(css("{cell}.overstaying")) == 0

  // Of its 30 hours, 8 hours and 40 minutes are left.
  expect tab.attribute(css("{cell} i"), "style")?.contains("28%") == true

  for _ in 0..3 { tab.click("+1 hour") }
  expect tab.texts(css("{cell} small")) == ["overstays 5h 40m"]
  expect tab.count(css("{cell}.overstaying")) == 1
  tab.click(molasses)
  expect tab.is_visible("Remembered since Sun 11:40, expired Mon 11:40, but used until Mon 17:40.")
}

test "a trace shows each link of an alias with its own times" {
  tab = open_tab("/")
  tab.click("Molasses on www.tallow.example: Alias of tallow.example")
  expect tab.texts(css(".trace strong")) == [
    "www.tallow.example: Alias of tallow.example",
    "tallow.example: Old web",
    "Arrives at Old web",
  ]
  expect tab.texts(css(".trace small")) == [
    "Remembered since Mon 07:05, expires Tue 07:05, but used until Tue 13:05.",
    "Remembered since Sun 11:40, expires Mon 11:40, but used until Mon 17:40.",
  ]
}

test "the clock waits while a dialog is open, and goes on afterward" {
  tab = open_tab("/")
  tab.click("Run")
  tab.click(molasses)
  test_tabs.wait(2s)
  tab.press("escape")
  expect clock_on(tab) == "Mon 09:00"
  test_tabs.wait(1s)
  expect clock_on(tab) != "Mon 09:00"
}

test "an overstay begins in the very minute that the copy expires" {
  tab = open_saved(Recording { scenario: :by_the_book, now: 11 * 60 + 40 })
  expect tab.texts(css(".overstaying[aria-label='{molasses}'] small")) == ["overstays 6h"]
  expect tab.texts(css(".card-web li")) == ["1 record", "4 unexpired", "2 overstaying"]
}

test "a trace says what the record has been changed to" {
  tab = open_tab("/")
  edit_record(tab, "tallow.example", ["New web"])
  tab.click("Harbor on tallow.example: Old web")
  expect tab.texts(css(".trace small"))
    == ["Remembered since Mon 07:20, expires Tue 07:20. Your record now says: New web."]
}
