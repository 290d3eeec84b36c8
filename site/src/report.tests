import test_tabs { BrowserTab, css, open_tab }
import ./helpers { edit_record, forward, start_scenario }

with test_tabs

fn retire_both_and_finish(tab: BrowserTab) {
  while not tab.is_visible("Look back") {
    for button in ["Retire Old web", "Retire Old mail"] {
      if tab.is_visible(button) { tab.click(button) }
    }

    tab.click("Next event")
  }
}

test "a move by the book is clean, and leads on to the next scenario" {
  tab = open_tab("/")
  edit_record(tab, "tallow.example", ["5m"])
  edit_record(tab, "mail.tallow.example", ["5m"])
  tab.click("Next event")
  edit_record(tab, "tallow.example", ["Alias of lumen.example"])
  edit_record(tab, "mail.tallow.example", ["New mail"])
  forward(tab, "Old mail", "mail.lumen.example")
  retire_both_and_finish(tab)
  expect tab.is_visible("Nobody noticed a thing")
  expect tab.texts(css(".goals small"))[..2] == ["2 of 2", "6 of 6"]

  tab.click("Next: The parked name")
  expect tab.texts(css(".clock > *")) == ["Mon 09:00", "Moving day in 1d"]
  expect tab.texts(css(".record span"))[3..] == ["→ tallow", "→ www.tallow", "→ mail.tallow"]
}

test "the report says which goals were missed, and by how much" {
  tab = open_tab("/")
  edit_record(tab, "tallow.example", ["5m"])
  tab.click("Next event")
  edit_record(tab, "tallow.example", ["New web"])
  retire_both_and_finish(tab)
  expect tab.is_visible("Something was left behind")
  expect tab.texts(css(".goals .tone-new strong")) == ["No visitor was lost"]

  totals = tab.texts(css(".totals dd")).map(text => text.replace(",", "").to_int() else -1)
  expect tab.texts(css(".goals small")) == [
    "1 of 2",
    "5 of 6",
    "{(totals[0] + totals[1]).with_commas()} served, 0 lost",
    "{totals[3].with_commas()} of {(totals[3] + totals[4]).with_commas()}",
  ]

  tab.click("Try again")
  expect tab.texts(css(".clock strong")) == ["Mon 09:00"] and tab.count(css(".journal li")) == 0
}

test "starting a scenario stops the clock, and a predecessor's moves can't be undone" {
  tab = open_tab("/")
  tab.click("Run")
  start_scenario(tab, "The handover")
  test_tabs.wait(1s)
  expect tab.texts(css(".clock > *")) == ["Mon 09:00", "Lease ends in 2d 9h"]
  expect tab.count(css(".journal li")) == 5 and tab.count(css(".journal button")) == 0
}
