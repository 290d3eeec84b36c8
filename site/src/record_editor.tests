import test_tabs { css, open_tab }
import ./helpers { edit_record, jump_to }

with test_tabs

test "shortening a lifetime changes the record and none of the copies" {
  tab = open_tab("/")
  beliefs = tab.texts(css(".belief"))
  edit_record(tab, "tallow.example", ["5m"])
  expect tab.texts(css(".record small"))[..2] == ["lifetime 5m", "lifetime 1d"]
  expect tab.texts(css(".belief")) == beliefs
  expect tab.count(css(".outdated")) == 0
}

test "repointing a name leaves everyone outdated, until each asks again" {
  tab = open_tab("/")
  edit_record(tab, "tallow.example", ["New web"])
  expect tab.count(css(".outdated")) == 6

  // Only Northline's copy, which had 7h 10m left, and Thrifty's, with 4h 40m, are gone by 17:00.
  jump_to(tab, 17 * hour)
  expect tab.count(css(".outdated")) == 4
  expect tab.count(css(`.belief.tone-failed[aria-label^="Northline"]`)) == 2
}

test "the editor says who holds copies, and dry-runs the draft" {
  tab = open_tab("/")
  tab.click("Edit tallow.example")
  expect tab.is_disabled("Save")
  expect tab.texts(css(".copies")) == [
    "6 providers hold a copy that no edit can reach. The last to let go is Harbor, at Tue 07:20.",
  ]
  as_it_is = "0 visitors lost, 0 messages bounced, 261 left waiting."
  expect tab.texts(css(".dry-run strong")) == [as_it_is]

  tab.click("New web")
  warning = tab.texts(css(".dry-run.tone-failed strong"))[0]
  expect warning.ends_with(" visitors lost, 0 messages bounced, 261 left waiting.")
  expect not warning.starts_with("0") and tab.is_visible("Without this change: {as_it_is}")
}

test "a draft that's abandoned changes nothing, and doesn't come back" {
  tab = open_tab("/")
  records = tab.texts(css(".record"))
  tab.click("Edit tallow.example")
  tab.click("No such name")
  tab.press("escape")
  expect tab.texts(css(".record")) == records

  tab.click("Edit tallow.example")
  expect tab.is_checked("Old web") and tab.is_disabled("Save")
  tab.click("Cancel")
  tab.click("Edit lumen.example")
  expect tab.is_checked("New web") and tab.is_checked("4h")
  expect tab.is_visible("No provider remembers this name, so a change reaches everyone at once.")
}
