import test_tabs { css, open_tab }
import ./helpers { edit_record }

with test_tabs

test "the map has a wire from each provider to each server that it's sending people to" {
  tab = open_tab("/")
  expect tab.count(css(".wire")) == 12 and tab.count(css(".wire.tone-old")) == 12
  expect tab.texts(css(".server .note"))
    == ["192.0.2.10", "192.0.2.25", "due Tue 12:00", "due Tue 12:00"]

  // Northline's two web names share a wire, which ends at the old web server.
  northline_to_old_web = css(`.wire[d="M138 31 C284 31 284 21.5 430 21.5"]`)
  expect tab.attribute(northline_to_old_web, "stroke-width") == "2.6"

  tab.click("Next event")
  expect tab.count(css(".wire.tone-old")) == 12 and tab.count(css(".wire.tone-new")) == 12
  expect tab.count(css(".server.off")) == 0
}

test "Nowhere lights up once a name leads there" {
  tab = open_tab("/")
  edit_record(tab, "lumen.example", ["No such name"])
  expect tab.count(css(".nowhere.off")) == 1
  tab.click("Next event")
  expect tab.count(css(".nowhere.off")) == 0
  expect tab.count(css(".wire.tone-failed[d*=' 430 1']")) == 6
}
