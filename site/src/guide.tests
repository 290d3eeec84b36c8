import test_tabs { BrowserTab, css, open_tab }
import ./helpers { forward, start_scenario }

with test_tabs

fn current(tab: BrowserTab) -> List<Text> { tab.texts(css(".guide .current strong")) }

fn save(tab: BrowserTab, button: Str, choice: Str) {
  tab.click(button)
  tab.click(choice)
  tab.click("Save")
}

test "doing just what the guide says makes a clean move" {
  tab = open_tab("/")
  expect current(tab) == ["Shorten the lifetimes"]
  save(tab, "Edit tallow", "4h")
  save(tab, "Edit tallow", "1h")
  save(tab, "Edit mail.tallow", "1h")
  expect current(tab) == ["Wait for moving day"]
  tab.click("Next event")
  expect current(tab) == ["Point away from the old servers"]
  save(tab, "Edit tallow", "New web")
  save(tab, "Edit mail.tallow", "New mail")
  expect current(tab) == ["Forward the old mail"]
  save(tab, "Set forwarding", "mail.lumen.example")
  expect current(tab) == ["Retire each server once it's ready"]
  tab.click("Next event")
  tab.click("Next event")
  tab.click("Retire Old web")
  tab.click("Retire Old mail")
  expect current(tab) == ["See out the lease"]
  tab.click("Next event")
  tab.click("Look back")
  expect tab.count(css(".guide .done")) == 6
  tab.click("See the report")
  expect tab.is_visible("Nobody noticed a thing")
}

test "a step that was missed isn't ticked" {
  tab = open_tab("/")
  tab.click("Next event")
  expect tab.texts(css(".guide .done strong")) == ["Wait for moving day"]
  expect current(tab) == ["Point away from the old servers"]
}

test "outages are listed until they're mended, and a circle doesn't count as forwarding" {
  tab = open_tab("/")
  start_scenario(tab, "The handover")
  expect tab.texts(css(".outages li")) == [
    "tallow fails at 6 providers: no server answered",
    "www.tallow fails at 6 providers: no server answered",
    "mail.tallow fails at 6 providers: went in a circle",
  ]
  expect not tab.texts(css(".guide .done strong")).has("Forward the old mail")

  tab.click("Switch on Old web")
  forward(tab, "Old mail", "mail.lumen.example")
  expect tab.count(css(".outages")) == 0
  expect tab.texts(css(".guide .done strong")).has("Forward the old mail")
}
