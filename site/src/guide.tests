import test_tabs { BrowserTab, css, open_tab }
import ./helpers {
  clock_on, edit_record, forward, jump_to, open_game, run_to_report, start_scenario, tuesday,
  usual_plan_at, winning_figures,
}

with test_tabs

fn current(tab: BrowserTab) -> List<Text> { tab.texts(css(".guide .current strong")) }

fn save(tab: BrowserTab, button: Str, choice: Str) {
  tab.click(button)
  tab.click(choice)
  tab.click("Save")
}

test "doing just what the guide says makes a clean move" {
  tab = open_tab("/")
  expect current(tab) == ["Shorten the lifetimes"]
  save(tab, "Edit tallow", "4h")
  save(tab, "Edit tallow", "1h")
  save(tab, "Edit mail.tallow", "1h")
  expect current(tab) == ["Wait for moving day"]
  tab.click("Next event")
  expect current(tab) == ["Point away from the old servers"]
  save(tab, "Edit tallow", "New web")
  save(tab, "Edit mail.tallow", "New mail")
  expect current(tab) == ["Forward the old mail"]
  save(tab, "Set forwarding", "mail.lumen.example")
  expect current(tab) == ["Retire each server once it's ready"]
  tab.click("Next event")
  tab.click("Next event")
  tab.click("Retire Old web")
  tab.click("Retire Old mail")
  expect current(tab) == ["See out the lease"]
  tab.click("Next event")
  tab.click("Look back")
  expect tab.count(css(".guide .done")) == 6
  tab.click("See the report")
  expect tab.is_visible("Nobody noticed a thing")
}

// If this has to change, so does "How to win By the book" in README.md.
test "the README's example runs as it's shown" {
  tab = open_tab("/")
  expect clock_on(tab) == "Mon 09:00"
  save(tab, "Edit tallow", "5m")
  save(tab, "Edit mail.tallow", "5m")
  tab.click("Next event")
  expect clock_on(tab) == "Tue 12:00"
  save(tab, "Edit tallow", "New web")
  save(tab, "Edit mail.tallow", "New mail")
  expect tab.texts(css(".headline")) == ["3h 2m to go", "Holding mail"]
  save(tab, "Set forwarding", "mail.lumen.example")
  for (stop, server) in [("Tue 15:02", "Old web"), ("Tue 16:42", "Old mail")] {
    tab.click("Next event")
    expect clock_on(tab) == stop
    tab.click("Retire {server}")
  }

  tab.click("Next event")
  expect clock_on(tab) == "Wed 00:00" and tab.is_visible("Nobody noticed a thing")
  expect tab.texts(css(".goals small")) == winning_figures
  expect tab.texts(css(".goals strong")) == [
    "Both old servers are retired",
    "Every name leads to a new server",
    "No visitor was lost",
    "Every message was delivered",
  ]
}

test "an item that was missed isn't ticked" {
  tab = open_tab("/")
  tab.click("Next event")
  expect tab.texts(css(".guide .done strong")) == ["Wait for moving day"]
  expect current(tab) == ["Point away from the old servers"]
}

test "outages are listed until they're mended, and a circle doesn't count as forwarding" {
  tab = open_tab("/")
  start_scenario(tab, "The handover")
  expect tab.texts(css(".outages li")) == [
    "tallow fails at 6 providers: no server answered",
    "www.tallow fails at 6 providers: no server answered",
    "mail.tallow fails at 6 providers: went in a circle",
  ]
  expect not tab.texts(css(".guide .done strong")).has("Forward the old mail")

  tab.click("Switch on Old web")
  forward(tab, "Old mail", "mail.lumen.example")
  expect tab.count(css(".outages")) == 0
  expect tab.texts(css(".guide .done strong")).has("Forward the old mail")
}

fn repairs(tab: BrowserTab) -> List<Text> { tab.texts(css(".guide .repair > *")) }

test "following the checklist through The handover loses nobody" {
  tab = open_tab("/")
  start_scenario(tab, "The handover")
  both: List<Text> = [
    "Old web is off too soon.",
    "Switch Old web on",
    "www.tallow.example leads to no server.",
    "Edit www.tallow",
  ]
  expect repairs(tab) == both and current(tab) == ["Mend what's broken"]

  edit_record(tab, "mail.tallow.example", ["New mail"])
  forward(tab, "Old mail", "mail.lumen.example")
  expect repairs(tab) == both and not tab.has_text(css(".guide"), "Run the clock")
  tab.click("Switch Old web on")
  expect repairs(tab) == both[2..] and not tab.has_text(css(".guide"), "Run the clock")
  save(tab, "Edit www.tallow", "Alias of tallow.example")
  expect repairs(tab) == []
  expect tab.has_text(css(".guide .current"), "Run the clock until the countdowns end")

  for server in ["Old web", "Old mail"] { tab.click("Retire {server} when ready") }
  run_to_report(tab)
  expect tab.is_visible("Nobody noticed a thing")
  expect tab.texts(css(".goals small"))[2..] == ["6,829 served, 0 lost", "2,332 of 2,332"]

  for title in ["By the book", "The parked name"] {
    if tab.is_visible("Look back") { tab.click("Look back") }
    start_scenario(tab, title)
    expect current(tab) == ["Shorten the lifetimes"]
  }
}

test "a server that's switched off is a repair only while something leads to it" {
  tab = open_game(usual_plan_at(tuesday(17)))
  expect repairs(tab) == [] and current(tab) == ["See out the lease"]
  edit_record(tab, "mail.tallow.example", ["Old mail"])
  expect repairs(tab) == ["Old mail is off too soon.", "Switch Old mail on"]
  expect not tab.has_text(css(".guide"), "Press Next event")

  tab.press_in("Switch Old mail on", "enter")
  expect tab.texts(css(".card-mail .headline")) == ["Still needed"]
  expect current(tab) == ["Point away from the old servers"] and tab.is_focused(css(".guide"))
}

test "each name in a circle is a repair, though no provider has seen it, until the lease ends" {
  tab = open_tab("/")
  edit_record(tab, "lumen.example", ["Alias of www.lumen.example"])
  expect tab.count(css(".outages")) == 0
    and repairs(tab) == [
      "lumen.example leads to no server.",
      "Edit lumen",
      "www.lumen.example leads to no server.",
      "Edit www.lumen",
    ]

  jump_to(tab, tuesday(23, minutes: 59))
  expect current(tab) == ["Mend what's broken"]
  tab.click("Next event")
  tab.click("Look back")
  expect current(tab) == []
}
