import test_tabs { BrowserTab, css }
import ./helpers { open_game, usual_plan }

with test_tabs

const clean = "No visitor is lost and no message bounces."

// The losses, how they compare, and the lines for the old servers.
fn dry_run(tab: BrowserTab) -> List<Text> {
  tab.texts(css(".dry-run :is(strong, strong + small, li)"))
}

test "a dry run plays the plan, and its color goes by losses alone" {
  tab = open_game(usual_plan())
  tab.click("Edit www.tallow.example")
  retired: List<Text> = ["Old web: Retired at Tue 15:02", "Old mail: Retired at Tue 16:42"]
  expect dry_run(tab) == [clean, "That's as things stand."] + retired
  tab.click("Old web")
  expect dry_run(tab) == [
    clean,
    "The losses are the same as without this change.",
    "Old web: Not ready in time",
    retired[1],
  ]
  expect tab.count(css(".dry-run.tone-new")) == 1

  tab.click("Cancel")
  tab.click("Edit lumen.example")
  tab.click("1h")
  expect dry_run(tab) == [clean, "That's the same as without this change."] + retired
}

test "the dry run for pulling a plug has a line for just the other server" {
  tab = open_game(usual_plan())
  tab.click("Pull the plug on Old web")
  expect dry_run(tab)[1..]
    == ["Without this change: {clean.lower_ascii()}", "Old mail: Retired at Tue 16:42"]
}
