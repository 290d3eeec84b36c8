import test_tabs { BrowserTab, css, open_tab }
import ./clock { day, hour }
import ./helpers {
  clock_on, edit_record, forward, open_game, plan_at, pointing, rehearsal_on, take_back_button,
  trips, tuesday, usual_plan, usual_plan_at,
}

with test_tabs

const clean = "No visitor is lost and no message bounces."
const same = "That's the same as without this change."
const same_losses = "The losses are the same as without this change."

// The losses, how they compare, and the lines for the report and the old servers.
fn dry_run_on(tab: BrowserTab) -> List<Text> {
  tab.texts(css(".dry-run :is(strong, strong + small, p, li)"))
}

test "a dry run plays the plan, and its color goes by losses alone" {
  tab = open_game(usual_plan())
  tab.click("Edit www.tallow.example")
  retired: List<Text> = ["Old web: Retired at Tue 15:02", "Old mail: Retired at Tue 16:42"]
  expect dry_run_on(tab) == [clean, "That's as things stand."] + retired
  tab.click("Old web")
  expect dry_run_on(tab) == [
    clean,
    same_losses,
    "The report would have 1 of 2 servers and 5 of 6 names, against 2 of 2 and 6 of 6 without it.",
    "Old web: Not ready in time",
    retired[1],
  ]
  expect tab.count(css(".dry-run.tone-new")) == 1

  tab.click("Cancel")
  tab.click("Edit lumen.example")
  tab.click("1h")
  expect dry_run_on(tab) == [clean, same] + retired
}

test "the dry run for pulling a plug has a line for just the other server" {
  tab = open_game(usual_plan())
  tab.click("Pull the plug on Old web")
  expect dry_run_on(tab)[1..]
    == ["Without this change: {clean.lower_ascii()}", "Old mail: Retired at Tue 16:42"]
}

test "a take back that loses nobody, but leaves a server off too soon, says what the report will" {
  tab = open_tab("/")
  for name in ["tallow.example", "mail.tallow.example"] { edit_record(tab, name, ["5m"]) }
  for server in ["Old web", "Old mail"] { tab.click("Retire {server} when ready") }
  tab.click("Next event")
  edit_record(tab, "tallow.example", ["New web", "1d"])
  edit_record(tab, "mail.tallow.example", ["New mail", "1d"])
  forward(tab, "Old mail", "mail.lumen.example")
  for _ in 0..2 { tab.click("Next event") }
  expect clock_on(tab) == "Tue 16:42"

  tab.click(take_back_button("tallow.example"))
  expect dry_run_on(tab) == [
    clean,
    same_losses,
    "The report would have 1 of 2 servers and 4 of 6 names, against 2 of 2 and 6 of 6 without it.",
    "Old web would be off too soon.",
  ]
  expect tab.count(css(".dry-run.tone-new")) == 1

  tab.click(css("dialog button.primary"))
  tab.click("Next event")
  expect tab.texts(css("dialog .goals small"))[..2] == ["1 of 2", "4 of 6"]
}

test "a change too late to lose anybody gives just the figures that it alters" {
  tab = open_game(usual_plan_at(tuesday(23)))
  tab.click("Edit lumen.example")
  tab.click("No such name")
  expect dry_run_on(tab)
    == [clean, same_losses, "The report would have 4 of 6 names, against 6 of 6 without it."]
  for choice in ["New web", "1h"] { tab.click(choice) }
  expect dry_run_on(tab) == [clean, same]

  helpers.jump_to(tab, tuesday(23, minutes: 58))
  tab.click(take_back_button("mail.tallow.example"))
  expect dry_run_on(tab) == [
    clean,
    same_losses,
    "The report would have 1 of 2 servers and 5 of 6 names, against 2 of 2 and 6 of 6 without it.",
    "Old mail would be off too soon.",
  ]
}

// Each kind of dialog that has a dry run, with what to choose in it.
const changes: List<(Text, List<Text>)> = [
  ("Edit tallow.example", ["Old web"]),
  ("Edit www.lumen.example", ["New web"]),
  ("Edit www.lumen.example", ["No such name", "Later"]),
  ("Edit mail.lumen.example", ["Alias of mail.tallow.example"]),
  ("Edit mail.tallow.example", ["No such name"]),
  ("Forwarding for Old mail", ["mail.tallow.example"]),
  ("Pull the plug on Old mail", []),
  (take_back_button("tallow.example"), []),
]

// The judge is the rehearsal, as it stands before the change is made and after.
test "whatever the change, a dry run tells of just the figures that then differ" {
  set_time_limit(2m)
  var game = usual_plan()
  game.remove_step(:retire(:mail))
  game.run_until(tuesday(23, minutes: 40))

  // Old web is retired, and Old mail is needed again for a few minutes.
  expect game.make(pointing(:mail_tallow, :old_mail).move())
  plan_at(edit game, tuesday(23, minutes: 50), pointing(:mail_tallow, :new_mail))
  tab = open_game(game)
  (opener, choices) = changes[each(0..changes.size)]
  before = rehearsal_on(tab)[..4]
  tab.click(opener)
  for choice in choices { tab.click(choice) }
  told = dry_run_on(tab).join(" ")
  tab.click(css("dialog footer button:last-child"))
  after = rehearsal_on(tab)[..4]

  expect after == before or not told.contains(same)
  for i, noun in ["servers", "names"] {
    expect told.contains(" {noun}") == (after[i] != before[i])
    if after[i] != before[i] {
      expect told.contains("{after[i]} {noun}") and told.contains(before[i])
    }
  }
}

test "a server is named if the change leaves it off too soon, though no figure differs" {
  tab = open_tab("/")
  tab.click("Pull the plug on Old web")
  expect tab.texts(css(".dry-run p")) == ["Old web would be off too soon."]
  tab.click(css("dialog button.danger"))

  // From then on, it's named only beside a figure.
  tab.click("Edit mail.tallow.example")
  tab.click("1h")
  expect tab.texts(css(".dry-run p")) == []
  tab.click("New mail")
  expect tab.texts(css(".dry-run p")) == [
    "The report would have 4 of 6 names, against 3 of 6 without it.",
    "Old web would be off too soon.",
  ]
}

test "on a phone, the buttons stay in view below a dry run that has every kind of line" {
  tab = open_game(usual_plan_at(tuesday(15, minutes: 30)))
  tab.resize(390, 800)
  for target in ["Edit tallow.example", "Old web", "Later"] { tab.click(target) }
  expect dry_run_on(tab).size == 5
  (frame, button) = (tab.bounding_box(css("dialog")), tab.bounding_box("Add to plan"))
  expect button.y + button.height < frame.y + frame.height and frame.y + frame.height <= 800.0
}

test "the dry run for pulling the plug counts everyone who's still to come" {
  tab = open_tab("/")
  tab.click("Pull the plug on Old web")
  lost = trips(:web, 9 * hour, 2 * day).with_commas()
  held = trips(:mail, day + 12 * hour - 1, 2 * day)
  expect tab.texts(css(".dry-run strong"))
    == ["{lost} visitors lost, 0 messages bounced, {held} left waiting."]
  tab.click("Cancel")

  // Senders give up after eight hours, so the last eight hours' mail is still waiting at the end.
  tab.click("Pull the plug on Old mail")
  bounced = trips(:mail, 9 * hour, 2 * day - 8 * hour).with_commas()
  waiting = trips(:mail, 2 * day - 8 * hour, 2 * day)
  expect tab.texts(css(".dry-run strong"))
    == ["0 visitors lost, {bounced} messages bounced, {waiting} left waiting."]
}

test "a dry run doesn't pass mail that would never be delivered" {
  tab = open_tab("/")
  noon = day + 12 * hour
  for _ in 0..2 { tab.click("Next event") }
  tab.click("Forwarding for Old mail")
  held = trips(:mail, noon - 1, 2 * day)
  stranded = "0 visitors lost, 0 messages bounced, {held} left waiting."
  expect tab.texts(css(".dry-run.tone-old strong")) == [stranded]

  tab.click("mail.lumen.example")
  expect tab.texts(css(".dry-run.tone-new strong"))
    == ["No visitor is lost and no message bounces."]
  expect tab.is_visible("Without this change: {stranded}")
}
