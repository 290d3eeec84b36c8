import test_tabs { BrowserTab, css, open_tab, wait }
import ./clock { day }
import ./dns { Record }
import ./helpers {
  clock_on, no_loss, open_game, plan_at, pointing, rehearsal_on, repeat_until_report, run_to_report,
  run_until_shown, set_time, start_scenario, totals_on, tuesday, usual_plan, winning_figures,
}
import ./recording { Recording }

with test_tabs

const forwarding = "Tue 12:00, Forward Old mail to mail.lumen.example."

fn times(tab: BrowserTab) -> List<Text> { tab.texts(css(".plan time")) }

fn expect_clean_report(tab: BrowserTab) {
  run_to_report(tab)
  expect tab.is_visible("Nobody noticed a thing")
    and tab.texts(css(".goals small")) == winning_figures
  expect times(tab) == [] and tab.count(css(".rehearsal")) == 0
}

test "an empty plan says how to begin, and its rehearsal misses three goals" {
  tab = open_tab("/")
  expect tab.has_text(css(".steps"), "choose Later")
  expect rehearsal_on(tab) == [
    "0 of 2",
    "3 of 6",
    winning_figures[2],
    "1,376 of 1,637",
    "Old web: Not ready in time",
    "Old mail: Not ready in time",
    no_loss,
  ]
  expect tab.texts(css(".rehearsal .sr-only")) == ["Missed:", "Missed:", "Met:", "Missed:"]
}

test "the usual plan is listed, rehearsed and carried out" {
  tab = open_game(usual_plan())
  expect tab.texts(css(".steps :is(time, li span)")) == [
    "Mon 12:00",
    "Set tallow.example to “Old web”, with a lifetime of 5m.",
    "Mon 12:00",
    "Set mail.tallow.example to “Old mail”, with a lifetime of 5m.",
    "Tue 12:00",
    "Set tallow.example to “New web”, with a lifetime of 5m.",
    "Tue 12:00",
    "Set mail.tallow.example to “New mail”, with a lifetime of 5m.",
    "Tue 12:00",
    "Forward Old mail to mail.lumen.example.",
    "When ready",
    "Retire Old web.",
    "When ready",
    "Retire Old mail.",
  ]

  lines: List<Text> = ["Old web: Retired at Tue 15:02", "Old mail: Retired at Tue 16:42", no_loss]
  expect rehearsal_on(tab) == winning_figures + lines
    and tab.count(css(".rehearsal .tone-new")) == 4
  for (stop, retired) in [("Mon 12:00", 0), ("Tue 12:00", 0), ("Tue 15:02", 1), ("Tue 16:42", 2)] {
    tab.click("Next event")
    expect clock_on(tab) == stop
    expect rehearsal_on(tab) == winning_figures + lines[retired..]
  }

  expect tab.texts(css(".journal li > span")).count(text => text.starts_with("Your plan")) == 7
  expect_clean_report(tab)
}

test "Run stops once for a minute's steps, which share a notice" {
  tab = open_game(usual_plan())
  tab.set_frame_rate(4)
  tab.click("Fast")
  tab.click("Run")
  wait(3s)
  expect clock_on(tab) == "Mon 12:00" and tab.is_visible("Run")
  expect tab.count(css(".toast")) == 1 and tab.has_text(css(".toast"), "Your plan made 2 steps.")
}

test "no notice warns of a server that the plan retired in the same minute" {
  var game = usual_plan()
  game.remove_step(:retire(:web))
  game.run_until(tuesday(23) - 1)
  tab = open_game(game)
  tab.click("Retire Old web when ready")
  tab.click("Next event")
  expect tab.count(css(".toast")) == 1 and tab.has_text(css(".toast"), "Your plan retired Old web.")
}

test "a card adds its retirement once, and the rehearsal follows each step and move" {
  tab = open_game(usual_plan())
  expect not tab.is_visible("Retire Old web when ready")
  tab.click("Remove: When ready, Retire Old web.")
  expect rehearsal_on(tab)[4] == "Old web: Ready from Tue 15:02, but left on"
  tab.click("Retire Old web when ready")
  expect rehearsal_on(tab)[4] == "Old web: Retired at Tue 15:02" and times(tab).size == 7

  tab.click("Remove: {forwarding}")
  expect rehearsal_on(tab)[3..6]
    == ["1,600 of 1,637", "Old web: Retired at Tue 15:02", "Old mail: Not ready in time"]
  helpers.pull_plug(tab, "Old web")
  expect rehearsal_on(tab)[4..] == [
    "Old mail: Not ready in time",
    "A visitor is lost at Mon 09:01 on the way to www.tallow.example, since no server answered.",
  ]
  expect tab.texts(css(".steps small"))
    == ["Waiting, since it's switched off.", "Waiting, since it's still needed."]
}

test "a ready server stays on while a step will point a record at it" {
  var game = usual_plan()
  plan_at(edit game, tuesday(17), pointing(:tallow, :old_web))
  plan_at(edit game, tuesday(17, minutes: 10), pointing(:tallow, :new_web))
  tab = open_game(game)
  expect rehearsal_on(tab)[4] == "Old web: Retired at Tue 17:15"
  for _ in 0..3 { tab.click("Next event") }
  expect tab.texts(css(".clock strong, .card-web .headline")) == ["Tue 15:02", "Ready to retire"]
  expect tab.is_visible("Waiting, since the step at Tue 17:00 will point a record at it.")

  run_until_shown(tab, "Your plan retired Old web.")
  expect clock_on(tab) == "Tue 17:15"
  expect_clean_report(tab)
}

test "of two steps for one record in one minute, the one that was added last wins" {
  var game = usual_plan()
  plan_at(edit game, tuesday(12), pointing(:tallow, :old_web))
  shown = rehearsal_on(open_game(game))
  expect shown[..2] == ["1 of 2", "4 of 6"] and shown[4] == "Old web: Not ready in time"
}

test "going back returns steps to the plan, and a reload or another tab shows the same" {
  tab = open_game(usual_plan())
  for _ in 0..4 { tab.click("Next event") }
  tab.click("Rewind: {words.event(:moving_day)}")
  tab.click("Go back")
  expect clock_on(tab) == "Tue 12:00"
  expect times(tab) == ["When ready", "When ready"] and tab.is_visible("Forwards to mail.lumen")
  expect tab.texts(css(".farewells li")).size == 2

  tab.click("Undo: Your plan forwarded Old mail to mail.lumen.example.")
  expect tab.is_visible("Go back to Tue 11:59?")
  tab.click("Go back")
  expect clock_on(tab) == "Tue 11:59" and times(tab).size == 5
  expect tab.texts(css(".record :is(span, small)"))[..2] == ["Old web", "lifetime 5m"]

  shown = tab.texts(css(".plan"))
  tab.reload()
  expect tab.texts(css(".plan")) == shown and open_tab("/").texts(css(".plan")) == shown
  expect_clean_report(tab)
}

test "tabs share the plan as it's changed, and starting a scenario empties it" {
  (first, second) = (open_game(usual_plan()), open_tab("/"))
  first.click("Remove: {forwarding}")
  second.click("Remove: When ready, Retire Old web.")
  expect times(first).size == 5 and first.texts(css(".plan")) == second.texts(css(".plan"))
  start_scenario(first, "The handover")
  expect times(first) == [] and first.texts(css(".plan")) == second.texts(css(".plan"))
}

test "the chart marks each timed step that's still to come" {
  tab = open_game(usual_plan())
  expect tab.count(css(".timeline .mark")) == 5

  // Tue 12:00 is 27 hours into a game of 39.
  mark = css(".mark[aria-label='Planned for Tue 12:00: Forward Old mail to mail.lumen.example.']")
  (box, plot) = (tab.bounding_box(mark), tab.bounding_box(css(".plot")))
  expect (box.x + box.width / 2.0 - plot.x - plot.width * 27.0 / 39.0).abs() < 3.0
  tab.click("Next event")
  expect tab.count(css(".timeline .mark")) == 3
}

test "a losing game ends as it was rehearsed, however the clock is run and across reloads" {
  set_time_limit(2m)
  var game = usual_plan()
  plan_at(edit game, tuesday(20), :set_record(:lumen, Record { target: :nothing, lifetime: 5 }))
  game.remove_step(:retire(:web))
  tab = open_game(game)
  tab.set_frame_rate(4)
  tab.click("Fast")
  first = rehearsal_on(tab)
  expect first[6].starts_with("A visitor is lost at Tue 20:")
    and first[6].ends_with("no such name.")

  var lines = Set<Text>(), turn = 0
  repeat_until_report(tab, () => {
    shown = rehearsal_on(tab)
    tab.reload()
    expect rehearsal_on(tab) == shown and shown[..4] == first[..4]
    _ = lines.add(shown[4])
    match turn % 3 {
      0 => tab.click("Next event")
      1 => tab.click("+1 hour")
      else => {
        tab.click("Run")
        wait(1s)
        if tab.is_visible("Pause") { tab.click("Pause") }
      }
    }

    turn += 1
  })

  expect tab.texts(css(".goals small")) == first[..4]
  expect lines.size == 2 and lines.has("Old web: Ready from now on, but left on")
}

test "a retirement says when it's about to be made, and when it's too late" {
  (minute, note) = each(
    (2 * day - 2, "It's ready, and will go in the next minute."),
    (2 * day - 1, "Too late, since no step is made in the minute that the lease ends."),
    (2 * day, "The lease ended before this could be made."),
  )
  saved = helpers.usual_start(minute)
  tab = helpers.open_saved(Recording { ..saved, plan: [:retire(:web)] })
  expect tab.texts(css(".steps small")) == [note]
}

test "a step can stop the forwarding, and its dry run tells of the mail that's then left" {
  tab = open_game(usual_plan())
  for target in ["Forwarding for Old mail", "Later"] { tab.click(target) }
  set_time(tab, "Tue 14:00")
  expect tab.is_checked("Don't forward")
  expect tab.texts(css(".dry-run.tone-old :is(strong, p)")) == [
    "0 visitors lost, 0 messages bounced, 15 left waiting.",
    "The report would have 1 of 2 servers, against 2 of 2 without it.",
  ]
  tab.click("Add to plan")
  expect tab.texts(css(".steps li span"))[5] == "Stop forwarding Old mail."

  for _ in 0..3 { tab.click("Next event") }
  made = "Your plan stopped forwarding Old mail."
  expect clock_on(tab) == "Tue 14:00" and tab.texts(css(".journal li > span"))[0] == made
  expect tab.has_text(css(".toasts"), made)
  run_to_report(tab)
  expect tab.texts(css(".goals small"))
    == ["1 of 2", "6 of 6", winning_figures[2], "1,622 of 1,637"]
}

test "forwarding Old web brings more visitors to the new site, and the report is clean either way" {
  (is_forwarded, visitors) = each((false, [1_599, 3_187, 0]), (true, [1_657, 3_129, 0]))
  var game = usual_plan()
  if is_forwarded { plan_at(edit game, tuesday(12), :forward(:web, :lumen)) }
  tab = open_game(game)
  expect_clean_report(tab)
  expect totals_on(tab, ".visitors") == visitors
}
