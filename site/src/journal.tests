import test_tabs { BrowserTab, css, open_tab }
import ./cast { Server }
import ./game { Game }
import ./helpers {
  clock_on, edit_record, forward, jump_to, open_game, open_saved, plan_at, plan_change, pointing,
  rehearsal_on, run_to_report, run_until_shown, start_scenario, take_back, totals_on, tuesday,
  usual_plan_at, usual_start, winning_figures,
}
import ./recording { Recording }
import ./scenario { Scenario }
import ./world { Move }

with test_tabs

const moving_day =
  "It's moving day. The new servers are on, and the staff have left the old mailboxes."

test "the journal lists moves and events, newest first, and an event is announced" {
  tab = open_tab("/")
  edit_record(tab, "tallow.example", ["5m"])
  tab.click("Next event")
  expect tab.has_text(css(".toast"), moving_day)
  tab.click("+1 hour")
  forward(tab, "Old mail", "mail.lumen.example")
  expect tab.texts(css(".journal :is(time, li > span)")) == [
    "Tue 13:00",
    "You forwarded Old mail to mail.lumen.example.",
    "Tue 12:00",
    moving_day,
    "Mon 09:00",
    "You set tallow.example to “Old web”, with a lifetime of 5m.",
  ]
}

test "undoing a mistake goes back to just before it, and keeps what was done earlier" {
  tab = open_tab("/")
  tab.click("+1 hour")
  edit_record(tab, "tallow.example", ["5m"])
  before = tab.texts(css(".belief, .record, dd, .clock, .journal li"))
  forward(tab, "Old web", "lumen.example")
  tab.click("Next event")
  expect tab.has_text(css(".journal"), "no server answered.")

  undo = "Undo: You forwarded Old web to lumen.example."
  tab.click(undo)
  tab.click("Cancel")
  expect tab.is_visible("Forwards to lumen")
  tab.click(undo)
  tab.click("Go back")
  expect tab.texts(css(".belief, .record, dd, .clock, .journal li")) == before
  expect not tab.is_visible("Forwards to lumen")
}

test "a game that's over can be rewound to moving day" {
  tab = open_tab("/")
  for _ in 0..3 { tab.click("Next event") }
  tab.click("Look back")
  tab.click("Rewind: {moving_day}")
  tab.click("Go back")
  expect tab.texts(css(".journal time, .clock strong")) == ["Tue 12:00", "Tue 12:00"]
  expect not tab.is_disabled("Run")
}

test "neither the journal nor a notice calls a server ready while it holds mail" {
  tab = open_tab("/")
  edit_record(tab, "mail.tallow.example", ["5m"])
  tab.click("Next event")
  edit_record(tab, "mail.tallow.example", ["New mail"])
  tab.click("Next event")
  holding = "Nothing leads to Old mail now, but it still holds mail."
  expect tab.texts(css(".journal li > span"))[0] == holding
  expect tab.texts(css(".toast")).count(text => text.contains(holding)) == 1
  expect not tab.screen().lower_ascii().contains("ready to retire")

  forward(tab, "Old mail", "mail.lumen.example")
  tab.click("Next event")
  ready = "Old mail is ready to retire."
  expect tab.texts(css(".journal li > span"))[0] == ready
  expect tab.texts(css(".toast")).count(text => text.contains(ready)) == 1
}

test "a notice that a server is ready goes as soon as it isn't" {
  tab = open_tab("/")
  edit_record(tab, "tallow.example", ["New web"])
  run_until_shown(tab, "Retire Old web")
  expect tab.has_text(css(".toasts"), "Old web is ready to retire.")

  tab.click("Undo: You set tallow.example to “New web”, with a lifetime of 1d.")
  tab.click("Go back")
  expect tab.texts(css(".card-web li"))[1] == "6 unexpired"
  expect not tab.screen().contains("is ready to retire")
}

test "the journal stops calling a server ready once a record names it again" {
  tab = open_tab("/")
  edit_record(tab, "tallow.example", ["New web"])
  run_until_shown(tab, "Retire Old web")
  expect tab.texts(css(".journal li > span"))[0] == "Old web is ready to retire."

  edit_record(tab, "tallow.example", ["Old web"])
  tab.click("+1 hour")
  expect tab.texts(css(".journal li > span"))[2] == "Old web was ready then, but is needed again."
}

test "a second mistake stops the clock, though the first is still losing visitors" {
  tab = open_tab("/")
  edit_record(tab, "tallow.example", ["New web"])
  tab.click("Next event")
  expect tab.texts(css(".journal li > span"))[0].ends_with("no server answered.")

  forward(tab, "Old mail", "mail.tallow.example")

  // The clock may stop for the visitors once more, before the first message comes.
  for _ in 0..2 {
    if not tab.has_text(css(".journal"), "went in a circle.") { tab.click("Next event") }
  }

  expect tab.has_text(css(".journal"), "mail.tallow.example: went in a circle.")
  expect tab.texts(css(".mail dd"))[2] == "1"
}

test "an event's notice leads to the journal, or goes after five seconds" {
  tab = open_tab("/")
  tab.click("Next event")
  test_tabs.wait(4s)
  expect tab.count(css(".toast")) == 1
  if each(true, false) {
    tab.click("See journal")
    expect tab.is_focused(css(".journal"))
  } else {
    test_tabs.wait(1500ms)
  }

  expect tab.count(css(".toast")) == 0
}

test "the clock stops an hour before the end for someone who has forgotten Old mail" {
  tab = open_saved(usual_start(tuesday(19)))
  tab.click("Retire Old web")
  tab.click("Next event")
  expect clock_on(tab) == "Tue 23:00"
  expect tab.texts(css(".journal li > span"))[0]
    == "The lease ends in an hour, and an old server is still on."
}

fn mend_the_handover(tab: BrowserTab) {
  tab.click("Switch on Old web")
  edit_record(tab, "www.tallow.example", ["Alias of tallow.example"])
  edit_record(tab, "mail.tallow.example", ["New mail"])
  forward(tab, "Old mail", "mail.lumen.example")
}

test "a loss that came before the first move can be rewound" {
  set_time_limit(2m)
  tab = open_tab("/")
  start_scenario(tab, "The handover")
  inherited = tab.texts(css(".journal li > span"))
  tab.click("Next event")
  mend_the_handover(tab)
  for server in ["Old web", "Old mail"] { tab.click("Retire {server} when ready") }
  run_to_report(tab)
  expect tab.texts(css(".goals small"))[2] == "6,826 served, 3 lost"

  tab.click("Look back")
  tab.click("Rewind: Someone at Kestrel couldn't reach tallow.example: no server answered.")
  expect tab.is_visible("Go back to Mon 09:00?")
  tab.click("Go back")
  expect clock_on(tab) == "Mon 09:00" and totals_on(tab, ".visitors")[2] == 0
  expect tab.texts(css(".journal li > span")) == inherited and inherited.size == 5
  expect tab.texts(css(".steps li span")) == ["Retire Old web.", "Retire Old mail."]
  mend_the_handover(tab)
  expect rehearsal_on(tab)[2] == "6,829 served, 0 lost"
}

test "rewinding a failure keeps the moves and the steps of the minute before it" {
  tab = open_game(usual_plan_at(tuesday(16, minutes: 42)))
  edit_record(tab, "tallow.example", ["No such name"])
  tab.click("Next event")
  expect clock_on(tab) == "Tue 16:43" and totals_on(tab, ".visitors")[2] == 2

  tab.click("Rewind: Someone at Harbor couldn't reach tallow.example: no such name.")
  tab.click("Go back")
  expect clock_on(tab) == "Tue 16:42" and totals_on(tab, ".visitors")[2] == 0
  expect tab.texts(css(".headline")) == ["Retired", "Retired"]
  expect tab.texts(css(".record span"))[0] == "No such name"
  take_back(tab, "tallow.example")
  expect rehearsal_on(tab)[..4] == winning_figures
}

fn losses(game: Game) -> Int { game.world.visitors.lost + game.world.ledger.bounced }

fn moves_made(game: Game) -> Int { game.journal.count(entry => entry.event.move() is not none) }

// Plays for some minutes after each move, and gives the game as it was just before each loss.
fn play_noting_losses(edit game: Game, deeds: [(Move, Int)]) -> List<Game> {
  var befores = List<Game>()
  for (move, minutes) in deeds {
    for turn in 0..=minutes {
      before = copy game
      if turn == 0 { _ = game.make(move) } else { _ = game.play_minute() }
      if losses(game) > losses(before) { befores.push(before) }
    }
  }

  befores
}

fn expect_ways_back(game: Game, befores: [Game]) {
  var returns = List<Game>()
  for position, entry in game.journal {
    if rewind_label(entry.event) is none { continue }
    returns.push(recording.up_to(game, position).play())
  }

  // Some button leads to before the loss, and gives up no move or step that came before it.
  for before in befores {
    expect returns.any(it => losses(it) <= losses(before) and moves_made(it) == moves_made(before))
  }
}

test "whatever is lost, a button in the journal leads back to before it" (
  chosen: Scenario,
  deeds: [(Move, u8); 3],
  steps: [(u8, Name, Server); 2],
) {
  set_time_limit(2m)
  var game = Game(chosen)
  for (minutes, name, server) in steps {
    plan_at(edit game, game.now() + 1 + minutes, pointing(name, server))
  }

  befores = play_noting_losses(edit game, deeds.map(((move, minutes)) => (move, Int(minutes))))
  expect_ways_back(game, befores)
}

test "so does one for held mail, for mail whose sender gives up, and in the lease's last minute" {
  set_time_limit(2m)

  // Old mail has been holding mail since moving day.
  held = usual_start(tuesday(15)).play()
  (start, move, minutes): (Game, Move, Int) = each(
    (held, :pull_plug(:mail), 0),
    (held, :forward(:mail, :mail_tallow), 10),
    (Game(:by_the_book), :pull_plug(:mail), 9 * 60),
    (Recording { scenario: :parked_name, now: tuesday(19) - 1 }.play(), :pull_plug(:web), 1),
  )
  var game = start
  befores = play_noting_losses(edit game, [(move, minutes)])
  expect not befores.is_empty()
  expect_ways_back(game, befores)
}

test "a failure gets a new entry once its kind has been quiet for two hours" {
  tab = open_tab("/")
  start_scenario(tab, "The parked name")
  plan_change(tab, "Edit www.tallow.example", ["No such name", "1d"], "Mon 12:00")
  plan_change(tab, "Edit www.tallow.example", ["Alias of tallow.example", "12h"], "Mon 13:00")
  for stop in ["Mon 12:00", "Mon 12:31", "Mon 13:00", "Mon 13:04", "Tue 03:54"] {
    tab.click("Next event")
    expect clock_on(tab) == stop
  }

  entries = tab.texts(css(".journal li > span"))
  expect entries[0] == "Someone at Northline couldn't reach www.lumen.example: no such name."
  expect entries.size == 5 and totals_on(tab, ".visitors")[2] == 143

  // The loss before this one was at Tue 01:54.
  for (minute, lost) in [(53, 141), (54, 142)] {
    jump_to(tab, tuesday(1, minutes: minute))
    expect totals_on(tab, ".visitors")[2] == lost
  }
}

test "the journal stops saying that nothing leads to Old mail once a record names it again" {
  tab = open_tab("/")
  for name in ["tallow.example", "mail.tallow.example"] { edit_record(tab, name, ["5m"]) }
  tab.click("Next event")
  edit_record(tab, "tallow.example", ["New web"])
  edit_record(tab, "mail.tallow.example", ["New mail"])
  for _ in 0..2 { tab.click("Next event") }
  expect clock_on(tab) == "Tue 16:42"

  edit_record(tab, "mail.tallow.example", ["Old mail"])
  expect tab.texts(css(".journal li > span"))[1]
    == "Nothing led to Old mail then, but something does now."
  expect tab.texts(css(".card-mail :is(.headline, li)"))
    == ["Still needed", "1 record", "0 unexpired", "0 overstaying", "37 mail held"]
}
