import json
import test_tabs { BrowserTab, css, open_tab }
import ./recording { Recording, TimedMove }
import ./cast { Name, Server, Service }
import ./clock { day, hour }
import ./dns { Dns, Record }
import ./game { Game }
import ./plan { Change, Timed }
import ./traffic

// The old names lead to the old servers for a day at a time, and www is an alias for an hour.
pub fn sample_dns() -> Dns {
  Dns(
    [
      Record { target: :server(:old_web), lifetime: day },
      Record { target: :alias(:tallow), lifetime: hour },
      Record { target: :server(:old_mail), lifetime: day },
      Record { target: :server(:new_web), lifetime: hour },
      Record { target: :alias(:lumen), lifetime: hour },
      Record { target: :server(:new_mail), lifetime: hour },
    ],
    0,
  )
}

pub fn pass(edit dns: Dns, minutes: Int) {
  for _ in 0..minutes { dns.tick() }
}

pub fn edit_record(tab: BrowserTab, name: Str, choices: [Str]) {
  tab.click("Edit {name}")
  for choice in choices { tab.click(choice) }
  tab.click("Save")
}

pub fn forward(tab: BrowserTab, server: Str, name: Str) {
  tab.click("Forwarding for {server}")
  tab.click(name)
  tab.click("Save")
}

pub fn pull_plug(tab: BrowserTab, server: Str) {
  tab.click("Pull the plug on {server}")
  tab.click(css("dialog button.danger"))
}

// The journal's button for the record's latest edit that stands.
pub fn take_back_button(name: Str) -> Text {
  css(".journal [aria-label^='Take back'][aria-label*=' set {name} ']")
}

pub fn take_back(tab: BrowserTab, name: Str) {
  tab.click(take_back_button(name))
  tab.click(css("dialog button.primary"))
}

pub fn start_scenario(tab: BrowserTab, title: Str) {
  tab.click("Scenarios")
  tab.click("Start {title}")
}

pub fn clock_on(tab: BrowserTab) -> Text {
  [time] = tab.texts(css(".clock strong")) else panic("the page should have one clock")
  time
}

// The numbers in a panel of totals, such as ".visitors" or ".mail".
pub fn totals_on(tab: BrowserTab, panel: Str) -> List<Int> {
  tab.texts(css("{panel} dd")).map(text => text.replace(",", "").to_int() else -1)
}

// Presses Next event until the page shows this button or these words.
pub fn run_until_shown(tab: BrowserTab, target: Str) {
  while not tab.is_visible(target) { tab.click("Next event") }
}

pub fn repeat_until_report(tab: BrowserTab, turn: fn()) {
  while not tab.is_visible("Look back") { turn() }
}

pub fn run_to_report(tab: BrowserTab) { repeat_until_report(tab, () => tab.click("Next event")) }

// Opens the page on a saved game, which is the way to reach an exact minute.
pub fn open_saved(saved: Recording) -> BrowserTab {
  tab = open_tab("/")
  load(tab, saved)
  tab
}

pub fn load(tab: BrowserTab, saved: Recording) {
  tab.store(:local, "game", json.encode(saved))
  tab.reload()
}

// Takes the tab's game on to an exact minute, past any entries that would stop the clock.
// It skips the plan's steps: none is made on the way, and those timed up to that minute are lost.
// To have them made, run a Game to that minute and use `open_game`.
pub fn jump_to(tab: BrowserTab, minute: Int) {
  text = tab.stored(:local, "game") else panic("no game has been saved")
  load(tab, Recording { ..json.decode<Recording>(text), now: minute })
}

pub fn tuesday(hours: Int, minutes: Int = 0) -> Int { day + hours * hour + minutes }

// By the book's trips after `from` and up to `to`, counted straight from the traffic.
pub fn trips(service: Service, from: Int, to: Int, is_old: Bool = true) -> Int {
  var count = 0
  for minute in from + 1..=to {
    count += traffic.trips_at(:by_the_book, minute)
      .count(it => it.name.service == service and it.name.is_old == is_old)
  }

  count
}

// By the book, with both old lifetimes cut to 5m, and both names repointed on moving day.
pub fn usual_start(
  now: Int,
  later_moves: [TimedMove] = [],
  shortened_at: Int = 9 * hour,
) -> Recording {
  var moves: List<TimedMove> = [
    made_at(shortened_at, pointing(:tallow, :old_web)),
    made_at(shortened_at, pointing(:mail_tallow, :old_mail)),
    made_at(tuesday(12), pointing(:tallow, :new_web)),
    made_at(tuesday(12), pointing(:mail_tallow, :new_mail)),
  ]
  moves.extend(later_moves)
  Recording { scenario: :by_the_book, moves, now }
}

pub fn made_at(at: Int, change: Change) -> TimedMove { TimedMove { at, move: change.move() } }

pub const forward_at_noon = made_at(tuesday(12), :forward(:mail, :mail_lumen))

pub fn pointing(name: Name, server: Server) -> Change {
  :set_record(name, Record { target: :server(server), lifetime: 5 })
}

pub fn plan_at(edit game: Game, at: Int, change: Change) {
  expect game.plan_step(:timed(Timed { id: game.new_step_id(), at, change }))
}

// By the book at Mon 09:00, with the seven steps that win it.
pub fn usual_plan(shortened_at: Int = 12 * hour) -> Game {
  var game = Game(:by_the_book)
  plan_at(edit game, shortened_at, pointing(:tallow, :old_web))
  plan_at(edit game, shortened_at, pointing(:mail_tallow, :old_mail))
  plan_at(edit game, tuesday(12), pointing(:tallow, :new_web))
  plan_at(edit game, tuesday(12), pointing(:mail_tallow, :new_mail))
  plan_at(edit game, tuesday(12), :forward(:mail, :mail_lumen))
  expect game.plan_step(:retire(:web)) and game.plan_step(:retire(:mail))
  game
}

pub fn usual_plan_at(minute: Int) -> Game {
  var game = usual_plan()
  game.run_until(minute)
  game
}

pub fn open_game(game: Game) -> BrowserTab { open_saved(recording.of(game)) }

// The figures of the four goals when By the book is won.
pub const winning_figures: List<Text> = [
  "2 of 2",
  "6 of 6",
  "4,786 served, 0 lost",
  "1,637 of 1,637",
]

pub const no_loss = "From here on, no visitor is lost and no message bounces."

// The figures of the four goals, and then the lines for the old servers and the next loss.
pub fn rehearsal_on(tab: BrowserTab) -> List<Text> {
  tab.texts(css(".rehearsal :is(.goals small, .farewells li, .next-loss)"))
}

// Sets the open dialog's time to one such as "Tue 12:00".
pub fn set_time(tab: BrowserTab, moment: Str) {
  tab.type("Day", moment[..3])
  tab.type("Time", moment[4..])
}

pub fn plan_change(tab: BrowserTab, opener: Str, choices: [Str], moment: Str) {
  tab.click(opener)
  for choice in choices { tab.click(choice) }
  tab.click("Later")
  set_time(tab, moment)
  tab.click("Add to plan")
}

pub fn enter_usual_plan(tab: BrowserTab) {
  plan_change(tab, "Edit tallow.example", ["5m"], "Mon 12:00")
  plan_change(tab, "Edit mail.tallow.example", ["5m"], "Mon 12:00")
  plan_change(tab, "Edit tallow.example", ["New web", "5m"], "Tue 12:00")
  plan_change(tab, "Edit mail.tallow.example", ["New mail", "5m"], "Tue 12:00")
  plan_change(tab, "Forwarding for Old mail", ["mail.lumen.example"], "Tue 12:00")
  tab.click("Retire Old mail when ready")
  tab.click("Retire Old web when ready")
}

// Gives a new time to the step whose line has these words.
pub fn move_step(tab: BrowserTab, words: Str, moment: Str) {
  tab.click(css(".steps [aria-label^=Change][aria-label*='{words}']"))
  set_time(tab, moment)
  tab.click("Save")
}
