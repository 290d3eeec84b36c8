import test_tabs { BrowserTab, css, open_blank_tab }
import ./dns { Record }
import ./game { Game }
import ./helpers { load, plan_at, pointing, tuesday, usual_plan_at, usual_start }
import ./recording

with test_tabs

data Screen { width: Int, height: Int, is_touch: Bool = true }

fn open_on(screen: Screen, game: Game) -> BrowserTab {
  tab = open_blank_tab()
  if screen.is_touch { tab.add_touch_screen() }
  tab.resize(screen.width, screen.height)
  tab.visit("/")
  load(tab, recording.of(game))
  tab
}

fn expect_in_view(tab: BrowserTab, screen: Screen, target: Str) {
  (bar, box) = (tab.bounding_box(css(".top-bar")), tab.bounding_box(target))
  expect box.y >= max(0.0, bar.y + bar.height)
  expect box.y + box.height <= F64(screen.height)
}

fn button_on(tab: BrowserTab, notice: Str) -> Text {
  place = tab.texts(css(".toast")).find_where(text => text.starts_with(notice))
    else panic("there's no such notice")
  css(".toast:nth-child({place + 1}) button:first-of-type")
}

fn entry(text: Str) -> Text { css(".journal li", showing: text) }

// The usual plan, a minute before a deleted name loses its first visitors.
fn before_a_failure() -> Game {
  var game = usual_plan_at(tuesday(16, minutes: 42))
  expect game.make(:set_record(:tallow, Record { target: :nothing, lifetime: 5 }))
  game
}

const failure = "Someone at Harbor couldn't reach tallow.example: no such name."

test "on a phone, See journal shows the failure that the notice tells of" {
  screen = Screen { width: 390, height: 800 }
  tab = open_on(screen, before_a_failure())
  tab.tap("Next event")
  tab.tap(button_on(tab, failure))
  expect_in_view(tab, screen, entry(failure))
}

test "on a small phone, See journal shows the newest of several steps" {
  screen = Screen { width: 360, height: 640 }
  tab = open_on(screen, usual_plan_at(tuesday(11)))
  tab.tap("Next event")
  tab.tap(button_on(tab, "Your plan made 3 steps."))
  expect_in_view(tab, screen, entry("Your plan forwarded Old mail"))
}

// Phones held either way, a tablet, a window that's zoomed far in, and wide ones short and tall.
const screens: List<Screen> = [
  Screen { width: 320, height: 480 },
  Screen { width: 568, height: 320 },
  Screen { width: 820, height: 1180 },
  Screen { width: 320, height: 256, is_touch: false },
  Screen { width: 1280, height: 300, is_touch: false },
  Screen { width: 1400, height: 900, is_touch: false },
]

test "in any window, See journal shows its entry, be it the newest or far down the list" {
  set_time_limit(2m)
  screen = screens[each(0..screens.size)]
  var game = before_a_failure()
  for _ in 0..9 {
    plan_at(edit game, game.now() + 2, pointing(:tallow, :new_web))
  }

  plan_at(edit game, game.now() + 2, :forward(:web, :lumen))
  tab = open_on(screen, game)

  // Buttons are pressed by key, since a notice may lie over them.
  for _ in 0..2 { tab.press("n") }
  for (notice, told) in [(failure, failure), ("Your plan made 10 steps.", "forwarded Old web")] {
    tab.press_in(button_on(tab, notice), "enter")
    expect_in_view(tab, screen, entry(told))

    // On a wide screen, the list scrolls too.
    (list, box) = (tab.bounding_box(css(".journal ol")), tab.bounding_box(entry(told)))
    expect box.y >= list.y and box.y + box.height <= list.y + list.height
  }
}

test "in any window, Show brings a card's headline out from behind the clock's bar" {
  set_time_limit(2m)
  screen = screens[each(0..screens.size)]
  tab = open_on(screen, usual_start(tuesday(15)).play())
  headline = css(".card-web .headline")
  tab.scroll_by(css(".clock"), 0.0, tab.bounding_box(headline).y)
  tab.press("n")
  tab.press_in(button_on(tab, "Old web is ready to retire."), "enter")
  expect_in_view(tab, screen, headline)
}
