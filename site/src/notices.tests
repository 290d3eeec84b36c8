import json
import test_tabs { BrowserTab, css, open_blank_tab }
import ./dns { Record }
import ./game { Game }
import ./helpers { tuesday, usual_plan_at }
import ./recording

with test_tabs

data Screen { width: Int, height: Int, is_touch: Bool = true }

fn open_on(screen: Screen, game: Game) -> BrowserTab {
  tab = open_blank_tab()
  if screen.is_touch { tab.add_touch_screen() }
  tab.resize(screen.width, screen.height)
  tab.visit("/")
  tab.store(:local, "game", json.encode(recording.of(game)))
  tab.reload()
  tab
}

fn expect_in_view(tab: BrowserTab, screen: Screen, target: Str) {
  (bar, box) = (tab.bounding_box(css(".top-bar")), tab.bounding_box(target))
  expect box.y >= max(0.0, bar.y + bar.height)
  expect box.y + box.height <= F64(screen.height)
}

fn button_on(tab: BrowserTab, notice: Str) -> Text {
  place = tab.texts(css(".toast")).find_where(text => text.starts_with(notice))
    else panic("there's no such notice")
  css(".toast:nth-child({place + 1}) button:first-of-type")
}

fn entry(text: Str) -> Text { css(".journal li", showing: text) }

// The usual plan, a minute before a deleted name loses its first visitors.
fn before_a_failure() -> Game {
  var game = usual_plan_at(tuesday(16, minutes: 42))
  expect game.make(:set_record(:tallow, Record { target: :nothing, lifetime: 5 }))
  game
}

const failure = "Someone at Harbor couldn't reach tallow.example: no such name."

test "on a phone, See journal shows the failure that the notice tells of" {
  screen = Screen { width: 390, height: 800 }
  tab = open_on(screen, before_a_failure())
  tab.tap("Next event")
  tab.tap(button_on(tab, failure))
  expect_in_view(tab, screen, entry(failure))
}

test "on a small phone, See journal shows the newest of several steps" {
  screen = Screen { width: 360, height: 640 }
  tab = open_on(screen, usual_plan_at(tuesday(11)))
  tab.tap("Next event")
  tab.tap(button_on(tab, "Your plan made 3 steps."))
  expect_in_view(tab, screen, entry("Your plan forwarded Old mail"))
}
