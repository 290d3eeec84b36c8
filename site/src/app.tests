import random
import test_tabs { BrowserTab, css, open_tab, wait }
import ./helpers { clock_on, open_saved, start_scenario, tuesday, usual_start }

with test_tabs

test "the clock waits to be started, runs at its speed, and pauses" {
  tab = open_tab("/")
  wait(2s)
  expect tab.texts(css(".clock > *")) == ["Mon 09:00", "Moving day in 1d 3h"]
  tab.click("Slow")
  tab.click("Run")
  wait(3050ms)
  expect tab.count(css(".spark")) > 0
  tab.click("Pause")
  wait(2s)
  expect clock_on(tab) == "Mon 09:30"
  expect tab.count(css(".spark")) == 0
}

test "the clock stops itself on moving day, in the last hour, and for good at the end" {
  tab = open_tab("/")
  tab.set_frame_rate(4)
  tab.click("+1 hour")
  expect clock_on(tab) == "Mon 10:00"
  tab.click("Fast")
  tab.click("Run")
  wait(15s)
  expect tab.texts(css(".clock > *")) == ["Tue 12:00", "Lease ends in 12h"]
  tab.click("Next event")
  expect clock_on(tab) == "Tue 23:00"
  expect tab.is_visible("The lease ends in an hour, and an old server is still on.")
  tab.click("Next event")
  tab.click("Look back")
  expect tab.texts(css(".clock > *")) == ["Wed 00:00", "The lease has ended"]
  expect tab.is_disabled("Run")
}

test "the console fits a phone, a tablet and a laptop" {
  tab = open_tab("/")
  for width in [360, 800, 1280] {
    tab.resize(width, 800)
    expect not tab.overflows_horizontally(css("html"))
  }
}

test "clicking at random never breaks the page" {
  set_time_limit(2m)
  tab = open_tab("/")
  tab.set_frame_rate(4)
  tab.run_random_steps(120)
}

type Deed =
  | next_event
  | skip_an_hour
  | repoint(Service)
  | forward_mail
  | retire
  | take_back
  | undo
  | restart

const every_deed: List<Deed> = [
  :next_event,
  :skip_an_hour,
  :repoint(:web),
  :repoint(:mail),
  :forward_mail,
  :retire,
  :take_back,
  :undo,
  :restart,
]

fn perform(tab: BrowserTab, deed: Deed) {
  match deed {
    :next_event => tab.click("Next event")
    :skip_an_hour => tab.click("+1 hour")
    :repoint(service) => {
      tab.click(if service == :web { "Edit tallow.example" } else { "Edit mail.tallow.example" })
      (old_one, new_one) = (cast.old_server(service).label, cast.new_server(service).label)
      tab.click(if tab.is_checked(old_one) { new_one } else { old_one })
      tab.click("Save")
    }
    :forward_mail => if tab.has_text(css(".card-mail"), "Forwarding is off") {
      helpers.forward(tab, "Old mail", "mail.lumen.example")
    }
    :retire => for button in ["Retire Old web", "Retire Old mail"] {
      if tab.is_visible(button) { tab.click(button) }
    }
    :take_back => for name in ["tallow.example", "mail.tallow.example"] {
      if tab.count(helpers.take_back_button(name)) > 0 { helpers.take_back(tab, name) }
    }
    :undo => {
      newest = css(".journal li:nth-child(1 of :has([aria-label^=Undo])) [aria-label^=Undo]")
      if tab.count(newest) == 0 { return }
      tab.click(newest)
      tab.click("Go back")
    }
    :restart => {
      tab.click("Scenarios")
      tab.click("Restart By the book")
    }
  }
}

// The table of beliefs is the judge here, since it doesn't go through `is_ready`.
fn expect_honest_about(tab: BrowserTab, service: Service) {
  (server, screen) = (cast.old_server(service).label, tab.screen())
  is_led_to = tab.texts(css(".record span, .belief span")).any(text => text.starts_with(server))
  holds_mail = service == :mail and tab.texts(css(".card-mail li"))[3] != "0 mail held"
  can_go = not is_led_to and not holds_mail

  headline = tab.texts(css(".card-{service.name} .headline"))[0]
  expect (headline is "Ready to retire" | "Retired") == can_go
  expect can_go or not (screen.contains("{server} is ready") or tab.is_visible("Retire {server}"))
  expect not (is_led_to and screen.contains("Nothing leads to {server}"))
}

test "whatever is done, no part of the page says that a needed server can go" {
  set_time_limit(2m)

  // Each kind of deed goes first once, and then they all follow in a shuffled order.
  first = each(0..every_deed.size)
  var rng = random.new(first), deeds = copy every_deed
  rng.shuffle(edit deeds)
  deeds.insert(0, every_deed[first])

  tab = open_saved(usual_start(tuesday(12)))

  // The last copies go now, and the page announces it of each server.
  for _ in 0..2 { tab.click("Next event") }
  for deed in deeds {
    perform(tab, deed)
    for service in Service.all { expect_honest_about(tab, service) }
    if tab.is_visible("Look back") { return }
  }
}

test "deeds that are shared between two tabs make the same game as they do in one" {
  set_time_limit(2m)
  var rng = random.new(each(0..4)), deeds = copy every_deed
  rng.shuffle(edit deeds)

  (alone, shared) = (open_tab("/", browser: "other"), [open_tab("/"), open_tab("/")])
  story = css(".clock, .journal li, dd")
  for deed in deeds {
    perform(alone, deed)
    perform(shared[rng.below(2)], deed)
    for tab in shared { expect tab.texts(story) == alone.texts(story) }
  }
}

// The second is where Stet itself says that a save has failed.
const notices = ".toast, #notices > *"

fn expect_nothing_over_dialog(tab: BrowserTab) {
  dialog_box = tab.bounding_box(css("dialog"))
  if not tab.is_visible(css(notices)) { return }
  expect not tab.bounding_boxes(css(notices)).any(box => box.overlaps(dialog_box))
}

fn is_in_window(tab: BrowserTab, target: Str) -> Bool {
  box = tab.bounding_box(target)
  box.y >= 0.0 and box.y + box.height <= 800.0
}

test "a failure's notices don't cover the dialog that mends it, or the help" {
  set_time_limit(2m)
  tab = open_tab("/")
  tab.resize(each(390, 1280), 800)
  start_scenario(tab, "The handover")
  for _ in 0..2 { tab.click("Next event") }
  expect tab.texts(css(notices)).size == 2

  tab.click("Edit tallow.example")
  expect_nothing_over_dialog(tab)
  expect is_in_window(tab, css(".dry-run"))
  expect is_in_window(tab, "Cancel") and is_in_window(tab, "Save")
  tab.click("Cancel")

  tab.press("?")
  expect_nothing_over_dialog(tab)
  expect is_in_window(tab, "Close")
  tab.click("Close")
  expect tab.texts(css(notices)).size == 2
}

test "no kind of notice covers any dialog, in a window of any shape" {
  set_time_limit(2m)
  (width, height) = each((320, 560), (800, 400), (1280, 800))
  tab = open_saved(usual_start(tuesday(22)))
  tab.resize(width, height)
  tab.set_storage_full(true)

  // Buttons are pressed by key, since a notice may lie over the page itself.
  tab.press_in("Next event", "enter")
  shown = tab.texts(css(notices))
  for part in ["Old web is ready", "The lease ends in an hour", "couldn't be saved"] {
    expect shown.any(text => text.contains(part))
  }

  openers: List<Text> = [
    "Harbor on tallow.example: New web",
    "Edit tallow.example",
    "Forwarding for Old mail",
    "Pull the plug on Old mail",
    css(".mail .link"),
    "Scenarios",
    "How it works",
    "Rewind: Old web is ready to retire.",
    helpers.take_back_button("tallow.example"),
  ]
  for opener in openers {
    tab.press_in(opener, "enter")
    expect_nothing_over_dialog(tab)
    tab.press("escape")
    expect tab.texts(css(notices)).sorted() == shown.sorted()
  }

  // The report opens by itself.
  tab.press_in("Next event", "enter")
  expect_nothing_over_dialog(tab)
}
