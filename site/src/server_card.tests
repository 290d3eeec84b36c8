import test_tabs { BrowserTab, css, open_tab }
import ./clock { day, hour }
import ./helpers {
  clock_on, edit_record, forward, jump_to, made_at, open_saved, pointing, pull_plug,
  run_until_shown, tuesday, usual_start,
}
import ./recording { Recording }

with test_tabs

fn web_card(tab: BrowserTab) -> List<Text> {
  tab.texts(css(".card-web :is(.headline, .detail, li)"))
}

fn mail_card(tab: BrowserTab) -> List<Text> { tab.texts(css(".card-mail :is(.headline, .detail)")) }

test "the countdown follows the last copy, and shortening the lifetime doesn't move it" {
  tab = open_tab("/")

  // Harbor's copy is the last to go, on Tuesday at 07:20.
  at_first: List<Text> = [
    "Still needed",
    "If you repoint now, the last copy goes in 22h 20m.",
    "1 record",
    "6 unexpired",
    "0 overstaying",
  ]
  expect web_card(tab) == at_first
  edit_record(tab, "tallow.example", ["5m"])
  expect web_card(tab) == at_first

  // By noon, the copies at Thrifty and Molasses have expired, and both still use them.
  edit_record(tab, "tallow.example", ["New web"])
  for _ in 0..3 { tab.click("+1 hour") }
  expect web_card(tab) == [
    "19h 20m to go",
    "The last copy that leads here goes at Tue 07:20.",
    "0 records",
    "4 unexpired",
    "2 overstaying",
  ]
  expect not tab.is_visible("Retire Old web")

  run_until_shown(tab, "Retire Old web")
  expect clock_on(tab) == "Tue 07:20" and web_card(tab)[0] == "Ready to retire"
}

test "a ready server stops being ready when a record names it again" {
  tab = open_tab("/")
  edit_record(tab, "tallow.example", ["New web"])
  run_until_shown(tab, "Retire Old web")
  edit_record(tab, "www.lumen.example", ["Old web"])
  expect web_card(tab)[0] == "Still needed" and not tab.is_visible("Retire Old web")
}

test "a second click on Retire doesn't switch the server on again" {
  tab = open_tab("/")
  edit_record(tab, "tallow.example", ["New web"])
  run_until_shown(tab, "Retire Old web")
  tab.double_click("Retire Old web")
  expect web_card(tab)[0] == "Retired"
}

test "a countdown that outlasts the lease says so" {
  tab = open_tab("/")
  tab.click("Next event")
  expect web_card(tab)[1].ends_with(", too late for the lease.")
}

test "the old mail server isn't ready until its mail has been forwarded" {
  tab = open_tab("/")
  edit_record(tab, "mail.tallow.example", ["5m"])
  tab.click("Next event")
  edit_record(tab, "mail.tallow.example", ["New mail"])
  tab.click("Next event")
  expect tab.texts(css(".card-mail .headline")) == ["Holding mail"]

  forward(tab, "Old mail", "mail.lumen.example")
  expect tab.is_visible("Forwards to mail.lumen")
  expect tab.is_visible("It tries to pass its mail on every 10 minutes.")
  expect tab.texts(css(".card-mail .headline")) == ["Holding mail"]
  expect not tab.is_visible("Retire Old mail")
  tab.click("Next event")
  tab.click("Retire Old mail")
  expect tab.texts(css(".card-mail :is(.headline, li)"))
    == ["Retired", "0 records", "0 unexpired", "0 overstaying", "0 mail held"]
}

test "pulling the plug asks first, and can be reversed" {
  tab = open_tab("/")
  tab.click("Pull the plug on Old web")
  tab.click("Cancel")
  expect web_card(tab)[0] == "Still needed"
  tab.click("Pull the plug on Old web")
  tab.click(css("dialog button.danger"))
  expect web_card(tab)[0] == "Off too soon" and tab.count(css(".wire.tone-failed")) == 6
  tab.click("Switch on Old web")
  expect web_card(tab)[0] == "Still needed" and tab.count(css(".wire.tone-failed")) == 0
}

test "forwarding a server to its own name is drawn and traced as a circle" {
  tab = open_tab("/")
  forward(tab, "Old web", "www.tallow.example")
  expect tab.attribute(css(".forward.tone-failed"), "d") == "M580 22 C628 22 628 46 580 46"
  tab.click("Harbor on tallow.example: Old web")
  expect tab.texts(css(".trace strong")) == [
    "tallow.example: Old web",
    "Old web forwards it",
    "www.tallow.example: Alias of tallow.example",
    "tallow.example: Old web",
    "Fails: went in a circle",
  ]
}

test "a countdown that ends after moving day, but within the lease, isn't called late" {
  tab = open_tab("/")
  edit_record(tab, "tallow.example", ["5m"])
  tab.click("Next event")
  expect web_card(tab)[1] == "If you repoint now, the last copy goes in 3h 2m."
}

test "a server isn't offered for retirement until its countdown's last minute has passed" {
  (now, headline) =
    each((day + 7 * hour + 19, "1m to go"), (day + 7 * hour + 20, "Ready to retire"))
  tab = open_saved(Recording {
    scenario: :by_the_book,
    moves: [made_at(9 * hour, pointing(:tallow, :new_web))],
    now,
  })

  is_ready = headline == "Ready to retire"
  expect web_card(tab)[0] == headline and tab.is_visible("Retire Old web") == is_ready
  expect tab.is_visible("Old web is ready to retire.") == is_ready
}

test "a server that's made ready by a move is announced too, and the notice leads to its card" {
  tab = open_tab("/")
  edit_record(tab, "tallow.example", ["New web"])
  run_until_shown(tab, "Retire Old web")
  edit_record(tab, "tallow.example", ["Old web"])
  expect not tab.has_text(css(".toasts"), "Old web is ready to retire.")

  edit_record(tab, "tallow.example", ["New web"])
  expect tab.has_text(css(".toasts"), "Old web is ready to retire.")
  tab.click("Show")
  expect tab.is_focused(css(".card-web"))
}

test "Old mail shows no countdown while it holds mail, though copies still lead there" {
  tab = open_saved(usual_start(tuesday(12)))
  tab.click("+1 hour")
  expect clock_on(tab) == "Tue 13:00" and tab.texts(css(".card-mail li"))[3] == "10 mail held"
  expect mail_card(tab) == [
    "Holding mail",
    "Its mail has to be forwarded. The last copy that leads here goes at Tue 16:42.",
  ]
  expect not tab.screen().lower_ascii().contains("nothing leads")

  for _ in 0..2 { tab.click("Next event") }
  expect clock_on(tab) == "Tue 16:42"
  expect mail_card(tab) == ["Holding mail", "Nothing leads here, but its mail has to be forwarded."]
  for place in [css(".toasts"), css(".journal")] {
    expect tab.has_text(place, "Nothing leads to Old mail now, but it still holds mail.")
  }
}

test "Old mail's countdown returns once its mail has been passed on" {
  last_copy = "The last copy that leads here goes at Tue 16:42."
  (now, headline, beneath) = each(
    (
      tuesday(13, minutes: 9),
      "Holding mail",
      "It tries to pass its mail on every 10 minutes. {last_copy}",
    ),
    (tuesday(13, minutes: 10), "3h 32m to go", "{last_copy}"),
    (tuesday(16, minutes: 41), "1m to go", "{last_copy}"),
    (tuesday(16, minutes: 42), "Ready to retire", "Nothing leads here any more."),
  )
  forwarding = made_at(tuesday(13), :forward(:mail, :mail_lumen))
  expect mail_card(open_saved(usual_start(now, [forwarding]))) == [headline, beneath]
}

test "a card that's holding mail says if its last copy goes too late" {
  tab = open_saved(usual_start(tuesday(13), shortened_at: tuesday(12)))
  last_copy = "The last copy that leads here goes at Wed 10:29, too late for the lease."
  expect mail_card(tab) == ["Holding mail", "Its mail has to be forwarded. {last_copy}"]
}

const switched_off = "It's switched off, and nothing leads here any more."

test "a retired server's card says what pulling its plug bounced" {
  tab = open_saved(usual_start(tuesday(19)))
  tab.click("Retire Old web")
  pull_plug(tab, "Old mail")
  if each(false, true) { tab.reload() }
  expect web_card(tab)[..2] == ["Retired", switched_off]
  expect mail_card(tab) == ["Retired", "{switched_off} Pulling the plug bounced 37 messages."]

  tab.click("Next event")
  evidence = tab.texts(css(".goals small"))
  expect evidence[0] == "2 of 2" and evidence[3] == "1,600 of 1,637"
  expect tab.texts(css(".goals .tone-failed strong")) == ["Every message was delivered"]
}

test "whenever Old mail is off, its card adds up the mail that it held at each pull of the plug" {
  set_time_limit(2m)
  tab = open_tab("/")
  pull_plug(tab, "Old mail")
  too_soon = "People are still led here, and nothing answers."
  expect mail_card(tab) == ["Off too soon", too_soon]

  // In one of the three hours, its mail is passed on, or bounces for another reason.
  (odd_hour, name) = (each(13, 14), each("mail.lumen.example", "mail.tallow.example"))
  tab.click("Switch on Old mail")
  tab.click("Next event")
  var bounced = 0
  for hours in 13..=15 {
    if hours == odd_hour { forward(tab, "Old mail", name) }
    jump_to(tab, tuesday(hours))
    if hours == odd_hour { forward(tab, "Old mail", "Don't forward") }
    held = tab.texts(css(".card-mail li strong"))[3]
    bounced += held.to_int() else panic("{held} isn't a number")

    pull_plug(tab, "Old mail")
    loss = if bounced > 0 { " Pulling the plug bounced {bounced} messages." } else { "" }
    expect mail_card(tab) == ["Off too soon", "{too_soon}{loss}"]
    tab.click("Switch on Old mail")
    expect not mail_card(tab)[1].contains("bounced")
  }

  expect bounced > 0
}
