import test_tabs { css, open_tab }
import ./clock { day, hour }
import ./helpers { jump_to, pull_plug, totals_on, trips }
import ./traffic

with test_tabs

test "the totals put each visitor and message under the right heading" {
  tab = open_tab("/")
  (start, noon) = (9 * hour, day + 12 * hour)
  tab.click("Next event")
  pull_plug(tab, "Old web")
  jump_to(tab, noon + hour)
  expect totals_on(tab, ".visitors") == [
    trips(:web, start, noon + hour, is_old: false),
    trips(:web, start, noon),
    trips(:web, noon, noon + hour),
  ]

  // Mail for the old name is delivered until moving day, and is held from that minute on.
  delivered = trips(:mail, start, noon - 1) + trips(:mail, start, noon + hour, is_old: false)
  held = trips(:mail, noon - 1, noon + hour)
  expect held > 0 and totals_on(tab, ".mail") == [delivered, held, 0]
  expect tab.is_visible("See all {(delivered + held).with_commas()} sent")
  expect tab.texts(css(".card-mail li"))[3] == "{held} mail held"

  tab.click("Pull the plug on Old mail")
  expect tab.has_text(css("dialog"), "The {held} messages that it holds will bounce at once.")
  tab.click(css("dialog button.danger"))
  expect totals_on(tab, ".mail") == [delivered, 0, held]

  tab.click(css(".mail .link"))
  tab.type(css("dialog input[type=search]"), "switched")
  test_tabs.wait(1s)
  expect tab.texts(css("dialog tbody td:nth-child(5)"))
    == List<Text>.filled(min(held, 25), "Bounced")
}

test "the timeline stacks each half hour's trips, with the failures at the bottom" {
  tab = open_tab("/")
  pull_plug(tab, "Old web")
  jump_to(tab, 600)
  (lost, sent) = (trips(:web, 570, 600), trips(:mail, 570, 600))
  expect tab.count(css(".timeline rect")) == 4
  expect tab.count(css(`.timeline .tone-failed[x="572"]` + "[height='{lost}'][y='{150 - lost}']"))
    == 1
  expect tab.count(
    css(`.timeline .tone-old[x="572"]` + "[height='{sent}'][y='{150 - lost - sent}']")
  ) == 1

  // Of the 39 hours, one has passed, and moving day comes after 27.
  expect tab.attribute(css(".now"), "style")?.contains(" 2.56") == true
  expect tab.attribute(css(".overlap"), "style")?.contains("69.23") == true
}

test "the mail log lists the newest message first" {
  tab = open_tab("/")
  tab.click("See all 0 sent")
  expect tab.is_visible("No mail has been sent yet. Run the clock, and some will come.")
  tab.click("Close")
  pull_plug(tab, "Old mail")
  jump_to(tab, 600)
  sent = trips(:mail, 540, 600)
  tab.click("See all {sent} sent")
  cells = tab.texts(css("dialog tbody td"))
  minute = List.filled_by(60, i => 600 - i).first_where(it => trips(:mail, it - 1, it) > 0)
    else panic("no mail")
  newest = traffic.trips_at(:by_the_book, minute).last_where(it => it.name.service == :mail)
    else panic("no mail")
  expect cells[1] == clock.moment(minute) and cells[2] == newest.provider.label
  expect cells[0] == "{sent}"
    and cells[3..6] == ["mail.tallow.example", "Waiting", "the sender is retrying"]
}

test "the mail log shows held mail as waiting, and mail for the new name as delivered" {
  tab = open_tab("/")
  tab.click("Next event")
  tab.click("+1 hour")
  tab.click(css(".mail .link"))
  cells = tab.texts(css("dialog tbody td"))
  var rows = Set<Text>()
  for row in cells.chunks(6) {
    if row[1].starts_with("Tue 12:") { rows.add(row[3..].join(" | ")) }
  }

  expect rows.size == 2
  expect rows.has("mail.tallow.example | Waiting | held on the old server")
  expect rows.has("mail.lumen.example | Delivered | ")
}

test "the timeline puts trips that go straight to a new server on top" {
  tab = open_tab("/")
  noon = day + 12 * hour
  tab.click("Next event")
  tab.click("+1 hour")
  by_old = trips(:web, noon, noon + 30) + trips(:mail, noon, noon + 30)
  direct =
    trips(:web, noon, noon + 30, is_old: false) + trips(:mail, noon, noon + 30, is_old: false)
  block = ".timeline .tone-new[x='{noon + 2}'][height='{direct}'][y='{150 - by_old - direct}']"
  expect tab.count(css(block)) == 1
}
