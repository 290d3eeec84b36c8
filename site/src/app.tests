import test_tabs { css, open_tab, wait }

with test_tabs

test "the clock waits to be started, runs at its speed, and pauses" {
  tab = open_tab("/")
  wait(2s)
  expect tab.texts(css(".clock > *")) == ["Mon 09:00", "Moving day in 1d 3h"]
  tab.click("Slow")
  tab.click("Run")
  wait(3050ms)
  expect tab.count(css(".spark")) > 0
  tab.click("Pause")
  wait(2s)
  expect tab.texts(css(".clock strong")) == ["Mon 09:30"]
  expect tab.count(css(".spark")) == 0
}

test "the clock stops itself on moving day, in the last hour, and for good at the end" {
  tab = open_tab("/")
  tab.set_frame_rate(4)
  tab.click("+1 hour")
  expect tab.texts(css(".clock strong")) == ["Mon 10:00"]
  tab.click("Fast")
  tab.click("Run")
  wait(15s)
  expect tab.texts(css(".clock > *")) == ["Tue 12:00", "Lease ends in 12h"]
  tab.click("Next event")
  expect tab.texts(css(".clock strong")) == ["Tue 23:00"]
  expect tab.is_visible("The lease ends in an hour, and an old server is still on.")
  tab.click("Next event")
  tab.click("Look back")
  expect tab.texts(css(".clock > *")) == ["Wed 00:00", "The lease has ended"]
  expect tab.is_disabled("Run")
}

test "the console fits a phone, a tablet and a laptop" {
  tab = open_tab("/")
  for width in [360, 800, 1280] {
    tab.resize(width, 800)
    expect not tab.overflows_horizontally(css("html"))
  }
}

test "clicking at random never breaks the page" {
  set_time_limit(2m)
  tab = open_tab("/")
  tab.set_frame_rate(4)
  tab.run_random_steps(120)
}
