import test_tabs { becomes_true, css, open_tab, wait }
import ./audio/listener { Listener }

test "the longest train fits a small phone" with test_tabs {
  tab = open_tab("/?ride=summit-300-diner-diner-diner-diner-diner")
  tab.resize(340, 700)
  expect not tab.overflows_horizontally(css("html, .panel, .choice, .ticket"))
}

// The train waits for the real audio clock, which a test's own clock may outrun.
test "the real speaker takes clacks, the horn and the brake" with test_tabs {
  set_time_limit(120s)
  tab = open_tab("/")
  tab.click("All aboard!")
  wait(1500ms)
  expect becomes_true(1m, () => tab.texts(css("#speed")) == ["24"])
  tab.click("Horn")
  tab.key_down("b")
  expect becomes_true(1m, () => tab.texts(css("#speed")) == ["0"])
}

test "random use of a moving train never breaks the page" with test_tabs, Speaker = Listener {} {
  set_time_limit(180s)
  tab = open_tab("/")
  tab.set_frame_rate(4)
  tab.press("8")
  tab.run_random_steps(60)
}
