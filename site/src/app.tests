import test_tabs { becomes_true, css, open_tab, wait }
import ./audio/listener { Listener, heard }
import ./helpers { accent_switch, stamped }

test "the README's first rhythm goes as it says" with test_tabs, Speaker = Listener {} {
  set_time_limit(120s)
  tab = open_tab("/")
  tab.set_frame_rate(20)
  tab.click("All aboard!")
  wait(2s)
  expect tab.texts(css("#feel, #tempo")) == ["44", "Shuffle"]
  tab.click("Couple Tanker")
  expect tab.texts(css("#feel")) == ["Swing"] and stamped(tab) == ["Swing"]
  tab.click("Uncouple car 2, Tanker")
  expect tab.texts(css("#feel")) == ["Shuffle"]
  tab.click("Add a section")
  tab.click("Coast, 64 ft rails")
  expect tab.texts(css(".sheet li strong"))
    == ["Swing", "Shuffle", "Shuffle", "Shuffle", "No name", "Tresillo", "Tresillo", "Tresillo"]
  tab.click(accent_switch)
  wait(1s)
  expect heard().count(hit => hit.is_accented) == 1
  expect tab.address() == "/?ride=prairie4.coast4-20-boxcar"
}

test "the longest train fits a small phone" with test_tabs {
  tab = open_tab("/?ride=summit-300-diner-diner-diner-diner-diner")
  tab.resize(340, 700)
  expect not tab.overflows_horizontally(css("html, .panel, .choice, .ticket"))
}

// The train waits for the real audio clock, which a test's own clock may outrun.
test "the real speaker takes clacks, the horn and the brake" with test_tabs {
  set_time_limit(120s)
  tab = open_tab("/")
  tab.click("All aboard!")
  wait(1500ms)
  expect becomes_true(1m, () => tab.texts(css("#speed")) == ["24"])
  tab.click("Horn")
  tab.key_down("b")
  expect becomes_true(1m, () => tab.texts(css("#speed")) == ["0"])
}

test "random use of a moving train never breaks the page" with test_tabs, Speaker = Listener {} {
  set_time_limit(180s)
  tab = open_tab("/")
  tab.set_frame_rate(4)
  tab.press("8")
  tab.run_random_steps(60)
}
