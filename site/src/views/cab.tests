import test_tabs { BrowserTab, css, open_tab, wait }
import ../audio/listener { Listener }
import ../audio/speaker { Speaker }

with test_tabs, Speaker = Listener {}

fn gauges(tab: BrowserTab) -> List<Text> { tab.texts(css("#speed, #tempo")) }
fn is_braking(tab: BrowserTab) -> Bool { tab.attribute("Brake", "aria-pressed") == "true" }

test "the throttle sets the speed, and the rail's length turns that into a tempo" {
  tab = open_tab("/")
  expect gauges(tab) == ["0", "0"]
  tab.type("Throttle", "3")
  wait(2s)

  // 24 miles an hour is 2,112 feet a minute.
  expect gauges(tab) == ["24", "44"]
  tab.click("Quarry, 32 ft rails")
  expect gauges(tab) == ["24", "66"]
}

test "each notch is worth eight miles an hour" {
  tab = open_tab("/")
  for i, tempo in [15, 29, 44, 59, 73, 88, 103, 117] {
    tab.press("{i + 1}")
    wait(500ms)
    expect gauges(tab) == ["{8 * (i + 1)}", "{tempo}"]
  }
}

test "another speed changes the tempo, and nothing in the written bar" {
  tab = open_tab("/")
  tab.press("3")
  wait(2s)
  before = (tab.texts(css(".score")), tab.name_of(css(".score > svg")))
  tab.press("6")
  wait(2s)
  expect gauges(tab) == ["48", "88"] and tab.value("Throttle") == "6"
  expect (tab.texts(css(".score")), tab.name_of(css(".score > svg"))) == before
}

test "there's no ninth notch, and the browser keeps its own shortcuts" {
  tab = open_tab("/")
  tab.press("9")
  tab.press("ctrl+2")
  expect tab.value("Throttle") == "0"
}

test "the brake holds the train for as long as it's held" {
  tab = open_tab("/")
  tab.press("3")
  wait(2s)
  tab.key_down("b")
  wait(2s)
  expect gauges(tab) == ["0", "0"]
  tab.key_up("b")
  wait(2s)
  expect gauges(tab) == ["24", "44"]
}

test "a brake that a key and the mouse both hold stays on until both let go" {
  tab = open_tab("/")
  tab.hover("Brake")
  tab.pointer_down()
  tab.press("b")
  expect is_braking(tab)
  tab.point_at(css("#feel"), 5.0, 5.0)
  tab.pointer_up()
  expect not is_braking(tab)
}

test "the brake comes off when a touch is interrupted" {
  tab = open_tab("/")
  tab.finger_down("Brake", 20.0, 20.0)
  expect is_braking(tab)
  tab.cancel_touch()
  expect not is_braking(tab)
}

test "Enter holds the focused brake, and lets go even after the focus has moved" {
  tab = open_tab("/")
  tab.focus("Brake")
  tab.key_down("enter")
  expect is_braking(tab)
  tab.focus("Throttle")
  tab.key_up("enter")
  expect not is_braking(tab)
}

test "one button gets a newcomer going, and then shuts the throttle" {
  tab = open_tab("/")
  tab.click("All aboard!")
  wait(2s)
  expect gauges(tab) == ["24", "44"]
  tab.click("Roll to a stop")
  wait(3100ms)
  expect gauges(tab) == ["0", "0"] and tab.is_visible("All aboard!")
}
