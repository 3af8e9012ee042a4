import test_tabs { css, open_tab }
import ../audio/listener { Listener }
import ../helpers { car_handle }

with test_tabs, Speaker = Listener {}

fn chimes_heard() -> List<Chime> { Speaker.set_horn.calls.last()?.args.chimes else [] }

test "each chime sounds for as long as its key is held" {
  tab = open_tab("/")
  tab.key_down("a")
  tab.key_down("f")
  expect chimes_heard() == [:low, :high_middle] and tab.count(css(".toot")) == 2
  tab.key_up("a")
  expect chimes_heard() == [:high_middle]
  tab.key_up("f")
  expect chimes_heard().is_empty() and tab.count(css(".toot")) == 0
}

test "letting go of the whole horn leaves a chime that a finger still holds" {
  tab = open_tab("/")
  tab.finger_down("G♯4", 10.0, 10.0)
  tab.key_down("h")
  expect chimes_heard().size == 5
  tab.key_up("h")
  expect chimes_heard() == [:middle]
  tab.finger_up()
  expect chimes_heard().is_empty()
}

test "a finger starts the sound as it lifts, which is when a browser allows that" {
  tab = open_tab("/")
  tab.finger_down("Horn", 10.0, 10.0)
  tries = Speaker.wake.calls.size
  tab.finger_up()
  expect Speaker.wake.calls.size > tries
}

test "the horn doesn't stick when its key's release would be missed" {
  tab = open_tab("/")
  tab.key_down("h")
  expect chimes_heard().size == 5
  if each(true, false) { tab.hide() } else { tab.press("meta") }
  expect chimes_heard().is_empty()
}

test "the brake hisses once for each press, though its key repeats" {
  tab = open_tab("/")
  tab.key_down("b")
  tab.key_repeat("b")
  tab.key_up("b")
  tab.click("Brake")
  expect Speaker.hiss.calls.size == 2
}

test "a key lets go even if the focus has moved to a car, and that's been picked up" {
  key = each("b", "space", "enter")
  tab = open_tab("/?ride=prairie-20-boxcar-ore")
  tab.focus("Brake")
  tab.key_down(key)
  expect tab.attribute("Brake", "aria-pressed") == "true"
  tab.focus(car_handle(1))
  tab.press(if key == "space" { "enter" } else { "space" })
  tab.key_up(key)
  expect tab.attribute("Brake", "aria-pressed") == "false"
}
