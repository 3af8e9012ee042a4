import test_tabs { css, open_tab, wait }
import ../audio/listener { Listener, interrupted }
import ../helpers { car_handle, open_on }

with test_tabs, Speaker = Listener {}

const plea = "Tap or press a key for sound"

test "the page asks for a tap once the train has waited half a second, and until the sound runs"
    with Speaker = interrupted(0s, 5s) {
  tab = open_tab("/")

  // A standing train isn't waiting, and a wait that was given up doesn't count toward the next.
  wait(1s)
  tab.press("4")
  wait(400ms)
  tab.press("0")
  wait(1s)
  tab.press("4")
  wait(480ms)
  expect not tab.is_visible(plea)
  wait(40ms)
  expect tab.texts(css(".throttle [role=status]")) == [plea]
  tab.press("0")
  wait(3s)
  expect tab.is_visible(plea)
  tab.click(css("h1"))
  wait(40ms)
  expect not tab.is_visible(plea) and not tab.is_visible("This browser can't play sound")
}

test "a phone shows the request for a tap, with the throttle still under the finger"
    with Speaker = interrupted(0s, 2s) {
  tab = open_on(:narrowest_phone, "/")
  throttle = tab.bounding_box("Throttle")
  tab.finger_down("Throttle", 10.0, 10.0)
  tab.finger_move("Throttle", throttle.width / 2.0, 10.0)
  wait(3s)
  expect tab.is_visible(plea) and not tab.overflows_horizontally(css("html, .cab"))
  expect tab.bounding_box("Throttle") == throttle and tab.value("Throttle") == "4"
  expect Speaker.play.calls.is_empty()
  tab.finger_up()
  wait(1s)
  expect not tab.is_visible(plea) and Speaker.play.calls.size == 1
}

test "any key asks for the sound, even one that's being used to move a car" {
  tab = open_tab("/?ride=prairie-20-boxcar-ore")
  tab.focus(car_handle(1))
  for key in ["space", "right", "escape", "z", "9", "tab", "shift", "ctrl+2"] {
    tries = Speaker.wake.calls.size
    tab.press(key)
    expect Speaker.wake.calls.size > tries
  }
}

test "a tap asks for the sound, even in the margin or on a disabled button" {
  tab = open_tab("/")
  tab.resize(1800, 1400)
  for target in [css("html"), css("h1"), css(".book button:disabled")] {
    box = tab.bounding_box(target)
    tries = Speaker.wake.calls.size
    tab.finger_down(css("html"), box.x + 5.0, box.y + 5.0)
    tab.finger_up()
    expect Speaker.wake.calls.size > tries
  }
}
