import test_tabs { BrowserTab, css, open_blank_tab, wait }
import ../audio/listener { Listener }
import ../audio/speaker { Speaker }

with test_tabs, Speaker = Listener {}

const opening = "/?ride=prairie-20-boxcar"

fn open_on_phone() -> BrowserTab {
  tab = open_blank_tab()
  tab.add_touch_screen()
  tab.resize(390, 800)
  tab.visit(opening)
  tab.set_frame_rate(4)
  tab
}

fn scrolled(tab: BrowserTab) -> F64 { -tab.bounding_box(css("html")).y }

fn expect_untouched(tab: BrowserTab) {
  wait(1s)
  expect (tab.value("Throttle"), tab.value("Seat"), tab.address()) == ("0", "20", opening)
  expect tab.attribute(css("#rails"), "transform") == "translate(0 0)"
}

test "a swipe up from the throttle or the train scrolls the page, and a tap there sets it" {
  set_time_limit(120s)
  (slider, share, setting) = each(("Throttle", 0.85, "7"), ("Seat", 0.8, "65"))
  tab = open_on_phone()
  box = tab.bounding_box(slider)
  (x, y) = (share * box.width, box.height - 10.0)
  tab.finger_down(slider, x, y)
  tab.finger_move(slider, x, y - 150.0)
  tab.finger_up()
  expect_untouched(tab)
  expect scrolled(tab) > 100.0

  tab.visit(opening)
  tab.finger_down(slider, x, y)
  tab.finger_up()
  expect tab.value(slider) == setting
}
