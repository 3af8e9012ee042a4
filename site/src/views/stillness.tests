import test_tabs { BrowserTab, css, open_blank_tab, wait }
import ../audio/listener { Listener }
import ../audio/speaker { Speaker }

with test_tabs, Speaker = Listener {}

table Device  | width: Int | height: Int | is_touched: Bool {
  small_phone | 360        | 800         | true
  phone       | 390        | 800         | true
  large_phone | 412        | 800         | true
  desk        | 1366       | 768         | false
}

fn open_on(device: Device, address: Str) -> BrowserTab {
  tab = open_blank_tab()
  if device.is_touched { tab.add_touch_screen() }
  tab.resize(device.width, device.height)
  tab.visit(address)
  tab.set_frame_rate(4)
  tab
}

// A place in the window, which stays where it is whatever the page does.
data Spot { x: F64, y: F64 }

fn middle_of(tab: BrowserTab, target: Str) -> Spot {
  box = tab.bounding_box(target)
  Spot { x: box.x + box.width / 2.0, y: box.y + box.height / 2.0 }
}

// Brings the target's middle to this height in the window, or as near as the page scrolls.
fn scroll(tab: BrowserTab, target: Str, to: F64) {
  tab.hover(target)
  tab.scroll_by(target, 0.0, middle_of(tab, target).y - to)
}

// Presses whatever is at the spot, and lets a second pass.
fn press(tab: BrowserTab, device: Device, spot: Spot) {
  page = tab.bounding_box(css("html"))
  if device.is_touched {
    tab.finger_down(css("html"), spot.x - page.x, spot.y - page.y)
    tab.finger_up()
  } else {
    tab.point_at(css("html"), spot.x - page.x, spot.y - page.y)
    tab.pointer_down()
    tab.pointer_up()
  }

  wait(1s)
}

const two_trains = "/?ride=prairie4.coast4-20-boxcar&other=coast-7-hopper-diner"

test "two presses on My other train bring back the tune that was showing" {
  set_time_limit(120s)
  (device, height) = each((Device.desk, 640.0), (Device.phone, 400.0))
  tab = open_on(device, two_trains)
  scroll(tab, "My other train", height)
  spot = middle_of(tab, "My other train")
  expect spot.y.is_near(height, 1.0)
  press(tab, device, spot)
  expect tab.address() == "/?ride=coast-7-hopper-diner&other=prairie4.coast4-20-boxcar"
  press(tab, device, spot)
  expect tab.address() == two_trains
}

test "a double click on My other train swaps twice" {
  set_time_limit(120s)
  tab = open_on(:desk, two_trains)
  scroll(tab, "My other train", 640.0)
  tab.double_click("My other train")
  expect tab.address() == two_trains
}

test "four taps on Coach couple four coaches" {
  set_time_limit(120s)
  device = each(Device.small_phone, Device.phone, Device.large_phone)
  tab = open_on(device, "/?ride=prairie-20-boxcar")
  scroll(tab, "Couple Coach", 400.0)
  spot = middle_of(tab, "Couple Coach")
  for _ in 0..4 { press(tab, device, spot) }

  expect tab.address() == "/?ride=prairie-20-boxcar-coach-coach-coach-coach"
}

test "two taps on Waltz end on the waltz" {
  set_time_limit(120s)
  tab = open_on(:phone, "/?ride=prairie4.coast4-20-boxcar")
  scroll(tab, "Hear Waltz", 400.0)
  spot = middle_of(tab, "Hear Waltz")
  for _ in 0..2 { press(tab, :phone, spot) }

  expect tab.address() == "/?ride=summit-30-ore&mine=prairie4.coast4-20-boxcar"
}
