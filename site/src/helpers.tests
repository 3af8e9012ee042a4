// What the page tests share: the devices that they open the page on, and the ways that they find
// its controls and read it back.
import test_tabs { BoundingBox, BrowserTab, css, open_blank_tab }

// A tall window may have too little page to scroll, and the tallest has none. The narrowest phone
// is the least that the page fits.
pub table Device  | width: Int | height: Int | is_touched: Bool {
  small_phone     | 360        | 800         | true
  phone           | 390        | 800         | true
  large_phone     | 412        | 800         | true
  desk            | 1366       | 768         | false
  tablet          | 820        | 1180        | true
  small_desk      | 1000       | 700         | false
  tall_desk       | 1920       | 1400        | false
  tallest_desk    | 1400       | 2400        | false
  narrowest_phone | 340        | 700         | true
}

// A test that waits is quicker with fewer frames.
pub fn open_on(device: Device, address: Str, frame_rate: Int? = none) -> BrowserTab {
  tab = open_blank_tab()
  if device.is_touched { tab.add_touch_screen() }
  tab.resize(device.width, device.height)
  tab.visit(address)
  if frame_rate is some(rate) { tab.set_frame_rate(rate) }
  tab
}

// A place in the window, which stays where it is whatever the page does.
pub data Point { x: F64, y: F64 }

pub fn middle(box: BoundingBox) -> Point {
  Point { x: box.x + box.width / 2.0, y: box.y + box.height / 2.0 }
}

pub const accent_switch = "Accent the downbeat"

// What a car is moved by. The first car is number 1.
pub fn car_handle(number: Int) -> Text {
  css(".consist li:nth-child({number}) button:not([aria-label^=Uncouple])")
}

// The cars, the selected section's track and the seat.
pub fn setup_shown(tab: BrowserTab) -> List<Text> {
  tab.texts(css(".coupled, .tracks [aria-pressed=true] strong")) + [tab.value("Seat")]
}

// The words of the button that brings back the setup that's aside, unless it's disabled.
pub fn way_back(tab: BrowserTab) -> List<Text> { tab.texts(css(".book header button:enabled")) }

pub fn stamped(tab: BrowserTab) -> List<Text> { tab.texts(css(".ticket.found strong")) }

// The number of the bar that the tune marks as playing.
pub fn marked_bar(tab: BrowserTab) -> List<Text> {
  tab.texts(css(".sheet [aria-current=true] .bar-number"))
}

// How far across the large bar its playhead is, in ticks.
pub fn playhead(tab: BrowserTab) -> F64 {
  tab.attribute(css(".playhead"), "x")?.to_float() else panic("the playhead has no place")
}
