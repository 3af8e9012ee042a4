import random
import test_tabs { BrowserTab, css, wait }
import ../audio/listener { Listener }
import ../audio/speaker { Speaker }
import ../helpers { Device, Point, middle, open_on }
import ../rules/link
import ../rules/route { Route, Section, max_rails, max_sections }
import ../rules/setup { Setup }
import ../rules/stock
import ../rules/track { Track }
import ../rules/train { Train, max_cars }

with test_tabs, Speaker = Listener {}

fn middle_of(tab: BrowserTab, target: Str) -> Point { middle(tab.bounding_box(target)) }

// Brings the target's middle to this height in the window, or as near as the page scrolls.
fn scroll(tab: BrowserTab, target: Str, to: F64) {
  tab.hover(target)
  tab.scroll_by(target, 0.0, middle_of(tab, target).y - to)
}

// Presses whatever is at the spot, and lets a second pass.
fn press(tab: BrowserTab, device: Device, spot: Point) {
  page = tab.bounding_box(css("html"))
  if device.is_touched {
    tab.finger_down(css("html"), spot.x - page.x, spot.y - page.y)
    tab.finger_up()
  } else {
    tab.point_at(css("html"), spot.x - page.x, spot.y - page.y)
    tab.pointer_down()
    tab.pointer_up()
  }

  wait(1s)
}

const two_trains = "/?ride=prairie4.coast4-20-boxcar&other=coast-7-hopper-diner"

test "two presses on My other train bring back the tune that was showing" {
  set_time_limit(120s)
  (device, height) = each((Device.desk, 640.0), (Device.phone, 400.0))
  tab = open_on(device, two_trains, frame_rate: 1)
  scroll(tab, "My other train", height)
  spot = middle_of(tab, "My other train")
  expect spot.y.is_near(height, 1.0)
  press(tab, device, spot)
  expect tab.address() == "/?ride=coast-7-hopper-diner&other=prairie4.coast4-20-boxcar"
  press(tab, device, spot)
  expect tab.address() == two_trains
}

test "a double click on My other train swaps twice" {
  set_time_limit(120s)
  tab = open_on(:desk, two_trains, frame_rate: 1)
  scroll(tab, "My other train", 640.0)
  tab.double_click("My other train")
  expect tab.address() == two_trains
}

fn gap_above_book(tab: BrowserTab) -> F64 {
  tune = tab.bounding_box(css(".sheet"))
  tab.bounding_box(css(".book")).y - (tune.y + tune.height)
}

test "in a window that's too tall to scroll, a gap keeps the button still until the next press" {
  set_time_limit(120s)
  tab = open_on(:tallest_desk, two_trains, frame_rate: 1)
  (spot, gap) = (middle_of(tab, "My other train"), gap_above_book(tab))
  press(tab, :tallest_desk, spot)
  expect middle_of(tab, "My other train").y.is_near(spot.y, 1.0) and gap_above_book(tab) > gap + 1.0
  press(tab, :tallest_desk, spot)
  expect middle_of(tab, "My other train") == spot and gap_above_book(tab) == gap
}

test "four taps on Coach couple four coaches" {
  set_time_limit(120s)
  device = each(Device.small_phone, Device.phone, Device.large_phone)
  tab = open_on(device, "/?ride=prairie-20-boxcar", frame_rate: 1)
  scroll(tab, "Couple Coach", 400.0)
  spot = middle_of(tab, "Couple Coach")
  for _ in 0..4 { press(tab, device, spot) }

  expect tab.address() == "/?ride=prairie-20-boxcar-coach-coach-coach-coach"
}

test "two taps on Waltz end on the waltz" {
  set_time_limit(120s)
  tab = open_on(:phone, "/?ride=prairie4.coast4-20-boxcar", frame_rate: 1)
  scroll(tab, "Hear Waltz", 400.0)
  spot = middle_of(tab, "Hear Waltz")
  for _ in 0..2 { press(tab, :phone, spot) }

  expect tab.address() == "/?ride=summit-30-ore&mine=prairie4.coast4-20-boxcar"
}

fn draw_setup(edit rng: random.Rng) -> Text {
  cars = List.filled_by(rng.below(max_cars), _ => stock.cars[rng.below(stock.cars.size)])
  sections = List.filled_by(1 + rng.below(max_sections), _ => Section {
    track: Track.all[rng.below(Track.all.size)],
    rails: 1 + rng.below(max_rails),
  })

  link.write(Setup(Train { cars }, Route { sections }, 20))
}

// Each kind of button that changes the setup, and is still there afterward.
fn draw_buttons(edit rng: random.Rng) -> List<Text> {
  [
    css(".book header button"),
    css(".sidings button:nth-child({1 + rng.below(8)})"),
    css(".tracks button:nth-child({1 + rng.below(5)})"),
    "Add a section",
    css(".rails button:nth-of-type({1 + rng.below(2)})"),
    css(".ticket:nth-child({1 + rng.below(16)})"),
    css(".book header button"),
  ]
}

test "a button that's pressed stays put and uncovered, for any setups, window and scrolling" {
  set_time_limit(5m)
  device = each(Device.all)
  tab = open_on(device, "/", frame_rate: 1)
  var rng = random.new(u64(Int(device)))
  for height in [45, device.height / 2, device.height - 45] {
    tab.visit("/?ride={draw_setup(edit rng)}&other={draw_setup(edit rng)}")
    for button in draw_buttons(edit rng) {
      if tab.is_disabled(button) { continue }
      scroll(tab, button, F64(height))
      before = tab.bounding_box(button)
      press(tab, device, middle_of(tab, button))
      after = tab.bounding_box(button)
      expect (after.x, after.width, after.height) == (before.x, before.width, before.height)
      expect after.y.is_near(before.y, 1.0)

      // This fails if anything else is there.
      if tab.is_enabled(button) { tab.point_at(button, after.width / 2.0, after.height / 2.0) }
      if tab.count(css(".toast")) > 0 { wait(3s) }
    }
  }
}

test "the list of cars stays put as they're uncoupled, down to the last" {
  set_time_limit(120s)
  device = each(Device.phone, Device.desk)
  tab = open_on(device, "/?ride=quarry-20-diner-diner-diner-diner", frame_rate: 1)
  scroll(tab, "Uncouple car 1, Diner", 400.0)
  for _ in 0..4 {
    top = tab.bounding_box(css(".consist")).y
    press(tab, device, middle_of(tab, "Uncouple car 1, Diner"))
    expect tab.bounding_box(css(".consist")).y.is_near(top, 1.0)
  }

  expect tab.address() == "/?ride=quarry-20"
}

test "the notice of a new stamp doesn't take a press that's meant for the button under it" {
  set_time_limit(120s)
  device = each(Device.phone, Device.desk)
  tab = open_on(device, "/?ride=prairie-20-boxcar", frame_rate: 1)
  scroll(tab, "Couple Caboose", 45.0)
  spot = middle_of(tab, "Couple Caboose")
  press(tab, device, spot)
  expect tab.bounding_box(css(".toast")).overlaps(tab.bounding_box("Couple Caboose"))
  press(tab, device, spot)
  expect tab.address() == "/?ride=prairie-20-boxcar-caboose-caboose"
}
