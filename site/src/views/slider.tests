import random
import test_tabs { BrowserTab, css, wait }
import ../audio/listener { Listener }
import ../audio/speaker { Speaker }
import ../helpers { open_on }

with test_tabs, Speaker = Listener {}

const opening = "/?ride=prairie-20-boxcar"

fn scrolled(tab: BrowserTab) -> F64 { -tab.bounding_box(css("html")).y }

fn expect_untouched(tab: BrowserTab) {
  wait(1s)
  expect (tab.value("Throttle"), tab.value("Seat"), tab.address()) == ("0", "20", opening)
  expect tab.attribute(css("#rails"), "transform") == "translate(0 0)"
}

test "a swipe up from the throttle or the train scrolls the page, and a tap there sets it" {
  set_time_limit(120s)
  (slider, share, setting) = each(("Throttle", 0.85, "7"), ("Seat", 0.8, "65"))
  tab = open_on(:phone, opening, frame_rate: 4)
  box = tab.bounding_box(slider)
  (x, y) = (share * box.width, box.height - 10.0)
  tab.finger_down(slider, x, y)
  tab.finger_move(slider, x, y - 150.0)
  tab.finger_up()
  expect_untouched(tab)
  expect scrolled(tab) > 100.0

  tab.visit(opening)
  tab.finger_down(slider, x, y)
  tab.finger_up()
  expect tab.value(slider) == setting
}

// The page has two sliders, and one that's added belongs here too.
const sliders = ["Seat", "Throttle"]

test "no swipe that scrolls sets a slider, even for a moment, wherever it starts" {
  set_time_limit(5m)
  slider = each(sliders)
  tab = open_on(:phone, opening, frame_rate: 4)
  expect tab.count(css("input[type=range]")) == sliders.size
  box = tab.bounding_box(slider)

  // The swipes go up and down in turn. Each wobbles before it sets off, and may veer afterward.
  var rng = random.new(1)
  for swipe in 0..10 {
    (x, y) = (box.width * (0.03 + 0.1 * F64(swipe)), 3.0 + (box.height - 6.0) * rng.float())
    (dx, dy) = (80.0 * rng.float() - 40.0, if swipe % 2 == 0 { -70.0 } else { 70.0 })
    before = scrolled(tab)
    tab.finger_down(slider, x, y)
    tab.finger_move(slider, x + 12.0 * rng.float() - 6.0, y)
    expect_untouched(tab)
    tab.finger_move(slider, x + dx, y + dy)
    expect (scrolled(tab) - before) * dy < 0.0
    tab.finger_move(slider, box.width * rng.float(), y)
    tab.finger_up()
    expect_untouched(tab)
  }
}

test "a second finger that lands on a slider during a scroll doesn't set it" {
  set_time_limit(120s)
  slider = each(sliders)
  tab = open_on(:phone, opening, frame_rate: 4)
  tab.finger_down(css("#feel"), 20.0, 20.0)
  tab.finger_move(css("#feel"), 20.0, -20.0)
  tab.finger_down(slider, 0.9 * tab.bounding_box(slider).width, 20.0, finger: 2)
  tab.finger_up(finger: 2)
  tab.finger_up()
  expect_untouched(tab)
  expect scrolled(tab) > 0.0
}

test "after a swipe, a sideways drag, the mouse and the keys each set a slider at once" {
  set_time_limit(120s)
  (slider, middle, next) = each(("Throttle", "4", "1"), ("Seat", "40", "21"))
  tab = open_on(:phone, opening, frame_rate: 4)
  width = tab.bounding_box(slider).width
  tab.finger_down(slider, 0.9 * width, 10.0)
  tab.finger_move(slider, 0.9 * width, -50.0)
  tab.finger_up()
  match each("finger", "mouse", "keys") {
    "finger" => {
      tab.finger_down(slider, 0.9 * width, 10.0)
      tab.finger_move(slider, width / 2.0, 20.0)
      expect tab.value(slider) == middle

      // Once it's a drag, it may stray up or down.
      before = scrolled(tab)
      tab.finger_move(slider, width / 2.0, -60.0)
      tab.finger_up()
      expect tab.value(slider) == middle and scrolled(tab) == before
    }
    "mouse" => {
      tab.point_at(slider, width / 2.0, 10.0)
      tab.pointer_down()
      expect tab.value(slider) == middle
      tab.pointer_up()
    }
    else => {
      tab.press_in(slider, "right")
      expect tab.value(slider) == next
    }
  }

  // The page has the setting too.
  setting = tab.value(slider)
  wait(1s)
  expect if slider == "Seat" {
    tab.address() == "/?ride=prairie-{setting}-boxcar"
  } else {
    tab.texts(css(".notches .current")) == [setting]
  }
}
