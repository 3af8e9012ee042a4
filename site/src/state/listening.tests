// For the tests that listen to a ride. This works out which axle was heard, and where the train
// was, with its own arithmetic and none of the page's.
import test_tabs { BrowserTab, css, open_tab }
import ../audio/listener { heard }
import ../audio/speaker { Hit }
import ../helpers { accent_switch }

pub fn set_off(link: Str, notch: Int, is_accented: Bool = false) -> BrowserTab {
  tab = open_tab("/?ride={link}")
  tab.set_frame_rate(20)
  if is_accented { tab.click(accent_switch) }
  tab.press("{notch}")
  tab
}

pub fn speed_and_place(tab: BrowserTab) -> (List<Text>, Text?) {
  (tab.texts(css("#speed")), tab.attribute(css("#rails"), "transform"))
}

// How many feet behind the nose a hit's axle is. Its side tells that, and its volume has to agree.
pub fn offset_of(hit: Hit, seat: Int = 0) -> Int {
  from_seat =
    (64.0 * hit.pan / (1.0 - hit.pan.abs())).round().to_int() else panic("a pan is less than 1")
  expect hit.volume.is_near(32.0 / F64(32 + from_seat.abs()), 0.0001)
  seat + from_seat
}

// The axle of each hit so far, from a seat at the nose.
pub fn offsets_heard() -> List<Int> { heard().map(hit => offset_of(hit)) }

const feet_a_mile = 5280
const ms_an_hour = 3_600_000

// These are in thousandths of a mile an hour.
const speed_a_notch = 8000
const speed_gained_a_ms = 24

// How many feet a train had gone at a hit, since an earlier millisecond of its ride. That's for one
// that pulled away in this notch and stayed in it.
pub fn feet_gone(hit: Hit, notch: Int, since: Int = 0) -> Int {
  var speeds = 0
  for ms in since + 1..=hit.time { speeds += min(ms * speed_gained_a_ms, notch * speed_a_notch) }

  feet = F64(speeds * feet_a_mile) / F64(1000 * ms_an_hour)

  // A clack comes on a whole foot, but its time is rounded up to a millisecond, as `since` may be.
  late_ms = (feet - feet.round()) * ms_to_go(1, notch)
  expect late_ms < 1.0 and late_ms >= if since == 0 { 0.0 } else { -1.0 }
  feet.round().to_int() else panic("no ride is that long")
}

// How long a train takes to go this far, once it's at this notch's speed.
pub fn ms_to_go(feet: Int, notch: Int) -> F64 {
  F64(feet * 1000 * ms_an_hour) / F64(notch * speed_a_notch * feet_a_mile)
}
