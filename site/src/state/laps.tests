// Riding round a route, and where the train goes on from when that's changed or begun again.
import test_tabs { BrowserTab, css, open_tab, wait }
import ../audio/listener { Listener, heard }
import ../audio/speaker { Speaker }
import ../helpers { marked_bar }
import ./listening { feet_gone, ms_to_go, offset_of, offsets_heard, set_off, speed_and_place }

with test_tabs, Speaker = Listener {}

test "each axle clacks on the joints that are really under it, lap after lap" {
  set_time_limit(120s)
  (digit, time) = each((2, 40s), (8, 12s))
  tab = open_tab("/?ride=prairie4.coast4-0-boxcar")
  tab.set_frame_rate(11)
  tab.press("{digit}")
  wait(time)
  expect offsets_heard()[..6] == [8, 72, 32, 48, 8, 72]
  expect offsets_heard()[32..64] == offsets_heard()[..32]

  // The train is at its speed by the 16th clack, which is 192 feet along.
  feet = [200, 216, 224, 240, 264, 264, 288, 304, 328, 328, 352, 368, 392, 392, 416, 432, 456, 456]
  for i, foot in feet {
    expect F64(heard()[16 + i].time - heard()[16].time).is_near(ms_to_go(foot - 200, digit), 1.0)
  }
}

// At the fourth notch, the nose is at 46.93 feet for each second, less 31.3 for pulling away.
fn set_off_on_two_tracks() -> BrowserTab { set_off("prairie4.coast4-0-boxcar", 4) }

test "an example and a swap keep the nose's distance into the lap, less whole laps" {
  set_time_limit(120s)
  tab = set_off_on_two_tracks()

  // The nose is at 400 feet, which is 16 into the example's lap, and then 16 into this one.
  wait(9200ms)
  before = heard().size
  tab.click("Hear Shuffle")
  tab.click("Back to my train")
  expect heard().size == before
  wait(1300ms)
  expect offsets_heard()[before..] == [32, 48, 8, 72]
}

// The clacks of the next while: each one's axle, and the feet that it comes after the first.
fn next_clacks(time: Duration) -> List<(Int, Int)> {
  before = heard().size
  wait(time)
  hits = heard()[before..]
  hits.map(hit => (offset_of(hit), feet_gone(hit, 4, since: hits[0].time)))
}

test "a section that's cut short in the second lap leaves the nose as far into the lap" {
  set_time_limit(120s)
  tab = set_off_on_two_tracks()

  // The nose is at 548 feet, and the next clack is 104 into the lap.
  wait(12_350ms)
  before = heard().size
  tab.click("Remove a rail")
  tab.click("Remove a rail")
  expect heard().size == before
  expect next_clacks(1600ms) == [(8, 0), (72, 16), (32, 24), (48, 40), (8, 64), (72, 64)]
}

test "a section that's removed from under the train takes whole laps off" {
  set_time_limit(120s)
  tab = set_off_on_two_tracks()

  // The nose is at 400 feet, and then at 16, so the next clack is at 24.
  wait(9200ms)
  before = heard().size
  tab.click("Remove section 2")
  expect heard().size == before and tab.address() == "/?ride=prairie-0-boxcar"
  expect next_clacks(140ms).is_empty()
  expect next_clacks(600ms) == [(72, 0), (32, 8), (48, 24)]
}

test "from the top keeps the speed, makes no clack, and plays the first bar's clacks again" {
  set_time_limit(120s)
  tab = set_off_on_two_tracks()
  wait(8s)
  before = heard().size
  expect marked_bar(tab) == ["7"]
  tab.click("From the top")
  expect marked_bar(tab) == ["1"] and tab.texts(css("#speed")) == ["32"] and heard().size == before

  // The first clacks are 8 feet on, which takes 0.17 seconds.
  expect next_clacks(140ms).is_empty() and marked_bar(tab) == ["1"]
  expect next_clacks(1500ms) == [(8, 0), (72, 0), (32, 24), (48, 40), (8, 48), (72, 64)]
  expect marked_bar(tab) == ["2"]
}

test "from the top puts a standing train back too, and leaves an example an example" {
  tab = open_tab("/")
  tab.set_frame_rate(20)
  start = speed_and_place(tab)
  tab.click("Hear Shuffle")
  wait(3s)
  tab.key_down("b")
  wait(1s)
  expect speed_and_place(tab) != start
  tab.click("From the top")
  expect speed_and_place(tab) == start and tab.is_enabled("Back to my train")
}
