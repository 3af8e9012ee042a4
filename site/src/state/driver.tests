import test_tabs { BrowserTab, css, open_tab, wait }
import ../audio/listener { Listener, heard, interrupted }
import ../audio/speaker { Hit }
import ../helpers { accent_switch, marked_bar }
import ./rides { feet_gone, ms_to_go, offset_of, offsets_heard, set_off, speed_and_place }

with test_tabs, Speaker = Listener {}

// The shuffle's clacks are 16, 8, 16 and 8 feet apart. The train takes 70 feet to reach the sixth
// notch's speed, so the gaps are timed from the sixth clack, which is at 72.
fn expect_shuffle(hits: [Hit], notch: Notch) {
  expect hits.size >= 8
  for i, hit in hits {
    expect hit.vehicle == if i % 2 == 0 { :engine } else { :boxcar }
    if i <= 5 { continue }
    feet = if i % 2 == 0 { 8 } else { 16 }
    expect (F64(hit.time - hits[i - 1].time) - ms_to_go(feet, notch)).abs() < 1.0
  }
}

test "the speaker gets the same shuffle at each steady speed, however often frames come" {
  digit = each(3, 6)
  tab = open_tab("/")
  tab.set_frame_rate(each(13, 60))
  tab.press("{digit}")
  wait(5s)
  expect_shuffle(heard(), digit)
}

test "a page that keeps stalling neither drops clacks nor bunches them" {
  tab = open_tab("/")
  tab.set_frame_rate(2)
  tab.press("3")
  wait(25s)
  expect_shuffle(heard(), 3)
  expect Speaker.play.calls.all(call => call.args.hits.size == 1)
}

test "the beat goes on while the tab is hidden" {
  tab = open_tab("/")
  tab.press("3")
  wait(1s)
  tab.hide()
  wait(4s)
  tab.show()
  wait(900ms)

  // Pulling away costs half a second, so the nose has gone 190 feet. The 16th clack is at 192.
  expect heard().size == 15
  expect_shuffle(heard(), 3)
}

test "stopping and starting repeats no clack, and skips none" {
  tab = open_tab("/")
  wait(1s)
  expect heard().is_empty()
  tab.press("4")
  expect not Speaker.wake.calls.is_empty()
  for _ in 0..8 {
    wait(700ms)
    tab.key_down("b")
    wait(700ms)
    tab.key_up("b")
  }

  // The four axles are 12, 52, 12 and 28 feet from the seat, and only the first is ahead of it.
  expect heard().size >= 8
  for i, hit in heard() {
    expect hit.volume == [0.7272, 0.3809, 0.7272, 0.5333][i % 4]
    expect (hit.pan < 0.0) == (i % 4 == 0)
  }
}

test "changing the train or the track makes no clack, and the next ones follow the change" {
  tab = open_tab("/")
  tab.press("3")

  // The nose is at 52.8 feet, having clacked at 8, 24, 32 and 48.
  wait(2s)
  tab.click("Uncouple car 1, Boxcar")
  tab.click("Couple Ore car")
  tab.click("Quarry, 32 ft rails")
  expect heard().size == 4

  // By 81 feet, it has clacked at 56, 64, 72 and 76.
  wait(800ms)
  expect heard()[4..].map(hit => hit.vehicle) == [:ore, :engine, :engine, :ore]
}

test "two axles that land together both sound" {
  tab = open_tab("/?ride=quarry-8-boxcar")
  tab.press("1")

  // The axles at 8 and 72 feet are just two rails apart.
  wait(1s)
  expect heard() == [
    Hit { vehicle: :engine, time: 848, volume: 1.0, pan: 0.0 },
    Hit { vehicle: :boxcar, time: 848, volume: 0.3333, pan: 0.5 },
  ]
}

// An axle that's `offset` feet back meets a joint when the nose has gone this many feet.
data Crossing { foot: Int, offset: Int }

fn crossings_of_five_diners(rail: Int, feet: Int) -> List<Crossing> {
  var offsets: List<Int> = [8, 32], crossings = List<Crossing>()
  for front in 40..300 by 52 {
    offsets.extend([8, 12, 16, 36, 40, 44].map(place => front + place))
  }

  for foot in 1..=feet {
    for offset in offsets {
      if (foot - offset) % rail == 0 { crossings.push(Crossing { foot, offset }) }
    }
  }

  crossings
}

test "at full speed every axle of the longest train is heard, however many a frame brings" {
  set_time_limit(120s)
  (track, rail, frames) = each(("quarry", 32, 60), ("forest", 36, 11), ("summit", 72, 25))
  tab = open_tab("/?ride={track}-0-diner-diner-diner-diner-diner")
  tab.set_frame_rate(frames)
  tab.press("8")

  // It reaches 93.87 feet a second at 126 feet, and by now has gone 344, less a frame or two.
  wait(5s)
  hits = heard()
  due = crossings_of_five_diners(rail, 344)
  expect crossings_of_five_diners(rail, 326).size <= hits.size <= due.size

  steady = crossings_of_five_diners(rail, 126).size
  for i, hit in hits {
    expect hit.vehicle == if due[i].offset < 40 { :engine } else { :diner }
    expect offset_of(hit) == due[i].offset
    if i < steady { continue }
    ms = ms_to_go(due[i].foot - due[steady].foot, 8)
    expect (F64(hit.time - hits[steady].time) - ms).abs() < 1.0
  }
}

test "a hidden tab keeps the tempo" {
  tab = open_tab("/")
  tab.press("8")
  tab.hide()

  // The nose has gone 813 feet, less a step of the timer. The 67th clack is at 800, and the next
  // at 816.
  wait(10s)
  expect heard().size == 67
}

test "time spent standing gives the train no head start" {
  tab = open_tab("/")
  wait(5s)
  tab.press("1")
  wait(840ms)
  expect heard().is_empty()
  wait(40ms)
  expect heard().size == 1
}

test "a waiting train keeps its place and speed, and then obeys the controls that were set"
    with Speaker = interrupted(2s, 5s) {
  tab = open_tab("/")
  tab.press("3")
  wait(2100ms)
  stopped = speed_and_place(tab)
  expect stopped.0 == ["24"] and heard().size == 4
  tab.type("Throttle", "6")
  wait(3s)
  expect speed_and_place(tab) == stopped and heard().size == 4
  expect tab.value("Throttle") == "6"
  tab.press("z")
  wait(1100ms)
  expect tab.texts(css("#speed")) == ["48"]
  expect heard()[..8].map(hit => hit.volume)
    == [0.7272, 0.3809, 0.7272, 0.5333, 0.7272, 0.3809, 0.7272, 0.5333]
}

test "each axle clacks on the joints that are really under it, lap after lap" {
  set_time_limit(120s)
  (digit, time) = each((2, 40s), (8, 12s))
  tab = open_tab("/?ride=prairie4.coast4-0-boxcar")
  tab.set_frame_rate(11)
  tab.press("{digit}")
  wait(time)
  expect offsets_heard()[..6] == [8, 72, 32, 48, 8, 72]
  expect offsets_heard()[32..64] == offsets_heard()[..32]

  // The train is at its speed by the 16th clack, which is 192 feet along.
  feet = [200, 216, 224, 240, 264, 264, 288, 304, 328, 328, 352, 368, 392, 392, 416, 432, 456, 456]
  for i, foot in feet {
    expect F64(heard()[16 + i].time - heard()[16].time).is_near(ms_to_go(foot - 200, digit), 1.0)
  }
}

// At the fourth notch, the nose is at 46.93 feet for each second, less 31.3 for pulling away.
fn set_off_on_two_tracks() -> BrowserTab { set_off("prairie4.coast4-0-boxcar", 4) }

test "an example and a swap keep the nose's distance into the lap, less whole laps" {
  set_time_limit(120s)
  tab = set_off_on_two_tracks()

  // The nose is at 400 feet, which is 16 into the example's lap, and then 16 into this one.
  wait(9200ms)
  before = heard().size
  tab.click("Hear Shuffle")
  tab.click("Back to my train")
  expect heard().size == before
  wait(1300ms)
  expect offsets_heard()[before..] == [32, 48, 8, 72]
}

// The clacks of the next while: each one's axle, and the feet that it comes after the first.
fn next_clacks(time: Duration) -> List<(Int, Int)> {
  before = heard().size
  wait(time)
  hits = heard()[before..]
  hits.map(hit => (offset_of(hit), feet_gone(hit, 4, since: hits[0].time)))
}

test "a section that's cut short in the second lap leaves the nose as far into the lap" {
  set_time_limit(120s)
  tab = set_off_on_two_tracks()

  // The nose is at 548 feet, and the next clack is 104 into the lap.
  wait(12_350ms)
  before = heard().size
  tab.click("Remove a rail")
  tab.click("Remove a rail")
  expect heard().size == before
  expect next_clacks(1600ms) == [(8, 0), (72, 16), (32, 24), (48, 40), (8, 64), (72, 64)]
}

test "a section that's removed from under the train takes whole laps off" {
  set_time_limit(120s)
  tab = set_off_on_two_tracks()

  // The nose is at 400 feet, and then at 16, so the next clack is at 24.
  wait(9200ms)
  before = heard().size
  tab.click("Remove section 2")
  expect heard().size == before and tab.address() == "/?ride=prairie-0-boxcar"
  expect next_clacks(140ms).is_empty()
  expect next_clacks(600ms) == [(72, 0), (32, 8), (48, 24)]
}

test "from the top keeps the speed, makes no clack, and plays the first bar's clacks again" {
  set_time_limit(120s)
  tab = set_off_on_two_tracks()
  wait(8s)
  before = heard().size
  expect marked_bar(tab) == ["7"]
  tab.click("From the top")
  expect marked_bar(tab) == ["1"] and tab.texts(css("#speed")) == ["32"] and heard().size == before

  // The first clacks are 8 feet on, which takes 0.17 seconds.
  expect next_clacks(140ms).is_empty() and marked_bar(tab) == ["1"]
  expect next_clacks(1500ms) == [(8, 0), (72, 0), (32, 24), (48, 40), (8, 48), (72, 64)]
  expect marked_bar(tab) == ["2"]
}

test "from the top puts a standing train back too, and leaves an example an example" {
  tab = open_tab("/")
  tab.set_frame_rate(20)
  start = speed_and_place(tab)
  tab.click("Hear Shuffle")
  wait(3s)
  tab.key_down("b")
  wait(1s)
  expect speed_and_place(tab) != start
  tab.click("From the top")
  expect speed_and_place(tab) == start and tab.is_enabled("Back to my train")
}

fn feet_heard(notch: Int) -> List<Int> { heard().map(hit => feet_gone(hit, notch)) }

// Each accented clack so far: how far the train had gone, and the axle's offset.
fn accents(notch: Int, seat: Int = 0) -> List<(Int, Int)> {
  heard()
    .filter(hit => hit.is_accented)
    .map(hit => (feet_gone(hit, notch), offset_of(hit, seat: seat)))
}

test "the switch accents a shuffle's downbeats at any speed, and leaves its clacks as they were" {
  (digit, time) = each((2, 5s), (8, 2550ms))
  tab = set_off("prairie-0-boxcar", digit, is_accented: true)
  wait(time)
  expect feet_heard(digit) == [8, 24, 32, 48, 56, 72, 80, 96, 104]
  expect offsets_heard() == [8, 72, 32, 48, 8, 72, 32, 48, 8]
  expect accents(digit) == [(8, 8), (56, 8), (104, 8)]
  expect tab.texts(css("#feel")) == ["Shuffle"]
}

test "a tresillo's accents are the boxcar's, and not the two clacks that land together" {
  _ = set_off("coast-44-boxcar", 4, is_accented: true)
  wait(4600ms)
  expect feet_heard(4)[..3] == [8, 8, 32]
  expect accents(4, seat: 44) == [(48, 48), (112, 48), (176, 48)]
}

test "a bar with no name is accented from the engine, until the switch is turned off" {
  is_turned_off = each(false, true)
  tab = set_off("forest-0-boxcar", 4, is_accented: true)

  // The nose is at 60 feet.
  wait(1950ms)
  if is_turned_off { tab.click(accent_switch) }
  wait(550ms)
  expect feet_heard(4) == [8, 12, 32, 36, 44, 48, 68, 72, 80, 84]
  expect accents(4) == [(8, 8), (44, 8), (80, 8)][..if is_turned_off { 2 } else { 3 }]
}

test "the switch takes effect at speed, and makes no sound of its own" {
  tab = set_off("prairie4.coast4-0-boxcar", 4)

  // The nose is at 53 feet, just short of the second bar.
  wait(1800ms)
  before = heard()
  tab.click(accent_switch)
  expect heard() == before and before.size == 4 and accents(4).is_empty()
  expect Speaker.hiss.calls.is_empty() and Speaker.set_horn.calls.is_empty()
  wait(150ms)
  expect accents(4) == [(56, 8)]
}

test "the accent moves from bar to bar, on every lap, and isn't shared with another axle" {
  set_time_limit(120s)
  _ = set_off("prairie4.coast4-0-boxcar", 8, is_accented: true)
  wait(10_900ms)
  lap = [(8, 8), (56, 8), (104, 8), (152, 8), (200, 8), (304, 48), (368, 48), (432, 48)]
  expect accents(8) == lap + lap.map(((feet, offset)) => (feet + 448, offset))
}

test "in a fill, just one of the downbeat axle's clacks is accented" {
  _ = set_off("forest1.prairie2-0-tanker-caboose-ore", 4, is_accented: true)

  // The third bar is from 92 to 140 feet, and the axle that's 96 feet back clacks twice in it.
  wait(3600ms)
  expect heard().filter(hit => offset_of(hit) == 96).map(hit => feet_gone(hit, 4)) == [48, 96, 132]
  expect accents(4).filter(((gone, _)) => gone >= 92) == [(96, 96)]
}

test "a clack before the engine's first is accented if it's the last bar's downbeat" {
  tab = set_off("prairie2.forest4-0-coach", 1, is_accented: true)

  // The last bar's downbeat is 30 feet into its 36, and the engine first clacks at 8 feet.
  wait(700ms)
  expect accents(1) == [(2, 74)]
  tab.click("From the top")
  wait(500ms)
  expect heard().filter(hit => hit.is_accented).map(hit => offset_of(hit)) == [74, 74]
}

test "the accents follow a change of cars, and a change of route" {
  tab = set_off("prairie-0-boxcar", 4, is_accented: true)

  // The nose is at 53 feet, and then at 147.
  wait(1800ms)
  tab.click("Couple Tanker")
  wait(2s)
  tab.click("Uncouple car 2, Tanker")
  tab.click("Coast, 64 ft rails")
  wait(2100ms)
  expect accents(4) == [(8, 8), (84, 84), (132, 84), (176, 48), (240, 48)]
}
