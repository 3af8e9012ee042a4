// Keeping the beat, whatever the speed, the frames and the sound are doing.
import test_tabs { css, open_tab, wait }
import ../audio/listener { Listener, heard, interrupted }
import ../audio/speaker { Hit }
import ./listening { ms_to_go, offset_of, speed_and_place }

with test_tabs, Speaker = Listener {}

// The shuffle's clacks are 16, 8, 16 and 8 feet apart. The train takes 70 feet to reach the sixth
// notch's speed, so the gaps are timed from the sixth clack, which is at 72.
fn expect_shuffle(hits: [Hit], notch: Notch) {
  expect hits.size >= 8
  for i, hit in hits {
    expect hit.vehicle == if i % 2 == 0 { :engine } else { :boxcar }
    if i <= 5 { continue }
    feet = if i % 2 == 0 { 8 } else { 16 }
    expect (F64(hit.time - hits[i - 1].time) - ms_to_go(feet, notch)).abs() < 1.0
  }
}

test "the speaker gets the same shuffle at each steady speed, however often frames come" {
  digit = each(3, 6)
  tab = open_tab("/")
  tab.set_frame_rate(each(13, 60))
  tab.press("{digit}")
  wait(5s)
  expect_shuffle(heard(), digit)
}

test "a page that keeps stalling neither drops clacks nor bunches them" {
  tab = open_tab("/")
  tab.set_frame_rate(2)
  tab.press("3")
  wait(25s)
  expect_shuffle(heard(), 3)
  expect Speaker.play.calls.all(call => call.args.hits.size == 1)
}

test "the beat goes on while the tab is hidden" {
  tab = open_tab("/")
  tab.press("3")
  wait(1s)
  tab.hide()
  wait(4s)
  tab.show()
  wait(900ms)

  // Pulling away costs half a second, so the nose has gone 190 feet. The 16th clack is at 192.
  expect heard().size == 15
  expect_shuffle(heard(), 3)
}

test "stopping and starting repeats no clack, and skips none" {
  tab = open_tab("/")
  wait(1s)
  expect heard().is_empty()
  tab.press("4")
  expect not Speaker.wake.calls.is_empty()
  for _ in 0..8 {
    wait(700ms)
    tab.key_down("b")
    wait(700ms)
    tab.key_up("b")
  }

  // The four axles are 12, 52, 12 and 28 feet from the seat, and only the first is ahead of it.
  expect heard().size >= 8
  for i, hit in heard() {
    expect hit.volume == [0.7272, 0.3809, 0.7272, 0.5333][i % 4]
    expect (hit.pan < 0.0) == (i % 4 == 0)
  }
}

test "changing the train or the track makes no clack, and the next ones follow the change" {
  tab = open_tab("/")
  tab.press("3")

  // The nose is at 52.8 feet, having clacked at 8, 24, 32 and 48.
  wait(2s)
  tab.click("Uncouple car 1, Boxcar")
  tab.click("Couple Ore car")
  tab.click("Quarry, 32 ft rails")
  expect heard().size == 4

  // By 81 feet, it has clacked at 56, 64, 72 and 76.
  wait(800ms)
  expect heard()[4..].map(hit => hit.vehicle) == [:ore, :engine, :engine, :ore]
}

test "two axles that land together both sound" {
  tab = open_tab("/?ride=quarry-8-boxcar")
  tab.press("1")

  // The axles at 8 and 72 feet are just two rails apart.
  wait(1s)
  expect heard() == [
    Hit { vehicle: :engine, time: 848, volume: 1.0, pan: 0.0 },
    Hit { vehicle: :boxcar, time: 848, volume: 0.3333, pan: 0.5 },
  ]
}

// An axle that's `offset` feet back meets a joint when the nose has gone this many feet.
data Crossing { foot: Int, offset: Int }

fn crossings_of_five_diners(rail: Int, feet: Int) -> List<Crossing> {
  var offsets: List<Int> = [8, 32], crossings = List<Crossing>()
  for front in 40..300 by 52 {
    offsets.extend([8, 12, 16, 36, 40, 44].map(place => front + place))
  }

  for foot in 1..=feet {
    for offset in offsets {
      if (foot - offset) % rail == 0 { crossings.push(Crossing { foot, offset }) }
    }
  }

  crossings
}

test "at full speed every axle of the longest train is heard, however many a frame brings" {
  set_time_limit(120s)
  (track, rail, frames) = each(("quarry", 32, 60), ("forest", 36, 11), ("summit", 72, 25))
  tab = open_tab("/?ride={track}-0-diner-diner-diner-diner-diner")
  tab.set_frame_rate(frames)
  tab.press("8")

  // It reaches 93.87 feet a second at 126 feet, and by now has gone 344, less a frame or two.
  wait(5s)
  hits = heard()
  due = crossings_of_five_diners(rail, 344)
  expect crossings_of_five_diners(rail, 326).size <= hits.size <= due.size

  steady = crossings_of_five_diners(rail, 126).size
  for i, hit in hits {
    expect hit.vehicle == if due[i].offset < 40 { :engine } else { :diner }
    expect offset_of(hit) == due[i].offset
    if i < steady { continue }
    ms = ms_to_go(due[i].foot - due[steady].foot, 8)
    expect (F64(hit.time - hits[steady].time) - ms).abs() < 1.0
  }
}

test "a hidden tab keeps the tempo" {
  tab = open_tab("/")
  tab.press("8")
  tab.hide()

  // The nose has gone 813 feet, less a step of the timer. The 67th clack is at 800, and the next
  // at 816.
  wait(10s)
  expect heard().size == 67
}

test "time spent standing gives the train no head start" {
  tab = open_tab("/")
  wait(5s)
  tab.press("1")
  wait(840ms)
  expect heard().is_empty()
  wait(40ms)
  expect heard().size == 1
}

test "a waiting train keeps its place and speed, and then obeys the controls that were set"
    with Speaker = interrupted(2s, 5s) {
  tab = open_tab("/")
  tab.press("3")
  wait(2100ms)
  stopped = speed_and_place(tab)
  expect stopped.0 == ["24"] and heard().size == 4
  tab.type("Throttle", "6")
  wait(3s)
  expect speed_and_place(tab) == stopped and heard().size == 4
  expect tab.value("Throttle") == "6"
  tab.press("z")
  wait(1100ms)
  expect tab.texts(css("#speed")) == ["48"]
  expect heard()[..8].map(hit => hit.volume)
    == [0.7272, 0.3809, 0.7272, 0.5333, 0.7272, 0.3809, 0.7272, 0.5333]
}
