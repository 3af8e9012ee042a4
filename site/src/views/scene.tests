import test_tabs { BrowserTab, css, open_tab, wait }
import ../audio/listener { Listener, heard }
import ../audio/speaker { Speaker }
import ../helpers { playhead }

with test_tabs, Speaker = Listener {}

test "the picture has the train's vehicles, and a joint at the end of every rail" {
  tab = open_tab("/")
  tab.click("Couple Ore car")
  tab.click("Coast, 64 ft rails")
  expect tab.name_of(css(".train > svg")) == "A train: Engine, Boxcar, Ore car"
  expect tab.attribute(css(".unit:has(.paint-ore)"), "transform") == "translate(80 0)"
  expect [-64, 0, 48, 64, 128].map(x => tab.count(css(".joint[d^='M{x} ']"))) == [1, 1, 0, 1, 1]
}

test "a wheel and its dot light up as the joint and the playhead reach them" {
  tab = open_tab("/")
  tab.press("1")

  // The first axle gets to its joint after 0.85 seconds, and is heard a tenth later.
  wait(900ms)
  expect tab.count(css(".spark, .lane .lit")) == 0
  wait(100ms)
  expect tab.attribute(css(".spark"), "cx") == "8"
  expect tab.attribute(css(".lane .lit"), "id") == "note-8"
  expect tab.count(css("#rails[transform^='translate(8.']")) == 1
  expect 0.0 < playhead(tab) < 12.0
  wait(300ms)
  expect tab.count(css(".spark, .lane .lit")) == 0
}

test "axles that land together light up together" {
  tab = open_tab("/?ride=quarry-20-boxcar")
  tab.press("1")
  wait(1s)
  expect tab.count(css(".spark")) == 2 and tab.count(css("#note-8.lit, #note-72.lit")) == 2
}

test "moving the seat changes which axle is loudest, and leaves the feel" {
  tab = open_tab("/")
  tab.type("Seat", "72")
  expect tab.attribute("Seat", "aria-valuetext") == "Boxcar, 72 ft from the front"
  expect tab.attribute(css("#note-72"), "r") == "15" and tab.texts(css("#feel")) == ["Shuffle"]
  tab.press("4")
  wait(1800ms)
  expect heard().map(hit => hit.volume) == [0.3333, 1.0, 0.4444, 0.5714]
}

test "the seat goes to the tail of the longest train, and stays there on another track" {
  tab = open_tab("/?ride=summit-0-diner-diner-diner-diner-diner")
  tab.type("Seat", "300")
  tab.click("Quarry, 32 ft rails")
  expect tab.attribute("Seat", "aria-valuetext") == "Diner, 300 ft from the front"
}

test "a click on the train takes that seat, which stays aboard when its car goes" {
  tab = open_tab("/")
  tab.point_at("Seat", 8.0 + 60.0 * 7.0, 100.0)
  tab.pointer_down()
  tab.pointer_up()
  expect tab.value("Seat") == "60"
  marker = tab.bounding_box(css(".seat"))
  expect (marker.x + marker.width / 2.0).is_near(tab.bounding_box(css(".train")).x + 420.0, 1.0)
  tab.click("Uncouple car 1, Boxcar")
  expect tab.attribute("Seat", "aria-valuetext") == "Engine, 40 ft from the front"
}

// How many feet the rails have slid since the nose passed a joint.
fn slide(tab: BrowserTab) -> F64 {
  transform = tab.attribute(css("#rails"), "transform") else ""
  transform.replace("translate(", "").cut(' ').0.to_float() else panic("the rails have no place")
}

test "the rails and the playhead follow another track, and a downbeat that isn't the engine's" {
  tab = open_tab("/?ride=quarry-20-boxcar")
  tab.press("3")
  wait(2200ms)

  // The sound has got to 56.3 feet, less a frame or two. The downbeat was at 48, and a foot of the
  // bar is 18 wide.
  expect 23.1 < slide(tab) < 24.4
  expect 7.1 < playhead(tab) / 18.0 < 8.4
}

// How far behind the nose each of the joints that are within 100 feet of it is drawn.
fn joints_near(tab: BrowserTab) -> List<Int> {
  var joints = List<Int>()
  for index in 0..tab.count(css(".joint")) {
    path = tab.attribute(css("#rails > :nth-child({3 + 2 * index})"), "d") else ""
    x = (path.replace("M", "").cut(' ').0.to_float() else 0.5) + slide(tab)
    if x.abs() <= 100.0 { joints.push(x.floor().to_int() else 999) }
  }

  joints
}

test "the picture has the route's real joints, and the country of the bar that's playing" {
  tab = open_tab("/?ride=summit1.quarry2-20-boxcar")
  expect joints_near(tab) == [-72, 0, 32, 64] and tab.count(css(".landscape.summit")) == 1
  tab.press("3")

  // The sound has got to 91.5 feet, and the joints are at 0, 72, 104 and 136.
  wait(3210ms)
  expect joints_near(tab) == [-45, -13, 19, 91] and tab.count(css(".landscape.quarry")) == 1
}
