import test_tabs { BrowserTab, css, open_tab, wait }
import ../audio/listener { Listener }
import ../audio/speaker { Speaker }
import ../helpers { accent_switch, marked_bar }

with test_tabs, Speaker = Listener {}

fn bars_listed(tab: BrowserTab) -> List<Text> {
  numbers = tab.texts(css(".sheet .bar-number"))
  names = tab.texts(css(".sheet li strong"))
  List.filled_by(
    names.size,
    i => "{numbers[i]} {names[i]}: {tab.name_of(css(".sheet li:nth-child({i + 1}) svg"))}",
  )
}

test "the whole lap is written out, with each bar's number, name and clacks" {
  tab = open_tab("/?ride=prairie4.coast4-20-boxcar")
  expect tab.texts(css("#lap")) == ["A lap is 448 ft, with 32 clacks in 8 bars."]
  expect bars_listed(tab) == [
    "1 Swing: Clacks at 0, 0, 24, 40 feet of 48",
    "2 Shuffle: Clacks at 0, 16, 24, 40 feet of 48",
    "3 Shuffle: Clacks at 0, 16, 24, 40 feet of 48",
    "4 Shuffle: Clacks at 0, 16, 24, 40 feet of 48",
    "5 No name: Clacks at 0, 16, 24, 40 feet of 64",
    "6 Tresillo: Clacks at 0, 0, 24, 40 feet of 64",
    "7 Tresillo: Clacks at 0, 0, 24, 40 feet of 64",
    "8 Tresillo: Clacks at 0, 0, 24, 40 feet of 64",
  ]
  tab.click("Remove section 1")
  tab.click("Couple Ore car")
  expect tab.texts(css("#lap")) == ["A lap is 256 ft, with 24 clacks in 4 bars."]
  tab.visit("/?ride=prairie4-20-boxcar")
  expect tab.texts(css(".sheet li strong")) == ["Shuffle", "Shuffle", "Shuffle", "Shuffle"]
}

test "a lap of one rail is one bar" {
  tab = open_tab("/?ride=quarry1-20")
  expect tab.texts(css("#feel, #lap")) == ["Heartbeat", "A lap is 32 ft, with 2 clacks in 1 bar."]
}

test "each clack has a dot of its vehicle's color, and none hides another" {
  tab = open_tab("/?ride=summit1.quarry2-20-boxcar")
  expect tab.count(css(".sheet circle")) == 12

  // A foot is 4 wide. The gallop is drawn from its beginning, and not from its downbeat.
  for (bar, vehicle, foot, y) in [
    (1, "engine", 0, 0), (1, "engine", 24, 0), (1, "boxcar", 8, 0), (1, "boxcar", 40, 0),
    (1, "boxcar", 0, -9), (1, "boxcar", 32, 0), (1, "boxcar", 64, 0), (2, "engine", 0, 0),
    (2, "engine", 24, 0), (3, "engine", 0, 0), (3, "engine", 24, 0), (3, "boxcar", 8, 0),
  ] {
    expect tab.count(css(".sheet li:nth-child({bar}) .paint-{vehicle}[cx='{4 * foot}'][cy='{y}']"))
      == 1
  }
}

test "the mark is on bar 1 until the engine clacks, and then follows the sound round the lap" {
  tab = open_tab("/?ride=quarry1.forest1-20-diner-diner")
  expect tab.texts(css("#lap")) == ["A lap is 68 ft, with 28 clacks in 2 bars."]
  expect tab.texts(css(".sheet li strong")) == ["Straight", "Triplets"]
  tab.set_frame_rate(20)
  tab.press("1")

  // The front axle is heard at 8, 40 and 76 feet, after 0.95, 3.68 and 6.74 seconds.
  for (ms, bar) in [(0, "1"), (500, "1"), (3150, "1"), (100, "2"), (2950, "2"), (100, "1")] {
    wait(Duration.from_ms(ms))
    expect marked_bar(tab) == [bar]
  }
}

test "a change just after the lap has come round leaves the mark on the last bar" {
  tab = open_tab("/?ride=quarry2-20")
  tab.set_frame_rate(20)
  tab.press("1")

  // The nose is 4 feet into the second lap, and the sound is a foot behind it.
  wait(6s)
  tab.click("Add a rail")
  expect marked_bar(tab) == ["3"]
  wait(600ms)
  expect marked_bar(tab) == ["1"]
}

const largest = "/?ride=summit8.quarry8.coast8.forest8.summit8.quarry8.prairie8.quarry8-150-diner-diner-diner-diner-diner"

test "the longest tune is all there on a phone, and nothing scrolls sideways" {
  set_time_limit(120s)
  tab = open_tab(largest)
  tab.resize(each(340, 390), 800)
  expect tab.texts(css("#lap")) == ["A lap is 3,104 ft, with 2,048 clacks in 64 bars."]
  expect tab.count(css(".sheet li")) == 64 and tab.count(css(".sheet circle")) == 2048
  expect tab.is_disabled("Add a section")
  expect not tab.overflows_horizontally(css("html, .panel, .sheet li, .sections, .rails"))
}

// Expects just one mark in each bar, round the dot of this vehicle that's this far across.
fn expect_accents(tab: BrowserTab, dots: [(Text, Int)]) {
  expect tab.count(css(".sheet .accent")) == dots.size
  for index, (vehicle, x) in dots {
    bar = ".sheet li:nth-child({index + 1})"
    expect tab.attribute(css("{bar} .accent"), "transform") == "translate({x} 0)"
    expect tab.count(css("{bar} .paint-{vehicle}[cx='{x}'][cy='0']")) == 1
  }
}

test "while the switch is on, each bar's downbeat is marked, and nothing sounds" {
  tab = open_tab("/?ride=prairie4.coast4-20-boxcar")
  unmarked = bars_listed(tab)
  expect_accents(tab, [])
  tab.click(accent_switch)

  // A foot is 4.5 wide. In bar 1, the boxcar's dot is piled on the engine's.
  expect_accents(tab, List.filled(5, (Text("engine"), 0)) + List.filled(3, (Text("boxcar"), 180)))
  expect bars_listed(tab)[0] == "{unmarked[0]}, with the engine's at 0 accented"
  expect bars_listed(tab)[5] == "{unmarked[5]}, with the boxcar's at 40 accented"
  expect tab.texts(css("#lap"))[0].ends_with("8 bars. A diamond marks each downbeat.")
  wait(1s)
  expect Speaker.play.calls.is_empty()
  tab.click(accent_switch)
  expect_accents(tab, [])
  expect bars_listed(tab) == unmarked
}

test "the marks follow a change of cars" {
  tab = open_tab("/?ride=prairie-20-boxcar")
  tab.click(accent_switch)
  expect_accents(tab, List.filled(4, (Text("engine"), 0)))
  tab.click("Couple Tanker")

  // A foot is 6 wide.
  expect tab.texts(css("#feel")) == ["Swing"]
  expect_accents(tab, List.filled(4, (Text("tanker"), 28 * 6)))
}

test "the longest tune has a mark in every bar, and still fits a small phone" {
  set_time_limit(120s)
  tab = open_tab(largest)
  tab.resize(340, 800)
  tab.click(accent_switch)
  expect tab.count(css(".sheet .accent")) == 64 and tab.count(css(".sheet circle")) == 2048
  expect not tab.overflows_horizontally(css("html, .panel, .sheet li"))
}
