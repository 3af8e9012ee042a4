import random
import test_tabs { BrowserTab, becomes_true, css, open_tab, role, wait }
import ../audio/listener { Listener }
import ../audio/speaker { Speaker }
import ../helpers { accent_switch, marked_bar, middle, open_on, playhead }
import ../rules/link
import ../rules/naming
import ../rules/route { Route, Section }
import ../rules/setup { Setup }
import ../rules/stock { Car }
import ../rules/track { Track }
import ../rules/train { Train }
import ../rules/tune

with test_tabs, Speaker = Listener {}

// An attribute of the dots for the axles at these offsets.
fn dots(tab: BrowserTab, name: Str, offsets: [Int]) -> List<Text> {
  offsets.map(offset => tab.attribute(css("#note-{offset}"), name) else "missing")
}

test "each axle has a dot at its place in the bar, as large as it is loud" {
  tab = open_tab("/")

  // The axles are 0, 24, 40 and 64 feet behind the first, and a foot of a 48 ft rail is 12 wide.
  expect dots(tab, "cx", [8, 32, 48, 72]) == ["0", "288", "480", "192"]
  expect tab.name_of(css(".score > svg")) == "Clacks at 0, 16, 24, 40 feet into the bar"

  // They're 12, 12, 28 and 52 feet from the seat.
  expect dots(tab, "r", [8, 32, 48, 72]) == ["12.8", "12.8", "11", "9.3"]
  expect tab.texts(css(".lane text")) == ["Engine", "Boxcar"]
  expect tab.texts(css(".ruler text")) == ["0 ft", "12 ft", "24 ft", "36 ft", "48 ft"]
  expect tab.texts(css("#legend"))[0].starts_with("4 clacks in each 48 ft bar.")
  expect tab.texts(css("#fit")) == ["Dead on"]
}

test "a shuffle is written as two triplets" {
  tab = open_tab("/")
  expect tab.count(css(".score .head")) == 4
  for x in [0, 192, 288, 480] { expect tab.count(css(".score .head[cx='{x}']")) == 1 }
  expect tab.count(css(".score .triplet")) == 2 and tab.count(css(".score .flag")) == 2
}

test "the bar starts at the axle that plays the pattern's first note" {
  tab = open_tab("/")
  tab.click("Quarry, 32 ft rails")

  // A gallop starts with its long note, which is the boxcar's first axle.
  expect dots(tab, "cx", [8, 32, 48, 72]) == ["432", "288", "0", "432"]
  expect tab.count(css(".score .head")) == 3 and tab.count(css(".score .beam")) == 3
}

test "two trains that clack out the same loop have the same name" {
  tab = open_tab("/?ride=coast-20-hopper-ore-ore-logs")
  expect tab.texts(css("#feel")) == ["Gallop"]
  tab.visit("/?ride=coast-20-logs-tanker-tanker")
  expect tab.texts(css("#feel, .tracks [aria-pressed=true] small")) == ["Gallop", "Gallop"]
  expect tab.name_of(css(".score > svg"))
    == "Clacks at 0, 12, 14, 20, 32, 36, 38, 44, 52, 60 feet into the bar"
}

test "a tie goes to the feel that's earlier in the book, in a forecast too" {
  (ride, car, feel) =
    each(("coast-20-logs", "Hopper", "Cinquillo"), ("summit-20-coach", "Coach", "Shuffle"))
  tab = open_tab("/?ride={ride}")
  expect tab.texts(css("[aria-label='Couple {car}'] small")) == [feel]
  tab.click("Couple {car}")
  expect tab.texts(css("#feel")) == [feel]
}

test "a near miss says how far off it is" {
  tab = open_tab("/")
  tab.click("Uncouple car 1, Boxcar")
  tab.click("Couple Log car")
  tab.click("Coast, 64 ft rails")

  // A tresillo falls at 0, 24 and 48 feet, so two clacks are 2 feet of the 64 early.
  expect tab.name_of(css(".score > svg")) == "Clacks at 0, 22, 24, 46 feet into the bar"
  expect tab.texts(css("#feel, #fit")) == ["Tresillo", "Off by up to 3.1% of the bar"]
}

test "a bar that has no name is still written out" {
  tab = open_tab("/")
  tab.click("Summit, 72 ft rails")
  expect tab.texts(css("#fit")) == ["Too far from every stored pattern"]
  for x in [0, 192, 320, 512] { expect tab.count(css(".score .head[cx='{x}']")) == 1 }
}

test "any setup's bar is named and written out, with all its axles" (
  train: Train,
  track: Track,
  feet: u16,
) {
  set_time_limit(5m)
  place = Int(feet) % (train.length() + 1)
  tab = open_tab("/?ride={link.write(Setup(train, route.plain(track), place))}")
  named = naming.name_feel(train, track)
  expect tab.texts(css("#feel")) == [named?.pattern.feel.label else "No name"]

  offsets = train.axles().map(axle => Int(axle.offset))
  downbeat = named?.downbeat_foot else 8
  ticks = offsets.map(offset => (offset - downbeat).floor_mod(track.rail) * 576 / track.rail)
  expect tab.count(css(".lane circle")) == offsets.size
  expect dots(tab, "cx", offsets) == ticks.map(tick => "{tick}")
  for i, radius in dots(tab, "r", offsets) {
    volume = 32.0 / F64(32 + (offsets[i] - place).abs())
    expect (radius.to_float() else 0.0).is_near(15.0 * volume.sqrt(), 0.06)
  }

  heads = if named is some(fit) { fit.pattern.notes.map(note => Int(note)) } else { ticks }
  expect tab.count(css(".score .head")) == heads.size
  for x in heads {
    expect tab.count(css(".score .head[cx='{x}']")) == heads.count(it => it == x)
  }
}

// Expects this many dots in each lane, from the engine's down. They're all inside it, and large
// enough to see, and no two touch.
fn expect_countable(tab: BrowserTab, counts: [Int]) {
  drawn = tab.bounding_boxes(css(".lane circle"))
  expect drawn.size == counts.sum() and drawn.all(dot => dot.width >= 3.5)
  lanes = tab.bounding_boxes(css(".lane rect"))
  expect counts == lanes.map(
    lane => drawn.count(
      dot => lane.y - 0.5 <= dot.y and dot.y + dot.height <= lane.y + lane.height + 0.5
    )
  )
  for index, dot in drawn {
    for other in drawn[..index] {
      (here, there) = (middle(dot), middle(other))
      expect (here.x - there.x).hypot(here.y - there.y) > (dot.width + other.width) / 2.0
    }
  }
}

test "two axles of one car that land together have a dot each, at their foot" {
  tab = open_tab("/?ride=quarry-64-hopper")
  expect tab.texts(css("#feel")) == ["Straight"]
  expect_countable(tab, [2, 4])

  // A foot is 18 wide.
  expect dots(tab, "cx", [8, 32, 48, 56, 72, 80]) == [0, 24, 8, 16, 0, 8].map(foot => "{18 * foot}")
  tab.visit("/?ride=quarry-20-diner")
  expect tab.texts(css("#feel")) == ["Polka"]
  expect_countable(tab, [2, 6])
  expect dots(tab, "cx", [48, 80, 52, 84]) == [8, 8, 12, 12].map(foot => "{18 * foot}")
}

test "five diners have all their 32 dots, on a desk and on a phone" {
  tab = open_tab("/?ride=quarry-20-diner-diner-diner-diner-diner")
  tab.resize(each(1366, 390), 800)
  expect_countable(tab, [2, 6, 6, 6, 6, 6])
}

// Every bar of these routes is a fill. Half of the cars are those with the most axles.
test "every clack can be counted, in any bar of any tune, and the drawing keeps its size" {
  set_time_limit(5m)
  var rng = random.new(each(u64(1), 2, 3, 4))
  tab = open_tab("/")
  tab.resize(390, 800)
  crowded: List<Car> = [:hopper, :coach, :diner]
  for _ in 0..4 {
    cars = List.filled_by(1 + rng.below(5), _ => {
      if rng.below(2) == 0 { crowded[rng.below(3)] } else { stock.cars[rng.below(8)] }
    })

    sections = List.filled_by(4, _ => Section { track: Track.all[rng.below(5)], rails: 1 })
    (train, laid) = (Train { cars }, Route { sections })
    tab.visit("/?ride={link.write(Setup(train, laid, rng.below(train.length())))}")
    tab.set_frame_rate(10)
    height = tab.bounding_box(css(".score > svg")).height
    tab.press("8")
    for index, bar in tune.write(train, laid) {
      expect becomes_true(5s, () => marked_bar(tab) == ["{index + 1}"])
      counts =
        train.units().map(unit => Int(bar.notes.count(note => note.axle.unit == unit.number)))
      expect_countable(tab, counts)
      expect tab.bounding_box(css(".score > svg")).height == height
    }
  }
}

test "a coach's two clacks that are 2 feet apart in a long bar don't touch" {
  tab = open_tab("/?ride=summit1.quarry1-50-coach")
  expect_countable(tab, [2, 7])
}

// The name, the book's highlight, the tempo and the large bar's clacks.
fn followers(tab: BrowserTab) -> List<Text> {
  tab.texts(css("#feel, #tempo, .ticket[aria-current=true] strong"))
    + [tab.name_of(css(".score > svg"))]
}

test "the large bar, its name, the book and the tempo follow the bar that's playing" {
  tab = open_tab("/?ride=prairie4.coast4-20-boxcar")
  tab.set_frame_rate(20)
  expect followers(tab) == ["0", "Swing", "Swing", "Clacks at 0, 0, 24, 40 feet into the bar"]
  tab.press("4")

  // The sound gets to bar 2 after 1.96 seconds, to bar 5 after 5.03, and to bar 6 after 6.39.
  wait(1900ms)
  expect tab.texts(css("#feel")) == ["Swing"]
  wait(150ms)
  expect followers(tab) == ["59", "Shuffle", "Shuffle", "Clacks at 0, 16, 24, 40 feet into the bar"]
  wait(3100ms)
  expect followers(tab) == ["44", "No name", "Clacks at 0, 16, 24, 40 feet into the bar"]
  wait(1400ms)
  expect followers(tab)
    == ["44", "Tresillo", "Tresillo", "Clacks at 0, 24, 24, 48 feet into the bar"]
  expect tab.texts(css("#legend"))[0].starts_with("4 clacks in this 64 ft bar.")
  expect tab.texts(css(".ruler text")).last() == "64 ft"
}

test "the large bar has each of an axle's clacks in a fill, or none, and lights just one" {
  tab = open_tab("/?ride=summit1.quarry2-20-boxcar")
  expect followers(tab) == ["0", "No name", "Clacks at 0, 0, 8, 24, 32, 40, 64 feet into the bar"]
  expect tab.count(css(".score .head")) == 7 and tab.count(css(".lane.paint-boxcar circle")) == 5
  tab.press("2")

  // The rear axle's second clack is 32 feet into the bar, and a foot is 8 wide.
  wait(2200ms)
  expect tab.count(css(".lane .lit")) == 1 and tab.attribute(css(".lane .lit"), "cx") == "256"
  expect 256.0 < playhead(tab) < 272.0
  wait(1800ms)
  expect followers(tab) == ["44", "Heartbeat", "Heartbeat", "Clacks at 0, 24 feet into the bar"]
  expect tab.count(css(".lane.paint-boxcar circle")) == 0
  wait(1400ms)
  expect followers(tab) == ["44", "Gallop", "Gallop", "Clacks at 0, 16, 24 feet into the bar"]
}

test "a screen reader isn't told each bar's name as a tune plays" {
  (ride, told) = each(("prairie4.coast4", "off"), ("prairie", "polite"))
  tab = open_tab("/?ride={ride}-20-boxcar")
  expect tab.attribute(css(".score header"), "aria-live") == "polite"
  tab.press("1")
  expect tab.attribute(css(".score header"), "aria-live") == told
}

test "the controls below the large bar keep still as its name changes" {
  set_time_limit(120s)
  tab = open_tab("/?ride=coast3.summit1.forest2-20-hopper")
  tab.resize(each(340, 390, 600, 1000), 800)
  tab.set_frame_rate(10)
  tab.press("8")
  place = tab.bounding_box("Add a section")
  var names = Set<Text>()
  for _ in 0..16 {
    wait(330ms)
    _ = names.add(tab.texts(css("#feel"))[0])
    expect tab.bounding_box("Add a section") == place
  }

  expect names.has("Cinquillo") and names.has("No name") and names.size > 2
}

test "the accent's switch works by mouse, keyboard and touch, and starts off" {
  tab = open_on(:phone, "/")
  expect tab.count(role(:switch, accent_switch)) == 1 and not tab.is_checked(accent_switch)
  tab.click(accent_switch)
  expect tab.is_checked(accent_switch)
  tab.press_in(accent_switch, "space")
  expect not tab.is_checked(accent_switch)
  tab.tap(css(".accent-switch"))
  expect tab.is_checked(accent_switch) and tab.value("Throttle") == "0"
}

test "the accent's switch is no part of the setup" {
  tab = open_tab("/?ride=prairie-0-boxcar")
  tab.set_frame_rate(10)
  tab.click("Hear Polka")
  address = tab.address()
  tab.click(accent_switch)
  wait(1s)
  expect tab.address() == address and tab.texts(css("#stamp-count")) == ["0 of 16 found."]
  for label in ["Back to my train", "Hear Waltz", "Couple Tanker", "My other train"] {
    tab.click(label)
    expect tab.is_checked(accent_switch)
  }

  tab.reload()
  expect not tab.is_checked(accent_switch)
}
