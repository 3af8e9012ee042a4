// Which clacks the speaker is told to accent.
import test_tabs { css, wait }
import ../audio/listener { Listener, heard }
import ../audio/speaker { Speaker }
import ../helpers { accent_switch }
import ./listening { feet_gone, offset_of, offsets_heard, set_off }

with test_tabs, Speaker = Listener {}

fn feet_heard(notch: Int) -> List<Int> { heard().map(hit => feet_gone(hit, notch)) }

// Each accented clack so far: how far the train had gone, and the axle's offset.
fn accents(notch: Int, seat: Int = 0) -> List<(Int, Int)> {
  heard()
    .filter(hit => hit.is_accented)
    .map(hit => (feet_gone(hit, notch), offset_of(hit, seat: seat)))
}

test "the switch accents a shuffle's downbeats at any speed, and leaves its clacks as they were" {
  (digit, time) = each((2, 5s), (8, 2550ms))
  tab = set_off("prairie-0-boxcar", digit, is_accented: true)
  wait(time)
  expect feet_heard(digit) == [8, 24, 32, 48, 56, 72, 80, 96, 104]
  expect offsets_heard() == [8, 72, 32, 48, 8, 72, 32, 48, 8]
  expect accents(digit) == [(8, 8), (56, 8), (104, 8)]
  expect tab.texts(css("#feel")) == ["Shuffle"]
}

test "a tresillo's accents are the boxcar's, and not the two clacks that land together" {
  _ = set_off("coast-44-boxcar", 4, is_accented: true)
  wait(4600ms)
  expect feet_heard(4)[..3] == [8, 8, 32]
  expect accents(4, seat: 44) == [(48, 48), (112, 48), (176, 48)]
}

test "a bar with no name is accented from the engine, until the switch is turned off" {
  is_turned_off = each(false, true)
  tab = set_off("forest-0-boxcar", 4, is_accented: true)

  // The nose is at 60 feet.
  wait(1950ms)
  if is_turned_off { tab.click(accent_switch) }
  wait(550ms)
  expect feet_heard(4) == [8, 12, 32, 36, 44, 48, 68, 72, 80, 84]
  expect accents(4) == [(8, 8), (44, 8), (80, 8)][..if is_turned_off { 2 } else { 3 }]
}

test "the switch takes effect at speed, and makes no sound of its own" {
  tab = set_off("prairie4.coast4-0-boxcar", 4)

  // The nose is at 53 feet, just short of the second bar.
  wait(1800ms)
  before = heard()
  tab.click(accent_switch)
  expect heard() == before and before.size == 4 and accents(4).is_empty()
  expect Speaker.hiss.calls.is_empty() and Speaker.set_horn.calls.is_empty()
  wait(150ms)
  expect accents(4) == [(56, 8)]
}

test "the accent moves from bar to bar, on every lap, and isn't shared with another axle" {
  set_time_limit(120s)
  _ = set_off("prairie4.coast4-0-boxcar", 8, is_accented: true)
  wait(10_900ms)
  lap = [(8, 8), (56, 8), (104, 8), (152, 8), (200, 8), (304, 48), (368, 48), (432, 48)]
  expect accents(8) == lap + lap.map(((feet, offset)) => (feet + 448, offset))
}

test "in a fill, just one of the downbeat axle's clacks is accented" {
  _ = set_off("forest1.prairie2-0-tanker-caboose-ore", 4, is_accented: true)

  // The third bar is from 92 to 140 feet, and the axle that's 96 feet back clacks twice in it.
  wait(3600ms)
  expect heard().filter(hit => offset_of(hit) == 96).map(hit => feet_gone(hit, 4)) == [48, 96, 132]
  expect accents(4).filter(((gone, _)) => gone >= 92) == [(96, 96)]
}

test "a clack before the engine's first is accented if it's the last bar's downbeat" {
  tab = set_off("prairie2.forest4-0-coach", 1, is_accented: true)

  // The last bar's downbeat is 30 feet into its 36, and the engine first clacks at 8 feet.
  wait(700ms)
  expect accents(1) == [(2, 74)]
  tab.click("From the top")
  wait(500ms)
  expect heard().filter(hit => hit.is_accented).map(hit => offset_of(hit)) == [74, 74]
}

test "the accents follow a change of cars, and a change of route" {
  tab = set_off("prairie-0-boxcar", 4, is_accented: true)

  // The nose is at 53 feet, and then at 147.
  wait(1800ms)
  tab.click("Couple Tanker")
  wait(2s)
  tab.click("Uncouple car 2, Tanker")
  tab.click("Coast, 64 ft rails")
  wait(2100ms)
  expect accents(4) == [(8, 8), (84, 84), (132, 84), (176, 48), (240, 48)]
}
