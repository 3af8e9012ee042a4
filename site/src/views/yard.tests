import random
import test_tabs { BrowserTab, css, open_tab, wait }
import ../audio/listener { Listener }
import ../audio/speaker { Speaker }
import ../helpers { car_handle, open_on, stamped }
import ../rules/stock { Car }

with test_tabs, Speaker = Listener {}

test "the feel is named again as cars come and go" {
  tab = open_tab("/")
  expect tab.texts(css("#feel")) == ["Shuffle"]
  tab.click("Couple Tanker")
  expect tab.texts(css(".coupled")) == ["Boxcar", "Tanker"]
  expect tab.texts(css("#feel")) == ["Swing"]
  tab.click("Uncouple car 1, Boxcar")
  expect tab.texts(css("#feel")) == ["Straight"]
  tab.click("Uncouple car 1, Tanker")
  expect tab.texts(css("#feel")) == ["March"]
  expect tab.is_visible("The engine is running light. Couple a car below.")
}

test "each track shows the feel that it would bring, and brings it" {
  tab = open_tab("/")
  expect tab.texts(css(".tracks small")) == ["Gallop", "no name", "Shuffle", "Tresillo", "no name"]
  tab.click("Coast, 64 ft rails")
  expect tab.texts(css("#feel")) == ["Tresillo"]
  expect tab.texts(css(".tracks [aria-pressed=true] strong")) == ["Coast 64 ft"]
  tab.click("Summit, 72 ft rails")
  expect tab.texts(css("#feel")) == ["No name"]
}

test "each car shows the feel that it would bring" {
  tab = open_tab("/")
  tab.click("Uncouple car 1, Boxcar")
  expect tab.texts(css(".sidings small"))
    == ["Straight", "Shuffle", "Gallop", "Waltz", "Heartbeat", "Shuffle", "Heartbeat", "no name"]
}

test "a car's forecast counts the cars ahead of it, and the track" {
  tab = open_tab("/?ride=coast-20-boxcar-boxcar")
  expect tab.texts(css("[aria-label='Couple Ore car'] small")) == ["Son clave"]
}

test "a full train is named by a pattern of many notes" {
  tab = open_tab("/?ride=summit-200-diner-coach-hopper-ore-logs")
  expect tab.texts(css("#feel, .tracks [aria-pressed=true] small")) == ["Gallop", "Gallop"]
  expect tab.count(css(".score .head")) == 9 and tab.count(css(".lane circle")) == 20
}

test "a full train takes no more cars until one is uncoupled" {
  tab = open_tab("/")
  for _ in 0..4 { tab.click("Couple Diner") }
  expect tab.texts(css("#car-count")) == ["5 of 5 cars. Drag to reorder."]
  expect tab.is_disabled("Couple Coach")
    and tab.is_visible("The train is full. Uncouple one first.")
  tab.click("Uncouple car 3, Diner")
  expect tab.is_enabled("Couple Coach")
}

test "dragging a car to another place changes the feel" {
  tab = open_tab("/")
  tab.click("Couple Tanker")
  tab.drag(css(".coupled", text: "Tanker"), css(".coupled", text: "Boxcar"))
  expect tab.texts(css(".coupled")) == ["Tanker", "Boxcar"]
  expect tab.texts(css("#feel")) == ["Straight"]
}

test "a car that's dragged past two others leaves them in order" {
  tab = open_tab("/?ride=prairie-20-boxcar-ore-tanker")
  tab.drag(css(".coupled", text: "Tanker"), css(".coupled", text: "Boxcar"))
  expect tab.texts(css(".coupled")) == ["Tanker", "Boxcar", "Ore car"]
}

test "a car that's moved past its twin by keyboard is the one that's then uncoupled" {
  tab = open_tab("/?ride=prairie-20-boxcar-boxcar-tanker")
  tab.focus(car_handle(1))
  for key in ["space", "right", "right", "space"] { tab.press(key) }

  expect tab.address() == "/?ride=prairie-20-boxcar-tanker-boxcar" and tab.is_focused(car_handle(3))
  for key in ["tab", "enter"] { tab.press(key) }

  expect tab.address() == "/?ride=prairie-20-boxcar-tanker"
}

// With only two kinds of car, most moves pass a twin, and some leave the train as it was.
test "the keys stay with the car that they moved, through any moves, couplings and uncouplings" {
  set_time_limit(5m)
  tab = open_tab("/?ride=prairie-20")
  var cars = List<Car>(), rng = random.new(1)
  for _ in 0..25 {
    while cars.size < 5 {
      cars.push(if rng.below(3) == 0 { :tanker } else { :boxcar })
      tab.click("Couple {cars[cars.size - 1].label}")
    }

    (from, to) = (rng.below(5), rng.below(5))
    tab.press_in(car_handle(from + 1), "space")
    for _ in 0..(to - from).abs() {
      tab.press(if to > from { "right" } else { "left" })
    }

    tab.press("space")
    moved = cars.remove(from)
    cars.insert(to, moved)
    expect tab.is_focused(car_handle(to + 1))

    // No other car takes over the focus from one that has gone.
    if rng.below(2) == 0 {
      for key in ["tab", "enter"] { tab.press(key) }

      _ = cars.remove(to)
      expect not tab.is_visible(css(".consist li:focus-within"))
    }

    expect tab.texts(css(".coupled")) == cars.map(car => Text(car.label))
  }
}

test "Enter twice uncouples just one car, and leaves the focus on the box round the cars" {
  tab = open_tab("/?ride=prairie-20-boxcar-boxcar-tanker")
  tab.focus("Uncouple car 1, Boxcar")
  for _ in 0..2 { tab.press("enter") }

  expect tab.address() == "/?ride=prairie-20-boxcar-tanker" and tab.is_focused(css(".consist"))
}

fn sections(tab: BrowserTab) -> List<Text> { tab.texts(css(".section")) }
fn selected(tab: BrowserTab) -> Text { tab.name_of(css(".section[aria-pressed=true]")) }

test "a section is added and given its track, and forecasts and stamps go by the selected one" {
  tab = open_tab("/?ride=prairie-20-boxcar")
  tab.click("Add a section")
  expect selected(tab) == "Section 2, Prairie, 4 rails" and stamped(tab).is_empty()
  tab.click("Coast, 64 ft rails")
  expect tab.address() == "/?ride=prairie4.coast4-20-boxcar"
  expect tab.texts(css("[aria-label='Couple Hopper'] small")) == ["Cinquillo"]
  tab.click("Section 1, Prairie, 4 rails")
  expect tab.texts(css("[aria-label='Couple Hopper'] small")) == ["Triplets"]
  expect tab.texts(css(".tracks [aria-pressed=true] strong")) == ["Prairie 48 ft"]
  tab.set_frame_rate(10)
  tab.press("8")
  wait(7s)
  expect stamped(tab) == ["Tresillo"]

  // The bar that's playing has no part in it.
  tab.press("0")
  tab.click("Section 2, Coast, 4 rails")
  tab.click("Couple Hopper")
  expect stamped(tab) == ["Tresillo", "Cinquillo"]
}

test "the selected section's track earns a stamp though no bar has that name, and isn't the scene's" {
  tab = open_tab("/?ride=quarry1.prairie2-20-boxcar")
  tab.click("Section 2, Prairie, 2 rails")
  tab.click("Couple Tanker")
  expect tab.texts(css(".sheet li strong")) == ["No name", "No name", "No name"]
  expect tab.texts(css("#legend"))[0].starts_with("5 clacks in this 32 ft bar")
  expect tab.count(css(".landscape.quarry")) == 1
  expect tab.texts(css("[aria-label^=Prairie] small")) == ["Swing"] and stamped(tab) == ["Swing"]
}

test "nothing else that's done to a route earns a stamp" {
  tab = open_tab("/?ride=prairie4.coast4.quarry1-20-boxcar")
  for label in [
    "Add a rail",
    "Remove a rail",
    "Add a section",
    "Prairie, 48 ft rails",
    "Section 3, Coast, 4 rails",
    "Remove section 3",
  ] {
    tab.click(label)
  }

  tab.drag(css(".section", text: "Quarry ×1"), css(".sections li:first-child .section"))
  expect tab.address() == "/?ride=quarry1.prairie4.prairie4-20-boxcar"
  expect selected(tab) == "Section 1, Quarry, 1 rail" and stamped(tab).is_empty()
}

test "the route's controls are disabled at their limits" {
  tab = open_tab("/?ride=coast2-20")
  expect tab.is_disabled("Remove section 1")
  tab.click("Remove a rail")
  expect tab.is_disabled("Remove a rail") and tab.texts(css("#rail-count")) == ["1 rail"]
  for _ in 0..7 {
    tab.click("Add a rail")
    tab.click("Add a section")
  }

  expect tab.address() == "/?ride=coast2.coast3.coast4.coast5.coast6.coast7.coast8.coast8-20"
  expect tab.is_disabled("Add a rail") and tab.is_disabled("Add a section")
  tab.click("Remove section 1")
  expect tab.is_enabled("Add a section") and selected(tab) == "Section 7, Coast, 8 rails"
}

test "a route is laid by keyboard, and a section keeps the focus as it passes its twin" {
  tab = open_tab("/?ride=prairie4.coast2-20-boxcar")
  tab.focus("Add a section")
  tab.press("enter")
  for key in ["tab", "space", "right", "right", "space", "tab", "space"] { tab.press(key) }

  expect sections(tab) == ["Prairie ×4", "Coast ×2", "Prairie ×4"]
  expect selected(tab) == "Section 3, Prairie, 4 rails"
  tab.press_in("Add a rail", "enter")
  tab.press_in("Remove section 1", "enter")
  expect tab.address() == "/?ride=coast2.prairie5-20-boxcar"
}

test "Enter twice removes two sections, since the focus stays in the place of one that has gone" {
  tab = open_tab("/?ride=quarry1.forest2.coast3-20-boxcar")
  tab.press_in("Remove section 1", "enter")
  expect tab.address() == "/?ride=forest2.coast3-20-boxcar" and tab.is_focused("Remove section 1")
  tab.press("enter")
  expect tab.address() == "/?ride=coast3-20-boxcar"
}

test "a route is laid by touch" {
  tab = open_on(:phone, "/?ride=prairie4.coast2-20-boxcar")
  for label in [
    "Section 2, Coast, 2 rails",
    "Add a section",
    "Summit, 72 ft rails",
    "Add a rail",
    "Remove section 1",
  ] {
    tab.tap(label)
  }

  expect sections(tab) == ["Coast ×2", "Summit ×3"]
  tab.finger_down("Section 2, Summit, 3 rails", 10.0, 10.0)
  wait(1s)
  tab.finger_move(css(".sections li:first-child"), 10.0, 10.0)
  wait(100ms)
  tab.finger_up()
  expect tab.address() == "/?ride=summit3.coast2-20-boxcar"
}
