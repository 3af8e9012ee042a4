import test_tabs { css, open_tab }
import ../audio/listener { Listener }
import ../audio/speaker { Speaker }

with test_tabs, Speaker = Listener {}

test "the feel is named again as cars come and go" {
  tab = open_tab("/")
  expect tab.texts(css("#feel")) == ["Shuffle"]
  tab.click("Couple Tanker")
  expect tab.texts(css(".coupled")) == ["Boxcar", "Tanker"]
  expect tab.texts(css("#feel")) == ["Swing"]
  tab.click("Uncouple car 1, Boxcar")
  expect tab.texts(css("#feel")) == ["Straight"]
  tab.click("Uncouple car 1, Tanker")
  expect tab.texts(css("#feel")) == ["March"]
  expect tab.is_visible("The engine is running light. Couple a car below.")
}

test "each track shows the feel that it would bring, and brings it" {
  tab = open_tab("/")
  expect tab.texts(css(".tracks small")) == ["Gallop", "no name", "Shuffle", "Tresillo", "no name"]
  tab.click("Coast, 64 ft rails")
  expect tab.texts(css("#feel")) == ["Tresillo"]
  expect tab.texts(css(".tracks [aria-pressed=true] strong")) == ["Coast 64 ft"]
  tab.click("Summit, 72 ft rails")
  expect tab.texts(css("#feel")) == ["No name"]
}

test "each car shows the feel that it would bring" {
  tab = open_tab("/")
  tab.click("Uncouple car 1, Boxcar")
  expect tab.texts(css(".sidings small"))
    == ["Straight", "Shuffle", "Gallop", "Waltz", "Heartbeat", "Shuffle", "Heartbeat", "no name"]
}

test "a car's forecast counts the cars ahead of it, and the track" {
  tab = open_tab("/?ride=coast-20-boxcar-boxcar")
  expect tab.texts(css("[aria-label='Couple Ore car'] small")) == ["Son clave"]
}

test "a full train is named by a pattern of many notes" {
  tab = open_tab("/?ride=summit-200-diner-coach-hopper-ore-logs")
  expect tab.texts(css("#feel, .tracks [aria-pressed=true] small")) == ["Gallop", "Gallop"]
  expect tab.count(css(".score .head")) == 9 and tab.count(css(".lane circle")) == 20
}

test "a full train takes no more cars until one is uncoupled" {
  tab = open_tab("/")
  for _ in 0..4 { tab.click("Couple Diner") }
  expect tab.texts(css("#car-count")) == ["5 of 5 cars. Drag to reorder."]
  expect tab.is_disabled("Couple Coach")
    and tab.is_visible("The train is full. Uncouple one first.")
  tab.click("Uncouple car 3, Diner")
  expect tab.is_enabled("Couple Coach")
}

test "dragging a car to another place changes the feel" {
  tab = open_tab("/")
  tab.click("Couple Tanker")
  tab.drag(css(".coupled", text: "Tanker"), css(".coupled", text: "Boxcar"))
  expect tab.texts(css(".coupled")) == ["Tanker", "Boxcar"]
  expect tab.texts(css("#feel")) == ["Straight"]
}

test "a car that's dragged past two others leaves them in order" {
  tab = open_tab("/?ride=prairie-20-boxcar-ore-tanker")
  tab.drag(css(".coupled", text: "Tanker"), css(".coupled", text: "Boxcar"))
  expect tab.texts(css(".coupled")) == ["Tanker", "Boxcar", "Ore car"]
}
