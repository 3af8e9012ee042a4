import test_tabs { css, open_tab, wait }
import ../audio/listener { Listener }
import ../audio/speaker { Speaker }

with test_tabs, Speaker = Listener {}

test "the train, its track and the seat outlast a reload" {
  tab = open_tab("/")
  tab.click("Couple Ore car")
  tab.click("Forest, 36 ft rails")
  tab.type("Seat", "95")
  wait(1s)
  expect tab.address() == "/?ride=forest-95-boxcar-ore"
  tab.reload()
  expect tab.texts(css("#feel, .coupled")) == ["Swing", "Boxcar", "Ore car"]
  expect tab.value("Seat") == "95"
}

test "the player's own train outlasts a reload while an example plays" {
  tab = open_tab("/?ride=coast-7-hopper-diner")
  tab.click("Hear Waltz")
  wait(1s)
  tab.reload()
  expect tab.texts(css("#feel")) == ["Waltz"] and tab.is_enabled("Back to my train")
  tab.click("Back to my train")
  wait(1s)
  expect tab.texts(css(".coupled")) == ["Hopper", "Diner"]
  expect tab.address() == "/?ride=coast-7-hopper-diner"
}

test "a link that's copied right after a change has that change" {
  tab = open_tab("/?ride=coast-7-hopper")
  tab.click("Couple Diner")
  tab.click("Copy link")
  expect (tab.copied() else "").ends_with("/?ride=coast-7-hopper-diner")
  expect tab.is_visible("Copied a link to this train.")
}

test "a damaged link says so, and opens the usual train" {
  tab = open_tab("/?ride=coast-7-zeppelin")
  expect tab.is_visible("That link's train couldn't be read, so here's a shuffle instead.")
  expect tab.texts(css("#feel")) == ["Shuffle"]
}
