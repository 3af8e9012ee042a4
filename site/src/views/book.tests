import test_tabs { css, open_tab }
import ../audio/listener { Listener }
import ../audio/speaker { Speaker }
import ../helpers { setup_shown, stamped, way_back }

with test_tabs, Speaker = Listener {}

test "a feel that's made in the yard is stamped once, and stays stamped" {
  tab = open_tab("/")
  expect tab.texts(css("#stamp-count")) == ["0 of 16 found."]
  tab.click("Couple Tanker")
  tab.click("Uncouple car 2, Tanker")
  tab.click("Couple Tanker")
  expect tab.count(css(".toast"), showing: "New stamp: Swing") == 1
  tab.reload()
  expect stamped(tab) == ["Shuffle", "Swing"]
  expect tab.texts(css("#stamp-count")) == ["2 of 16 found."]
}

test "hearing an example starts the train, and earns no stamp" {
  tab = open_tab("/")
  tab.click("Hear Son clave")
  expect tab.texts(css(".coupled")) == ["Boxcar", "Boxcar", "Ore car"]
  expect tab.texts(css("#feel, .ticket[aria-current=true] strong")) == ["Son clave", "Son clave"]
  expect tab.value("Throttle") == "3"
  tab.type("Seat", "5")
  tab.click("Coast, 64 ft rails")
  expect stamped(tab).is_empty()
}

test "the player's own train comes back after several examples, at the same speed" {
  tab = open_tab("/")
  tab.click("Couple Diner")
  tab.press("6")
  tab.click("Hear Waltz")
  tab.click("Hear Polka")
  tab.click("Back to my train")
  expect tab.texts(css(".coupled")) == ["Boxcar", "Diner"]
  expect tab.texts(css(".tracks [aria-pressed=true] strong")) == ["Prairie 48 ft"]
  expect tab.value("Throttle") == "6" and tab.is_disabled("Back to my train")
}

test "an example that's been changed is the player's own train" {
  tab = open_tab("/")
  tab.click("Hear March")
  tab.click("Couple Ore car")
  expect stamped(tab) == ["Gallop"] and tab.is_enabled("My other train")
}

test "changing an example keeps the train that was set aside, and the two swap" {
  tab = open_tab("/?ride=coast-7-hopper-diner")
  tab.click("Hear Waltz")
  tab.click("Prairie, 48 ft rails")
  expect setup_shown(tab) == ["Ore car", "Prairie 48 ft", "30"]
  expect tab.texts(css("#feel")) == ["Gallop"]
  tab.reload()
  expect way_back(tab) == ["My other train"]
  tab.click("My other train")
  expect setup_shown(tab) == ["Hopper", "Diner", "Coast 64 ft", "7"]
  tab.click("My other train")
  expect setup_shown(tab) == ["Ore car", "Prairie 48 ft", "30"]

  // Just one setup is kept aside, and an example that has only had its seat moved isn't kept.
  tab.click("Hear March")
  tab.type("Seat", "5")
  tab.click("Back to my train")
  expect setup_shown(tab) == ["Ore car", "Prairie 48 ft", "30"]
    and tab.is_disabled("Back to my train")
  expect stamped(tab) == ["Gallop"]
}

test "two tabs keep each other's stamps" {
  first = open_tab("/")
  second = open_tab("/")
  first.click("Coast, 64 ft rails")
  second.click("Quarry, 32 ft rails")
  expect stamped(first) == ["Gallop", "Tresillo"] and stamped(second) == ["Gallop", "Tresillo"]
}

test "stamps that can't be read don't stop the page" {
  tab = open_tab("/")
  tab.store(:local, "stamps", "nonsense")
  tab.reload()
  tab.click("Coast, 64 ft rails")
  expect stamped(tab) == ["Tresillo"]
}

test "each ticket writes out its own pattern" {
  tab = open_tab("/")
  for (name, notes, rests) in [("March", 2, 0), ("Gallop", 6, 0), ("Son clave", 5, 2)] {
    expect tab.count(css("[aria-label='Hear {name}'] .head")) == notes
    expect tab.count(css("[aria-label='Hear {name}'] .rest")) == rests
  }
}
