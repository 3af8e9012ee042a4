import random
import test_tabs { BrowserTab, css, open_tab, wait }
import ../audio/listener { Listener }
import ../audio/speaker { Speaker }
import ../helpers { setup_shown, way_back }
import ../rules/examples
import ../rules/patterns { Feel }
import ../rules/route
import ../rules/setup { Setup }
import ../rules/stock
import ../rules/track { Track }

with test_tabs, Speaker = Listener {}

test "the train, its track and the seat outlast a reload" {
  tab = open_tab("/")
  tab.click("Couple Ore car")
  tab.click("Forest, 36 ft rails")
  tab.type("Seat", "95")
  wait(1s)
  expect tab.address() == "/?ride=forest-95-boxcar-ore"
  tab.reload()
  expect tab.texts(css("#feel, .coupled")) == ["Swing", "Boxcar", "Ore car"]
  expect tab.value("Seat") == "95"
}

test "cars that are coupled in a hurry outlast a reload" {
  tab = open_tab("/")
  for label in ["Tanker", "Diner", "Coach"] {
    tab.click("Couple {label}")
    wait(300ms)
  }

  tab.reload()
  expect tab.texts(css(".coupled")) == ["Boxcar", "Tanker", "Diner", "Coach"]
}

test "a seat that's being dragged is written only once it rests" {
  tab = open_tab("/?ride=coast-7-hopper")
  for feet in 10..20 {
    tab.type("Seat", "{feet}")
    wait(100ms)
    expect tab.address() == "/?ride=coast-7-hopper"
  }

  wait(400ms)
  expect tab.address() == "/?ride=coast-19-hopper"
}

test "the player's own train outlasts a reload while an example plays" {
  tab = open_tab("/?ride=coast-7-hopper-diner")
  tab.click("Hear Waltz")
  wait(1s)
  tab.reload()
  expect tab.texts(css("#feel")) == ["Waltz"] and tab.is_enabled("Back to my train")
  tab.click("Back to my train")
  wait(1s)
  expect tab.texts(css(".coupled")) == ["Hopper", "Diner"]
  expect tab.address() == "/?ride=coast-7-hopper-diner"
}

test "a link that's copied right after a change has that change" {
  tab = open_tab("/?ride=coast-7-hopper")
  tab.click("Couple Diner")
  tab.click("Copy link")
  expect (tab.copied() else "").ends_with("/?ride=coast-7-hopper-diner")
  expect tab.is_visible("Copied a link to this train.")
}

test "a link to an example leaves out the train that's set aside" {
  tab = open_tab("/?ride=coast-7-hopper")
  tab.click("Hear March")
  wait(1s)
  tab.click("Copy link")
  expect (tab.copied() else "").ends_with("/?ride=prairie-20")
}

test "a link to a changed example leaves out the other train" {
  tab = open_tab("/?ride=coast-7-hopper")
  tab.click("Hear March")
  tab.click("Couple Ore car")
  expect tab.address() == "/?ride=prairie-20-ore&other=coast-7-hopper"
  tab.click("Copy link")
  expect (tab.copied() else "").ends_with("/?ride=prairie-20-ore")
}

test "an address with &mine= opens an example, and leads back to the player's train" {
  tab = open_tab("/?ride=summit-30-ore&mine=coast-7-hopper")
  tab.click("Back to my train")
  expect tab.address() == "/?ride=coast-7-hopper" and tab.is_disabled("Back to my train")
}

const warning = "That link's train couldn't be read, so here's a shuffle instead."

test "a damaged link says so, and opens the usual train" {
  tab = open_tab("/?ride=coast-7-zeppelin")
  expect tab.is_visible(warning)
  expect tab.texts(css("#feel")) == ["Shuffle"]
}

test "a seat that's off the train is moved, and a damaged second setup dropped, with no warning" {
  (opened, kept) =
    each(("coast-999-ore", "coast-60-ore"), ("coast-7-hopper&mine=coast-7-hop", "coast-7-hopper"))
  tab = open_tab("/?ride={opened}")
  expect tab.address() == "/?ride={kept}" and not tab.is_visible(warning)
  expect tab.is_disabled("Back to my train")
}

test "a damaged link keeps the setup that's aside" {
  tab = open_tab("/?ride=coast-7-zeppelin&other=summit-30-ore")
  expect tab.is_visible(warning) and way_back(tab) == ["My other train"]
  expect tab.address() == "/?ride=prairie-20-boxcar&other=summit-30-ore"
}

test "an address with both &mine= and &other= keeps just the first" {
  tab = open_tab("/?ride=summit-30-ore&mine=coast-7-hopper&other=quarry-20")
  expect tab.address() == "/?ride=summit-30-ore&mine=coast-7-hopper"
  expect way_back(tab) == ["Back to my train"]
}

type Move = couple | uncouple | switch_track | change_seat | hear_example | go_back

// `pick` chooses the car, track, seat or feel.
fn make(tab: BrowserTab, move: Move, pick: Int) {
  match move {
    :couple => click_if_enabled(tab, "Couple {stock.cars[pick % stock.cars.size].label}")
    :uncouple => if tab.texts(css(".coupled")).first() is some(label) {
      tab.click("Uncouple car 1, {label}")
    }
    :switch_track => tab.click(css(".tracks button:nth-child({pick % Track.all.size + 1})"))
    :change_seat => tab.type("Seat", "{pick}")
    :hear_example => tab.click(css(".ticket:nth-child({pick % Feel.all.size + 1})"))
    :go_back => click_if_enabled(tab, css(".book header button"))
  }
}

fn click_if_enabled(tab: BrowserTab, label: Str) {
  if tab.is_enabled(label) { tab.click(label) }
}

// A run of moves in which each kind follows each, itself included.
fn every_pair_of_moves() -> List<Move> {
  var moves = List<Move>()
  for i, first in Move.all {
    moves.push(first)
    for second in Move.all[i + 1..] { moves.extend([first, second]) }
  }

  moves + [Move.all[0]]
}

// This runs in Chromium, where a session for each generated input would take many minutes.
test "a reload loses nothing that the player has made" {
  set_time_limit(5m)
  (reloaded, left_open) = (open_tab("/"), open_tab("/", browser: "other"))
  var rng = random.new(1)
  for move in every_pair_of_moves() {
    pick = rng.below(41)
    for tab in [left_open, reloaded] {
      tab.set_frame_rate(1)
      make(tab, move, pick)
    }

    if move == :change_seat { wait(500ms) }
    reloaded.reload()
    expect setup_shown(reloaded) == setup_shown(left_open)
    expect way_back(reloaded) == way_back(left_open)
  }
}

type Press = example(Feel) | track(Track) | seat(Int) | button

// A model of the rule in README.md. It keeps the player's setups in a list, with the latest last,
// and any example apart from them.
data Model { own: List<Setup>, example: Setup? = none }

fn Model.showing(self) -> Setup { @example else @own[@own.size - 1] }

fn Model.button(self) -> List<Text> {
  if @example is not none { return ["Back to my train"] }
  if @own.size == 2 { ["My other train"] } else { [] }
}

fn Model.press(edit self, press: Press) {
  was = @showing()
  match press {
    :example(feel) => self = Model { own: [@own[@own.size - 1]], example: examples.example(feel) }
    :track(track) if route.plain(track) == was.route => {}
    :track(track) => {
      if @example.take() is none { _ = @own.pop() }
      @own.push(was.with_route(route.plain(track)))
    }
    :seat(feet) if @example is none => @own[@own.size - 1] = was.with_seat(feet)
    :seat(feet) => @example = was.with_seat(feet)
    :button => if @example.take() is none { @own.reverse() }
  }
}

fn draw_press(kind: Int, edit rng: random.Rng) -> Press {
  match kind {
    0 => :example(Feel.all[rng.below(Feel.all.size)])
    1 => :track(Track.all[rng.below(Track.all.size)])
    2 => :seat(rng.below(41))
    else => :button
  }
}

// This runs in Chromium too, so it's one long session.
test "the player's setups follow the model, with a reload after every press" {
  set_time_limit(5m)
  tab = open_tab("/?ride=prairie-20-boxcar")
  var model = Model { own: [setup.opening] }, rng = random.new(1)
  var tried = Set<(List<Text>, Int)>()
  for _ in 0..80 {
    kind = rng.below(4)
    press = draw_press(kind, edit rng)
    _ = tried.add((model.button(), kind))
    tab.set_frame_rate(1)
    match press {
      :example(feel) => tab.click(css(".ticket:nth-child({Int(feel) + 1})"))
      :track(track) => tab.click("{track.label}, {track.rail} ft rails")
      :seat(feet) => tab.type("Seat", "{feet}")
      :button => click_if_enabled(tab, css(".book header button"))
    }

    // These two may move nothing but the seat.
    if press is :seat(_) or (press is :example(_) and model.example is not none) { wait(500ms) }
    model.press(press)
    tab.reload()
    due = model.showing()
    expect tab.texts(css(".coupled")) == due.train.cars.map(car => Text(car.label))
    laid = due.route.sections[0].track
    expect tab.attribute("{laid.label}, {laid.rail} ft rails", "aria-pressed") == "true"
    expect tab.value("Seat") == "{due.seat}" and way_back(tab) == model.button()
  }

  // Each kind of press was made with each of the button's three states.
  expect tried.size == 12
}

test "the route is set aside, reloaded, swapped and copied with the cars and the seat" {
  tab = open_tab("/?ride=coast2.summit1-7-hopper")
  tab.click("Section 2, Summit, 1 rail")
  tab.click("Hear Waltz")
  tab.click("Section 1, Summit, 4 rails")
  expect tab.address() == "/?ride=summit-30-ore&mine=coast2.summit1-7-hopper"
  tab.click("Add a rail")
  expect tab.address() == "/?ride=summit5-30-ore&other=coast2.summit1-7-hopper"
  tab.reload()
  tab.click("My other train")
  expect tab.texts(css(".coupled, .section")) == ["Hopper", "Coast ×2", "Summit ×1"]
  expect tab.value("Seat") == "7"
  tab.click("Copy link")
  expect (tab.copied() else "").ends_with("/?ride=coast2.summit1-7-hopper")
  tab.click("Section 2, Summit, 1 rail")
  tab.click("My other train")
  expect tab.texts(css(".section[aria-pressed=true]")) == ["Summit ×5"]
}

test "a lone section of four rails is written as its track, and a damaged route says so" {
  tab = open_tab("/?ride=prairie4-20-boxcar")
  expect tab.address() == "/?ride=prairie-20-boxcar" and not tab.is_visible(warning)
  for laid in [
    "prairie0",
    "prairie9",
    "prairie4.",
    "prairie.coast4",
    "prairie4.moon2",
    "{"coast1.".repeat(8)}coast1",
  ] {
    tab.visit("/?ride={laid}-7-hopper")
    expect tab.is_visible(warning) and tab.address() == "/?ride=prairie-20-boxcar"
  }
}
