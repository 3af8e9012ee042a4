// Keeps a button where it was pressed, so that a second press on that spot finds it again. A press
// may change the height of anything above the button, and the page is scrolled by as much.
import browser

// `top` is where the element was in the window, before the press changed anything.
data Pressed { element: Element, top: F64 }

var pressed: Pressed? = none

// The panel that has been given a margin, because the page couldn't scroll up far enough.
var padded: Element? = none

// The button's own handler runs between these two.
task hear_presses {
  window.on_click(event => @pressed = find_pressed(event.target), capture: true)
  window.on_click(_ => keep_still())
}

fn find_pressed(target: EventTarget?) -> Pressed? {
  button = try target?.as<Element>()?.closest(".panel button")

  // A row's buttons may move it or remove it, so it's the box round their list that's kept still.
  element: Element = button.closest("ul")?.parent_element else button
  Pressed { element, top: element.get_bounding_client_rect().top }
}

fn Pressed.drift(self) -> F64 { @element.get_bounding_client_rect().top - @top }

action keep_still() {
  overlap if running

  press = @pressed.take() else return
  await next_draw()
  give_up_room()
  window.scroll_by(top: press.drift(), behavior: :instant)

  // In a tall window the page may come to one of its ends first, and then it needs more room.
  drift = press.drift()
  if drift <= -1.0 {
    @padded = press.element.closest(".panel")
    if @padded is some(panel) { panel.style.set_property("margin-top", "{-drift}px") }
  } else if drift >= 1.0 {
    document.body.style.set_property("min-height", "calc(100vh + {window.scroll_y + drift}px)")
    window.scroll_by(top: drift, behavior: :instant)
  }
}

fn give_up_room() {
  if @padded.take() is some(panel) { panel.style.set_property("margin-top", none) }
  document.body.style.set_property("min-height", none)
}
