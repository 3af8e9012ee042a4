// Gets the browser to start the sound, and notices when the player has to be told that it hasn't.
import browser
import ../audio/speaker { Speaker }
import ./driver

// Sound takes a moment to start, and a shorter wait than this isn't worth a word.
const patience = 500ms

pub var is_missing = Speaker.sound() == :missing
pub var needs_tap = false

// These hear the margins too, and the events that a control keeps to itself. A finger is allowed to
// start sound only as it lifts.
task ask_for_sound {
  window.on_pointerup(_ => Speaker.wake(), capture: true)
  window.on_keydown(_ => Speaker.wake(), capture: true)
}

task time_the_wait {
  run while driver.is_running or @needs_tap

  var began = Clock.monotonic()
  loop {
    _ = await Window.next_frame()
    if Speaker.sound() != :stopped { began = Clock.monotonic() }
    @needs_tap = Clock.monotonic() - began >= patience
  }
}
