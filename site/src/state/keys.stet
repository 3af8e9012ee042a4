// The keyboard. A key is held and let go by its place, since what it types can change in between.
import ../audio/speaker { Chime }
import ../rules/speed { Notch }
import ./driver
import ./hands { Lever }

pub fn press(event: KeyEvent) {
  if event.ctrl or event.alt or event.meta { return }

  code = stands_for(event)
  if lever_for(code) is some(lever) {
    event.prevent_default()
    hands.hold(:key(event.code), lever)
  } else if notch_for(code) is some(notch) {
    event.prevent_default()
    driver.set_throttle(notch)
  }
}

pub fn release(event: KeyEvent) {
  hands.let_go(:key(event.code))

  // A Mac doesn't report the keys that were let go while Command was down.
  if event.key == "Meta" { hands.let_go_of_keys() }
}

// The code of the QWERTY key that does the same. A letter from A to Z stands for itself, and any
// other key for its place.
fn stands_for(event: KeyEvent) -> Text {
  typed = event.key.upper_ascii()
  if typed.size == 1 and typed[0] is 'A'..='Z' { "Key{typed}" } else { event.code }
}

fn lever_for(code: Str) -> Lever? {
  if code == "KeyB" { return :brake }
  if code == "KeyH" { return :horn }
  :chime(try Chime.all.first_where(chime => code == "Key{chime.key_cap}"))
}

fn notch_for(code: Str) -> Notch? {
  digit = code.strip_prefix("Digit") else (try code.strip_prefix("Numpad"))
  Notch.of(try digit.to_int())
}
