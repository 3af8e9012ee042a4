// The keyboard. Keys go by their place and not their letter, as on any instrument.
import ../audio/speaker { Chime }
import ../rules/speed { Notch }
import ./driver
import ./hands { Lever }

pub fn press(event: KeyEvent) {
  if event.ctrl or event.alt or event.meta { return }

  if lever_for(event.code) is some(lever) {
    event.prevent_default()
    hands.hold(:key(event.code), lever)
  } else if notch_for(event.code) is some(notch) {
    event.prevent_default()
    driver.set_throttle(notch)
  }
}

pub fn release(event: KeyEvent) {
  hands.let_go(:key(event.code))

  // A Mac doesn't report the keys that were let go while Command was down.
  if event.key == "Meta" { hands.let_go_of_keys() }
}

fn lever_for(code: Str) -> Lever? {
  if code == "KeyB" { return :brake }
  if code == "KeyH" { return :horn }
  :chime(try Chime.all.first_where(chime => code == "Key{chime.key_cap}"))
}

fn notch_for(code: Str) -> Notch? {
  digit = code.strip_prefix("Digit") else (try code.strip_prefix("Numpad"))
  Notch.of(try digit.to_int())
}
