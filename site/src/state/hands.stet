// The controls that work only while they're held, and what's holding each. A key and a finger may
// hold the same one, which then stays down until both let go.
import ../audio/speaker { Chime, Speaker }

pub type Grip = key(code: Text) | pointer(id: Int)

// The horn's own lever sounds all its chimes.
pub type Lever = brake | horn | chime(Chime)

var held = Map<Grip, Lever>()

pub live sounding = Chime.all.filter(chime => is_held(:horn) or is_held(:chime(chime)))

pub fn is_held(lever: Lever) -> Bool { @held.any((_, other) => other == lever) }

pub fn hold(grip: Grip, lever: Lever) {
  Speaker.wake()
  if lever == :brake and not is_held(:brake) { Speaker.hiss() }
  @held[grip] = lever
  Speaker.set_horn(@sounding)
}

pub fn let_go(grip: Grip) { keep_only(@held.filter((other, _) => other != grip)) }
pub fn let_go_of_keys() { keep_only(@held.filter((grip, _) => grip is :pointer(_))) }

fn keep_only(still_held: Map<Grip, Lever>) {
  if still_held == @held { return }
  @held = still_held
  Speaker.set_horn(@sounding)
}

// A key that's let go in another window or tab is never reported.
task let_go_on_leaving {
  loop {
    await Window.wait_for(["blur", "visibilitychange"])
    keep_only(Map())
  }
}
