// The controls that work only while they're held, and what's holding each. A key and a finger may
// hold the same one, which then stays down until both let go.

pub type Grip = key(code: Text) | pointer(id: Int)
pub type Lever = | brake

var held = Map<Grip, Lever>()

pub fn is_held(lever: Lever) -> Bool { @held.any((_, other) => other == lever) }

pub fn hold(grip: Grip, lever: Lever) { @held[grip] = lever }
pub fn let_go(grip: Grip) { _ = @held.swap_remove(grip) }
pub fn let_go_of_keys() { @held.retain((grip, _) => grip is :pointer(_)) }

// A key that's let go in another window is never reported.
task let_go_on_leaving {
  loop {
    await Window.wait_for(["blur"])
    @held = Map()
  }
}
