import ./speaker { Chime, Hit, Sound, Speaker }

// A speaker that makes no sound. A test reads the calls that it was given.
pub data Listener {}

pub Listener is Speaker {
  fn sound(self) -> Sound { :running }
  fn wake(self) {}
  fn play(self, _hits: [Hit], _now: Int) {}
  fn allow(self, ms: Size, _now: Int) -> Size { ms }
  fn set_horn(self, _chimes: [Chime]) {}
  fn hiss(self) {}
}
