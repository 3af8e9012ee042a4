import ./speaker { Chime, Hit, Sound, Speaker }

// A speaker that makes no sound. A test reads the calls that it was given.
pub data Listener {}

pub Listener is Speaker {
  fn sound(self) -> Sound { :running }
  fn wake(self) {}
  fn play(self, _hits: [Hit], _now: Int) {}
  fn allow(self, ms: Size, _now: Int) -> Size { ms }
  fn set_horn(self, _chimes: [Chime]) {}
  fn hiss(self) {}
}

// Every hit that the speaker has been given in this test.
pub fn heard() -> List<Hit> { Speaker.play.calls.flat_map(call => call.args.hits) }

// A listener whose sound the browser stops at one moment, and won't start again before another.
pub data Interrupted { from: Moment, until: Moment, was_restarted: Bool = false }

pub Interrupted is Speaker {
  fn sound(self) -> Sound {
    if Clock.now() < @from or @was_restarted { :running } else { :stopped }
  }

  fn wake(edit self) {
    if Clock.now() >= @until { @was_restarted = true }
  }

  fn play(self, _hits: [Hit], _now: Int) {}
  fn allow(self, ms: Size, _now: Int) -> Size { ms }
  fn set_horn(self, _chimes: [Chime]) {}
  fn hiss(self) {}
}

pub fn interrupted(from: Duration, until: Duration) -> Interrupted {
  Interrupted { from: Clock.now() + from, until: Clock.now() + until }
}
