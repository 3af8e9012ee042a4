// How the throttle and the brake change the train's speed.

pub const top_notch = 8
pub const mph_per_notch = 8

// A speed is a whole number of thousandths of a mile an hour.
pub const one_mph = 1000
const top_speed = top_notch * mph_per_notch * one_mph

// These are the changes of speed in one millisecond, which are also miles an hour in one second.
const pull = 24
const drag = 8
const braking = 40

pub type Notch = Int where 0 <= it <= top_notch
pub type Speed = Int where 0 <= it <= top_speed

pub data Controls { notch: Notch = 0, is_braking: Bool = false }

// The speed at which the train settles. The brake overrides the throttle.
pub fn Controls.steady_speed(self) -> Speed {
  if @is_braking { 0 } else { @notch * mph_per_notch * one_mph }
}

// The speed one millisecond later.
pub fn Controls.next_speed(self, speed: Speed) -> Speed {
  // It always gets nearer to the steady speed, never overshoots, and then stays there.
  claim if speed < @steady_speed() { speed < result <= @steady_speed() }
  claim if speed > @steady_speed() { speed > result >= @steady_speed() }
  claim if speed == @steady_speed() { result == speed }
  claim if @is_braking and speed > 0 { result < speed }

  goal = @steady_speed()
  if speed < goal { return min(speed + pull, goal) }
  max(speed - (if @is_braking { braking } else { drag }), goal)
}
