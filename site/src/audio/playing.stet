// Plays a stretch of the ride through the speaker. It has no vars, so its claims can follow each
// clack all the way to the port.
import ../rules/ride { Clack, Ride }
import ../rules/seat
import ../rules/setup { Setup }
import ../rules/speed { Controls }
import ../rules/train { Axle }
import ../rules/tune { Bar }
import ./speaker { Hit, Speaker }

// Lets time pass, sounds the clacks that it brings, and returns them for the pictures. While the
// sound is stopped, the train waits. `bars` is the chosen setup's tune, which is too slow to write
// out for each stretch.
pub fn play_stretch(
  edit journey: Ride,
  ms: Size,
  controls: Controls,
  chosen: Setup,
  bars: [Bar],
  is_accenting: Bool,
) -> List<Clack> {
  // The clacks are the chosen train's on the chosen route.
  claim ride.sounds_once_each(
    result,
    chosen.train.axles(),
    chosen.route,
    old journey.foot(),
    journey.foot(),
  )
  claim if old journey.speed == controls.steady_speed() {
    ride.has_kept_pace(old journey, journey)
      and every clack in result { ride.is_on_time(clack, chosen.train.axles(), old journey) }
  }

  // Wherever the browser can play sound, the train moves only while that's running.
  claim if journey != old journey {
    last Speaker.sound returned :running or last Speaker.sound returned :missing
  }

  // Nothing else holds it up.
  claim last Speaker.sound returned :stopped or journey.time == old journey.time + ms

  // The speaker is given them all, once, and nothing else.
  claim Speaker.play.calls.size == Int(not result.is_empty())
  claim every call in Speaker.play.calls {
    call.args.now == journey.time
      and are_heard_as(call.args.hits, result, chosen.train.axles(), chosen.seat)
  }

  // While the switch is on, the downbeats are accented. No other clack ever is.
  claim every call in Speaker.play.calls {
    every index, clack in result {
      axle = chosen.train.axles()[clack.axle]
      call.args.hits[index].is_accented
        == (is_accenting and tune.is_downbeat(bars, chosen.route, axle, clack.joint + axle.offset))
    }
  }

  // Wherever the seat is, no clack is too faint to hear or louder than full volume.
  claim before Speaker.play(hits, _) {
    every hit in hits { 0.08 <= hit.volume <= 1.0 }
  }

  if Speaker.sound() == :stopped { return [] }

  axles = chosen.train.axles()
  clacks = journey.advance(ms, controls, axles, chosen.route)
  if not clacks.is_empty() {
    hits = clacks.map(clack => {
      axle = axles[clack.axle]
      is_accented =
        is_accenting and tune.is_downbeat(bars, chosen.route, axle, clack.joint + axle.offset)
      heard_from(chosen.seat, axle, clack.time, is_accented)
    })

    Speaker.play(hits, journey.time)
  }

  clacks
}

fn heard_from(place: Size, axle: Axle, time: Int, is_accented: Bool) -> Hit {
  Hit {
    vehicle: axle.vehicle,
    time,
    volume: seat.volume(place, axle.offset),
    pan: seat.pan(place, axle.offset),
    is_accented,
  }
}

// Whether there's one hit for each clack, with its time and its own axle's tone, volume and side.
spec fn are_heard_as(hits: [Hit], clacks: [Clack], axles: [Axle], place: Size) -> Bool {
  hits.size == clacks.size and every index, clack in clacks {
    clack.axle < axles.size
      and hits[index].time == clack.time
      and hits[index].vehicle == axles[clack.axle].vehicle
      and identical(hits[index].volume, seat.volume(place, axles[clack.axle].offset))
      and identical(hits[index].pan, seat.pan(place, axles[clack.axle].offset))
  }
}
