// The train on its line. It's drawn in feet from its nose, and the track slides under it.
import icons { Icon }
import ../rules/track { longest_rail }
import ../state/depot
import ../state/flashes
import ../state/hands
import ../state/position
import ./landscape { Landscape }
import ./slider { Slider }
import ./vehicles

// The track is drawn this many feet past each end of the train, which fills the widest window.
const margin = 120

pub view Scene() {
  live length = depot.train.length()
  live names = depot.train.units().map(unit => unit.vehicle.label).join(", ")

  <section class="scene" aria-label="The line">
    <Landscape track={position.bar.track} travel={position.travel}/>
    <header>
      <h1>"Rail Joint Shuffle"</h1>
      <p>"Every axle is a drumstick. Couple cars, pick a seat, and drive."</p>
    </header>
    <div class="train" style.--feet="{@length}">
      <svg viewBox="0 -18 {@length} 23" role="img" aria-label="A train: {@names}">
        <Line length={@length}/>
        <path class="headlight" d="M1.5 -10.2L-50 -15V0H-36L1.5 -9z"/>
        for unit in depot.train.units() key unit.number {
          <g class="unit" transform="translate({unit.front} 0)">
            <vehicles.Drawing vehicle={unit.vehicle} travel={position.travel}/>
          </g>
        }
        <Sparks/>
        for chime in hands.sounding {
          reach = 1.5 + 0.7 * F64(Int(chime))
          <path
            class="toot"
            d="M{9 - 2 * Int(chime)} {-16.0 - reach}q{-reach} {reach} 0 {2.0 * reach}"
          />
        }
      </svg>
      <Seat length={@length}/>
    </div>
  </section>
}

// The track is drawn from the last joint that the nose has passed, and slides on until the next.
view Line(length: Int) {
  live passed = position.nose_foot - depot.route.locate(position.nose_foot).feet
  live start = -margin - 2 * longest_rail
  live end = length + margin + longest_rail
  live joints = List
    .filled_by(@end - @start, feet => @start + feet)
    .filter(x => depot.route.has_joint_at(@passed - x))

  <linearGradient id="beam">
    <stop stop-color="#ffe9a300"/><stop offset="1" stop-color="#ffe9a399"/>
  </linearGradient>
  <rect class="ballast" x={@start} y="1.2" width={@end - @start} height="20"/>
  <g id="rails" transform="translate({(position.nose - F64(@passed)).round_to(2)} 0)">
    <path class="ties" d="M{@start} 1.3H{@end}"/>
    for index, joint in @joints key index {
      next = @joints.get(index + 1) else @end
      <path class="rail" d="M{F64(joint) + 0.3} 0.4h{F64(next - joint) - 0.6}"/>
      <path class="joint" d="M{joint} 1l1.2 2h-2.4z"/>
    }
  </g>
}

view Sparks() {
  for axle in depot.axles key axle.offset {
    glow = flashes.glow(axle.offset)
    if glow > 0.0 {
      <circle class="spark" cx={axle.offset} cy="-1.8" r={4.2 - 2.2 * glow} opacity={glow}/>
    }
  }
}

// An invisible slider lies along the train, so the seat moves by a click, a drag or the arrow keys.
view Seat(length: Int) {
  <Slider
    class="seats"
    aria-label="Seat"
    aria-valuetext="{depot.setups.showing.seated_unit().vehicle.label}, {depot.seat} ft from the front"
    max={length}
    setting={depot.seat}
    on.set={depot.sit_at(value)}
  />
  <div
    class="seat"
    style.left="{(F64(depot.seat * 100) / F64(length)).round_to(2)}%"
    aria-hidden="true"
  >
    <Icon name={icons.chevron_left}/>"Your seat"<Icon name={icons.chevron_right}/>
  </div>
}
