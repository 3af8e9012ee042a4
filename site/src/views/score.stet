// The written bar. The staff has the named pattern, and the lanes under it have every axle's note.
import icons { Icon }
import ../rules/bar { ticks_per_bar }
import ../rules/naming { Fit }
import ../rules/seat
import ../rules/train { Unit }
import ../state/address
import ../state/depot
import ../state/driver
import ./staff { FreeStaff, Staff }

// The bar is drawn one unit wide for each tick.
const bar_width = F64(ticks_per_bar)
const lanes_top = 24.0
const lanes_height = 204.0
const lanes_bottom = lanes_top + lanes_height

pub view Score() {
  <section class="score panel" aria-label="The bar">
    <header role="status">
      if depot.fit is some(fit) {
        <h2 id="feel">{fit.pattern.feel.label}</h2>
        <q>{fit.pattern.feel.saying}</q>
        <p id="fit">{describe_miss(fit)}</p>
      } else {
        <h2 id="feel" class="unnamed">"No name"</h2>
        <p id="fit">"Too far from every stored pattern"</p>
      }
    </header>
    <WrittenBar/>
    <footer>
      <p id="legend">
        "{depot.axles.size} clacks in each {depot.track.rail} ft bar. "
        "Each dot is an axle, and a larger one is louder from your seat."
      </p>
      <button class="small" on.click={address.copy_link()}>
        <Icon name={icons.link}/>"Copy link"
      </button>
    </footer>
  </section>
}

fn describe_miss(fit: Fit) -> Text {
  if fit.miss == 0 { return "Dead on" }
  "Off by up to {(F64(fit.miss * 100) / F64(ticks_per_bar)).to_fixed(1)}% of the bar"
}

view WrittenBar() {
  live units = depot.chosen.train.units()
  live feet = depot.axles.map(axle => depot.written.foot_of(axle.offset)).sorted()
  live spoken_feet = @feet.map(foot => "{foot}").join(", ")

  <svg
    viewBox="-112 -56 712 310"
    role="img"
    aria-label="Clacks at {@spoken_feet} feet into the bar"
  >
    <Ruler/>
    if depot.fit is some(fit) {
      for note in fit.pattern.notes { <path class="guide" d="M{note} 10V{lanes_bottom}"/> }
      <Staff pattern={fit.pattern.text} width={bar_width}/>
    } else {
      <FreeStaff
        places={depot.axles.map(axle => F64(depot.written.tick_of(axle.offset)))}
        width={bar_width}
      />
    }
    for unit in @units key unit.number {
      <Lane unit={unit} height={lanes_height / F64(@units.size)}/>
    }
    <Playhead/>
  </svg>
}

view Playhead() {
  live bars = (driver.place - F64(depot.written.downbeat)) / F64(depot.track.rail)

  if driver.travel > 0.0 {
    <rect
      class="playhead"
      x={@bars.floor_mod(1.0) * bar_width}
      y="-16"
      width="2"
      height={lanes_bottom + 16.0}
    />
  }
}

view Ruler() {
  live rail = depot.track.rail

  <g class="ruler">
    for foot in 0..=@rail {
      x = foot * ticks_per_bar / @rail
      <path d="M{x} {lanes_top}V{lanes_bottom}"/>
      if foot * 4 % @rail == 0 { <text x={x} y={lanes_bottom + 20.0}>"{foot} ft"</text> }
    }
  </g>
}

view Lane(unit: Unit, height: F64) {
  <g
    class="lane paint-{unit.vehicle.name}"
    transform="translate(0 {lanes_top + (F64(unit.number) + 0.5) * height})"
  >
    <rect y={2.0 - height / 2.0} width={bar_width} height={height - 4.0} rx="4"/>
    <text x="-110" y="5">{unit.vehicle.label}</text>
    for axle in unit.axles() key axle.offset {
      <circle
        id="note-{axle.offset}"
        class.lit={driver.glow(axle.offset) > 0.0}
        cx={depot.written.tick_of(axle.offset)}
        r={(15.0 * seat.volume(depot.chosen.seat, axle.offset).sqrt()).round_to(1)}
      />
    }
  </g>
}
