// The bar that's playing. The staff has the named pattern, and the lanes under it have every clack.
import icons { Icon }
import ../rules/grid { ticks_per_bar }
import ../rules/lanes
import ../rules/naming { Fit }
import ../rules/train { Unit }
import ../state/address
import ../state/depot
import ../state/driver
import ../state/flashes
import ../state/position
import ./staff { FreeStaff, Staff }

// The bar is drawn one unit wide for each tick.
const bar_width = F64(ticks_per_bar)
const lanes_top = 24.0

// The lanes share this evenly, and one that needs more than its share adds to it.
const lanes_height = 204.0

pub view Score() {
  live is_varied = not depot.route.has_one_track()
  live which = if @is_varied { "this" } else { "each" }

  // A screen reader would talk over the tune if it read out each bar's name.
  live is_changing = @is_varied and driver.is_running

  <section class="score panel" class.varied={@is_varied} aria-label="The bar">
    <header role="status" aria-live={if @is_changing { "off" } else { "polite" }}>
      if position.bar.fit is some(fit) {
        <h2 id="feel">{fit.pattern.feel.label}</h2>
        <q>{fit.pattern.feel.saying}</q>
        <p id="fit">{describe_miss(fit)}</p>
      } else {
        <h2 id="feel" class="unnamed">"No name"</h2>
        <p id="fit">"Too far from every stored pattern"</p>
      }
    </header>
    <LargeBar/>
    <AccentSwitch/>
    <footer>
      <p id="legend">
        <span>
          "{position.bar.notes.size} clacks in {@which} {position.bar.track.rail} ft bar. "
        </span>
        "Each dot is a clack, and a larger one is louder from your seat."
      </p>
      <button class="small" on.click={address.copy_link()}>
        <Icon name={icons.link}/>"Copy link"
      </button>
    </footer>
  </section>
}

// Without `autocomplete`, a browser may turn it on again as it comes back to the page.
view AccentSwitch() {
  <label class="accent-switch">
    <input
      type="checkbox"
      role="switch"
      autocomplete="off"
      checked={driver.is_accenting}
      on.change={driver.set_accenting(checked)}
    />
    "Accent the downbeat"
  </label>
}

fn describe_miss(fit: Fit) -> Text {
  if fit.miss == 0 { return "Dead on" }
  "Off by up to {(F64(fit.miss * 100) / F64(ticks_per_bar)).to_fixed(1)}% of the bar"
}

view LargeBar() {
  live units = depot.train.units()
  live heights = @units.map(
    unit => max(lanes_height / F64(@units.size), F64(lanes.least_height(depot.bars, unit.number)))
  )
  live bottom = lanes_top + @heights.sum()
  live feet = position.bar.notes.map(note => position.bar.grid().foot_of(note.foot)).sorted()
  live spoken_feet = @feet.map(foot => "{foot}").join(", ")

  <svg
    viewBox="-112 -56 712 {@bottom + 82.0}"
    role="img"
    aria-label="Clacks at {@spoken_feet} feet into the bar"
  >
    <Ruler bottom={@bottom}/>
    if position.bar.fit is some(fit) {
      for note in fit.pattern.notes { <path class="guide" d="M{note} 10V{@bottom}"/> }
      <Staff pattern={fit.pattern.text} width={bar_width}/>
    } else {
      <FreeStaff
        places={position.bar.notes.map(note => F64(position.bar.grid().tick_of(note.foot)))}
        width={bar_width}
      />
    }
    for unit in @units key unit.number {
      <Lane
        unit={unit}
        top={lanes_top + @heights[..unit.number].sum()}
        height={@heights[unit.number]}
      />
    }
    <Playhead bottom={@bottom}/>
  </svg>
}

view Playhead(bottom: F64) {
  live bars =
    (position.feet_played - F64(position.bar.downbeat.foot)) / F64(position.bar.track.rail)

  if position.travel > 0.0 {
    <rect
      class="playhead"
      x={@bars.floor_mod(1.0) * bar_width}
      y="-16"
      width="2"
      height={bottom + 16.0}
    />
  }
}

view Ruler(bottom: F64) {
  live rail = position.bar.track.rail

  <g class="ruler">
    for foot in 0..=@rail {
      x = foot * ticks_per_bar / @rail
      <path d="M{x} {lanes_top}V{bottom}"/>
      if foot * 4 % @rail == 0 { <text x={x} y={bottom + 20.0}>"{foot} ft"</text> }
    }
  </g>
}

view Lane(unit: Unit, top: F64, height: F64) {
  live dots = lanes.dots(position.bar, unit.number)

  <g class="lane paint-{unit.vehicle.name}" transform="translate(0 {top + height / 2.0})">
    <rect y={2.0 - height / 2.0} width={bar_width} height={height - 4.0} rx="4"/>
    <text x="-110" y="5">{unit.vehicle.label}</text>
    for axle in unit.axles() key axle.offset {
      for repeat, dot in @dots.filter(dot => dot.note.axle == axle) key repeat {
        <circle
          id={if repeat == 0 { "note-{axle.offset}" } else { "note-{axle.offset}-{repeat}" }}
          class.lit={flashes.is_lit(dot.note)}
          cx={dot.tick}
          cy={dot.drop}
          r={lanes.radius(depot.seat, dot.note).round_to(1)}
        />
      }
    }
  </g>
}
