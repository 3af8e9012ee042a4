// The whole lap, with each bar drawn from its beginning.
import icons { Icon }
import ../rules/tune { Bar, Note }
import ../state/depot
import ../state/driver
import ../state/position

// The longest of the route's bars is drawn this wide, and the others to the same scale.
const full_width = 288
const dot_radius = 4.5
const dot_spacing = 9

pub view Sheet() {
  live clacks = depot.bars.sum(bar => bar.notes.size)
  live longest = depot.bars.map(bar => bar.track.rail).max() else panic("a route has a rail")

  <section class="sheet panel" aria-label="The tune">
    <header>
      <h2>"The tune"</h2>
      <p id="lap">
        "A lap is {depot.route.lap().with_commas()} ft, with {@clacks.with_commas()} clacks in "
        "{depot.bars.size.with_noun("bar", "bars")}."
        if driver.is_accenting { " A diamond marks each downbeat." }
      </p>
      <button class="small" on.click={driver.go_from_the_top()}>
        <Icon name={icons.skip_back}/>"From the top"
      </button>
    </header>
    <ol>
      for index, bar in depot.bars key index {
        <li aria-current={index == position.bar_index}>
          <span class="bar-number">"{index + 1}"</span>
          <strong class.unnamed={bar.fit is none}>
            {bar.fit?.pattern.feel.label else "No name"}
          </strong>
          <Dots bar={bar} longest={@longest}/>
        </li>
      }
    </ol>
  </section>
}

// Clacks that sound together are piled up, with the one that's nearest the nose at the bottom. So a
// downbeat is always on the line.
view Dots(bar: Bar, longest: Int) {
  live feet = bar.notes.map(note => note.foot)
  live levels =
    List.filled_by(@feet.size, index => @feet[..index].count(foot => foot == @feet[index]))
  live height = ((@levels.max() else 0) + 1) * dot_spacing + 8
  live spoken_feet = @feet.sorted().map(foot => "{foot}").join(", ")
  live spoken_accent = if driver.is_accenting {
    ", with the {bar.downbeat.axle.vehicle.label.lower_ascii()}'s at {bar.downbeat.foot} accented"
  } else {
    ""
  }

  <svg
    viewBox="-8 {8 - @height} {full_width + 12} {@height}"
    role="img"
    aria-label="Clacks at {@spoken_feet} feet of {bar.track.rail}{@spoken_accent}"
  >
    <path d="M0 -7V7M0 0H{bar.track.rail * full_width / longest}m0 -7V7"/>
    for index, note in bar.notes key index {
      <circle
        class="paint-{note.axle.vehicle.name}"
        cx={across(note, longest)}
        cy={-@levels[index] * dot_spacing}
        r={dot_radius}
      />
    }
    if driver.is_accenting {
      <path
        class="accent"
        transform="translate({across(bar.downbeat, longest)} 0)"
        d="M-8 0L0 -8L8 0L0 8z"
      />
    }
  </svg>
}

fn across(note: Note, longest: Int) -> F64 { F64(note.foot * full_width) / F64(longest) }
