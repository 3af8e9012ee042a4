// A pattern in drum notation. Its one line runs along y = 0, and its first note is at x = 0.
import ../rules/notation { Beat, Value }

const stem_x = 5.5
const stem_top = -34.0
const beam_gap = 7.0

pub view Staff(pattern: Str, width: F64) {
  live beats = notation.beats(pattern)
  live beat_width = width / F64(@beats.size)

  <g class="staff">
    <RepeatedLine width={width}/>
    for index, beat in @beats key index {
      <WrittenBeat
        beat={beat}
        left={F64(index) * @beat_width}
        step_width={@beat_width / F64(beat.steps)}
      />
    }
  </g>
}

// A rhythm that has no name has no beats to group it by, so its notes have no stems.
pub view FreeStaff(places: [F64], width: F64) {
  <g class="staff">
    <RepeatedLine width={width}/>
    for index, x in places key index { <Head x={x}/> }
  </g>
}

view RepeatedLine(width: F64) {
  <path class="line" d="M-18 -12v24M-18 0H{width + 14.0}"/>
  <g transform="translate({width + 14.0} 0)">
    <path d="M-4 -12h1v24h-1zM-1 -12h3.5v24H-1z"/>
    <circle cx="-9" cy="-5" r="1.8"/>
    <circle cx="-9" cy="5" r="1.8"/>
  </g>
}

view WrittenBeat(beat: Beat, left: F64, step_width: F64) {
  if beat.rest is some(rest) { <Rest length={rest} x={left}/> }
  for note in beat.notes key note.step {
    x = left + F64(note.step) * step_width
    <Head x={x}/>
    <path class="stem" d="M{x + stem_x} -2V{stem_top}"/>
    if note.value.is_dotted { <circle cx={x + 13.0} cy="-5" r="2"/> }
    if not beat.is_beamed() {
      for flag in 0..note.value.flags {
        <path
          class="flag"
          d="M{x + stem_x} {stem_top + F64(flag) * beam_gap}c1 8 14 9 7 24c3 -11 -3 -13 -7 -16z"
        />
      }
    }
  }
  for index, beam in beat.beams() key index {
    <rect
      class="beam"
      x={left + beam.from * step_width + stem_x}
      y={stem_top + F64(beam.level) * beam_gap}
      width={(beam.to - beam.from) * step_width}
      height="4"
    />
  }
  if beat.is_triplet() {
    <TripletMark middle={left + step_width + stem_x} reach={step_width}/>
  }
}

view Head(x: F64) {
  <ellipse class="head" cx={x} rx="6.6" ry="4.6" transform="rotate(-22 {x} 0)"/>
}

view TripletMark(middle: F64, reach: F64) {
  <g class="triplet" transform="translate({middle} {stem_top - 9.0})">
    <path class="line" d="M{-reach} 4v-4H-8M8 0H{reach}v4"/>
    <text y="4">"3"</text>
  </g>
}

view Rest(length: Value, x: F64) {
  <g class="rest" transform="translate({x} 0)">
    if length == :quarter {
      <path d="M-3 -16l8 9q-7 6 1 15q-9 -3 -5 8q-11 -13 0 -11l-6 -8q7 -5 2 -13z"/>
    } else {
      <path class="stem" d="M6 -11L-1 14"/>
      for flag in 0..length.flags {
        <circle cx={-2 - flag * 2} cy={flag * 8 - 9} r="2.8"/>
        <path class="stem" d="M{-2 - flag * 2} {flag * 8 - 7}q5 1 8 -4"/>
      }
      if length.is_dotted { <circle cx="11" cy="-5" r="2"/> }
    }
  </g>
}
