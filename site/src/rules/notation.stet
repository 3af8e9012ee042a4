// Turns a stored pattern into the notes and rests that a drummer would read.

pub table Value | flags: Int | is_dotted: Bool {
  quarter       | 0          | false
  dotted_eighth | 1          | true
  eighth        | 1          | false
  sixteenth     | 2          | false
}

pub data Note { step: Int, value: Value }

// `rest` is the silence before the beat's first note.
pub data Beat { steps: Int, rest: Value?, notes: List<Note> }

pub fn beats(pattern: Str) -> List<Beat> { pattern.split(' ').list().map(beat => read_beat(beat)) }

// A note is written as lasting until the next one, or until its beat ends.
fn read_beat(text: Str) -> Beat {
  steps = text.size
  var notes = List<Note>()
  for step, mark in text.bytes {
    if mark == 'x' {
      notes.push(Note { step, value: value_of(steps, next_note(text, step + 1) - step) })
    }
  }

  silence = next_note(text, 0)
  Beat { steps, rest: if silence > 0 { value_of(steps, silence) } else { none }, notes }
}

fn next_note(beat: Str, from: Size) -> Int {
  ahead = beat.bytes[from..].find('x') else return beat.size
  from + ahead
}

table value_of(steps_in_beat: Int, steps: Int) -> Value {
  4 | 1 => :sixteenth
  4 | 2 => :eighth
  4 | 3 => :dotted_eighth
  _ | 1 => :eighth
  _ | _ => :quarter
}

pub fn Beat.is_triplet(self) -> Bool { @steps == 3 and @notes.any(note => note.step > 0) }
pub fn Beat.is_beamed(self) -> Bool { @notes.size > 1 and @notes.all(note => note.value.flags > 0) }

// A stretch of beam, from one place to another in steps. Level 0 is the top one.
pub data Beam { level: Int, from: F64, to: F64 }

pub fn Beat.beams(self) -> List<Beam> {
  var beams = List<Beam>()
  if not @is_beamed() { return beams }

  for i in 1..@notes.size {
    (from, to) = (F64(@notes[i - 1].step), F64(@notes[i].step))
    beams.push(Beam { level: 0, from, to })

    // A sixteenth that has no other beside it gets just a stub of the second beam.
    if @is_sixteenth(i - 1) and @is_sixteenth(i) {
      beams.push(Beam { level: 1, from, to })
    } else if @is_sixteenth(i - 1) and i == 1 {
      beams.push(Beam { level: 1, from, to: from + 0.4 })
    } else if @is_sixteenth(i) and not @is_sixteenth(i + 1) {
      beams.push(Beam { level: 1, from: to - 0.4, to })
    }
  }

  beams
}

fn Beat.is_sixteenth(self, index: Int) -> Bool { @notes.get(index)?.value == :sixteenth }
