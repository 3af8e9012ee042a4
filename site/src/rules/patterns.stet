// The stored patterns. Each is a whole bar, with a space between its beats. An x is a step that
// sounds, and a dot is one that doesn't.
import json { Json }
import ./grid { Tick, ticks_per_bar }

// The pattern book shows the first of a feel's bars.
pub table Feel | label: Str   | saying: Str                    | bars: List<Text> {
  straight     | "Straight"   | "click clack click clack"      | ["xx xx", "xx xx xx xx"]
  shuffle      | "Shuffle"    | "doo-ba doo-ba"                | ["x.x x.x", "x.x", "x.x x.x x.x", "x.x x.x x.x x.x"]
  gallop       | "Gallop"     | "dum diddy, dum diddy"         | ["x.xx x.xx", "x.xx", "x.xx x.xx x.xx", "x.xx x.xx x.xx x.xx"]
  march        | "March"      | "left, right"                  | ["x. x."]
  waltz        | "Waltz"      | "oom pah pah"                  | ["x. xx x.", "x. x. x."]
  heartbeat    | "Heartbeat"  | "dub… lub-dub… lub"            | ["x..x x..x", "x..x", "x..x x..x x..x", "x..x x..x x..x x..x"]
  triplets     | "Triplets"   | "merrily, merrily"             | ["xxx xxx", "xxx xxx xxx", "xxx xxx xxx xxx"]
  jig          | "Jig"        | "diddly dum-dee"               | ["xxx x.x", "xxx x.x x.x", "xxx xxx x.x", "xxx x.x xxx x.x", "xxx xxx xxx x.x"]
  swing        | "Swing"      | "spang, spang-a-lang"          | ["x.. x.x x.. x.x", "x.. x.x", "x.. x.x x..", "x.. x.x x.x"]
  polka        | "Polka"      | "huckleberry apple pie"        | ["xxxx xxx.", "xxxx x.x."]
  charleston   | "Charleston" | "Charles… ton!"                | ["x. .x .. .."]
  cha_cha      | "Cha-cha"    | "one, two, cha-cha-cha"        | ["x. x. xx x.", "x.x. xxx. x.x. xxx."]
  tresillo     | "Tresillo"   | "three, and three, and two"    | ["x..x ..x.", "x..x ..x. x..x ..x."]
  cinquillo    | "Cinquillo"  | "long, short-long, short-long" | ["x.xx .xx.", "x.xx .xx. x.xx .xx."]
  habanera     | "Habanera"   | "dum… pa-dum dum"              | ["x..x x.x. x..x x.x.", "x..x x.x."]
  clave        | "Son clave"  | "shave, hair, cut… two bits"   | ["x..x ..x. ..x. x..."]
}

pub Feel is Json

pub data Pattern { feel: Feel, text: Text, notes: List<Tick> }

pub const stored: List<Pattern> =
  Feel.all.flat_map(feel => feel.bars.map(text => parse(feel, text)))

fn parse(feel: Feel, text: Str) -> Pattern {
  steps = text.replace(" ", "")
  var notes = List<Tick>()
  for index, step in steps.bytes {
    if step == 'x' { notes.push(index * ticks_per_bar / steps.size) }
  }

  Pattern { feel, text, notes }
}
