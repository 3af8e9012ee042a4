// The feels that the player has found, which this browser remembers.
import json { Json }
import storage
import widgets/toasts
import ../rules/patterns { Feel }

data Stamps { found: List<Feel> = [] }
Stamps is Json

live saved = storage.slot("stamps", Stamps {})
pub live found = Feel.all.filter(feel => @saved.value.found.has(feel))

pub fn award(feel: Feel) {
  if @found.has(feel) { return }
  @saved.change(it => it.found.push(feel))
  toasts.show("New stamp: {feel.label}", kind: :success, duration: 3s)
}
