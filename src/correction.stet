// Changes to a tape's keystrokes. Lines are counted from 1.
import ./keys { Key, Stroke }

pub type Change = replace(List<Stroke>) | insert(List<Stroke>) | remove

pub data Correction { line: Int, change: Change }

pub data NoSuchLine {}

pub fn Correction.apply(self, strokes: [Stroke]) -> List<Stroke> {
  claim succeeds == (1 <= @line <= strokes.size + if @change is :insert(_) { 1 } else { 0 })

  // The lines above and the lines below are left alone.
  claim if succeeds {
    spec above = strokes[..@line - 1]
    match @change {
      :insert(keyed) => result == above + keyed + strokes[@line - 1..]
      :remove => result == above + strokes[@line..]
      :replace(keyed) => result[..@line - 1] == above
        and result[@line - 1..][..keyed.size].map(stroke => stroke.key)
          == meant(keyed, strokes[@line - 1]).map(stroke => stroke.key)
        and result[@line - 1 + keyed.size..] == strokes[@line..]
    }
  }

  // A corrected line keeps its note, unless the new keys have one.
  claim if succeeds and @change is :replace(given) and given.size > 0 {
    spec keyed = meant(given, strokes[@line - 1])
    spec kept = Stroke { ..keyed[0], note: strokes[@line - 1].note }
    result[@line - 1..][..keyed.size]
      == if keyed.all(stroke => stroke.note.is_empty()) { [kept] + keyed[1..] } else { keyed }
  }

  // Labeling a line leaves the keys that work the machine as they were.
  claim if succeeds and @change is :replace(keyed) and has_only_notes(keyed) {
    working_keys(result) == working_keys(strokes)
  }

  if @line < 1 or @line - 1 + @removed() > strokes.size { fail NoSuchLine {} }
  at = @line - 1
  keyed: List<Stroke> = match @change {
    :replace(keyed) => in_place_of(strokes[at], keyed)
    :insert(keyed) => keyed
    :remove => []
  }

  prove if @change is :replace(given) and has_only_notes(given) {
    working_keys(strokes[..at] + keyed + strokes[at + 1..]) == working_keys(strokes)
  } by {
    prove working_keys(keyed[1..]) == []
    prove working_keys(keyed) == working_keys([strokes[at]])
    prove strokes == strokes[..at] + [strokes[at]] + strokes[at + 1..]
  }

  strokes[..at] + keyed + strokes[at + @removed()..]
}

pub spec fn has_only_notes(keyed: [Stroke]) -> Bool {
  keyed.size > 0 and working_keys(keyed).size == 0
}

pub spec fn working_keys(strokes: [Stroke]) -> [Key] {
  strokes.map(stroke => stroke.key).filter(key => key is not :non_add)
}

// Notes with no keys stand for the line's own key, followed by those notes.
spec fn meant(keyed: [Stroke], earlier: Stroke) -> [Stroke] {
  if has_only_notes(keyed) { [Stroke { ..keyed[0], key: earlier.key }] + keyed[1..] } else { keyed }
}

pub fn Correction.removed(self) -> Size {
  if @change is :insert(_) { 0 } else { 1 }
}

// Where a line of the corrected tape was before, or none if it's new. Both count from 0.
pub fn Correction.earlier_index(self, at: Size) -> Int? {
  added = if @change is :replace(keyed) | :insert(keyed) { keyed.size } else { 0 }
  start = @line - 1
  if at < start { at } else if at < start + added { none } else { at - added + @removed() }
}

// Labeling a receipt shouldn't lose its amount, and correcting an amount shouldn't lose the note
// that says which receipt it is.
fn in_place_of(earlier: Stroke, take keyed: List<Stroke>) -> List<Stroke> {
  if keyed.is_empty() { return keyed }
  if keyed.all(stroke => stroke.key is :non_add) { keyed[0].key = earlier.key }
  if keyed.all(stroke => stroke.note.is_empty()) { keyed[0].note = earlier.note }
  keyed
}
