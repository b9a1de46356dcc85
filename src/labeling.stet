// Proves that labeling a line changes no figure.
import ./correction { Correction, has_only_notes, working_keys }
import ./keys { Key, Stroke }
import ./model { replay, units_of }
import ./tape { Line }

// A tape that ran still runs after a correction that gives only notes, and prints the same figures.
pub proof fn notes_change_no_figure(strokes: [Stroke], correction: Correction) {
  claim if correction.change is :replace(keyed)
      and has_only_notes(keyed)
      and correction.apply(strokes) returns labeled
      and tape.run(strokes) returns before {
    tape.run(labeled) returns after and figures(after.lines) == figures(before.lines)
  }

  if correction.apply(strokes) returns labeled and tape.run(strokes) returns before {
    notes_are_ignored(strokes)
    notes_are_ignored(labeled)
    prints_as_modeled(before.lines, strokes)
    if tape.run(labeled) returns after { prints_as_modeled(after.lines, labeled) }
  }
}

spec fn figures(lines: [Line]) -> [Int] { lines.filter_map(line => units_of(line.figure)) }

spec fn modeled_figures(strokes: [Stroke]) -> [Int] {
  last = strokes.last() else return []
  above = strokes[..strokes.size - 1]
  if replay(above) returns before
      and before.prints(last.key) returns printed
      and printed is some(figure) {
    modeled_figures(above) + [figure]
  } else {
    modeled_figures(above)
  }
}

proof fn prints_as_modeled(lines: [Line], strokes: [Stroke]) {
  require lines.map(line => line.stroke) == strokes
  require every at, line in lines { tape.follows(line, strokes[..at]) }
  claim figures(lines) == modeled_figures(strokes)

  if lines.size > 0 {
    prints_as_modeled(lines[..lines.size - 1], strokes[..lines.size - 1])
  }
}

spec fn bare(pressed: [Key]) -> [Stroke] { pressed.map(key => Stroke { key }) }

proof fn notes_are_ignored(strokes: [Stroke]) {
  spec unlabeled = bare(working_keys(strokes))
  claim (replay(strokes) succeeds) == (replay(unlabeled) succeeds)
  claim if replay(strokes) returns model {
    replay(unlabeled) returns same
      and same == model
      and modeled_figures(unlabeled) == modeled_figures(strokes)
  }

  if strokes.size > 0 { notes_are_ignored(strokes[..strokes.size - 1]) }
}
