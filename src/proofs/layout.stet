// What follows from the rule for a layout's marks.
part of layout

// Panels have only one list of marks.
pub proof fn marks_are_unique(
  a: [Mark],
  b: [Mark],
  ribbon: Ribbon,
  step_mm: Length,
  panels: [Panel],
) {
  about are_marks_of(a, ribbon, step_mm, panels), are_marks_of(b, ribbon, step_mm, panels)

  require are_marks_of(a, ribbon, step_mm, panels), are_marks_of(b, ribbon, step_mm, panels)

  claim a == b
}

proof fn neighbors_are_apart(
  found: [Mark],
  ribbon: Ribbon,
  step_mm: Length,
  panels: [Panel],
  at: Int,
) {
  require are_marks_of(found, ribbon, step_mm, panels), 1 <= at < found.size
  claim found[at - 1].step <= found[at].step
  claim found[at - 1].step < found[at].step or panels[at - 1].width < 2 * step_mm.units
}

// There's one cut more than there are strips, and the other marks are the strips' creases.
pub proof fn counts_of_kinds(
  found: [Mark],
  ribbon: Ribbon,
  step_mm: Length,
  strips: [Strip],
  board: Board?,
) {
  require are_marks_of(found, ribbon, step_mm, all_panels(strips, board))
  claim found.count(mark => mark.kind == :knife) == strips.size + 1
  claim found.count(mark => mark.kind == :wheel) == strips.sum(strip => strip.crease_count())

  panels = all_panels(strips, board)
  counts_in_panels(strips, board)
  counts_in_marks(found, panels, :knife)
  counts_in_marks(found, panels, :wheel)
}

proof fn counts_in_marks(found: [Mark], panels: [Panel], kind: Kind) {
  require found.size == panels.size + 1, found[0].kind == :knife
  require every i in 0..panels.size { found[i + 1].kind == panels[i].right }
  decreases panels.size
  claim found.count(mark => mark.kind == kind)
    == panels.count(panel => panel.right == kind) + if kind == :knife { 1 } else { 0 }

  if panels.size > 0 {
    counts_in_marks(found[..panels.size], panels[..panels.size - 1], kind)
  }
}

proof fn counts_in_panels(strips: [Strip], board: Board?) {
  decreases strips.size
  claim all_panels(strips, board).count(panel => panel.right == :knife) == strips.size
  claim all_panels(strips, board).count(panel => panel.right == :wheel)
    == strips.sum(strip => strip.crease_count())

  last = strips.last() else return
  counts_in_panels(strips[..strips.size - 1], board)
  own = own_panels(last, board)
  prove own.size == last.crease_count() + 1
  prove own[..own.size - 1].count(panel => panel.right == :knife) == 0
  prove own[..own.size - 1].count(panel => panel.right == :wheel) == own.size - 1
  prove own.count(panel => panel.right == :knife) == 1
  prove own.count(panel => panel.right == :wheel) == own.size - 1
}
