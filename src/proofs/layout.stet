// What follows from the rule for a layout's marks.
part of layout

// Panels have only one list of marks.
pub proof fn marks_are_unique(
  a: [Mark],
  b: [Mark],
  ribbon: Ribbon,
  step_mm: Length,
  panels: [Panel],
) {
  about are_marks_of(a, ribbon, step_mm, panels), are_marks_of(b, ribbon, step_mm, panels)

  require are_marks_of(a, ribbon, step_mm, panels), are_marks_of(b, ribbon, step_mm, panels)

  claim a == b
}

proof fn neighbors_are_apart(
  found: [Mark],
  ribbon: Ribbon,
  step_mm: Length,
  panels: [Panel],
  at: Int,
) {
  require are_marks_of(found, ribbon, step_mm, panels), 1 <= at < found.size
  claim found[at - 1].step <= found[at].step
  claim found[at - 1].step < found[at].step or panels[at - 1].width < 2 * step_mm.units
}

// There's one cut more than there are strips, and the other marks are the strips' creases.
pub proof fn counts_of_kinds(
  found: [Mark],
  ribbon: Ribbon,
  step_mm: Length,
  strips: [Strip],
  board: Board?,
) {
  require are_marks_of(found, ribbon, step_mm, all_panels(strips, board))
  claim found.count(mark => mark.kind == :knife) == strips.size + 1
  claim found.count(mark => mark.kind == :wheel) == strips.sum(strip => strip.crease_count())
}
