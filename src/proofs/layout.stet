// What follows from the rule for a layout's marks.
part of layout

// Panels have only one list of marks.
pub proof fn marks_are_unique(
  a: [Mark],
  b: [Mark],
  ribbon: Ribbon,
  step_mm: Length,
  panels: [Panel],
) {
  about are_marks_of(a, ribbon, step_mm, panels), are_marks_of(b, ribbon, step_mm, panels)

  require are_marks_of(a, ribbon, step_mm, panels), are_marks_of(b, ribbon, step_mm, panels)

  claim a == b
}

proof fn neighbors_are_apart(
  found: [Mark],
  ribbon: Ribbon,
  step_mm: Length,
  panels: [Panel],
  at: Int,
) {
  require are_marks_of(found, ribbon, step_mm, panels), 1 <= at < found.size
  claim found[at - 1].step <= found[at].step
  claim found[at - 1].step < found[at].step or panels[at - 1].width < 2 * step_mm.units
}

// There's one cut more than there are strips, and the other marks are the strips' creases.
pub proof fn counts_of_kinds(
  found: [Mark],
  ribbon: Ribbon,
  step_mm: Length,
  strips: [Strip],
  board: Board?,
) {
  require are_marks_of(found, ribbon, step_mm, all_panels(strips, board))
  claim found.count(mark => mark.kind == :knife) == strips.size + 1
  claim found.count(mark => mark.kind == :wheel) == strips.sum(strip => strip.crease_count())

  panels = all_panels(strips, board)
  counts_in_panels(strips, board)

  // After the first cut, each mark is of the kind that its panel asks for.
  counts_in_marks(found, panels, :knife)
  counts_in_marks(found, panels, :wheel)  // The creases are counted as the cuts are.
}

proof fn counts_in_marks(found: [Mark], panels: [Panel], kind: Kind) {
  require found.size == panels.size + 1, found[0].kind == :knife
  require every i in 0..panels.size { found[i + 1].kind == panels[i].right }
  decreases panels.size
  claim found.count(mark => mark.kind == kind)
    == panels.count(panel => panel.right == kind) + if kind == :knife { 1 } else { 0 }

  if panels.size > 0 {
    counts_in_marks(found[..panels.size], panels[..panels.size - 1], kind)
  }
}

proof fn counts_in_panels(strips: [Strip], board: Board?) {
  decreases strips.size
  claim all_panels(strips, board).count(panel => panel.right == :knife) == strips.size
  claim all_panels(strips, board).count(panel => panel.right == :wheel)
    == strips.sum(strip => strip.crease_count())

  last = strips.last() else return
  counts_in_panels(strips[..strips.size - 1], board)
  own = own_panels(last, board)
  prove own.size == last.crease_count() + 1
}

// A strip's marks come one after another in the list, after those of the strips on its left.
pub proof fn marks_of_strip(
  found: [Mark],
  ribbon: Ribbon,
  step_mm: Length,
  strips: [Strip],
  board: Board?,
  at: Int,
) {
  require are_marks_of(found, ribbon, step_mm, all_panels(strips, board)), 0 <= at < strips.size

  spec first = all_panels(strips[..at], board).size
  spec count = widths(strips[at], board).size
  claim first + count < found.size
  claim every i in first..=first + count {
    found[i].step == step_of_mark(ribbon, step_mm, strips, board, at, i - first)
      and (found[i].kind == :wheel) == (first < i < first + count)
  }

  panels = all_panels(strips, board)
  (before, own) = (all_panels(strips[..at], board), own_panels(strips[at], board))
  comes_first(strips, board, at + 1)
  prove panels[..first + count] == before + own
  widths_agree(strips, board)
  widths_agree(strips[..at], board)
  prove first == 0 or before[first - 1].right == :knife
  prove every i in first..=first + count {
    found[i].step == step_of_mark(ribbon, step_mm, strips, board, at, i - first)
  } by {
    own_widths_agree(strips[at], board, i - first)
    prove panels[..i] == before + own[..i - first]
    prove total_width(panels[..i]) == total_width(before) + total_width(own[..i - first])
  }
}

proof fn comes_first(strips: [Strip], board: Board?, count: Int) {
  require 0 <= count <= strips.size
  decreases strips.size

  spec before = all_panels(strips[..count], board)
  claim before.size <= all_panels(strips, board).size
    and all_panels(strips, board)[..before.size] == before

  if count < strips.size { comes_first(strips[..strips.size - 1], board, count) }
}

proof fn own_widths_agree(strip: Strip, board: Board?, count: Int) {
  require 0 <= count <= widths(strip, board).size
  decreases count
  claim total_width(own_panels(strip, board)[..count]) == widths(strip, board)[..count].sum()

  if count > 0 { own_widths_agree(strip, board, count - 1) }
}

proof fn widths_agree(strips: [Strip], board: Board?) {
  decreases strips.size
  claim total_width(all_panels(strips, board)) == strips_width(strips, board)

  last = strips.last() else return
  widths_agree(strips[..strips.size - 1], board)
  own_widths_agree(last, board, widths(last, board).size)
}
