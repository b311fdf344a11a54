// Turns side-by-side strips into the cuts and creases that they need.
//
// Across the ribbon, a strip is a row of panels. A flap is half of a length, so widths are counted
// in halves of a millimeter's smallest unit. Centering halves them again, so exact places are
// counted in quarters. Each place is rounded by itself, so that errors don't add up.
part proofs/layout

import ./legacy { Step }
import ./machine { Board, Length, Ribbon }
import ./orders { Strip }
import ./rails { Kind }

// A cut or a crease, by the kind of tool that makes it. Only the messages call it a line.
pub data Mark { kind: Kind, step: Step }

// The cardboard between two marks, and the kind of tool that makes the one on its right.
pub data Panel { width: Width, right: Kind }

pub type Width = Int where it > 0

pub type Problem = too_wide | too_fine

// A carton is a flap, its height and another flap. The two flaps meet in the middle when they're
// folded, so each is half of the shorter side. A board adds to all three, but never to given
// panels.
spec fn widths(strip: Strip, board: Board?) -> [Int] {
  match strip {
    :panels(lengths) => lengths.map(length => 2 * length.units)
    :carton(carton) => {
      flap = min(carton.length.units, carton.width.units) + 2 * (board?.flap_mm.units else 0)
      [flap, 2 * (carton.height.units + (board?.height_mm.units else 0)), flap]
    }
  }
}

// A strip has a crease between each two of its panels, and a cut on its right edge.
spec fn own_panels(strip: Strip, board: Board?) -> [Panel] {
  range_list(0, widths(strip, board).size).map(i => Panel {
    width: widths(strip, board)[i],
    right: if i + 1 < widths(strip, board).size { :wheel } else { :knife },
  })
}

pub spec fn all_panels(strips: [Strip], board: Board?) -> [Panel] {
  last = strips.last() else return []
  all_panels(strips[..strips.size - 1], board) + own_panels(last, board)
}

spec fn total_width(panels: [Panel]) -> Int { panels.sum(panel => panel.width) }

// The exact place of the mark that has this many panels to its left.
spec fn place(ribbon: Ribbon, panels: [Panel], count: Int) -> Int {
  middle = 2 * (ribbon.from_mm.units + ribbon.to_mm.units)
  middle - total_width(panels) + 2 * total_width(panels[..count])
}

// A place that's halfway between two steps goes to the right one.
spec fn nearest_step(exact: Int, step_mm: Length) -> Int {
  claim -2 * step_mm.units < 4 * result * step_mm.units - exact <= 2 * step_mm.units

  (exact + 2 * step_mm.units).floor_div(4 * step_mm.units)
}

spec fn is_nearest(mark: Mark, kind: Kind, exact: Int, step_mm: Length) -> Bool {
  mark.kind == kind and mark.step == nearest_step(exact, step_mm)
}

// The marks are a cut on the left edge, and then the mark on the right of each panel. So a strip's
// right cut is the next one's left cut.
pub spec fn are_marks_of(marks: [Mark], ribbon: Ribbon, step_mm: Length, panels: [Panel]) -> Bool {
  marks.size == panels.size + 1
    and is_nearest(marks[0], :knife, place(ribbon, panels, 0), step_mm)
    and every i in 1..marks.size {
      is_nearest(marks[i], panels[i - 1].right, place(ribbon, panels, i), step_mm)
    }
}

spec fn strips_width(strips: [Strip], board: Board?) -> Int {
  strips.sum(strip => widths(strip, board).sum())
}

// The step of one strip's mark that has `nth` of its panels to its left. This goes by the strips
// alone, and not by the list of all their panels.
pub spec fn step_of_mark(
  ribbon: Ribbon,
  step_mm: Length,
  strips: [Strip],
  board: Board?,
  at: Int,
  nth: Int,
) -> Int {
  if not (0 <= at < strips.size and 0 <= nth <= widths(strips[at], board).size) { return 0 }
  left = 2 * (ribbon.from_mm.units + ribbon.to_mm.units) - strips_width(strips, board)
  before = strips_width(strips[..at], board) + widths(strips[at], board)[..nth].sum()
  nearest_step(left + 2 * before, step_mm)
}

pub spec fn fits_on(ribbon: Ribbon, panels: [Panel]) -> Bool {
  total_width(panels) <= 2 * (ribbon.to_mm.units - ribbon.from_mm.units)
}

pub spec fn is_left_to_right(marks: [Mark]) -> Bool {
  every j in 0..marks.size {
    every i in 0..j { marks[i].step < marks[j].step }
  }
}

fn nearest_mark(kind: Kind, exact: Int, step_mm: Length) -> Mark {
  claim is_nearest(result, kind, exact, step_mm)

  Mark { kind, step: Step((exact + 2 * step_mm.units).floor_div(4 * step_mm.units)) }
}

fn panels_of(strip: Strip, board: Board?) -> List<Panel> {
  claim result == own_panels(strip, board)

  match strip {
    :panels(lengths) => List.filled_by(lengths.size, at => Panel {
      width: 2 * lengths[at].units,
      right: if at == lengths.size - 1 { :knife } else { :wheel },
    })
    :carton(carton) => {
      var flap = min(carton.length, carton.width).units, middle = 2 * carton.height.units
      if board is some(allowances) {
        flap += 2 * allowances.flap_mm.units
        middle += 2 * allowances.height_mm.units
      }

      [
        Panel { width: flap, right: :wheel },
        Panel { width: middle, right: :wheel },
        Panel { width: flap, right: :knife },
      ]
    }
  }
}

// Centers the strips on the ribbon, and returns their marks from left to right.
pub fn marks(ribbon: Ribbon, step_mm: Length, strips: [Strip], board: Board? = none) -> List<Mark> {
  spec wanted = all_panels(strips, board)
  claim if succeeds {
    are_marks_of(result, ribbon, step_mm, wanted) and is_left_to_right(result)
  }

  claim (fails Problem.too_wide) == not fits_on(ribbon, wanted)

  // Strips that fit are only refused if two of their marks fall on the same step.
  claim if fails Problem.too_fine {
    every others: List<Mark> {
      if are_marks_of(others, ribbon, step_mm, wanted) {
        any i in 1..others.size { others[i - 1].step == others[i].step }
      }
    }
  }

  // That never happens unless a panel is less than one step.
  claim if fails Problem.too_fine {
    any panel in wanted { panel.width < 2 * step_mm.units }
  }

  var panels = List<Panel>()
  for done, strip in strips {
    invariant panels == all_panels(strips[..done], board)

    panels.append(panels_of(strip, board))
  }

  width = panels.sum(panel => panel.width)
  if width > 2 * (ribbon.to_mm - ribbon.from_mm).units { fail Problem.too_wide }

  var exact = 2 * (ribbon.from_mm.units + ribbon.to_mm.units) - width
  var found: List<Mark> = [nearest_mark(:knife, exact, step_mm)]
  for done, panel in panels {
    invariant found.size == done + 1 and exact == place(ribbon, panels, done)

    exact += 2 * panel.width
    found.push(nearest_mark(panel.right, exact, step_mm))
  }

  prove are_marks_of(found, ribbon, step_mm, wanted)
  prove every i in 1..found.size {
    found[i - 1].step < found[i].step
      or (found[i - 1].step == found[i].step and wanted[i - 1].width < 2 * step_mm.units)
  } by {
    neighbors_are_apart(found, ribbon, step_mm, wanted, i)
  }

  if any i in 1..found.size { found[i - 1].step >= found[i].step } { fail Problem.too_fine }
  found
}
