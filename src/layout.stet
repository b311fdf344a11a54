// Turns side-by-side cartons into the cuts and creases that they need.
//
// Across the ribbon, a carton's strip is a flap, the carton's height and another flap. Flaps and
// centering both halve a length, so exact places are counted in halves of a millimeter's smallest
// unit. Each place is rounded by itself, so that errors don't add up across the ribbon.
part proofs/layout

import ./legacy { Step }
import ./machine { Length, Ribbon }
import ./orders { Carton }
import ./rails { Kind }

// A line along the ribbon, and the kind of tool that makes it.
pub data Mark { kind: Kind, step: Step }

pub type Problem = too_wide | too_fine

// The two flaps meet in the middle when they're folded, so together they span the shorter side.
spec fn both_flaps(carton: Carton) -> Int { min(carton.length.units, carton.width.units) }

spec fn total_width(strips: [Carton]) -> Int {
  strips.sum(carton => both_flaps(carton) + carton.height.units)
}

// The exact place of the edge that has this many strips to its left.
spec fn edge(ribbon: Ribbon, strips: [Carton], count: Int) -> Int {
  ribbon.from_mm.units + ribbon.to_mm.units - total_width(strips) + 2 * total_width(strips[..count])
}

// A place that's halfway between two steps goes to the right one.
spec fn nearest_step(exact: Int, step_mm: Length) -> Int {
  claim -step_mm.units < 2 * result * step_mm.units - exact <= step_mm.units

  (exact + step_mm.units).floor_div(2 * step_mm.units)
}

spec fn is_nearest(mark: Mark, kind: Kind, exact: Int, step_mm: Length) -> Bool {
  mark.kind == kind and mark.step == nearest_step(exact, step_mm)
}

// A strip has a crease beside each flap, and then a cut on its right edge.
spec fn marks_strip(marks: [Mark], at: Int, carton: Carton, left: Int, step_mm: Length) -> Bool {
  right = left + 2 * (both_flaps(carton) + carton.height.units)
  0 <= at
    and 3 * at + 3 < marks.size
    and is_nearest(marks[3 * at + 1], :wheel, left + both_flaps(carton), step_mm)
    and is_nearest(marks[3 * at + 2], :wheel, right - both_flaps(carton), step_mm)
    and is_nearest(marks[3 * at + 3], :knife, right, step_mm)
}

// The marks are a cut on the left edge, and then three for each strip. So a strip's right cut is
// the next one's left cut.
pub spec fn are_marks_of(marks: [Mark], ribbon: Ribbon, step_mm: Length, strips: [Carton]) -> Bool {
  marks.size == 3 * strips.size + 1
    and is_nearest(marks[0], :knife, edge(ribbon, strips, 0), step_mm)
    and every i in 0..strips.size {
      marks_strip(marks, i, strips[i], edge(ribbon, strips, i), step_mm)
    }
}

pub spec fn fits_on(ribbon: Ribbon, strips: [Carton]) -> Bool {
  total_width(strips) <= ribbon.to_mm.units - ribbon.from_mm.units
}

pub spec fn is_left_to_right(marks: [Mark]) -> Bool {
  every j in 0..marks.size {
    every i in 0..j { marks[i].step < marks[j].step }
  }
}

// Whether a flap or the height is less than one step.
pub spec fn is_finer_than(step_mm: Length, carton: Carton) -> Bool {
  both_flaps(carton) < 2 * step_mm.units or carton.height.units < step_mm.units
}

fn nearest_mark(kind: Kind, exact: Int, step_mm: Length) -> Mark {
  claim is_nearest(result, kind, exact, step_mm)

  Mark { kind, step: Step((exact + step_mm.units).floor_div(2 * step_mm.units)) }
}

fn flaps(carton: Carton) -> Int { min(carton.length, carton.width).units }

// Centers the strips on the ribbon, and returns their marks from left to right.
pub fn marks(ribbon: Ribbon, step_mm: Length, strips: [Carton]) -> List<Mark> {
  claim if succeeds {
    are_marks_of(result, ribbon, step_mm, strips) and is_left_to_right(result)
  }

  claim (fails Problem.too_wide) == not fits_on(ribbon, strips)

  // Strips that fit are only refused if two of their lines fall on the same step.
  claim if fails Problem.too_fine {
    every others: List<Mark> {
      if are_marks_of(others, ribbon, step_mm, strips) {
        any i in 1..others.size { others[i - 1].step == others[i].step }
      }
    }
  }

  // That never happens to boxes of an ordinary size.
  claim if fails Problem.too_fine {
    any carton in strips { is_finer_than(step_mm, carton) }
  }

  width = strips.sum(carton => flaps(carton) + carton.height.units)
  if width > (ribbon.to_mm - ribbon.from_mm).units { fail Problem.too_wide }

  var exact = ribbon.from_mm.units + ribbon.to_mm.units - width
  var found: List<Mark> = [nearest_mark(:knife, exact, step_mm)]
  for done, carton in strips {
    invariant found.size == 3 * done + 1 and exact == edge(ribbon, strips, done)

    exact += flaps(carton)
    found.push(nearest_mark(:wheel, exact, step_mm))
    exact += 2 * carton.height.units
    found.push(nearest_mark(:wheel, exact, step_mm))
    exact += flaps(carton)
    found.push(nearest_mark(:knife, exact, step_mm))
  }

  prove are_marks_of(found, ribbon, step_mm, strips)
  prove every i in 1..found.size {
    found[i - 1].step < found[i].step
      or (found[i - 1].step == found[i].step and is_finer_than(step_mm, strips[(i - 1) / 3]))
  } by {
    neighbors_are_apart(found, ribbon, step_mm, strips, i)
  }

  if any i in 1..found.size { found[i - 1].step >= found[i].step } { fail Problem.too_fine }
  found
}
