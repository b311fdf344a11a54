// Turns side-by-side cartons into the cuts and creases that they need.
//
// Across the ribbon, a carton's strip is a flap, the carton's height and another flap. Flaps and
// centering both halve a length, so exact places are counted in halves of a millimeter's smallest
// unit. Each place is rounded by itself, so that errors don't add up across the ribbon.
import ./legacy { Step }
import ./machine { Length, Ribbon }
import ./orders { Carton }
import ./rails { Kind }

// A line along the ribbon, and the kind of tool that makes it.
pub data Mark { kind: Kind, step: Step }

pub type Problem = too_wide | too_fine

// The two flaps meet in the middle when they're folded, so together they span the shorter side.
spec fn both_flaps(carton: Carton) -> Int { min(carton.length.units, carton.width.units) }

spec fn total_width(strips: [Carton]) -> Int {
  strips.sum(carton => both_flaps(carton) + carton.height.units)
}

// The exact place of the edge that has this many strips to its left.
spec fn edge(ribbon: Ribbon, strips: [Carton], count: Int) -> Int {
  ribbon.from_mm.units + ribbon.to_mm.units - total_width(strips) + 2 * total_width(strips[..count])
}

spec fn is_nearest(mark: Mark, kind: Kind, exact: Int, step_mm: Length) -> Bool {
  mark.kind == kind and (2 * mark.step * step_mm.units - exact).abs() <= step_mm.units
}

// A strip has a crease beside each flap, and then a cut on its right edge.
spec fn marks_strip(marks: [Mark], at: Int, carton: Carton, left: Int, step_mm: Length) -> Bool {
  right = left + 2 * (both_flaps(carton) + carton.height.units)
  0 <= at
    and 3 * at + 3 < marks.size
    and is_nearest(marks[3 * at + 1], :wheel, left + both_flaps(carton), step_mm)
    and is_nearest(marks[3 * at + 2], :wheel, right - both_flaps(carton), step_mm)
    and is_nearest(marks[3 * at + 3], :knife, right, step_mm)
}

pub spec fn is_left_to_right(marks: [Mark]) -> Bool {
  every i in 1..marks.size { marks[i - 1].step < marks[i].step }
}

fn nearest_mark(kind: Kind, exact: Int, step_mm: Length) -> Mark {
  claim is_nearest(result, kind, exact, step_mm)

  Mark { kind, step: Step((exact + step_mm.units).floor_div(2 * step_mm.units)) }
}

fn flaps(carton: Carton) -> Int { min(carton.length, carton.width).units }

// Centers the strips on the ribbon, and returns their marks from left to right.
pub fn marks(ribbon: Ribbon, step_mm: Length, strips: [Carton]) -> List<Mark> {
  claim (fails Problem.too_wide)
    == (total_width(strips) > ribbon.to_mm.units - ribbon.from_mm.units)
  claim if succeeds {
    is_left_to_right(result) and result.size == 3 * strips.size + 1
  }

  // The marks are a cut on the left edge, and then three for each strip. So a strip's right cut is
  // the next one's left cut.
  claim if succeeds {
    is_nearest(result[0], :knife, edge(ribbon, strips, 0), step_mm) and every i in 0..strips.size {
      marks_strip(result, i, strips[i], edge(ribbon, strips, i), step_mm)
    }
  }

  width = strips.sum(carton => flaps(carton) + carton.height.units)
  if width > (ribbon.to_mm - ribbon.from_mm).units { fail Problem.too_wide }

  var exact = ribbon.from_mm.units + ribbon.to_mm.units - width
  var found: List<Mark> = [nearest_mark(:knife, exact, step_mm)]
  for done, carton in strips {
    invariant found.size == 3 * done + 1 and exact == edge(ribbon, strips, done)

    exact += flaps(carton)
    found.push(nearest_mark(:wheel, exact, step_mm))
    exact += 2 * carton.height.units
    found.push(nearest_mark(:wheel, exact, step_mm))
    exact += flaps(carton)
    found.push(nearest_mark(:knife, exact, step_mm))
  }

  if any i in 1..found.size { found[i - 1].step >= found[i].step } { fail Problem.too_fine }
  found
}
