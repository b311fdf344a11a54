// What follows from the rule for a layout's marks.
part of layout

// Strips have only one list of marks.
pub proof fn marks_are_unique(
  a: [Mark],
  b: [Mark],
  ribbon: Ribbon,
  step_mm: Length,
  strips: [Carton],
) {
  about are_marks_of(a, ribbon, step_mm, strips), are_marks_of(b, ribbon, step_mm, strips)

  require are_marks_of(a, ribbon, step_mm, strips), are_marks_of(b, ribbon, step_mm, strips)

  claim a == b

  prove every i in 1..a.size { a[i] == b[i] } by {
    // The list has this mark where its strip says.
    spec strip = (i - 1) / 3
    prove marks_strip(a, strip, strips[strip], edge(ribbon, strips, strip), step_mm)

    // The same goes for the other list.
    prove marks_strip(b, strip, strips[strip], edge(ribbon, strips, strip), step_mm)
  }
}

proof fn neighbors_are_apart(
  found: [Mark],
  ribbon: Ribbon,
  step_mm: Length,
  strips: [Carton],
  at: Int,
) {
  require are_marks_of(found, ribbon, step_mm, strips), 1 <= at < found.size
  claim found[at - 1].step <= found[at].step
  claim found[at - 1].step < found[at].step or is_finer_than(step_mm, strips[(at - 1) / 3])

  // A strip's left cut belongs to the strip before it.
  strip = (at - 1) / 3
  if strip > 0 {
    prove marks_strip(found, strip - 1, strips[strip - 1], edge(ribbon, strips, strip - 1), step_mm)
  }
}

// Every third mark is a cut, and the rest are creases.
pub proof fn kinds_alternate(
  found: [Mark],
  ribbon: Ribbon,
  step_mm: Length,
  strips: [Carton],
  at: Int,
) {
  require are_marks_of(found, ribbon, step_mm, strips), 0 <= at < found.size
  claim (found[at].kind is :knife) == (at % 3 == 0)
}
