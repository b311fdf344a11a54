# Notes

## Open questions about the spec
- **What is the old file format?** None was given, so legacy/slit.h defines one. Don't send these
  files to a real machine until its own decoder has taken the place of legacy/slit.c.
- **Which boxes?** Every box is taken to be a regular slotted carton, whose flaps are half of its
  shorter side. Dimensions are from crease to crease, with no allowance for the board's thickness.
- **Where on the ribbon does an order go?** In the middle, with a knife on both outer edges, even if
  that leaves no trim. An order is never shifted or rearranged to make it fit.
- **What makes a plan good?** Little total travel comes first. Parking then shortens the longest
  move of later changeovers, where that costs no travel.
- **May a parked tool stand over the ribbon?** Yes, since it's raised.

## Rules that must always hold
1. Tools on one rail keep their order and their minimum spacing, during a changeover as well as
   after it, and no tool is sent where it can't reach.
2. Neighboring strips share exactly one knife cut.
3. The old decoder finds a lowered knife on every requested cut and a lowered wheel on every
   requested crease, at the nearest whole step, however many orders have gone before.
4. No other tool touches the cardboard.
5. An order that the machine can make is never refused.
6. The travel that's reported is the travel that the files cause.
7. I get all of a run's setup files or none, and an earlier run's are never overwritten.
