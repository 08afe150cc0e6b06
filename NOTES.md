# Notes

## Open questions
- **What does a grid look like?** SPEC.md names no format. Exact integer tests need exact input, so a
  grid is text with a fixed number of decimals. The rules below are about the numbers in that text,
  and not about any floats that they were printed from.
- **Do the team's grids have gaps?** There's no "missing" value. `nan` is refused, and a fill value
  such as -9999 is taken for a wind. So the report lists false centers along a gap's edge, and the fill
  value is rounded like any other, after which a test for exactly -9999 misses it.
- **Which way do the rows run?** They're taken to run from north to south, in square cells. If they
  run from south to north, the report calls a storm a saddle, and a saddle something else.
- **Does the team's tracker use the same triangles?** Centers are only kept for cells that are cut from
  northwest to southeast. Cut the other way, a smooth test field with 69 centers gained 15 and lost 6
  at a limit of 0.25. Keeping both cuts would take larger files.
- **Should a looser limit ever give a larger file than a limit of 0?** It can today, where most winds
  are lighter than the limit or next to a center. Pure noise took 45% more at 0.01, and a steady breeze
  of 0.15 took 70 times as much at 0.5. `pack` could code the grid both ways and keep the smaller,
  which would take longer on every run.
- **What's an undecidable borderline case?** It's taken to be a triangle with a cross product of 0, in
  which no other sign test rules a calm point out. A steady wind's cross products are 0 too, but it's
  plainly never calm, so it's rounded as usual.
- **Is a forged file a damaged one?** It's taken not to be, since a checksum can't tell it from a real
  one. SPEC.md gives no largest grid, and a packed file may claim 6,400 winds a byte. So a forged file
  of 4 MB can ask for more memory than there is, and `unpack` then exits with 102. A limit on a grid's
  size would turn that into a refusal.

## Rules that must always hold
1. Packing never invents a calm point and never erases one: exactly the same triangles have one.
2. A center keeps its type. A saddle stays a saddle, and a swirl keeps turning the same way.
3. No wind component comes back further from its original than the error limit that I gave.
4. Where a calm point is borderline, on an edge, on a corner or spread out, the winds around it come
   back exactly.
5. The comparison tells the truth about the file that was written.
6. A damaged file is refused. It never gives me wrong winds, or a crash.

## Other rules
- A cell is cut from its northwest corner to its southeast one. "Upper" is the northeast half.
- A calm point on an edge or a corner is marked "(borderline)", and counts in each triangle that touches it.
- A "flat calm" is a triangle whose calm isn't a single center with a type, such as a line or a patch
  of zeros. Those that are kept are counted, but not listed.
- "Disturbed" means that a center has the same type, but the wind at one of its corners has changed.
- A component or a limit has at most nine digits, counting all of the grid's decimals. A component with
  more decimals than the first line gives is refused, and a limit's extra decimals are dropped.
- A grid's last line has to end with a newline, so that a file that was cut short is noticed.
- `compare` needs two grids with the same width, height and decimals.
- An output replaces a file that's there, but never the command's own input.
- `pack` prints its comparison on standard output after it has saved. `pack` and `compare` are refused
  if standard output is one of their own files, unless that's a terminal or /dev/null.
- Any input may be a pipe, and so may `unpack`'s output, but not `pack`'s. An output that's named in
  /dev, such as /dev/fd/3, is written directly, so a failure can leave a part of it.
- A grid with one row or one column has no triangles, so only the error limit holds for it.
