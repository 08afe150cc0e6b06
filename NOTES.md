# Notes

## Open questions
- Does rule 12 cover standard output and standard error when they weren't opened to add to? The refusal
  is only asked for from descriptor 3 up, so for now it doesn't. `unpack X /dev/stdout 1<> log` writes over
  the start of the log, as any program would, and `pack X /dev/stderr 2< log` replaces what it held.

## Rules that must always hold
1. Packing never invents a calm point and never erases one: exactly the same triangles have one.
2. A center keeps its type. A saddle stays a saddle, and a swirl keeps turning the same way.
3. No wind component comes back further from its original than the error limit that I gave.
4. Where a calm point is borderline, on an edge, on a corner or spread out, the winds around it come
   back exactly.
5. The comparison tells the truth about the file that was written.
6. A damaged file is refused. It never gives me wrong winds, or a crash.
7. Every gap comes back as a gap, and every wind as a wind.
8. Packing never puts a center into a hole or takes one out. Where a hole hides one, the winds on its
   rim come back exactly.
9. The comparison tells the truth about holes too.
10. A grid that was packed with a fill, however long, unpacks with that fill at every gap and in no
    wind, and never with `nan`.
11. Every grid that packed before gives the same report and the same bytes, and old packed files unpack
    as they did.
12. Neither command erases what a file held when I hand it over as a descriptor.

## Other rules
- The rules are about the numbers in a grid's text, and not about any floats that they were printed from.
- A missing wind is `nan,nan`. Each `nan` may be in any letter case and have a minus sign, and `unpack`
  writes `nan,nan` unless the grid was packed with a fill. A wind with one component missing is refused
  with its line number. A grid may be all gaps.
- With `--fill VALUE`, a component that equals VALUE as a number is missing, just as `nan` is, so
  `nan,-9999` is a gap too. `compare` uses the one fill for both grids.
- VALUE is written as a component of that grid would be, but may have nine digits before the point,
  whatever the grid's decimals. Anything else is refused with exit code 2 and a message that names
  `--fill`, including `nan`, `1000000000`, and `-9999.00` for a grid with one decimal.
- A packed file remembers its fill, even if it has no gaps. `unpack` writes each gap as the fill for both
  components, with the grid's decimals.
- No component is ever rounded to the fill, since it would then read as missing (rule 7).
- `pack` warns of a wind that looks like a mark after it has saved, and before its comparison. It leaves
  the warning out if standard error is its input or its output, which the line would spoil.
- A triangle with a missing corner has no calm point, even if another corner is 0,0.
- Missing winds that are joined by triangles' sides make one hole. Its rim is the side opposite the gap,
  in each triangle whose only missing corner is in the hole. Its index is the count of counterclockwise
  turns that the wind makes along the whole rim, islands included, with the hole on the left.
- A hole is borderline if the wind is calm anywhere on its rim, ends included. It hides a center if it's
  borderline or its index isn't 0, unless one of its missing winds is on the grid's edge.
- After the cells, the comparison lists each hole that hides a center in either grid, in reading order
  of their first missing winds, by the corners of the box around its missing winds.
- A listed hole counts among the five outcomes and in the exit code, but not in the table. It's kept
  exactly if no wind on its rim changed, and disturbed if one did but it reads the same.
- If there are gaps, `missing winds: N` comes before the largest error, which ignores them. The packed
  size's bits count every place.
- `compare` refuses grids whose gaps differ, and names the first such place in reading order.
- Winds beside a hole that hides nothing are still rounded. With noise of 0.3 and a limit of 0.5, a
  field of at least 100,000 places that lacks 5% of its winds at random grows by at most a quarter, or by
  0.45 bits a place if that's more.
- A grid of 5,424 by 5,424 takes seconds, even with one mazelike hole or a million small ones.
- A cell is cut from its northwest corner to its southeast one. "Upper" is the northeast half.
- An undecidable borderline case is a triangle with a cross product of 0, in which no other sign test
  rules a calm point out. A steady wind is plainly never calm, so it's rounded as usual.
- A calm point on an edge or a corner is marked "(borderline)", and counts in each triangle that touches it.
- A "flat calm" is a triangle whose calm isn't a single center with a type, such as a line or a patch
  of zeros. Those that are kept are counted, but not listed.
- "Disturbed" means that a center has the same type, but the wind at one of its corners has changed.
- A limit, or a component that doesn't equal the fill, has at most nine digits, counting all of the grid's
  decimals. A component with more decimals than the first line gives is refused, and a limit's extra
  decimals are dropped.
- A grid's last line has to end with a newline, so that a file that was cut short is noticed.
- `compare` needs two grids with the same width, height and decimals.
- An output replaces a file that's there, but never the command's own input.
- `pack` prints its comparison on standard output after it has saved. `pack` and `compare` are refused
  if standard output is one of their own files, unless that's a terminal or /dev/null.
- Any input may be a pipe, and so may `unpack`'s output, but not `pack`'s. An output that's named in
  /dev, such as /dev/fd/3, is written directly, so a failure can leave a part of it. Its file needn't
  have a name. Both commands take /dev/null, or a link to it.
- An output that's a descriptor, such as /dev/fd/3 or /dev/stdin, is refused with exit code 2 if its file
  isn't empty by the time that the command would write. Standard output and standard error are written
  from where they stand, so `>>` adds to them.
- A grid with one row or one column has no triangles, so only the error limit holds for it.
- A looser limit may give a larger file.
- A forged file isn't a damaged one, and there's no largest grid.
