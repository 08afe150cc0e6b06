# Notes

## Rules that must always hold
1. Packing never invents a calm point and never erases one: exactly the same triangles have one.
2. A center keeps its type. A saddle stays a saddle, and a swirl keeps turning the same way.
3. No wind component comes back further from its original than the error limit that I gave.
4. Where a calm point is borderline, on an edge, on a corner or spread out, the winds around it come
   back exactly.
5. The comparison tells the truth about the file that was written, for both triangles and holes.
6. A damaged file is refused. It never gives me wrong winds, or a crash.
7. Every gap comes back as a gap, and every wind as a wind. So a grid that was packed with a fill,
   however long, unpacks with that fill at every gap and in no wind, and never with `nan`.
8. Packing never puts a center into a hole or takes one out. Where a hole hides one, the winds on its
   rim come back exactly.
9. Old packed files unpack as they did.
10. Neither `pack` nor `unpack` erases what a file held when I hand it over as a descriptor. Standard
    output and standard error are the exception: they keep what they held only if they were opened to
    add to.

## Other rules

### Grids and options
- The rules are about the numbers in a grid's text, and not about any floats that they were printed from.
- A component with more decimals than the first line gives is refused.
- A grid's last line has to end with a newline, so that a file that was cut short is noticed.
- Each `nan` may be in any letter case and have a minus sign. A grid may be all gaps.
- A wind with just one component missing is refused with its line number.
- A component is compared with the fill as a number, and a gap may mix the two marks, as in `nan,-9999`.
- A fill is written as a component would be. Any other, such as `nan`, is refused with a message that
  names `--fill`. `compare` uses the one fill for both grids.
- A packed file remembers its fill even if it has no gaps.
- An error limit has at most nine digits, counting all of the grid's decimals.

### Centers and holes
- An undecidable borderline case is a triangle with a cross product of 0, in which no other sign test
  rules a calm point out. A steady wind is plainly never calm, so it's rounded as usual.
- A grid with one row or one column has no triangles, so only the error limit holds for it.
- A hole's rim is the side opposite the gap, in each triangle whose only missing corner is in the hole.
  Its index counts turns along the whole rim, islands included, with the hole on the left. A calm at
  the end of a side makes it borderline too.

### The comparison
- `compare` needs two grids with the same width, height and decimals. If their gaps differ, it names the
  first such place in reading order.
- A cell's "upper" triangle is its northeast half.
- A calm point on an edge or a corner is marked "(borderline)", and counts in each triangle that touches it.
- A "flat calm" is a triangle whose calm isn't a single center with a type, such as a line or a patch
  of zeros. Those that are kept are counted, but not listed.
- "Disturbed" means that a center has the same type, or a hole reads the same, but a wind at its corners
  or on its rim has changed.
- Holes come after the cells, in reading order of their first missing winds, and are listed if they hide
  a center in either grid. They count among the five outcomes and in the exit code, but not in the table.
- If there are gaps, `missing winds: N` comes before the largest error, which ignores them. The packed
  size's bits count every place.

### Files and streams
- An output replaces a file that's there, but never the command's own input.
- `pack` saves, then warns of any wind that looks like a mark, and then prints its comparison. It leaves
  the warning out if standard error is its input or its output, which the line would spoil.
- `pack` and `compare` are refused if standard output is one of their own files, unless that's a terminal
  or /dev/null.
- Any input may be a pipe, and so may `unpack`'s output, but not `pack`'s. An output that's named in
  /dev, such as /dev/fd/3, is written directly, so a failure can leave a part of it. Its file needn't
  have a name. Both commands take /dev/null, or a link to it.
- A descriptor's file, even /dev/stdin's, has to be empty at the time that the command would write.
