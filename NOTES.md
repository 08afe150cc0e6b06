# Notes

## Open questions
- **What does a grid look like?** SPEC.md names no format. Exact integer tests need exact input, so a
  grid is text with a fixed number of decimals. The rules below are about the numbers in that text,
  and not about any floats that they were printed from.
- **Do the team's grids have gaps?** There's no "missing" value. `nan` is refused, and a fill value
  such as -9999 is taken for a wind.
- **Which way do the rows run?** They're taken to run from north to south, in square cells. With
  another layout every center is still kept, but the report may give it the wrong name.

## Rules that must always hold
1. Packing never invents a calm point and never erases one: exactly the same triangles have one.
2. A center keeps its type. A saddle stays a saddle, and a swirl keeps turning the same way.
3. No wind component comes back further from its original than the error limit that I gave.
4. Where a calm point is borderline, on an edge, on a corner or spread out, the winds around it come
   back exactly.
5. The comparison tells the truth about the file that was written.
6. A damaged file is refused. It never gives me wrong winds, or a crash.
