# stormpack

stormpack is a command that compresses grids of winds, for people who follow storms in them. A weather
satellite team finds a storm by its center, the calm point around which the wind turns. Its grids are
large, but the plain rounding that makes them small can invent a center or erase a real one. stormpack
rounds each wind within an error limit that you choose, and keeps each center where it was and of the
same type. It then prints a comparison of the centers before and after. "Limits" below says which centers
it can't protect.

## Packing a grid

A grid is a text file. Its first line is `wind WIDTH HEIGHT DECIMALS`, and each line after that is a row
of `u,v` pairs, with the northernmost row first. u blows toward the east, and v toward the north. These
commands build the program, make a small grid, and pack it so that no component moves by more than 0.5.

    $ stet build -o stormpack
    $ cat > storm.txt <<END
    wind 4 3 2
    -4.10,-5.20 -4.60,3.90 -4.80,2.70 -5.30,-6.10
    -0.40,-4.70 -0.70,4.40 -0.90,3.10 -1.20,-5.60
    3.80,-4.30 3.30,4.90 3.10,3.60 2.60,-5.10
    END
    $ ./stormpack pack storm.txt storm.scp --max-error 0.5
    cell 0,1 upper: counterclockwise inflow at 0.509,1.138 -> counterclockwise inflow at 0.509,1.138
    cell 2,1 upper: saddle at 2.372,1.266 -> saddle at 2.372,1.266

    triangles with              before     after
    saddle                           1         1
    counterclockwise inflow          1         1
    any calm point                   2         2

    2 kept exactly, 0 disturbed, 0 changed in type, 0 created, 0 erased
    largest error: 0.45
    packed size: 81 bytes, or 27.00 bits for each component

Each cell of the grid is cut into two triangles, from its northwest corner to its southeast one. The
comparison lists the triangles that have a center, and gives each place as a column and a row, counted
from 0. The winds at their corners are stored exactly.

`unpack` turns the packed file back into a grid. `compare` prints the same comparison for any two grids,
so it can also show what another coder did to the centers.

    $ ./stormpack unpack storm.scp unpacked.txt
    $ ./stormpack compare storm.txt unpacked.txt

`compare` exits with 1 unless every center was kept exactly. Every command exits with 2 for a bad option
or input, or an output that it can't write. An output such as /dev/fd/3 is refused unless its file is
empty, but `./stormpack unpack storm.scp /dev/stdout >> log` adds to the log.

A made-up turbulent field of 5,424 by 5,424 winds, with two decimals, took 1.0 bits a component at a
limit of 0.25, and 5.7 at a limit of 0. On four cores it packed in about 2 s and 550 MB, and unpacked
in about 1 s. To get there, exact integer sign tests say how far each wind may move. The wind is then
rounded, predicted from its neighbors and range coded. src/packed.stet describes the format.

## Gaps

A missing wind is `nan,nan`, and comes back as one. A triangle with a missing corner has no calm point.
Gaps that are joined by triangles' sides make a hole, such as a storm's clear eye. Its index is the
count of counterclockwise turns that the wind makes around its rim: 1 for a storm of either spin, and
-1 for a saddle. It's borderline instead if the wind is calm anywhere on the rim. The comparison lists
each hole that's borderline or has an index other than 0, by the box around its gaps:

    hole 4,1 to 6,3: index 1 -> index 1

The winds on such a hole's rim are stored exactly. Those around other holes are rounded, but never so
far that a center moves in. `compare` refuses two grids whose gaps differ.

With noise of 0.3 and a limit of 0.5, a field of at least 100,000 places that lacks 5% of its winds at
random grows by at most a quarter, or by 0.45 bits a place if that's more. Just saying where those gaps
are takes about 0.3 bits a place, which is a large share of a field that packs to almost nothing. At
5,424 by 5,424, a field with a million small holes packed in 5 s, and one with a single mazelike hole in
6 to 10 s.

## Gaps that are marked by a number

If your grids mark a missing wind with a number, give it to `pack` and `compare` as `--fill VALUE`.

    $ cat > swath.txt <<END
    wind 3 3 2
    -7.13,-6.87 -9.41,0.23 -9999,-9999
    0.37,-9.29 -9999,-9999 -0.19,9.53
    -9999,-9999 9.67,-0.31 6.91,7.09
    END
    $ ./stormpack pack swath.txt swath.scp --max-error 0.5 --fill -9999
    $ ./stormpack unpack swath.scp unpacked.txt
    $ ./stormpack compare swath.txt unpacked.txt --fill -9999

A component that equals VALUE is then missing, as `nan` still is. A wind needs both of its components
missing, or neither. The packed file remembers the fill, and `unpack` writes it at every gap with the
grid's decimals, as in `-9999.00,-9999.00`. No component is rounded to the fill, where it would read as
missing. A fill that's far from every wind adds just four bytes, or eight if it has more than nine digits
in all.

If you forget the option, the marks are packed as winds, and may come back as other numbers. So without
`--fill`, `pack` warns on standard error of the first wind whose components are both the same one of
-9999, -999, 999 and 9999. It still packs the grid, and exits with 0.

    $ ./stormpack pack swath.txt swath.scp --max-error 0.5 > /dev/null
    stormpack: wind 2,0 looks like a mark for a missing wind; if so, give --fill -9999

## Limits

**Some centers aren't protected.**
- A tracker that cuts the cells along the other diagonal may see centers come and go.
- Centers between tiles that are packed apart, or across a globe's seam, aren't protected.
- A hole that reaches the grid's edge has no whole rim, so it's never listed, and packing doesn't
  protect what it hides.
- A storm and a saddle in one hole cancel. Its index is then 0, so it isn't listed either.

**The error limit holds for one packing.**
- Packing an unpacked grid again moves its winds again. Two packs at 0.5 left one 0.75 from the original.
- `compare`'s exit code ignores the size of the error. To check that, read its `largest error` line.

**Some fields pack poorly.**
- Files stop shrinking, and then grow, as the limit nears the speed of the wind itself. If the wind is
  very light, or centers are everywhere, a limit of 0 can give the smallest file.
- A fill among the winds makes those near it take finer steps, so `--fill 0` can nearly stop a steady
  wind from compressing. At a limit of 0.5, 720 by 360 winds of 10,0 with noise of 0.1 went from about
  500 bytes to about 300,000.

**Numbers have a limited length, and only four marks are noticed.**
- A component has at most nine digits in all, counting the grid's decimals, unless it equals the fill.
  So without `--fill`, -9999 is an ordinary number in a grid with two decimals, and is refused in one
  with six.
- A fill may have up to nine digits before the point, and no more decimals than the grid.
- If you forget `--fill`, there's no warning of any mark but -9999, -999, 999 and 9999.

**Files and memory need some care.**
- An interrupted `unpack` can leave a large hidden file beside its output.
- Standard input can't be a socket.
- There's no largest grid, but a command exits with 102 if memory runs out.
- The checksum catches damage, but not forgery. A forged file can give a wrong grid, or claim one that's
  too large for memory.
- An older version of stormpack refuses a packed file with something that it predates: gaps, a fill, or
  a fill of more than nine digits in all.

## What is proved, and what is only tested

The proofs are about every input, on a machine that has enough memory. src/promises.stet has their
main terms, and `stet prove --list-claims` lists them. From nothing, they take about three minutes.

**These things are proved:**
- The bytes that `pack` saves unpack to a grid with the input's size, decimals and fill. No component is
  further off than the limit that you typed. Every gap is still a gap, and every wind a wind.
- In that grid, exactly the same triangles have calm points, and the winds at their corners haven't
  changed at all. So no center in a triangle moves or changes its type, even a borderline one.
- Each hole that's clear of the grid's edge keeps its index, or stays borderline. If it's a hole that
  the comparison lists, no wind on its rim has changed. The rims of other holes may be rounded.
- Two gaps are in one hole exactly when a chain of neighboring gaps joins them, except that holes on
  the grid's edge may be taken together.
- A triangle with no missing corner has a calm point exactly when some weighted average of its three
  winds is zero.
- That point is called a saddle exactly when the wind turns clockwise as you walk counterclockwise around
  the triangle. Flow then both approaches it and departs. It's a swirl exactly when the wind goes around
  it the same way on every side, and it's named for that direction. It's an inflow or a sink if more air
  enters the triangle than leaves, and an outflow or a source if less does.
- A text is accepted exactly when it's a well-formed grid, and the fill, if you gave one, has at most nine
  digits before the point and no more decimals than the grid. Its winds, its gaps and the fill are read
  exactly. The limit is rounded down to the grid's last decimal.
- The text that `unpack` makes has exactly the winds and gaps that were stored. If there's a fill, the
  text has that number at every gap and in no wind, and never has `nan`.
- `pack` compares its input with what the saved bytes unpack to. `compare` compares its first file with
  its second, and only if their gaps are the same.
- A comparison's counts of triangles and of gaps, its list of triangles and its largest error are right.
  It lists just the holes that "Gaps" above says it does, in order, and is right about each one's box,
  its index, and whether its rim changed.
- `compare` finds that two grids agree exactly when no center was created, and no wind changed around a
  triangle with a calm point or a listed hole. Other winds may differ by any amount.
- The search for a forgotten mark finds the first wind that has one of the four for both components,
  and finds nothing if there's none.

**One thing is checked on every run as well.** `pack` decodes the bytes that it's about to save, and compares them
with the original. It's proved that this check passes, so it only stops a fault of the machine or the
compiler.

**These things are only tested:**
- The report's lines say what the comparison found, in their words, their places and their "(borderline)"
  marks. test/independent.py checks those and the whole round trip with geometry of its own.
- A hole's rim has the right sides, and its index is the count of the wind's turns. Every proof about a
  rim takes its sides from the code, and takes an index to be the wind's counterclockwise swings past due
  east, less its clockwise ones. The same script finds rims from the triangles, and adds up angles. It
  also checks whether a hole that changed counts as disturbed, changed in type, created or erased.
- Each command reads its command line and its files, takes good input, and exits with the right code.
- `unpack`'s text and `pack`'s bytes reach the output, with nothing added. An output file is whole or
  isn't there, and never lands in an input or in another output. A descriptor's file keeps what it held,
  though standard output and standard error do so only if they were opened to add to.
- `pack` prints its warning about a mark, and only without `--fill`.
- A damaged file is refused, and each refusal has the right words and line number.
- Files from the first version still decode, and a grid with no fill, or one of nine digits, is packed
  as it was. The proofs only tie the encoder to the decoder.
- Rounding is as coarse as it should be, so files are small. Gaps cost no more than is said above, on
  made-up fields, and large grids take seconds.
