# stormpack

Compresses a grid of wind arrows without creating, erasing or changing the calm points around which
the flow turns. Each cell is cut into two triangles, from its northwest corner to its southeast one.
Exact integer sign tests say how far each wind may move, and it's rounded within that and your error
limit, predicted from its neighbors, and range coded. The corners of every triangle that has a calm
point are stored exactly. A tracker that cuts the cells another way may see centers come and go.

## Running it

Build it with `stet build -o stormpack`. A grid is text. Its first line is `wind WIDTH HEIGHT
DECIMALS`, and each line after that is a row of `u,v` pairs, with the northernmost row first. u blows
toward the east, and v toward the north.

    $ cat > storm.txt <<END
    wind 4 3 2
    -4.10,-5.20 -4.60,3.90 -4.80,2.70 -5.30,-6.10
    -0.40,-4.70 -0.70,4.40 -0.90,3.10 -1.20,-5.60
    3.80,-4.30 3.30,4.90 3.10,3.60 2.60,-5.10
    END
    $ ./stormpack pack storm.txt storm.scp --max-error 0.5
    cell 0,1 upper: counterclockwise inflow at 0.509,1.138 -> counterclockwise inflow at 0.509,1.138
    cell 2,1 upper: saddle at 2.372,1.266 -> saddle at 2.372,1.266

    triangles with              before     after
    saddle                           1         1
    counterclockwise inflow          1         1
    any calm point                   2         2

    2 kept exactly, 0 disturbed, 0 changed in type, 0 created, 0 erased
    largest error: 0.45
    packed size: 81 bytes, or 27.00 bits for each component
    $ ./stormpack unpack storm.scp unpacked.txt
    $ ./stormpack compare storm.txt unpacked.txt

Places are a column and a row, counted from 0. `compare` prints the same comparison for any two grids,
so it also shows what another coder did to the centers. It exits with 1 unless all were kept exactly.
Every command exits with 2 for a bad option or input, or an output that it can't write. An output such
as /dev/fd/3 is refused unless its file is empty, but `unpack storm.scp /dev/stdout >> log` adds to the log.

A made-up turbulent field of 5,424 by 5,424 winds, with two decimals, took 1.0 bits a component at a
limit of 0.25, and 5.7 at a limit of 0. On four cores it packed in about 2 s and 550 MB, and unpacked
in about 1 s. Files stop shrinking, and then grow, as the limit nears the speed of the wind itself. If
the wind is very light, or centers are everywhere, a limit of 0 can give the smallest file.
src/packed.stet describes the format.

## Gaps

A missing wind is `nan,nan`, and comes back as one. A triangle with a missing corner has no calm point.
Gaps that are joined by triangles' sides make a hole, such as a storm's clear eye. Its index is the
count of counterclockwise turns that the wind makes around its rim: 1 for a storm of either spin, and
-1 for a saddle. It's borderline instead if the wind is calm anywhere on the rim. The comparison lists
each hole that's borderline or has an index other than 0, by the box around its gaps:

    hole 4,1 to 6,3: index 1 -> index 1

The winds on such a hole's rim are stored exactly. Those around other holes are rounded, but never so
far that a center moves in. `compare` refuses two grids whose gaps differ.

**A hole that isn't listed may still have a storm in it:**
- A storm and a saddle in one hole cancel, and its index is 0.
- A hole that reaches the grid's edge has no whole rim, so it's never listed, and packing doesn't
  protect what it hides.

With noise of 0.3 and a limit of 0.5, a field of at least 100,000 places that lacks 5% of its winds at
random grows by at most a quarter, or by 0.45 bits a place if that's more. Just saying where those gaps
are takes about 0.3 bits a place, which is a large share of a field that packs to almost nothing. At
5,424 by 5,424, a field with a million small holes packed in 5 s, and one with a single mazelike hole in
6 to 10 s. Versions from before there were gaps refuse a packed file that has them.

## Gaps that are marked by a number

If your grids mark a missing wind with a number, give it to `pack` and `compare` as `--fill VALUE`:

    $ ./stormpack pack swath.txt swath.scp --max-error 0.5 --fill -9999
    $ ./stormpack unpack swath.scp unpacked.txt
    $ ./stormpack compare swath.txt unpacked.txt --fill -9999

A component that equals VALUE is then missing, as `nan` still is. A wind needs both of its components
missing, or neither. VALUE may have up to nine digits before the point, and no more decimals than the
grid. Every other component has at most nine digits in all, counting the grid's decimals. So without the
option, -9999 is an ordinary number in a grid with two decimals, and is refused in one with six.

The packed file remembers the fill, and `unpack` writes it at every gap with the grid's decimals, as in
`-9999.00,-9999.00`. Versions from before there were fills refuse such a file, and those that limited a
fill to nine digits in all refuse one with a longer fill.

If you forget the option, the marks are packed as winds, and may come back as other numbers. So without
`--fill`, `pack` warns on standard error of the first wind whose components are both the same one of
-9999, -999, 999 and 9999. It still packs the grid, and exits with 0. **No other mark is noticed.**

    stormpack: wind 2,0 looks like a mark for a missing wind; if so, give --fill -9999

No component is rounded to the fill, where it would read as missing. So a fill that's far from every
wind adds just four bytes, or eight if it has more than nine digits in all. But one among the winds, such
as 0, makes those near it take finer steps. With a fill of 0, one made-up field packed three quarters
larger, and a steady westerly over 20 times larger, though still smaller than at a limit of 0.

## How sure it is

The proofs are about every input, on a machine that has enough memory. src/promises.stet has their
main terms, and `stet prove --list-claims` lists them. From nothing, they take about three minutes.

**Proved:**
- The bytes that `pack` saves unpack to a grid with the input's size, decimals and fill. No component is
  further off than the limit that you typed. Every gap is still a gap, and every wind a wind.
- In that grid, exactly the same triangles have calm points, and the winds at their corners haven't
  changed at all. So no center in a triangle moves or changes its type, even a borderline one.
- Each hole that's clear of the grid's edge keeps its index, or stays borderline. If it's a hole that
  the comparison lists, no wind on its rim has changed. The rims of other holes may be rounded.
- Two gaps are in one hole exactly when a chain of neighboring gaps joins them, except that holes on
  the grid's edge may be taken together.
- A triangle with no missing corner has a calm point exactly when some weighted average of its three
  winds is zero.
- That point is called a saddle exactly when the wind turns clockwise as you walk counterclockwise around
  the triangle. Flow then both approaches it and departs. It's a swirl exactly when the wind goes around
  it the same way on every side, and it's named for that direction. It's an inflow or a sink if more air
  enters the triangle than leaves, and an outflow or a source if less does.
- A text is accepted exactly when it's a well-formed grid, and the fill, if you gave one, has at most nine
  digits before the point and no more decimals than the grid. Its winds, its gaps and the fill are read
  exactly. The limit is rounded down to the grid's last decimal.
- The text that `unpack` makes has exactly the winds and gaps that were stored. If there's a fill, the
  text has that number at every gap and in no wind, and never has `nan`.
- `pack` compares its input with what the saved bytes unpack to. `compare` compares its first file with
  its second, and only if their gaps are the same.
- A comparison's counts of triangles and of gaps, its list of triangles and its largest error are right.
  It lists just the holes that "Gaps" above says it does, in order, and is right about each one's box,
  its index, and whether its rim changed.
- `compare` finds that two grids agree exactly when no center was created, and no wind changed around a
  triangle with a calm point or a listed hole. Other winds may differ by any amount.
- The search for a forgotten mark finds the first wind that has one of the four for both components,
  and finds nothing if there's none.

**Checked on every run as well:** `pack` decodes the bytes that it's about to save, and compares them
with the original. It's proved that this check passes, so it only stops a fault of the machine or the
compiler.

**Only tested:**
- Turning a comparison into the report's lines, including its words, its places and its "(borderline)"
  marks. test/independent.py checks those and the whole round trip with geometry of its own.
- Which sides make up a hole's rim, and that its index is the count of the wind's turns. Every proof
  about a rim takes its sides from the code, and takes an index to be the wind's counterclockwise swings
  past due east, less its clockwise ones. The same script finds rims from the triangles, and adds up
  angles. It also checks whether a hole that changed counts as disturbed, changed in type, created or erased.
- Reading the command line and the files, that a command doesn't refuse good input, and its exit code.
- That `unpack`'s text and `pack`'s bytes reach the output, with nothing added. That an output file is
  whole or isn't there, and never lands in an input or in another output. That a descriptor's file
  keeps what it held.
- That `pack` prints its warning about a mark, and only without `--fill`.
- That a damaged file is refused, and the words and line numbers of a refusal.
- That files from the first version still decode, and that a grid with no fill, or one of nine digits, is
  packed as it was. The proofs only tie the encoder to the decoder.
- That rounding is as coarse as it should be, and so that files are small. What gaps cost, on made-up
  fields. That large grids take seconds.

**Neither:** a forged file can give a wrong grid, or claim one that's too large for memory. In that
case `unpack` exits with 102, as any command does if memory runs out.
