# stormpack

Compresses a grid of wind arrows without creating, erasing or changing the calm points around which
the flow turns. Each cell is cut into two triangles. Exact integer sign tests say how far each wind
may move, and it's rounded within that and your error limit, predicted from its neighbors, and range
coded. The corners of every triangle that has a calm point are stored exactly.

## Running it

Build it with `stet build -o stormpack`. A grid is text. Its first line is `wind WIDTH HEIGHT
DECIMALS`, and each line after that is a row of `u,v` pairs, with the northernmost row first. u blows
toward the east, and v toward the north.

    $ cat > storm.txt <<END
    wind 4 3 2
    -4.10,-5.20 -4.60,3.90 -4.80,2.70 -5.30,-6.10
    -0.40,-4.70 -0.70,4.40 -0.90,3.10 -1.20,-5.60
    3.80,-4.30 3.30,4.90 3.10,3.60 2.60,-5.10
    END
    $ ./stormpack pack storm.txt storm.scp --max-error 0.5
    cell 0,1 upper: counterclockwise inflow at 0.509,1.138 -> counterclockwise inflow at 0.509,1.138
    cell 2,1 upper: saddle at 2.372,1.266 -> saddle at 2.372,1.266

    triangles with              before     after
    saddle                           1         1
    counterclockwise inflow          1         1
    any calm point                   2         2

    2 kept exactly, 0 disturbed, 0 changed in type, 0 created, 0 erased
    largest error: 0.45
    packed size: 81 bytes, or 27.00 bits for each component
    $ ./stormpack unpack storm.scp unpacked.txt
    $ ./stormpack compare storm.txt unpacked.txt

Places are a column and a row, counted from 0. `compare` prints the same comparison for any two grids,
so it also shows what another coder did to the centers. It exits with 1 unless all were kept exactly.
Every command exits with 2 for a bad option or input, or an output that it can't write.

A made-up turbulent field of 5,424 by 5,424 winds, with two decimals, took 1.0 bits a component at a
limit of 0.25, and 5.7 at a limit of 0. On four cores it packed in about 2 s and 550 MB, and unpacked
in about 1 s. Files stop shrinking, and then grow, as the limit nears the speed of the wind itself.
src/packed.stet describes the format.

## How sure it is

**Proved,** for every grid and limit, whenever rounding returns:
- The sign tests find a calm point in a triangle exactly when some weighted average of its three winds
  is zero.
- After rounding, exactly the same triangles have calm points, and the winds at their corners haven't
  changed at all. So no center moves or changes its type, and borderline ones are exact.
- Rounding moves no component further than the limit.

**Checked on every run:** `pack` decodes the bytes that it's about to save, and compares them with the
original. If a center or the error limit were broken, it would stop and save nothing. The
comparison that it prints is of those decoded bytes. `unpack` tests a CRC-32 before it decodes anything.

**Only tested:**
- Reading and writing the text and the limit, that the packed field holds the rounded winds exactly, and
  that the bytes which were checked are the ones that reach the file.
- The comparison itself, and the names and places that it gives. test/independent.py checks those and
  the whole round trip with geometry of its own.
- That damaged and forged files cause no crash, and that an output file is whole or isn't there.
- That rounding is as coarse as it should be, and so that files are small.
