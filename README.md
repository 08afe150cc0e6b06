# stormpack

Compresses a grid of wind arrows without creating, erasing or changing the calm points around which
the flow turns. Each cell is cut into two triangles, from its northwest corner to its southeast one.
Exact integer sign tests say how far each wind may move, and it's rounded within that and your error
limit, predicted from its neighbors, and range coded. The corners of every triangle that has a calm
point are stored exactly. A tracker that cuts the cells another way may see centers come and go.

## Running it

Build it with `stet build -o stormpack`. A grid is text. Its first line is `wind WIDTH HEIGHT
DECIMALS`, and each line after that is a row of `u,v` pairs, with the northernmost row first. u blows
toward the east, and v toward the north.

    $ cat > storm.txt <<END
    wind 4 3 2
    -4.10,-5.20 -4.60,3.90 -4.80,2.70 -5.30,-6.10
    -0.40,-4.70 -0.70,4.40 -0.90,3.10 -1.20,-5.60
    3.80,-4.30 3.30,4.90 3.10,3.60 2.60,-5.10
    END
    $ ./stormpack pack storm.txt storm.scp --max-error 0.5
    cell 0,1 upper: counterclockwise inflow at 0.509,1.138 -> counterclockwise inflow at 0.509,1.138
    cell 2,1 upper: saddle at 2.372,1.266 -> saddle at 2.372,1.266

    triangles with              before     after
    saddle                           1         1
    counterclockwise inflow          1         1
    any calm point                   2         2

    2 kept exactly, 0 disturbed, 0 changed in type, 0 created, 0 erased
    largest error: 0.45
    packed size: 81 bytes, or 27.00 bits for each component
    $ ./stormpack unpack storm.scp unpacked.txt
    $ ./stormpack compare storm.txt unpacked.txt

Places are a column and a row, counted from 0. `compare` prints the same comparison for any two grids,
so it also shows what another coder did to the centers. It exits with 1 unless all were kept exactly.
Every command exits with 2 for a bad option or input, or an output that it can't write.

A made-up turbulent field of 5,424 by 5,424 winds, with two decimals, took 1.0 bits a component at a
limit of 0.25, and 5.7 at a limit of 0. On four cores it packed in about 2 s and 550 MB, and unpacked
in about 1 s. Files stop shrinking, and then grow, as the limit nears the speed of the wind itself. If
the wind is very light, or centers are everywhere, a limit of 0 can give the smallest file.
src/packed.stet describes the format.

## How sure it is

The proofs are about every input, on a machine that has enough memory. src/promises.stet has their
main terms, and `stet prove --list-claims` lists them. From nothing, they take about three minutes.

**Proved:**
- The bytes that `pack` saves unpack to a grid with the input's size and decimals, in which exactly the
  same triangles have calm points, and the winds at their corners haven't changed at all. So no center
  moves or changes its type, and borderline ones are exact. No component is further off than the limit
  that you typed.
- A triangle has a calm point exactly when some weighted average of its three winds is zero.
- It's called a saddle exactly when the wind turns against a walk around the triangle, and flow then
  both approaches it and departs. It's a swirl exactly when the wind passes it on one side everywhere,
  and that side gives its direction. Inflow or outflow follows the air that crosses the triangle's sides.
- A text is accepted exactly when it spells a grid, and is read as that grid. The limit is read
  exactly, and rounded down to the grid's last decimal.
- Decoding undoes encoding, for any grid. The pieces of text that `unpack` makes spell the decoded grid.
- A comparison's counts, its list of triangles and its largest error are right, though it skips most
  cells. `pack` compares the input with what the saved bytes unpack to, and `compare` its first file
  with its second. Two grids pass exactly when every center was kept exactly and none was created.
- No command panics, whatever its input, even a forged file with a good checksum. Packing, decoding and
  comparing always end.

**Checked on every run as well:** `pack` decodes the bytes that it's about to save, and compares them
with the original. It's proved that this check passes, so it only stops a fault of the machine or the
compiler.

**Only tested:**
- Turning a comparison into the report's lines, including its words, its places and its "(borderline)"
  marks. test/independent.py checks those and the whole round trip with geometry of its own.
- Reading the command line and the files, that a command doesn't refuse good input, and its exit code.
- That `unpack`'s pieces and `pack`'s bytes reach the output, with nothing added. That an output file is
  whole or isn't there, and never lands in an input or in another output.
- That a damaged file is refused, and the words and line numbers of a refusal.
- That files from the first version still decode. The proofs only tie the encoder to the decoder.
- That rounding is as coarse as it should be, and so that files are small.

**Neither:** a forged file can give a wrong grid, or claim one that's too large for memory. In that
case `unpack` exits with 102, as any command does if memory runs out.
