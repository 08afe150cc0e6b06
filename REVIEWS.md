# Reviews

## 2027-01-08, at 6f14977
No wrong wind, center, gap or report turned up, and no panic. Two small bugs did.

### Bugs
**1. With one decimal, 5% gaps cost more than the quarter that NOTES.md allows.** Make a steady
westerly with noise of 0.3, whole and with gaps:

    cat > field.py <<END
    import random, sys
    random.seed(1)
    def wind():
        text = f"{random.gauss(10, 0.3):.1f},{random.gauss(0, 0.3):.1f}"
        return "nan,nan" if random.random() < float(sys.argv[1]) else text
    print("wind 600 600 1")
    for y in range(600): print(*[wind() for x in range(600)])
    END
    python3 field.py 0 | ./stormpack pack /dev/stdin whole.scp -e 0.5
    python3 field.py 0.05 | ./stormpack pack /dev/stdin gaps.scp -e 0.5

The whole field takes 42,448 bytes, so the other should take at most 53,060. It takes 54,616, or 29%
more. A wind of 8.8,3.3 takes 30% more. I count this field's noise as surviving rounding: 7 to 8% of its
components come back off the commonest value, and it takes 0.47 bits a component. The same noise with
two decimals, where 9% do, stayed under the limit, at 23% more.

**2. `unpack` refuses /dev/fd/3 if that file isn't empty.**

    echo hi > log; ./stormpack unpack whole.scp /dev/fd/3 3>> log

NOTES.md says that such an output "is written directly", so the grid should arrive, as it does with
`/dev/stdout >> log`. The program exits with 2 and "/dev/fd/3: access is denied", though the file is
writable. `pack` does the opposite with the same output: it succeeds, and wipes what the log held.

### For the owner to decide
These follow the rules as they're written, but could hurt a user.
- **A grid with six decimals can't have the fill -9999,** which then needs ten digits. Six is what C's
  `%f` prints. `--fill -9999` is refused, and so is the grid without it.
- **A forgotten `--fill` gives no warning, and spoils the marks.** A field with 144 centers was unpacked,
  and packed again at 0.25 without the option. It listed 6,819 centers and exited with 0, and 97% of its
  marks came back as -9999.06, which no longer reads as missing.
- **A storm whose eye joins the grid's edge is neither listed nor protected.** In the 3 by 3 grid with
  rows `-4,-4 nan,nan -4,4`, `0,-5 nan,nan 0,5` and `4,-4 5,0 4,4`, a limit of 5 turns four of the seven
  winds into 0,0. A storm and a saddle in one hole aren't listed either, and their rim is rounded.
- **Centers are kept only for this way of cutting cells.** A noisy 600 by 600 field kept all 356 at a
  limit of 0.5. Cut along the other diagonal, it had 51 created, 17 erased and 13 changed in type.
- **`compare` exits with 0 however large the error is,** so long as the centers were kept. A script can't
  use it to check another coder's error limit.

### What was tried
- 27,000 random grids, against a model of my own with exact fractions: both reports, `compare`'s exit
  code and the round trip. They had ties, zeros, nine-digit winds, holes, tabs, CR LF, and fills that
  were 0, among the winds, at the ends of the range, spelled in several ways and mixed with `nan`.
- Each packed file was then cut short or had a byte changed, and was always refused. With the checksum
  forged, about one in nine gave a grid, as README.md warns, and none crashed.
- Odd fills and limits, a grid cut at every byte, two files joined, links, named pipes, the program piped
  into itself, a full device, two packs to one name, and a kill during `unpack`, which left the old file.
- Grids of 5,424 by 5,424 that were smooth, pure noise, all calm and all gaps, and grids of about as many
  winds in one column or two rows. The slowest took 10 s, and the largest 1.3 GB.
- Twelve packs without `--fill` gave the same reports, bytes and text as the program at 9d70455.

## 2027-01-09, at a6afa9d
The code hasn't changed since the review above, so its two bugs are still open. This one looked
elsewhere, and found no wrong wind, center, gap or report, and no panic. It found one more small bug.

### Bugs
**1. `unpack` reports a failure after it has written the whole grid to a file with no name.** That's
what a caller gets from Python's `tempfile.TemporaryFile()` or `os.memfd_create`. With README.md's
storm.scp:

    exec 3> out; rm out
    ./stormpack unpack storm.scp /dev/fd/3; echo $?; cat /dev/fd/3

NOTES.md says that /dev/fd/3 "is written directly", and every byte does arrive, so it should exit with 0.
It exits with 2 and "/dev/fd/3: no such file or folder", after two warnings that the writes may be lost.
`pack` succeeds with such an output, and so does `unpack` with `/dev/stdout >&3`.

### For the owner to decide
No rule forbids these, but they could hurt a user.
- **Packing an unpacked grid again, at the same limit, moves its winds again.** A noisy 600 by 600 field
  that was packed twice at 0.5 ended up 0.75 from the original, while each report said 0.50. Four more
  rounds added nothing to that, and its centers were kept. In the grid with rows `-2.0,0.7 0.1,-1.6` and
  `1.4,-0.9 -1.1,0.2`, the 0.7 becomes 0.5 and then 0.0. README.md doesn't warn of it.
- **Centers between tiles aren't protected.** A light, noisy 600 by 600 field was packed at 0.5 as a north
  half and a south half. Joined again, it had 7 centers created, 3 disturbed and 1 changed in type. Nor
  are there cells between the last column and the first, where a grid of the whole globe has its seam.
- **An interrupted `unpack` leaves a large hidden file.** After Ctrl-C's signal, SIGTERM or SIGHUP, over
  200 MB of a full-size grid stayed in `.NAME.….saving~`. A later save to that same name removes it, but
  one to another name doesn't.
- **Two odd files are refused, with exit code 2.** One is /dev/stdin when it's a socket, as some callers'
  "pipes" are. The other is a link to /dev/null as `unpack`'s output, which `pack` accepts.

### What was tried
- 150 grids with up to 99% gaps, most of them sized to cross the bands, stretches and pieces that cores
  share. A limit of 0 gave the text back byte for byte, one core gave the same bytes as four, a far fill
  changed only the marks, and `compare` repeated `pack`'s report.
- The same grids through the programs at b29fdd0, 0425579 and 9d70455. Each gave the same bytes and
  reports for the grids that it can read, and refused packed files with gaps or fills that it predates.
  A full-size grid without gaps is as fast as at 0425579.
- Fields built from a known answer: 300 holes with an index from -5 to 5, some with islands, and about
  500 linear flows with a known type and place, many of them on an edge or a corner.
- The cost of 5% gaps in 475 fields with 0, 2, 3 or 4 decimals: steady winds, jets, vortices and turbulence,
  in eleven shapes. All were within the quarter, except that a steady wind in a single row or column is
  right on the line, at 24.7 to 25.5% over five seeds.
- A grid of 14,500 by 14,500, whose text is 5 GB, from a file and from a pipe. It packed in 20 s and 7 GB,
  and came back exactly. Full-size grids of light wind with 30 and 50% gaps took under 6 s.
- An input that was cut, replaced or added to while it was being read, which was refused or packed as it
  had been. Too little memory and a limit on file size, which left the old output. Closed and
  non-blocking streams, slow named pipes, /proc/self/fd, link loops, and long or non-UTF-8 names.
