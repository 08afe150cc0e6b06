# Reviews

## 2027-01-08, at 6f14977
No wrong wind, center, gap or report turned up, and no panic. Two small bugs did.

### Bugs
**1. With one decimal, 5% gaps cost more than the quarter that NOTES.md allows.** Make a steady
westerly with noise of 0.3, whole and with gaps:

    cat > field.py <<END
    import random, sys
    random.seed(1)
    def wind():
        text = f"{random.gauss(10, 0.3):.1f},{random.gauss(0, 0.3):.1f}"
        return "nan,nan" if random.random() < float(sys.argv[1]) else text
    print("wind 600 600 1")
    for y in range(600): print(*[wind() for x in range(600)])
    END
    python3 field.py 0 | ./stormpack pack /dev/stdin whole.scp -e 0.5
    python3 field.py 0.05 | ./stormpack pack /dev/stdin gaps.scp -e 0.5

The whole field takes 42,448 bytes, so the other should take at most 53,060. It takes 54,616, or 29%
more. A wind of 8.8,3.3 takes 30% more. I count this field's noise as surviving rounding: 7 to 8% of its
components come back off the commonest value, and it takes 0.47 bits a component. The same noise with
two decimals, where 9% do, stayed under the limit, at 23% more.

**2. `unpack` refuses /dev/fd/3 if that file isn't empty.**

    echo hi > log; ./stormpack unpack whole.scp /dev/fd/3 3>> log

NOTES.md says that such an output "is written directly", so the grid should arrive, as it does with
`/dev/stdout >> log`. The program exits with 2 and "/dev/fd/3: access is denied", though the file is
writable. `pack` does the opposite with the same output: it succeeds, and wipes what the log held.

### For the owner to decide
These follow the rules as they're written, but could hurt a user.
- **A grid with six decimals can't have the fill -9999,** which then needs ten digits. Six is what C's
  `%f` prints. `--fill -9999` is refused, and so is the grid without it.
- **A forgotten `--fill` gives no warning, and spoils the marks.** A field with 144 centers was unpacked,
  and packed again at 0.25 without the option. It listed 6,819 centers and exited with 0, and 97% of its
  marks came back as -9999.06, which no longer reads as missing.
- **A storm whose eye joins the grid's edge is neither listed nor protected.** In the 3 by 3 grid with
  rows `-4,-4 nan,nan -4,4`, `0,-5 nan,nan 0,5` and `4,-4 5,0 4,4`, a limit of 5 turns four of the seven
  winds into 0,0. A storm and a saddle in one hole aren't listed either, and their rim is rounded.
- **Centers are kept only for this way of cutting cells.** A noisy 600 by 600 field kept all 356 at a
  limit of 0.5. Cut along the other diagonal, it had 51 created, 17 erased and 13 changed in type.
- **`compare` exits with 0 however large the error is,** so long as the centers were kept. A script can't
  use it to check another coder's error limit.

### What was tried
- 27,000 random grids, against a model of my own with exact fractions: both reports, `compare`'s exit
  code and the round trip. They had ties, zeros, nine-digit winds, holes, tabs, CR LF, and fills that
  were 0, among the winds, at the ends of the range, spelled in several ways and mixed with `nan`.
- Each packed file was then cut short or had a byte changed, and was always refused. With the checksum
  forged, about one in nine gave a grid, as README.md warns, and none crashed.
- Odd fills and limits, a grid cut at every byte, two files joined, links, named pipes, the program piped
  into itself, a full device, two packs to one name, and a kill during `unpack`, which left the old file.
- Grids of 5,424 by 5,424 that were smooth, pure noise, all calm and all gaps, and grids of about as many
  winds in one column or two rows. The slowest took 10 s, and the largest 1.3 GB.
- Twelve packs without `--fill` gave the same reports, bytes and text as the program at 9d70455.
