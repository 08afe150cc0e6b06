// The warning that `pack` gives when --fill seems to have been forgotten.
import server/scenarios { CommandResult, run_command, write_file }
import /src/helpers { Small }
import /src/main { empty_table, with_tool }

fn warning(place: Str, mark: Str) -> Text {
  "stormpack: wind {place} looks like a mark for a missing wind; if so, give --fill {mark}\n"
}

test "without --fill, pack warns of the first wind that looks like a mark" with scenarios {
  grid = """
    wind 4 2 2
    5.10,1.20 999.00,-999.00 -9999,-9999.0 -9999.00,-9999.00
    999,999 5.30,1.10 5.20,1.40 5.00,1.30

    """

  expected = """
    {empty_table}

    0 kept exactly, 0 disturbed, 0 changed in type, 0 created, 0 erased
    largest error: 0.23
    packed size: 85 bytes, or 42.50 bits for each component

    """

  with_tool(() => {
    write_file("grid", grid)
    expect run_command("pack grid small -e 0.25")
      == CommandResult { stdout: expected, stderr: warning("2,0", "-9999") }
  })
}

test "a mark has exactly the same number for both components" with scenarios {
  expected = """
    {empty_table}

    0 kept exactly, 0 disturbed, 0 changed in type, 0 created, 0 erased
    largest error: 0.0
    packed size: 73 bytes, or 73.00 bits for each component

    """

  with_tool(() => {
    write_file("grid", "wind 2 2 1\n-9999.0,3.0 999.1,999.1\n4.0,3.0 999.0,999\n")
    expect run_command("pack grid small -e 0")
      == CommandResult { stdout: expected, stderr: warning("1,1", "999") }
  })
}

// The four marks, and numbers that are a digit or a sign away from being one.
table NearMark      | word: Str | is_mark: Bool {
  minus_four_nines  | "-9999"   | true
  minus_three_nines | "-999"    | true
  three_nines       | "999"     | true
  four_nines        | "9999"    | true
  two_nines         | "99"      | false
  minus_five_nines  | "-99999"  | false
  one_less          | "998"     | false
  a_tenth_as_large  | "99.9"    | false
  a_tenth_beyond    | "-9999.1" | false
}

type Place = twice(NearMark) | pair(NearMark, NearMark) | gap
type SomeDecimals = Int where 1 <= it <= 4

fn Place.components(self) -> (NearMark, NearMark)? {
  match self {
    :twice(both) => (both, both)
    :pair(u, v) => (u, v)
    :gap => none
  }
}

test "pack warns exactly when there's a mark and no fill" (
  places: List<Place>,
  width: Small,
  decimals: SomeDecimals,
  has_fill: Bool,
) with scenarios {
  var grid = "wind {width} 3 {decimals}\n", expected = ""
  for i in 0..3 * width {
    place = places.get(i) else Place.twice(:two_nines)
    if place.components() is some((u, v)) {
      grid.add("{u.word},{v.word}")
      if expected == "" and not has_fill and u == v and u.is_mark {
        expected = warning("{i % width},{i / width}", u.word)
      }
    } else {
      grid.add("nan,nan")
    }

    grid.add(if (i + 1) % width == 0 { "\n" } else { " " })
  }

  with_tool(() => {
    write_file("grid", grid)
    result = run_command("pack grid small -e 1 {if has_fill { "--fill 5" } else { "" }}")
    expect (result.exit_code, result.stderr) == (0, expected)
  })
}
