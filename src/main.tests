// These tests run the real main on a simulated machine.
import server/scenarios {
  CommandResult, check_all_or_nothing, read_file, read_file_bytes, run_command, write_file,
}
import ./grid { Decimals }
import ./helpers { Small }

// A storm in the west, and a saddle to its east.
const storm = """
  wind 4 3 2
  -4.10,-5.20 -4.60,3.90 -4.80,2.70 -5.30,-6.10
  -0.40,-4.70 -0.70,4.40 -0.90,3.10 -1.20,-5.60
  3.80,-4.30 3.30,4.90 3.10,3.60 2.60,-5.10

  """

// The same, with the storm's center blown away.
const spoiled = """
  wind 4 3 2
  -4.10,-5.20 -4.60,3.90 -4.80,2.70 -5.30,-6.10
  -0.40,0.70 -0.70,4.40 -0.90,3.10 -1.20,-5.60
  3.80,4.30 3.30,4.90 3.10,3.50 2.60,-5.10

  """

// What a comparison counts when no triangle of either grid has a calm point.
const empty_table = """
  triangles with              before     after
  any calm point                   0         0
  """

fn with_tool(scene: fn()) {
  files = [
    ("storm", storm),
    ("spoiled", spoiled),
    ("calm", "wind 2 2 0\n0,0 0,0\n0,0 0,0\n"),
    ("edge", "wind 2 2 0\n-1,-1 1,-1\n-1,1 1,1\n"),
    ("bad", "wind 2 1 0\n1,2 inf,inf\n"),
  ]

  scenarios.run(main, autostart: false, files: files.map(x => (x.0, x.1.bytes)), scene)
}

fn refusal(message: Str) -> CommandResult {
  CommandResult { exit_code: 2, stderr: "stormpack: {message}\n" }
}

test "compare shows a center that was erased" with scenarios {
  expected = """
    cell 0,1 upper: counterclockwise inflow at 0.509,1.138 -> nothing
    cell 2,1 upper: saddle at 2.372,1.266 -> saddle at 2.372,1.266

    triangles with              before     after
    saddle                           1         1
    counterclockwise inflow          1         0
    any calm point                   2         1

    1 kept exactly, 0 disturbed, 0 changed in type, 0 created, 1 erased
    largest error: 8.60

    """

  with_tool(() => {
    expect run_command("compare storm spoiled") == CommandResult { exit_code: 1, stdout: expected }
    expect run_command("compare storm storm").exit_code == 0
  })
}

test "compare marks borderline centers, and only counts a flat calm that's kept" with scenarios {
  with_tool(() => {
    expect run_command("compare edge calm").stdout
      .starts_with("cell 0,0 upper: saddle at 0.500,0.500 (borderline) -> flat calm\n")

    expect run_command("compare calm calm").stdout.starts_with("triangles with")
  })
}

test "compare refuses grids that it can't read or match" with scenarios {
  with_tool(() => {
    expect run_command("compare storm x") == refusal("x: no such file or folder")
    expect run_command("compare bad storm")
      == refusal("bad: line 2: expected a number such as -12.5")
    expect run_command("compare storm calm")
      == refusal("the grids need the same width, height and decimals")
  })
}

test "compare refuses grids that differ only in width, height or decimals" with scenarios {
  other = each("wind 1 2 0\n0,0\n0,0\n", "wind 2 1 0\n0,0 0,0\n", "wind 2 2 1\n0,0 0,0\n0,0 0,0\n")
  with_tool(() => {
    write_file("other", other)
    expect run_command("compare calm other")
      == refusal("the grids need the same width, height and decimals")
  })
}

test "pack reports the centers, and unpack gives the winds that it compared" with scenarios {
  comparison = """
    cell 0,1 upper: counterclockwise inflow at 0.509,1.138 -> counterclockwise inflow at 0.509,1.138
    cell 2,1 upper: saddle at 2.372,1.266 -> saddle at 2.372,1.266

    triangles with              before     after
    saddle                           1         1
    counterclockwise inflow          1         1
    any calm point                   2         2

    2 kept exactly, 0 disturbed, 0 changed in type, 0 created, 0 erased
    largest error: 0.45

    """

  // The six corners of the two centers are exact, and the rest are multiples of 1.01.
  unpacked = """
    wind 4 3 2
    -4.04,-5.05 -5.05,4.04 -5.05,3.03 -5.05,-6.06
    -0.40,-4.70 -0.70,4.40 -0.90,3.10 -1.20,-5.60
    4.04,-4.04 3.30,4.90 3.03,4.04 2.60,-5.10

    """

  with_tool(() => {
    result = run_command("pack storm small --max-error 0.5")
    size = (read_file_bytes("small") else []).size
    bits = (F64(size) / 3.0).to_fixed(2)
    expect result == CommandResult {
      stdout: "{comparison}packed size: {size} bytes, or {bits} bits for each component\n",
    }

    expect run_command("unpack small out") == CommandResult {}
    expect read_file("out") == unpacked
    expect run_command("compare storm out") == CommandResult { stdout: comparison }
  })
}

test "a limit finer than the grid's digits gives back the same text" with scenarios {
  with_tool(() => {
    expect run_command("pack -e 0.009 storm small").exit_code == 0
    expect run_command("unpack small out").exit_code == 0
    expect read_file("out") == storm
  })
}

test "a command that's refused writes nothing" with scenarios {
  with_tool(() => {
    expect run_command("pack storm out").exit_code == 2
    expect run_command("pack storm out -e=-1")
      == refusal("--max-error: expected a number such as 0.25")
    expect run_command("pack storm out -e 10000000") == refusal(
      "--max-error: a number needs more than nine digits, counting all of the grid's decimals"
    )
    expect run_command("pack bad out -e 1")
      == refusal("bad: line 2: expected a number such as -12.5")
    expect run_command("unpack storm out") == refusal("storm: this isn't a packed field")

    expect run_command("pack storm small -e 1").exit_code == 0
    write_file("cut", (read_file_bytes("small") else []).first_items(30))
    expect run_command("unpack cut out") == refusal("cut: the packed field is damaged or cut short")
    expect read_file("out") is none
  })
}

test "an input is never overwritten" with scenarios {
  with_tool(() => {
    expect run_command("pack storm ./storm -e 1")
      == refusal("./storm: the output would replace the input")
    expect run_command("unpack storm storm") == refusal("storm: the output would replace the input")
    expect read_file("storm") == storm
  })
}

test "whatever fails, an output is whole or isn't there" with scenarios {
  command = each("pack storm out -e 0.5", "unpack small out")
  with_tool(() => {
    expect run_command("pack storm small -e 1").exit_code == 0
    check_all_or_nothing(command)
  })
}

fn expect_comparison(before: Str, after: Str, expected: CommandResult, options: Str = "") {
  with_tool(() => {
    write_file("before", before)
    write_file("after", after)
    expect run_command("compare before after {options}") == expected
  })
}

// Packs and unpacks a grid of 3 by 3 with a storm's eye in its middle.
fn expect_eye_comes_back(eye: Str, unpacked: Str, options: Str = "") {
  with_tool(() => {
    write_file("eye", eye)
    result = run_command("pack eye small -e 2 {options}")
    expect result.exit_code == 0
    expect result.stdout.starts_with("hole 1,1 to 1,1: index 1 -> index 1\n\n")
    expect run_command("unpack small out") == CommandResult {}
    expect read_file("out") == unpacked
    expect run_command("unpack small /dev/stdout") == CommandResult { stdout: unpacked }
  })
}

test "compare lists a hole after the cells, and counts the missing winds" with scenarios {
  grid = """
    wind 6 4 1
    2.5,2.0 3.0,0.5 3.0,-0.5 2.5,-2.0 2.0,-1.0 2.0,2.0
    1.0,3.0 NaN,NaN -nan,nan 1.0,-3.0 0.5,-1.0 0.5,2.0
    -1.0,3.0 -1.5,1.0 NAN,-NaN -1.0,-3.0 -1.5,-1.0 -1.5,2.0
    -2.5,2.0 -3.0,0.5 -3.0,-0.5 -2.5,-2.0 -2.0,-1.0 -2.0,2.0

    """

  expected = """
    cell 4,1 upper: saddle at 4.333,1.250 -> saddle at 4.333,1.250
    hole 1,1 to 2,2: index 1 -> index 1

    triangles with              before     after
    saddle                           1         1
    any calm point                   1         1

    2 kept exactly, 0 disturbed, 0 changed in type, 0 created, 0 erased
    missing winds: 3
    largest error: 0.0

    """

  expect_comparison(grid, grid, CommandResult { stdout: expected })
}

test "compare shows what became of each hole" with scenarios {
  before = [
    "wind 19 3 0\n",
    "-4,-4 -5,0 nan,nan nan,nan -4,-4 -5,0 nan,nan nan,nan 5,1 5,1 nan,nan nan,nan ",
    "-4,-4 0,-5 nan,nan nan,nan -4,-4 -5,0 nan,nan\n",
    "0,-5 nan,nan 0,5 nan,nan 0,-5 nan,nan 0,5 nan,nan 5,1 nan,nan 5,1 nan,nan ",
    "-5,0 nan,nan 5,0 nan,nan 0,-5 nan,nan 0,5\n",
    "nan,nan 5,0 4,4 nan,nan nan,nan 5,0 4,4 nan,nan nan,nan 5,1 5,1 nan,nan ",
    "nan,nan 0,5 4,4 nan,nan nan,nan 5,0 4,4\n",
  ].join("")

  after = [
    "wind 19 3 0\n",
    "-4,-4 -5,0 nan,nan nan,nan -4,-4 0,-5 nan,nan nan,nan -4,-4 -5,0 nan,nan nan,nan ",
    "5,1 5,1 nan,nan nan,nan -4,-4 -5,0 nan,nan\n",
    "0,-5 nan,nan 0,6 nan,nan -5,0 nan,nan 5,0 nan,nan 0,-5 nan,nan 0,5 nan,nan ",
    "5,1 nan,nan 5,1 nan,nan 0,-5 nan,nan 0,0\n",
    "nan,nan 5,0 4,4 nan,nan nan,nan 0,5 4,4 nan,nan nan,nan 5,0 4,4 nan,nan ",
    "nan,nan 5,1 5,1 nan,nan nan,nan 5,0 4,4\n",
  ].join("")

  expected = """
    hole 1,1 to 1,1: index 1 -> index 1
    hole 5,1 to 5,1: index 1 -> index -1
    hole 9,1 to 9,1: nothing -> index 1
    hole 13,1 to 13,1: index -1 -> nothing
    hole 17,1 to 17,1: index 1 -> borderline

    {empty_table}

    0 kept exactly, 1 disturbed, 2 changed in type, 1 created, 1 erased
    missing winds: 27
    largest error: 10

    """

  expect_comparison(before, after, CommandResult { exit_code: 1, stdout: expected })
}

test "a storm on an island is listed as a cell, and not as a hole" with scenarios {
  grid = """
    wind 6 6 0
    -23,-24 -23,-14 -23,-4 -23,6 -23,16 -23,26
    -13,-24 nan,nan nan,nan nan,nan nan,nan -13,26
    -3,-24 nan,nan -3,-4 -3,6 nan,nan -3,26
    7,-24 nan,nan 7,-4 7,6 nan,nan 7,26
    17,-24 nan,nan nan,nan nan,nan nan,nan 17,26
    27,-24 27,-14 27,-4 27,6 27,16 27,26

    """

  expected = """
    cell 2,2 upper: counterclockwise ring at 2.400,2.300 -> counterclockwise ring at 2.400,2.300

    triangles with              before     after
    counterclockwise ring            1         1
    any calm point                   1         1

    1 kept exactly, 0 disturbed, 0 changed in type, 0 created, 0 erased
    missing winds: 12
    largest error: 0

    """

  expect_comparison(grid, grid, CommandResult { stdout: expected })
}

test "a calm side between two holes makes both borderline" with scenarios {
  grid = """
    wind 6 4 0
    -3,-3 -3,-1 -3,1 -3,3 nan,nan 0,0
    -1,-3 -1,-1 nan,nan -1,3 -1,5 -1,7
    1,-3 nan,nan 1,1 1,3 1,5 1,7
    3,-3 3,-1 3,1 3,3 3,5 3,7

    """

  expected = """
    hole 2,1 to 2,1: borderline -> borderline
    hole 1,2 to 1,2: borderline -> borderline

    {empty_table}

    2 kept exactly, 0 disturbed, 0 changed in type, 0 created, 0 erased
    missing winds: 3
    largest error: 0

    """

  expect_comparison(grid, grid, CommandResult { stdout: expected })
}

test "a storm's eye comes back as a gap, and its rim exactly" with scenarios {
  eye = """
    wind 3 3 2
    -7.13,-6.87 -9.41,0.23 NaN,NaN
    0.37,-9.29 -nan,-nan -0.19,9.53
    nan,nan 9.67,-0.31 6.91,7.09

    """

  unpacked = """
    wind 3 3 2
    -7.13,-6.87 -9.41,0.23 nan,nan
    0.37,-9.29 nan,nan -0.19,9.53
    nan,nan 9.67,-0.31 6.91,7.09

    """

  expect_eye_comes_back(eye, unpacked)
}

test "a grid may be all gaps, and its bits count every place" with scenarios {
  gaps = "wind 2 2 1\nnan,nan nan,nan\nnan,nan nan,nan\n"
  with_tool(() => {
    write_file("gaps", gaps)
    result = run_command("pack gaps small -e 1")
    size = (read_file_bytes("small") else []).size
    expect result.stdout.ends_with(
      "missing winds: 4\nlargest error: 0.0\npacked size: {size} bytes, or {size}.00 bits for each component\n"
    )
    expect run_command("unpack small out") == CommandResult {}
    expect read_file("out") == gaps
  })
}

test "pack refuses a wind with one component missing" with scenarios {
  with_tool(() => {
    write_file("half", "wind 2 2 1\n1.0,1.0 nan,nan\n1.0,1.0 nan,2.0\n")
    expect run_command("pack half out -e 1")
      == refusal("half: line 3: a missing wind needs nan for both components")
  })
}

test "compare refuses grids whose gaps differ, and names the first such place" with scenarios {
  grids = [
    "wind 3 2 0\n5,5 5,5 5,5\nnan,nan 5,5 5,5\n",
    "wind 3 2 0\n5,5 5,5 nan,nan\n5,5 5,5 5,5\n",
  ]
  first = each(0, 1)
  expect_comparison(
    grids[first],
    grids[1 - first],
    refusal("the grids need the same gaps, but only one has a wind at 2,0"),
  )
}

test "compare treats a gap that's marked by the fill like any other" with scenarios {
  before = """
    wind 6 4 1
    2.5,2.0 3.0,0.5 3.0,-0.5 2.5,-2.0 2.0,-1.0 2.0,2.0
    1.0,3.0 -9999,-9999 -9999.0,-9999 1.0,-3.0 0.5,-1.0 0.5,2.0
    -1.0,3.0 -1.5,1.0 nan,-9999.0 -1.0,-3.0 -1.5,-1.0 -1.5,2.0
    -2.5,2.0 -3.0,0.5 -3.0,-0.5 -2.5,-2.0 -2.0,-1.0 -2.0,2.0

    """

  after = """
    wind 6 4 1
    2.5,2.0 3.0,0.5 3.0,-0.5 2.5,-2.0 2.0,-1.0 2.0,2.0
    1.0,3.0 nan,nan nan,nan 1.0,-3.0 0.5,-1.0 0.5,2.0
    -1.0,3.0 -1.5,1.0 nan,nan -1.0,-3.0 -1.5,-1.0 -1.5,2.0
    -2.5,2.0 -3.0,0.5 -3.0,-0.5 -2.5,-2.0 -2.0,-1.0 -2.0,2.0

    """

  expected = """
    cell 4,1 upper: saddle at 4.333,1.250 -> saddle at 4.333,1.250
    hole 1,1 to 2,2: index 1 -> index 1

    triangles with              before     after
    saddle                           1         1
    any calm point                   1         1

    2 kept exactly, 0 disturbed, 0 changed in type, 0 created, 0 erased
    missing winds: 3
    largest error: 0.0

    """

  expect_comparison(before, after, CommandResult { stdout: expected }, "--fill -9999")
}

test "the fill's negative is an ordinary number" with scenarios {
  before = "wind 3 3 1\n-4.0,-4.0 -99.9,0.0 99.9,99.9\n0.0,-5.0 99.9,99.9 0.0,5.0\n99.9,99.9 5.0,0.0 4.0,4.0\n"
  expected = """
    hole 1,1 to 1,1: index 1 -> index 1

    {empty_table}

    0 kept exactly, 1 disturbed, 0 changed in type, 0 created, 0 erased
    missing winds: 3
    largest error: 0.4

    """

  after = before.replace("-99.9", "-99.5")
  expect_comparison(before, after, CommandResult { exit_code: 1, stdout: expected }, "--fill 99.9")
}

test "without --fill, -9999 is an ordinary number" with scenarios {
  expected = """
    {empty_table}

    0 kept exactly, 0 disturbed, 0 changed in type, 0 created, 0 erased
    largest error: 3

    """

  expect_comparison(
    "wind 3 1 0\n5,5 -9999,-9999 -9999,4\n",
    "wind 3 1 0\n5,5 -9999,-9996 -9999,4\n",
    CommandResult { stdout: expected },
  )
}

test "compare finds the fill's gaps in the second grid too" with scenarios {
  expect_comparison(
    "wind 3 2 0\n5,5 5,5 5,5\nnan,nan 5,5 5,5\n",
    "wind 3 2 0\n5,5 5,5 5,5\n-9999,-9999 5,5 -9999,-9999\n",
    refusal("the grids need the same gaps, but only one has a wind at 2,1"),
    "--fill -9999",
  )
}

test "unpack writes the fill at every gap, with no option" with scenarios {
  eye = """
    wind 3 3 2
    -7.13,-6.87 -9.41,0.23 -9999,-9999
    0.37,-9.29 -9999.0,-9999.00 -0.19,9.53
    nan,nan 9.67,-0.31 6.91,7.09

    """

  unpacked = """
    wind 3 3 2
    -7.13,-6.87 -9.41,0.23 -9999.00,-9999.00
    0.37,-9.29 -9999.00,-9999.00 -0.19,9.53
    -9999.00,-9999.00 9.67,-0.31 6.91,7.09

    """

  expect_eye_comes_back(eye, unpacked, "--fill -9999")
}

test "a light wind doesn't come back as a fill of 0" with scenarios {
  with_tool(() => {
    write_file("light", "wind 3 1 1\n0.2,-0.2 0,0 5.5,0.4\n")
    expect run_command("pack light small -e 0.5 --fill 0").exit_code == 0
    expect run_command("unpack small out") == CommandResult {}
    expect read_file("out") == "wind 3 1 1\n0.3,-0.3 0.0,0.0 5.5,0.5\n"
  })
}

test "pack refuses a wind with the fill for just one component" with scenarios {
  with_tool(() => {
    write_file("half", "wind 2 2 1\n1.0,1.0 -9999,-9999\n1.0,1.0 2.0,-9999\n")
    expect run_command("pack half out -e 1 --fill -9999")
      == refusal("half: line 3: a missing wind needs nan or the fill for both components")
    expect read_file("out") is none
  })
}

test "a fill that the grid couldn't have is refused by name" with scenarios {
  command = each("pack grid out -e 1", "compare grid grid")
  with_tool(() => {
    write_file("grid", "wind 2 1 1\n1.0,1.0 2.0,2.0\n")
    expect run_command("{command} --fill 99.99")
      == refusal("--fill: a number has more decimals than the first line allows")
    expect run_command("{command} --fill nan") == refusal("--fill: expected a number such as -12.5")
    expect run_command("{command} --fill {each("1000000000", "-1000000000")}")
      == refusal("--fill: a number has more than nine digits before the point")
    expect read_file("out") is none
  })
}

fn warning(place: Str, mark: Str) -> Text {
  "stormpack: wind {place} looks like a mark for a missing wind; if so, give --fill {mark}\n"
}

test "without --fill, pack warns of the first wind that looks like a mark" with scenarios {
  grid = """
    wind 4 2 2
    5.10,1.20 999.00,-999.00 -9999,-9999.0 -9999.00,-9999.00
    999,999 5.30,1.10 5.20,1.40 5.00,1.30

    """

  expected = """
    {empty_table}

    0 kept exactly, 0 disturbed, 0 changed in type, 0 created, 0 erased
    largest error: 0.23
    packed size: 85 bytes, or 42.50 bits for each component

    """

  with_tool(() => {
    write_file("grid", grid)
    expect run_command("pack grid small -e 0.25")
      == CommandResult { stdout: expected, stderr: warning("2,0", "-9999") }
  })
}

test "a mark has exactly the same number for both components" with scenarios {
  expected = """
    {empty_table}

    0 kept exactly, 0 disturbed, 0 changed in type, 0 created, 0 erased
    largest error: 0.0
    packed size: 73 bytes, or 73.00 bits for each component

    """

  with_tool(() => {
    write_file("grid", "wind 2 2 1\n-9999.0,3.0 999.1,999.1\n4.0,3.0 999.0,999\n")
    expect run_command("pack grid small -e 0")
      == CommandResult { stdout: expected, stderr: warning("1,1", "999") }
  })
}

// The four marks, and numbers that are a digit or a sign away from being one.
table NearMark      | word: Str | is_mark: Bool {
  minus_four_nines  | "-9999"   | true
  minus_three_nines | "-999"    | true
  three_nines       | "999"     | true
  four_nines        | "9999"    | true
  two_nines         | "99"      | false
  minus_five_nines  | "-99999"  | false
  one_less          | "998"     | false
  a_tenth_as_large  | "99.9"    | false
  a_tenth_beyond    | "-9999.1" | false
}

type Place = twice(NearMark) | pair(NearMark, NearMark) | gap
type SomeDecimals = Int where 1 <= it <= 4

fn Place.components(self) -> (NearMark, NearMark)? {
  match self {
    :twice(both) => (both, both)
    :pair(u, v) => (u, v)
    :gap => none
  }
}

test "pack warns exactly when there's a mark and no fill" (
  places: List<Place>,
  width: Small,
  decimals: SomeDecimals,
  has_fill: Bool,
) with scenarios {
  var grid = "wind {width} 3 {decimals}\n", expected = ""
  for i in 0..3 * width {
    place = places.get(i) else Place.twice(:two_nines)
    if place.components() is some((u, v)) {
      grid.add("{u.word},{v.word}")
      if expected == "" and not has_fill and u == v and u.is_mark {
        expected = warning("{i % width},{i / width}", u.word)
      }
    } else {
      grid.add("nan,nan")
    }

    grid.add(if (i + 1) % width == 0 { "\n" } else { " " })
  }

  with_tool(() => {
    write_file("grid", grid)
    result = run_command("pack grid small -e 1 {if has_fill { "--fill 5" } else { "" }}")
    expect (result.exit_code, result.stderr) == (0, expected)
  })
}

test "a grid with six decimals may have the fill -9999" with scenarios {
  eye = """
    wind 3 3 6
    -7.130001,-6.870002 -9.410003,0.230004 -9999,-9999
    0.370005,-9.290006 -9999.000000,-9999.000000 -0.190007,9.530008
    nan,-9999.0 9.670009,-0.310001 6.910002,7.090003

    """

  unpacked = """
    wind 3 3 6
    -7.130001,-6.870002 -9.410003,0.230004 -9999.000000,-9999.000000
    0.370005,-9.290006 -9999.000000,-9999.000000 -0.190007,9.530008
    -9999.000000,-9999.000000 9.670009,-0.310001 6.910002,7.090003

    """

  expect_eye_comes_back(eye, unpacked, "--fill -9999")
}

test "compare takes a fill with nine digits on each side of the point" with scenarios {
  fill = "-999999999.999999999"
  before = [
    "wind 3 3 9\n",
    "-0.4,-0.4 -0.5,0 {fill},{fill}\n",
    "0,-0.5 {fill},{fill} 0,0.5\n",
    "{fill},nan 0.5,0 0.4,0.4\n",
  ].join("")

  after = """
    wind 3 3 9
    -0.4,-0.4 -0.999999999,0 nan,nan
    0,-0.5 nan,nan 0,0.5
    nan,nan 0.5,0 0.4,0.4

    """

  expected = """
    hole 1,1 to 1,1: index 1 -> index 1

    {empty_table}

    0 kept exactly, 1 disturbed, 0 changed in type, 0 created, 0 erased
    missing winds: 3
    largest error: 0.499999999

    """

  expect_comparison(
    before,
    after,
    CommandResult { exit_code: 1, stdout: expected },
    "--fill {fill}",
  )
}

test "only a component that equals a long fill may be long" with scenarios {
  (wind, problem) = each(
    (
      "-9999.000001,-9999.000001",
      "a number needs more than nine digits, counting all of the grid's decimals",
    ),
    ("2.5,-9999.000000", "a missing wind needs nan or the fill for both components"),
  )

  with_tool(() => {
    write_file("grid", "wind 2 2 6\n1.0,1.0 -9999,-9999\n1.0,1.0 {wind}\n")
    expect run_command("pack grid out -e 1 --fill -9999") == refusal("grid: line 3: {problem}")
  })
}

type NineDigits = Int where 0 <= it <= 999_999_999

fn expect_fill_works(fill: Str, decimals: Int) {
  // A fill may be any number, so the one wind is whichever of these it isn't.
  zero = if decimals == 0 { "0" } else { "0.{"0".repeat(decimals)}" }
  wind = if fill == zero { "{zero[..zero.size - 1]}1" } else { zero }
  grid = "wind 3 1 {decimals}\n{fill},{fill} {wind},{wind} nan,{fill}\n"
  with_tool(() => {
    write_file("grid", grid)
    expect run_command("pack grid small -e 0 --fill {fill}").stdout.contains("missing winds: 2\n")
    expect run_command("unpack small out") == CommandResult {}
    expect read_file("out") == grid.replace("nan", fill)
    expect run_command("compare grid out --fill {fill}").exit_code == 0
  })
}

test "any fill of up to nine digits before the point works in all three commands" (
  is_negative: Bool,
  whole: NineDigits,
  fraction: NineDigits,
  decimals: Decimals,
) with scenarios {
  places = fraction % 10.pow(decimals)
  sign = if is_negative and whole + places > 0 { "-" } else { "" }
  point = if decimals == 0 { "" } else { ".{places.zero_pad(decimals)}" }
  expect_fill_works("{sign}{whole}{point}", decimals)
}

// In units of the last decimal, these are the last component, the number that stands for a gap in
// memory, the ends of 32 bits, and a number whose low 32 bits are those of the wind.
test "a fill works on either side of each limit inside the program" with scenarios {
  size = each("999.999999", "1000.000000", "2147.483647", "2147.483648", "4294.967296")
  expect_fill_works("{each("", "-")}{size}", 6)
}

test "compare shows a center whose type changed, and one that was only disturbed" with scenarios {
  before = """
    wind 11 2 0
    3,-2 -1,-2 nan,nan 6,8 2,-4 nan,nan 1,3 1,-1 nan,nan -3,1 1,1
    3,6 -1,6 nan,nan -6,12 -10,0 nan,nan -3,3 -3,-1 nan,nan -3,-3 1,-3

    """

  after = """
    wind 11 2 0
    -3,2 1,2 nan,nan 0,-10 -4,2 nan,nan 2,3 2,-1 nan,nan -3,1 1,1
    -3,-6 1,-6 nan,nan 12,-6 8,6 nan,nan -6,3 -6,-1 nan,nan -3,-3 1,-3

    """

  expected = """
    cell 0,0 upper: sink at 0.750,0.250 -> source at 0.750,0.250
    cell 3,0 upper: clockwise inflow at 3.750,0.250 -> counterclockwise inflow at 3.750,0.250
    cell 6,0 upper: clockwise ring at 6.750,0.250 -> clockwise ring at 6.750,0.250
    cell 9,0 upper: source at 9.750,0.250 -> source at 9.750,0.250

    triangles with              before     after
    sink                             1         0
    source                           1         2
    counterclockwise inflow          0         1
    clockwise inflow                 1         0
    clockwise ring                   1         1
    any calm point                   4         4

    1 kept exactly, 1 disturbed, 2 changed in type, 0 created, 0 erased
    missing winds: 6
    largest error: 18

    """

  expect_comparison(before, after, CommandResult { exit_code: 1, stdout: expected })
}

test "a center on a cell's cut counts twice, and a new flat calm is listed" with scenarios {
  before = """
    wind 8 2 0
    -1,-1 1,-1 nan,nan 0,0 0,0 nan,nan 1,0 1,0
    -1,1 1,1 nan,nan 0,0 0,0 nan,nan 1,0 1,0

    """

  after = """
    wind 8 2 0
    1,1 1,1 nan,nan 0,0 0,0 nan,nan 1,0 1,0
    1,1 1,1 nan,nan 0,0 0,0 nan,nan 0,0 1,0

    """

  expected = """
    cell 0,0 upper: saddle at 0.500,0.500 (borderline) -> nothing
    cell 0,0 lower: saddle at 0.500,0.500 (borderline) -> nothing
    cell 6,0 lower: nothing -> flat calm

    triangles with              before     after
    saddle                           2         0
    flat calm                        2         3
    any calm point                   4         3

    2 kept exactly, 0 disturbed, 0 changed in type, 1 created, 2 erased
    missing winds: 4
    largest error: 2

    """

  expect_comparison(before, after, CommandResult { exit_code: 1, stdout: expected })
}

test "a loosely spaced row keeps off its fill, within a limit that's rounded down" with scenarios {
  expected = """
    {empty_table}

    0 kept exactly, 0 disturbed, 0 changed in type, 0 created, 0 erased
    missing winds: 1
    largest error: 0.5
    packed size: 73 bytes, or 73.00 bits for each component

    """

  with_tool(() => {
    write_file("grid", "wind 4 1 1\r\n -98.8,5.2\t-98.7,5  -99,-99.0 99.6,100.2\r\n")
    expect run_command("pack grid small --max-error 0.59 --fill -99")
      == CommandResult { stdout: expected }
    expect run_command("unpack small /dev/stdout")
      == CommandResult { stdout: "wind 4 1 1\n-98.7,5.1 -98.5,5.0 -99.0,-99.0 100.1,100.1\n" }
  })
}

test "unpack refuses a file that only begins like a packed field" with scenarios {
  with_tool(() => {
    write_file("odd", "SCP1 and then some bytes that aren't a field\n")
    expect run_command("unpack odd out") == refusal("odd: the packed field is damaged or cut short")
  })
}

test "pack refuses a grid that's cut short in its last number" with scenarios {
  with_tool(() => {
    write_file("cut", "wind 2 2 1\n1.0,1.0 2.0,2.0\n1.0,1.0 2.0,2")
    expect run_command("pack cut out -e 1") == refusal("cut: line 3: the last line doesn't end")
  })
}

test "compare refuses the same winds with other decimals" with scenarios {
  expect_comparison(
    "wind 2 1 1\n1.0,1.0 2.0,2.0\n",
    "wind 2 1 2\n1.00,1.00 2.00,2.00\n",
    refusal("the grids need the same width, height and decimals"),
  )
}
