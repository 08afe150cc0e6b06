// Gaps that are marked by the number that --fill gives.
import server/scenarios { CommandResult, read_file, run_command, write_file }
import /src/grid { Decimals }
import /src/main { empty_table, expect_comparison, expect_eye_comes_back, refusal, with_tool }

test "unpack writes the fill at every gap, with no option" with scenarios {
  eye = """
    wind 3 3 2
    -7.13,-6.87 -9.41,0.23 -9999,-9999
    0.37,-9.29 -9999.0,-9999.00 -0.19,9.53
    nan,nan 9.67,-0.31 6.91,7.09

    """

  unpacked = """
    wind 3 3 2
    -7.13,-6.87 -9.41,0.23 -9999.00,-9999.00
    0.37,-9.29 -9999.00,-9999.00 -0.19,9.53
    -9999.00,-9999.00 9.67,-0.31 6.91,7.09

    """

  expect_eye_comes_back(eye, unpacked, "--fill -9999")
}

test "a grid with six decimals may have the fill -9999" with scenarios {
  eye = """
    wind 3 3 6
    -7.130001,-6.870002 -9.410003,0.230004 -9999,-9999
    0.370005,-9.290006 -9999.000000,-9999.000000 -0.190007,9.530008
    nan,-9999.0 9.670009,-0.310001 6.910002,7.090003

    """

  unpacked = """
    wind 3 3 6
    -7.130001,-6.870002 -9.410003,0.230004 -9999.000000,-9999.000000
    0.370005,-9.290006 -9999.000000,-9999.000000 -0.190007,9.530008
    -9999.000000,-9999.000000 9.670009,-0.310001 6.910002,7.090003

    """

  expect_eye_comes_back(eye, unpacked, "--fill -9999")
}

test "a light wind doesn't come back as a fill of 0" with scenarios {
  with_tool(() => {
    write_file("light", "wind 3 1 1\n0.2,-0.2 0,0 5.5,0.4\n")
    expect run_command("pack light small -e 0.5 --fill 0").exit_code == 0
    expect run_command("unpack small out") == CommandResult {}
    expect read_file("out") == "wind 3 1 1\n0.3,-0.3 0.0,0.0 5.5,0.5\n"
  })
}

test "a loosely spaced row keeps off its fill, within a limit that's rounded down" with scenarios {
  expected = """
    {empty_table}

    0 kept exactly, 0 disturbed, 0 changed in type, 0 created, 0 erased
    missing winds: 1
    largest error: 0.5
    packed size: 73 bytes, or 73.00 bits for each component

    """

  with_tool(() => {
    write_file("grid", "wind 4 1 1\r\n -98.8,5.2\t-98.7,5  -99,-99.0 99.6,100.2\r\n")
    expect run_command("pack grid small --max-error 0.59 --fill -99")
      == CommandResult { stdout: expected }
    expect run_command("unpack small /dev/stdout")
      == CommandResult { stdout: "wind 4 1 1\n-98.7,5.1 -98.5,5.0 -99.0,-99.0 100.1,100.1\n" }
  })
}

test "compare treats a gap that's marked by the fill like any other" with scenarios {
  before = """
    wind 6 4 1
    2.5,2.0 3.0,0.5 3.0,-0.5 2.5,-2.0 2.0,-1.0 2.0,2.0
    1.0,3.0 -9999,-9999 -9999.0,-9999 1.0,-3.0 0.5,-1.0 0.5,2.0
    -1.0,3.0 -1.5,1.0 nan,-9999.0 -1.0,-3.0 -1.5,-1.0 -1.5,2.0
    -2.5,2.0 -3.0,0.5 -3.0,-0.5 -2.5,-2.0 -2.0,-1.0 -2.0,2.0

    """

  after = """
    wind 6 4 1
    2.5,2.0 3.0,0.5 3.0,-0.5 2.5,-2.0 2.0,-1.0 2.0,2.0
    1.0,3.0 nan,nan nan,nan 1.0,-3.0 0.5,-1.0 0.5,2.0
    -1.0,3.0 -1.5,1.0 nan,nan -1.0,-3.0 -1.5,-1.0 -1.5,2.0
    -2.5,2.0 -3.0,0.5 -3.0,-0.5 -2.5,-2.0 -2.0,-1.0 -2.0,2.0

    """

  expected = """
    cell 4,1 upper: saddle at 4.333,1.250 -> saddle at 4.333,1.250
    hole 1,1 to 2,2: index 1 -> index 1

    triangles with              before     after
    saddle                           1         1
    any calm point                   1         1

    2 kept exactly, 0 disturbed, 0 changed in type, 0 created, 0 erased
    missing winds: 3
    largest error: 0.0

    """

  expect_comparison(before, after, CommandResult { stdout: expected }, "--fill -9999")
}

test "compare finds the fill's gaps in the second grid too" with scenarios {
  expect_comparison(
    "wind 3 2 0\n5,5 5,5 5,5\nnan,nan 5,5 5,5\n",
    "wind 3 2 0\n5,5 5,5 5,5\n-9999,-9999 5,5 -9999,-9999\n",
    refusal("the grids need the same gaps, but only one has a wind at 2,1"),
    "--fill -9999",
  )
}

test "the fill's negative is an ordinary number" with scenarios {
  before = "wind 3 3 1\n-4.0,-4.0 -99.9,0.0 99.9,99.9\n0.0,-5.0 99.9,99.9 0.0,5.0\n99.9,99.9 5.0,0.0 4.0,4.0\n"
  expected = """
    hole 1,1 to 1,1: index 1 -> index 1

    {empty_table}

    0 kept exactly, 1 disturbed, 0 changed in type, 0 created, 0 erased
    missing winds: 3
    largest error: 0.4

    """

  after = before.replace("-99.9", "-99.5")
  expect_comparison(before, after, CommandResult { exit_code: 1, stdout: expected }, "--fill 99.9")
}

test "without --fill, -9999 is an ordinary number" with scenarios {
  expected = """
    {empty_table}

    0 kept exactly, 0 disturbed, 0 changed in type, 0 created, 0 erased
    largest error: 3

    """

  expect_comparison(
    "wind 3 1 0\n5,5 -9999,-9999 -9999,4\n",
    "wind 3 1 0\n5,5 -9999,-9996 -9999,4\n",
    CommandResult { stdout: expected },
  )
}

test "compare takes a fill with nine digits on each side of the point" with scenarios {
  fill = "-999999999.999999999"
  before = [
    "wind 3 3 9\n",
    "-0.4,-0.4 -0.5,0 {fill},{fill}\n",
    "0,-0.5 {fill},{fill} 0,0.5\n",
    "{fill},nan 0.5,0 0.4,0.4\n",
  ].join("")

  after = """
    wind 3 3 9
    -0.4,-0.4 -0.999999999,0 nan,nan
    0,-0.5 nan,nan 0,0.5
    nan,nan 0.5,0 0.4,0.4

    """

  expected = """
    hole 1,1 to 1,1: index 1 -> index 1

    {empty_table}

    0 kept exactly, 1 disturbed, 0 changed in type, 0 created, 0 erased
    missing winds: 3
    largest error: 0.499999999

    """

  expect_comparison(
    before,
    after,
    CommandResult { exit_code: 1, stdout: expected },
    "--fill {fill}",
  )
}

test "pack refuses a wind with the fill for just one component" with scenarios {
  with_tool(() => {
    write_file("half", "wind 2 2 1\n1.0,1.0 -9999,-9999\n1.0,1.0 2.0,-9999\n")
    expect run_command("pack half out -e 1 --fill -9999")
      == refusal("half: line 3: a missing wind needs nan or the fill for both components")
    expect read_file("out") is none
  })
}

test "only a component that equals a long fill may be long" with scenarios {
  (wind, problem) = each(
    (
      "-9999.000001,-9999.000001",
      "a number needs more than nine digits, counting all of the grid's decimals",
    ),
    ("2.5,-9999.000000", "a missing wind needs nan or the fill for both components"),
  )

  with_tool(() => {
    write_file("grid", "wind 2 2 6\n1.0,1.0 -9999,-9999\n1.0,1.0 {wind}\n")
    expect run_command("pack grid out -e 1 --fill -9999") == refusal("grid: line 3: {problem}")
  })
}

test "a fill that the grid couldn't have is refused by name" with scenarios {
  command = each("pack grid out -e 1", "compare grid grid")
  with_tool(() => {
    write_file("grid", "wind 2 1 1\n1.0,1.0 2.0,2.0\n")
    expect run_command("{command} --fill 99.99")
      == refusal("--fill: a number has more decimals than the first line allows")
    expect run_command("{command} --fill nan") == refusal("--fill: expected a number such as -12.5")
    expect run_command("{command} --fill {each("1000000000", "-1000000000")}")
      == refusal("--fill: a number has more than nine digits before the point")
    expect read_file("out") is none
  })
}

fn expect_fill_works(fill: Str, decimals: Int) {
  // A fill may be any number, so the one wind is whichever of these it isn't.
  zero = if decimals == 0 { "0" } else { "0.{"0".repeat(decimals)}" }
  wind = if fill == zero { "{zero[..zero.size - 1]}1" } else { zero }
  grid = "wind 3 1 {decimals}\n{fill},{fill} {wind},{wind} nan,{fill}\n"
  with_tool(() => {
    write_file("grid", grid)
    expect run_command("pack grid small -e 0 --fill {fill}").stdout.contains("missing winds: 2\n")
    expect run_command("unpack small out") == CommandResult {}
    expect read_file("out") == grid.replace("nan", fill)
    expect run_command("compare grid out --fill {fill}").exit_code == 0
  })
}

type NineDigits = Int where 0 <= it <= 999_999_999

test "any fill of up to nine digits before the point works in all three commands" (
  is_negative: Bool,
  whole: NineDigits,
  fraction: NineDigits,
  decimals: Decimals,
) with scenarios {
  places = fraction % 10.pow(decimals)
  sign = if is_negative and whole + places > 0 { "-" } else { "" }
  point = if decimals == 0 { "" } else { ".{places.zero_pad(decimals)}" }
  expect_fill_works("{sign}{whole}{point}", decimals)
}

// In units of the last decimal, these are the last component, the number that stands for a gap in
// memory, the ends of 32 bits, and a number whose low 32 bits are those of the wind.
test "a fill works on either side of each limit inside the program" with scenarios {
  size = each("999.999999", "1000.000000", "2147.483647", "2147.483648", "4294.967296")
  expect_fill_works("{each("", "-")}{size}", 6)
}
