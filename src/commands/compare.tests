// What `compare` says of the centers in triangles, and which grids it refuses.
import server/scenarios { CommandResult, run_command, write_file }
import /src/main { expect_comparison, refusal, with_tool }

test "compare shows a center that was erased" with scenarios {
  expected = """
    cell 0,1 upper: counterclockwise inflow at 0.509,1.138 -> nothing
    cell 2,1 upper: saddle at 2.372,1.266 -> saddle at 2.372,1.266

    triangles with              before     after
    saddle                           1         1
    counterclockwise inflow          1         0
    any calm point                   2         1

    1 kept exactly, 0 disturbed, 0 changed in type, 0 created, 1 erased
    largest error: 8.60

    """

  with_tool(() => {
    expect run_command("compare storm spoiled") == CommandResult { exit_code: 1, stdout: expected }
    expect run_command("compare storm storm").exit_code == 0
  })
}

test "compare shows a center whose type changed, and one that was only disturbed" with scenarios {
  before = """
    wind 11 2 0
    3,-2 -1,-2 nan,nan 6,8 2,-4 nan,nan 1,3 1,-1 nan,nan -3,1 1,1
    3,6 -1,6 nan,nan -6,12 -10,0 nan,nan -3,3 -3,-1 nan,nan -3,-3 1,-3

    """

  after = """
    wind 11 2 0
    -3,2 1,2 nan,nan 0,-10 -4,2 nan,nan 2,3 2,-1 nan,nan -3,1 1,1
    -3,-6 1,-6 nan,nan 12,-6 8,6 nan,nan -6,3 -6,-1 nan,nan -3,-3 1,-3

    """

  expected = """
    cell 0,0 upper: sink at 0.750,0.250 -> source at 0.750,0.250
    cell 3,0 upper: clockwise inflow at 3.750,0.250 -> counterclockwise inflow at 3.750,0.250
    cell 6,0 upper: clockwise ring at 6.750,0.250 -> clockwise ring at 6.750,0.250
    cell 9,0 upper: source at 9.750,0.250 -> source at 9.750,0.250

    triangles with              before     after
    sink                             1         0
    source                           1         2
    counterclockwise inflow          0         1
    clockwise inflow                 1         0
    clockwise ring                   1         1
    any calm point                   4         4

    1 kept exactly, 1 disturbed, 2 changed in type, 0 created, 0 erased
    missing winds: 6
    largest error: 18

    """

  expect_comparison(before, after, CommandResult { exit_code: 1, stdout: expected })
}

test "compare marks borderline centers, and only counts a flat calm that's kept" with scenarios {
  with_tool(() => {
    expect run_command("compare edge calm").stdout
      .starts_with("cell 0,0 upper: saddle at 0.500,0.500 (borderline) -> flat calm\n")

    expect run_command("compare calm calm").stdout.starts_with("triangles with")
  })
}

test "a center on a cell's cut counts twice, and a new flat calm is listed" with scenarios {
  before = """
    wind 8 2 0
    -1,-1 1,-1 nan,nan 0,0 0,0 nan,nan 1,0 1,0
    -1,1 1,1 nan,nan 0,0 0,0 nan,nan 1,0 1,0

    """

  after = """
    wind 8 2 0
    1,1 1,1 nan,nan 0,0 0,0 nan,nan 1,0 1,0
    1,1 1,1 nan,nan 0,0 0,0 nan,nan 0,0 1,0

    """

  expected = """
    cell 0,0 upper: saddle at 0.500,0.500 (borderline) -> nothing
    cell 0,0 lower: saddle at 0.500,0.500 (borderline) -> nothing
    cell 6,0 lower: nothing -> flat calm

    triangles with              before     after
    saddle                           2         0
    flat calm                        2         3
    any calm point                   4         3

    2 kept exactly, 0 disturbed, 0 changed in type, 1 created, 2 erased
    missing winds: 4
    largest error: 2

    """

  expect_comparison(before, after, CommandResult { exit_code: 1, stdout: expected })
}

test "compare refuses grids that it can't read or match" with scenarios {
  with_tool(() => {
    expect run_command("compare storm x") == refusal("x: no such file or folder")
    expect run_command("compare bad storm")
      == refusal("bad: line 2: expected a number such as -12.5")
    expect run_command("compare storm calm")
      == refusal("the grids need the same width, height and decimals")
  })
}

test "compare refuses grids that differ only in width, height or decimals" with scenarios {
  other = each("wind 1 2 0\n0,0\n0,0\n", "wind 2 1 0\n0,0 0,0\n", "wind 2 2 1\n0,0 0,0\n0,0 0,0\n")
  with_tool(() => {
    write_file("other", other)
    expect run_command("compare calm other")
      == refusal("the grids need the same width, height and decimals")
  })
}

test "compare refuses the same winds with other decimals" with scenarios {
  expect_comparison(
    "wind 2 1 1\n1.0,1.0 2.0,2.0\n",
    "wind 2 1 2\n1.00,1.00 2.00,2.00\n",
    refusal("the grids need the same width, height and decimals"),
  )
}
