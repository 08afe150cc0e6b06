// Gaps that are marked by nan, and the holes that they make.
import server/scenarios { CommandResult, read_file, read_file_bytes, run_command, write_file }
import /src/main { empty_table, expect_comparison, expect_eye_comes_back, refusal, with_tool }

test "a storm's eye comes back as a gap, and its rim exactly" with scenarios {
  eye = """
    wind 3 3 2
    -7.13,-6.87 -9.41,0.23 NaN,NaN
    0.37,-9.29 -nan,-nan -0.19,9.53
    nan,nan 9.67,-0.31 6.91,7.09

    """

  unpacked = """
    wind 3 3 2
    -7.13,-6.87 -9.41,0.23 nan,nan
    0.37,-9.29 nan,nan -0.19,9.53
    nan,nan 9.67,-0.31 6.91,7.09

    """

  expect_eye_comes_back(eye, unpacked)
}

test "a grid may be all gaps, and its bits count every place" with scenarios {
  gaps = "wind 2 2 1\nnan,nan nan,nan\nnan,nan nan,nan\n"
  with_tool(() => {
    write_file("gaps", gaps)
    result = run_command("pack gaps small -e 1")
    size = (read_file_bytes("small") else []).size
    expect result.stdout.ends_with(
      "missing winds: 4\nlargest error: 0.0\npacked size: {size} bytes, or {size}.00 bits for each component\n"
    )
    expect run_command("unpack small out") == CommandResult {}
    expect read_file("out") == gaps
  })
}

test "pack refuses a wind with one component missing" with scenarios {
  with_tool(() => {
    write_file("half", "wind 2 2 1\n1.0,1.0 nan,nan\n1.0,1.0 nan,2.0\n")
    expect run_command("pack half out -e 1")
      == refusal("half: line 3: a missing wind needs nan for both components")
  })
}

test "compare lists a hole after the cells, and counts the missing winds" with scenarios {
  grid = """
    wind 6 4 1
    2.5,2.0 3.0,0.5 3.0,-0.5 2.5,-2.0 2.0,-1.0 2.0,2.0
    1.0,3.0 NaN,NaN -nan,nan 1.0,-3.0 0.5,-1.0 0.5,2.0
    -1.0,3.0 -1.5,1.0 NAN,-NaN -1.0,-3.0 -1.5,-1.0 -1.5,2.0
    -2.5,2.0 -3.0,0.5 -3.0,-0.5 -2.5,-2.0 -2.0,-1.0 -2.0,2.0

    """

  expected = """
    cell 4,1 upper: saddle at 4.333,1.250 -> saddle at 4.333,1.250
    hole 1,1 to 2,2: index 1 -> index 1

    triangles with              before     after
    saddle                           1         1
    any calm point                   1         1

    2 kept exactly, 0 disturbed, 0 changed in type, 0 created, 0 erased
    missing winds: 3
    largest error: 0.0

    """

  expect_comparison(grid, grid, CommandResult { stdout: expected })
}

test "compare shows what became of each hole" with scenarios {
  before = [
    "wind 19 3 0\n",
    "-4,-4 -5,0 nan,nan nan,nan -4,-4 -5,0 nan,nan nan,nan 5,1 5,1 nan,nan nan,nan ",
    "-4,-4 0,-5 nan,nan nan,nan -4,-4 -5,0 nan,nan\n",
    "0,-5 nan,nan 0,5 nan,nan 0,-5 nan,nan 0,5 nan,nan 5,1 nan,nan 5,1 nan,nan ",
    "-5,0 nan,nan 5,0 nan,nan 0,-5 nan,nan 0,5\n",
    "nan,nan 5,0 4,4 nan,nan nan,nan 5,0 4,4 nan,nan nan,nan 5,1 5,1 nan,nan ",
    "nan,nan 0,5 4,4 nan,nan nan,nan 5,0 4,4\n",
  ].join("")

  after = [
    "wind 19 3 0\n",
    "-4,-4 -5,0 nan,nan nan,nan -4,-4 0,-5 nan,nan nan,nan -4,-4 -5,0 nan,nan nan,nan ",
    "5,1 5,1 nan,nan nan,nan -4,-4 -5,0 nan,nan\n",
    "0,-5 nan,nan 0,6 nan,nan -5,0 nan,nan 5,0 nan,nan 0,-5 nan,nan 0,5 nan,nan ",
    "5,1 nan,nan 5,1 nan,nan 0,-5 nan,nan 0,0\n",
    "nan,nan 5,0 4,4 nan,nan nan,nan 0,5 4,4 nan,nan nan,nan 5,0 4,4 nan,nan ",
    "nan,nan 5,1 5,1 nan,nan nan,nan 5,0 4,4\n",
  ].join("")

  expected = """
    hole 1,1 to 1,1: index 1 -> index 1
    hole 5,1 to 5,1: index 1 -> index -1
    hole 9,1 to 9,1: nothing -> index 1
    hole 13,1 to 13,1: index -1 -> nothing
    hole 17,1 to 17,1: index 1 -> borderline

    {empty_table}

    0 kept exactly, 1 disturbed, 2 changed in type, 1 created, 1 erased
    missing winds: 27
    largest error: 10

    """

  expect_comparison(before, after, CommandResult { exit_code: 1, stdout: expected })
}

test "a storm on an island is listed as a cell, and not as a hole" with scenarios {
  grid = """
    wind 6 6 0
    -23,-24 -23,-14 -23,-4 -23,6 -23,16 -23,26
    -13,-24 nan,nan nan,nan nan,nan nan,nan -13,26
    -3,-24 nan,nan -3,-4 -3,6 nan,nan -3,26
    7,-24 nan,nan 7,-4 7,6 nan,nan 7,26
    17,-24 nan,nan nan,nan nan,nan nan,nan 17,26
    27,-24 27,-14 27,-4 27,6 27,16 27,26

    """

  expected = """
    cell 2,2 upper: counterclockwise ring at 2.400,2.300 -> counterclockwise ring at 2.400,2.300

    triangles with              before     after
    counterclockwise ring            1         1
    any calm point                   1         1

    1 kept exactly, 0 disturbed, 0 changed in type, 0 created, 0 erased
    missing winds: 12
    largest error: 0

    """

  expect_comparison(grid, grid, CommandResult { stdout: expected })
}

test "a calm side between two holes makes both borderline" with scenarios {
  grid = """
    wind 6 4 0
    -3,-3 -3,-1 -3,1 -3,3 nan,nan 0,0
    -1,-3 -1,-1 nan,nan -1,3 -1,5 -1,7
    1,-3 nan,nan 1,1 1,3 1,5 1,7
    3,-3 3,-1 3,1 3,3 3,5 3,7

    """

  expected = """
    hole 2,1 to 2,1: borderline -> borderline
    hole 1,2 to 1,2: borderline -> borderline

    {empty_table}

    2 kept exactly, 0 disturbed, 0 changed in type, 0 created, 0 erased
    missing winds: 3
    largest error: 0

    """

  expect_comparison(grid, grid, CommandResult { stdout: expected })
}

test "compare refuses grids whose gaps differ, and names the first such place" with scenarios {
  grids = [
    "wind 3 2 0\n5,5 5,5 5,5\nnan,nan 5,5 5,5\n",
    "wind 3 2 0\n5,5 5,5 nan,nan\n5,5 5,5 5,5\n",
  ]
  first = each(0, 1)
  expect_comparison(
    grids[first],
    grids[1 - first],
    refusal("the grids need the same gaps, but only one has a wind at 2,0"),
  )
}
