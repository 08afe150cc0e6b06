// These tests run the real main on a simulated machine. So do those in commands/, which has a file
// for each further subject, and shares the helpers here.
import server/scenarios {
  CommandResult, check_all_or_nothing, read_file, read_file_bytes, run_command, write_file,
}

// A storm in the west, and a saddle to its east.
const storm = """
  wind 4 3 2
  -4.10,-5.20 -4.60,3.90 -4.80,2.70 -5.30,-6.10
  -0.40,-4.70 -0.70,4.40 -0.90,3.10 -1.20,-5.60
  3.80,-4.30 3.30,4.90 3.10,3.60 2.60,-5.10

  """

// The same, with the storm's center blown away.
const spoiled = """
  wind 4 3 2
  -4.10,-5.20 -4.60,3.90 -4.80,2.70 -5.30,-6.10
  -0.40,0.70 -0.70,4.40 -0.90,3.10 -1.20,-5.60
  3.80,4.30 3.30,4.90 3.10,3.50 2.60,-5.10

  """

// What a comparison counts when no triangle of either grid has a calm point.
pub const empty_table = """
  triangles with              before     after
  any calm point                   0         0
  """

pub fn with_tool(scene: fn()) {
  files = [
    ("storm", storm),
    ("spoiled", spoiled),
    ("calm", "wind 2 2 0\n0,0 0,0\n0,0 0,0\n"),
    ("edge", "wind 2 2 0\n-1,-1 1,-1\n-1,1 1,1\n"),
    ("bad", "wind 2 1 0\n1,2 inf,inf\n"),
  ]

  scenarios.run(main, autostart: false, files: files.map(x => (x.0, x.1.bytes)), scene)
}

pub fn refusal(message: Str) -> CommandResult {
  CommandResult { exit_code: 2, stderr: "stormpack: {message}\n" }
}

pub fn expect_comparison(before: Str, after: Str, expected: CommandResult, options: Str = "") {
  with_tool(() => {
    write_file("before", before)
    write_file("after", after)
    expect run_command("compare before after {options}") == expected
  })
}

// Packs and unpacks a grid of 3 by 3 with a storm's eye in its middle.
pub fn expect_eye_comes_back(eye: Str, unpacked: Str, options: Str = "") {
  with_tool(() => {
    write_file("eye", eye)
    result = run_command("pack eye small -e 2 {options}")
    expect result.exit_code == 0
    expect result.stdout.starts_with("hole 1,1 to 1,1: index 1 -> index 1\n\n")
    expect run_command("unpack small out") == CommandResult {}
    expect read_file("out") == unpacked
    expect run_command("unpack small /dev/stdout") == CommandResult { stdout: unpacked }
  })
}

test "pack reports the centers, and unpack gives the winds that it compared" with scenarios {
  comparison = """
    cell 0,1 upper: counterclockwise inflow at 0.509,1.138 -> counterclockwise inflow at 0.509,1.138
    cell 2,1 upper: saddle at 2.372,1.266 -> saddle at 2.372,1.266

    triangles with              before     after
    saddle                           1         1
    counterclockwise inflow          1         1
    any calm point                   2         2

    2 kept exactly, 0 disturbed, 0 changed in type, 0 created, 0 erased
    largest error: 0.45

    """

  // The six corners of the two centers are exact, and the rest are multiples of 1.01.
  unpacked = """
    wind 4 3 2
    -4.04,-5.05 -5.05,4.04 -5.05,3.03 -5.05,-6.06
    -0.40,-4.70 -0.70,4.40 -0.90,3.10 -1.20,-5.60
    4.04,-4.04 3.30,4.90 3.03,4.04 2.60,-5.10

    """

  with_tool(() => {
    result = run_command("pack storm small --max-error 0.5")
    size = (read_file_bytes("small") else []).size
    bits = (F64(size) / 3.0).to_fixed(2)
    expect result == CommandResult {
      stdout: "{comparison}packed size: {size} bytes, or {bits} bits for each component\n",
    }

    expect run_command("unpack small out") == CommandResult {}
    expect read_file("out") == unpacked
    expect run_command("compare storm out") == CommandResult { stdout: comparison }
  })
}

test "a limit finer than the grid's digits gives back the same text" with scenarios {
  with_tool(() => {
    expect run_command("pack -e 0.009 storm small").exit_code == 0
    expect run_command("unpack small out").exit_code == 0
    expect read_file("out") == storm
  })
}

test "a command that's refused writes nothing" with scenarios {
  with_tool(() => {
    expect run_command("pack storm out").exit_code == 2
    expect run_command("pack storm out -e=-1")
      == refusal("--max-error: expected a number such as 0.25")
    expect run_command("pack storm out -e 10000000") == refusal(
      "--max-error: a number needs more than nine digits, counting all of the grid's decimals"
    )
    expect run_command("pack bad out -e 1")
      == refusal("bad: line 2: expected a number such as -12.5")
    expect run_command("unpack storm out") == refusal("storm: this isn't a packed field")

    expect run_command("pack storm small -e 1").exit_code == 0
    write_file("cut", (read_file_bytes("small") else []).first_items(30))
    expect run_command("unpack cut out") == refusal("cut: the packed field is damaged or cut short")
    expect read_file("out") is none
  })
}

test "pack refuses a grid that's cut short in its last number" with scenarios {
  with_tool(() => {
    write_file("cut", "wind 2 2 1\n1.0,1.0 2.0,2.0\n1.0,1.0 2.0,2")
    expect run_command("pack cut out -e 1") == refusal("cut: line 3: the last line doesn't end")
  })
}

test "unpack refuses a file that only begins like a packed field" with scenarios {
  with_tool(() => {
    write_file("odd", "SCP1 and then some bytes that aren't a field\n")
    expect run_command("unpack odd out") == refusal("odd: the packed field is damaged or cut short")
  })
}

test "an input is never overwritten" with scenarios {
  with_tool(() => {
    expect run_command("pack storm ./storm -e 1")
      == refusal("./storm: the output would replace the input")
    expect run_command("unpack storm storm") == refusal("storm: the output would replace the input")
    expect read_file("storm") == storm
  })
}

test "whatever fails, an output is whole or isn't there" with scenarios {
  command = each("pack storm out -e 0.5", "unpack small out")
  with_tool(() => {
    expect run_command("pack storm small -e 1").exit_code == 0
    check_all_or_nothing(command)
  })
}
