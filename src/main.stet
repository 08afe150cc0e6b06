// The stormpack command. Only this module touches files, and outputs.stet is the part of it that
// writes them.
must not panic

import cli
import file_changes
import file_details
import io
import system
import ./comparison
import ./grid { Grid }
import ./grid_text
import ./marks
import ./numbers
import ./packed
import ./packing
import ./promises { is_faithful, keeps_every_center, keeps_gaps }
import ./report
import ./steps { MaxError }

part outputs

// Compresses a grid of winds without creating, erasing or changing its calm centers.
// If a number marks the missing winds, give it to pack and compare, as in --fill -9999.
type Command =
  // pack a grid, and compare its centers before and after
  | pack(grid: cli.File, packed: cli.File, PackOptions)
  | unpack(packed: cli.File, grid: cli.File)  // write a packed field as a grid
  // compare the centers of two grids
  | compare(before: cli.File, after: cli.File, CompareOptions)

data PackOptions {
  max_error: Text,  // how far any wind component may move, in the grid's own unit, such as 0.25
  fill: Text?,      // a number that marks a missing wind, such as -9999. unpack writes it back
}

data CompareOptions {
  fill: Text?,  // a number that marks a missing wind in either grid, such as -9999
}

Command is cli.Cli
PackOptions is cli.Cli { max_error as "-e --max-error LIMIT", fill as "--fill VALUE" }
CompareOptions is cli.Cli { fill as "--fill VALUE" }

type Refused { message: Text }

const centers_differ: u8 = 1
const refused: u8 = 2

fn main() -> u8 {
  command = cli.read<Command>("stormpack") catch e { return cli.report(e) }
  run(command) catch e {
    message = match e {
      Refused(reason) => reason.message
      io.Error(reason) => reason.unquoted()
    }

    io.report(refused, "stormpack: {system.unquoted_line(message)}")
  }
}

fn run(command: Command) -> u8 {
  match command {
    :pack(from, to, options) => pack(from.path(), to.path(), options.max_error, options.fill)
    :unpack(from, to) => unpack(from.path(), to.path())
    :compare(before, after, options) => return compare(before.path(), after.path(), options.fill)
  }

  0
}

fn pack(from: Path, to: Path, limit: Str, fill: Str?) {
  // The bytes that are saved unpack to a grid that's faithful to the input, within the given limit.
  claim before io.save(path, bytes, _) {
    path == to and any read_grid(source, _) returned given {
      source == from and grid_text.spells_fill(fill, given) and any most: MaxError {
        numbers.is_limit(limit, given.decimals, most)
          and is_faithful(given, packed.decode(bytes), most)
      }
    }
  }

  // The report compares the input with what the saved bytes unpack to.
  claim before report.write(found, first, second, _) {
    read_grid(_, _) returned first
      and any io.save(_, bytes, _) returned _ { packed.decode(bytes) == second }
      and found == comparison.compare(first, second)
  }

  claim if succeeds { report.write returned _ }
  claim never uses files except [files.read, io.save]

  refuse_overwriting(from, to)
  refuse_printing_into(from)
  refuse_printing_into(to)
  original = read_grid(from, fill)
  max_error = numbers.read_limit(limit, original.decimals) catch problem {
    reason = if problem is :not_a_number {
      "expected a number such as 0.25"
    } else {
      problem.message
    }

    fail Refused { message: "--max-error: {reason}" }
  }

  checked = packing.pack(original, max_error)

  // Without this step, the search for the first claim is too long.
  prove is_faithful(original, checked.decoded, max_error)
  save_packed(to, checked.bytes)

  // This comes first, since `| head` ends the program partway through the report.
  if fill is none { warn_of_marks(original, from, to) }
  io.with_stdout(add => {
    report.write(checked.found, original, checked.decoded, add)
    add(report.size_line(original, checked.bytes.size))
  })
}

fn warn_of_marks(grid: Grid, from: Path, to: Path) {
  mark = marks.first_in(grid) else return
  if would_spoil("/dev/stderr", from) or would_spoil("/dev/stderr", to) { return }
  io.print_error(
    "stormpack: wind {mark.x},{mark.y} looks like a mark for a missing wind; "
      + "if so, give --fill {mark.number}"
  )
}

fn unpack(from: Path, to: Path) {
  // The grid that's written is the one that the input decodes to.
  claim before grid_text.write(written, _, _) {
    any read_bytes(source) returned bytes { source == from and packed.decode(bytes) == written }
  }

  refuse_overwriting(from, to)
  decoded = packed.decode(read_bytes(from)) catch packed.Problem(problem) {
    fail Refused { message: "{from}: {problem.message}" }
  }

  save_grid(to, decoded)
}

fn compare(before_path: Path, after_path: Path, fill: Str?) -> u8 {
  claim if succeeds {
    any read_grid(a, _) returned first {
      any read_grid(b, _) returned second {
        a == before_path and b == after_path and (result == 0) == keeps_every_center(first, second)
      }
    }
  }

  // The report compares the two files in order, with their winds in the same unit and the same
  // fill.
  claim before report.write(found, first, second, _) {
    read_grid(before_path, _) returned first
      and read_grid(after_path, _) returned second
      and first.decimals == second.decimals
      and grid_text.spells_fill(fill, first)
      and grid_text.spells_fill(fill, second)
      and keeps_gaps(first.winds, second.winds)
      and found == comparison.compare(first, second)
  }

  claim if succeeds { report.write returned _ }

  refuse_printing_into(before_path)
  refuse_printing_into(after_path)
  before = read_grid(before_path, fill)
  after = read_grid(after_path, fill)
  if not after.has_shape_of(before) {
    fail Refused { message: "the grids need the same width, height and decimals" }
  }

  if before.first_unshared_gap(after) is some((x, y)) {
    fail Refused { message: "the grids need the same gaps, but only one has a wind at {x},{y}" }
  }

  found = comparison.compare(before, after)
  io.with_stdout(add => report.write(found, before, after, add))
  if found.keeps_every_center() { 0 } else { centers_differ }
}

fn read_grid(path: Path, fill: Str?) -> Grid {
  claim if succeeds {
    any read_bytes(source) returned text { source == path and grid_text.spells(text, result) }
  }

  claim if succeeds { grid_text.spells_fill(fill, result) }

  text = read_bytes(path)
  grid_text.parse(text, fill) catch e {
    message = match e {
      grid_text.BadLine(line) => "{path}: line {line.line_number}: {line.message}"
      grid_text.BadFill(bad) => "--fill: {bad.problem.message}"
    }

    fail Refused { message }
  }
}

// A reader also takes a pipe.
fn read_bytes(path: Path) -> List<u8> { io.reader(path).read_all() }
