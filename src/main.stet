// The stormpack command. Only this module touches files.
import cli
import io
import system
import ./comparison
import ./grid { Grid }
import ./grid_text
import ./numbers
import ./packed
import ./packing
import ./report

// Compresses a grid of winds without creating, erasing or changing its calm centers.
type Command =
  // pack a grid, and compare its centers before and after
  | pack(grid: cli.File, packed: cli.File, PackOptions)
  | unpack(packed: cli.File, grid: cli.File)    // write a packed field as a grid
  | compare(before: cli.File, after: cli.File)  // compare the centers of two grids

data PackOptions {
  max_error: Text,  // how far any wind component may move, in the grid's own unit, such as 0.25
}

Command is cli.Cli
PackOptions is cli.Cli { max_error as "-e --max-error LIMIT" }

type Refused { message: Text }

const centers_differ: u8 = 1
const refused: u8 = 2

fn main() -> u8 {
  command = cli.read<Command>("stormpack") catch e { return cli.report(e) }
  run(command) catch e {
    message = match e {
      Refused(reason) => reason.message
      io.Error(reason) => reason.unquoted()
    }

    io.report(refused, "stormpack: {system.unquoted_line(message)}")
  }
}

fn run(command: Command) -> u8 {
  match command {
    :pack(from, to, options) => pack(from.path(), to.path(), options.max_error)
    :unpack(from, to) => unpack(from.path(), to.path())
    :compare(before, after) => return compare(before.path(), after.path())
  }

  0
}

fn pack(from: Path, to: Path, limit: Str) {
  refuse_overwriting(from, to)
  original = read_grid(from)
  max_error = numbers.read_limit(limit, original.decimals) catch problem {
    reason = if problem is :not_a_number {
      "expected a number such as 0.25"
    } else {
      problem.message
    }

    fail Refused { message: "--max-error: {reason}" }
  }

  checked = packing.pack(original, max_error)
  io.save(to, checked.bytes)
  io.with_stdout(add => {
    report.write(checked.found, original, checked.decoded, add)
    add(report.size_line(original, checked.bytes.size))
  })
}

fn unpack(from: Path, to: Path) {
  refuse_overwriting(from, to)
  decoded = packed.decode(io.reader(from).read_all()) catch packed.Problem(problem) {
    fail Refused { message: "{from}: {problem.message}" }
  }

  io.save_or_print(to, add => { _ = grid_text.write(decoded, add) })
}

// Packing loses digits, so an original that was overwritten couldn't be had again.
fn refuse_overwriting(from: Path, to: Path) {
  if io.is_same_file(from, to) {
    fail Refused { message: "{to}: the output would replace the input" }
  }
}

fn compare(before_path: Path, after_path: Path) -> u8 {
  before = read_grid(before_path)
  after = read_grid(after_path)
  if not after.has_shape_of(before) {
    fail Refused { message: "the grids need the same width, height and decimals" }
  }

  found = comparison.compare(before, after)
  io.with_stdout(add => report.write(found, before, after, add))
  if found.keeps_every_center() { 0 } else { centers_differ }
}

fn read_grid(path: Path) -> Grid {
  text = io.reader(path).read_all()
  grid_text.parse(text) catch e {
    fail Refused { message: "{path}: line {e.line_number}: {e.message}" }
  }
}
