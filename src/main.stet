// The stormpack command. Only this module touches files.
import cli
import io
import system
import ./comparison { Comparison }
import ./grid { Grid }
import ./grid_text
import ./report

// Compresses a grid of winds without creating, erasing or changing its calm centers.
type Command =
  | compare(before: cli.File, after: cli.File)  // compare the centers of two grids

Command is cli.Cli

type Refused { message: Text }

const centers_differ: u8 = 1
const refused: u8 = 2

fn main() -> u8 {
  command = cli.read<Command>("stormpack") catch e { return cli.report(e) }
  run(command) catch e {
    message = match e {
      Refused(reason) => reason.message
      io.Error(reason) => reason.unquoted()
    }

    io.report(refused, "stormpack: {system.unquoted_line(message)}")
  }
}

fn run(command: Command) -> u8 {
  match command {
    :compare(before, after) => compare(before.path(), after.path())
  }
}

fn compare(before_path: Path, after_path: Path) -> u8 {
  before = read_grid(before_path)
  after = read_grid(after_path)
  if (before.width, before.height, before.decimals) != (after.width, after.height, after.decimals) {
    fail Refused { message: "the grids need the same width, height and decimals" }
  }

  found = comparison.compare(before, after)
  print_report(found, before, after)
  if found.keeps_every_center() { 0 } else { centers_differ }
}

fn read_grid(path: Path) -> Grid {
  text = io.reader(path).read_all()
  grid_text.parse(text) catch e {
    fail Refused { message: "{path}: line {e.line_number}: {e.message}" }
  }
}

fn print_report(found: Comparison, before: Grid, after: Grid) {
  io.with_stdout(add => report.write(found, before, after, add))
}
