// Which files a command may write, and how each kind of output is written.
//
//   The output                       What happens to it
//   the command's own input          It's refused.
//   where the comparison is printed  It's refused, unless it's a terminal or /dev/null.
//   a handed-over file               It's refused unless it's empty, and is written directly.
//   standard output or error         It's written from where it stands, so `>>` adds to it.
//   /dev/null or a terminal          It's written directly.
//   a pipe                           `unpack` writes it directly, and `pack` refuses it.
//   any other name                   It's replaced whole, or else left as it was.
//
// A handed-over file is a regular file behind a descriptor other than 1 or 2, such as /dev/fd/3.
part of main

// Packing loses digits, so an original that was overwritten couldn't be had again.
fn refuse_overwriting(from: Path, to: Path) {
  if io.is_same_file(from, to) {
    fail Refused { message: "{to}: the output would replace the input" }
  }
}

fn refuse_printing_into(path: Path) {
  if would_spoil("/dev/stdout", path) {
    fail Refused { message: "{path}: the comparison would be printed into this file" }
  }
}

// Printing would spoil a grid or a packed field, but a terminal or /dev/null keeps nothing.
fn would_spoil(stream: Path, path: Path) -> Bool {
  file = io.stat(stream) else return false
  file.kind is not :char_device and io.is_same_file(path, stream)
}

fn save_packed(to: Path, bytes: [u8]) {
  refuse_erasing(to)
  io.save(to, bytes)
}

fn save_grid(to: Path, grid: Grid) {
  refuse_erasing(to)

  // `save_or_print` only knows /dev/null by that name, and it syncs a handed-over file, which fails
  // if the file has no name.
  if io.is_same_file(to, "/dev/null") or is_handed_over(to) {
    file = file_changes.create(to, durable: false)
    _ = grid_text.write(grid, piece => file.add(piece))
    file.close()
  } else {
    io.save_or_print(to, add => { _ = grid_text.write(grid, add) })
  }
}

// A handed-over file is written from its start, even if it was opened to add to. Call this just
// before the write, since the file may grow while the input is read.
fn refuse_erasing(to: Path) {
  file = io.stat(to) else return
  if file.size > 0 and is_handed_over(to) { fail Refused { message: "{to}: the file isn't empty" } }
}

fn is_handed_over(path: Path) -> Bool {
  file = io.stat(path) else return false
  file.kind is :file and descriptor_of(path) is some(number) and number is not 1 | 2
}

// The number of the descriptor that a path names, however it's spelled, or is a link to. The limits
// don't let it follow a chain of links, but a save refuses one that ends at a descriptor.
fn descriptor_of(path: Path) -> Int? {
  entry = try io.stat_no_follow(path)
  if entry.kind is not :link { return none }
  if entry.device == io.stat("/dev/fd")?.device { return (try path.name()).bytes.to_int() }
  target = file_details.link_target(path)
  (try (target.strip_prefix("/dev/fd/") else target.strip_prefix("/proc/self/fd/"))).to_int()
}
