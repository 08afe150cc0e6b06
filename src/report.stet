// The comparison, as text for people: a line for each center, and then the totals.
import ./centers { Kind, Triangle }
import ./comparison { Comparison, Outcome }
import ./grid { Grid }
import ./holes { Bounds }
import ./numbers
import ./rims { Reading }

pub fn write<E>(found: Comparison, before: Grid, after: Grid, add: fn([u8]) fails E) {
  proved require found.fits(before), found.fits(after)

  for triangle in found.triangles {
    name = "cell {triangle.x},{triangle.y} {triangle.half.name}"
    add("{name}: {describe(triangle, before)} -> {describe(triangle, after)}\n")
  }

  for hole in found.holes {
    Bounds { west, north, east, south } = hole.bounds
    name = "hole {west},{north} to {east},{south}"
    add("{name}: {describe_hole(hole.before)} -> {describe_hole(hole.after)}\n")
  }

  if not found.triangles.is_empty() or not found.holes.is_empty() { add("\n") }
  add(totals(found))
  if found.missing > 0 { add("missing winds: {found.missing}\n") }
  add("largest error: {numbers.to_text(found.largest_error, before.decimals)}\n")
}

pub fn size_line(grid: Grid, packed_size: Size) -> Text {
  bits = 8.0 * F64(packed_size) / F64(2 * grid.winds.size)
  "packed size: {packed_size} bytes, or {bits.to_fixed(2)} bits for each component\n"
}

fn describe(triangle: Triangle, grid: Grid) -> Text {
  require triangle.is_in(grid)

  corners = triangle.corners(grid) else return "nothing"
  kind = corners.kind(triangle.half) else return "nothing"
  if kind is :flat { return kind.title }

  place = triangle.place(corners)
  border = if place.is_on_border { " (borderline)" } else { "" }
  "{kind.title} at {place.x.to_fixed(3)},{place.y.to_fixed(3)}{border}"
}

fn describe_hole(reading: Reading) -> Text {
  match reading {
    :nothing => "nothing"
    :borderline => "borderline"
    :index(turns) => "index {turns}"
  }
}

fn totals(found: Comparison) -> Text {
  proved require found.has_room()

  var text = table_row("triangles with", "before", "after")
  for kind in Kind.all {
    (before, after) = (found.kinds_before[Int(kind)], found.kinds_after[Int(kind)])
    if before > 0 or after > 0 { text.add(table_row(kind.title, "{before}", "{after}")) }
  }

  text.add(table_row("any calm point", "{found.kinds_before.sum()}", "{found.kinds_after.sum()}"))
  outcomes = Outcome.all.map(outcome => "{found.count(outcome)} {outcome.title}")
  "{text}\n{outcomes.join(", ")}\n"
}

fn table_row(title: Str, before: Str, after: Str) -> Text {
  "{title.pad_end(24)} {before.pad_start(9)} {after.pad_start(9)}\n"
}
