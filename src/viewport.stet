// Which part of the field is on the screen, and which cell each place falls in.
import ./field { Point }

// 0 shows the whole field.
pub type Zoom = Int where 0 <= it <= 3

// `scale` is the quarter steps in a column. A cell is twice as tall as it's wide, and so is the
// ground that it covers. `left` and `top` are the field's coordinates at the screen's corner.
pub data Viewport { columns: Size, rows: Size, scale: F64, left: F64, top: F64 }

// Keeps `focus` in the middle, as far as the field's edges allow.
pub fn Viewport.new(columns: Size, rows: Size, zoom: Zoom, focus: Point) -> Viewport {
  (length, depth) = (F64(2 * field.end_line), F64(field.depth))
  whole = max(length / F64(max(columns - 1, 1)), depth / 2.0 / F64(max(rows - 1, 1)))

  // At a power of two, marchers who are evenly spaced on the field are on the screen too.
  scale = if zoom == 0 { whole } else { (2.0).pow((whole / 1.3).log2().floor() + F64(1 - zoom)) }
  left = first_edge(F64(focus.x + field.end_line), length, columns, scale) - F64(field.end_line)
  top = depth - first_edge(depth - F64(focus.y), depth, rows, 2.0 * scale)
  Viewport { columns, rows, scale, left, top }
}

// Along one axis, where the first cell begins. The field's own edge is in the middle of a cell.
fn first_edge(focus: F64, length: F64, cells: Size, cell_size: F64) -> F64 {
  hidden = (length / cell_size).round() + 1.0 - F64(cells)
  wanted = (focus / cell_size).round() - F64(cells / 2)
  skipped = if hidden <= 0.0 { (hidden / 2.0).ceil() } else { wanted.clamp(0.0, hidden) }
  (skipped - 0.5) * cell_size
}

// Far enough to be off any screen.
const far = 1_000_000

// Each cell has 2 by 4 square dots, as a braille character does.
pub fn Viewport.dot(self, x: F64, y: F64) -> (Int, Int) {
  (
    (2.0 * (x - @left) / @scale).floor().to_int_clamped(-far, far),
    (2.0 * (@top - y) / @scale).floor().to_int_clamped(-far, far),
  )
}

pub fn Viewport.cell(self, x: F64, y: F64) -> (Int, Int) {
  (across, down) = @dot(x, y)
  (across.floor_div(2), down.floor_div(4))
}

pub fn Viewport.cell_of(self, point: Point) -> (Int, Int) { @cell(F64(point.x), F64(point.y)) }

pub fn Viewport.column(self, x: Int) -> Int { @cell(F64(x), 0.0).0 }

pub fn Viewport.row(self, y: Int) -> Int { @cell(0.0, F64(y)).1 }

pub fn Viewport.shows(self, cell: (Int, Int)) -> Bool {
  0 <= cell.0 < @columns and 0 <= cell.1 < @rows
}

test "the focus is always on the screen" (columns: u8, rows: u8, zoom: Zoom, focus: Point) {
  view = Viewport.new(Int(columns) + 2, Int(rows) + 2, zoom, focus)
  expect view.shows(view.cell_of(focus))
}

test "zoomed out, the whole field is on the screen" (
  columns: u8,
  rows: u8,
  focus: Point,
  at: Point,
) {
  view = Viewport.new(Int(columns) + 2, Int(rows) + 2, 0, focus)
  expect view.shows(view.cell_of(at))
}
