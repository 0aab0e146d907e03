// Draws the empty field.
import extra/tui { Color, Frame, Style }
import ./field { Hashes, Landmark }
import ./viewport { Viewport }

const grass = Color.numbered(22)
const end_zone = Color.numbered(236)
const chalk = Color.numbered(65)
const bright_chalk = Color.numbered(151)

fn ground(view: Viewport, cell: (Int, Int)) -> Color {
  (column, row) = cell
  is_on_field = view.column(-field.end_line) <= column <= view.column(field.end_line)
    and view.row(field.depth) <= row <= view.row(0)
  if not is_on_field { return :usual }
  if view.column(-field.goal_line) <= column <= view.column(field.goal_line) {
    grass
  } else {
    end_zone
  }
}

// Draws text on the grass, if it begins in view.
pub fn paint(edit frame: Frame, view: Viewport, cell: (Int, Int), text: Str, style: Style) {
  if not view.shows(cell) { return }
  background = if style.background is :usual { ground(view, cell) } else { style.background }
  frame.put(cell.0, cell.1, text, Style { ..style, background })
}

// The yard numbers go on the row below the field, where they stay in view and hide nobody.
pub fn draw(edit frame: Frame, view: Viewport, hashes: Hashes) {
  lines = List.filled_by(21, i => i * field.five_yards - field.goal_line)
  line_columns = lines.map(x => view.column(x))
  (back, front) = (view.row(field.depth), view.row(0))
  hash_rows = [view.row(Landmark.front_hash.y(hashes)), view.row(Landmark.back_hash.y(hashes))]

  for column in max(view.column(-field.end_line), 0)..=min(
    view.column(field.end_line),
    view.columns,
  ) {
    line = line_columns.find(column)
    color = if line is 0 | 10 | 20 { bright_chalk } else { chalk }
    for row in max(back, 0)..=min(front, view.rows) {
      is_tick = row == back or row == front or hash_rows.has(row)
      is_drawn = line is some(nth) and (nth % 2 == 0 or is_tick or has_room_for_fives(view))
      mark = marking(is_drawn, row == back, row == front, hash_rows.has(row))
      paint(edit frame, view, (column, row), mark, Style { color })
    }
  }

  if view.scale <= 2.0 { draw_grid(edit frame, view, hash_rows) }
  draw_numbers(edit frame, view, lines, min(front + 1, view.rows))
}

// On a small field, a line every five yards would drown the band.
fn has_room_for_fives(view: Viewport) -> Bool { F64(field.five_yards) / view.scale >= 5.0 }

table marking(is_yard_line: Bool, is_back: Bool, is_front: Bool, is_hash: Bool) -> Str {
  true  | true | _    | _    => "┬"
  true  | _    | true | _    => "┴"
  true  | _    | _    | true => "┼"
  true  | _    | _    | _    => "│"
  false | true | _    | _    => "─"
  false | _    | true | _    => "─"
  false | _    | _    | _    => " "
}

// Close up, there's a mark every two steps.
fn draw_grid(edit frame: Frame, view: Viewport, hash_rows: [Int]) {
  for x in -field.end_line..=field.end_line by 2 * field.step {
    if x % field.five_yards == 0 and x.abs() <= field.goal_line { continue }
    for y in 2 * field.step..field.depth by 2 * field.step {
      cell = (view.column(x), view.row(y))
      paint(edit frame, view, cell, if hash_rows.has(cell.1) { "╌" } else { "·" }, Style {
        color: chalk,
      })
    }
  }
}

fn draw_numbers(edit frame: Frame, view: Viewport, lines: [Int], row: Int) {
  for x in lines {
    yards = 50 - 5 * x.abs() / field.five_yards
    if (yards % 10 != 0 and not has_room_for_fives(view)) or view.column(x) >= view.columns {
      continue
    }

    number = if yards == 0 { "G" } else { "{yards}" }
    last = view.column(x)
    if number.size - 1 <= last {
      frame.put(last + 1 - number.size, row, number, Style { dim: true })
    }
  }
}
