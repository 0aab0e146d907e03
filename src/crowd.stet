// Draws marchers so that a crowded field stays readable.
import extra/tui { Color, Frame, Style }
import ./band { Label }
import ./turf
import ./viewport { Viewport }

// A block is a quarter of a cell, so blocks show a shape even where several marchers share a cell.
pub type Look = automatic | blocks | letters | labels

// Where marchers share a cell, it takes the style of the one whose emphasis comes last here.
pub type Emphasis = plain | chosen | overstriding | colliding

pub data Figure {
  x: F64,
  y: F64,
  label: Label,
  color: Color,
  is_pinned: Bool = false,
  has_route: Bool = false,
  emphasis: Emphasis = :plain,
}

pub const collision_style = Style { color: :numbered(231), background: :numbered(160), bold: true }
pub const stride_style = Style { color: :numbered(16), background: :numbered(220), bold: true }

const section_colors: [u8] = [219, 123, 215, 229, 111, 255, 156, 183, 45, 180]

pub fn section_color(section: Size) -> Color {
  :numbered(section_colors[section % section_colors.size])
}

// Automatic picks the most detail that has room when marchers are two steps apart.
fn look_at_scale(look: Look, scale: F64) -> Look {
  if look != :automatic { return look }
  if scale <= 2.0 { :labels } else if scale <= 4.0 { :letters } else { :blocks }
}

// A route shows as blue. That's the background, unless a trouble has taken it.
fn Figure.style(self, has_route: Bool) -> Style {
  match (@emphasis, has_route) {
    (:plain, false) => Style { color: @color, bold: true }
    (:plain, true) => Style { color: @color, background: :numbered(20), bold: true }
    (:chosen, false) => Style { color: @color, background: :numbered(16), bold: true }
    (:chosen, true) => Style { color: @color, background: :numbered(18), bold: true }
    (:overstriding, false) => stride_style
    (:overstriding, true) => Style { ..stride_style, color: :numbered(21) }
    (:colliding, false) => collision_style
    (:colliding, true) => Style { ..collision_style, color: :numbered(81) }
  }
}

// A label is cut to its letter if it would run into another marcher, or over a `marked` cell.
pub fn draw(
  edit frame: Frame,
  view: Viewport,
  figures: [Figure],
  wanted: Look,
  marked: Set<(Int, Int)>,
) {
  look = look_at_scale(wanted, view.scale)
  cells = figures.group_by(figure => view.cell(figure.x, figure.y))
  for (column, row), sharing in cells {
    leader = sharing.max_by(figure => Int(figure.emphasis)) else panic("no group is empty")
    label = "{leader.label}"
    has_room = column + label.size <= view.columns
      and not any ahead in 1..=label.size { cells.has((column + ahead, row)) }
      and not any ahead in 0..label.size { marked.has((column + ahead, row)) }
    text = if look == :blocks {
      blocks(sharing.map(figure => view.dot(figure.x, figure.y)))
    } else if sharing.size > 1 {
      // Right after someone's letter, a digit would read as their number.
      follows_letter = look == :labels and cells.get((column - 1, row)) is some([_])
      if sharing.size > 9 or follows_letter { "#" } else { "{sharing.size}" }
    } else if look == :labels and has_room {
      label
    } else {
      "{leader.label.section}"
    }

    style = Style {
      ..leader.style(has_route: sharing.any(figure => figure.has_route)),
      underline: sharing.any(figure => figure.is_pinned),
    }

    turf.paint(edit frame, view, (column, row), text, style)
  }
}

const quarters = " ▘▝▀▖▌▞▛▗▚▐▜▄▙▟█".char_list()

// The character that fills the quarter of its cell that each of these dots is in.
fn blocks(dots: [(Int, Int)]) -> Text {
  var filled = 0
  for (across, down) in dots {
    filled |= 1 << (across.floor_mod(2) + down.floor_mod(4) / 2 * 2)
  }

  "{quarters[filled]}"
}
