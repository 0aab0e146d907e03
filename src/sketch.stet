// Thin dotted lines on the field, for paths and outlines. They're drawn in braille.
import extra/tui { Frame, Style }
import ./turf
import ./viewport { Viewport }

const dot_bits: [[u32; 4]; 2] = [[0x01, 0x02, 0x04, 0x40], [0x08, 0x10, 0x20, 0x80]]
const blank_pattern = 0x2800

// Each stroke is a list of places to join with straight lines.
pub fn draw(edit frame: Frame, view: Viewport, strokes: [List<(F64, F64)>], style: Style) {
  var patterns = Map<(Int, Int), u32>()
  for stroke in strokes {
    for i in 1..stroke.size {
      for (across, down) in dots_between(view, stroke[i - 1], stroke[i]) {
        cell = (across.floor_div(2), down.floor_div(4))
        if not view.shows(cell) { continue }
        patterns.get_or_insert(cell, blank_pattern) |= dot_bits[across.floor_mod(2)][down.floor_mod(
          4
        )]
      }
    }
  }

  for cell, pattern in patterns {
    glyph = Char.of(pattern) else panic("every braille pattern is a character")
    turf.paint(edit frame, view, cell, "{glyph}", style)
  }
}

fn dots_between(view: Viewport, from: (F64, F64), to: (F64, F64)) -> List<(Int, Int)> {
  (first, last) = (view.dot(from.0, from.1), view.dot(to.0, to.1))
  hops = max((last.0 - first.0).abs(), (last.1 - first.1).abs())
  if hops == 0 { return [] }
  List.filled_by(hops + 1, i => {
    share = F64(i) / F64(hops)
    view.dot(from.0 + (to.0 - from.0) * share, from.1 + (to.1 - from.1) * share)
  })
}

test "a stroke is drawn a dot at a time" {
  var frame = Frame.new((4, 1))
  view = Viewport { columns: 4, rows: 1, scale: 2.0, left: 0.0, top: 0.0 }
  draw(edit frame, view, [[(0.5, -0.5), (3.5, -3.5)]], Style {})
  expect frame.text().trim() == "⠑⢄"
}
