// The state of the interface, and what the director can do to it. There are no ports here.
import ./field { Point }
import ./viewport { Zoom }

// `pace` is how far an arrow key moves the cursor.
pub data App {
  cursor: Point = Point { x: 0, y: 28 * field.step },
  pace: Int = 2 * field.step,
  zoom: Zoom = 0,
  has_quit: Bool = false,
}

// The cursor stops at the edge of the field.
pub fn App.move_cursor(edit self, right: Int, back: Int) {
  @cursor = Point {
    x: (@cursor.x + right).clamp(-field.end_line, field.end_line),
    y: (@cursor.y + back).clamp(0, field.depth),
  }
}

pub fn App.next_pace(edit self) {
  @pace = if @pace > field.step { field.step } else if @pace > 1 { 1 } else { 2 * field.step }
}

pub fn App.zoom_by(edit self, levels: Int) {
  if Zoom.of(@zoom + levels) is some(zoom) { @zoom = zoom }
}
