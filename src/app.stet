// The state of the interface, and what the director can do to it. There are no ports here.
import ./field { Point }

pub data App { cursor: Point = Point { x: 0, y: 28 * field.step } }

// The cursor stops at the edge of the field.
pub fn App.move_cursor(edit self, right: Int, back: Int) {
  @cursor = Point {
    x: (@cursor.x + right).clamp(-field.end_line, field.end_line),
    y: (@cursor.y + back).clamp(0, field.depth),
  }
}
