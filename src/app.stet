// The state of the interface, and what the director can do to it. There are no ports here.
import ./chart { Move }
import ./crowd { Look }
import ./document { Document }
import ./field { Point }
import ./show { Show }
import ./viewport { Zoom }

// `pace` is how far an arrow key moves the cursor.
pub data App {
  document: Document,
  set: Size = 0,
  cursor: Point = Point { x: 0, y: 28 * field.step },
  pace: Int = 2 * field.step,
  zoom: Zoom = 0,
  look: Look = :automatic,
  has_quit: Bool = false,
}

pub fn App.new(take show: Show) -> App { App { document: Document.new(show) } }

pub fn App.show(self) -> read Show { @document.show() }

// The move into the current set.
pub fn App.move(self) -> read Move { @document.chart.moves[@set].value }

pub fn App.place_of(self, marcher: Size) -> (F64, F64) { @move().legs[marcher].at(1.0) }

pub fn App.distance_to_cursor(self, place: (F64, F64)) -> F64 {
  (place.0 - F64(@cursor.x)).hypot(place.1 - F64(@cursor.y))
}

pub fn App.nearest_marcher(self) -> Size {
  distances = List.filled_by(@move().legs.size, m => @distance_to_cursor(@place_of(m)))
  distances.find_min_by(distance => distance) else panic("a band has at least one marcher")
}

// The cursor stops at the edge of the field.
pub fn App.move_cursor(edit self, right: Int, back: Int) {
  @cursor = Point {
    x: (@cursor.x + right).clamp(-field.end_line, field.end_line),
    y: (@cursor.y + back).clamp(0, field.depth),
  }
}

pub fn App.next_pace(edit self) {
  @pace = if @pace > field.step { field.step } else if @pace > 1 { 1 } else { 2 * field.step }
}

pub fn App.zoom_by(edit self, levels: Int) {
  if Zoom.of(@zoom + levels) is some(zoom) { @zoom = zoom }
}

pub fn App.next_look(edit self) { @look = Look.all[(Int(@look) + 1) % Look.all.size] }

pub fn App.step_set(edit self, sets: Int) { @set = (@set + sets).clamp(0, @show().sets.size - 1) }
