// Draws the field, and everything on it.
import extra/tui { Frame }
import ./app { App }
import ./turf
import ./viewport { Viewport }

pub fn draw(edit frame: Frame, app: App) {
  if frame.rows < 3 { return }
  view = Viewport.new(frame.columns, frame.rows - 1, app.zoom, app.cursor)
  turf.draw(edit frame, view, :high_school)
  frame.cursor = view.cell_of(app.cursor)
}
