// Draws the field, and everything on it.
import extra/tui { Frame }
import ./app { App }
import ./crowd { Figure }
import ./turf
import ./viewport { Viewport }

pub fn draw(edit frame: Frame, app: App) {
  if frame.rows < 3 { return }
  view = Viewport.new(frame.columns, frame.rows - 1, app.zoom, app.cursor)
  turf.draw(edit frame, view, app.show().settings.hashes)
  crowd.draw(edit frame, view, figures(app), app.look)
  frame.cursor = view.cell_of(app.cursor)
}

fn figures(app: App) -> List<Figure> {
  roster = app.document.chart.roster
  var all = List.filled_by(roster.size, m => {
    (x, y) = app.place_of(m)
    Figure { x, y, label: roster[m], color: color_of(app, roster[m].section) }
  })

  all[app.nearest_marcher()].emphasis = :chosen
  all
}

fn color_of(app: App, letter: Char) -> tui.Color {
  index = app.show().sections.find_where(section => section.letter == letter)
  crowd.section_color(index else panic("every marcher has a section"))
}
