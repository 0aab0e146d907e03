// Draws the field, and everything on it.
import extra/tui { Frame, Style }
import ./app { App, Draft, RouteDraft }
import ./chart { Trouble }
import ./crowd { Figure }
import ./sketch
import ./trouble_spots
import ./turf
import ./viewport { Viewport }

// `rank` puts a collision above a stride, and then what's in view above an arrow. A mark that isn't
// on top gives way to a marcher in its cell.
data Mark { glyph: Text, style: Style, rank: (Bool, Bool), is_on_top: Bool }

const placing_style = Style { color: :numbered(51), bold: true }

pub fn draw(edit frame: Frame, app: App) {
  if frame.rows < 3 or frame.columns < 2 { return }
  view = Viewport.new(frame.columns, frame.rows - 1, app.zoom, app.cursor)
  turf.draw(edit frame, view, app.show().settings.hashes)
  if app.playhead.is_on_set(app.show()) { draw_guides(edit frame, view, app) }
  draw_paths(edit frame, view, app)
  if app.mode is :routing(routing) { draw_draft_path(edit frame, view, app, routing) }

  marks = marks_by_cell(app, view)
  draw_marks(edit frame, view, marks, on_top: false)
  crowd.draw(edit frame, view, figures(app), app.look, marked: Set.of(marks.keys()))
  draw_marks(edit frame, view, marks, on_top: true)
  if app.mode is :drawing(draft) { draw_draft(edit frame, view, app, draft) }
  if app.mode is :pinning(marcher) {
    target = view.cell_of(app.pin_target(marcher).at)
    turf.paint(edit frame, view, target, "◎", placing_style)
  }

  if app.mode is :routing(routing) and routing.route.bend is some(bend) {
    turf.paint(edit frame, view, view.cell_of(bend.at), "◇", placing_style)
  }

  frame.cursor = view.cell_of(app.cursor)
}

fn figures(app: App) -> List<Figure> {
  roster = app.document.chart.roster
  var all = List.filled_by(roster.size, m => {
    (x, y) = app.place_of(m)
    Figure {
      x,
      y,
      label: roster[m],
      color: color_of(app, roster[m].section),
      is_pinned: app.is_pinned(m),
      has_route: app.move().courses[m].has_route(),
    }
  })

  for m in followed(app) { all[m].emphasis = :chosen }
  for found in app.move().troubles {
    for m in found.marchers() {
      if found is :collision(_) {
        all[m].emphasis = :colliding
      } else if all[m].emphasis != :colliding {
        all[m].emphasis = :overstriding
      }
    }
  }

  all
}

fn color_of(app: App, letter: Char) -> tui.Color {
  index = app.show().sections.find_where(section => section.letter == letter)
  crowd.section_color(index else panic("every marcher has a section"))
}

// Within a count either way, so that stepping through the counts can't skip it, and for as long as
// a pair are too close.
fn is_happening(app: App, found: Trouble) -> Bool {
  move = app.move()
  counts_away = (found.count() - app.playhead.count()).abs()
  if counts_away <= 1.0 { return true }

  :collision(hit) = found else return false
  (a, b) = (app.place_of(hit.first), app.place_of(hit.second))
  (a.0 - b.0).hypot(a.1 - b.1) < F64(move.limits.clearance)
}

// Outlines the shape that keys act on, and the empty ones, which couldn't be seen otherwise.
fn draw_guides(edit frame: Frame, view: Viewport, app: App) {
  empty = app.shapes().filter(shape => shape.size() == 0)
  sketch.draw(edit frame, view, empty.map(shape => shape.outline.trace()), Style {
    color: :numbered(250),
  })

  if app.mode is :browsing {
    sketch.draw(edit frame, view, [app.shapes()[app.shape()].outline.trace()], Style {
      color: :numbered(44),
    })
  }
}

// Shows where its marchers would stand.
fn draw_draft(edit frame: Frame, view: Viewport, app: App, draft: Draft) {
  style = Style { color: :numbered(if draft.outline.fits() { 51 } else { 203 }), bold: true }
  sketch.draw(edit frame, view, [draft.outline.trace()], style)
  for (x, y) in draft.outline.places(app.draft_size(draft)) {
    turf.paint(edit frame, view, view.cell(x, y), "○", style)
  }

  for handle in draft.outline.handles() {
    turf.paint(edit frame, view, view.cell_of(handle), "◆", style)
  }
}

fn draw_draft_path(edit frame: Frame, view: Viewport, app: App, draft: RouteDraft) {
  way = app.move().courses[draft.marcher]
  corners = [way.from, draft.route.bend?.at else way.from, way.to]
  sketch.draw(edit frame, view, [corners.map(at => (F64(at.x), F64(at.y)))], placing_style)
}

// The marchers whom the director is looking at.
fn followed(app: App) -> List<Size> {
  if app.mode is :pinning(marcher) { return [marcher] }
  if app.mode is :routing(draft) { return [draft.marcher] }
  if app.followed_trouble() is some(spot) { return spot.trouble(app.chart()).marchers() }
  if app.is_playing() or app.mode is :drawing(_) { [] } else { [app.nearest_marcher()] }
}

fn draw_paths(edit frame: Frame, view: Viewport, app: App) {
  courses = app.move().courses
  if app.shows_paths {
    sketch.draw(edit frame, view, courses.map(way => way.trace()), Style { color: :numbered(108) })
  }

  style = Style { color: :numbered(231) }
  sketch.draw(edit frame, view, followed(app).map(m => courses[m].trace()), style)
  for bend in followed(app).filter_map(m => courses[m].route.bend) {
    turf.paint(edit frame, view, view.cell_of(bend.at), "◇", style)
  }
}

// Marks stay for the whole move, so no frame can miss one. A trouble that's out of view gets an
// arrow at the edge. Where several share a cell, it shows the worst.
fn marks_by_cell(app: App, view: Viewport) -> Map<(Int, Int), Mark> {
  var marks = Map<(Int, Int), Mark>()
  for found in app.move().troubles {
    (x, y) = trouble_spots.site(app.move(), found)
    (column, row) = view.cell(x, y)
    edge = (column.clamp(0, view.columns - 1), row.clamp(0, view.rows - 1))
    pointer = arrow((column - edge.0).sign(), (row - edge.1).sign())
    (glyph, style) = mark_for(found)
    mark = Mark {
      glyph: pointer else glyph,
      style,
      rank: (found is :collision(_), pointer is none),
      is_on_top: pointer is not none or is_happening(app, found),
    }

    edit shown = marks.get_or_insert(edge, mark)
    is_on_top = shown.is_on_top or mark.is_on_top
    if mark.rank > shown.rank { shown = mark }
    shown.is_on_top = is_on_top
  }

  marks
}

fn draw_marks(edit frame: Frame, view: Viewport, marks: Map<(Int, Int), Mark>, on_top: Bool) {
  for cell, mark in marks {
    if mark.is_on_top == on_top { turf.paint(edit frame, view, cell, mark.glyph, mark.style) }
  }
}

pub table mark_for(found: Trouble) -> (Str, Style) {
  :collision(_)   => ("✕", crowd.collision_style)
  :long_stride(_) => ("!", crowd.stride_style)
}

table arrow(right: Int, down: Int) -> Str? {
  -1 | _  => "←"
  1  | _  => "→"
  _  | -1 => "↑"
  _  | 1  => "↓"
  _  | _  => none
}
