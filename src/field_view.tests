import random
import ./band { Section }
import ./chart { Move }
import ./field
import ./formation { Formation, Part, Shape }
import ./playhead { Playhead, ticks_per_count }
import ./route { Route }
import ./samples { a1, at, bend, crossing, duet, give, line }
import ./show { Show }

data Cell { glyph: Char, style: Style }

// The field as it's drawn, a cell at a time.
data Picture { view: Viewport, cells: List<List<Cell>> }

fn Picture.new(app: App, size: (Size, Size)) -> Picture {
  var frame = Frame.new(size)
  draw(edit frame, app)
  cells = frame.runs().map(row => {
    var drawn =
      row.flat_map(run => run.text.char_list().map(glyph => Cell { glyph, style: run.style }))
    drawn.grow_to(size.0, Cell { glyph: ' ', style: Style {} })
    drawn
  })

  Picture { view: Viewport.new(size.0, size.1 - 1, app.zoom, app.cursor), cells }
}

fn Picture.at(self, cell: (Int, Int)) -> Cell { @cells[cell.1][cell.0] }

fn Cell.is_red(self) -> Bool { @style.background == crowd.collision_style.background }

fn Cell.is_yellow(self) -> Bool { @style.background == crowd.stride_style.background }

fn Cell.is_mark(self) -> Bool { @glyph is '✕' | '!' | '←' | '→' | '↑' | '↓' }

fn Cell.is_marcher(self) -> Bool { "FTD#23456789▘▝▀▖▌▞▛▗▚▐▜▄▙▟█".contains("{@glyph}") }

// What one trouble should look like, if it had the field to itself.
data Sign { cell: (Int, Int), glyph: Char, is_collision: Bool, must_show: Bool }

fn sign_for(app: App, view: Viewport, found: Trouble) -> Sign {
  places = found.marchers().map(m => app.move().courses[m].at(found.count()))
  (a, b) = (places[0], places[places.size - 1])
  (column, row) = view.cell((a.0 + b.0) / 2.0, (a.1 + b.1) / 2.0)
  is_collision = places.size == 2
  glyph = if column < 0 {
    '←'
  } else if column >= view.columns {
    '→'
  } else if row < 0 {
    '↑'
  } else if row >= view.rows {
    '↓'
  } else if is_collision {
    '✕'
  } else {
    '!'
  }

  is_near_in_time = (app.playhead.count() - found.count()).abs() <= 1.0
  now = found.marchers().map(m => app.place_of(m))
  is_too_close = now is [p, q] and (p.0 - q.0).hypot(p.1 - q.1) < F64(app.move().limits.clearance)
  Sign {
    cell: (column.clamp(0, view.columns - 1), row.clamp(0, view.rows - 1)),
    glyph,
    is_collision,
    must_show: is_near_in_time or is_too_close or not view.shows((column, row)),
  }
}

// A cell with troubles shows the worst of them. Only a marcher who is in that very cell may hide
// it, and only if none of them has to show.
fn expect_cell_marked(shown: Cell, signs: [Sign], has_marcher: Bool) {
  if has_marcher and not signs.any(sign => sign.must_show) {
    expect shown.is_marcher()
    return
  }

  has_collision = signs.any(sign => sign.is_collision)
  expect signs.any(sign => sign.glyph == shown.glyph and sign.is_collision == has_collision)
  expect if has_collision { shown.is_red() } else { shown.is_yellow() }
  if signs.any(sign => sign.glyph == '✕') { expect shown.glyph == '✕' }
}

// Marchers are colored by the worst trouble that any of them has in this move.
fn expect_marchers_colored(shown: Cell, marchers: [Int], move: Move) {
  theirs = move.troubles.filter(found => found.marchers().any(m => marchers.has(m)))
  has_collision = theirs.any(found => found is :collision(_))
  expect shown.is_marcher() and shown.is_red() == has_collision
  expect shown.is_yellow() == (not has_collision and not theirs.is_empty())
}

fn expect_marks_right(app: App, size: (Size, Size)) {
  picture = Picture(app, size)
  view = picture.view
  signs = app.move().troubles.map(found => sign_for(app, view, found)).group_by(sign => sign.cell)
  crowds = List.filled_by(app.move().courses.size, m => m).group_by(m => {
    (x, y) = app.place_of(m)
    view.cell(x, y)
  })

  for row in 0..view.rows {
    for column in 0..view.columns {
      shown = picture.at((column, row))
      marchers = crowds.get((column, row))
      if signs.get((column, row)) is some(here) {
        expect_cell_marked(shown, here, marchers is not none)
      } else {
        expect not shown.is_mark()
        if marchers is none and not shown.glyph.is_digit() {
          expect not shown.is_red() and not shown.is_yellow()
        }
      }

      if marchers is some(here) and not shown.is_mark() {
        expect_marchers_colored(shown, here, app.move())
      }
    }
  }
}

fn crowded_app(edit rng: random.Rng) -> App {
  plain = samples.crowded_show(edit rng)
  App.new(if each(false, true) { samples.with_routes(edit rng, plain) } else { plain })
}

test "on a crowded field, every trouble has its mark and nothing else does, at any zoom" (
  seed: u32,
) {
  var rng = random.new(seed), app = crowded_app(edit rng)
  size = [(80, 20), (200, 46), (30, 8)][rng.below(3)]
  for zoom in 0..=3 {
    (app.zoom, app.look) = (zoom, crowd.Look.all[rng.below(4)])
    app.shows_paths = rng.below(2) == 0
    app.cursor = field.Point { x: rng.below(160) - 80, y: rng.below(140) }
    half_counts = rng.below(2 * playhead.total_counts(app.show()) + 1)
    app.seek(Playhead.at_time(app.show(), half_counts * ticks_per_count / 2))
    expect_marks_right(app, size)
    app.seek_set(rng.below(3))
    expect_marks_right(app, size)
  }
}

test "the trouble that the director jumps to is marked, however crowded it is there" (seed: u32) {
  var rng = random.new(seed), app = crowded_app(edit rng)
  spots = trouble_spots.all(app.chart())
  for spot in spots {
    app.visit_trouble(1)
    expect app.followed_trouble() == spot
    if rng.below(spots.size) >= 6 { continue }

    (app.zoom, app.look) = (rng.below(4), crowd.Look.all[rng.below(4)])
    picture = Picture(app, (80, 20))
    sign = sign_for(app, picture.view, spot.trouble(app.chart()))
    expect sign.glyph is '✕' | '!' and picture.at(sign.cell).glyph is '✕' | '!'
    if sign.is_collision { expect picture.at(sign.cell).glyph == '✕' }
  }
}

fn text_of(app: App) -> Text {
  var frame = Frame.new((80, 20))
  draw(edit frame, app)
  frame.text()
}

test "a long stride is marked when the director jumps to it, though its marcher is there too" {
  var app = App.new(duet([line(0, 40, 40, 40), line(0, 240, 40, 240)]))
  app.zoom = each(0..=3)
  app.visit_trouble(1)
  expect text_of(app).contains("!")
}

// One trumpet marches from `from` to `to` in 16 counts, while 101 flutes stand along the front
// hash.
fn past_the_flutes(from: field.Point, to: field.Point) -> App {
  flutes = Shape { outline: line(-200, 112, 200, 112), parts: [Part { section: 'F', count: 101 }] }
  sets = [from, to].map(at => {
    trumpet = Shape {
      outline: line(at.x, at.y, at.x, at.y),
      parts: [Part { section: 'T', count: 1 }],
    }

    Formation { shapes: [flutes, trumpet] }
  })

  var app = App.new(Show {
    sections: [
      Section { letter: 'F', name: "Flutes", size: 101 },
      Section { letter: 'T', name: "Trumpet", size: 1 },
    ],
    sets,
  })

  app.seek_set(1)
  app
}

test "a marcher at the edge of the view doesn't hide the arrow to a trouble beyond it" {
  var app = past_the_flutes(field.Point { x: -380, y: 0 }, field.Point { x: -380, y: 224 })
  app.zoom = each(1..=3)
  expect text_of(app).contains("←")
}

test "a marcher with a route looks different, in any look, whether or not they're in trouble" {
  var plain = crossing(at(0, 20), each(at(0, 20), at(4, 28)))
  plain.settings.limits.longest_stride = each(1, 30)
  (look, cursor) = (each(crowd.Look.all), each(at(-4, 28), at(0, 20)))
  styles = [plain, plain.after(give(a1, Route { wait: 1, arrival: 16 }))].map(show => {
    var app = App.new(show)
    (app.look, app.cursor, app.zoom) = (look, cursor, 1)
    app.seek(Playhead { set: 1 })
    picture = Picture(app, (80, 20))
    [at(-4, 28), at(0, 20)].map(place => picture.at(picture.view.cell_of(place)).style)
  })

  expect styles[0][0] != styles[1][0] and styles[0][1] == styles[1][1]
}

test "a path is drawn by way of its bend" {
  route = Route { bend: bend(0, 36, 8), arrival: 16 }
  var app = App.new(crossing(at(0, 20), at(0, 20)).after(give(a1, route)))
  app.seek_set(1)
  (app.shows_paths, app.cursor) = each((true, at(0, 20)), (false, at(4, 28)))
  picture = Picture(app, (200, 46))
  dotted = [at(-2, 32), at(2, 32), at(-2, 28)].map(
    place => picture.at(picture.view.cell_of(place)).glyph is '⠁'..='⣿'
  )
  expect dotted == [true, true, false]
}
