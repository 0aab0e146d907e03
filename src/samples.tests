// Shows and edits for tests.
import random
import ./band { Label, Section }
import ./chart { Chart }
import ./document { Document }
import ./field { Point }
import ./formation { Change, Formation, Part, Routing, Shape }
import ./outline { Kind, Outline }
import ./reprise
import ./route { Bend, Count, Counts, Route }
import ./show { Edit, Settings, Show }
import ./trouble { Limits }

// In quarter steps, from the 50 and the front sideline. `at` takes whole steps.
pub fn point(x: field.X, y: field.Y) -> Point { Point { x, y } }

// In quarter steps.
pub fn line(x: field.X, y: field.Y, to_x: field.X, to_y: field.Y) -> Outline {
  Outline { kind: :line, start: Point { x, y }, end: Point { x: to_x, y: to_y } }
}

// Two trumpets, who have a set of 8 counts on each of these lines.
pub fn duet(lines: [Outline]) -> Show {
  parts: List<Part> = [Part { section: 'T', count: 2 }]
  Show {
    sections: [Section { letter: 'T', name: "Trumpets", size: 2 }],
    sets: lines.map(drawn => Formation { counts: 8, shapes: [Shape { outline: drawn, parts }] }),
  }
}

// A show to start random edits from.
pub fn one_line() -> Show { duet([line(0, 0, 40, 0)]) }

pub const a1 = Label { section: 'A', number: 1 }
pub const b1 = Label { section: 'B', number: 1 }

// In steps, from the 50 and the front sideline.
pub fn at(x: Int, y: Int) -> Point { Point { x: x * field.step, y: y * field.step } }

pub fn dot(place: Point) -> Outline { Outline { kind: :line, start: place, end: place } }

// In 16 counts, A1 goes along the front hash from (-4, 28) to (4, 28), and B1 goes as given.
pub fn crossing(from: Point, to: Point) -> Show {
  ends: List<(Point, Point)> = [(at(-4, 28), from), (at(4, 28), to)]
  Show {
    sections: "AB".char_list().map(letter => Section { letter, name: "Section {letter}", size: 1 }),
    sets: ends.map(((a, b)) => Formation {
      shapes: [
        Shape { outline: dot(a), parts: [Part { section: 'A', count: 1 }] },
        Shape { outline: dot(b), parts: [Part { section: 'B', count: 1 }] },
      ],
    }),
  }
}

// In steps, as `at` is.
pub fn bend(x: Int, y: Int, count: Count) -> Bend { Bend { at: at(x, y), count } }

// Gives a route for the move into set 2.
pub fn give(marcher: Label, route: Route) -> Edit {
  :in_set(1, :set_routes([Routing { marcher, route }]))
}

// Where each marcher stands in each set.
pub fn stops(chart: Chart) -> List<List<Point>> {
  chart.moves.map(move => move.courses.map(way => way.to))
}

fn any_point(edit rng: random.Rng) -> Point { Point { x: rng.below(120) - 60, y: rng.below(120) } }

fn any_outline(edit rng: random.Rng) -> Outline {
  kinds: List<Kind> = [:line, :circle, :block(none), :block(3), :arc(any_point(edit rng))]
  Outline {
    kind: kinds[rng.below(kinds.size)],
    start: any_point(edit rng),
    end: any_point(edit rng),
  }
}

fn any_route(edit rng: random.Rng, counts: Counts) -> Route {
  wait = rng.below(counts) * rng.below(2)
  arrival = counts - rng.below(counts - wait) * rng.below(2)
  if arrival - wait < 2 or rng.below(3) == 0 { return Route { wait, arrival } }
  count = wait + 1 + rng.below(arrival - wait - 1)
  Route { wait, bend: Bend { at: any_point(edit rng), count }, arrival }
}

// Routes for about one marcher in three.
fn any_routes(edit rng: random.Rng, show: Show, set: Formation) -> Change {
  chosen = band.roster(show.sections).filter(_ => rng.below(3) == 0)
  :set_routes(chosen.map(marcher => Routing { marcher, route: any_route(edit rng, set.counts) }))
}

pub fn with_routes(edit rng: random.Rng, take show: Show) -> Show {
  for set in 1..show.sets.size {
    show = show.after(:in_set(set, any_routes(edit rng, show, show.sets[set])))
  }

  show
}

fn any_change(edit rng: random.Rng, show: Show, set: Formation) -> Change {
  shape = rng.below(set.shapes.size)
  seats = set.seats()
  seat = seats[rng.below(seats.size)]
  members = band.roster(show.sections).filter(label => label.section == seat.section)
  marcher = members[rng.below(members.size)]
  match rng.below(13) {
    0 | 1 => :add_shape(any_outline(edit rng))
    2 | 3 => :reshape(shape, any_outline(edit rng))
    4 => :remove_shape(shape)
    5 => :spread(shape, [seat.section])
    6 => :share(shape, seat.section)
    7 => :pull(shape, seat.section)
    8 => :push(shape, seat.section)
    9 | 10 => :pin(seat, marcher)
    11 => :unpin(marcher)
    else => :set_counts(1 + rng.below(16))
  }
}

// An edit that the interface could ask for, though it may be refused.
pub fn any_edit(edit rng: random.Rng, show: Show, chart: Chart) -> Edit {
  set = rng.below(show.sets.size)
  section = rng.below(show.sections.size)
  limits = Limits { clearance: 1 + rng.below(8), longest_stride: 20 + rng.below(20) }
  match rng.below(38) {
    0..=2 => :copy_set(set)
    3 => :remove_set(set)
    4 => :add_section("Guard")
    5 | 6 => :resize_section(section, 1 + rng.below(9))
    7 => :remove_section(section)
    8 => :configure(Settings { limits, hashes: field.Hashes.all[rng.below(2)] })
    9 => :rename_section(section, "Pit")
    10..=15 => :in_set(set, any_routes(edit rng, show, show.sets[set]))
    16 => reprise.go_back(show, chart, set, rng.below(set + 1))
    else => :in_set(set, any_change(edit rng, show, show.sets[set]))
  }
}

// Up to 72 marchers in three sets, packed so that many share a cell with others or with a mark.
pub fn crowded_show(edit rng: random.Rng) -> Show {
  sections =
    "FTD".char_list().map(letter => Section { letter, name: "Some", size: 1 + rng.below(24) })
  var sets = List<Formation>()
  while sets.size < 3 {
    shapes = sections.map(section => Shape {
      outline: any_outline(edit rng),
      parts: [Part { section: section.letter, count: section.size }],
    })

    if shapes.all(shape => shape.outline.fits()) {
      sets.push(Formation { counts: 1 + rng.below(12), shapes })
    }
  }

  Show { sections, sets, settings: Settings { hashes: field.Hashes.all[rng.below(2)] } }
}

// Makes random edits, and calls `check` with the show before and after each one that's accepted.
pub fn edit_at_random<E>(take start: Show, seed: u32, check: fn(Show, Edit, Show) fails E) {
  var rng = random.new(seed), open = Document.new(start)
  for _ in 0..72 {
    before = copy open.show()
    change = any_edit(edit rng, before, open.chart.value)
    _ = open.apply(change, "", 0) catch _ { continue }
    check(before, change, open.show())
  }
}

pub fn randomly_edited_show(seed: u32) -> Show {
  var last = one_line()
  edit_at_random(one_line(), seed, (_, _, edited) => { last = edited })
  last
}

// Two trumpets swap places in 7 counts. They're 2 steps apart or more on every count, and meet
// between two of them. Then they have too far to go.
pub fn troubled_show() -> Show {
  plain = duet([line(100, 40, 156, 40), line(100, 40, 156, 40), line(100, 200, 156, 200)])
  plain
    .after(:in_set(1, :pin(plain.sets[1].seats()[1], Label { section: 'T', number: 1 })))
    .after(:in_set(1, :set_counts(7)))
    .after(:configure(Settings { limits: Limits { longest_stride: 50 } }))
}

// A1 and A2 march back in a line, 8 steps in each of two moves of 8 counts.
pub fn three_lines() -> Show {
  parts: List<Part> = [Part { section: 'A', count: 2 }]
  Show {
    sections: [Section { letter: 'A', name: "Altos", size: 2 }],
    sets: [20, 28, 36].map(y => Formation {
      counts: 8,
      shapes: [Shape { outline: line(-16, 4 * y, 16, 4 * y), parts }],
    }),
  }
}

// Two small sections, scattered over five shapes that have these outlines. Some may be empty.
pub fn scattered(seed: u32, outlines: [Outline]) -> Show {
  var rng = random.new(seed), shapes = outlines.map(drawn => Shape { outline: drawn })
  var sections = List<Section>()
  for letter in "TF".char_list() {
    for index, edit shape in shapes {
      count = if index == 2 { 1 } else { rng.below(3) }
      if count > 0 { shape.parts.push(Part { section: letter, count }) }
    }

    size = shapes.sum(shape => shape.count_for(letter))
    sections.push(Section { letter, name: "Some", size })
  }

  Show { sections, sets: [Formation { shapes }] }
}
