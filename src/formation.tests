const sections = [
  Section { letter: 'T', name: "Trumpets", size: 5 },
  Section { letter: 'F', name: "Flutes", size: 2 },
]

const t3 = Label { section: 'T', number: 3 }

fn rank(y: field.Y) -> Outline {
  Outline { kind: :line, start: Point { x: 0, y }, end: Point { x: 48, y } }
}

// Starts with the whole band in one line, and an empty line behind it.
fn after(changes: [Change]) -> Formation {
  parts: List<Part> = [Part { section: 'T', count: 5 }, Part { section: 'F', count: 2 }]
  var set = Formation { shapes: [Shape { outline: rank(0), parts }, Shape { outline: rank(40) }] }
  for change in changes {
    set.apply(change)
    set.check(sections)
  }

  set
}

fn Formation.layout(self) -> Text {
  @shapes.map(shape => shape.parts.map(part => "{part.section}{part.count}").join("")).join("|")
}

test "sections follow one another along a shape" {
  expect after([]).seats().map(seat => "{seat.section}{seat.at.x}").join(" ")
    == "T0 T8 T16 T24 T32 F40 F48"
}

test "spreading moves a whole section, and a shape that everyone has left goes away" {
  expect after([:spread(1, ['T'])]).layout() == "F2|T5"
  expect after([:spread(1, ['F', 'T'])]).layout() == "F2T5"
}

test "a section can be split between shapes, and moved over one at a time" {
  expect after([:share(1, 'T')]).layout() == "T3F2|T2"
  expect after([:share(1, 'T'), :pull(1, 'T')]).layout() == "T2F2|T3"
  expect after([:share(1, 'T'), :push(1, 'T')]).layout() == "T4F2|T1"
  expect after([:pull(0, 'T')]) fails Refusal { .. }
  expect after([:push(1, 'T')]) fails Refusal { .. }
}

test "a shape can be removed only if its marchers have another" {
  expect after([:share(1, 'T'), :remove_shape(1)]).layout() == "T5F2"
  expect after([:share(1, 'T'), :remove_shape(0)]) fails Refusal {
    reason: "section F has no other shape in this set",
  }
}

test "a pin follows its shape, and is released when its spot goes" {
  pin = Change.pin(after([]).seats()[4], t3)
  moved = after([pin, :reshape(0, rank(8))]).seats()[4]
  expect moved.pinned == t3 and moved.at == Point { x: 32, y: 8 }
  expect after([pin, :spread(1, ['F'])]).pinned() == [t3]
  expect after([pin, :spread(1, ['T'])]).pinned().is_empty()
  expect after([pin, :unpin(t3)]).pinned().is_empty()
}

test "a pin can't take another's spot, or another section's" {
  seats = after([]).seats()
  expect after([:pin(seats[0], t3), :pin(seats[0], Label { ..t3, number: 1 })]) fails Refusal { .. }
  expect after([:pin(seats[6], t3)]) fails Refusal { .. }
  expect after([:pin(seats[0], t3), :pin(seats[1], t3)]).pinned() == [t3]
}

test "a section that shrinks loses its highest numbers, and their pins" {
  var set = after([:pin(after([]).seats()[0], t3), :share(1, 'T')])
  set.resize_section('T', 3)
  expect set.layout() == "T1F2|T2" and set.pinned() == [t3]
  set.resize_section('T', 2)
  expect set.layout() == "T1F2|T1" and set.pinned().is_empty()
}
