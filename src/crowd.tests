// Draws trumpets at these distances along one row, with `scale` quarter steps to a column.
fn row_of(places: [F64], scale: F64, look: Look = :automatic) -> Text {
  var frame = Frame.new((12, 1))
  view = Viewport { columns: 12, rows: 1, scale, left: 0.0, top: 0.0 }
  figures = List.filled_by(places.size, i => {
    Figure { x: places[i], y: 0.0, label: Label { section: 'T', number: i + 1 }, color: :white }
  })

  draw(edit frame, view, figures, look, marked: Set())
  frame.text().trim()
}

test "there's more detail at each zoom" {
  expect row_of([0.0, 8.0], 16.0) == "▀"
  expect row_of([0.0, 8.0], 4.0) == "T T"
  expect row_of([0.0, 8.0], 2.0) == "T1  T2"
}

test "a block fills the half of its cell that the marcher is in" {
  expect row_of([4.0], 16.0) == "▘" and row_of([12.0], 16.0) == "▝"
}

test "nobody is hidden by a neighbor" {
  expect row_of([0.0, 1.0, 2.0, 8.0], 4.0) == "3 T"
  expect row_of([0.0, 2.0], 2.0) == "TT2"
  expect row_of([0.0, 8.0], 16.0, :letters) == "2"
}

test "a letter and the count beside it don't read as somebody's label" {
  expect row_of([0.0, 2.0, 3.0], 2.0) == "T#"
  expect row_of([0.0, 4.0, 5.0], 2.0) == "T 2"
}
