import ./samples { point }

fn spread(kind: Kind, start: Point, end: Point, count: Size) -> List<(Int, Int)> {
  Outline { kind, start, end }.spots(count).map(spot => (spot.x, spot.y))
}

test "a line has a marcher at each end, or one in the middle" {
  expect spread(:line, point(0, 0), point(20, 10), 3) == [(0, 0), (10, 5), (20, 10)]
  expect spread(:line, point(0, 0), point(20, 10), 1) == [(10, 5)]
  expect spread(:line, point(0, 0), point(20, 10), 0).is_empty()
}

test "a circle doesn't use its first spot twice" {
  expect spread(:circle, point(0, 50), point(20, 50), 4) == [(20, 50), (0, 30), (-20, 50), (0, 70)]
}

test "an arc goes through its third point, on either side or the long way round" {
  expect spread(:arc(point(0, 70)), point(-20, 50), point(20, 50), 3)
    == [(-20, 50), (0, 70), (20, 50)]
  expect spread(:arc(point(0, 45)), point(-20, 50), point(20, 50), 3)
    == [(-20, 50), (0, 45), (20, 50)]
  expect spread(:arc(point(0, 30)), point(20, 50), point(0, 70), 4)
    == [(20, 50), (0, 30), (-20, 50), (0, 70)]
  expect spread(:arc(point(5, 50)), point(-20, 50), point(20, 50), 3)
    == [(-20, 50), (0, 50), (20, 50)]
}

test "a block chooses its files to suit its sides, unless it's told" {
  expect spread(:block(none), point(0, 0), point(16, 8), 6)
    == [(0, 0), (8, 0), (16, 0), (0, 8), (8, 8), (16, 8)]
  expect spread(:block(2), point(0, 0), point(16, 8), 5)
    == [(0, 0), (16, 0), (0, 4), (16, 4), (0, 8)]
  expect spread(:block(none), point(0, 0), point(16, 0), 3) == [(0, 0), (8, 0), (16, 0)]
}

test "a curve may touch a sideline, but not cross it" {
  expect Outline { kind: :circle, start: point(0, 20), end: point(20, 20) }.fits()
  expect not Outline { kind: :circle, start: point(0, 20), end: point(21, 20) }.fits()
  expect Outline { kind: :arc(point(0, 20)), start: point(-20, 0), end: point(20, 0) }.fits()
  expect not Outline { kind: :arc(point(-15, 0)), start: point(-20, 8), end: point(20, 8) }.fits()
}

test "every spot of an outline that fits is on the field" (outline: Outline, count: u8) {
  if outline.fits() { expect outline.spots(count).size == count }
}

test "an arc starts and ends on its handles" (start: Point, through: Point, end: Point) {
  arc = Outline { kind: :arc(through), start, end }
  if arc.fits() { expect arc.spots(2) == [start, end] }
}
