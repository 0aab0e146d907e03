import ./pacing { follow_across, follow_back }

fn across(x: X) -> Text { Point { x, y: 0 }.side_to_side() }

fn back(y: Y, hashes: Hashes = :high_school) -> Text { Point { x: 0, y }.front_to_back(hashes) }

test "side to side is measured from the nearest yard line" {
  expect across(0) == "On the 50"
  expect across(-4) == "Side 1: 1 step outside the 50"
  expect across(16) == "Side 2: 4 steps outside the 50"
  expect across(17) == "Side 2: 3.75 steps inside the 45"
  expect across(-96) == "Side 1: on the 35"
  expect across(-end_line) == "Side 1: 16 steps outside the goal line"
}

test "front to back is measured from the nearest hash or sideline" {
  expect back(0) == "On the front sideline"
  expect back(10) == "2.5 steps behind the front sideline"
  expect back(112) == "On the front hash"
  expect back(112, :college) == "4 steps in front of the front hash"
  expect back(225) == "0.25 steps behind the back hash"
  expect back(328) == "2 steps in front of the back sideline"
}

test "following the words leads to the spot, everywhere on the field" {
  for x in -end_line..=end_line { expect follow_across(across(x)) == F64(x) / 4.0 }
  for y in 0..=depth {
    expect follow_back(back(y), 28.0) == F64(y) / 4.0
    expect follow_back(back(y, :college), 32.0) == F64(y) / 4.0
  }
}

test "a distance is less than 0.002 inches short, between any two spots" {
  corner = Point { x: -end_line, y: 0 }
  for x in -end_line..=end_line {
    for y in 0..=depth {
      exact = F64(x + end_line).hypot(F64(y))
      measured = corner.distance(Point { x, y })
      expect -1e-9 < (exact - F64(measured) / F64(fineness)) * 22.5 / 4.0 < 0.002
      expect measured == Point { x, y }.distance(corner)
    }
  }
}

// Sums of square roots are only ever equal by way of such multiples, so this covers every tie.
test "a distance that's a whole multiple of another measures just that, in any direction" {
  corner = Point { x: -end_line, y: 0 }
  var by_square = Map<Int, Int>()
  for x in -end_line..=end_line {
    for y in 0..=depth {
      far = Point { x, y }
      measured = corner.distance(far)
      expect by_square.get_or_insert(corner.squared_distance(far), measured) == measured
    }
  }

  longest = corner.squared_distance(Point { x: end_line, y: depth })
  for square, measured in by_square {
    for times in 2..=(longest / max(square, 1)).isqrt() {
      if by_square.get(times * times * square) is some(longer) { expect longer == times * measured }
    }
  }
}
