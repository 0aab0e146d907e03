// Placing shapes, and filling them.
import ./director { director_after }
import ./keystrokes { down, enter, escape, left, tab, up }
import ./samples { line, scattered }

test "a line is placed, and a section is spread along it" {
  var director = director_after("n1" + down.repeat(4) + "l" + left)
  expect director.screen.contains("line of 8, 2.00 steps apart")
  director.press(enter + "s")
  expect director.spots('F') == List.filled_by(8, i => (2 * i, -8))
  expect director.app.show().sets[0] == Show.starter().sets[0]
}

test "circles, arcs and blocks are placed too" {
  expect director_after("1c" + enter + "s").spots('F')[..3] == [(8, 0), (5, -6), (0, -8)]
  expect director_after("1a" + enter + down.repeat(4) + enter + "s").spots('F')[3] == (6, -4)
  expect director_after("4b" + enter + "s").spots('T')[3..5] == [(16, 0), (0, 5)]
  expect director_after("4b" + enter + "sFF").spots('T')[1..3] == [(16, 0), (0, 2)]
}

test "a shape is moved or reshaped in one edit, unless that's canceled" {
  placed = "1l" + left + enter + "s"
  expect director_after(placed + "m" + down + down + enter).spots('F')[0] == (0, -4)
  expect director_after(placed + "m" + down + down + enter + "u").spots('F')[0] == (0, 0)
  expect director_after(placed + "e" + up + enter).spots('F')[7] == (14, 2)
  expect director_after(placed + "e{tab}" + up + enter).spots('F')[0] == (0, 2)

  var director = director_after(placed + "m" + down + escape)
  director.press("")
  expect director.app.mode is :browsing and director.spots('F')[0] == (0, 0)
}

test "a shape that runs off the field isn't placed, and can still be mended" {
  var director = director_after(down.repeat(11) + "c" + enter)
  expect director.screen.contains("the circle runs off the field")
  director.press(left + enter)
  expect director.app.shapes().size == 2
}

test "a section is split between two shapes" {
  director = director_after("4" + down.repeat(4) + "l" + enter + "S]][")
  expect director.spots('T').count(spot => spot.1 == -8) == 9
}

test "keys stay with their shape, though another lies right on top of it" {
  twins = "4" + down.repeat(4) + "l" + enter + left.repeat(8) + "l" + enter + left
  expect director_after(twins + "S]]").app.shapes().map(shape => shape.count_for('T')) == [6, 10, 0]
}

fn App.fill_shape(edit self, key: Int) {
  match key {
    0 => @spread()
    1 => @split(:share)
    2 => @split(:pull)
    3 => @split(:push)
    else => @add_files(-1)
  }
}

test "a shape stays picked for as long as it lasts, whatever the others look like" (seed: u32) {
  blocks = List.filled_by(5, i => Outline { ..line(0, 40 * i, 40, 40 * i + 20), kind: :block(2) })
  (picked, key, section) = (each(0..5), each(0..5), each(0..3))
  var apart = App.new(scattered(seed, blocks))
  var stacked = App.new(scattered(seed, List.filled(5, blocks[0])))
  (apart.picked_shape, stacked.picked_shape) = (picked, picked)
  apart.choose_section(section)
  stacked.choose_section(section)
  apart.fill_shape(key)
  stacked.fill_shape(key)

  // Where the blocks are apart, each can be told by its corner.
  wanted = apart.shapes().find_where(shape => shape.outline.start == blocks[picked].start)
  expect apart.picked_shape == wanted and stacked.picked_shape == wanted
}
