// The sheet, the help and the question before quitting.
import random
import ./director { Director, director_after }
import ./keystrokes { ctrl_c, enter, left, right }
import ./samples

test "a marcher's sheet can be read, and leads back to them on the field" {
  var director = director_after("i")
  expect director.shows("F4 (Flutes)", "Side 1: 2 steps outside the 50")
  director.press(left.repeat(4))
  expect director.screen.contains("D8 (Drums)")
  director.press(enter)
  expect director.shows("D8 ·", "On the back hash")
}

test "at any zoom, finding a marcher from their sheet puts the cursor on them" (seed: u32) {
  var rng = random.new(seed), director = Director(samples.crowded_show(edit rng))
  set = rng.below(3)
  director.press(">".repeat(set) + "z".repeat(rng.below(4)) + "vvi" + right.repeat(rng.below(20)))
  :dialog(:sheet(marcher)) = director.app.mode else panic("i opens a sheet")
  label = director.app.chart().roster[marcher]
  expect director.screen.contains("{label} (Some)")

  lines = sheets.sheet("show", director.app.show(), director.app.chart(), marcher)
    .lines()
    .map(text => "{text.trim()}")
  heading =
    lines.find_where(text => text.starts_with("Set {set + 1}:")) else panic("it has every set")
  director.press(enter)
  expect director.screen.lines()[22] == "{lines[heading + 1]} · {lines[heading + 2]}"

  // They may share the cell with others, or with a mark.
  (column, row) = director.cursor else panic("the cursor is shown")
  shown = director.screen.lines()[row].char_list()[column]
  expect shown == label.section or shown is '2'..='9' | '#' | '✕' | '!'
}

test "the help has every command" {
  var director = Director()
  director.session.resize((80, 40))
  director.press("?")
  for command in keys.Command.all { expect director.screen.contains(command.help) }
}

test "whatever a key has opened or begun, Ctrl-C asks about unsaved edits" {
  typed = keys.Command.all.filter_map(command => if command.key is :char(char) and char != 'q' {
    some("{char}")
  } else {
    none
  })

  director = director_after("nnn" + each(typed + ["Ba"]) + ctrl_c)
  expect director.screen.contains("Save before quitting?")
}
