import random
import ./band { Label }
import ./demo
import ./director { Director, director_after, screen_after }
import ./formation { Formation }
import ./keystrokes {
  any_key, ctrl_c, ctrl_l, down, end, enter, escape, far_right, home, left, right, up,
}
import ./route { Route }
import ./samples { a1, at, bend, duet, give, line, three_lines, troubled_show }
import ./sheets
import ./show { Show }
import ./storage

test "the arrows move the cursor at the chosen pace, or five yards with Shift" {
  expect screen_after("").contains("On the 50 · On the front hash")
  expect screen_after(right + up).contains("2 steps outside the 50 · 2 steps behind the front hash")
  expect screen_after("g" + left + "g" + down)
    .contains("1 step outside the 50 · 0.25 steps in front")
  expect screen_after(far_right).contains("Side 2: on the 45")
  expect screen_after(far_right.repeat(20)).contains("16 steps outside the goal line")
}

test "the whole field is shown, until the director zooms in" {
  // The band's block and its outline cover eight of the hash marks.
  expect screen_after("").count("G") == 2 and screen_after("").count("┼") == 2 * 21 - 8
  expect screen_after("zz").count("G") == 0 and screen_after("zz").contains("45")
  expect screen_after("zzzzzZZZ") == screen_after("")
}

test "the director can look at each set, and see who is who" {
  var director = Director(demo.demo_show())
  director.press("zz")
  expect director.screen.contains("Set 1/4") and director.screen.contains("F4⠤⠤⠤⠤⠤⠤F5")
  director.press(">>>>><")
  expect director.screen.contains("Set 3/4")
}

test "a collision is marked on the field on every count, at every zoom, in view or not" {
  var director = Director(troubled_show())
  (zoom, mark) = each((0, "✕"), (1, "↓"), (2, "→"), (3, "→"))
  director.press("z".repeat(zoom) + "v".repeat(each(0..=3)))
  for _ in 1..=7 {
    director.press(".")
    expect director.field_text().contains(mark)
  }

  director.press("t")
  expect director.field_text().contains("✕")
}

test "the header counts the whole show's troubles, and the timeline shows when they come" {
  var director = Director(troubled_show())
  director.press("")
  lines = director.screen.lines()
  expect lines[0].contains(" ✕ 1  ! 2 ") and screen_after("").lines()[0].contains("✓")

  // They're at counts 3.5 and 11 of 15.
  timeline = lines[20].char_list()
  expect timeline.find('✕') == 18 and timeline.find('!') == 57
}

test "sets are added, timed and removed, and each step can be undone" {
  var director = Director()
  director.press("n}-")
  expect director.shows("Set 2/2", "count 19/19")
  director.press("D")
  expect director.shows("Set 1/1", "Removed set 2.")
  director.press("D")
  expect director.screen.contains("Can't do that: a show needs at least one set.")
  director.press("uu")
  expect director.shows("count 20/20", "Undone: Set 2 takes 19 counts.")
  director.press("uuuU")
  expect director.shows("Set 2/2", "count 16/16")
  director.press("\{\{\{\{")
  expect director.shows("count 4/4", "A move can't take 0 counts.")
}

test "the director is told when an edit changes who stands where in a later set" {
  var director = Director(troubled_show())
  director.press(">D")
  expect director.screen.contains("Removed set 2. Rematched set 2 (same spots, other marchers).")
}

test "so they are when an undo or a redo does" {
  var director = Director(troubled_show())
  director.press(">Du")
  expect director.screen.contains("Undone: Removed set 2. Rematched set 3 (same spots")
  director.press("U")
  expect director.screen.contains("Redone: Removed set 2. Rematched set 2 (same spots")
}

test "a set that's edited to be like the next isn't taken for it" {
  (near, far) = (line(0, 0, 40, 0), line(0, 40, 40, 40))
  plain = duet([near, far, far, near])
  swap: formation.Change = :pin(plain.sets[1].seats()[0], Label { section: 'T', number: 2 })
  var director = Director(plain.after(:in_set(1, swap)))
  director.press(">P")
  expect director.screen.contains("Unpinned T2 in set 2. Rematched sets 3-4 (")
}

test "the director is told when a pin's spot is taken away" {
  expect screen_after("npp1l" + enter + "s").contains("Released 1 pin.")
}

test "a marcher's sheet can be read, and leads back to them on the field" {
  var director = director_after("i")
  expect director.shows("F4 (Flutes)", "Side 1: 2 steps outside the 50")
  director.press(left.repeat(4))
  expect director.screen.contains("D8 (Drums)")
  director.press(enter)
  expect director.shows("D8 ·", "On the back hash")
}

test "at any zoom, finding a marcher from their sheet puts the cursor on them" (seed: u32) {
  var rng = random.new(seed), director = Director(samples.crowded_show(edit rng))
  set = rng.below(3)
  director.press(">".repeat(set) + "z".repeat(rng.below(4)) + "vvi" + right.repeat(rng.below(20)))
  :dialog(:sheet(marcher)) = director.app.mode else panic("i opens a sheet")
  label = director.app.chart().roster[marcher]
  expect director.screen.contains("{label} (Some)")

  lines = sheets.sheet("show", director.app.show(), director.app.chart(), marcher)
    .lines()
    .map(text => "{text.trim()}")
  heading =
    lines.find_where(text => text.starts_with("Set {set + 1}:")) else panic("it has every set")
  director.press(enter)
  expect director.screen.lines()[22] == "{lines[heading + 1]} · {lines[heading + 2]}"

  // They may share the cell with others, or with a mark.
  (column, row) = director.cursor else panic("the cursor is shown")
  shown = director.screen.lines()[row].char_list()[column]
  expect shown == label.section or shown is '2'..='9' | '#' | '✕' | '!'
}

test "the tempo and the limits are changed in the setup, and can be undone" {
  var director = Director(troubled_show())
  director.press("B{far_right}" + left + down + right + down + down + right)
  expect director.shows("129 counts a minute", "under 1.25 steps")
    and director.screen.contains("college")
  director.press("uuuu")
  expect director.app.show() == troubled_show()
}

test "a section is added, resized, renamed and removed" {
  var director = director_after("BaGuard" + enter + right)
  expect director.shows("G Guard", "Guard: now 9, with their shapes respaced in every set")
  director.press(enter + " 2" + enter)
  expect director.app.show().sections[6] == band.Section { letter: 'G', name: "Guard 2", size: 9 }
  director.press("B7Bx" + "Bl")
  expect director.app.show() == Show.starter() and director.app.section is none
}

test "the director can read that a change to the band reached every set, however long the list is" {
  var director = director_after("nB" + "aGuard{enter}".repeat(each(0, 19)) + "aPit" + enter)
  expect director.screen.contains("Added Pit, who wait in an end zone in every set.")
  director.press(left)
  expect director.screen.contains("Pit: now 7, with their shapes respaced in every set.")
  director.press("x")
  expect director.screen.contains("Removed Pit, and respaced their shapes in every set.")
  director.press("u")
  expect director.screen.contains("Undone: Removed Pit, and respaced their shapes in every set.")
}

test "a change to the band names the sets where it rematched other sections" {
  var director = Director(demo.demo_show())
  for typed in ["B" + down.repeat(4) + each(right, "x"), "u", "U"] {
    director.press(typed)
    expect director.words().contains("in every set. Rematched sets 2-4 (same spots")
  }
}

test "all of that can be read beside the longest list of sections, with what else it cost" {
  var start = demo.demo_show()
  for _ in 0..each(0, 20) { start = start.after(:add_section("Guard")) }
  t1 = Label { section: 'T', number: 1 }
  bent = Route { bend: bend(0, 40, 8), arrival: 16 }
  var director = Director(start.after(give(t1, bent)))

  // Between two sets where everyone is pinned, a bend survives, and so does its row on the screen.
  director.press(end + "N2{enter}".repeat(each(1, 2)) + "h1{enter}" + "rb{enter}")
  for typed in ["B" + down.repeat(4) + "x", "u", "U"] {
    director.press(typed)
    said = director.app.notice?.text else panic("every edit is reported")
    expect said.contains("Rematched sets 2-4") and director.words().contains(said)
  }
}

test "it names none where they only moved with their spots" {
  director = director_after(each("", "n") + "B" + down.repeat(4) + right)
  expect director.screen.contains("Flutes: now 9") and not director.screen.contains("Rematched")
}

test "whatever a key has opened or begun, Ctrl-C asks about unsaved edits" {
  typed = keys.Command.all.filter_map(command => if command.key is :char(char) and char != 'q' {
    some("{char}")
  } else {
    none
  })

  director = director_after("nnn" + each(typed + ["Ba"]) + ctrl_c)
  expect director.screen.contains("Save before quitting?")
}

test "the help has every command" {
  var director = Director()
  director.session.resize((80, 40))
  director.press("?")
  for command in keys.Command.all { expect director.screen.contains(command.help) }
}

// An edit to one set may drop bends in others.
fn without_bends(take set: Formation) -> Formation {
  for edit given in set.routes { given.route.bend = none }
  plain = Route.plain(set.counts)
  set.routes.retain(given => given.route != plain)
  set
}

test "whatever is typed, on any screen, edits stay in their set and can all be undone" (seed: u32) {
  var rng = random.new(seed), director = Director(troubled_show())
  director.session.resize(([80, 200, 30, 1][rng.below(4)], [24, 12, 7, 1][rng.below(4)]))
  for _ in 0..80 {
    (before, set, position) =
      (copy director.app.show(), director.app.playhead.set, director.app.document.history.position)
    key = any_key(edit rng)
    director.press(key)
    director.wait(300ms)

    after = director.app.show()
    is_edit = director.app.document.history.position > position and key != "U"
    if is_edit and after.sections == before.sections and after.sets.size == before.sets.size {
      for other in 0..after.sets.size {
        expect other == set or without_bends(after.sets[other]) == without_bends(before.sets[other])
      }
    }
  }

  while director.app.document.undo() is not none {}
  expect director.app.show() == troubled_show()
}

test "a mark doesn't hide someone who stands there later" {
  // They meet half a step from where T1 stops, but well before the last count.
  apart = duet([line(120, 40, 156, 40), line(60, 40, 124, 40)])
  var director = Director(apart.after(:in_set(1, :pin(apart.sets[1].seats()[1], Label {
    section: 'T',
    number: 1,
  }))))

  director.press("vvt")
  expect director.field_text().count("✕") == 1
  director.press(">")
  expect director.field_text().count("T") == 2
}

test "marchers who stand too close are marked over the top" {
  var director = Director(duet([line(0, 40, 1, 40)]))
  director.press("")
  expect director.field_text().contains("✕")
}

test "the chosen section is named, however many there are" {
  more = each(0, 4, 19)
  typed = "B" + "aGuard{enter}".repeat(more) + "aPit{enter}B" + "k".repeat(7 + more)
  expect screen_after(typed).lines()[21].contains("Pit")
}

test "of two matchings that total 10√2 steps, the even one is chosen, and has no trouble" {
  var tied = three_lines().after(:remove_set(2))
  tied.sets[0].shapes[0].outline = line(0, 80, 4, 116)
  tied.sets[1].shapes[0].outline = each(line(32, 112, -4, 108), line(-4, 108, 32, 112))
  var director = Director(tied)
  director.press(">")
  expect director.places(1) == [at(-1, 27), at(8, 28)]
  expect director.screen.contains("travel 14.1 steps") and director.troubles() == 0
}

test "N sends the band back to an earlier set, in one edit that can be saved" {
  var director = Director(three_lines())
  director.press(">>N")
  expect director.shows("Go back to which set?", "In a new set, after set 3.")
  director.press("1" + enter)
  expect director.shows("Set 4/4", "count 16/16 · travel 32.0 steps") and director.troubles() == 0
  expect director.screen.contains("Added set 4, which goes back to set 1, with everyone pinned.")
  expect director.places(3) == [at(-4, 20), at(4, 20)]

  position = "  Side 1: 4 steps outside the 50\n  8 steps in front of the front hash\n"
  expect director.sheet(0).contains("Set 1: opening\n{position}")
  expect director.sheet(0).contains("Set 4: move 16 counts at 8.0 to 5, to count 32\n{position}")

  reopened = App.new(storage.decode(storage.encode(director.app.show())))
  director.press("u")
  expect director.app.show() == three_lines()
  director.press("U")
  expect director.app.show() == reopened.show() and director.app.chart() == reopened.chart()
}

test "the sets after one that goes back follow on from it" {
  var director = Director(three_lines())
  director.press(">N1" + enter)
  expect director.screen.contains("Set 3/4")
  expect director.sheet(0).contains("Set 3: move 16 counts at 16.0 to 5")
  expect director.app.show().sets[3] == three_lines().sets[2]
  director.press("t")
  expect director.shows("Set 4/4", "1 of 2: A1 needs 45.0-inch strides")
  director.press("t")
  expect director.shows("Set 4/4", "2 of 2: A2 needs 45.0-inch strides")
}

const detour = Route { wait: 1, bend: bend(-5, 31, 4), arrival: 8 }

fn three_lines_with_detour() -> Show {
  three_lines().after(:in_set(2, :set_routes([formation.Routing { marcher: a1, route: detour }])))
}

test "going back drops a bend in the next move, and says so" {
  var director = Director(three_lines_with_detour())
  director.press(">N1" + enter)
  expect director.words().contains("Dropped 1 bend in set 4.")
  expect director.app.show().sets[3].route_of(a1) == Route { wait: 1, arrival: 8 }
  director.press("u")
  expect director.app.show() == three_lines_with_detour()
}

test "going back to the current set is a hold, which costs no bend" {
  var director = Director(three_lines_with_detour())
  director.press(">N2" + enter)
  expect director.sheet(each(0, 1)).contains("Set 3: hold 16 counts")
  expect director.app.chart().moves[3].courses[0].route == detour
}

test "going back says which later sets were rematched" {
  var director = Director(troubled_show())
  director.press(">N1" + enter)
  expect director.screen.contains("with everyone pinned. Rematched set 4")
}

test "a set that the band hasn't reached is refused, and that or Esc changes nothing" {
  var director = Director(three_lines())
  director.press(">")
  for typed in ["0", "3", "12", "-1", "", "x", "1.5", "99999999999999999999"] {
    director.press("N{typed}{enter}")
    expect director.shows("Set 2/3", "name a set from 1 up to this one, which is 2.")
  }

  director.press("N1" + escape)
  director.press("")
  expect director.app.mode is :browsing and director.app.show() == three_lines()
  director.press("u")
  expect director.screen.contains("There's nothing to undo.")
}

test "any set of a long show can be named, even from the middle of a move" {
  var director = Director(duet(List.filled_by(120, y => line(0, y, 40, y))))
  number = each(1, 12, 107, 120)
  director.press("{end},N{number}{enter}")
  expect director.shows("Set 121/121", "goes back to set {number},")
  expect director.places(120) == director.places(number - 1)
}

test "going back in the demo keeps the routes before it, and flags its own collisions" {
  var director = Director(demo.demo_show())
  director.press(">XN1" + enter)
  (sets, chart) = (director.app.show().sets, director.app.chart())
  expect director.shows("Set 3/5", "travel 438.4 steps")
  expect sets[1].routes.size == 4 and chart.moves[1].troubles.is_empty()
  expect sets[2].routes.is_empty()

  pairs = chart.moves[2].troubles.map(found => found.marchers().map(m => "{chart.roster[m]}"))
  expect pairs.map(pair => pair.join(" ")).sorted() == ["L1 L2", "L7 L8", "T2 T3", "T6 T7"]
}

test "a set that goes back is edited like any other, and apart from the one that it names" {
  var director = Director(three_lines())
  director.press(">>N1" + enter + "m" + down + enter + "P")
  expect director.places(3) == [at(-4, 18), at(4, 18)] and director.screen.contains("Unpinned")
  expect director.app.show().sets[..3] == three_lines().sets
}

test "a key that has nothing to act on says why, and leaves nothing to undo" {
  var director = Director()
  for (key, reason) in [
    ("7", "The band has only 6 sections."),
    ("S", "Choose one section first, with 1 to 9."),
    ("U", "There's nothing to redo."),
    ("+", "Nobody marches into the opening set. Press n to add a set."),
    ("u", "There's nothing to undo."),
  ] {
    director.press(key)
    expect director.screen.contains(reason)
  }
}

test "a section's name is asked for until it can be printed, and loses the spaces around it" {
  var director = director_after("Ba  " + enter)
  expect director.shows("A section needs a name that can be printed.", "The section's name")
  director.press(escape)
  director.press("")
  expect director.screen.contains("Band, tempo and limits")
  expect not director.screen.contains("The section's name")
  director.press("a Pit " + enter)
  expect director.shows("Added Pit, who wait in an end zone in every set.", "P Pit")
}

test "the setup refuses a clearance of nothing, and a band with no sections" {
  var director = director_after("B" + down + left.repeat(3))
  expect director.screen.contains("under 0.25 steps")
  director.press(left)
  expect director.shows("under 0.25 steps", "That would be out of range.")
  director.press(down.repeat(3) + "xxxxx")
  expect director.app.show().sections.map(section => section.name) == ["Drums"]
  director.press("x")
  expect director.screen.contains("Can't do that: a band needs at least one section.")
}

test "an undo and a redo repeat an edit's report, but only the redo names the bends that it cost" {
  var director = Director(demo.demo_show())
  done = "The block has 9 files. Rematched sets 2-4 (same spots, other marchers)."
  dropped = "Dropped 1 bend in set 2."
  for (typed, report) in [
    (">rb" + enter + home + "f", "{done} {dropped}"),
    ("u", "Undone: {done}"),
    ("U", "Redone: {done} {dropped}"),
    (ctrl_l, "Redone: {done} {dropped}"),
  ] {
    director.press(typed)
    expect director.words().contains(report) and director.app.notice?.text == report
  }
}
