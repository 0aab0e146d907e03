import random
import ./band { Label }
import ./demo
import ./director { Director, director_after, screen_after }
import ./formation { Formation }
import ./keystrokes { any_key, ctrl_l, down, enter, far_right, home, left, right, up }
import ./route { Route }
import ./samples { at, duet, line, three_lines, troubled_show }

test "the arrows move the cursor at the chosen pace, or five yards with Shift" {
  expect screen_after("").contains("On the 50 · On the front hash")
  expect screen_after(right + up).contains("2 steps outside the 50 · 2 steps behind the front hash")
  expect screen_after("g" + left + "g" + down)
    .contains("1 step outside the 50 · 0.25 steps in front")
  expect screen_after(far_right).contains("Side 2: on the 45")
  expect screen_after(far_right.repeat(20)).contains("16 steps outside the goal line")
}

test "the whole field is shown, until the director zooms in" {
  // The band's block and its outline cover eight of the hash marks.
  expect screen_after("").count("G") == 2 and screen_after("").count("┼") == 2 * 21 - 8
  expect screen_after("zz").count("G") == 0 and screen_after("zz").contains("45")
  expect screen_after("zzzzzZZZ") == screen_after("")
}

test "the director can look at each set, and see who is who" {
  var director = Director(demo.demo_show())
  director.press("zz")
  expect director.screen.contains("Set 1/4") and director.screen.contains("F4⠤⠤⠤⠤⠤⠤F5")
  director.press(">>>>><")
  expect director.screen.contains("Set 3/4")
}

test "a collision is marked on the field on every count, at every zoom, in view or not" {
  var director = Director(troubled_show())
  (zoom, mark) = each((0, "✕"), (1, "↓"), (2, "→"), (3, "→"))
  director.press("z".repeat(zoom) + "v".repeat(each(0..=3)))
  for _ in 1..=7 {
    director.press(".")
    expect director.field_text().contains(mark)
  }

  director.press("t")
  expect director.field_text().contains("✕")
}

test "the header counts the whole show's troubles, and the timeline shows when they come" {
  var director = Director(troubled_show())
  director.press("")
  lines = director.screen.lines()
  expect lines[0].contains(" ✕ 1  ! 2 ") and screen_after("").lines()[0].contains("✓")

  // They're at counts 3.5 and 11 of 15.
  timeline = lines[20].char_list()
  expect timeline.find('✕') == 18 and timeline.find('!') == 57
}

test "sets are added, timed and removed, and each step can be undone" {
  var director = Director()
  director.press("n}-")
  expect director.shows("Set 2/2", "count 19/19")
  director.press("D")
  expect director.shows("Set 1/1", "Removed set 2.")
  director.press("D")
  expect director.screen.contains("Can't do that: a show needs at least one set.")
  director.press("uu")
  expect director.shows("count 20/20", "Undone: Set 2 takes 19 counts.")
  director.press("uuuU")
  expect director.shows("Set 2/2", "count 16/16")
  director.press("\{\{\{\{")
  expect director.shows("count 4/4", "A move can't take 0 counts.")
}

test "the director is told when an edit changes who stands where in a later set" {
  var director = Director(troubled_show())
  director.press(">D")
  expect director.screen.contains("Removed set 2. Rematched set 2 (same spots, other marchers).")
}

test "so they are when an undo or a redo does" {
  var director = Director(troubled_show())
  director.press(">Du")
  expect director.screen.contains("Undone: Removed set 2. Rematched set 3 (same spots")
  director.press("U")
  expect director.screen.contains("Redone: Removed set 2. Rematched set 2 (same spots")
}

test "a set that's edited to be like the next isn't taken for it" {
  (near, far) = (line(0, 0, 40, 0), line(0, 40, 40, 40))
  plain = duet([near, far, far, near])
  swap: formation.Change = :pin(plain.sets[1].seats()[0], Label { section: 'T', number: 2 })
  var director = Director(plain.after(:in_set(1, swap)))
  director.press(">P")
  expect director.screen.contains("Unpinned T2 in set 2. Rematched sets 3-4 (")
}

test "the director is told when a pin's spot is taken away" {
  expect screen_after("npp1l" + enter + "s").contains("Released 1 pin.")
}

test "a change to the band names the sets where it rematched other sections" {
  var director = Director(demo.demo_show())
  for typed in ["B" + down.repeat(4) + each(right, "x"), "u", "U"] {
    director.press(typed)
    expect director.words().contains("in every set. Rematched sets 2-4 (same spots")
  }
}

test "it names none where they only moved with their spots" {
  director = director_after(each("", "n") + "B" + down.repeat(4) + right)
  expect director.screen.contains("Flutes: now 9") and not director.screen.contains("Rematched")
}

// An edit to one set may drop bends in others.
fn without_bends(take set: Formation) -> Formation {
  for edit given in set.routes { given.route.bend = none }
  plain = Route.plain(set.counts)
  set.routes.retain(given => given.route != plain)
  set
}

test "whatever is typed, on any screen, edits stay in their set and can all be undone" (seed: u32) {
  var rng = random.new(seed), director = Director(troubled_show())
  director.session.resize(([80, 200, 30, 1][rng.below(4)], [24, 12, 7, 1][rng.below(4)]))
  for _ in 0..80 {
    (before, set, position) =
      (copy director.app.show(), director.app.playhead.set, director.app.document.history.position)
    key = any_key(edit rng)
    director.press(key)
    director.wait(300ms)

    after = director.app.show()
    is_edit = director.app.document.history.position > position and key != "U"
    if is_edit and after.sections == before.sections and after.sets.size == before.sets.size {
      for other in 0..after.sets.size {
        expect other == set or without_bends(after.sets[other]) == without_bends(before.sets[other])
      }
    }
  }

  while director.app.document.undo() is not none {}
  expect director.app.show() == troubled_show()
}

test "a mark doesn't hide someone who stands there later" {
  // They meet half a step from where T1 stops, but well before the last count.
  apart = duet([line(120, 40, 156, 40), line(60, 40, 124, 40)])
  var director = Director(apart.after(:in_set(1, :pin(apart.sets[1].seats()[1], Label {
    section: 'T',
    number: 1,
  }))))

  director.press("vvt")
  expect director.field_text().count("✕") == 1
  director.press(">")
  expect director.field_text().count("T") == 2
}

test "marchers who stand too close are marked over the top" {
  var director = Director(duet([line(0, 40, 1, 40)]))
  director.press("")
  expect director.field_text().contains("✕")
}

test "the chosen section is named, however many there are" {
  more = each(0, 4, 19)
  typed = "B" + "aGuard{enter}".repeat(more) + "aPit{enter}B" + "k".repeat(7 + more)
  expect screen_after(typed).lines()[21].contains("Pit")
}

test "of two matchings that total 10√2 steps, the even one is chosen, and has no trouble" {
  var tied = three_lines().after(:remove_set(2))
  tied.sets[0].shapes[0].outline = line(0, 80, 4, 116)
  tied.sets[1].shapes[0].outline = each(line(32, 112, -4, 108), line(-4, 108, 32, 112))
  var director = Director(tied)
  director.press(">")
  expect director.places(1) == [at(-1, 27), at(8, 28)]
  expect director.screen.contains("travel 14.1 steps") and director.troubles() == 0
}

test "a key that has nothing to act on says why, and leaves nothing to undo" {
  var director = Director()
  for (key, reason) in [
    ("7", "The band has only 6 sections."),
    ("S", "Choose one section first, with 1 to 9."),
    ("U", "There's nothing to redo."),
    ("+", "Nobody marches into the opening set. Press n to add a set."),
    ("u", "There's nothing to undo."),
  ] {
    director.press(key)
    expect director.screen.contains(reason)
  }
}

test "an undo and a redo repeat an edit's report, but only the redo names the bends that it cost" {
  var director = Director(demo.demo_show())
  done = "The block has 9 files. Rematched sets 2-4 (same spots, other marchers)."
  dropped = "Dropped 1 bend in set 2."
  for (typed, report) in [
    (">rb" + enter + home + "f", "{done} {dropped}"),
    ("u", "Undone: {done}"),
    ("U", "Redone: {done} {dropped}"),
    (ctrl_l, "Redone: {done} {dropped}"),
  ] {
    director.press(typed)
    expect director.words().contains(report) and director.app.notice?.text == report
  }
}
