// What the director is told of an edit's other effects. bends.tests has the bends and routes.
import ./app { App }
import ./band { Label, Letter }
import ./demo
import ./director { Director, director_after, screen_after }
import ./field { Point }
import ./formation { Change, Formation }
import ./keystrokes { ctrl_l, down, enter, home, right }
import ./reports { make_edit, sets_named, take_report }
import ./samples { duet, line, one_line, troubled_show }

test "the director is told when an edit changes who stands where in a later set" {
  var director = Director(troubled_show())
  director.press(">D")
  expect director.screen.contains("Removed set 2. Rematched set 2 (same spots, other marchers).")
}

test "the director is told when an undo or a redo changes who stands where in a later set" {
  var director = Director(troubled_show())
  director.press(">Du")
  expect director.screen.contains("Undone: Removed set 2. Rematched set 3 (same spots")
  director.press("U")
  expect director.screen.contains("Redone: Removed set 2. Rematched set 2 (same spots")
}

test "an undo and a redo repeat an edit's report, but only the redo names the bends that it cost" {
  var director = Director(demo.demo_show())
  done = "The block has 9 files. Rematched sets 2-4 (same spots, other marchers)."
  dropped = "Dropped 1 bend in set 2."
  for (typed, report) in [
    (">rb" + enter + home + "f", "{done} {dropped}"),
    ("u", "Undone: {done}"),
    ("U", "Redone: {done} {dropped}"),
    (ctrl_l, "Redone: {done} {dropped}"),
  ] {
    director.press(typed)
    expect director.words().contains(report) and director.app.notice?.text == report
  }
}

test "a set that's edited to be like the next isn't taken for it" {
  (near, far) = (line(0, 0, 40, 0), line(0, 40, 40, 40))
  plain = duet([near, far, far, near])
  swap: formation.Change = :pin(plain.sets[1].seats()[0], Label { section: 'T', number: 2 })
  var director = Director(plain.after(:in_set(1, swap)))
  director.press(">P")
  expect director.screen.contains("Unpinned T2 in set 2. Rematched sets 3-4 (")
}

test "a change to the band names the sets where it rematched other sections" {
  var director = Director(demo.demo_show())
  for typed in ["B" + down.repeat(4) + each(right, "x"), "u", "U"] {
    director.press(typed)
    expect director.words().contains("in every set. Rematched sets 2-4 (same spots")
  }
}

test "a change to the band names no set where other sections only moved with their spots" {
  director = director_after(each("", "n") + "B" + down.repeat(4) + right)
  expect director.screen.contains("Flutes: now 9") and not director.screen.contains("Rematched")
}

test "the director is told when a pin's spot is taken away" {
  expect screen_after("npp1l" + enter + "s").contains("Released 1 pin.")
}

test "a restore names the sets that it rematched, whichever others it changed or added" {
  opened = duet(List.filled_by(5, set => line(0, 24 * set, 20, 24 * set)))
  swap: Change = :pin(opened.sets[1].seats()[1], Label { section: 'T', number: 1 })
  kept = opened.after(:in_set(1, swap)).after(:in_set(4, :reshape(0, line(0, 99, 40, 99))))
  (work, named) = each(
    (kept, "3-4"),
    (kept.after(:copy_set(4)), "3-4"),
    (kept.after(:copy_set(0)).after(:copy_set(5)), "4-5"),
    (kept.after(:remove_set(0)).after(:add_section("Guard")), "2-3"),
  )

  var app = App.new(opened)
  app.restore(Frozen.of(work))
  expect take_report(edit app).contains("Rematched sets {named} (")
  app.undo()
  expect take_report(edit app).contains("Rematched sets 3-4 (")
  app.redo()
  expect take_report(edit app).contains("Rematched sets {named} (")
}

// The rest is a plain model of what the director has to be told.

// Where the set at this position was before the edit. It's none for the set that was worked on.
fn earlier_position(change: Edit, set: Size) -> Size? {
  match change {
    :in_set(edited, _) if set == edited => none
    :copy_set(after) | :insert_set(after, _) if set == after + 1 => none
    :copy_set(after) | :insert_set(after, _) if set > after => set - 1
    :remove_set(removed) if set >= removed => set + 1
    else => set
  }
}

fn spots_of(set: Formation) -> List<(Char, Point)> {
  set.seats().map(seat => (seat.section, seat.at))
}

fn App.spots_for(self, section: Letter, set: Size) -> List<Point> {
  @show().sets[set].seats().filter(seat => seat.section == section).map(seat => seat.at)
}

fn App.spot_of(self, label: Label, set: Size) -> Point {
  @chart().moves[set].courses[@chart().roster.find(label) else panic("they're in the band")].to
}

// Whether the marcher had their section's nth spot and still has, wherever that may have moved to.
fn keeps_spot(label: Label, before: App, was: Size, after: App, set: Size) -> Bool {
  (had, has) = (before.spots_for(label.section, was), after.spots_for(label.section, set))
  for n in 0..has.size {
    if had[n] == before.spot_of(label, was) and has[n] == after.spot_of(label, set) { return true }
  }

  false
}

// An undo goes from `after` to `before`, and numbers the sets as that does.
fn expect_other_sets_reported(
  change: Edit,
  before: App,
  after: App,
  report: Str,
  is_undo: Bool = false,
) {
  // A section that the edit adds or resizes has new spots, and the edit's title names it.
  others = after.chart().roster.filter(label => {
    before.spots_for(label.section, 0).size == after.spots_for(label.section, 0).size
  })

  var rematched = List<Int>()
  for set, formation in after.show().sets {
    was = earlier_position(change, set) else continue
    if spots_of(formation) != spots_of(before.show().sets[was]) {
      expect report.contains("in every set")
    }

    if not others.all(label => keeps_spot(label, before, was, after, set)) {
      rematched.push(if is_undo { was } else { set })
    }
  }

  expect sets_named(report, "Rematched") == rematched
}

// Each pin is as it was or is counted as released, apart from one that the director asked about.
fn expect_pins_reported(change: Edit, before: Show, after: Show, report: Str) {
  asked: Label? = match change {
    :in_set(_, :pin(_, label) | :unpin(label)) => label
    else => none
  }

  var released = 0
  for set, formation in after.sets {
    position = earlier_position(change, set)
    if position is none and change is :copy_set(_) {
      expect formation.pinned().is_empty()
      continue
    }

    if position is none and change is :insert_set(_, _) {
      expect Set.of(formation.pinned()) == Set.of(band.roster(after.sections))
      continue
    }

    spared = if position is none { asked } else { none }
    (had, has) = (pins_of(before.sets[position else set], spared), pins_of(formation, spared))
    expect has.all(pin => had.has(pin))
    released += had.size - has.size
  }

  expect report.contains("Released") == (released > 0)
  if released > 0 { expect report.contains("Released {released} pin") }
}

fn pins_of(set: Formation, spared: Label?) -> List<(Label, Size)> {
  set.seats().filter_map(seat => if seat.pinned is some(label) and spared != label {
    some((label, seat.spot))
  } else {
    none
  })
}

test "after any edit, undo or redo, the director is told of all that it changed elsewhere" (
  seed: u32,
) {
  var app = App.new(one_line())
  samples.edit_at_random(app.show(), seed, (_, change, edited) => {
    before = copy app
    make_edit(edit app, change)
    expect app.show() == edited

    report = take_report(edit app)
    expect_other_sets_reported(change, before, app, report)
    expect_pins_reported(change, before.show(), edited, report)
    if edited == before.show() { return }

    after = copy app
    app.undo()
    expect_other_sets_reported(change, before, after, take_report(edit app), is_undo: true)
    app.redo()
    expect_other_sets_reported(change, before, after, take_report(edit app))
  })
}
