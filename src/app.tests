import random
import ./formation { Formation }
import ./reports { sets_named, take_report }
import ./samples { duet, line, one_line }

// A band edit goes the way that the setup dialog sends it, since its title is what warns of it.
fn App.make(edit self, change: Edit) {
  match change {
    :add_section(name) => @answer(:name_to_add, name)
    :resize_section(index, size) => @adjust(:section(index), size - @show().sections[index].size)
    :remove_section(index) => @remove_section(index)
    else => _ = @commit(change, "Edited", 0)
  }
}

// Where the set at this position was before the edit. It's none for the set that was worked on.
fn earlier_position(change: Edit, set: Size) -> Size? {
  match change {
    :in_set(edited, _) if set == edited => none
    :copy_set(after) | :insert_set(after, _) if set == after + 1 => none
    :copy_set(after) | :insert_set(after, _) if set > after => set - 1
    :remove_set(removed) if set >= removed => set + 1
    else => set
  }
}

fn spots_of(set: Formation) -> List<(Char, Point)> {
  set.seats().map(seat => (seat.section, seat.at))
}

fn App.spots_for(self, section: Letter, set: Size) -> List<Point> {
  @show().sets[set].seats().filter(seat => seat.section == section).map(seat => seat.at)
}

fn App.spot_of(self, label: Label, set: Size) -> Point {
  @chart().moves[set].courses[@chart().roster.find(label) else panic("they're in the band")].to
}

// Whether the marcher had their section's nth spot and still has, wherever that may have moved to.
fn keeps_spot(label: Label, before: App, was: Size, after: App, set: Size) -> Bool {
  (had, has) = (before.spots_for(label.section, was), after.spots_for(label.section, set))
  for n in 0..has.size {
    if had[n] == before.spot_of(label, was) and has[n] == after.spot_of(label, set) { return true }
  }

  false
}

// An undo goes from `after` to `before`, and numbers the sets as that does.
fn expect_other_sets_reported(
  change: Edit,
  before: App,
  after: App,
  report: Str,
  is_undo: Bool = false,
) {
  // A section that the edit adds or resizes has new spots, and the edit's title names it.
  others = after.chart().roster.filter(label => {
    before.spots_for(label.section, 0).size == after.spots_for(label.section, 0).size
  })

  var rematched = List<Int>()
  for set, formation in after.show().sets {
    was = earlier_position(change, set) else continue
    if spots_of(formation) != spots_of(before.show().sets[was]) {
      expect report.contains("in every set")
    }

    if not others.all(label => keeps_spot(label, before, was, after, set)) {
      rematched.push(if is_undo { was } else { set })
    }
  }

  expect sets_named(report, "Rematched") == rematched
}

// Each pin is as it was or is counted as released, apart from one that the director asked about.
fn expect_pins_reported(change: Edit, before: Show, after: Show, report: Str) {
  asked: Label? = match change {
    :in_set(_, :pin(_, label) | :unpin(label)) => label
    else => none
  }

  var released = 0
  for set, formation in after.sets {
    position = earlier_position(change, set)
    if position is none and change is :copy_set(_) {
      expect formation.pinned().is_empty()
      continue
    }

    if position is none and change is :insert_set(_, _) {
      expect Set.of(formation.pinned()) == Set.of(band.roster(after.sections))
      continue
    }

    spared = if position is none { asked } else { none }
    (had, has) = (pins_of(before.sets[position else set], spared), pins_of(formation, spared))
    expect has.all(pin => had.has(pin))
    released += had.size - has.size
  }

  expect report.contains("Released") == (released > 0)
  if released > 0 { expect report.contains("Released {released} pin") }
}

fn pins_of(set: Formation, spared: Label?) -> List<(Label, Size)> {
  set.seats().filter_map(seat => if seat.pinned is some(label) and spared != label {
    some((label, seat.spot))
  } else {
    none
  })
}

test "after any edit, undo or redo, the director is told of all that it changed elsewhere" (
  seed: u32,
) {
  var app = App.new(one_line())
  samples.edit_at_random(app.show(), seed, (_, change, edited) => {
    before = copy app
    app.make(change)
    expect app.show() == edited

    report = take_report(edit app)
    expect_other_sets_reported(change, before, app, report)
    expect_pins_reported(change, before.show(), edited, report)
    if edited == before.show() { return }

    after = copy app
    app.undo()
    expect_other_sets_reported(change, before, after, take_report(edit app), is_undo: true)
    app.redo()
    expect_other_sets_reported(change, before, after, take_report(edit app))
  })
}

test "every kind of edit counts as unsaved work, until it's saved or undone" (seed: u32) {
  var app = App.new(one_line())
  samples.edit_at_random(app.show(), seed, (before, change, edited) => {
    app.make(change)
    expect app.has_unsaved_edits() == (edited != before)
    if edited != before {
      app.undo()
      expect not app.has_unsaved_edits()
      app.redo()
    }

    app.mark_saved()
    expect not app.has_unsaved_edits()
  })
}

test "restoring any show over any other is one edit, which can be undone and redone" (seed: u32) {
  var rng = random.new(seed)
  opened = samples.randomly_edited_show(seed)
  kept = each(samples.crowded_show(edit rng), opened.after(:copy_set(0)))
  var app = App.new(opened)
  app.restore(Frozen.of(kept))
  expect app.show() == kept and app.chart() == Chart.of(kept) and app.has_unsaved_edits()
  expect not take_report(edit app).contains("Released")
  app.undo()
  expect app.show() == opened and not app.has_unsaved_edits()
  app.redo()
  expect app.show() == kept
}

test "a restore names the sets that it rematched, whichever others it changed or added" {
  opened = duet(List.filled_by(5, set => line(0, 24 * set, 20, 24 * set)))
  swap: Change = :pin(opened.sets[1].seats()[1], Label { section: 'T', number: 1 })
  kept = opened.after(:in_set(1, swap)).after(:in_set(4, :reshape(0, line(0, 99, 40, 99))))
  (work, named) = each(
    (kept, "3-4"),
    (kept.after(:copy_set(4)), "3-4"),
    (kept.after(:copy_set(0)).after(:copy_set(5)), "4-5"),
    (kept.after(:remove_set(0)).after(:add_section("Guard")), "2-3"),
  )

  var app = App.new(opened)
  app.restore(Frozen.of(work))
  expect take_report(edit app).contains("Rematched sets {named} (")
  app.undo()
  expect take_report(edit app).contains("Rematched sets 3-4 (")
  app.redo()
  expect take_report(edit app).contains("Rematched sets {named} (")
}
