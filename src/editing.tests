// Making edits, undoing them and redoing them.
import random
import ./director { Director }
import ./formation { Formation }
import ./keystrokes { any_key }
import ./reports { make_edit, take_report }
import ./samples { one_line, troubled_show }

// An edit to one set may drop bends in others.
fn without_bends(take set: Formation) -> Formation {
  for edit given in set.routes { given.route.bend = none }
  plain = Route.plain(set.counts)
  set.routes.retain(given => given.route != plain)
  set
}

test "sets are added, timed and removed, and each step can be undone" {
  var director = Director()
  director.press("n}-")
  expect director.shows("Set 2/2", "count 19/19")
  director.press("D")
  expect director.shows("Set 1/1", "Removed set 2.")
  director.press("D")
  expect director.screen.contains("Can't do that: a show needs at least one set.")
  director.press("uu")
  expect director.shows("count 20/20", "Undone: Set 2 takes 19 counts.")
  director.press("uuuU")
  expect director.shows("Set 2/2", "count 16/16")
  director.press("\{\{\{\{")
  expect director.shows("count 4/4", "A move can't take 0 counts.")
}

test "a key that has nothing to act on says why, and leaves nothing to undo" {
  var director = Director()
  for (key, reason) in [
    ("7", "The band has only 6 sections."),
    ("S", "Choose one section first, with 1 to 9."),
    ("U", "There's nothing to redo."),
    ("+", "Nobody marches into the opening set. Press n to add a set."),
    ("u", "There's nothing to undo."),
  ] {
    director.press(key)
    expect director.screen.contains(reason)
  }
}

test "whatever is typed, on any screen, edits stay in their set and can all be undone" (seed: u32) {
  var rng = random.new(seed), director = Director(troubled_show())
  director.session.resize(([80, 200, 30, 1][rng.below(4)], [24, 12, 7, 1][rng.below(4)]))
  for _ in 0..80 {
    (before, set, position) =
      (copy director.app.show(), director.app.playhead.set, director.app.document.history.position)
    key = any_key(edit rng)
    director.press(key)
    director.wait(300ms)

    after = director.app.show()
    is_edit = director.app.document.history.position > position and key != "U"
    if is_edit and after.sections == before.sections and after.sets.size == before.sets.size {
      for other in 0..after.sets.size {
        expect other == set or without_bends(after.sets[other]) == without_bends(before.sets[other])
      }
    }
  }

  while director.app.document.undo() is not none {}
  expect director.app.show() == troubled_show()
}

test "every kind of edit counts as unsaved work, until it's saved or undone" (seed: u32) {
  var app = App.new(one_line())
  samples.edit_at_random(app.show(), seed, (before, change, edited) => {
    make_edit(edit app, change)
    expect app.has_unsaved_edits() == (edited != before)
    if edited != before {
      app.undo()
      expect not app.has_unsaved_edits()
      app.redo()
    }

    app.mark_saved()
    expect not app.has_unsaved_edits()
  })
}

test "restoring any show over any other is one edit, which can be undone and redone" (seed: u32) {
  var rng = random.new(seed)
  opened = samples.randomly_edited_show(seed)
  kept = each(samples.crowded_show(edit rng), opened.after(:copy_set(0)))
  var app = App.new(opened)
  app.restore(Frozen.of(kept))
  expect app.show() == kept and app.chart() == Chart.of(kept) and app.has_unsaved_edits()
  expect not take_report(edit app).contains("Released")
  app.undo()
  expect app.show() == opened and not app.has_unsaved_edits()
  app.redo()
  expect app.show() == kept
}
