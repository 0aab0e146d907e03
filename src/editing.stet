// Makes the director's edits, and reports whatever else they changed.
part of app

fn App.snapshot(self) -> Snapshot {
  Snapshot { show: @document.history.current().show, chart: @document.chart }
}

// `set` is the one to look at afterward. Returns false if the edit was refused.
pub fn App.commit(edit self, change: Edit, title: Str, set: Size) -> Bool {
  before = @snapshot()
  has_changed = @document.apply(change, title, set) catch refusal {
    @warn("Can't do that: {refusal.reason}.")
    return false
  }

  if has_changed { @catch_up_with_edit(set) } else { @pause_on_current_set() }
  effects = SideEffects.of_edit(change, before, @snapshot())
  @announce(if has_changed { title } else { "Nothing changed" }, effects)
  true
}

// Says what was done, as a warning if it did more than the director asked for.
fn App.announce(edit self, done: Str, effects: SideEffects) {
  if effects.is_empty() { @tell("{done}.") } else { @warn("{done}. {effects.describe()}") }
}

pub fn App.change_set(edit self, change: Change, title: Str) -> Bool {
  @commit(:in_set(@playhead.set, change), title, @playhead.set)
}

// The show has changed, so its troubles may have, and this set or the chosen section may be gone.
fn App.catch_up_with_edit(edit self, set: Size) {
  @end_visit()
  @seek_set(min(set, @show().sets.size - 1))
  if @chosen_sections().is_empty() { @section = none }
}

pub fn App.undo(edit self) {
  before = @snapshot()
  undone = @document.undo() else return @warn("There's nothing to undo.")
  @catch_up_with_edit(undone.set)
  @announce("Undone: {undone.title}", SideEffects.of_undo(before, @snapshot()))
}

pub fn App.redo(edit self) {
  before = @snapshot()
  redone = @document.redo() else return @warn("There's nothing to redo.")
  @catch_up_with_edit(redone.set)
  change = redone.change else panic("only the first version has no edit")
  @announce("Redone: {redone.title}", SideEffects.of_redo(change, before, @snapshot()))
}

pub fn App.restore(edit self, work: Frozen<Show>) {
  _ = @commit(:restore(work), "Restored the unsaved work", 0)
}

// Whether a restore is among the edits that led to the show as it is now.
pub fn App.has_standing_restore(self) -> Bool {
  history = @document.history
  history.versions[..history.position + 1].any(version => version.change is some(:restore(_)))
}

pub fn App.add_set(edit self) {
  set = @playhead.set
  _ = @commit(:copy_set(set), "Added set {set + 2}, as a copy of set {set + 1}", set + 1)
}

// `typed` is the number of the set to go back to.
fn App.go_back(edit self, typed: Str) {
  set = @playhead.set
  if typed.trim().to_int() is some(number) and 1 <= number <= set + 1 {
    _ = @commit(
      reprise.go_back(@show(), @chart(), set, number - 1),
      "Added set {set + 2}, which goes back to set {number}, with everyone pinned",
      set + 1,
    )
  } else {
    @warn("Can't go back to that: name a set from 1 up to this one, which is {set + 1}.")
  }
}

pub fn App.remove_set(edit self) {
  set = @playhead.set
  _ = @commit(:remove_set(set), "Removed set {set + 1}", set)
}

pub fn App.add_counts(edit self, more: Int) {
  if @playhead.set == 0 {
    return @warn("Nobody marches into the opening set. Press n to add a set.")
  }

  wanted = @move().counts + more
  counts = Counts.of(wanted) else return @warn("A move can't take {wanted} counts.")
  _ = @change_set(
    :set_counts(counts),
    "Set {@playhead.set + 1} takes {counts.with_noun("count", "counts")}",
  )
}
