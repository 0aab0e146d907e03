// The open show, with its history and its chart. Every edit goes through here.
import ./bends
import ./chart { Chart }
import ./history { History }
import ./show { Edit, Show }

// `change` is the edit that led here, `title` says what it did, and `set` is where to see it.
pub data Version { show: Frozen<Show>, change: Edit? = none, title: Text, set: Size }

pub type Document { pub readonly history: History<Version>, pub readonly chart: Frozen<Chart> }
  // The chart is never that of another version.
  claim @chart.value.is_for(@history.versions[@history.position].show.value)

// The show must have passed its check.
pub fn Document.new(take show: Show) -> Document {
  claim result.history.versions.size == 1 and result.show() == old show

  chart = Frozen.of(Chart.of(show))
  Document { history: History.new(Version { show: Frozen.of(show), title: "", set: 0 }), chart }
}

pub fn Document.show(self) -> read Show {
  claim identical(result, @history.versions[@history.position].show.value)

  @history.current().show.value
}

// Returns false if the edit changes nothing, and then there's nothing to undo.
pub fn Document.apply(edit self, change: Edit, title: Str, set: Size) -> Bool {
  // The show becomes the edited one, less its stale bends, unless the edit is refused.
  claim succeeds == ((old self).show().after(change) returns _)
  claim if succeeds {
    @show().differs_only_in_routes((old self).show().after(change))
      and @show().check() returns _
      and @show().is_sound()
  }

  claim if succeeds {
    edited = (old self).show().after(change)
    @show()
      == bends.drop_stale(edited, change, old @chart.value, Chart.of(edited, old @chart.value))
  }

  claim if succeeds and change is :restore(kept) { @show() == kept.value }
  claim if succeeds { result == (@show() != (old self).show()) }

  // An edit either leaves everything alone, or adds one version after those that led up to it.
  claim if fails or not result { identical(self, old self) }
  claim if succeeds and result {
    @history.position == old @history.position + 1
      and @history.versions.size == @history.position + 1
      and identical(
        @history.versions[..@history.position],
        (old @history.versions)[..@history.position],
      )
  }

  edited = @show().after(change)
  rematched = Chart.of(edited, @chart.value)
  next = bends.drop_stale(edited, change, @chart.value, rematched)
  if next == @show() { return false }
  @chart = Frozen.of(if next == edited { rematched } else { Chart.of(next, rematched) })
  @history.record(Version { show: Frozen.of(next), change, title, set })
  true
}

// Returns the version that was undone, or none if there was nothing to undo.
pub fn Document.undo(edit self) -> Version? {
  claim identical(@history.versions, old @history.versions)
  claim @history.position == max(old @history.position - 1, 0)
  claim (result is none) == (old @history.position == 0)

  undone = copy @history.current()
  if not @history.undo() { return none }
  rechart(edit @chart, @history)
  undone
}

// Returns the version that came back, or none if there was nothing to redo.
pub fn Document.redo(edit self) -> Version? {
  claim identical(@history.versions, old @history.versions)
  claim @history.position == min(old @history.position + 1, @history.versions.size - 1)
  claim (result is none) == (@history.position == old @history.position)

  if not @history.redo() { return none }
  rechart(edit @chart, @history)
  @history.current()
}

fn rechart(edit chart: Frozen<Chart>, history: History<Version>) {
  chart = Frozen.of(Chart.of(history.current().show.value, chart.value))
}

// Rule 5, for the chart as well as the show. This is only here to be proved.
pub fn undo_reverses(take document: Document, change: Edit) -> Bool {
  claim result

  before = copy document
  if not (document.apply(change, "", 0) catch _ { false }) { return document == before }
  after = copy document
  _ = document.undo()
  proof chart.a_show_has_one_chart(before.show(), before.chart.value, document.chart.value)
  is_undone = document.show() == before.show() and document.chart == before.chart
  _ = document.redo()
  proof chart.a_show_has_one_chart(after.show(), after.chart.value, document.chart.value)
  is_undone and document == after
}
