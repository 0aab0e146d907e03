// The open show, with its history and its chart. Every edit goes through here.
import ./chart { Chart }
import ./history { History }
import ./show { Edit, Show }

// `title` says what the edit that led here did, and `set` is where to see it.
pub data Version { show: Frozen<Show>, title: Text, set: Size }

pub type Document { pub readonly history: History<Version>, pub readonly chart: Frozen<Chart> }

// The show must have passed its check.
pub fn Document.new(take show: Show) -> Document {
  chart = Frozen.of(Chart.of(show))
  Document { history: History.new(Version { show: Frozen.of(show), title: "", set: 0 }), chart }
}

pub fn Document.show(self) -> read Show { @history.current().show.value }

// Returns false if the edit changes nothing, and then there's nothing to undo.
pub fn Document.apply(edit self, change: Edit, title: Str, set: Size) -> Bool {
  // An edit either leaves everything alone, or adds one version after those that led up to it.
  claim if fails or not result { identical(self, old self) }
  claim if succeeds and result {
    @history.position == old @history.position + 1
      and identical(
        @history.versions[..@history.position],
        (old @history.versions)[..@history.position],
      )
  }

  next = @show().after(change)
  if next == @show() { return false }
  @history.record(Version { show: Frozen.of(next), title, set })
  @rechart()
  true
}

// Returns the version that was undone, or none if there was nothing to undo.
pub fn Document.undo(edit self) -> Version? {
  claim identical(@history.versions, old @history.versions)
  claim @history.position == max(old @history.position - 1, 0)

  undone = copy @history.current()
  if not @history.undo() { return none }
  @rechart()
  undone
}

// Returns the version that came back, or none if there was nothing to redo.
pub fn Document.redo(edit self) -> Version? {
  claim identical(@history.versions, old @history.versions)
  claim @history.position == min(old @history.position + 1, @history.versions.size - 1)

  if not @history.redo() { return none }
  @rechart()
  @history.current()
}

fn Document.rechart(edit self) { @chart = Frozen.of(Chart.of(@show(), @chart.value)) }
