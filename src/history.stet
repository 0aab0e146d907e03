// Undo and redo. It keeps whole versions, so an edit needs no code of its own to be undone.

pub type History<T> { pub readonly versions: List<T>, pub readonly position: Size }
  claim @position < @versions.size

pub fn History.new<T>(take first: T) -> History<T> {
  claim identical(result.versions, [first]) and result.position == 0

  History { versions: [first], position: 0 }
}

pub fn History.current<T>(self) -> read T { @versions[@position] }

// Only what had been undone is forgotten.
pub fn History.record<T>(edit self, take version: T) {
  claim identical(@versions, (old @versions)[..old @position + 1] + [version])
  claim @position == old @position + 1

  @versions.truncate(@position + 1)
  @versions.push(version)
  @position += 1
}

// Returns false if there's nothing to undo.
pub fn History.undo<T>(edit self) -> Bool {
  claim result == (old @position > 0) and identical(@versions, old @versions)
  claim @position == if result { old @position - 1 } else { old @position }

  if @position == 0 { return false }
  @position -= 1
  true
}

// Returns false if there's nothing to redo.
pub fn History.redo<T>(edit self) -> Bool {
  claim result == (old @position + 1 < @versions.size) and identical(@versions, old @versions)
  claim @position == if result { old @position + 1 } else { old @position }

  if @position + 1 == @versions.size { return false }
  @position += 1
  true
}

test "undo goes back to the start, and a new edit ends redo" {
  var history = History.new(1)
  history.record(2)
  history.record(3)
  expect history.undo() and history.undo() and not history.undo() and history.current() == 1
  expect history.redo() and history.current() == 2
  history.record(4)
  expect not history.redo() and history.versions == [1, 2, 4]
}
