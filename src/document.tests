import ./samples { one_line }

test "any edits can be undone to the start, and redone, with the same chart at each step" (
  seed: u32,
) {
  var document = Document.new(one_line())
  var seen: List<(Show, Chart)> = [(document.show(), document.chart.value)]
  samples.edit_at_random(document.show(), seed, (_, change, after) => {
    if document.apply(change, "", 0) { seen.push((after, document.chart.value)) }
  })

  for expected in reverse seen[..seen.size - 1] {
    expect document.undo() is not none and (document.show(), document.chart.value) == expected
  }

  expect document.undo() is none
  for expected in seen[1..] {
    expect document.redo() is not none and (document.show(), document.chart.value) == expected
  }

  expect document.redo() is none
}
