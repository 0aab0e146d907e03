import random
import ./document { Document }
import ./samples { duet, line }

fn expect_goes_back(before: Document, current: Size, named: Size) {
  var after = copy before
  expect after.apply(go_back(before.show(), before.chart.value, current, named), "", 0)
  expect after.chart.moves[current + 1].courses.map(way => way.to)
    == before.chart.moves[named].courses.map(way => way.to)

  shapes = before.show().sets[named].without_pins().shapes
  expect after.show().sets[current + 1].without_pins() == Formation { counts: 16, shapes }
  expect after.show().sets[..current + 1] == before.show().sets[..current + 1]
  expect after.chart.moves[..current + 1] == before.chart.moves[..current + 1]
}

test "marchers go back to their own spots, though each other's are nearer" {
  // The line turns half way around, in three moves.
  turning = Document.new(duet([
    line(-20, 40, 20, 40),
    line(-10, 20, 10, 60),
    line(10, 20, -10, 60),
    line(-20, 40, 20, 40),
  ]))

  expect turning.chart.moves[3].courses.map(way => way.to.x) == [20, -20]
  expect_goes_back(turning, 3, each(0..=3))
}

test "after any edits, the band can go back to any set, and the sets before stay as they were" (
  seed: u32,
) {
  var rng = random.new(seed)
  last = samples.randomly_edited_show(seed)
  (open, current) = (Document.new(last), rng.below(last.sets.size))
  for named in 0..=current { expect_goes_back(open, current, named) }
}

test "the band can go back on a crowded field with routes, and the sets before stay as they were" (
  seed: u32,
) {
  var rng = random.new(seed)
  crowded = samples.crowded_show(edit rng)
  open = Document.new(samples.with_routes(edit rng, crowded))
  current = rng.below(3)
  expect_goes_back(open, current, rng.below(current + 1))
}
