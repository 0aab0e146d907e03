// Finds the sets that an edit left alone, but where it changed who has which spot.
import diff
import ./band { Letter }
import ./chart { Chart }
import ./field { Point }
import ./formation { Formation, Shape }
import ./show { Show }

// The show and its chart, to compare with once they've changed.
pub data Snapshot { show: Frozen<Show>, chart: Frozen<Chart> }

// Where a section's spots are in one set, and where its marchers stand, in number order.
data Placing { spots: List<Point>, marchers: List<Point> }

// The sets are numbered as in `after`. A section that joined, left or changed size has other spots
// altogether, so it doesn't count.
pub fn rematched_sets(before: Snapshot, after: Snapshot) -> List<Size> {
  sections = after.show.sections
    .filter(
      now => before.show.sections.any(was => (was.letter, was.size) == (now.letter, now.size))
    )
    .map(section => section.letter)

  pairs = same_sets(
    before.show.sets.map(set => shapes_of(set, sections)),
    after.show.sets.map(set => shapes_of(set, sections)),
  )

  is_same_band = before.chart.roster == after.chart.roster
  var sets = List<Size>()
  for (was, set) in pairs {
    // This only saves time, since most edits leave most moves alone.
    if is_same_band and before.chart.moves[was].choice == after.chart.moves[set].choice { continue }
    if sections.any(each => has_swaps(before.placing(was, each), after.placing(set, each))) {
      sets.push(set)
    }
  }

  sets
}

// Pairs the sets that have the same shapes, whichever others were added, changed or removed. Those
// that end the show go first, or a diff could mistake an edited set for its twin after it.
//
// `Edit.earlier_position` can't stand in for this. It also pairs the sets that an edit changed, and
// it knows nothing of a restore, which may have made any number of edits at once.
fn same_sets(before: [List<Shape>], after: [List<Shape>]) -> List<(Size, Size)> {
  var was = before.size, set = after.size
  while was > 0 and set > 0 and before[was - 1] == after[set - 1] {
    (was, set) = (was - 1, set - 1)
  }

  earlier = diff.items(before[..was], after[..set])
    .filter_map(change => if change is :same(a, b) { some((a, b)) } else { none })
  earlier + List.filled_by(after.size - set, i => (was + i, set + i))
}

// The shapes that these sections stand in, with just their parts.
fn shapes_of(set: Formation, sections: [Letter]) -> List<Shape> {
  set.shapes
    .map(shape => Shape { ..shape, parts: shape.parts.filter(part => sections.has(part.section)) })
    .filter(shape => not shape.parts.is_empty())
}

fn Snapshot.placing(self, set: Size, section: Letter) -> Placing {
  move = @chart.moves[set].value
  Placing {
    spots: move.seats.filter(seat => seat.section == section).map(seat => seat.at),
    marchers: move.choice.filter(s => move.seats[s].section == section).map(s => move.seats[s].at),
  }
}

// The spots may have moved, if their shape was respaced. It's no swap to move with one.
fn has_swaps(before: Placing, after: Placing) -> Bool {
  not shifts(before.spots, after.spots).has_all(shifts(before.marchers, after.marchers))
}

fn shifts(from: [Point], to: [Point]) -> Set<(Point, Point)> {
  Set.of(List.filled_by(from.size, i => (from[i], to[i])))
}
