import ./samples { duet, line }

fn places(chart: Chart, set: Size) -> List<Int> { chart.moves[set].legs.map(leg => leg.to.x) }

fn pin_first_to_far_end(show: Show, set: Size) -> Show {
  show.after(:in_set(set, :pin(show.sets[set].seats()[1], Label { section: 'T', number: 1 })))
}

test "the opening set is in number order, and then everyone takes the short way" {
  chart = Chart.of(duet([line(0, 0, 20, 0), line(20, 24, 0, 24)]))
  expect places(chart, 0) == [0, 20] and places(chart, 1) == [0, 20]
  expect chart.moves[1].total_travel() == 12.0 and chart.moves[1].troubles.is_empty()
}

test "a pin that makes two paths cross is honored, flagged, and rematches the later sets" {
  plain = duet([line(0, 0, 20, 0), line(0, 24, 20, 24), line(0, 48, 20, 48)])
  chart = Chart.of(pin_first_to_far_end(plain, 1))
  expect places(chart, 1) == [20, 0]
  expect chart.moves[1].troubles.map(found => found.progress()) == [0.5]
  expect chart.rematched_sets(Chart.of(plain), 2) == [2]
}

test "a pin in the opening set isn't a move" {
  chart = Chart.of(pin_first_to_far_end(duet([line(0, 0, 20, 0)]), 0))
  expect places(chart, 0) == [20, 0] and chart.moves[0].troubles.is_empty()
}

test "marchers who stand too close in the opening set are flagged" {
  expect Chart.of(duet([line(0, 0, 3, 0)])).moves[0].troubles.size == 1
}

// Watches the move at many instants, as a person in the stands would.
fn expect_troubles_flagged(move: Move) {
  flagged = move.troubles.map(found => found.marchers())
  for b, leg in move.legs {
    if leg.stride_inches(move.counts) > F64(move.limits.longest_stride) + 1e-9 {
      expect flagged.has([b])
    }

    for a in 0..b {
      if flagged.has([a, b]) { continue }
      for instant in 0..=23 {
        ((ax, ay), (bx, by)) = (move.legs[a].at(F64(instant) / 23.0), leg.at(F64(instant) / 23.0))
        expect (ax - bx).hypot(ay - by) > F64(move.limits.clearance) - 1e-9
      }
    }
  }
}

fn expect_rules_hold(show: Show, chart: Chart) {
  for index, set in show.sets {
    move = chart.moves[index]
    expect move.counts == set.counts and move.limits == show.settings.limits
    expect move.legs.map(leg => (leg.to.x, leg.to.y)).sorted()
      == set.seats().map(seat => (seat.at.x, seat.at.y)).sorted()
    for m, label in chart.roster {
      seat = move.seat_of(m)
      expect seat.section == label.section and seat.at == move.legs[m].to
      expect (seat.pinned == label) == set.pinned().has(label)
      if index > 0 {
        expect move.legs[m].from == chart.moves[index - 1].legs[m].to
      }
    }
  }
}

test "after any edits, the chart keeps the rules, and reusing the last one changes nothing" (
  seed: u32,
) {
  var chart = Chart {}
  samples.edit_at_random(seed, (_, _, show) => {
    chart = Chart.of(show, chart)
    expect chart == Chart.of(show)
    expect_rules_hold(show, chart)
    expect_troubles_flagged(chart.moves[chart.moves.size - 1].value)
  })
}
