import ./samples { duet, line }

fn three_sets() -> Show { duet(List.filled(3, line(0, 0, 20, 0))) }

test "stepping visits each count once, and stops at the ends" {
  var head = Playhead {}, seen = List<(Int, Int)>()
  expect head.previous_count(three_sets()) == head
  while not head.is_at_end(three_sets()) {
    expect head.next_count(three_sets()).previous_count(three_sets()) == head
    head = head.next_count(three_sets())
    seen.push((head.set, head.ticks / ticks_per_count))
  }

  expect seen == List.filled_by(16, i => (1 + i / 8, 1 + i % 8))
  expect head.next_count(three_sets()) == head
}

test "from between counts, a step goes to the nearest count or set in that direction" {
  head = Playhead { set: 1, ticks: 5 * ticks_per_count / 2 }
  expect head.next_count(three_sets()).ticks == 3 * ticks_per_count
  expect head.previous_count(three_sets()).ticks == 2 * ticks_per_count
  expect head.next_set(three_sets()).set == 1 and head.previous_set(three_sets()).set == 0
}

test "at 120, five seconds are ten counts" {
  expect Playhead {}.played_for(three_sets(), 5000)
    == Playhead { set: 2, ticks: 2 * ticks_per_count }
}
