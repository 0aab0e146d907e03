fn spots(set: Formation) -> List<Point> { set.seats().map(seat => seat.at) }

fn two_sets() -> Show { Show.starter().after(:copy_set(0)) }

test "a copied set is independent of the one that it came from" {
  ring = Outline { kind: :circle, start: Point { x: 0, y: 168 }, end: Point { x: 100, y: 168 } }
  changed = two_sets().after(:in_set(0, :reshape(0, ring)))
  expect spots(changed.sets[1]) == spots(Show.starter().sets[0])
  expect spots(changed.sets[0]) != spots(changed.sets[1])
}

test "an edit that would break the show is refused" {
  ring = Outline { kind: :circle, start: Point { x: 0, y: 0 }, end: Point { x: 8, y: 0 } }
  expect two_sets().after(:in_set(1, :add_shape(ring))) fails Refusal {
    reason: "in set 2, the circle runs off the field",
  }

  expect Show.starter().after(:remove_set(0)) fails Refusal { .. }
}

test "a change to the band reaches every set" {
  expect two_sets().after(:resize_section(3, 20)).sets.map(set => set.seats().size) == [68, 68]
  expect two_sets().after(:remove_section(3)).sets.map(set => set.seats().size) == [48, 48]

  grown = two_sets().after(:add_section("Guard"))
  expect grown.sections[6] == Section { letter: 'G', name: "Guard", size: 8 }
  expect spots(grown.sets[1])[..64] == spots(two_sets().sets[1])
}

test "there can be a section for each letter, and their waiting places don't overlap" {
  var show = Show.starter()
  for _ in 6..26 { show = show.after(:add_section("More")) }
  expect not formation.has_repeats(spots(show.sets[0]))
  expect show.after(:add_section("More")) fails Refusal { .. }
}
