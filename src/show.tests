import ./route { Route }
import ./samples { a1, at, b1, bend, crossing, give }

fn spots(set: Formation) -> List<Point> { set.seats().map(seat => seat.at) }

fn two_sets() -> Show { Show.starter().after(:copy_set(0)) }

test "a copied set is independent of the one that it came from" {
  ring = Outline { kind: :circle, start: Point { x: 0, y: 168 }, end: Point { x: 100, y: 168 } }
  changed = two_sets().after(:in_set(0, :reshape(0, ring)))
  expect spots(changed.sets[1]) == spots(Show.starter().sets[0])
  expect spots(changed.sets[0]) != spots(changed.sets[1])
}

test "an edit that would break the show is refused" {
  ring = Outline { kind: :circle, start: Point { x: 0, y: 0 }, end: Point { x: 8, y: 0 } }
  expect two_sets().after(:in_set(1, :add_shape(ring))) fails Refusal {
    reason: "in set 2, the circle runs off the field",
  }

  expect Show.starter().after(:remove_set(0)) fails Refusal { .. }
}

test "a change to the band reaches every set" {
  expect two_sets().after(:resize_section(3, 20)).sets.map(set => set.seats().size) == [68, 68]
  expect two_sets().after(:remove_section(3)).sets.map(set => set.seats().size) == [48, 48]

  grown = two_sets().after(:add_section("Guard"))
  expect grown.sections[6] == Section { letter: 'G', name: "Guard", size: 8 }
  expect spots(grown.sets[1])[..64] == spots(two_sets().sets[1])
}

test "there can be a section for each letter, and their waiting places don't overlap" {
  var show = Show.starter()
  for _ in 6..26 { show = show.after(:add_section("More")) }
  expect not formation.has_repeats(spots(show.sets[0]))
  expect show.after(:add_section("More")) fails Refusal { .. }
}

fn with_route(route: Route) -> Show { crossing(at(0, 28), at(0, 28)).after(give(a1, route)) }

fn refusal_of(route: Route) -> Text {
  _ = with_route(route) catch refusal { return refusal.reason }
  "accepted"
}

test "a route that doesn't fit is refused, with the reason" {
  (route, reason) = each(
    (Route { wait: 5, arrival: 5 }, "can't wait 5 and arrive on 5"),
    (Route { arrival: 17 }, "can't arrive on 17, since the move ends on 16"),
    (Route { wait: 8, bend: bend(0, 31, 8), arrival: 16 }, "can't wait 8 and bend on 8"),
    (Route { bend: bend(0, 31, 8), arrival: 8 }, "can't bend on 8 and arrive on 8"),
  )

  expect refusal_of(route) == "in set 2, A1 {reason}"
}

test "the opening set has no routes, even if it had some before it came first" {
  show = with_route(Route { wait: 2, arrival: 16 })
  expect show.after(:in_set(0, :set_routes(show.sets[1].routes))) fails Refusal {
    reason: "the opening set has no routes",
  }

  expect show.after(:remove_set(0)).sets[0].routes.is_empty()
}

test "when the counts change, only an arrival on the last count follows them" {
  (route, counts, wanted) = each<(Route, Int, Route?)>(
    (Route { wait: 2, arrival: 16 }, 20, Route { wait: 2, arrival: 20 }),
    (Route { wait: 2, arrival: 16 }, 3, Route { wait: 2, arrival: 3 }),
    (Route { arrival: 14 }, 20, Route { arrival: 14 }),
    (Route { wait: 2, arrival: 16 }, 2, none),
    (Route { bend: bend(0, 31, 8), arrival: 16 }, 8, none),
    (Route { arrival: 14 }, 14, none),
    (Route { arrival: 14 }, 13, none),
  )

  expect with_route(route).after(:in_set(1, :set_counts(counts))).sets[1].routes.first()?.route
    == wanted
}

test "the order in which routes were given leaves no trace, and nor does one that was cleared" {
  (plain, early) = (crossing(at(0, 24), at(0, 32)), Route { arrival: 8 })
  expect plain.after(give(a1, early)).after(give(b1, early))
    == plain.after(give(b1, early)).after(give(a1, early))
  expect plain.after(give(a1, early)).after(give(a1, Route.plain(16))) == plain
}
