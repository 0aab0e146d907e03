// A bend is placed for one start and one end, so it's dropped when an edit changes either. That can
// happen in any set, by rematching, so it takes the charts from before and after the edit to tell.
import ./band { Label }
import ./chart { Chart }
import ./field { Point }
import ./formation { Formation, Routing }
import ./route { Route }
import ./show { Edit, Show }

// `edited` is what `change` made of the show whose chart was `before`, and `after` is its chart.
pub fn drop_stale(edited: Show, change: Edit, before: Chart, after: Chart) -> Show {
  claim result.differs_only_in_routes(edited)
  claim if edited.check() returns _ { result.check() returns _ and result.is_sound() }
  claim if change is :restore(_) { result == edited }

  // A move that's as it was keeps its bends.
  claim every set in 0..edited.sets.size {
    if change.earlier_position(set) is some(was)
        and before.roster == after.roster
        and before.moves.get(was) == after.moves.get(set) {
      result.sets[set] == edited.sets[set]
    }
  }

  sets = List.filled_by(edited.sets.size, set => {
    was = change.earlier_position(set) else return edited.sets[set]
    bending = edited.sets[set].routes.filter(given => given.route.bend is not none)
    moved = bending
      .map(given => given.marcher)
      .filter(marcher => { ends(before, was, marcher) != ends(after, set, marcher) })

    straightened(edited.sets[set], moved)
  })

  next = Show { sections: edited.sections, settings: edited.settings, sets }
  if next == edited { return edited }
  next.check() catch _ { panic("a route still fits without its bend") }
  next
}

// Where the marcher starts and ends the move into this set.
fn ends(chart: Chart, set: Size, marcher: Label) -> (Point, Point) {
  way = chart.moves[set].courses[chart.roster.find(marcher) else panic("routes are for the band")]
  (way.from, way.to)
}

// These marchers keep their waits and arrivals.
fn straightened(set: Formation, marchers: [Label]) -> Formation {
  claim if marchers.is_empty() { result == set }

  routes = set.routes.filter_map(given => {
    if not marchers.has(given.marcher) { return some(given) }
    route = Route { ..given.route, bend: none }
    if route == Route.plain(set.counts) { none } else { some(Routing { ..given, route }) }
  })

  Formation { counts: set.counts, shapes: set.shapes, routes }
}
