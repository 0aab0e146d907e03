import ./app { App }
import ./reports { sets_named, take_report }
import ./samples { a1, at, bend, crossing, dot, duet, give, line, one_line }

const whole_route = Route { wait: 2, bend: bend(0, 31, 8), arrival: 14 }

fn app_with(route: Route) -> App {
  App.new(crossing(at(0, 28), at(0, 28)).after(give(a1, route)))
}

fn App.routes(self) -> List<Route?> { @show().sets.map(set => set.routes.first()?.route) }

test "each later edit says what it did to a route, and undo brings all of it back" {
  var app = app_with(whole_route)
  match each(0..6) {
    0 => {
      expect app.change_set(:reshape(0, dot(at(-6, 28))), "Moved")
      expect app.routes() == [none, Route { wait: 2, arrival: 14 }]
      expect take_report(edit app) == "Moved. Dropped 1 bend in set 2."
    }
    1 => {
      app.seek_set(1)
      app.add_counts(-1)
      expect app.routes() == [none, whole_route]
        and take_report(edit app) == "Set 2 takes 15 counts."
    }
    2 => {
      app.seek_set(1)
      app.add_counts(-4)
      expect app.routes() == [none, none]
      expect take_report(edit app) == "Set 2 takes 12 counts. Cleared 1 route in set 2."
    }
    3 => {
      app.add_set()
      expect app.routes() == [none, none, whole_route]
    }
    4 => {
      app.remove_set()
      expect take_report(edit app) == "Removed set 1. Cleared 1 route in set 1."
    }
    else => {
      app.seek_set(1)
      app.remove_set()
      expect take_report(edit app) == "Removed set 2. Its 1 route went with it."
    }
  }

  app.undo()
  expect app.routes() == [none, whole_route]
}

test "someone who only waits still arrives on the last count of a longer move" {
  var app = app_with(Route { wait: 2, arrival: 16 })
  app.seek_set(1)
  app.add_counts(4)
  expect app.routes() == [none, Route { wait: 2, arrival: 20 }]
}

// The rest is a plain model of what later edits do to routes, from the rules in NOTES.md and
// README.md.

type Fate = kept(Route) | unbent(Route) | cleared

fn fate_of(marcher: Label, before: Chart, was: Size, after: Chart, set: Size) -> Fate {
  old_way = before.moves[was].courses[before.roster.find(marcher) else panic("they had a route")]
  new_way = after.moves[set].courses[after.roster.find(marcher) else return :cleared]
  if set == 0 { return :cleared }

  var route = old_way.route
  if route.bend is not none and (new_way.from != old_way.from or new_way.to != old_way.to) {
    return :unbent(Route { ..route, bend: none })
  }

  if route.arrival == old_way.counts { route.arrival = new_way.counts }
  last_turn = route.bend?.count else route.wait
  does_nothing = last_turn == 0 and route.arrival == new_way.counts
  if last_turn < route.arrival <= new_way.counts and not does_nothing {
    :kept(route)
  } else {
    :cleared
  }
}

// Reads a sentence such as "Dropped 3 bends in sets 2, 4-5." `sets` has an item for each loss.
fn expect_told(report: Str, verb: Str, sets: [Int]) {
  expect report.contains(verb) == not sets.is_empty()
  expect sets.is_empty() or report.contains("{verb} {sets.size} ")
  expect sets_named(report, verb) == Set.of(sets).keys()
}

fn expect_like_model(change: Edit, before: App, after: App, report: Str) {
  var origins = List.filled_by(before.show().sets.size, set => some(set))
  if change is :copy_set(set) | :insert_set(set, _) { origins.insert(set + 1, none) }
  if change is :remove_set(set) { _ = origins.remove(set) }

  var unbent = List<Int>(), cleared = List<Int>()
  for set, origin in origins {
    if change is :in_set(edited, :set_routes(_)) and edited == set { continue }
    var wanted = List<Routing>()
    if origin is some(was) {
      for given in before.show().sets[was].routes {
        fate = fate_of(given.marcher, before.chart(), was, after.chart(), set)
        if fate is :kept(route) | :unbent(route) { wanted.push(Routing { ..given, route }) }
        if fate is :unbent(_) { unbent.push(set) }
        if fate is :cleared { cleared.push(set) }
      }
    }

    now = after.show().sets[set]
    expect now.routes == wanted.filter(given => given.route != Route { arrival: now.counts })
  }

  expect_told(report, "Dropped", unbent)
  expect_told(report, "Cleared", cleared)
}

test "after any edit or redo, just the right bends and routes are gone, and the director is told" (
  seed: u32,
) {
  var app = App.new(one_line())
  samples.edit_at_random(app.show(), seed, (shown, change, edited) => {
    before = copy app
    expect app.commit(change, "Edited", 0)
    report = take_report(edit app)
    expect_like_model(change, before, app, report)
    if edited == shown { return }

    app.undo()
    expect app.show() == shown
    app.redo()
    redo_report = take_report(edit app)
    expect_like_model(change, before, app, redo_report)
  })
}
