// Giving marchers routes in the current move, and clearing them.
part of app

// One of the two counts that a whole section can be given.
pub type Timing = wait | arrival

// Warns, and returns false, in the opening set.
fn App.allows_routes(edit self) -> Bool {
  if @playhead.set == 0 {
    @warn("The opening set has no routes, since nobody marches into it.")
  }

  @playhead.set > 0
}

// Everyone in the chosen section, or in the band, with their route as it is now.
fn App.chosen_routes(self) -> List<Routing> {
  roster = @chart().roster
  List
    .filled_by(roster.size, m => Routing { marcher: roster[m], route: @move().courses[m].route })
    .filter(given => @section is none or @section == given.marcher.section)
}

pub fn App.ask_for_timing(edit self, timing: Timing) {
  if @allows_routes() { @ask(:timing(timing)) }
}

fn App.set_timing(edit self, timing: Timing, typed: Str) {
  count = parse_count(typed) else return @warn("That isn't a whole count of this move.")
  routes = @chosen_routes().map(given => Routing {
    ..given,
    route: match timing {
      :wait => Route { ..given.route, wait: count }
      :arrival => Route { ..given.route, arrival: count }
    },
  })

  what = if timing is :wait { "a wait of {count}" } else { "an arrival on {count}" }
  _ = @change_set(:set_routes(routes), "Gave {@section_title()} {what} in set {@playhead.set + 1}")
}

fn parse_count(typed: Str) -> Count? { Count.of(try typed.trim().to_int()) }

pub fn App.clear_route(edit self) {
  if not @allows_routes() { return }
  marcher = @nearest_marcher()
  label = @chart().roster[marcher]
  if not @move().courses[marcher].has_route() { return @warn("{label} has no route in this move.") }
  @clear_routes_of([label], "{label}'s route")
}

pub fn App.clear_routes(edit self) {
  if not @allows_routes() { return }
  @clear_routes_of(@chosen_routes().map(given => given.marcher), "the routes of {@section_title()}")
}

fn App.clear_routes_of(edit self, marchers: [Label], what: Str) {
  routes = marchers.map(marcher => Routing { marcher, route: Route.plain(@move().counts) })
  _ = @change_set(:set_routes(routes), "Cleared {what} in set {@playhead.set + 1}")
}

pub fn App.untangle(edit self) {
  if not @allows_routes() { return }
  (move, roster) = (@move(), @chart().roster)
  courses = untangling.untangle(move.courses, move.limits)
  clearance = move.limits.clearance
  left = trouble.collisions(courses, clearance)
  cured = move.troubles.count(found => found is :collision(_)) - left.size
  standing =
    left.count(hit => trouble.stand_too_close(courses[hit.first], courses[hit.second], clearance))
  report = untangling_report(cured, left.size, standing)
  if cured == 0 { return @warn("{report}.") }

  routes = List.filled_by(roster.size, m => Routing { marcher: roster[m], route: courses[m].route })
  _ = @change_set(:set_routes(routes), report)
}

fn untangling_report(cured: Int, left: Int, standing: Int) -> Text {
  pairs = standing.with_noun("is a pair", "are pairs")
  remaining = "{left.with_noun("remains", "remain")}, of which {pairs} who stand too close in a set"
  "Cured {cured.with_noun("collision", "collisions")}. {if left == 0 { "None remain" } else { remaining }}"
}

pub type RouteField = wait | bend | arrival

// One marcher's route while it's being set, when it needn't fit. Keys change the count in `focus`,
// and any bend follows the cursor. A digit starts a new number, unless it follows another.
pub data RouteDraft {
  marcher: Size,
  route: Route,
  focus: RouteField = :wait,
  is_typing: Bool = false,
}

// The playhead stays where it is, so that a bend can be placed around those who are in the way.
pub fn App.start_routing(edit self) {
  if not @allows_routes() { return }
  marcher = @nearest_marcher()
  route = @move().courses[marcher].route
  @pause()
  if route.bend is some(bend) { @cursor = bend.at }
  @mode = :routing(RouteDraft { marcher, route })
}

fn RouteDraft.count(self) -> Count {
  match @focus {
    :wait => @route.wait
    :bend => @route.bend?.count else panic("only a bend that's there has the focus")
    :arrival => @route.arrival
  }
}

// A number that no move has is ignored.
fn RouteDraft.with_count(self, wanted: Int, is_typing: Bool) -> RouteDraft {
  count = Count.of(wanted) else return self
  route = match @focus {
    :wait => Route { ..@route, wait: count }
    :bend => Route { ..@route, bend: @route.bend.map(bend => Bend { ..bend, count }) }
    :arrival => Route { ..@route, arrival: count }
  }

  RouteDraft { ..self, route, is_typing }
}

pub fn RouteDraft.plus(self, more: Int) -> RouteDraft {
  @with_count(@count() + more, is_typing: false)
}

pub fn RouteDraft.with_digit(self, digit: Int) -> RouteDraft {
  @with_count(if @is_typing { 10 * @count() + digit } else { digit }, is_typing: true)
}

pub fn RouteDraft.without_digit(self) -> RouteDraft { @with_count(@count() / 10, is_typing: true) }

pub fn RouteDraft.next_focus(self) -> RouteDraft {
  focus: RouteField = match @focus {
    :wait if @route.bend is not none => :bend
    :wait | :bend => :arrival
    :arrival => :wait
  }

  RouteDraft { ..self, focus, is_typing: false }
}

// A new bend is at the cursor. It's on the count that's shown if that fits, and otherwise halfway.
pub fn App.toggle_bend(edit self, draft: RouteDraft) {
  var route = draft.route
  now = (@playhead.ticks + ticks_per_count / 2) / ticks_per_count
  count = if route.wait < now < route.arrival { now } else { (route.wait + route.arrival) / 2 }
  route.bend = if route.bend is none { Bend { at: @cursor, count } } else { none }
  focus: RouteField = if route.bend is none { :wait } else { :bend }
  @mode = :routing(RouteDraft { ..draft, route, focus, is_typing: false })
}

// A route that's refused stays as a draft, so that it can be mended.
pub fn App.confirm_route(edit self, draft: RouteDraft) {
  marcher = @chart().roster[draft.marcher]
  change: Change = :set_routes([Routing { marcher, route: draft.route }])
  if @change_set(change, "Set {marcher}'s route in set {@playhead.set + 1}") {
    @go_to_marcher(draft.marcher)
  }
}
