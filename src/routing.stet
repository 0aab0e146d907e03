// Giving marchers routes in the current move, and clearing them.
part of app

// One of the two counts that a whole section can be given.
pub type Timing = wait | arrival

// Warns, and returns false, in the opening set.
fn App.allows_routes(edit self) -> Bool {
  if @playhead.set == 0 {
    @warn("The opening set has no routes, since nobody marches into it.")
  }

  @playhead.set > 0
}

// Everyone in the chosen section, or in the band, with their route as it is now.
fn App.chosen_routes(self) -> List<Routing> {
  roster = @chart().roster
  List
    .filled_by(roster.size, m => Routing { marcher: roster[m], route: @move().courses[m].route })
    .filter(given => @section is none or @section == given.marcher.section)
}

pub fn App.ask_for_timing(edit self, timing: Timing) {
  if @allows_routes() { @open_dialog(:timing(timing, "")) }
}

pub fn App.set_timing(edit self, timing: Timing, typed: Str) {
  @mode = :browsing
  count = parse_count(typed) else return @warn("That isn't a whole count of this move.")
  routes = @chosen_routes().map(given => Routing {
    ..given,
    route: match timing {
      :wait => Route { ..given.route, wait: count }
      :arrival => Route { ..given.route, arrival: count }
    },
  })

  what = if timing is :wait { "a wait of {count}" } else { "an arrival on {count}" }
  _ = @change_set(:set_routes(routes), "Gave {@section_title()} {what} in set {@playhead.set + 1}")
}

fn parse_count(typed: Str) -> Count? { Count.of(try typed.trim().to_int()) }

pub fn App.clear_route(edit self) {
  if not @allows_routes() { return }
  marcher = @nearest_marcher()
  label = @chart().roster[marcher]
  if not @move().courses[marcher].has_route() { return @warn("{label} has no route in this move.") }
  @clear_routes_of([label], "{label}'s route")
}

pub fn App.clear_routes(edit self) {
  if not @allows_routes() { return }
  @clear_routes_of(@chosen_routes().map(given => given.marcher), "the routes of {@section_title()}")
}

fn App.clear_routes_of(edit self, marchers: [Label], what: Str) {
  routes = marchers.map(marcher => Routing { marcher, route: Route.plain(@move().counts) })
  _ = @change_set(:set_routes(routes), "Cleared {what} in set {@playhead.set + 1}")
}
