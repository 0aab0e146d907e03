// What a marcher may be told about a move: when to step off, when to arrive, and where to bend.
import ./field { Point }

// The length of a move.
pub type Counts = Int where 1 <= it <= 9999

// A count of a move, from its start.
pub type Count = Int where 0 <= it <= 9999

pub data Bend { at: Point, count: Count }

pub data Route { wait: Count = 0, bend: Bend? = none, arrival: Count }

// This is what it means to have no route.
pub fn Route.plain(counts: Counts) -> Route { Route { arrival: counts } }

pub fn Route.fits(self, counts: Counts) -> Bool {
  @wait < @arrival <= counts and match @bend {
    some(bend) => @wait < bend.count < @arrival
    none => true
  }
}

// Why a route doesn't fit, in words that follow the marcher's name.
pub fn Route.misfit(self, counts: Counts) -> Text {
  require not @fits(counts)

  if @arrival > counts {
    return "can't arrive on {@arrival}, since the move ends on {counts}"
  }

  if @bend is some(bend) and @wait < @arrival {
    if bend.count <= @wait { return "can't wait {@wait} and bend on {bend.count}" }
    return "can't bend on {bend.count} and arrive on {@arrival}"
  }

  "can't wait {@wait} and arrive on {@arrival}"
}

// The route once its move takes `counts` and not `before`. It's cleared if it no longer fits.
pub fn Route.retimed(self, before: Counts, counts: Counts) -> Route {
  claim result.fits(counts)

  kept = Route { ..self, arrival: if @arrival == before { counts } else { @arrival } }
  if kept.fits(counts) { kept } else { Route.plain(counts) }
}
