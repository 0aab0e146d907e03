// What a marcher may be told about a move: when to step off, when to arrive, and where to bend.
import ./field { Point }

// The length of a move.
pub type Counts = Int where 1 <= it <= 9999

// A count of a move, from its start.
pub type Count = Int where 0 <= it <= 9999

pub data Bend { at: Point, count: Count }

pub data Route { wait: Count = 0, bend: Bend? = none, arrival: Count }

// This is what it means to have no route.
pub fn Route.plain(counts: Counts) -> Route { Route { arrival: counts } }

pub fn Route.fits(self, counts: Counts) -> Bool {
  @wait < @arrival <= counts and match @bend {
    some(bend) => @wait < bend.count < @arrival
    none => true
  }
}
