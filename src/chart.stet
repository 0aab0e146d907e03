// What follows from a show: who stands where in each set, and the trouble on the way there.
//
// A chart depends only on its show, so undoing an edit or reopening a file brings back the same
// one.
part chart_rules

import ./band { Label }
import ./field { Point }
import ./formation { Formation, Part, Pin, Seat }
import ./matching { Marcher, Spot }
import ./route { Counts }
import ./show { Show }
import ./trouble { Collision, Leg, Limits }

pub data Chart { roster: List<Label> = [], moves: List<Frozen<Move>> = [] }

// The move into a set. In the opening set everyone stands still. `choice` and `legs` have an item
// for each marcher, and `troubles` are in the order that they happen.
pub type Move {
  pub readonly marchers: List<Marcher>,
  pub readonly spots: List<Spot>,
  pub readonly seats: List<Seat>,
  pub readonly counts: Counts,
  pub readonly limits: Limits,
  pub readonly choice: List<Size>,
  pub readonly legs: List<Leg>,
  pub readonly troubles: List<Trouble>,
}
  // These hold of every move, so an earlier one's answers can be reused without another check.
  claim @choice == matching.best_matching(@marchers, @spots)
  claim @troubles == troubles_in(@legs, @counts, @limits)
  claim matching.is_best(@marchers, @spots, @choice)
  claim lists_just_the_trouble(@troubles, @legs, @counts, @limits)

pub type Trouble = collision(Collision) | long_stride(marcher: Size)

// How far through its move to show it, from 0 to 1. A stride is too long all the way.
pub fn Trouble.progress(self) -> F64 {
  match self {
    :collision(hit) => hit.when.to_float()
    :long_stride(_) => 0.5
  }
}

pub fn Trouble.marchers(self) -> List<Size> {
  match self {
    :collision(hit) => [hit.first, hit.second]
    :long_stride(marcher) => [marcher]
  }
}

// The show must have passed its check. `earlier` only saves time, where it has the same move.
pub fn Chart.of(show: Show, earlier: Chart = Chart {}) -> Chart {
  claim result.is_for(show)

  var chart = Chart { roster: band.roster(show.sections) }
  for set in show.sets {
    chart.moves.push(chart.next_move(set, show.settings.limits, earlier))
  }

  chart
}

fn Chart.next_move(self, set: Formation, limits: Limits, earlier: Chart) -> Frozen<Move> {
  claim result.value.is_into(set, limits, @roster)
  claim if @moves.last() is some(last) {
    result.value.follows(last.value)
  } else {
    result.value.is_opening(@roster)
  }

  seats = set.seats()
  is_opening = @moves.is_empty()
  starts = if @moves.last() is some(last) {
    last.legs.map(leg => leg.to)
  } else {
    in_order(@roster, seats)
  }

  spots = seats.map(seat => @spot_for(seat))
  marchers =
    List.filled_by(@roster.size, m => Marcher { section: @roster[m].section, at: starts[m] })
  choice = if earlier.moves.first_where(
    old_move => old_move.marchers == marchers and old_move.spots == spots
  ) is some(known) {
    known.choice
  } else {
    matching.best_matching(marchers, spots)
  }

  legs = List.filled_by(choice.size, m => {
    to = seats[choice[m]].at
    Leg { from: if is_opening { to } else { starts[m] }, to }
  })

  counts = set.counts
  same = earlier.moves.first_where(
    known => known.legs == legs and known.counts == counts and known.limits == limits
  )
  troubles = if same is some(known) { known.troubles } else { troubles_in(legs, counts, limits) }
  Frozen.of(Move { marchers, spots, seats, counts, limits, choice, legs, troubles })
}

// The opening set has no move before it, so it's matched from each section's spots in number order.
fn in_order(roster: [Label], seats: [Seat]) -> List<Point> {
  roster.filter(label => label.number == 1).flat_map(first => {
    seats.filter(seat => seat.section == first.section).map(seat => seat.at)
  })
}

fn Chart.spot_for(self, seat: Seat) -> Spot {
  claim stands_for(result, seat, @roster)

  pinned =
    seat.pinned.map(label => @roster.find(label) else panic("pins name marchers in the band"))
  Spot { section: seat.section, at: seat.at, pinned }
}

fn troubles_in(legs: [Leg], counts: Counts, limits: Limits) -> List<Trouble> {
  claim lists_just_the_trouble(result, legs, counts, limits)

  hits = trouble.collisions(legs, limits.clearance).map(hit => Trouble.collision(hit))
  strides =
    trouble.long_strides(legs, counts, limits.longest_stride).map(m => Trouble.long_stride(m))
  (hits + strides).sorted_by(found => found.progress())
}

pub fn Move.seat_of(self, marcher: Size) -> Seat { @seats[@choice[marcher]] }

// In steps.
pub fn Move.total_travel(self) -> F64 {
  F64(@legs.sum(leg => leg.from.distance(leg.to))) / 1e6 / F64(field.step)
}

// Returns the sets, from `first` on, where anyone stands somewhere else than they did `before`.
// Sets are paired from the end, since one may have been added or removed ahead of them.
pub fn Chart.rematched_sets(self, before: Chart, first: Size) -> List<Size> {
  var sets = List<Size>()
  for set in first..@moves.size {
    was = before.moves[set + before.moves.size - @moves.size]
    if was.legs.map(leg => leg.to) != @moves[set].legs.map(leg => leg.to) { sets.push(set) }
  }

  sets
}
