// What follows from a show: who stands where in each set, and the trouble on the way there.
//
// A chart depends only on its show, so undoing an edit or reopening a file brings back the same
// one.
part chart_rules

import ./band { Label }
import ./course { Course }
import ./field { Point }
import ./formation { Formation, Part, Pin, Seat }
import ./matching { Marcher, Spot }
import ./route { Counts }
import ./show { Show }
import ./trouble { Collision, Limits, LongStride }

pub data Chart { roster: List<Label> = [], moves: List<Frozen<Move>> = [] }

// The move into a set. In the opening set everyone stands still. `choice` and `courses` have an
// item for each marcher, and `troubles` are in the order that they happen.
pub type Move {
  pub readonly marchers: List<Marcher>,
  pub readonly spots: List<Spot>,
  pub readonly seats: List<Seat>,
  pub readonly counts: Counts,
  pub readonly limits: Limits,
  pub readonly choice: List<Size>,
  pub readonly courses: List<Course>,
  pub readonly troubles: List<Trouble>,
}
  // These hold of every move, so an earlier one's answers can be reused without another check.
  claim @choice == matching.best_matching(@marchers, @spots)
  claim @troubles == troubles_in(@courses, @limits)
  claim matching.is_best(@marchers, @spots, @choice)
  claim lists_just_the_trouble(@troubles, @courses, @limits)

pub type Trouble = collision(Collision) | long_stride(LongStride)

// How many counts into its move to show it. A stride is too long all the way along its leg.
pub fn Trouble.count(self) -> F64 {
  match self {
    :collision(hit) => hit.when.to_float()
    :long_stride(stride) => F64(stride.leg.start + stride.leg.end) / 2.0
  }
}

pub fn Trouble.marchers(self) -> List<Size> {
  match self {
    :collision(hit) => [hit.first, hit.second]
    :long_stride(stride) => [stride.marcher]
  }
}

// The show must have passed its check. `earlier` only saves time, where it has the same move.
pub fn Chart.of(show: Show, earlier: Chart = Chart {}) -> Chart {
  claim result.is_for(show)

  var chart = Chart { roster: band.roster(show.sections) }
  for set in show.sets {
    chart.moves.push(chart.next_move(set, show.settings.limits, earlier))
  }

  chart
}

fn Chart.next_move(self, set: Formation, limits: Limits, earlier: Chart) -> Frozen<Move> {
  claim result.value.is_into(set, limits, @roster)
  claim if @moves.last() is some(last) {
    result.value.follows(last.value)
  } else {
    result.value.is_opening(@roster)
  }

  seats = set.seats()
  is_opening = @moves.is_empty()
  starts = if @moves.last() is some(last) {
    last.courses.map(way => way.to)
  } else {
    in_order(@roster, seats)
  }

  spots = seats.map(seat => @spot_for(seat))
  marchers =
    List.filled_by(@roster.size, m => Marcher { section: @roster[m].section, at: starts[m] })
  choice = if earlier.moves.first_where(
    old_move => old_move.marchers == marchers and old_move.spots == spots
  ) is some(known) {
    known.choice
  } else {
    matching.best_matching(marchers, spots)
  }

  counts = set.counts
  courses = List.filled_by(choice.size, m => {
    to = seats[choice[m]].at
    Course(if is_opening { to } else { starts[m] }, to, counts, set.route_of(@roster[m]))
  })

  same = earlier.moves.first_where(known => known.courses == courses and known.limits == limits)
  troubles = if same is some(known) { known.troubles } else { troubles_in(courses, limits) }
  Frozen.of(Move { marchers, spots, seats, counts, limits, choice, courses, troubles })
}

// The opening set has no move before it, so it's matched from each section's spots in number order.
fn in_order(roster: [Label], seats: [Seat]) -> List<Point> {
  roster.filter(label => label.number == 1).flat_map(first => {
    seats.filter(seat => seat.section == first.section).map(seat => seat.at)
  })
}

fn Chart.spot_for(self, seat: Seat) -> Spot {
  claim stands_for(result, seat, @roster)

  pinned =
    seat.pinned.map(label => @roster.find(label) else panic("pins name marchers in the band"))
  Spot { section: seat.section, at: seat.at, pinned }
}

fn troubles_in(courses: [Course], limits: Limits) -> List<Trouble> {
  claim lists_just_the_trouble(result, courses, limits)

  hits = trouble.collisions(courses, limits.clearance).map(hit => Trouble.collision(hit))
  strides =
    trouble.long_strides(courses, limits.longest_stride).map(stride => Trouble.long_stride(stride))
  (hits + strides).sorted_by(found => found.count())
}

pub fn Move.seat_of(self, marcher: Size) -> Seat { @seats[@choice[marcher]] }

// In steps.
pub fn Move.total_travel(self) -> F64 {
  F64(@courses.sum(way => way.from.distance(way.to))) / F64(field.fineness * field.step)
}
