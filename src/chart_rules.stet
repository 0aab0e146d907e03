// What it means for a chart to be right. Nothing here runs.
part of chart

// With the claims on Move, this is rules 1 to 3 of NOTES.md.
pub spec fn Chart.is_for(self, show: Show) -> Bool {
  @roster == band.roster(show.sections)
    and @moves.size == show.sets.size
    and every set in 0..@moves.size {
      @moves[set].value.is_into(show.sets[set], show.settings.limits, @roster)
        and if set == 0 {
          @moves[0].value.is_opening(@roster)
        } else {
          @moves[set].value.follows(@moves[set - 1].value)
        }
    }
}

// It was matched for this band and this set's spots and pins, and ends where the matching says.
// Each marcher gets there by their route.
spec fn Move.is_into(self, set: Formation, limits: Limits, roster: [Label]) -> Bool {
  @counts == set.counts
    and @limits == limits
    and @seats == set.seats()
    and set.has_seats(@seats)
    and @marchers.size == roster.size
    and @courses.size == roster.size
    and @choice.size == roster.size
    and @spots.size == @seats.size
    and every s in 0..@seats.size { stands_for(@spots[s], @seats[s], roster) }
    and every m in 0..roster.size {
      @marchers[m].section == roster[m].section
        and @choice[m] < @seats.size
        and @courses[m].to == @seats[@choice[m]].at
        and @courses[m].counts == set.counts
        and @courses[m].route == set.route_of(roster[m])
    }
}

spec fn stands_for(spot: Spot, seat: Seat, roster: [Label]) -> Bool {
  spot.section == seat.section and spot.at == seat.at and match seat.pinned {
    some(label) => spot.pinned is not none and spot.pinned == roster.find(label)
    none => spot.pinned is none
  }
}

spec fn Move.is_opening(self, roster: [Label]) -> Bool {
  every way in @courses { way.from == way.to }
    and every m in 0..@marchers.size { in_order(roster, @seats).get(m) == @marchers[m].at }
}

// Everyone is matched from, and steps off from, where the move before left them.
spec fn Move.follows(self, before: Move) -> Bool {
  @courses.size <= before.courses.size
    and @courses.size == @marchers.size
    and every m in 0..@courses.size {
      @marchers[m].at == before.courses[m].to and @courses[m].from == before.courses[m].to
    }
}

spec fn lists_just_the_trouble(found: [Trouble], courses: [Course], limits: Limits) -> Bool {
  every b in 0..courses.size {
    every a in 0..b {
      lists_pair(found, a, b) or trouble.stay_clear(courses[a], courses[b], limits.clearance)
    }
  }
    and every m in 0..courses.size {
      lists_stride(found, m) or trouble.is_marchable(courses[m], limits.longest_stride)
    }
    and every each_one in found { is_real(each_one, courses, limits) }
}

spec fn lists_pair(found: [Trouble], first: Int, second: Int) -> Bool {
  any listed in found {
    listed is :collision(hit) and hit.first == first and hit.second == second
  }
}

spec fn lists_stride(found: [Trouble], marcher: Int) -> Bool {
  any listed in found { listed is :long_stride(stride) and stride.marcher == marcher }
}

spec fn is_real(found: Trouble, courses: [Course], limits: Limits) -> Bool {
  match found {
    :collision(hit) => trouble.is_real(hit, courses, limits.clearance)
    :long_stride(stride) => trouble.is_real_stride(stride, courses, limits.longest_stride)
  }
}

// Rule 1 again, from the show's shapes to where each marcher stops, with no matching in between.
pub proof fn everyone_has_their_own_spot(show: Show, chart: Chart, set: Size, marcher: Size) {
  require chart.is_for(show), set < show.sets.size, marcher < chart.roster.size

  spec move = chart.moves[set].value
  spec seat = move.seats[move.choice[marcher]]
  claim move.courses[marcher].to == seat.at and seat.section == chart.roster[marcher].section
  claim show.sets[set].shapes[seat.shape].is_source_of(seat)
  claim every other in 0..chart.roster.size {
    other == marcher or move.choice[other] != move.choice[marcher]
  }
}

pub proof fn every_pin_is_honored(
  show: Show,
  chart: Chart,
  set: Size,
  shape: Size,
  part: Part,
  pin: Pin,
) {
  require chart.is_for(show),
    show.is_sound(),
    set < show.sets.size,
    shape < show.sets[set].shapes.size
  require show.sets[set].shapes[shape].parts.has(part), part.pins.has(pin)

  spec move = chart.moves[set].value
  claim any marcher in 0..chart.roster.size {
    chart.roster[marcher] == Label { section: part.section, number: pin.marcher }
      and move.seats[move.choice[marcher]].shape == shape
      and move.seats[move.choice[marcher]].spot == pin.spot
  }

  prove part.has_sound_pins()
  prove part.is_seated(shape, move.seats)
  if move.seats.find_where(
    seat => seat.shape == shape and seat.spot == pin.spot and part.has_seat(seat)
  ) is some(s) {
    prove stands_for(move.spots[s], move.seats[s], chart.roster)
  }
}

// So which edits led to a show, and which earlier answers were reused, makes no difference.
pub proof fn a_show_has_one_chart(show: Show, a: Chart, b: Chart) {
  require a.is_for(show), b.is_for(show)
  claim a == b

  prove every set in 0..show.sets.size { a.moves[set] == b.moves[set] } by {
    same_move(show, show, a, b, set)
  }
}

// A move doesn't depend on the sets after it.
pub proof fn same_move(show: Show, other: Show, a: Chart, b: Chart, set: Int) {
  require a.is_for(show), b.is_for(other), 0 <= set < min(show.sets.size, other.sets.size)
  require show.sections == other.sections, show.settings == other.settings
  require every i in 0..=set { show.sets[i] == other.sets[i] }
  decreases set
  claim a.moves[set] == b.moves[set]

  if set > 0 { same_move(show, other, a, b, set - 1) }
  spec x = a.moves[set].value
  spec y = b.moves[set].value
  prove x.marchers == y.marchers
  prove x.spots == y.spots
  prove x.choice == y.choice
  prove x.courses == y.courses
}

// Rule 9: whatever the routes, every set has the same spots and pins, and the same marchers on
// them.
pub proof fn routes_move_nobody(show: Show, rerouted: Show, a: Chart, b: Chart, set: Int) {
  require rerouted.differs_only_in_routes(show), a.is_for(show), b.is_for(rerouted)
  require 0 <= set < show.sets.size
  decreases set

  spec x = a.moves[set].value
  spec y = b.moves[set].value
  claim x.seats == y.seats and x.choice == y.choice
  claim every m in 0..a.roster.size { x.courses[m].to == y.courses[m].to }

  if set > 0 { routes_move_nobody(show, rerouted, a, b, set - 1) }
  prove x.seats == y.seats
  prove x.marchers == y.marchers
  prove x.spots == y.spots
  prove x.choice == y.choice
}
