// The terms of the claims on a formation. Nothing here runs.
part of formation

// There's one seat for each spot of each part, and there are no others.
pub spec fn Formation.has_seats(self, seats: [Seat]) -> Bool {
  seats.size == @shapes.sum(shape => shape.parts.sum(part => part.count))
    and every seat in seats {
      seat.shape < @shapes.size and @shapes[seat.shape].is_source_of(seat)
    }
    and every index, shape in @shapes {
      every part in shape.parts { part.is_seated(index, seats) }
    }
}

// The parts take the outline's spots in turn.
pub spec fn Shape.is_source_of(self, seat: Seat) -> Bool {
  any nth in 0..@parts.size {
    @parts[nth].has_seat(seat)
      and @spots().get(@parts[..nth].sum(part => part.count) + seat.spot) == seat.at
  }
}

// It's one of this part's, and is pinned just if the part has a pin there.
pub spec fn Part.has_seat(self, seat: Seat) -> Bool {
  seat.section == @section and seat.spot < @count and match seat.pinned {
    some(label) =>
      label.section == @section and @pins.has(Pin { marcher: label.number, spot: seat.spot })
    none => every pin in @pins { pin.spot != seat.spot }
  }
}

pub spec fn Part.is_seated(self, shape: Int, seats: [Seat]) -> Bool {
  every spot in 0..@count {
    any seat in seats {
      seat.shape == shape and seat.spot == spot and @has_seat(seat)
    }
  }
}

// Each section has a spot for each of its marchers and at most one part in a shape, each pin has a
// spot to itself, and each route fits the move.
pub spec fn Formation.is_sound(self, sections: [Section]) -> Bool {
  every section in sections { @spots_for(section.letter) == section.size }
    and every given in @routes { given.route.fits(@counts) }
    and every shape in @shapes {
      shape.parts.all_distinct(part => part.section)
        and every part in shape.parts { part.has_sound_pins() }
    }
}

pub spec fn Formation.spots_for(self, section: Letter) -> Int {
  @shapes.sum(shape => shape.parts.sum(part => if part.section == section {
    part.count
  } else {
    0
  }))
}

pub spec fn Part.has_sound_pins(self) -> Bool {
  @pins.all_distinct(pin => pin.spot) and every pin in @pins { pin.spot < @count }
}

// What changing a section's size may do to a set. A shape that the section wasn't in is as it was.
// One that it was in keeps its outline and the other sections' parts, with their pins, and only
// goes if nobody else was in it.
pub spec fn Formation.has_respaced_only(self, before: Formation, section: Letter) -> Bool {
  @counts == before.counts
    and @others(section) == before.others(section)
    and every shape in before.shapes { shape.holds(section) or @shapes.has(shape) }
    and every shape in @shapes {
      any was in before.shapes { shape.differs_only_in(was, section) }
    }
}

pub spec fn Shape.holds(self, section: Letter) -> Bool {
  any part in @parts { part.section == section }
}

pub spec fn Shape.without(self, section: Letter) -> Shape {
  Shape { outline: @outline, parts: @parts.filter(part => part.section != section) }
}

// The shapes that other sections stand in, with just their parts.
pub spec fn Formation.others(self, section: Letter) -> [Shape] {
  @shapes.map(shape => shape.without(section)).filter(shape => shape.parts.size > 0)
}

pub spec fn Shape.differs_only_in(self, before: Shape, section: Letter) -> Bool {
  if before.holds(section) { @without(section) == before.without(section) } else { self == before }
}

spec fn Formation.differs_only_in(self, before: Formation, section: Letter) -> Bool {
  @counts == before.counts
    and @shapes.size == before.shapes.size
    and every i in 0..@shapes.size { @shapes[i].differs_only_in(before.shapes[i], section) }
}

proof fn same_others(set: Formation, before: Formation, section: Letter) {
  require set.differs_only_in(before, section)
  claim set.others(section) == before.others(section)
}
