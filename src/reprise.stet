// Sends the band back to an earlier set.
//
// The shortest way into that set's shapes needn't take anyone to the spot that they had there, so
// the new set pins everyone.
part reprise_rules

import ./band { Label }
import ./bends
import ./chart { Chart }
import ./document { Document }
import ./formation { Formation, Part, Pin, Seat, Shape }
import ./show { Edit, Show }

// The edit that adds a set after `current`, where everyone stands as they do in `named`.
pub fn go_back(show: Show, chart: Chart, current: Size, named: Size) -> Edit {
  claim result is :insert_set(after, added)
    and after == current
    and added.counts == 16
    and added.routes.is_empty()
    and is_reprise(added, show, chart, named)

  seats = List.filled_by(chart.roster.size, m => chart.moves[named].seat_of(m))
  shapes = show.sets[named].shapes
  :insert_set(current, Formation {
    shapes: List.filled_by(shapes.size, i => pinned_shape(shapes[i], i, chart.roster, seats)),
  })
}

// `seats` has each marcher's seat, and `index` is the shape's position in its set.
fn pinned_shape(shape: Shape, index: Size, roster: [Label], seats: [Seat]) -> Shape {
  claim differs_only_in_pins(result, shape)
  claim every m, seat in seats {
    if seat.shape == index and m < roster.size { has_pin_for(result, roster[m], seat) }
  }

  parts = shape.parts.map(part => Part { ..part, pins: pins_for(part, index, roster, seats) })
  Shape { outline: shape.outline, parts }
}

fn pins_for(part: Part, shape: Size, roster: [Label], seats: [Seat]) -> List<Pin> {
  claim every m, seat in seats {
    if seat.shape == shape and seat.section == part.section {
      m < roster.size and result.has(Pin { marcher: roster[m].number, spot: seat.spot })
    }
  }

  var pins = List<Pin>()
  for m, seat in seats {
    if seat.shape == shape and seat.section == part.section {
      pins.push(Pin { marcher: roster[m].number, spot: seat.spot })
    }
  }

  pins
}
