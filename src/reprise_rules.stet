// Why going back keeps its rules. Nothing here runs.
part of reprise

// Rule 11 of NOTES.md, from the document before the edit to the one after.
pub fn going_back_keeps_its_rules(edit open: Document, current: Size, named: Size) {
  require named <= current < open.show().sets.size

  claim if succeeds {
    stand_alike(open.chart.value, current + 1, old open.chart.value, named)
  }

  claim if succeeds {
    every set in 0..=current {
      open.show().sets[set] == (old open).show().sets[set]
        and open.chart.moves[set] == (old open).chart.moves[set]
    }
  }

  before = copy open
  change = go_back(open.show(), open.chart.value, current, named)
  _ = open.apply(change, "", 0)
  prove every m in 0..before.chart.roster.size {
    open.chart.moves[current + 1].courses[m].to == before.chart.moves[named].courses[m].to
  } by {
    goes_to_own_spot(
      before.show(),
      before.chart.value,
      named,
      open.show(),
      open.chart.value,
      current + 1,
      m,
    )
  }

  spec edited = before.show().after(change)
  prove every set in 0..=current { edited.sets[set] == edited.sets.without(current + 1)[set] }
  proof earlier_sets_stay(
    before,
    edited,
    Chart.of(edited, before.chart.value),
    open,
    change,
    current,
  )
}

// `edited` is the show before stale bends are dropped, and `rematched` is its chart.
proof fn earlier_sets_stay(
  before: Document,
  edited: Show,
  rematched: Chart,
  after: Document,
  change: Edit,
  current: Size,
) {
  require change is :insert_set(position, _) and position == current
  require current < min(before.show().sets.size, edited.sets.size), rematched.is_for(edited)
  require edited.sections == before.show().sections, edited.settings == before.show().settings
  require every set in 0..=current { edited.sets[set] == before.show().sets[set] }
  require after.show() == bends.drop_stale(edited, change, before.chart.value, rematched)
  claim every set in 0..=current {
    after.show().sets[set] == before.show().sets[set]
      and after.chart.moves[set] == before.chart.moves[set]
  }

  prove every set in 0..=current { rematched.moves[set] == before.chart.moves[set] } by {
    chart.same_move(before.show(), edited, before.chart.value, rematched, set)
  }

  prove every set in 0..=current { after.show().sets[set] == before.show().sets[set] }
  prove every set in 0..=current { after.chart.moves[set] == before.chart.moves[set] } by {
    chart.same_move(before.show(), after.show(), before.chart.value, after.chart.value, set)
  }
}

spec fn stand_alike(after: Chart, added: Int, before: Chart, named: Int) -> Bool {
  after.roster == before.roster
    and after.moves.get(added) is some(now)
    and before.moves.get(named) is some(was)
    and now.value.courses.map(way => way.to) == was.value.courses.map(way => way.to)
}

// It has the named set's shapes, with each marcher pinned to their seat there.
pub spec fn is_reprise(added: Formation, show: Show, chart: Chart, named: Size) -> Bool {
  named < show.sets.size
    and added.shapes.size == show.sets[named].shapes.size
    and every i, shape in added.shapes { differs_only_in_pins(shape, show.sets[named].shapes[i]) }
    and every m, marcher in chart.roster {
      chart.moves.get(named) is some(move)
        and move.value.choice.get(m) is some(chosen)
        and move.value.seats.get(chosen) is some(seat)
        and if seat.shape < added.shapes.size {
          has_pin_for(added.shapes[seat.shape], marcher, seat)
        }
    }
}

spec fn differs_only_in_pins(shape: Shape, was: Shape) -> Bool {
  shape.outline == was.outline
    and shape.parts.size == was.parts.size
    and every nth, part in shape.parts {
      part.section == was.parts[nth].section and part.count == was.parts[nth].count
    }
}

spec fn has_pin_for(shape: Shape, marcher: Label, seat: Seat) -> Bool {
  every part in shape.parts {
    if part.section == seat.section {
      part.pins.has(Pin { marcher: marcher.number, spot: seat.spot })
    }
  }
}

proof fn goes_to_own_spot(
  show: Show,
  before: Chart,
  named: Size,
  next: Show,
  after: Chart,
  added: Size,
  m: Size,
) {
  require before.is_for(show), after.is_for(next), next.is_sound(), next.sections == show.sections
  require added < next.sets.size, is_reprise(next.sets[added], show, before, named)
  require m < before.roster.size
  claim after.moves[added].value.courses[m].to == before.moves[named].value.courses[m].to

  spec was = before.moves[named].value.seats[before.moves[named].value.choice[m]]
  spec now = after.moves[added].value.seats[after.moves[added].value.choice[m]]
  chart.everyone_has_their_own_spot(show, before, named, m)
  chart.everyone_has_their_own_spot(next, after, added, m)
  spec shape = next.sets[added].shapes[was.shape]
  prove differs_only_in_pins(shape, show.sets[named].shapes[was.shape])
  if shape.parts.find_where(part => part.section == was.section) is some(nth) {
    spec pin = Pin { marcher: before.roster[m].number, spot: was.spot }
    chart.every_pin_is_honored(next, after, added, was.shape, shape.parts[nth], pin)
    prove now.shape == was.shape and now.spot == was.spot
    same_place(shape, show.sets[named].shapes[was.shape], now, was)
  }
}

proof fn same_place(shape: Shape, earlier: Shape, now: Seat, was: Seat) {
  require differs_only_in_pins(shape, earlier), shape.parts.all_distinct(part => part.section)
  require shape.is_source_of(now), earlier.is_source_of(was)
  require now.section == was.section, now.spot == was.spot
  claim now.at == was.at
}
