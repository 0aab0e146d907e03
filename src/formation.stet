// One set of the show: its shapes, which sections stand in them, who is pinned where, and who has a
// route there.
//
// A formation always has exactly one spot for each marcher, and its spots depend on nothing outside
// it.
part formation_rules

import json { Json }
import ./band { Headcount, Label, Letter, Refusal, Section }
import ./field { Point }
import ./outline { Outline }
import ./route { Counts, Route }

// `counts` is the length of the move into this set. The opening set doesn't use it, and has no
// `routes`. Those are kept in order of label, so that equal sets compare as equal.
pub data Formation is Json {
  counts: Counts = 16,
  shapes: List<Shape> = [],
  routes: List<Routing> = [],
}

pub data Routing { marcher: Label, route: Route }

// The parts follow one another along the outline.
pub data Shape { outline: Outline, parts: List<Part> = [] }

pub data Part { section: Letter, count: Headcount, pins: List<Pin> = [] }

// `spot` counts from 0 within the part, so a pin follows its shape when that's moved.
pub data Pin { marcher: Headcount, spot: Size }

// A spot, with where it comes from. `spot` is as in a Pin.
pub data Seat { shape: Size, section: Letter, spot: Size, at: Point, pinned: Label? }

pub type Change =
  | add_shape(Outline)
  | reshape(shape: Size, Outline)
  | remove_shape(shape: Size)
  | spread(shape: Size, sections: List<Letter>)  // All of their marchers come to this shape.
  | share(shape: Size, section: Letter)  // It's split evenly between its shapes and this one.
  | pull(shape: Size, section: Letter)  // One marcher comes from another of its shapes.
  | push(shape: Size, section: Letter)  // One marcher goes to another of its shapes.
  | pin(Seat, marcher: Label)
  | unpin(marcher: Label)
  | set_counts(Counts)
  | set_routes(List<Routing>)  // A plain route clears the one that its marcher had.

pub fn Shape.size(self) -> Size { @parts.sum(part => part.count) }

pub fn Shape.spots(self) -> List<Point> { @outline.spots(@size()) }

pub fn Shape.count_for(self, section: Letter) -> Size {
  @parts.sum(part => if part.section == section { part.count } else { 0 })
}

pub fn Formation.seats(self) -> List<Seat> {
  claim @has_seats(result)

  var seats = List<Seat>()
  for index, shape in @shapes {
    invariant seats.size == @shapes[..index].sum(done => done.parts.sum(part => part.count))

    seats.append(shape.seats(index))
  }

  seats
}

fn Shape.seats(self, index: Size) -> List<Seat> {
  claim result.size == @parts.sum(part => part.count)
  claim every seat in result { seat.shape == index and @is_source_of(seat) }
  claim every part in @parts { part.is_seated(index, result) }

  spots = @spots()
  var seats = List<Seat>()
  for nth, part in @parts {
    invariant seats.size == @parts[..nth].sum(done => done.count)
    invariant every done in 0..nth { @parts[done].is_seated(index, seats) }

    seats.append(part.seats(index, spots[seats.size..]))
  }

  seats
}

// `spots` are the shape's, from this part's first one on.
fn Part.seats(self, shape: Size, spots: [Point]) -> List<Seat> {
  claim result.size == @count and @count <= spots.size
  claim every spot, seat in result {
    seat.shape == shape and seat.spot == spot and seat.at == spots[spot] and @has_seat(seat)
  }

  claim @is_seated(shape, result)

  List.filled_by(@count, spot => {
    pinned = @pins
      .first_where(pin => pin.spot == spot)
      .map(pin => Label { section: @section, number: pin.marcher })
    Seat { shape, section: @section, spot, at: spots[spot], pinned }
  })
}

pub fn Formation.pinned(self) -> List<Label> {
  @shapes.flat_map(shape => shape.parts).flat_map(part => {
    part.pins.map(pin => Label { section: part.section, number: pin.marcher })
  })
}

pub fn Formation.without_pins(self) -> Formation {
  var plain = copy self
  for marcher in @pinned() { plain.unpin(marcher) }
  plain
}

pub fn Formation.without_routes(self) -> Formation { Formation { ..self, routes: [] } }

pub fn Formation.route_of(self, marcher: Label) -> Route {
  @routes.first_where(given => given.marcher == marcher)?.route else Route.plain(@counts)
}

// Fails unless the band can be matched to this formation.
pub fn Formation.check(self, sections: [Section]) {
  claim if succeeds { @is_sound(sections) }

  for shape in @shapes {
    if not shape.outline.fits() {
      fail Refusal { reason: "the {shape.outline.title()} runs off the field" }
    }

    if has_repeats(shape.parts.map(part => part.section)) {
      fail Refusal { reason: "a shape lists a section twice" }
    }

    for part in shape.parts { part.check(sections) }
  }

  for section in sections {
    spots = @allocation(section.letter).sum()
    if spots != section.size {
      fail Refusal { reason: "{section.name} has {spots} spots for {section.size} marchers" }
    }
  }

  if has_repeats(@pinned()) { fail Refusal { reason: "a marcher is pinned to two spots" } }
  @check_routes(sections)
}

fn Formation.check_routes(self, sections: [Section]) {
  claim if succeeds {
    every given in @routes { given.route.fits(@counts) }
  }

  for given in @routes {
    Routing { marcher, route } = given
    if not sections.any(each => each.letter == marcher.section and marcher.number <= each.size) {
      fail Refusal { reason: "{marcher} has a route, but isn't in the band" }
    }

    if not route.fits(@counts) { fail Refusal { reason: "{marcher} {route.misfit(@counts)}" } }
  }

  if has_repeats(@routes.map(given => given.marcher)) {
    fail Refusal { reason: "a marcher has two routes" }
  }
}

fn Part.check(self, sections: [Section]) {
  claim if succeeds { @has_sound_pins() }

  section = sections.first_where(each => each.letter == @section)
    else fail Refusal { reason: "there's no section {@section}" }
  if @pins.any(pin => pin.marcher > section.size or pin.spot >= @count) {
    fail Refusal { reason: "a pin names a marcher or a spot that doesn't exist" }
  }

  if has_repeats(@pins.map(pin => pin.spot)) {
    fail Refusal { reason: "someone else is pinned to that spot" }
  }
}

pub fn has_repeats<T: Key + Copy + Owned>(items: [T]) -> Bool {
  claim result == not items.all_distinct(item => item)

  Set.of(items).size < items.size
}

// This may leave the formation half changed or invalid, so Show runs it on a copy, and checks that.
pub fn Formation.apply(edit self, change: Change) {
  claim if change is :set_routes(_) { @counts == old @counts and @shapes == old @shapes }

  were_used = @shapes.map(shape => shape.size() > 0)
  @alter(change)
  if change is :spread(_, _) | :share(_, _) | :pull(_, _) | :push(_, _) {
    @remove_deserted(were_used)
  }
}

// Where a shape will be in the list after this change, or none if everyone leaves it. The change
// can't be one that adds or removes a shape by hand.
pub fn Formation.position_after(self, change: Change, shape: Size) -> Size? {
  require change is not :add_shape(_) | :remove_shape(_)

  var altered = copy self
  altered.alter(change)
  stays = List.filled_by(@shapes.size, i => @shapes[i].size() == 0 or altered.shapes[i].size() > 0)
  if stays[shape] { stays[..shape].count(each => each) } else { none }
}

// Makes the change, but keeps the shapes that everyone has left.
fn Formation.alter(edit self, change: Change) {
  match change {
    :add_shape(drawn) => @shapes.push(Shape { outline: drawn })
    :reshape(shape, drawn) => @shapes[shape].outline = drawn
    :remove_shape(shape) => @remove_shape(shape)
    :spread(shape, sections) => for section in sections {
      total = @allocation(section).sum()
      @allocate(section, List.filled_by(@shapes.size, i => if i == shape { total } else { 0 }))
    }
    :share(shape, section) => @share(shape, section)
    :pull(shape, section) => @transfer(section, @other_home(shape, section), shape, 1)
    :push(shape, section) => @transfer(section, shape, @other_home(shape, section), 1)
    :pin(seat, marcher) => @pin(seat, marcher)
    :unpin(marcher) => @unpin(marcher)
    :set_counts(counts) => @set_counts(counts)
    :set_routes(routes) => @set_routes(routes)
  }
}

fn Formation.set_counts(edit self, counts: Counts) {
  for edit given in @routes { given.route = given.route.retimed(@counts, counts) }
  @routes.retain(given => given.route != Route.plain(counts))
  @counts = counts
}

fn Formation.set_routes(edit self, routes: [Routing]) {
  marchers = Set.of(routes.map(given => given.marcher))
  @routes.retain(given => not marchers.has(given.marcher))
  @routes.append(routes.filter(given => given.route != Route.plain(@counts)))
  @routes.sort_by(given => (given.marcher.section, given.marcher.number))
}

fn Formation.remove_deserted(edit self, were_used: [Bool]) {
  require were_used.size == @shapes.size
  claim @counts == old @counts
  claim every section: Letter { @others(section) == (old self).others(section) }
  claim every index, shape in old @shapes {
    if not were_used[index] or shape.parts.size > 0 { @shapes.has(shape) }
  }

  claim every shape in @shapes { (old @shapes).has(shape) }

  for index, was_used in reverse were_used {
    invariant index <= @shapes.size and @shapes[..index] == (old @shapes)[..index]
    invariant every i in index..were_used.size {
      if not were_used[i] or (old @shapes)[i].parts.size > 0 {
        @shapes[index..].has((old @shapes)[i])
      }
    }

    if was_used and @shapes[index].size() == 0 { _ = @shapes.remove(index) }
  }
}

// How many of the section's marchers stand in each shape.
fn Formation.allocation(self, section: Letter) -> List<Size> {
  @shapes.map(shape => shape.count_for(section))
}

// A pin is released if its spot is no longer there.
fn Formation.allocate(edit self, section: Letter, counts: [Size]) {
  claim if every i, shape in old @shapes { shape.holds(section) or counts.get(i) == 0 } {
    @differs_only_in(old self, section)
  }

  for index, edit shape in @shapes { shape.allocate(section, counts[index]) }
}

fn Shape.allocate(edit self, section: Letter, count: Size) {
  claim if (old self).holds(section) or count == 0 { @differs_only_in(old self, section) }

  if count == 0 {
    @parts.retain(part => part.section != section)
  } else if edit @parts.first_where(part => part.section == section) is some(kept) {
    kept.count = count
    kept.pins.retain(pin => pin.spot < count)
  } else {
    @parts.push(Part { section, count })
  }
}

fn Formation.share(edit self, shape: Size, section: Letter) {
  var counts = @allocation(section)
  counts_before = copy counts
  homes = List.filled_by(counts.size, i => i).filter(i => i == shape or counts_before[i] > 0)
  total = counts.sum()
  if total < homes.size {
    fail Refusal { reason: "the section is too small to split again" }
  }

  for nth, home in homes { counts[home] = (total + homes.size - 1 - nth) / homes.size }
  @allocate(section, counts)
}

// The shape, apart from this one, that has the most of the section.
fn Formation.other_home(self, shape: Size, section: Letter) -> Size {
  var counts = @allocation(section)
  counts[shape] = 0
  if counts.find_max_by(count => count) is some(largest) and counts[largest] > 0 { return largest }
  fail Refusal { reason: "section {section} has no other shape in this set" }
}

fn Formation.transfer(edit self, section: Letter, from: Size, to: Size, marchers: Size) {
  var counts = @allocation(section)
  if counts[from] < marchers {
    fail Refusal { reason: "nobody from section {section} is in this shape" }
  }

  counts[from] -= marchers
  counts[to] += marchers
  @allocate(section, counts)
}

fn Formation.remove_shape(edit self, shape: Size) {
  for part in copy @shapes[shape].parts {
    @transfer(part.section, shape, @other_home(shape, part.section), part.count)
  }

  _ = @shapes.remove(shape)
}

fn Formation.pin(edit self, seat: Seat, marcher: Label) {
  if seat.section != marcher.section { fail Refusal { reason: "that spot is another section's" } }
  @unpin(marcher)
  edit part = @shapes[seat.shape].parts.first_where(each => each.section == seat.section)
    else panic("the seat is from this formation")
  part.pins.push(Pin { marcher: marcher.number, spot: seat.spot })
}

fn Formation.unpin(edit self, marcher: Label) {
  claim @differs_only_in(old self, marcher.section)
  claim every i in 0..@shapes.size {
    @shapes[i].holds(marcher.section) == (old @shapes)[i].holds(marcher.section)
  }

  for edit shape in @shapes { shape.unpin(marcher) }
}

fn Shape.unpin(edit self, marcher: Label) {
  claim @differs_only_in(old self, marcher.section)
  claim @holds(marcher.section) == (old self).holds(marcher.section)

  for edit part in @parts {
    if part.section == marcher.section { part.pins.retain(pin => pin.marcher != marcher.number) }
  }
}

// Adds spots to the section's largest part, or takes them from its largest ones, until there are
// `size`. The marchers who leave are those with the highest numbers.
pub fn Formation.resize_section(edit self, section: Letter, size: Size) {
  claim if (old self).spots_for(section) > 0 { @has_respaced_only(old self, section) }

  @routes.retain(given => given.marcher.section != section or given.marcher.number <= size)
  for marcher in @pinned() {
    invariant @differs_only_in(old self, section)
    invariant every i in 0..@shapes.size {
      @shapes[i].holds(section) == (old @shapes)[i].holds(section)
    }

    if marcher.section == section and marcher.number > size { @unpin(marcher) }
  }

  var counts = @allocation(section)
  prove every i, shape in @shapes { shape.holds(section) == (counts[i] > 0) }
  prove if (old self).spots_for(section) > 0 {
    any shape in old @shapes { shape.holds(section) }
  }

  while counts.sum() != size {
    invariant if (old self).spots_for(section) > 0 {
      (size == 0 or counts.sum() > 0)
        and every i, shape in @shapes { shape.holds(section) or counts[i] == 0 }
    }

    largest = counts.find_max_by(count => count) else panic("every section has a shape")
    counts[largest] += (size - counts.sum()).sign()
  }

  were_used = @shapes.map(shape => shape.size() > 0)
  prove every i, shape in old @shapes {
    if shape.parts.size == 0 { not were_used[i] }
  }

  @allocate(section, counts)
  prove if (old self).spots_for(section) > 0 { @differs_only_in(old self, section) }
  prove if (old self).spots_for(section) > 0 { @others(section) == (old self).others(section) } by {
    same_others(self, old self, section)
  }

  @remove_deserted(were_used)
}
