// Pinning a marcher to a spot: the director picks the marcher, and then the spot.
part of app

pub fn App.start_pinning(edit self) {
  marcher = @nearest_marcher()
  @pause_on_current_set()
  @cursor = @move().seat_of(marcher).at
  @mode = :pinning(marcher)
}

fn App.seats_for(self, marcher: Size) -> List<Seat> {
  @move().seats.filter(seat => seat.section == @chart().roster[marcher].section)
}

fn App.is_open_to(self, seat: Seat, marcher: Size) -> Bool {
  seat.pinned is none or seat.pinned == @chart().roster[marcher]
}

// The section's nearest spot to the cursor. A tie goes to the marcher's own, then to one that's
// open to them, and then to the first that they'd come to.
pub fn App.pin_target(self, marcher: Size) -> Seat {
  own = @move().seat_of(marcher)
  @seats_for(marcher).min_by(seat => {
    last_resort = if @is_open_to(seat, marcher) { 0 } else { 1 + seat.at.squared_distance(own.at) }
    (seat.at.squared_distance(@cursor), seat != own, last_resort)
  }) else panic("they have a spot")
}

// Skips the spots that others are pinned to.
pub fn App.next_pin_target(edit self, marcher: Size) {
  target = @pin_target(marcher)
  seats = @seats_for(marcher).filter(seat => seat == target or @is_open_to(seat, marcher))

  // Spots that are on top of one another count as one.
  places = Set.of(seats.map(seat => seat.at)).keys()
  nth = places.find(target.at) else panic("the target is among them")
  @cursor = places[(nth + 1) % places.size]
}

pub fn App.confirm_pin(edit self, marcher: Size) {
  (seat, label) = (@pin_target(marcher), @chart().roster[marcher])
  @mode = :browsing
  if seat.pinned is some(holder) and holder != label {
    @picked_marcher = @chart().roster.find(holder)  // So P acts on them, whoever else is as near.
    return @warn("Can't pin {label} there: {holder} is pinned to that spot. P frees it.")
  }

  if @change_set(:pin(seat, label), "Pinned {label} in set {@playhead.set + 1}") {
    @go_to_marcher(marcher)
  }
}

pub fn App.unpin(edit self) {
  marcher = @nearest_marcher()
  label = @chart().roster[marcher]
  if not @is_pinned(marcher) { return @warn("{label} isn't pinned in this set.") }
  _ = @change_set(:unpin(label), "Unpinned {label} in set {@playhead.set + 1}")
}

pub fn App.is_pinned(self, marcher: Size) -> Bool { @move().seat_of(marcher).pinned is not none }
