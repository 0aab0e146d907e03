// Pinning a marcher to a spot: the director picks the marcher, and then the spot.
part of app

pub fn App.start_pinning(edit self) {
  marcher = @nearest_marcher()
  @show_set()
  @cursor = @move().seat_of(marcher).at
  @mode = :pinning(marcher)
}

fn App.seats_open_to(self, marcher: Size) -> List<Seat> {
  label = @chart().roster[marcher]
  @move().seats
    .filter(seat => seat.section == label.section and (seat.pinned is none or seat.pinned == label))
}

// The nearest spot to the cursor that the marcher could be pinned to. Their own wins a tie.
pub fn App.pin_target(self, marcher: Size) -> Seat {
  (seats, own) = (@seats_open_to(marcher), @move().seat_of(marcher))
  seats.min_by(seat => (seat.at.squared_distance(@cursor), seat != own))
    else panic("their own spot is open")
}

pub fn App.next_pin_target(edit self, marcher: Size) {
  // Spots that are on top of one another count as one.
  places = Set.of(@seats_open_to(marcher).map(seat => seat.at)).keys()
  nth = places.find(@pin_target(marcher).at) else panic("the target is an open spot")
  @cursor = places[(nth + 1) % places.size]
}

pub fn App.confirm_pin(edit self, marcher: Size) {
  (seat, label) = (@pin_target(marcher), @chart().roster[marcher])
  @mode = :browsing
  if @change_set(:pin(seat, label), "Pinned {label} in set {@playhead.set + 1}") {
    @go_to_marcher(marcher)
  }
}

pub fn App.unpin(edit self) {
  marcher = @nearest_marcher()
  label = @chart().roster[marcher]
  if not @is_pinned(marcher) { return @warn("{label} isn't pinned in this set.") }
  _ = @change_set(:unpin(label), "Unpinned {label} in set {@playhead.set + 1}")
}

pub fn App.is_pinned(self, marcher: Size) -> Bool { @move().seat_of(marcher).pinned is not none }
