// Moving through the show: playing, stepping, and going from one trouble to the next.
part of app

// The director's place among the troubles, which is the one that t or T last went to. It ends when
// they move the playhead themselves, or the show changes. The field only follows the trouble's
// marchers until the director turns to something else.
pub data Visit { spot: TroubleSpot, is_followed: Bool }

pub fn App.followed_trouble(self) -> TroubleSpot? {
  if @visit is some(visit) and visit.is_followed { visit.spot } else { none }
}

fn App.end_visit(edit self) { @visit = none }

pub fn App.is_playing(self) -> Bool { @played_to is not none }

// Stops where the playhead is, and lets go of the shape, marcher or trouble that was singled out.
fn App.pause(edit self) {
  @played_to = none
  (@picked_shape, @picked_marcher) = (none, none)
  if edit @visit is some(visit) { visit.is_followed = false }
}

// Shapes and pins are worked on with the band on its set. Unlike a seek, this doesn't end a visit,
// since the director may yet cancel.
fn App.pause_on_current_set(edit self) {
  @playhead = Playhead.on_set(@show(), @playhead.set)
  @pause()
}

// Goes to a moment that the director asked for, and pauses there.
pub fn App.seek(edit self, head: Playhead) {
  if head != @playhead { @end_visit() }
  @playhead = head
  @pause()
}

pub fn App.seek_set(edit self, set: Size) { @seek(Playhead.on_set(@show(), set)) }

// At the end of the show, it plays from the top.
pub fn App.toggle_playback(edit self, now: Duration) {
  if @is_playing() { return @pause() }
  start = if @playhead.is_at_end(@show()) { Playhead {} } else { @playhead }
  @seek(start)
  @played_to = now.ms()
}

// Goes by the clock and not by frames, so a slow terminal doesn't drag the tempo.
pub fn App.play_until(edit self, now: Duration) {
  since = @played_to else return
  @playhead = @playhead.played_for(@show(), now.ms() - since)
  @end_visit()
  @played_to = if @playhead.is_at_end(@show()) { none } else { now.ms() }
}

// Jumps to the next trouble spot, or the one before if `direction` is -1, and wraps at the ends.
pub fn App.visit_trouble(edit self, direction: Int) {
  spots = trouble_spots.all(@chart())
  if spots.is_empty() {
    return @tell("No collisions, and no strides that are too long.")
  }

  wanted = if @visit is some(last) {
    (spots.find(last.spot) else panic("an edit ends the visit")) + direction
  } else {
    spots.count(spot => @has_passed(spot, direction)) + min(direction, 0)
  }

  nth = wanted.floor_mod(spots.size)
  spot = spots[nth]
  @seek(spot.playhead(@show(), @chart()))
  @visit = Visit { spot, is_followed: true }
  (x, y) = trouble_spots.site(@move(), spot.trouble(@chart()))
  @cursor = field.nearest_point(x, y)
  @warn("Trouble {nth + 1} of {spots.size}: {spot.describe(@chart())}")
}

// Someone who rests on a set is working on the move into it, so its troubles come next in either
// direction.
fn App.has_passed(self, spot: TroubleSpot, direction: Int) -> Bool {
  if spot.set != @playhead.set { return spot.set < @playhead.set }
  if @playhead.is_on_set(@show()) { return direction < 0 }
  spot.playhead(@show(), @chart()).ticks < @playhead.ticks
}
