// A moment in the show, and how it moves by counts or at tempo.
import ./show { Show }

// As many as there are milliseconds in a minute, so playing at any tempo needs no rounding.
pub const ticks_per_count = 60_000

// `ticks` is how far into the move to `set` it is.
pub data Playhead { set: Size = 0, ticks: Int = 0 }

// Nobody marches into the opening set.
pub fn counts_into(show: Show, set: Size) -> Int {
  if set == 0 { 0 } else { show.sets[set].counts }
}

// The count of the whole show on which the band reaches this set.
pub fn arrival_count(show: Show, set: Size) -> Int {
  show.sets[1..set + 1].sum(each => each.counts)
}

pub fn total_counts(show: Show) -> Int { arrival_count(show, show.sets.size - 1) }

pub fn Playhead.on_set(show: Show, set: Size) -> Playhead {
  Playhead { set, ticks: counts_into(show, set) * ticks_per_count }
}

// `time` is in ticks from the start of the show, and stops at either end.
pub fn Playhead.at_time(show: Show, time: Int) -> Playhead {
  var left = max(time, 0)
  for set in 0..show.sets.size {
    length = counts_into(show, set) * ticks_per_count
    if left <= length { return Playhead { set, ticks: left } }
    left -= length
  }

  Playhead.on_set(show, show.sets.size - 1)
}

pub fn Playhead.time(self, show: Show) -> Int {
  (arrival_count(show, @set) - counts_into(show, @set)) * ticks_per_count + @ticks
}

// How many counts of the move are done.
pub fn Playhead.count(self) -> F64 { F64(@ticks) / F64(ticks_per_count) }

pub fn Playhead.is_on_set(self, show: Show) -> Bool { self == Playhead.on_set(show, @set) }

pub fn Playhead.is_at_end(self, show: Show) -> Bool {
  self == Playhead.on_set(show, show.sets.size - 1)
}

pub fn Playhead.next_count(self, show: Show) -> Playhead {
  Playhead.at_time(show, (@time(show) + 1).round_up(ticks_per_count))
}

pub fn Playhead.previous_count(self, show: Show) -> Playhead {
  Playhead.at_time(show, (@time(show) - 1).round_down(ticks_per_count))
}

pub fn Playhead.next_set(self, show: Show) -> Playhead {
  Playhead.on_set(show, @next_count(show).set)
}

pub fn Playhead.previous_set(self, show: Show) -> Playhead {
  Playhead.on_set(show, max(@set - 1, 0))
}

pub fn Playhead.played_for(self, show: Show, elapsed_ms: Int) -> Playhead {
  Playhead.at_time(show, @time(show) + elapsed_ms * show.settings.tempo)
}
