// The show's troubles as places to visit, in the order that they happen.
import ./chart { Chart, Move, Trouble }
import ./field
import ./playhead { Playhead, ticks_per_count }
import ./show { Show }

// `index` is a position in the troubles of the move into `set`.
pub data TroubleSpot { set: Size, index: Size }

pub fn all(chart: Chart) -> List<TroubleSpot> {
  var spots = List<TroubleSpot>()
  for set, move in chart.moves {
    for index in 0..move.troubles.size { spots.push(TroubleSpot { set, index }) }
  }

  spots
}

pub fn TroubleSpot.trouble(self, chart: Chart) -> Trouble { chart.moves[@set].troubles[@index] }

pub fn TroubleSpot.playhead(self, show: Show, chart: Chart) -> Playhead {
  length = playhead.counts_into(show, @set) * ticks_per_count
  ticks = (@trouble(chart).count() * F64(ticks_per_count)).round().to_int(0, length)
  Playhead { set: @set, ticks: ticks else panic("a trouble is within its move") }
}

// For a collision, this is midway between the two marchers.
pub fn site(move: Move, found: Trouble) -> (F64, F64) {
  places = found.marchers().map(m => move.courses[m].at(found.count()))
  (first, last) = (places[0], places[places.size - 1])
  ((first.0 + last.0) / 2.0, (first.1 + last.1) / 2.0)
}

pub fn TroubleSpot.describe(self, chart: Chart) -> Text {
  move = chart.moves[@set].value
  match @trouble(chart) {
    :collision(hit) => {
      count = hit.when.to_float()
      (a, b) = (move.courses[hit.first].at(count), move.courses[hit.second].at(count))

      // This rounds down, so that it never reads as if it were the clearance.
      gap = ((a.0 - b.0).hypot(a.1 - b.1) / F64(field.step) * 100.0 + 1e-9).floor() / 100.0
      pair = "{chart.roster[hit.first]} and {chart.roster[hit.second]}"
      when = if @set == 0 {
        "in the opening set"
      } else {
        count_phrase(hit.when.part, hit.when.whole)
      }

      "{pair} are {gap.to_fixed(2)} steps apart {when}"
    }
    :long_stride(stride) => {
      inches = (stride.leg.stride_inches() * 10.0).ceil() / 10.0
      "{chart.roster[stride.marcher]} needs {inches.to_fixed(1)}-inch strides, and the limit is {move.limits.longest_stride}"
    }
  }
}

fn count_phrase(part: Int, whole: Int) -> Text {
  if part == 0 { return "as they step off" }
  count = part / whole
  if part % whole == 0 { "on count {count}" } else { "between counts {count} and {count + 1}" }
}
