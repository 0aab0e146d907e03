// The geometry of lines, arcs, circles and blocks, and where evenly spread spots fall on them.
import json { Json }
import math { pi, tau }
import ./field { Point }

pub type Files = Int where 1 <= it <= 999

// `start` and `end` are a line's or an arc's ends, a circle's center and its first spot, or a
// block's opposite corners.
pub data Outline is Json { kind: Kind, start: Point, end: Point }

// A block with no number of files takes the one that spaces it most evenly.
pub type Kind = line | arc(through: Point) | circle | block(files: Files?)

// Part of a circle. The angles are in radians, and counterclockwise is positive.
data Sweep { x: F64, y: F64, radius: F64, first: F64, turn: F64 }

pub fn Outline.title(self) -> Str {
  match @kind {
    :line => "line"
    :arc(_) => "arc"
    :circle => "circle"
    :block(_) => "block"
  }
}

// The points that the director drags.
pub fn Outline.handles(self) -> List<Point> {
  if @kind is :arc(through) { [@start, @end, through] } else { [@start, @end] }
}

pub fn Outline.set_handle(edit self, handle: Size, to: Point) {
  require handle < @handles().size

  match handle {
    0 => @start = to
    1 => @end = to
    else => @kind = :arc(to)
  }
}

// Returns none if a handle would leave the field.
pub fn Outline.shifted(self, right: Int, back: Int) -> Outline? {
  var moved = copy self
  for handle, at in @handles() {
    moved.set_handle(handle, try field.point_at(at.x + right, at.y + back))
  }

  moved
}

// True if all of it is on the field. Only a curve can reach past its handles.
pub fn Outline.fits(self) -> Bool {
  sweep = @sweep() else return true
  for quarter in 0..4 {
    angle = F64(quarter) * pi / 2.0
    if not sweep.covers(angle) { continue }
    (x, y) = sweep.at(angle)
    if x.abs() > F64(field.end_line) + slack or y < -slack or y > F64(field.depth) + slack {
      return false
    }
  }

  true
}

// A curve may touch the edge despite rounding, and its spots still round onto the field.
const slack = 0.01

// Spreads spots evenly, each on the nearest quarter step. The outline must fit the field.
pub fn Outline.spots(self, count: Size) -> List<Point> {
  claim result.size == count

  @places(count).map(((x, y)) => field.nearest_point(x, y))
}

// The same places, before they're rounded. These may be off the field.
pub fn Outline.places(self, count: Size) -> List<(F64, F64)> {
  claim result.size == count

  if @kind is :block(_) {
    files = @files(count)
    ranks = count.ceil_div(files)
    return List.filled_by(count, i => @between(share(i % files, files), share(i / files, ranks)))
  }

  sweep =
    @sweep() else return List.filled_by(count, i => @between(share(i, count), share(i, count)))

  // A circle's far end is its first spot again.
  stops = if @kind is :circle { count + 1 } else { count }
  List.filled_by(count, i => sweep.at(sweep.first + sweep.turn * share(i, stops)))
}

// Places that outline the shape when they're joined by straight lines.
pub fn Outline.trace(self) -> List<(F64, F64)> {
  pieces = 96
  if @kind is :circle { return @places(pieces) + @places(1) }
  if @kind is not :block(_) { return @places(pieces) }

  corners = [@start, Point { x: @end.x, y: @start.y }, @end, Point { x: @start.x, y: @end.y }]
  List
    .filled_by(4, i => Outline { kind: :line, start: corners[i], end: corners[(i + 1) % 4] })
    .flat_map(side => side.places(pieces / 4))
}

// How far along the stop at `index` is, from 0 to 1. A lone stop is in the middle.
fn share(index: Int, stops: Int) -> F64 {
  if stops == 1 { 0.5 } else { F64(index) / F64(stops - 1) }
}

fn Outline.between(self, across: F64, back: F64) -> (F64, F64) {
  (F64(@start.x) + F64(@end.x - @start.x) * across, F64(@start.y) + F64(@end.y - @start.y) * back)
}

// How many marchers stand side by side in a block of `count`.
pub fn Outline.files(self, count: Size) -> Int {
  if @kind is :block(some(chosen)) { return max(min(chosen, count), 1) }
  List.filled_by(count, i => i + 1).max_by(files => @roominess(count, files)) else 1
}

// The tightest interval in the block, discounted if its last rank isn't full.
fn Outline.roominess(self, count: Size, files: Int) -> F64 {
  ranks = count.ceil_div(files)
  tightest = min(interval(@end.x - @start.x, files), interval(@end.y - @start.y, ranks))
  if count % files == 0 { tightest } else { tightest * 0.8 }
}

fn interval(length: Int, stops: Int) -> F64 {
  if stops == 1 { F64.infinity() } else { F64(length.abs()) / F64(stops - 1) }
}

// Returns none if it's straight, as an arc is when its three points are in a row.
fn Outline.sweep(self) -> Sweep? {
  match @kind {
    :line | :block(_) => none
    :circle => sweep_from(F64(@start.x), F64(@start.y), @end, -tau)
    :arc(through) => arc_sweep(@start, through, @end)
  }
}

fn sweep_from(x: F64, y: F64, first: Point, turn: F64) -> Sweep {
  (right, back) = (F64(first.x) - x, F64(first.y) - y)
  Sweep { x, y, radius: right.hypot(back), first: back.atan2(right), turn }
}

fn arc_sweep(start: Point, through: Point, end: Point) -> Sweep? {
  (tx, ty) = (through.x - start.x, through.y - start.y)
  (ex, ey) = (end.x - start.x, end.y - start.y)
  bend = tx * ey - ty * ex
  if bend == 0 { return none }

  // The center is equally far from all three points.
  (t, e) = (start.squared_distance(through), start.squared_distance(end))
  x = F64(start.x) + F64(ey * t - ty * e) / F64(2 * bend)
  y = F64(start.y) + F64(tx * e - ex * t) / F64(2 * bend)
  whole = sweep_from(x, y, start, if bend > 0 { tau } else { -tau })
  turn = whole.turn_to((F64(end.y) - y).atan2(F64(end.x) - x))
  Sweep { ..whole, turn }
}

// How far to turn from the first angle, in this sweep's direction, to reach `angle`.
fn Sweep.turn_to(self, angle: F64) -> F64 {
  lap = if @turn > 0.0 { tau } else { -tau }
  laps = (angle - @first) / lap
  (laps - laps.floor()) * lap
}

fn Sweep.covers(self, angle: F64) -> Bool { @turn_to(angle).abs() <= @turn.abs() }

fn Sweep.at(self, angle: F64) -> (F64, F64) {
  (@x + @radius * angle.cos(), @y + @radius * angle.sin())
}
