// Placing and reshaping shapes, and spreading sections along them.
part of app

// A shape that follows the cursor. It isn't part of the show until the director confirms it.
// `shape` is the one that it will replace, and with no `handle` all of it moves.
pub data Draft { outline: Outline, shape: Size?, handle: Size? }

pub fn App.shapes(self) -> [Shape] { @show().sets[@playhead.set].shapes }

// The shape that keys act on: the one just placed or picked, or else the nearest.
pub fn App.shape(self) -> Size {
  @picked_shape else {
    gaps = @shapes().map(shape => {
      places = shape.outline.trace() + shape.outline.places(shape.size())
      places.map(place => @distance_to_cursor(place)).min() else panic("a trace isn't empty")
    })

    return gaps.find_min_by(gap => gap) else panic("every set has a shape")
  }
}

pub fn App.pick_next_shape(edit self) {
  next = (@shape() + 1) % @shapes().size
  @pause_on_current_set()
  @cursor = @shapes()[next].outline.end
  @picked_shape = next
}

// The shape begins at the cursor, and the cursor takes hold of its other end.
pub fn App.start_shape(edit self, kind: Kind) {
  @pause_on_current_set()
  reach = (if kind is :circle { 8 } else { 16 }) * field.step
  right = if @cursor.x + reach > field.end_line { -reach } else { reach }
  back = if kind is not :block(_) {
    0
  } else if @cursor.y + reach > field.depth {
    -reach
  } else {
    reach
  }

  @mode = :drawing(Draft {
    outline: Outline { kind, start: @cursor, end: @cursor },
    shape: none,
    handle: 1,
  })

  @move_cursor(right, back)
}

pub fn App.start_reshaping(edit self, is_whole: Bool) {
  shape = @shape()
  @pause_on_current_set()
  drawn = copy @shapes()[shape].outline
  handle =
    drawn.handles().find_min_by(at => at.squared_distance(@cursor)) else panic("it has handles")
  if not is_whole { @cursor = drawn.handles()[handle] }
  @mode = :drawing(Draft { outline: drawn, shape, handle: if is_whole { none } else { handle } })
}

// Returns false if the draft can't follow the cursor that far.
fn Draft.drag(edit self, from: Point, to: Point) -> Bool {
  handle = @handle else {
    @outline = @outline.shifted(to.x - from.x, to.y - from.y) else return false
    return true
  }

  @outline.set_handle(handle, to)
  if @has_bend_to_choose() { @outline.set_handle(2, gentle_bend(@outline.start, to)) }
  true
}

fn Draft.has_bend_to_choose(self) -> Bool {
  @shape is none and @outline.kind is :arc(_) and @handle == 1
}

fn gentle_bend(start: Point, end: Point) -> Point {
  (x, y) = ((start.x + end.x) / 2, (start.y + end.y) / 2)
  field.point_at(x - (end.y - start.y) / 4, y + (end.x - start.x) / 4) else Point { x, y }
}

// How many will stand in it, if the chosen section is spread along one that's empty.
pub fn App.draft_size(self, draft: Draft) -> Size {
  if draft.shape is some(shape) and @shapes()[shape].size() > 0 { return @shapes()[shape].size() }
  @chosen_sections().sum(section => section.size)
}

pub fn App.next_handle(edit self, draft: Draft) {
  handles = draft.outline.handles()
  handle = if draft.handle is some(held) { (held + 1) % handles.size } else { 0 }
  @cursor = handles[handle]
  @mode = :drawing(Draft { ..draft, handle })
}

pub fn App.confirm_draft(edit self, draft: Draft) {
  if draft.has_bend_to_choose() { return @next_handle(draft) }

  title = draft.outline.title()
  is_done = if draft.shape is some(shape) {
    @change_set(:reshape(shape, draft.outline), "Changed the {title}")
  } else {
    @change_set(:add_shape(draft.outline), "Placed the {title}")
  }

  if not is_done { return }
  @mode = :browsing
  @picked_shape = draft.shape else (@shapes().size - 1)
  if draft.shape is none {
    @tell("Placed the {title}. Press s to spread {@section_title()} along it.")
  }
}

pub fn App.remove_shape(edit self) {
  _ = @change_set(:remove_shape(@shape()), "Removed the {@shapes()[@shape()].outline.title()}")
}

pub fn App.add_files(edit self, more: Int) {
  shape = copy @shapes()[@shape()]
  if shape.outline.kind is not :block(_) or shape.size() == 0 {
    return @warn("Only a block with marchers in it has files.")
  }

  wanted = shape.outline.files(shape.size()) + more
  if not (Files.of(wanted) is some(files) and files <= shape.size()) {
    return @warn("This block can't have {wanted} files.")
  }

  drawn = Outline { ..shape.outline, kind: :block(wanted) }
  @change_shape(:reshape(@shape(), drawn), "The block has {wanted.with_noun("file", "files")}")
}

pub fn App.spread(edit self) {
  letters = @chosen_sections().map(section => section.letter)
  title = "Spread {@section_title()} along the {@shapes()[@shape()].outline.title()}"
  @change_shape(:spread(@shape(), letters), title)
}

pub type Split = share | pull | push

pub fn App.split(edit self, how: Split) {
  section = @section else return @warn("Choose one section first, with 1 to 9.")
  (shape, name) = (@shape(), @section_title())
  title = "the {@shapes()[shape].outline.title()}"
  match how {
    :share => @change_shape(:share(shape, section), "Shared {name} with {title}")
    :pull => @change_shape(:pull(shape, section), "Moved one of {name} to {title}")
    :push => @change_shape(:push(shape, section), "Moved one of {name} off {title}")
  }
}

// Keeps the same shape picked, though others may be removed ahead of it.
fn App.change_shape(edit self, change: Change, title: Str) {
  (before, shape) = (copy @show().sets[@playhead.set], @shape())
  if not @change_set(change, title) { return }
  @picked_shape = before.position_after(change, shape) catch _ { panic("the change was accepted") }
}
