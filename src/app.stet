// The state of the interface, and what the director can do to it. There are no ports here.
part choosing, drawing, editing, pinning, playback, routing, setup

import ./band { Headcount, Label, Letter, Name, Section }
import ./chart { Chart, Move }
import ./crowd { Look }
import ./document { Document }
import ./field { Point }
import ./formation { Change, Routing, Seat, Shape }
import ./outline { Files, Kind, Outline }
import ./playhead { Playhead, ticks_per_count }
import ./rematching { Snapshot }
import ./reprise
import ./route { Bend, Count, Counts, Route }
import ./show { Edit, Show, Tempo }
import ./side_effects { SideEffects }
import ./trouble { Clearance, Inches }
import ./trouble_spots { TroubleSpot }
import ./untangling
import ./viewport { Zoom }

pub data Notice { text: Text, is_warning: Bool }

pub type Mode =
  | browsing
  | drawing(Draft)
  | pinning(marcher: Size)
  | routing(RouteDraft)
  | dialog(Dialog)

// A box over the field, which takes every key while it's open.
pub type Dialog =
  | prompt(Question, typed: Text)
  | sheet(marcher: Size)
  | setup
  | help
  | quit
  | offer(kept_at: Text)

// What the director answers by typing a line.
pub type Question = name_to_add | new_name(section: Size) | timing(Timing) | set_to_go_back_to

// Work for main to do, since it needs the disk.
pub type Request = save | overwrite | save_and_quit | write_sheets | settle_offer(Answer)

// What to do with the work that an earlier run left.
pub type Answer = restore | discard | later

pub data App {
  title: Text,
  document: Document,
  saved: Frozen<Show>,  // As it was opened or last saved.
  request: Request? = none,
  mode: Mode = :browsing,
  section: Letter? = none,  // With none, keys act on the whole band.
  picked_shape: Size? = none,
  picked_marcher: Size? = none,
  playhead: Playhead = Playhead {},
  played_to: Int? = none,  // While playing, the clock's milliseconds at the last frame.
  cursor: Point = Point { x: 0, y: 28 * field.step },
  pace: Int = 2 * field.step,  // How far an arrow key moves the cursor.
  zoom: Zoom = 0,
  look: Look = :automatic,
  shows_paths: Bool = false,
  setup_row: Size = 0,
  visit: Visit? = none,
  notice: Notice? = none,          // This lasts until the next key.
  standing_warning: Text? = none,  // This lasts for as long as its cause does.
  has_quit: Bool = false,
}

pub fn App.new(take show: Show, title: Str = "show") -> App {
  App { title, saved: Frozen.of(show), document: Document.new(show) }
}

pub fn App.has_unsaved_edits(self) -> Bool { @saved.value != @show() }

pub fn App.unsaved_work(self) -> Frozen<Show>? {
  if @has_unsaved_edits() { @document.history.current().show } else { none }
}

pub fn App.mark_saved(edit self) {
  @saved = @document.history.current().show
  @tell("Saved.")
}

// Playback stops while a dialog is open.
pub fn App.open_dialog(edit self, dialog: Dialog) {
  @pause()
  @mode = :dialog(dialog)
}

pub fn App.ask(edit self, question: Question, suggestion: Str = "") {
  @open_dialog(:prompt(question, suggestion))
}

// A name is asked for from the setup, so that's where its prompt goes back to.
pub fn App.close_prompt(edit self, question: Question) {
  @mode = if question is :name_to_add | :new_name(_) { :dialog(:setup) } else { :browsing }
}

// The prompt closes even if the answer is refused, except for a name that can't be printed.
pub fn App.answer(edit self, question: Question, typed: Str) {
  match question {
    :name_to_add => @add_section(@accept_name(typed) else return)
    :new_name(section) => @rename_section(section, @accept_name(typed) else return)
    :timing(timing) => @set_timing(timing, typed)
    :set_to_go_back_to => @go_back(typed)
  }

  @close_prompt(question)
}

pub fn App.quit(edit self) {
  if @has_unsaved_edits() { @open_dialog(:quit) } else { @has_quit = true }
}

pub fn App.show(self) -> read Show { @document.show() }

pub fn App.chart(self) -> read Chart { @document.chart.value }

pub fn App.tell(edit self, text: Str) { @notice = Notice { text, is_warning: false } }

pub fn App.warn(edit self, text: Str) { @notice = Notice { text, is_warning: true } }

// The move into the current set.
pub fn App.move(self) -> read Move { @document.chart.moves[@playhead.set].value }

pub fn App.place_of(self, marcher: Size) -> (F64, F64) {
  @move().courses[marcher].at(@playhead.count())
}

pub fn App.distance_to_cursor(self, place: (F64, F64)) -> F64 {
  (place.0 - F64(@cursor.x)).hypot(place.1 - F64(@cursor.y))
}

// The marcher whom keys act on: the one just found or pinned, or else the nearest. Of several on
// one place it's one who is pinned, since that's what the cell shows.
pub fn App.nearest_marcher(self) -> Size {
  if @picked_marcher is some(picked) { return picked }
  ranks = List.filled_by(
    @move().courses.size,
    m => (@distance_to_cursor(@place_of(m)), not @is_pinned(m)),
  )
  ranks.find_min_by(rank => rank) else panic("a band has at least one marcher")
}

// The cursor stops at the edge of the field.
pub fn App.move_cursor(edit self, right: Int, back: Int) {
  to = Point {
    x: (@cursor.x + right).clamp(-field.end_line, field.end_line),
    y: (@cursor.y + back).clamp(0, field.depth),
  }

  if edit @mode is :drawing(draft) and not draft.drag(@cursor, to) { return }
  if edit @mode is :routing(routing) and edit routing.route.bend is some(bend) { bend.at = to }
  @cursor = to
  (@picked_shape, @picked_marcher) = (none, none)
}

pub fn App.go_to_marcher(edit self, marcher: Size) {
  (x, y) = @place_of(marcher)
  @cursor = field.nearest_point(x, y)
  @picked_marcher = marcher
  @mode = :browsing
}

pub fn App.next_pace(edit self) {
  @pace = if @pace > field.step { field.step } else if @pace > 1 { 1 } else { 2 * field.step }
}

pub fn App.zoom_by(edit self, levels: Int) {
  if Zoom.of(@zoom + levels) is some(zoom) { @zoom = zoom }
}

pub fn App.next_look(edit self) { @look = Look.all[(Int(@look) + 1) % Look.all.size] }
