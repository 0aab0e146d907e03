// What each key does on the field. The help is made from the same table.
import extra/tui { Key, Mods }
import ./app { App }
import ./field

pub table Command   | key: Key   | help: Str {
  pace              | :char('g') | "cursor pace: 2, 1 or ¼ step"
  zoom_in           | :char('z') | "zoom in"
  zoom_out          | :char('Z') | "zoom out"
  look              | :char('v') | "blocks, letters or labels"
  play              | :char(' ') | "play or pause"
  previous_count    | :char(',') | "back a count"
  next_count        | :char('.') | "forward a count"
  first_set         | :home      | "first set"
  last_set          | :end       | "last set"
  previous_set      | :char('<') | "previous set"
  next_set          | :char('>') | "next set"
  next_trouble      | :char('t') | "next trouble spot"
  previous_trouble  | :char('T') | "previous trouble spot"
  paths             | :char('o') | "show everyone's path"
  line              | :char('l') | "place a line"
  arc               | :char('a') | "place an arc"
  circle            | :char('c') | "place a circle"
  block             | :char('b') | "place a block"
  next_shape        | :tab       | "pick the next shape"
  move_shape        | :char('m') | "move the shape"
  reshape           | :char('e') | "drag its nearest handle"
  remove_shape      | :char('x') | "remove the shape"
  more_files        | :char('f') | "a block: one more file"
  fewer_files       | :char('F') | "a block: one file fewer"
  next_section      | :char('k') | "choose the next section"
  spread            | :char('s') | "spread it along the shape"
  share             | :char('S') | "share it with the shape"
  pull              | :char(']') | "one more of it here"
  push              | :char('[') | "one fewer of it here"
  pin               | :char('p') | "pin the nearest marcher"
  unpin             | :char('P') | "unpin them"
  set_route         | :char('r') | "route the nearest marcher"
  clear_route       | :char('R') | "clear that marcher's route"
  set_wait          | :char('h') | "the section's wait (hold)"
  set_arrival       | :char('A') | "the section's arrival"
  clear_routes      | :char('C') | "clear the section's routes"
  untangle          | :char('X') | "untangle this move"
  add_set           | :char('n') | "add a set after this one"
  go_back           | :char('N') | "add a return to an earlier set"
  remove_set        | :char('D') | "delete this set"
  more_counts       | :char('+') | "one more count"
  fewer_counts      | :char('-') | "one count fewer"
  four_more_counts  | :char('}') | "four more counts"
  four_fewer_counts | :char('{') | "four counts fewer"
  undo              | :char('u') | "undo"
  redo              | :char('U') | "redo"
  sheet             | :char('i') | "nearest marcher's sheet"
  write_sheets      | :char('E') | "write everyone's sheets"
  setup             | :char('B') | "band, tempo and limits"
  show_help         | :char('?') | "this help"
  save              | :char('w') | "save"
  overwrite         | :char('W') | "save over others' changes"
  quit              | :char('q') | "quit"
}

// Returns false if the key means nothing here.
pub fn press(edit app: App, key: Key, mods: Mods, now: Duration) -> Bool {
  if direction(key) is some((right, back)) {
    length = if mods.has_shift { field.five_yards } else { app.pace }
    app.move_cursor(right * length, back * length)
    return true
  }

  if mods != :plain { return false }
  if key is :char(char) and char.to_digit(10) is some(number) {
    if edit app.mode is :routing(draft) {
      draft = draft.with_digit(number)
    } else {
      app.choose_section(number)
    }

    return true
  }

  command = Command.all.first_where(each => each.key == key)
  match copy app.mode {
    :browsing => run(edit app, command else return false, now)
    :drawing(draft) => match key {
      :enter => app.confirm_draft(draft)
      :tab => app.next_handle(draft)
      :escape => app.mode = :browsing
      else => run_if_harmless(edit app, command, now)
    }
    :dialog(_) => return false
    :routing(draft) => match key {
      :enter | :char('r') => app.confirm_route(draft)
      :tab => app.mode = :routing(draft.next_focus())
      :char('+') => app.mode = :routing(draft.plus(1))
      :char('-') => app.mode = :routing(draft.plus(-1))
      :backspace => app.mode = :routing(draft.without_digit())
      :char('b') => app.toggle_bend(draft)
      :escape => app.mode = :browsing
      else => run_if_harmless(edit app, command, now)
    }
    :pinning(marcher) => match key {
      :enter | :char('p') => app.confirm_pin(marcher)
      :tab => app.next_pin_target(marcher)
      :escape => app.mode = :browsing
      else => run_if_harmless(edit app, command, now)
    }
  }

  true
}

// In the middle of an edit, only the way that the field is shown may change.
fn run_if_harmless(edit app: App, command: Command?, now: Duration) {
  if command is some(known)
      and known is :pace | :zoom_in | :zoom_out | :look | :paths | :next_section {
    run(edit app, known, now)
  } else {
    app.warn("First press Enter to finish, or Esc to cancel.")
  }
}

table direction(key: Key) -> (Int, Int)? {
  :left  => (-1, 0)
  :right => (1, 0)
  :up    => (0, 1)
  :down  => (0, -1)
  else   => none
}

fn run(edit app: App, command: Command, now: Duration) {
  match command {
    :pace => app.next_pace()
    :zoom_in => app.zoom_by(1)
    :zoom_out => app.zoom_by(-1)
    :look => app.next_look()
    :previous_set => app.seek(app.playhead.previous_set(app.show()))
    :next_set => app.seek(app.playhead.next_set(app.show()))
    :play => app.toggle_playback(now)
    :previous_count => app.seek(app.playhead.previous_count(app.show()))
    :next_count => app.seek(app.playhead.next_count(app.show()))
    :first_set => app.seek_set(0)
    :last_set => app.seek_set(app.show().sets.size - 1)
    :next_trouble => app.visit_trouble(1)
    :previous_trouble => app.visit_trouble(-1)
    :paths => app.shows_paths = not app.shows_paths
    :line => app.start_shape(:line)
    :arc => app.start_shape(:arc(app.cursor))
    :circle => app.start_shape(:circle)
    :block => app.start_shape(:block(none))
    :next_shape => app.pick_next_shape()
    :move_shape => app.start_reshaping(is_whole: true)
    :reshape => app.start_reshaping(is_whole: false)
    :remove_shape => app.remove_shape()
    :more_files => app.add_files(1)
    :fewer_files => app.add_files(-1)
    :next_section => app.next_section()
    :spread => app.spread()
    :share => app.split(:share)
    :pull => app.split(:pull)
    :push => app.split(:push)
    :pin => app.start_pinning()
    :unpin => app.unpin()
    :set_route => app.start_routing()
    :clear_route => app.clear_route()
    :set_wait => app.ask_for_timing(:wait)
    :set_arrival => app.ask_for_timing(:arrival)
    :clear_routes => app.clear_routes()
    :untangle => app.untangle()
    :add_set => app.add_set()
    :go_back => app.ask(:set_to_go_back_to)
    :remove_set => app.remove_set()
    :more_counts => app.add_counts(1)
    :fewer_counts => app.add_counts(-1)
    :four_more_counts => app.add_counts(4)
    :four_fewer_counts => app.add_counts(-4)
    :undo => app.undo()
    :redo => app.redo()
    :sheet => app.open_dialog(:sheet(app.nearest_marcher()))
    :write_sheets => app.request = :write_sheets
    :setup => app.open_dialog(:setup)
    :show_help => app.open_dialog(:help)
    :save => app.request = :save
    :overwrite => app.request = :overwrite
    :quit => app.quit()
  }
}

test "no two commands have the same key" {
  for command in Command.all {
    expect Command.all.count(other => other.key == command.key) == 1
  }
}
