// What each key does on the field. The help is made from the same table.
import extra/tui { Key, Mods }
import ./app { App }
import ./field

pub table Command | key: Key   | help: Str {
  pace            | :char('g') | "cursor pace: 2, 1 or ¼ step"
  zoom_in         | :char('z') | "zoom in"
  zoom_out        | :char('Z') | "zoom out"
  look            | :char('v') | "blocks, letters or labels"
  previous_set    | :char('<') | "previous set"
  next_set        | :char('>') | "next set"
  quit            | :char('q') | "quit"
}

// Returns false if the key means nothing here.
pub fn press(edit app: App, key: Key, mods: Mods) -> Bool {
  if direction(key) is some((right, back)) {
    length = if mods.has_shift { field.five_yards } else { app.pace }
    app.move_cursor(right * length, back * length)
    return true
  }

  if mods != :plain { return false }
  run(edit app, Command.all.first_where(command => command.key == key) else return false)
  true
}

table direction(key: Key) -> (Int, Int)? {
  :left  => (-1, 0)
  :right => (1, 0)
  :up    => (0, 1)
  :down  => (0, -1)
  else   => none
}

fn run(edit app: App, command: Command) {
  match command {
    :pace => app.next_pace()
    :zoom_in => app.zoom_by(1)
    :zoom_out => app.zoom_by(-1)
    :look => app.next_look()
    :previous_set => app.step_set(-1)
    :next_set => app.step_set(1)
    :quit => app.has_quit = true
  }
}

test "no two commands have the same key" {
  for command in Command.all {
    expect Command.all.count(other => other.key == command.key) == 1
  }
}
