// The boxes that open over the field. While one is open, it takes every key.
import extra/term_ui as ui
import ./app { App }
import ./sheets

pub fn show(edit app: App) {
  match copy app.mode {
    :reading_sheet(marcher) => read_sheet(edit app, marcher)
    :quitting => confirm_quit(edit app)
    :browsing | :drawing(_) | :pinning(_) => {}
  }
}

fn read_sheet(edit app: App, marcher: Size) {
  text = sheets.sheet(app.title, app.show(), app.chart(), marcher)
  lines = text.lines()
  marchers = app.chart().roster.size
  ui.dialog("sheet", "Sheet", width: :fixed(80), height: :percent(90), () => {
    ui.scroll_list("lines", lines.size, i => ui.label(lines[i]))
    if ui.is_pressed(:left, help: "previous marcher") {
      app.mode = :reading_sheet((marcher + marchers - 1) % marchers)
    }

    if ui.is_pressed(:right, help: "next") { app.mode = :reading_sheet((marcher + 1) % marchers) }
    if ui.is_pressed(:enter, help: "find on the field") { app.go_to_marcher(marcher) }
    if ui.is_pressed(:escape, help: "close") { app.mode = :browsing }
    ui.key_help()
  })
}

fn confirm_quit(edit app: App) {
  ui.dialog("quit", "Save before quitting?", () => {
    if ui.is_pressed(:char('y'), help: "save and quit") {
      (app.mode, app.request) = (:browsing, :save_and_quit)
    }

    if ui.is_pressed(:char('n'), help: "just quit") { app.has_quit = true }
    if ui.is_pressed(:escape, help: "stay") { app.mode = :browsing }
    ui.key_help()
  })
}
