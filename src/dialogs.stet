// The boxes that open over the field. While one is open, it takes every key.
import extra/term_ui as ui
import ./app { App }

pub fn confirm_quit(edit app: App) {
  ui.dialog("quit", "Save before quitting?", () => {
    if ui.is_pressed(:char('y'), help: "save and quit") {
      (app.mode, app.request) = (:browsing, :save_and_quit)
    }

    if ui.is_pressed(:char('n'), help: "just quit") { app.has_quit = true }
    if ui.is_pressed(:escape, help: "stay") { app.mode = :browsing }
    ui.key_help()
  })
}
