// What the screen shows, and what each key does.
import extra/term_ui as ui
import ./app { App }
import ./field

pub fn show(edit app: App) {
  ui.label("{app.cursor.side_to_side()} · {app.cursor.front_to_back(:high_school)}")
  if ui.is_pressed(:left) { app.move_cursor(-field.step, 0) }
  if ui.is_pressed(:right) { app.move_cursor(field.step, 0) }
  if ui.is_pressed(:up) { app.move_cursor(0, field.step) }
  if ui.is_pressed(:down) { app.move_cursor(0, -field.step) }
  if ui.is_pressed(:char('q'), help: "quit") { ui.quit() }
  ui.key_help()
}
