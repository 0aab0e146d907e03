// What the screen shows.
import extra/term_ui as ui
import ./app { App }
import ./field_view
import ./keys

// This runs again after every key or timer, so it changes the state only inside handlers.
pub fn show(edit app: App) {
  ui.on_event(event => event is :key(key, mods) and keys.press(edit app, key, mods))
  ui.canvas((edit frame) => field_view.draw(edit frame, app))
  ui.label("{app.cursor.side_to_side()} · {app.cursor.front_to_back(:high_school)}")
  if app.has_quit { ui.quit() }
}
