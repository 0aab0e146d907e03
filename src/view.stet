// What the screen shows.
import extra/term_ui as ui
import extra/tui
import ./app { App }
import ./bars
import ./dialogs
import ./field_view
import ./keys

const frame_time = 33ms

// This runs again after every key or timer, so it changes the state only inside handlers.
pub fn screen(edit app: App) {
  now = ui.elapsed()
  ui.intercept_keys(event => {
    // Ctrl-L only redraws, so it leaves the message to be read.
    if event is not :key(:char('l'), :ctrl) { app.notice = none }

    // Ctrl-C otherwise ends the program at once, as a second one still does.
    must_ask = event is :key(:char('c'), :ctrl)
      and app.has_unsaved_edits()
      and app.mode is not :dialog(:quit)
    if must_ask { app.quit() }
    must_ask
  })

  ui.on_event(event => event is :key(key, mods) and keys.press(edit app, key, mods, now))
  if app.is_playing() and ui.every("playback", frame_time) { app.play_until(now) }

  ui.styled_text(bars.header(app), wraps: false)
  ui.canvas((edit frame) => field_view.draw(edit frame, app))
  ui.canvas(height: :fixed(1), (edit frame) => bars.timeline(edit frame, app))
  ui.canvas(height: :fixed(1), (edit frame) => frame.put_row(0, 0, bars.legend(app, frame.columns)))
  ui.label(bars.whereabouts(app))
  footer(app)
  if copy app.mode is :dialog(dialog) { dialogs.show(edit app, dialog) }

  // What the director has to read is drawn again, over any dialog. The setup stays open after
  // edits.
  if app.mode is :dialog(:setup) and app.notice is not none {
    ui.overlay(:bottom_left, width: :percent(100), () => footer(app))
  } else if app.standing_warning is some(warning) {
    ui.overlay(:bottom_left, width: :percent(100), () => banner(warning))
  }

  if app.has_quit { ui.quit() }
}

// It takes rows of its own, so as to hide none of the field.
fn footer(app: App) {
  ui.styled_text(bars.message(app))
  if bars.bend_row(app) is some(text) { ui.label(text) }
  if app.standing_warning is some(warning) { banner(warning) }
}

fn banner(warning: Str) {
  ui.text(warning, style: tui.Style { color: :yellow, bold: true, reverse: true })
}
