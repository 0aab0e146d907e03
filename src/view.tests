// A Session runs the view with no terminal.

// Returns the text on the screen after these keys are typed.
fn screen_after(keys: Str) -> Text {
  var app = App {}, session = ui.Session.new((80, 24))
  session.send_keys(keys)
  frame = session.render((edit provider) => with ui.View = edit provider { show(edit app) })
  frame.text()
}

test "the arrows move the cursor" {
  expect screen_after("").contains("On the 50 · On the front hash")
  expect screen_after("\x1b[C\x1b[A")
    .contains("1 step outside the 50 · 1 step behind the front hash")
}
