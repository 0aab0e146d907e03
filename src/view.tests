// A Session runs the view with no terminal.
import ./demo
import ./show { Show }

const up = "\x1b[A"
const down = "\x1b[B"
const right = "\x1b[C"
const left = "\x1b[D"
const far_right = "\x1b[1;2C"

type Director { app: App, session: ui.Session, screen: Text = "" }

fn Director.new(take start: Show = Show.starter()) -> Director {
  Director { app: App.new(start), session: ui.Session.new((80, 24)) }
}

fn Director.press(edit self, typed: Str) {
  @session.send_keys(typed, uses_alt: false)
  frame = @session.render((edit provider) => with ui.View = edit provider { screen(edit @app) })
  @screen = frame.text()
}

fn Director.wait(edit self, time: Duration) {
  @session.advance(time)
  @press("")
}

fn screen_after(typed: Str) -> Text {
  var director = Director()
  director.press(typed)
  director.screen
}

test "the arrows move the cursor at the chosen pace, or five yards with Shift" {
  expect screen_after("").contains("On the 50 · On the front hash")
  expect screen_after(right + up).contains("2 steps outside the 50 · 2 steps behind the front hash")
  expect screen_after("g" + left + "g" + down)
    .contains("1 step outside the 50 · 0.25 steps in front")
  expect screen_after(far_right).contains("Side 2: on the 45")
  expect screen_after(far_right.repeat(20)).contains("16 steps outside the goal line")
}

test "the whole field is shown, until the director zooms in" {
  // The band's block covers two of the hash marks.
  expect screen_after("").count("G") == 2 and screen_after("").count("┼") == 2 * 21 - 2
  expect screen_after("zz").count("G") == 0 and screen_after("zz").contains("45")
  expect screen_after("zzzzzZZZ") == screen_after("")
}

test "the director can look at each set, and see who is who" {
  var director = Director(demo.demo_show())
  director.press("zz")
  expect director.screen.contains("Set 1/4") and director.screen.contains("F4  ┼   F5")
  director.press(">>>>><")
  expect director.screen.contains("Set 3/4")
}

test "playback keeps the tempo, pauses, and stops at the end" {
  var director = Director(demo.demo_show())
  director.press(" ")
  director.wait(9s)
  expect director.screen.contains("▶ Set 3/4 · count 2/20")
  director.wait(250ms)
  director.press(" ")
  director.wait(5s)
  expect director.screen.contains("■ Set 3/4 · count 2.50/20")
  director.press("..,")
  expect director.screen.contains("■ Set 3/4 · count 3/20")
  director.press(" ")
  director.wait(10m)
  expect director.screen.contains("■ Set 4/4 · count 48/48")
  director.press(" ")
  expect director.screen.contains("▶ Set 1/4")
}
