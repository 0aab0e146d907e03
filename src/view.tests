// A Session runs the view with no terminal.
import ./demo
import ./band { Label }
import ./samples { duet, line }
import ./show { Settings, Show }
import ./trouble { Limits }

const up = "\x1b[A"
const down = "\x1b[B"
const right = "\x1b[C"
const left = "\x1b[D"
const far_right = "\x1b[1;2C"

type Director { app: App, session: ui.Session, screen: Text = "" }

fn Director.new(take start: Show = Show.starter()) -> Director {
  Director { app: App.new(start), session: ui.Session.new((80, 24)) }
}

fn Director.press(edit self, typed: Str) {
  @session.send_keys(typed, uses_alt: false)
  frame = @session.render((edit provider) => with ui.View = edit provider { screen(edit @app) })
  @screen = frame.text()
}

fn Director.wait(edit self, time: Duration) {
  @session.advance(time)
  @press("")
}

fn Director.shows(self, first: Str, second: Str) -> Bool {
  @screen.contains(first) and @screen.contains(second)
}

fn screen_after(typed: Str) -> Text {
  var director = Director()
  director.press(typed)
  director.screen
}

test "the arrows move the cursor at the chosen pace, or five yards with Shift" {
  expect screen_after("").contains("On the 50 · On the front hash")
  expect screen_after(right + up).contains("2 steps outside the 50 · 2 steps behind the front hash")
  expect screen_after("g" + left + "g" + down)
    .contains("1 step outside the 50 · 0.25 steps in front")
  expect screen_after(far_right).contains("Side 2: on the 45")
  expect screen_after(far_right.repeat(20)).contains("16 steps outside the goal line")
}

test "the whole field is shown, until the director zooms in" {
  // The band's block covers two of the hash marks.
  expect screen_after("").count("G") == 2 and screen_after("").count("┼") == 2 * 21 - 2
  expect screen_after("zz").count("G") == 0 and screen_after("zz").contains("45")
  expect screen_after("zzzzzZZZ") == screen_after("")
}

test "the director can look at each set, and see who is who" {
  var director = Director(demo.demo_show())
  director.press("zz")
  expect director.screen.contains("Set 1/4") and director.screen.contains("F4  ┼   F5")
  director.press(">>>>><")
  expect director.screen.contains("Set 3/4")
}

test "playback keeps the tempo, pauses, and stops at the end" {
  var director = Director(demo.demo_show())
  director.press(" ")
  director.wait(9s)
  expect director.shows("▶ Set 3/4", "count 2/28")
  director.wait(250ms)
  director.press(" ")
  director.wait(5s)
  expect director.shows("■ Set 3/4", "count 2.50/28")
  director.press("..,")
  expect director.shows("■ Set 3/4", "count 3/28")
  director.press(" ")
  director.wait(10m)
  expect director.shows("■ Set 4/4", "count 32/32")
  director.press(" ")
  expect director.screen.contains("▶ Set 1/4")
}

// Two trumpets swap places in 7 counts. They're 2 steps apart or more on every count, and meet
// between two of them. Then they have too far to go.
fn troubled_show() -> Show {
  plain = duet([line(100, 40, 156, 40), line(100, 40, 156, 40), line(100, 200, 156, 200)])
  plain
    .after(:in_set(1, :pin(plain.sets[1].seats()[1], Label { section: 'T', number: 1 })))
    .after(:in_set(1, :set_counts(7)))
    .after(:configure(Settings { limits: Limits { longest_stride: 50 } }))
}

test "t visits each trouble in turn, even one between counts" {
  var director = Director(troubled_show())
  director.press("t")
  expect director.shows(
    "count 3.50/7",
    "1 of 3: T1 and T2 are 0.00 steps apart between counts 3 and 4",
  )
  director.press("t")
  expect director.shows("Set 3/3", "2 of 3: T1 needs 112.5-inch strides, and the limit is 50")
  director.press("tt")
  expect director.screen.contains("1 of 3")
  director.press("T")
  expect director.screen.contains("3 of 3")
  director.press("<t")
  expect director.screen.contains("1 of 3")
  expect screen_after("t").contains("No collisions")
}

test "a collision is marked on the field on every count, at every zoom, in view or not" {
  var director = Director(troubled_show())
  director.press("z".repeat(each(0..=3)) + "v".repeat(each(0..=3)))
  for _ in 1..=7 {
    director.press(".")
    field_rows = director.screen.lines()[1..21].join("")
    expect field_rows.contains("✕") or field_rows.contains("→")
  }

  director.press("t")
  expect director.screen.lines()[1..21].join("").contains("✕")
}

test "sets are added, timed and removed, and each step can be undone" {
  var director = Director()
  director.press("n}-")
  expect director.shows("Set 2/2", "count 19/19")
  director.press("D")
  expect director.shows("Set 1/1", "Removed set 2.")
  director.press("D")
  expect director.screen.contains("Can't do that: a show needs at least one set.")
  director.press("uu")
  expect director.shows("count 20/20", "Undone: Set 2 takes 19 counts.")
  director.press("uuuU")
  expect director.shows("Set 2/2", "count 16/16")
  director.press("\{\{\{\{")
  expect director.shows("count 4/4", "A move can't take 0 counts.")
}

test "the director is told when an edit changes who stands where in a later set" {
  var director = Director(troubled_show())
  director.press(">D")
  expect director.screen.contains("Removed set 2. Rematched set 2 (same spots, other marchers).")
}
