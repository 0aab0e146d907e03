// Playing the show, and visiting its troubles.
import random
import ./demo
import ./director { Director, screen_after }
import ./keystrokes { any_key, end, enter, escape, home }
import ./samples { duet, line, troubled_show }

const playback_keys = [" ", ",", ".", "<", ">", home, end]

// Where t or T goes for someone who has just opened the show, and played it to this moment.
fn first_visit(app: App, direction: Int) -> trouble_spots.TroubleSpot? {
  var fresh = App.new(app.show())
  fresh.seek(app.playhead)
  fresh.visit_trouble(direction)
  fresh.followed_trouble()
}

test "playback keeps the tempo, pauses, and stops at the end" {
  var director = Director(demo.demo_show())
  director.press(" ")
  director.wait(9s)
  expect director.shows("▶ Set 3/4", "count 2/28")
  director.wait(250ms)
  director.press(" ")
  director.wait(5s)
  expect director.shows("■ Set 3/4", "count 2.50/28")
  director.press("..,")
  expect director.shows("■ Set 3/4", "count 3/28")
  director.press(" ")
  director.wait(10m)
  expect director.shows("■ Set 4/4", "count 32/32")
  director.press(" ")
  expect director.screen.contains("▶ Set 1/4")
}

test "t visits each trouble in turn, even one between counts" {
  var director = Director(troubled_show())
  director.press("t")
  expect director.shows(
    "count 3.50/7",
    "1 of 3: T1 and T2 are 0.00 steps apart between counts 3 and 4",
  )
  director.press("t")
  expect director.shows("Set 3/3", "2 of 3: T1 needs 112.5-inch strides, and the limit is 50")
  director.press("tt")
  expect director.screen.contains("1 of 3")
  director.press("T")
  expect director.screen.contains("3 of 3")
  director.press("<t")
  expect director.screen.contains("1 of 3")
  expect screen_after("t").contains("No collisions")
}

test "from a set, T goes to the last trouble of the move into it" {
  stride = "Trouble 8 of 8: L14 needs 31.0-inch strides, and the limit is 30"
  collision = "Trouble 4 of 8: L7 and L8 are 0.65 steps apart between counts 8 and 9"
  (typed, expected) = each(
    ("T", stride),
    (end + "t", "Trouble 5 of 8"),
    (home + ">T", collision),
    (end + "<T", collision),
    (home + "T", stride),
  )

  var director = Director(demo.demo_show())
  director.press(end + "\{\{" + typed)
  expect director.screen.contains(expected)
}

test "from any set, t and T skip no trouble, and both take in the move into that set" (seed: u32) {
  var rng = random.new(seed), drawn = samples.crowded_show(edit rng)

  // Two who stand apart have no trouble unless they move, so some of these moves have none.
  if each(true, false) {
    drawn = duet(List.filled_by(5, _ => line(0, 0, 200, 200 * rng.below(2))))
  }

  opened = App.new(drawn)
  spots = trouble_spots.all(opened.chart())
  for set in 0..drawn.sets.size {
    var forward = copy opened
    forward.seek_set(set)
    var backward = copy forward
    forward.visit_trouble(1)
    backward.visit_trouble(-1)
    expect forward.followed_trouble()
      == (spots.first_where(spot => spot.set >= set) else spots.first())
    expect backward.followed_trouble()
      == (spots.last_where(spot => spot.set <= set) else spots.last())
  }
}

test "reading a sheet at each trouble doesn't keep t from the next" {
  var director = Director(demo.demo_show())
  for nth in [1, 2, 3, 4, 1] {
    director.press("t")
    expect director.screen.contains("Trouble {nth} of 4")
    director.press("i" + escape)
    director.press("")
  }
}

test "t and T go on from the last trouble, after a look at something else" {
  var director = Director(demo.demo_show())
  director.press(">\{\{" + "t".repeat(14))
  expect director.screen.contains("Trouble 14 of 16: L7 needs")
  director.press(each("i", "?", "r", "B", "N", "p", "l", "h", "q", "C", "  ") + escape)
  director.press("")
  (key, expected) = each(("t", "Trouble 15 of 16: L1 and L2"), ("T", "Trouble 13 of 16: L6 needs"))
  director.press(key)
  expect director.screen.contains(expected)
}

test "t keeps its place after an edit that's refused, and starts again after one that's made" {
  var director = Director(demo.demo_show())
  for (typed, expected) in [
    ("tt", "Trouble 2 of 4"),
    ("h16{enter}", "Can't do that"),
    ("t", "Trouble 3 of 4"),
    ("+t", "Trouble 1 of 4"),
  ] {
    director.press(typed)
    expect director.screen.contains(expected)
  }
}

test "t and T keep their place whatever is typed, until an edit or playback ends that" (seed: u32) {
  var rng = random.new(seed), director = Director(samples.crowded_show(edit rng))
  var last: trouble_spots.TroubleSpot? = none
  for _ in 0..60 {
    before = copy director.app
    key = if rng.below(3) == 0 { ["t", "T", escape][rng.below(3)] } else { any_key(edit rng) }

    director.press(key)
    director.wait(300ms)
    app = director.app
    if key is "t" | "T" and before.mode is :browsing {
      (spots, direction) = (trouble_spots.all(app.chart()), if key == "t" { 1 } else { -1 })
      expect app.followed_trouble()
        == if last is some(spot) {
          spots.find(spot).map(nth => spots[(nth + direction).floor_mod(spots.size)])
        } else {
          first_visit(before, direction)
        }

      last = app.followed_trouble()
    } else {
      is_playback = before.is_playing() or playback_keys.has(key)
      if app.show() != before.show() or (is_playback and app.playhead != before.playhead) {
        last = none
      }
    }
  }
}
