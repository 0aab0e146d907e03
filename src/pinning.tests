// Pinning marchers, and freeing them.
import random
import ./demo
import ./director { Director, director_after }
import ./formation { Formation, Part, Pin }
import ./keystrokes { end, enter, left, right, tab }
import ./reports { take_report }
import ./samples { at, line, one_line, scattered }

// Trumpets on one arm of a V and this section on the other. Both arms start at the cursor.
fn vee(other: band.Letter, pins: List<Pin> = []) -> Show {
  arms: List<Shape> = [
    Shape { outline: line(0, 112, -32, 144), parts: [Part { section: 'T', count: 3 }] },
    Shape { outline: line(0, 112, 32, 144), parts: [Part { section: other, count: 3, pins }] },
  ]
  sections = (if other == 'T' { "T" } else { "T{other}" }).char_list().map(letter => band.Section {
    letter,
    name: "Some",
    size: arms.sum(arm => arm.count_for(letter)),
  })

  Show { sections, sets: [Formation { shapes: arms }] }
}

test "a marcher is pinned to the spot that the director picks, until that's lifted" {
  var director = director_after("np")
  expect director.screen.contains("Pin F4 to which spot?")
  director.press(tab + tab + enter)
  expect director.app.move().courses[3].to == director.app.move().seats[5].at
  director.press("g")
  expect director.screen.contains("F4 (pinned)")
  director.press("P")
  expect director.app.move().total_travel() == 0.0
  director.press("P")
  expect director.screen.contains("isn't pinned")
}

test "Tab takes a pin to both arms of a V, though they share their first spot" {
  var director = Director(vee('T'))
  director.press("p" + tab.repeat(4))
  expect director.app.cursor == field.Point { x: 32, y: 144 }
}

test "a pin stays in its own arm of a V, if it's put where the marcher stands" {
  var director = Director(vee('T'))
  director.press("i" + right.repeat(3) + enter + "pp")
  expect director.app.shapes()[1].parts[0].pins == [Pin { marcher: 4, spot: 0 }]
}

test "a pin can be lifted, though someone else stands on the same place" {
  var director = Director(vee('F', [Pin { marcher: 1, spot: 0 }]))
  director.press("P")
  expect director.screen.contains("Unpinned F1")
}

test "a pin that's aimed at someone else's is refused, until they're unpinned" {
  var director = Director(demo.demo_show())
  director.press("{end}N1" + enter)
  before = copy director.app.document

  // The cursor ends up midway between F2 and F3, or else right on F3.
  moves = each(3, 2)
  director.press("p" + left.repeat(moves) + "p")
  expect director.shows("F3 is pinned to that spot", "P frees it")
  expect director.app.document == before
  director.press("P")
  expect director.screen.contains("Unpinned F3 in set 5.")
  director.press(right.repeat(moves) + "p" + left.repeat(moves) + "p")
  expect director.screen.contains("Pinned F4 in set 5.")
  expect director.places(4)[2..4] == [at(-2, 28), at(-6, 28)]
}

test "a marcher who is pinned goes to the spot that was picked" (seed: u32) {
  samples.edit_at_random(one_line(), seed, (_, change, edited) => {
    if change is :in_set(set, :pin(seat, label)) {
      chart = Chart.of(edited)
      marcher = chart.roster.find(label) else panic("they're in the band")
      expect chart.moves[set].courses[marcher].to == seat.at
    }
  })
}

test "anyone can be found, pinned to any place and unpinned, however many share theirs" (
  seed: u32,
) {
  var rng = random.new(seed), lines = List<Outline>()
  for _ in 0..5 {
    lines.push(line(8 * rng.below(2), 0, 8 * rng.below(3), 8 * rng.below(2)))
  }

  var app = App.new(scattered(seed, lines))
  for marcher, label in copy app.chart().roster {
    own = app.move().seat_of(marcher)
    app.go_to_marcher(marcher)
    app.start_pinning()
    expect app.mode == :pinning(marcher)

    places =
      Set.of(app.move().seats.filter(seat => seat.section == label.section).map(seat => seat.at))
    var offered = Set<Point>()
    for _ in 0..places.size {
      app.next_pin_target(marcher)
      offered.add(app.pin_target(marcher).at)
    }

    expect offered == places
    app.confirm_pin(marcher)
    expect app.move().seat_of(marcher) == Seat { ..own, pinned: label }

    // The director comes back to the underlined cell later.
    app.move_cursor(0, 0)
    app.unpin()
    expect app.show().sets[0].pinned().is_empty()
  }
}

test "a pin goes to the nearest of its section's spots, or is refused with who has that" (
  seed: u32,
) {
  var rng = random.new(seed)
  lines = List.filled_by(5, _ => line(8 * rng.below(2), 0, 8 * rng.below(3), 8 * rng.below(2)))
  var app = App.new(scattered(seed, lines))
  for _ in 0..20 {
    marcher = rng.below(app.chart().roster.size)
    label = app.chart().roster[marcher]
    app.go_to_marcher(marcher)
    app.start_pinning()
    aim = Point { x: 4 * rng.below(5), y: 4 * rng.below(3) }
    app.cursor = aim
    seats = app.move().seats.filter(seat => seat.section == label.section)
    nearest = seats.filter(seat => {
      seats.all(other => seat.at.squared_distance(aim) <= other.at.squared_distance(aim))
    })

    // Wherever the cursor is, Tab leads to a spot that can be taken.
    var tabbed = copy app
    tabbed.next_pin_target(marcher)
    expect (tabbed.pin_target(marcher).pinned else label) == label

    before = copy app.document
    app.confirm_pin(marcher)
    free = nearest.filter(seat => (seat.pinned else label) == label)
    if not free.is_empty() {
      expect free.any(seat => app.move().seat_of(marcher) == Seat { ..seat, pinned: label })
      continue
    }

    report = take_report(edit app)
    holder =
      nearest.filter_map(seat => seat.pinned).first_where(each => report.contains("{each} is"))
    expect app.document == before and holder is not none

    // P frees the one who was named, though others may be as near.
    app.unpin()
    expect take_report(edit app).starts_with("Unpinned {holder else label} ")
  }
}
