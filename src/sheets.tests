import random
import extra/term_ui as ui
import ./app { App }
import ./band { Label }
import ./bars
import ./demo
import ./field
import ./pacing { follow_across, follow_back }
import ./playhead { Playhead, ticks_per_count }
import ./route { Route }
import ./samples { a1, at, b1, bend, crossing, duet, give, line }
import ./view

test "a sheet gives each set's spot, the way there, and what to watch for" {
  plain = duet([
    line(-32, 112, -64, 112),
    line(0, 112, 0, 122),
    line(0, 112, 0, 122),
    line(-330, 330, -330, 331),
  ])
  show = plain.after(:in_set(1, :pin(plain.sets[1].seats()[0], Label { section: 'T', number: 1 })))
  expect sheet("Fall", show, Chart.of(show), 0) == """
    T1 (Trumpets), Fall
    Side 1 is on the director's left, and inside is toward the 50.
    Steps are 8 to 5. The hashes are high school. The tempo is 120.

    Set 1: opening
      Side 1: on the 45
      On the front hash

    Set 2: move 8 counts at 8.0 to 5, to count 8
      On the 50
      On the front hash

    Set 3: hold 8 counts, to count 16
      On the 50
      On the front hash

    Set 4: move 8 counts at 0.6 to 5, to count 24
      Side 1: 2.5 steps outside the goal line
      1.5 steps in front of the back sideline
      ! The stride is too long
      ! Too close to T2

    """
}

fn second_set(show: Show, marcher: Size) -> Text {
  sheet("Fall", show, Chart.of(show), marcher).split_text("\n\n").get(2)
    else panic("it has two sets")
}

test "a sheet gives each hold and leg of a route in order, and where the bend is" {
  route = Route { wait: 2, bend: bend(0, 31, 8), arrival: 15 }
  expect second_set(crossing(at(0, 28), at(0, 28)).after(give(a1, route)), 0) == """
    Set 2: 16 counts by the route below, to count 16
      Side 2: 4 steps outside the 50
      On the front hash
      1. hold 2 counts
      2. move 6 counts at 9.6 to 5, to the bend
           On the 50
           3 steps behind the front hash
      3. move 7 counts at 11.2 to 5, to your spot
      4. hold 1 count

    """
}

test "someone who waits and then goes nowhere just holds" {
  plain = crossing(at(0, 20), at(0, 20))
  expect second_set(plain.after(give(b1, Route { wait: 4, arrival: 12 })), 1)
    == second_set(plain, 1)
}

test "only a marcher's file counts as a sheet" {
  expect is_sheet_name("T12.txt")
  expect not is_sheet_name(each("", "T.txt", "Tips.txt", "é1.txt", "T1.txt.bak"))

  // No marcher has these labels, so they're the director's own.
  expect is_sheet_name(each("A1.txt", "Z999.txt"))
  expect not is_sheet_name(each("F2027.txt", "T0.txt", "T01.txt", "T+1.txt"))
}

// The rest sets whole sheets beside the screen, and reads both as text.

// One set on one marcher's sheet.
data Entry {
  label: Text,
  heading: Text,
  across: Text,
  back: Text,
  route: List<Text>,
  cautions: List<Text>,
}

fn read_sheet(app: App, marcher: Size) -> List<Entry> {
  paragraphs =
    sheet(app.title, app.show(), app.chart(), marcher).split_text("\n\n").map(text => "{text}")
  paragraphs[1..].map(paragraph => {
    lines = paragraph.lines().map(text => "{text.trim()}")
    Entry {
      label: paragraphs[0].cut(' ').0,
      heading: lines[0],
      across: lines[1],
      back: lines[2],
      route: lines[3..].filter(text => not text.starts_with("!")),
      cautions: lines[3..].filter(text => text.starts_with("!")),
    }
  })
}

// The screen, and where its sidelines, front hash and goal lines are painted.
data Screen {
  rows: List<List<Char>>,
  front: Int,
  back: Int,
  front_hash: Int,
  goal_lines: (Int, Int),
}

// At this size, the whole field fits with two columns to a step, and marchers have their labels.
fn Screen.new(edit app: App) -> Screen {
  var session = ui.Session.new((385, if bars.bend_row(app) is none { 91 } else { 92 }))
  frame = session.render((edit provider) => with ui.View = edit provider { view.screen(edit app) })
  rows = frame.text().lines().map(text => text.pad_end(400).char_list())
  front = rows.find_where(row => row.has('┴')) else panic("there's no front sideline")
  back = rows.find_where(row => row.has('┬')) else panic("there's no back sideline")
  front_hash = rows.find_last_where(row => row.has('┼')) else panic("there's no hash")
  left = rows[front + 1].find('G') else panic("there's no goal line")
  right = rows[front + 1].find_last_where(char => char == 'G') else panic("there's no goal line")
  Screen { rows, front, back, front_hash, goal_lines: (left, right) }
}

fn Screen.text_at(self, cell: (Int, Int), width: Size) -> Text {
  @rows[cell.1][cell.0..cell.0 + width].map(char => "{char}").join("")
}

// In steps from the 50 and the front sideline, going by where the screen has the hashes.
fn Screen.steps_to(self, entry: Entry) -> (F64, F64) { @pace_off(entry.across, entry.back) }

fn Screen.pace_off(self, across: Str, back: Str) -> (F64, F64) {
  hash = F64(@front - @front_hash) / F64(@front - @back) * 84.0
  (follow_across(across), follow_back(back, hash.round()))
}

fn Screen.cell_at(self, steps: (F64, F64)) -> (Int, Int) {
  column = F64(@goal_lines.0) + (steps.0 + 80.0) * F64(@goal_lines.1 - @goal_lines.0) / 160.0
  row = F64(@front) - steps.1 * F64(@front - @back) / 84.0
  ((column + 0.5).floor().to_int_clamped(0, 999), (row + 0.5).floor().to_int_clamped(0, 999))
}

// Reads a letter and the digits after it.
fn Screen.name_at(self, cell: (Int, Int)) -> Text {
  digits = @rows[cell.1][cell.0 + 1..].find_where(char => not char.is_digit()) else 0
  @text_at(cell, 1 + digits)
}

// Every marcher is where their sheet leads, and no marcher is anywhere else.
fn expect_marchers_at(screen: Screen, entries: [Entry], places: [(F64, F64)]) {
  crowds = List.filled_by(entries.size, m => m).group_by(m => screen.cell_at(places[m]))
  for cell, here in crowds {
    shown = screen.text_at(cell, 1)
    if shown == "✕" or shown == "!" {
      expect entries.any(entry => not entry.cautions.is_empty())
    } else if here is [alone] {
      label = entries[alone].label
      expect screen.name_at(cell) == label or screen.name_at(cell) == label[..1]
    } else {
      follows_marcher = crowds.get((cell.0 - 1, cell.1)) is some([_])
      expect shown == if here.size > 9 or follows_marcher { "#" } else { "{here.size}" }
    }
  }

  for row in screen.back..=screen.front {
    for column, char in screen.rows[row] {
      if char is 'A'..='Z' { expect crowds.has((column, row)) }
    }
  }
}

// Follows "hold 2 counts" or "move 6 counts at 9.6 to 5", and adds where each count leaves them.
fn march(edit places: List<(F64, F64)>, order: Str, to: (F64, F64)) {
  from = places[places.size - 1]
  counts = order.words().get(1)?.to_int() else panic("it gives its counts")
  length = "{counts} {if counts == 1 { "count" } else { "counts" }}"
  if from == to {
    expect order == "hold {length}"
  } else {
    // Five yards are 8 steps, and the pace is given to one decimal place.
    pace = order.trim_prefix("move {length} at ").trim_suffix(" to 5")
    exact = 8.0 * F64(counts) / (to.0 - from.0).hypot(to.1 - from.1)
    expect pace.to_float() is some(given) and (given - exact).abs() < 0.05 + 1e-9
  }

  for count in 1..=counts {
    share = F64(count) / F64(counts)
    places.push((from.0 + (to.0 - from.0) * share, from.1 + (to.1 - from.1) * share))
  }
}

// Where a marcher who follows their sheet is on each count of the move into this set, from 0.
fn follow(screen: Screen, entries: [Entry], show: Show, set: Size) -> List<(F64, F64)> {
  (entry, spot) = (entries[set], screen.steps_to(entries[set]))
  if set == 0 {
    expect entry.heading == "Set 1: opening" and entry.route.is_empty()
    return [spot]
  }

  var places: List<(F64, F64)> = [screen.steps_to(entries[set - 1])]
  counts = show.sets[set].counts
  ending = ", to count {show.sets[1..set + 1].sum(each => each.counts)}"
  how = entry.heading.strip_prefix("Set {set + 1}: ")?.strip_suffix(ending)
    else panic("the heading is wrong")
  if entry.route.is_empty() {
    march(edit places, how, spot)
  } else {
    expect how == "{counts} counts by the route below"
  }

  for index, text in entry.route {
    (order, goal) = (text.cut_text(". ").1 else continue).cut_text(", to ")
    to = match goal {
      some("your spot") => spot
      some("the bend") => screen.pace_off(entry.route[index + 1], entry.route[index + 2])
      else => places[places.size - 1]
    }

    march(edit places, order, to)
  }

  expect places.size == counts + 1 and places[counts] == spot
  places
}

fn expected_cautions(chart: Chart, set: Size, marcher: Size) -> List<Text> {
  theirs = chart.moves[set].troubles.map(found => found.marchers()).filter(all => all.has(marcher))
  theirs.map(all => match all.first_where(m => m != marcher) {
    some(other) => "! Too close to {chart.roster[other]}"
    none => "! The stride is too long"
  })
}

fn expect_sheets_match_screen(show: Show) {
  var app = App.new(show)
  all = List.filled_by(app.chart().roster.size, m => read_sheet(app, m))
  expect all.all(entries => entries.size == show.sets.size)
  for set in 0..show.sets.size {
    app.seek_set(set)
    screen = Screen(edit app)
    entries = all.map(theirs => theirs[set])
    walks = all.map(theirs => follow(screen, theirs, show, set))
    for m, entry in entries {
      expect entry.cautions == expected_cautions(app.chart(), set, m)
    }

    last = walks[0].size - 1
    expect_marchers_at(screen, entries, walks.map(walk => walk[last]))
    for count in 0..=last {
      app.seek(Playhead { set, ticks: count * ticks_per_count })
      places = walks.map(walk => walk[count])
      if count == last / 2 { expect_marchers_at(Screen(edit app), entries, places) }

      // A cell is half a step wide, so this checks the rest.
      for m, (x, y) in places { expect app.place_of(m) == (4.0 * x, 4.0 * y) }
    }
  }
}

test "after any edits, every sheet leads to where the screen shows its marcher" (seed: u32) {
  expect_sheets_match_screen(samples.randomly_edited_show(seed))
}

test "sheets match the screen on a crowded field, with either hashes" (seed: u32) {
  var rng = random.new(seed)
  expect_sheets_match_screen(samples.crowded_show(edit rng))
}

test "sheets match the screen on every count of their marchers' routes" (seed: u32) {
  var rng = random.new(seed)
  plain = samples.crowded_show(edit rng)
  expect_sheets_match_screen(samples.with_routes(edit rng, plain))
}

test "sheets match the screen in the demo, and all around the edge of the field" {
  expect_sheets_match_screen(demo.demo_show())
  expect_sheets_match_screen(duet([
    line(-384, 0, 384, 336),
    line(-384, 336, 384, 0),
    line(-320, 168, 321, 169),
  ]))
}

test "the yard numbers and the back hash are where a sheet would lead" {
  var show = duet([line(8, 8, 24, 8)])
  show.settings.hashes = each(field.Hashes.all)
  var app = App.new(show)
  screen = Screen(edit app)
  (side, yards) = (each(1, 2), 5 * each(1..=10))
  entry = Entry {
    label: "",
    heading: "",
    across: "Side {side}: on the {yards}",
    back: "On the back hash",
    route: [],
    cautions: [],
  }

  (column, row) = screen.cell_at(screen.steps_to(entry))
  expect screen.text_at((column, row), 1) == "┼"
  expect screen.text_at((column - 1, screen.front + 1), 2).trim() == "{yards}"
}
