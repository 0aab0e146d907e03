// Each marcher's sheet: where they stand in every set, measured from yard lines and hash marks.
import io
import ./band { Headcount }
import ./chart { Chart, Move }
import ./course { Course, Leg }
import ./field { Hashes, Point }
import ./playhead
import ./show { Show }
import ./show_folder { ShowFolder }

// This line is also how a sheet from an earlier run is told from the director's own files.
const directions = "Side 1 is on the director's left, and inside is toward the 50."

// A file that has a marcher's name, but isn't a sheet.
pub data InTheWay { file: Text }

pub InTheWay is Shown {
  fn text(self) -> LogLine { "{@file} isn't a sheet, so move it or rename it first" }
}

pub fn sheet(title: Str, show: Show, chart: Chart, marcher: Size) -> Text {
  label = chart.roster[marcher]
  hashes = show.settings.hashes
  section = show.sections.first_where(each => each.letter == label.section)
    else panic("every marcher has a section")
  var text = """
    {label} ({section.name}), {title}
    {directions}
    Steps are 8 to 5. The hashes are {hashes.title}. The tempo is {show.settings.tempo}.

    """

  for set, move in chart.moves {
    spot = move.courses[marcher].to
    legs = legs_to_learn(move.courses[marcher])
    pace = if set == 0 {
      "opening"
    } else {
      how = if legs is [only] { leg_text(only) } else { "{move.counts} counts by the route below" }
      "{how}, to count {playhead.arrival_count(show, set)}"
    }

    text.add("\nSet {set + 1}: {pace}\n  {spot.side_to_side()}\n  {spot.front_to_back(hashes)}\n")
    if legs.size > 1 { text.add(route_text(legs, spot, hashes)) }
    for caution in cautions(chart, move.value, marcher) { text.add("  ! {caution}\n") }
  }

  text
}

// One hold after another is just a longer hold.
fn legs_to_learn(way: Course) -> List<Leg> {
  var legs = List<Leg>()
  for leg in way.legs {
    if edit legs.last() is some(last) and last.is_hold() and leg.is_hold() {
      last = Leg { ..last, end: leg.end }
    } else {
      legs.push(leg)
    }
  }

  legs
}

fn route_text(legs: [Leg], spot: Point, hashes: Hashes) -> Text {
  var text = ""
  for index, leg in legs {
    goal = if leg.is_hold() {
      ""
    } else if leg.to == spot {
      ", to your spot"
    } else {
      ", to the bend\n       {leg.to.side_to_side()}\n       {leg.to.front_to_back(hashes)}"
    }

    text.add("  {index + 1}. {leg_text(leg)}{goal}\n")
  }

  text
}

// Marchers give a stride as the steps that it takes to cover five yards, or 180 inches.
fn leg_text(leg: Leg) -> Text {
  counts = leg.counts().with_noun("count", "counts")
  if leg.is_hold() { return "hold {counts}" }
  "move {counts} at {(180.0 / leg.stride_inches()).to_fixed(1)} to 5"
}

fn cautions(chart: Chart, move: Move, marcher: Size) -> List<Text> {
  move.troubles.filter_map(found => match found {
    :collision(hit) if hit.first == marcher => some("Too close to {chart.roster[hit.second]}")
    :collision(hit) if hit.second == marcher => some("Too close to {chart.roster[hit.first]}")
    :long_stride(stride) if stride.marcher == marcher => some("The stride is too long")
    else => none
  })
}

// Writes a file such as T3.txt for each marcher, and removes those of marchers who have left, so
// that nobody is handed an old one. Returns a sentence that says where they are.
pub fn write_all(own_folder: ShowFolder, title: Str, show: Show, chart: Chart) -> Text {
  folder = own_folder.under("sheets")
  io.make_folders(folder)
  names = chart.roster.map(label => "{label}.txt")
  var outdated = List<Text>()
  for name in io.list_names(folder) {
    if not is_sheet_name(name) { continue }
    if not is_sheet(io.read("{folder}/{name}")) {
      if names.has(name) { fail InTheWay { file: "sheets/{own_folder}/{name}" } }
    } else if not names.has(name) {
      outdated.push(name)
    }
  }

  for marcher, name in names {
    io.save("{folder}/{name}", sheet(title, show, chart, marcher), durable: false)
  }

  for name in outdated { io.remove("{folder}/{name}") }

  "Wrote {names.size.with_noun("sheet", "sheets")} to sheets/{own_folder}/."
}

// Sheets aren't synced, so a power cut can leave one empty.
fn is_sheet(contents: [u8]) -> Bool { contents.is_empty() or contents.contains(directions) }

fn is_sheet_name(name: Str) -> Bool {
  [letter, ..] = name.bytes else return false
  letter is 'A'..='Z'
    and name[1..].strip_suffix(".txt") is some(number)
    and not number.starts_with("0")
    and number.parse_digits(10) is some(parsed)
    and Headcount.of(parsed) is not none
}
