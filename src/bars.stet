// The rows of text above and below the field.
import extra/tui { Frame, Run, Style }
import ./app { App, RouteDraft, RouteField }
import ./crowd
import ./field
import ./field_view
import ./outline { Outline }
import ./playhead { Playhead, ticks_per_count }
import ./route { Route }
import ./trouble_spots

const faint = Style { dim: true }
const strong = Style { bold: true }

pub fn header(app: App) -> List<Run> {
  show = app.show()
  set = app.playhead.set
  [
    Run { text: "{tui.truncate(app.title, 16)}{if app.has_unsaved_edits() { "*" } else { "" }} " },
    Run {
      text: "{if app.is_playing() { "▶" } else { "■" }} Set {set + 1}/{show.sets.size}",
      style: strong,
    },
    Run { text: " " },
  ]
    + trouble_tally(app)
    + [Run { text: " {count_text(app)} · {show.settings.tempo} bpm" }]
}

// For the whole show.
fn trouble_tally(app: App) -> List<Run> {
  moves = app.chart().moves
  collisions = moves.sum(move => move.troubles.count(found => found is :collision(_)))
  strides = moves.sum(move => move.troubles.size) - collisions
  var runs = List<Run>()
  if collisions > 0 {
    runs.push(Run { text: " ✕ {collisions} ", style: crowd.collision_style })
  }

  if strides > 0 {
    runs.push(Run { text: " ! {strides} ", style: crowd.stride_style })
  }

  if runs.is_empty() { runs.push(Run { text: "✓", style: Style { color: :green } }) }
  runs
}

fn count_text(app: App) -> Text {
  if app.playhead.set == 0 { return "opening" }
  counts = app.playhead.count()
  is_whole = app.is_playing() or app.playhead.ticks % ticks_per_count == 0
  count = if is_whole { counts.floor().to_fixed(0) } else { counts.to_fixed(2) }
  "count {count}/{app.move().counts} · travel {app.move().total_travel().to_fixed(1)} steps"
}

// The whole show from left to right, with each set's number where the band reaches it.
pub fn timeline(edit frame: Frame, app: App) {
  show = app.show()
  now = timeline_column(app, frame.columns, app.playhead)
  frame.put(0, 0, "─".repeat(frame.columns), faint)
  frame.put(0, 0, "━".repeat(now), Style {})

  var free_from = 0
  for set in 0..show.sets.size {
    number = "{set + 1}"
    arrival = timeline_column(app, frame.columns, Playhead.on_set(show, set))
    column = min(arrival, frame.columns - number.size)
    if column < free_from { continue }
    frame.put(column, 0, number, strong)
    free_from = column + number.size + 1
  }

  for spot in trouble_spots.all(app.chart())
      .sorted_by(each => each.trouble(app.chart()) is :collision(_)) {
    (mark, style) = field_view.mark_for(spot.trouble(app.chart()))
    frame.put(timeline_column(app, frame.columns, spot.playhead(show, app.chart())), 0, mark, style)
  }

  frame.put(now, 0, "●", Style { color: :cyan })
}

fn timeline_column(app: App, columns: Size, head: Playhead) -> Size {
  length = playhead.total_counts(app.show()) * ticks_per_count
  if length == 0 or columns == 0 { 0 } else { head.time(app.show()) * (columns - 1) / length }
}

pub fn whereabouts(app: App) -> Text {
  "{app.cursor.side_to_side()} · {app.cursor.front_to_back(app.show().settings.hashes)}"
}

// Where the nearest marcher bends. A show with any bend keeps this row even when it's blank, so
// that the field doesn't change size as the cursor moves.
pub fn bend_row(app: App) -> Text? {
  if not app.show().sets.any(set => set.routes.any(given => given.route.bend is not none)) {
    return none
  }

  if app.mode is not :browsing { return "" }
  bend = app.move().courses[app.nearest_marcher()].route.bend else return ""
  "◇ {bend.at.side_to_side()} · {bend.at.front_to_back(app.show().settings.hashes)}"
}

pub fn message(app: App) -> List<Run> {
  notice = app.notice else return [Run { text: hint(app), style: faint }]
  [
    Run {
      text: notice.text,
      style: Style { color: if notice.is_warning { :yellow } else { :usual }, bold: true },
    },
  ]
}

fn hint(app: App) -> Text {
  match app.mode {
    :browsing => {
      marcher = app.nearest_marcher()
      who = "{app.chart().roster[marcher]}{if app.is_pinned(marcher) { " (pinned)" } else { "" }}"
      way = app.move().courses[marcher]
      if way.has_route() { return "{who} {route_text(way.route)} · r change · R clear" }
      "{who} · ? help · n new set · l a c b shapes · s spread · space play"
    }
    :dialog(_) => ""
    :pinning(marcher) =>
      "Pin {app.chart().roster[marcher]} to which spot? Enter pin · Tab next spot · Esc cancel"
    :routing(draft) => "{app.chart().roster[draft.marcher]}: {draft_text(draft)} · 0-9 + - · Tab next · b bend · Enter · Esc"
    :drawing(draft) =>
      "{spacing(draft.outline, app.draft_size(draft))} · Enter done · Tab other handle · Esc cancel"
  }
}

// As in "waits 2, bends on 8, arrives on 14".
fn route_text(route: Route) -> Text {
  wait = if route.wait > 0 { "waits {route.wait}, " } else { "" }
  bend = route.bend.map(each => "bends on {each.count}, ") else ""
  "{wait}{bend}arrives on {route.arrival}"
}

// As in "wait 2, bend [8], arrive 14".
fn draft_text(draft: RouteDraft) -> Text {
  bend = draft.route.bend.map(each => " bend {focused(draft, :bend, each.count)},") else ""
  "wait {focused(draft, :wait, draft.route.wait)},{bend} arrive {focused(draft, :arrival, draft.route.arrival)}"
}

fn focused(draft: RouteDraft, which: RouteField, count: Int) -> Text {
  if draft.focus == which { "[{count}]" } else { "{count}" }
}

// As in "line of 8, 2.00 steps apart".
fn spacing(drawn: Outline, count: Size) -> Text {
  [first, second, ..] = drawn.places(count) else return "{drawn.title()} of {count}"
  interval = (first.0 - second.0).hypot(first.1 - second.1) / F64(field.step)
  "{drawn.title()} of {count}, {interval.to_fixed(2)} steps apart"
}

// Each section, with its key and its color. In less room, the chosen one is what's kept.
pub fn legend(app: App, columns: Size) -> List<Run> {
  full = legend_runs(app, is_brief: false)
  if tui.row_width(full) <= columns { return full }
  brief = legend_runs(app, is_brief: true)
  if tui.row_width(brief) <= columns { brief } else { brief.filter(run => run.style.reverse) }
}

fn legend_runs(app: App, is_brief: Bool) -> List<Run> {
  var runs: List<Run> = [Run { text: "0 All", style: Style { reverse: app.section is none } }]
  for index, section in app.show().sections {
    is_chosen = app.section == section.letter
    key = if index < 9 { "{index + 1} " } else { "" }
    name = if is_brief and not is_chosen { "{section.letter}" } else { section.name }
    runs.push(Run { text: "  " })
    runs.push(Run {
      text: "{key}{name}",
      style: Style { color: crowd.section_color(index), reverse: is_chosen },
    })
  }

  runs
}
