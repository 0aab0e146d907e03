// The boxes that open over the field. While one is open, it takes every key.
import extra/term_ui as ui
import extra/tui { Key, Run, Style }
import ./app { App, Dialog, Question }
import ./keys { Command }
import ./sheets

pub fn show(edit app: App, dialog: Dialog) {
  match dialog {
    :prompt(question, _) => prompt(edit app, question)
    :sheet(marcher) => read_sheet(edit app, marcher)
    :setup => set_up(edit app)
    :help => read_help(edit app)
    :quit => confirm_quit(edit app)
    :offer(kept_at) => offer_work(edit app, kept_at)
  }
}

fn prompt(edit app: App, question: Question) {
  ui.dialog("prompt", heading(question), () => {
    if explanation(app, question) is some(text) { ui.text(text) }
    is_entered = edit app.mode is :dialog(:prompt(_, typed)) and ui.text_input("answer", edit typed)
    if is_entered and copy app.mode is :dialog(:prompt(_, answer)) { app.answer(question, answer) }
    if ui.is_pressed(:escape, help: "cancel") { app.close_prompt(question) }
    ui.key_help()
  })
}

table heading(question: Question) -> Str {
  :name_to_add or :new_name(_) => "The section's name"
  :timing(:wait)               => "Wait how many counts?"
  :timing(:arrival)            => "Arrive on which count?"
  :set_to_go_back_to           => "Go back to which set?"
}

fn explanation(app: App, question: Question) -> Text? {
  match question {
    :name_to_add | :new_name(_) => none
    :timing(_) =>
      "For {app.section_title()}, in a move of {app.move().counts.with_noun("count", "counts")}."
    :set_to_go_back_to => "In a new set, after set {app.playhead.set + 1}."
  }
}

fn read_sheet(edit app: App, marcher: Size) {
  text = sheets.sheet(app.title, app.show(), app.chart(), marcher)
  lines = text.lines()
  marchers = app.chart().roster.size
  ui.dialog("sheet", "Sheet", width: :fixed(80), height: :percent(90), () => {
    ui.scroll_list("lines", lines.size, i => ui.label(lines[i]))
    if ui.is_pressed(:left, help: "previous marcher") {
      app.mode = :dialog(:sheet((marcher + marchers - 1) % marchers))
    }

    if ui.is_pressed(:right, help: "next") { app.mode = :dialog(:sheet((marcher + 1) % marchers)) }
    if ui.is_pressed(:enter, help: "find on the field") { app.go_to_marcher(marcher) }
    if ui.is_pressed(:escape, help: "close") { app.mode = :browsing }
    ui.key_help()
  })
}

fn set_up(edit app: App) {
  rows = app.setup_rows()
  ui.dialog("setup", "Band, tempo and limits", width: :fixed(72), () => {
    app.setup_row = ui.list("rows", rows.size, app.setup_row, height: :at_most(14), i => {
      (name, value) = rows[i].describe(app.show())
      ui.row(() => {
        ui.label(name, width: :fixed(28))
        ui.label(value)
      })
    })

    ui.separator()
    ui.label("←→ change (Shift: by 10) · u undo · Esc close", style: Style { dim: true })
    ui.label("a add a section · Enter rename it · x remove it", style: Style { dim: true })
    ui.on_event(event => event is :key(key, mods) and press_in_setup(edit app, key, mods))
  })
}

fn press_in_setup(edit app: App, key: Key, mods: tui.Mods) -> Bool {
  if mods.has_ctrl { return false }
  row = app.setup_rows()[app.setup_row]
  amount = if mods.has_shift { 10 } else { 1 }
  match (key, row) {
    (:right | :char('+'), _) => app.adjust(row, amount)
    (:left | :char('-'), _) => app.adjust(row, -amount)
    (:char('a'), _) => app.ask(:name_to_add)
    (:enter, :section(index)) => app.ask(:new_name(index), app.show().sections[index].name)
    (:char('x'), :section(index)) => app.remove_section(index)
    (:char('u'), _) => app.undo()
    (:char('U'), _) => app.redo()
    (:escape | :char('B'), _) => app.mode = :browsing
    else => return false
  }

  true
}

const help_introduction = """
  The arrows move the cursor, and go five yards with Shift. 1 to 9 choose a
  section, and 0 the whole band. To make a move: press n, choose a section,
  place a shape with l, a, c or b and Enter, and press s. Red ✕ is a
  collision, yellow ! is a long stride, and a pinned marcher is underlined.
  One with a route is blue, and ◇ is their bend.
  """

// Two columns, so that it nearly fits the smallest usual terminal.
fn read_help(edit app: App) {
  half = Command.all.size.ceil_div(2)
  ui.dialog(
    "help",
    "Keys (↑↓ scroll, Esc closes)",
    width: :fixed(80),
    height: :percent(100),
    () => {
      ui.scroll("keys", () => {
        ui.text(help_introduction)
        ui.separator()
        for left in 0..half {
          ui.row(() => {
            help_entry(Command.all[left])
            if Command.all.get(half + left) is some(right) { help_entry(right) }
          })
        }
      })

      if ui.is_pressed(:escape) or ui.is_pressed(:char('?')) or ui.is_pressed(:char('q')) {
        app.mode = :browsing
      }
    },
  )
}

fn help_entry(command: Command) {
  name = if command.key is :char(char) and char != ' ' {
    "{char}"
  } else {
    "{tui.Keystroke { key: command.key }}"
  }

  key = name.pad_start(5)
  runs: List<Run> = [
    Run { text: key, style: Style { bold: true } },
    Run { text: "  {command.help}" },
  ]
  ui.styled_text(runs, wraps: false, width: :fixed(37))
}

fn confirm_quit(edit app: App) {
  ui.dialog("quit", "Save before quitting?", () => {
    if ui.is_pressed(:char('y'), help: "save and quit") {
      (app.mode, app.request) = (:browsing, :save_and_quit)
    }

    if ui.is_pressed(:char('n'), help: "just quit") { app.has_quit = true }
    if ui.is_pressed(:escape, help: "stay") { app.mode = :browsing }
    ui.key_help()
  })
}

fn offer_work(edit app: App, kept_at: Str) {
  ui.dialog("offer", "Restore unsaved work?", width: :fixed(60), () => {
    ui.text("An earlier run left unsaved work on this show.\nIt was kept on {kept_at}.")
    if ui.is_pressed(:char('r'), help: "restore") { app.request = :settle_offer(:restore) }
    if ui.is_pressed(:char('d'), help: "discard") { app.request = :settle_offer(:discard) }
    if ui.is_pressed(:char('l'), help: "leave it for later") or ui.is_pressed(:escape) {
      app.request = :settle_offer(:later)
    }

    ui.key_help()
  })
}
