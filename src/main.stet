// drill [FILE]
//
// Designs marching band drill on a field that fills the terminal.
import cli
import io
import screen_io { ScreenIo }
import system
import tasks
import terminal
import zone
import extra/term_ui as ui
import ./app { Answer, App }
import ./band
import ./demo
import ./recovery { Keeper }
import ./sheets
import ./show { Show }
import ./show_folder { ShowFolder }
import ./storage { IfChanged, ShowFile }
import ./view

// Designs marching band drill. The show is kept in FILE, or else in show.json.
data Options {
  file: cli.File?,
  demo: Bool,    // if FILE doesn't exist yet, start from a sample show
  sheets: Bool,  // write each marcher's sheet under sheets/, and exit
}

Options is cli.Cli { file as "FILE" }

type State { app: App, file: ShowFile, folder: ShowFolder, keeper: Keeper }

// After a signal such as SIGTERM, the edit in hand has to finish before unsaved work can be kept.
// In a large enough show it would outlast any limit.
const time_to_stop = forever

// How often to see that the work is still kept, or to try again if it couldn't be.
const keeping_interval = 2s

// Saving and discarding are only done on request, never while keeping work or on the way out.
claim before ShowFile.save inside serve_request { true }
claim before Keeper.discard_offered inside serve_request { true }

// Does what a key has asked for, where that needs the disk.
fn serve_request(edit state: State) {
  claim before ShowFile.save {
    old state.app.request is some(:save | :overwrite | :save_and_quit)
  }

  claim before Keeper.discard_offered { old state.app.request is some(:settle_offer(:discard)) }

  match state.app.request.take() else return {
    :save => _ = save(edit state, if_changed: :refuse)
    :overwrite => _ = save(edit state, if_changed: :overwrite_if_warned)
    :save_and_quit => if save(edit state, if_changed: :refuse) { state.app.has_quit = true }
    :settle_offer(answer) => settle_offer(edit state, answer)
    :write_sheets => {
      report = write_all_sheets(state) catch e {
        return state.app.warn("Can't write the sheets: {e}")
      }

      state.app.tell(report)
    }
  }
}

fn write_all_sheets(state: State) -> Text {
  sheets.write_all(state.folder, state.app.title, state.app.show(), state.app.chart())
}

fn save(edit state: State, if_changed: IfChanged) -> Bool {
  state.file.save(state.app.show(), if_changed) catch e {
    match e {
      storage.ChangedElsewhere(_) =>
        state.app.warn("Not saved: something else has changed the file. Press W to overwrite it.")
      io.Error(problem) => state.app.warn("Not saved: {problem}")
    }

    return false
  }

  state.app.mark_saved()
  state.keeper.discard_restored() catch e {
    state.app.warn("Saved, but can't remove kept work: {e}")
  }

  true
}

fn offer_kept_work(edit state: State) {
  claim io.remove never called and io.rename never called

  found = state.keeper.find(state.app.show())
  if not found.unreadable.is_empty() {
    state.app.warn("Can't read this kept work, and left it alone: {found.unreadable.join(", ")}")
  }

  work = found.newest else return
  local = zone.local(system.time_zone()) catch _ { zone.Zone.new_utc() }
  state.app.open_dialog(:offer(local.format("%Y-%m-%d at %H:%M:%S %Z", work.kept_at)))
}

fn settle_offer(edit state: State, answer: Answer) {
  state.app.mode = :browsing
  match answer {
    :restore => state.app.restore(state.keeper.restore_offered())
    :discard => {
      state.keeper.discard_offered() catch e {
        return state.app.warn("Can't discard the work: {e}")
      }

      state.app.tell("Discarded the unsaved work.")
    }
    :later => {
      state.keeper.leave_offered()
      state.app.tell("Left the unsaved work for a later start.")
    }
  }
}

// This follows each edit at once. A timer wouldn't do, since the next edit can take many seconds.
fn keep_unsaved_work(edit state: State, is_due: Bool) {
  unsaved = state.app.unsaved_work()
  if unsaved == state.keeper.latest and not is_due { return }
  state.app.standing_warning = none
  if unsaved is some(work) {
    _ = state.keeper.keep(work) catch e {
      state.app.standing_warning = "Unsaved work can't be kept, so save often: {e}"
    }
  } else {
    state.keeper.withdraw() catch e { state.app.standing_warning = "Can't remove kept work: {e}" }
  }
}

// Takes over the terminal, runs the view until it ends, and then puts the terminal back.
fn run_on_screen(edit state: State) -> ui.Ending {
  options = ui.Options { uses_mouse: false, uses_alt: false }
  (ending, received) = terminal.full_screen(time_to_stop, screen => with ScreenIo = screen.io() {
    ui.run(edit state, options, (edit draft, edit provider) => with ui.View = edit provider {
      // This notices a signal, so that keys that are still waiting don't hold up the exit.
      if not tasks.yield_now() { return }
      view.screen(edit draft.app)
      draft.keeper.sync_restore(is_standing: draft.app.has_standing_restore())
      serve_request(edit draft)
      is_at_stake = draft.keeper.latest is not none or draft.app.standing_warning is not none
      keep_unsaved_work(edit draft, is_due: is_at_stake and ui.every("keep", keeping_interval))
    })
  })

  // If a signal stopped the program, it exits by that signal once main has returned.
  if received is some(signal) { Signals.exit_with_signal(signal) }
  ending
}

// A signal may have cut short the keeping of the last edit.
fn rescue_unsaved_work(edit state: State) {
  work = state.app.unsaved_work() else return withdraw_kept_work(edit state)
  path = state.keeper.keep(work) catch e {
    Console.print(storage.encode(work.value))
    return Log.line("drill: the unsaved show is printed above, since it couldn't be kept: {e}")
  }

  Log.line("drill: the unsaved show is in {path}")
}

fn withdraw_kept_work(edit state: State) {
  state.keeper.withdraw() catch e { Log.line("drill: can't remove kept work: {e}") }
}

fn main() -> u8 {
  // Unless the director chose to quit, the screen never closes without a try at keeping their work.
  claim after run_on_screen returned :interrupted { rescue_unsaved_work called }
  claim after run_on_screen failed _ { rescue_unsaved_work called }

  // Restored work stays until a save has succeeded, or the director has chosen to quit.
  claim before Keeper.discard_restored { ShowFile.save returned _ or run_on_screen returned :quit }

  options = cli.read<Options>("drill") catch e { return cli.report(e) }
  path: Path = if options.file is some(named) { named.path() } else { "show.json" }
  spelling = options.file?.text() else "show.json"
  (file, saved) = storage.open(path) catch e {
    return match e {
      band.Refusal(refusal) =>
        io.report(1, "drill: {path} isn't a show: {system.unquoted_line(refusal.reason)}")
      io.Error(problem) => io.report(1, "drill: {problem}")
    }
  }

  if options.sheets and saved is none and not options.demo {
    return io.report(1, "drill: there's no show in {path}")
  }

  first = saved else (if options.demo { demo.demo_show() } else { Show.starter() })
  folder = ShowFolder.of(spelling)
  var state = State {
    app: App.new(first, storage.title_of(spelling)),
    file,
    folder,
    keeper: Keeper.new(folder),
  }

  if options.sheets {
    report = write_all_sheets(state) catch e {
      return io.report(1, "drill: can't write the sheets: {e}")
    }

    Console.print(report)
    return 0
  }

  offer_kept_work(edit state)
  ending = run_on_screen(edit state) catch e {
    rescue_unsaved_work(edit state)
    return io.report(1, "drill: can't use the terminal: {e}")
  }

  if ending is :quit {
    withdraw_kept_work(edit state)
    state.keeper.discard_restored() catch e { Log.line("drill: can't remove kept work: {e}") }
    return 0
  }

  rescue_unsaved_work(edit state)
  130  // as a shell reports Ctrl-C
}
