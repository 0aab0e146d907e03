// These tests run the real main on a simulated machine. Time is simulated too.
import random
import sim
import extra/tui
import server/scenarios {
  HostProcess, becomes_true, main_host, read_file, read_file_bytes, run_command, start_command,
  wait, write_file,
}
import ./keys
import ./keystrokes { ctrl_c, end, enter, escape, left, up }
import ./samples { at, crossing, duet, line }

fn with_machine(scene: fn()) { scenarios.run(main, autostart: false, scene) }

fn screen(app: HostProcess) -> Text {
  var pane = tui.Pane.new(80, 24, 0)
  _ = pane.push(app.terminal_output().bytes)
  pane.frame(0).text()
}

// Types the keys, and waits for the screen to show the text.
fn press(app: HostProcess, keys: Str, expected: Str) {
  app.type_text(keys)
  expect becomes_true(5s, () => screen(app).contains(expected))
}

fn start(arguments: Str) -> HostProcess {
  app = start_command(arguments, has_terminal: true)
  press(app, "", "Set 1/")
  app
}

const leave_full_screen = "\x1b[?1049l"

fn is_terminal_restored(app: HostProcess) -> Bool {
  app.terminal_output().contains(leave_full_screen)
}

fn sets_in(path: Str) -> Int {
  storage.decode(read_file(path) else panic("it's missing")).sets.size
}

fn recovered_file(app: HostProcess) -> Text {
  (_, some(rest)) =
    (app.stderr() + app.terminal_output()).cut_text("recovered/") else panic("it's named")
  "recovered/{rest.cut_text(".json").0}.json"
}

test "a show is saved, and reopens as it was" with scenarios {
  with_machine(() => {
    first = start("fall.json --demo")
    press(first, ">+", "fall*")
    press(first, "w", "Saved.")
    first.type_text("q")
    expect first.wait_for_exit(5s) == 0 and is_terminal_restored(first)

    press(start("fall.json"), ">", "count 17/17")
  })
}

test "quitting asks about unsaved edits" with scenarios {
  with_machine(() => {
    app = start("")
    press(app, each("nq", "n{ctrl_c}", "n?{ctrl_c}"), "Save before quitting?")
    answer = each("y", "n")
    app.type_text(answer)
    expect app.wait_for_exit(5s) == 0
    expect (read_file("show.json") is not none) == (answer == "y") and kept_shows().is_empty()
  })
}

test "two directors who save one file at once don't overwrite each other unawares" with scenarios {
  with_machine(() => {
    (ann, bob) = (start(""), start(""))
    ann.type_text("nw")
    bob.type_text("nnw")
    expect becomes_true(5s, () => [ann, bob].all(app => screen(app).contains("aved")))

    (loser, sets) = if sets_in("show.json") == 2 { (bob, 3) } else { (ann, 2) }
    expect screen(loser).contains(changed_elsewhere)
    press(loser, "W", "Saved.")
    expect sets_in("show.json") == sets
  })
}

const changed_elsewhere = "something else has changed the file"

test "W overwrites only the changes that it has warned of" with scenarios {
  with_machine(() => {
    write_file("show.json", storage.encode(Show.starter()))
    (ann, bob) = (start(""), start(""))
    press(ann, "nnnW", "Saved.")
    press(bob, "W", changed_elsewhere)
    expect sets_in("show.json") == 4

    press(ann, "n", "Added set 5")
    press(ann, "w", "Saved.")
    press(bob, "g", "? help")
    press(bob, "W", changed_elsewhere)
    expect sets_in("show.json") == 5

    press(bob, "W", "Saved.")
    expect sets_in("show.json") == 1
  })
}

// What a director knows of the show's file: the text that they last opened or saved, and any that
// they've been warned of since.
type Knowledge { shown: Show, seen: Text, warned_of: Text? = none }

// Presses a key that saves. Someone else's change may only go if W follows a warning of it.
fn Knowledge.try_saving(edit self, app: HostProcess, key: Str) {
  (found, own) = (read_file("show.json"), storage.encode(@shown))
  is_safe = found is none or found == @seen or found == own
  app.type_text(key)
  wait(1s)
  if is_safe or (key == "W" and found == @warned_of) {
    expect screen(app).contains("Saved.") and read_file("show.json") == own
    (@seen, @warned_of) = (own, none)
  } else {
    expect screen(app).contains(changed_elsewhere) and read_file("show.json") == found
    @warned_of = found
  }
}

test "whoever changes the file and whenever, nobody overwrites that before they're warned of it"
    with scenarios {
  var rng = random.new(each(0..4))
  first = duet([line(0, 0, 20, 0)])
  var directors = List.filled(2, Knowledge { shown: first, seen: storage.encode(first) })
  with_machine(() => {
    write_file("show.json", storage.encode(first))
    copies = [start(""), start("")]
    for _ in 0..60 {
      who = rng.below(2)
      match rng.below(10) {
        0 => write_file("show.json", ["notes", "", storage.encode(first)][rng.below(3)])
        1 => main_host().edit_disk(disk => { _ = disk.files.swap_remove("show.json") })
        2 | 3 => {
          copies[who].type_text("n")
          directors[who].shown = directors[who].shown.after(:copy_set(0))
        }
        else => directors[who].try_saving(copies[who], ["w", "W", "W"][rng.below(3)])
      }
    }
  })
}

test "saving on the way out doesn't overwrite someone else's file either" with scenarios {
  with_machine(() => {
    app = start("")
    press(app, "nw", "Saved.")

    // The program's own last save isn't someone else's.
    press(app, "n", "show*")
    press(app, "w", "Saved.")
    expect sets_in("show.json") == 3

    write_file("show.json", "someone else's")
    press(app, "nqy", changed_elsewhere)
    expect app.exit_code() is none and read_file("show.json") == "someone else's"
  })
}

test "a save that fails is reported, and the program stays open" with scenarios {
  with_machine(() => {
    app = start("missing/show.json")
    press(app, "nqy", "Not saved")
    expect app.exit_code() is none and screen(app).contains("show*")
  })
}

test "unsaved work outlives a signal" with scenarios {
  with_machine(() => {
    app = start("")
    press(app, "n", "Set 2/2")
    app.signal(each(:term, :hup))
    expect app.wait_for_exit(10s) is not none and is_terminal_restored(app)

    expect sets_in(recovered_file(app)) == 2
    expect read_file("show.json") is none
  })
}

test "unsaved work outlives Ctrl-C in a dialog" with scenarios {
  with_machine(() => {
    app = start("")
    press(app, "nq", "Save before quitting?")
    app.type_text(ctrl_c)
    expect app.wait_for_exit(10s) == 130 and sets_in(recovered_file(app)) == 2
  })
}

// The shows that are in recovered/, at any depth.
fn kept_shows() -> List<Show> {
  main_host().edit_disk(disk => disk.files.filter_map((path, bytes) => {
    if not path.starts_with("recovered/") or not path.ends_with(".json") { return none }
    storage.decode(bytes.utf8_lossy()) catch _ { panic("{path} is damaged") }
  }))
}

fn save_demo(path: Str) { write_file(path, storage.encode(demo.demo_show())) }

fn kill(app: HostProcess) {
  app.signal(:kill)
  expect app.wait_for_exit(5s) is not none
}

test "unsaved work outlives kill -9" with scenarios {
  with_machine(() => {
    save_demo("fall.json")
    app = start("fall.json")
    press(app, "n", "Set 2/5")
    wait(5s)
    kill(app)
    expect kept_shows().map(kept => kept.sets.size) == [5]
    expect read_file("fall.json") == storage.encode(demo.demo_show())
  })
}

// What these keys should leave on the screen and in the show's file, worked out with no disk.
fn after_typing(first: Show, typed: Str) -> (Show, Show) {
  var model = App.new(first), saved = first
  for char in typed.chars {
    _ = keys.press(edit model, :char(char), :plain, 0s)
    if char == 'w' { saved = model.show() }
  }

  (model.show(), saved)
}

test "however it's stopped, just the unsaved work is kept, and only a save writes the show"
    with scenarios {
  // A scene is slow, so a seed that's a parameter would get only a few values.
  (seed, stop) = (each(0..14), each(0..4))
  var rng = random.new(seed), edits = ""
  for _ in 0..=rng.below(12) { edits.push("nnD+<uuUw"[rng.below(9)]) }
  last_key = ["", "?", "B", "i", "l", " ", "p"][seed % 7]
  first = duet([line(0, 0, 20, 0), line(0, 8, 20, 8)])
  (shown, saved) = after_typing(first, edits)

  with_machine(() => {
    write_file("show.json", storage.encode(first))
    app = start("")
    app.type_text(edits + last_key)
    wait(5s)
    match stop {
      0 => app.signal(:kill)
      1 => app.signal(:hup)
      2 => app.close_input()
      else => scenarios.power_loss()
    }

    expect app.wait_for_exit(5s) is not none
    expect read_file("show.json") == storage.encode(saved)
    expect kept_shows() == if shown == saved { [] } else { [shown] }
  })
}

const question = "Restore unsaved work?"

fn start_and_answer(path: Str, key: Str, expected: Str) -> HostProcess {
  app = start(path)
  press(app, "", question)
  press(app, key, expected)
  app
}

test "work that was kept at a hangup is offered when the show is next opened" with scenarios {
  with_machine(() => {
    save_demo("fall.json")
    app = start("fall.json")
    press(app, "n", "Set 2/5")
    app.signal(:hup)
    expect app.wait_for_exit(5s) is not none

    kill(start_and_answer("fall.json", "r", "fall* ■ Set 1/5"))
    _ = start_and_answer("fall.json", "r", "fall* ■ Set 1/5")
  })
}

// Presses n, and kills the program once the new set should have been kept.
fn leave_new_set(path: Str) {
  app = start(path)
  if screen(app).contains(question) { press(app, "l", "for a later start") }
  press(app, "n", "Added set 2")
  wait(5s)
  kill(app)
}

fn quit(app: HostProcess, typed: Str) {
  app.type_text(typed)
  expect app.wait_for_exit(5s) == 0
}

fn expect_no_question(path: Str, header: Str) {
  app = start(path)
  expect screen(app).contains(header) and not screen(app).contains(question)
  quit(app, "q")
}

test "restoring is one edit, and once it's saved nothing is asked" with scenarios {
  with_machine(() => {
    save_demo("fall.json")
    leave_new_set("fall.json")
    app = start_and_answer("fall.json", "r", "fall* ■ Set 1/5")
    press(app, "u", "fall ■ Set 1/4")
    press(app, "U", "fall* ■ Set 1/5")
    quit(app, "wq")
    expect_no_question("fall.json", "fall ■ Set 1/5")
    expect kept_shows().is_empty()
  })
}

// Kills a run that saved one set and added two, and restores those in another.
fn restore_three_sets() -> HostProcess {
  crashed = start("")
  press(crashed, "wnn", "Set 3/3")
  wait(5s)
  kill(crashed)
  start_and_answer("", "r", "Set 1/3")
}

test "work whose restore is undone outlasts saving and quitting" with scenarios {
  with_machine(() => {
    quit(restore_three_sets(), each("uq", "uwq", "unwq", "unqy", "unqn", "uUuq"))
    _ = start_and_answer("", "r", "show* ■ Set 1/3")
  })
}

test "work whose restore stands, or is redone, goes at a save or a quit" with scenarios {
  with_machine(() => {
    (typed, sets) = each(("uUwq", 3), ("qn", 1), ("uwUqn", 1))
    quit(restore_three_sets(), typed)
    expect sets_in("show.json") == sets and kept_shows().is_empty()
    expect_no_question("", "Set 1/{sets}")
  })
}

test "routes come back after a save, and after kill -9" with scenarios {
  with_machine(() => {
    write_file("fall.json", storage.encode(crossing(at(0, 24), at(0, 32))))
    first = start("fall.json")
    press(first, ">1A8{enter}2h8{enter}", "a wait of 8")
    second = if each(true, false) {
      quit(first, "wq")
      start("fall.json")
    } else {
      wait(5s)
      kill(first)
      start_and_answer("fall.json", "r", "Restored")
    }

    press(second, ">", "A1 arrives on 8")
    press(second, up, "B1 waits 8, arrives on 16")
    press(second, "t", "No collisions")
  })
}

test "work that's left for later outlasts a save, until it's discarded" with scenarios {
  with_machine(() => {
    save_demo("fall.json")
    leave_new_set("fall.json")
    quit(start_and_answer("fall.json", each("l", escape), "for a later start"), ">+wq")
    app = start_and_answer("fall.json", "d", "Discarded")
    press(app, ">", "fall ■ Set 2/4")
    expect screen(app).contains("count 17/17")
    kill(app)
    expect_no_question("fall.json", "Set 1/4")
  })
}

test "work on a show that was never saved is offered too" with scenarios {
  with_machine(() => {
    leave_new_set("new.json")
    quit(start_and_answer("new.json", "r", "new* ■ Set 1/2"), "qn")
    expect_no_question("new.json", "Set 1/1")
    expect read_file("new.json") is none
  })
}

test "one show's work isn't offered for another of the same name" with scenarios {
  with_machine(() => {
    save_demo("2026/fall.json")
    write_file("2027/fall.json", storage.encode(Show.starter()))
    leave_new_set("2026/fall.json")
    expect_no_question(each("2027/fall.json", "fall.json", "2026.json", "2026/fall"), "Set 1/1")
    _ = start_and_answer("./2026/fall.json", "r", "Set 1/5")
  })
}

test "work that's the same as the saved show isn't offered" with scenarios {
  with_machine(() => {
    leave_new_set("show.json")
    quit(start_and_answer("show.json", "l", "for a later start"), "nwq")
    expect_no_question("show.json", "Set 1/2")
  })
}

test "the question says when the work was kept, and Ctrl-C doesn't answer it" with scenarios {
  with_machine(() => {
    app = start("")
    wait(10m)
    app.type_text("n")
    kept_at = zone.format("%Y-%m-%d at %H:%M:", main_host().run_function(() => Clock.now()))
    wait(10m)
    kill(app)

    next = start("")
    expect screen(next).contains("It was kept on {kept_at}")
    next.type_text(ctrl_c)
    expect next.wait_for_exit(5s) == 130 and kept_shows().size == 1
  })
}

test "kept work that can't be read is named and left alone, and hides no other" with scenarios {
  with_machine(() => {
    leave_new_set("fall.json")
    (path, damaged) = ("recovered/fall/1-0000abcd.json", each("".bytes, "\{".bytes, not_text[..]))
    write_file(path, damaged)
    app = start("fall.json")
    expect screen(app).contains("Can't read") and screen(app).contains(path)
    press(app, "r", "Set 1/2")
    quit(app, "wq")
    expect screen(start("fall.json")).contains(path) and read_file_bytes(path) == damaged
  })
}

test "a show that the director or an older version put in recovered/ opens, and isn't offered"
    with scenarios {
  with_machine(() => {
    path = each("recovered/fall-1799000000000.json", "recovered/fall/2026-10.json")
    save_demo(path)
    expect_no_question("fall.json", "Set 1/1")
    expect_no_question(path, "Set 1/4")
  })
}

test "--sheets uses the saved show, and leaves kept work alone" with scenarios {
  with_machine(() => {
    save_demo("fall.json")
    leave_new_set("fall.json")
    expect run_command("fall.json --sheets")
      == scenarios.CommandResult { stdout: "Wrote 64 sheets to sheets/fall/.\n" }
    expect sets_on_sheet("sheets/fall/") == 4
    _ = start_and_answer("fall.json", "r", "Set 1/5")
  })
}

test "a copy that's running keeps its work to itself, whatever another does" with scenarios {
  with_machine(() => {
    // Its work is its own, or else it has been offered that work or has restored it.
    answer = each("n", "", "r")
    if answer != "n" { leave_new_set("show.json") }
    ann = start("")
    press(ann, answer, if answer == "" { question } else { "show*" })

    bob = start("")
    expect not screen(bob).contains("work")
    quit(bob, each("nnqn", "nuq", "nnwq"))
    kill(ann)
    _ = start_and_answer("show.json", "r", "show* ■ Set 1/2")
  })
}

test "work that a running copy has left for later is offered to another" with scenarios {
  with_machine(() => {
    leave_new_set("show.json")
    _ = start_and_answer("show.json", "l", "for a later start")
    _ = start_and_answer("show.json", "r", "Set 1/2")
  })
}

test "so is work whose restore it has undone, until that's redone" with scenarios {
  with_machine(() => {
    ann = restore_three_sets()
    press(ann, "u", "Undone")
    quit(start_and_answer("", "l", "for a later start"), "q")
    press(ann, "U", "Redone")
    expect_no_question("", "Set 1/1")
    expect kept_shows().size == 1
  })
}

test "redoing a restore doesn't take the work from a copy that has restored it since"
    with scenarios {
  with_machine(() => {
    ann = restore_three_sets()
    press(ann, "u", "Undone")
    bob = start_and_answer("", "r", "Set 1/3")
    quit(ann, "Uqn")
    expect kept_shows().size == 1
    quit(bob, "uq")
    _ = start_and_answer("", "r", "Set 1/3")
  })
}

test "redoing a restore keeps the work again, if another copy has discarded it" with scenarios {
  with_machine(() => {
    ann = restore_three_sets()
    press(ann, "u", "Undone")
    quit(start_and_answer("", "d", "Discarded"), "q")
    press(ann, "U", "Redone")
    kill(ann)
    _ = start_and_answer("", "r", "Set 1/3")
  })
}

test "copies that start and edit at once take nothing from one another" with scenarios {
  with_machine(() => {
    copies = simulate(only: [], () => {
      (ann, bob) = (start_command("", has_terminal: true), start_command("", has_terminal: true))
      press(ann, "", "Set 1/1")
      ann.type_text("nn")
      bob.type_text("nnn")
      cat = start("")
      wait(5s)
      [ann, bob, cat]
    })

    expect copies.all(app => not screen(app).contains("work"))
    for app in copies { kill(app) }
    expect kept_shows().map(kept => kept.sets.size).sorted() == [3, 4]
  })
}

fn keep_sets(take keeper: Keeper, sets: Size) {
  work = Frozen.of(duet(List.filled(sets, line(0, 0, 20, 0))))
  _ = keeper.keep(work) catch e { panic("it wasn't kept: {e}") }
}

// The program without its screen, so that a simulation has time for many orders.
fn keep_or_find() -> u8 {
  var keeper = Keeper.new(ShowFolder.of("show.json"))
  if Env.args().is_empty() {
    Console.print("{keeper.find(Show.starter()) == recovery.Found {}}")
  } else {
    for sets in 1..=4 { keep_sets(keeper, sets) }
    _ = tasks.sleep(1h)
  }

  0
}

test "a running copy's work is never free for another to find" with scenarios {
  scenarios.run(keep_or_find, autostart: false, () => simulate(only: [], () => {
    _ = start_command("keep")
    for _ in 0..4 { expect run_command("").stdout == "true\n" }
  }))
}

test "a running copy's work isn't offered, at whatever point in a start it's replaced"
    with scenarios {
  with_machine(() => {
    keeper = Keeper.new(ShowFolder.of("show.json"))
    main_host().run_function(() => keep_sets(keeper, 1))
    operation = each(1..=20)
    (app, replaced) = sim.pause_at_file_operation(
      operation,
      1m,
      () => start(""),
      _ => main_host().run_function(() => keep_sets(keeper, 2)),
    )
    if operation == 20 { expect replaced is none }  // So no operation was left out.
    expect not screen(app).contains("work")
  })
}

// One show, by the rules for kept work in NOTES.md and README.md. Each version of it is told by the
// counts into its set 2.
type Ledger { saved: Int = 8, left: List<Int> = [] }  // What was left last is last.

fn shows_counts(app: HostProcess, counts: Int) -> Bool {
  app.type_text(end)
  wait(1s)
  screen(app).contains("count {counts}/{counts} ")
}

// Opens the show, answers any question, makes a few edits and stops, all as `rng` chooses.
fn Ledger.visit(edit self, path: Str, edit rng: random.Rng) {
  app = start(path)
  offered = @left.find_last_where(counts => counts != @saved)
  expect screen(app).contains(question) == (offered is not none)

  var versions: List<Int> = [@saved], restored: Size? = none
  if offered is some(index) {
    answer = "rrdl"[rng.below(4)]
    app.type_bytes([answer])
    if answer == 'd' { _ = @left.remove(index) }
    if answer == 'r' {
      versions.push(@left[index])
      restored = index
    }
  }

  // The restore is undone at position 0, and an edit there means that it can't be redone.
  var position = versions.size - 1
  expect shows_counts(app, versions[position])
  for _ in 0..rng.below(6) {
    key = "++}uuuUw"[rng.below(8)]
    app.type_bytes([key])
    if key == 'u' {
      position = max(position - 1, 0)
    } else if key == 'U' {
      position = min(position + 1, versions.size - 1)
    } else if key == 'w' {
      @saved = versions[position]
      if position > 0 and restored.take() is some(index) { _ = @left.remove(index) }
    } else {
      if position == 0 { restored = none }
      versions.truncate(position + 1)
      versions.push(versions[position] + if key == '+' { 1 } else { 4 })
      position += 1
    }

    expect shows_counts(app, versions[position])
  }

  shown = versions[position]
  if position == 0 { restored = none }
  if rng.below(4) == 0 {
    app.type_text("qn")
    if restored is some(index) { _ = @left.remove(index) }
  } else {
    wait(4s)
    if rng.below(2) == 0 { app.signal(:hup) } else { scenarios.power_loss() }
    if shown != @saved and restored.map(index => @left[index]) != shown { @left.push(shown) }
  }

  expect app.wait_for_exit(5s) is not none
}

test "over many runs on two shows, each is offered just its own work, newest first" with scenarios {
  var rng = random.new(each(0..8)), ledgers = [Ledger {}, Ledger {}]
  paths = ["fall.json", "2026/fall.json"]
  with_machine(() => {
    for path in paths {
      write_file(path, storage.encode(duet(List.filled(2, line(0, 0, 20, 0)))))
    }

    for _ in 0..16 {
      which = rng.below(2)
      ledgers[which].visit(["", "./"][rng.below(2)] + paths[which], edit rng)
      expect kept_shows().map(kept => kept.sets[1].counts).sorted()
        == (ledgers[0].left + ledgers[1].left).sorted()
    }
  })
}

const cant_keep = "Unsaved work can't be kept"

test "if work can't be kept, the screen warns in any dialog, and the show can still be saved"
    with scenarios {
  with_machine(() => {
    write_file("recovered", "not a folder")
    app = start("")
    expect not screen(app).contains("recovered")
    press(app, "n", cant_keep)
    expect screen(app).contains("Set 2/2") and screen(app).contains("Added set 2")

    (key, opened) = each(("?", "Keys ("), ("i", "F4 (Flutes)"), ("B", "Tempo"), ("q", "just quit"))
    press(app, key, opened)
    expect screen(app).contains(cant_keep)
    app.type_text(escape)
    wait(1s)
    press(app, "nw", "Saved.")
    expect sets_in("show.json") == 3 and not screen(app).contains("recovered")
    expect read_file("recovered") == "not a folder"
  })
}

test "a full disk leaves what was kept, and the rest follows when there's room" with scenarios {
  with_machine(() => {
    app = start("")
    press(app, "n", "Set 2/2")
    main_host().edit_disk(disk => { disk.free_bytes = 0 })
    press(app, "n", cant_keep)
    expect kept_shows().map(kept => kept.sets.size) == [2]

    main_host().edit_disk(disk => { disk.free_bytes = 1 << 20 })
    wait(5s)
    expect kept_shows().map(kept => kept.sets.size) == [3] and not screen(app).contains(cant_keep)
  })
}

test "a file that isn't a show is left alone" with scenarios {
  with_machine(() => {
    write_file("list.txt", "milk")
    result = run_command("list.txt")
    expect result.exit_code == 1 and result.stderr.contains("isn't a show")
    expect read_file("list.txt") == "milk"
  })
}

test "Ctrl-C isn't a success" with scenarios {
  with_machine(() => {
    app = start("")
    app.type_text(ctrl_c)
    expect app.wait_for_exit(5s) == 130
  })
}

test "it says so if there's no terminal" with scenarios {
  with_machine(() => {
    result = run_command("")
    expect result.exit_code == 1 and result.stderr.contains("can't use the terminal")
  })
}

test "each marcher gets a sheet, and one who has left doesn't" with scenarios {
  with_machine(() => {
    expect run_command("fall.json --sheets").exit_code == 1
    expect run_command("fall.json --sheets --demo").stdout == "Wrote 64 sheets to sheets/fall/.\n"
    expect (read_file("sheets/fall/T16.txt") else "").contains("Set 4: move 32 counts")

    fall = App.new(demo.demo_show())
    for marcher, label in fall.chart().roster {
      expect read_file("sheets/fall/{label}.txt")
        == sheets.sheet("fall", fall.show(), fall.chart(), marcher)
    }

    write_file("sheets/fall/T17.txt", old_sheet)
    write_file("sheets/fall/notes.txt", "the director's own")
    press(start("fall.json"), "E", "Wrote 64 sheets")
    expect read_file("sheets/fall/T17.txt") is none
      and read_file("sheets/fall/notes.txt") is not none
  })
}

test "writing sheets doesn't delete the director's notes, though they're named like one"
    with scenarios {
  with_machine(() => {
    write_file("sheets/fall/V2.txt", "Ideas for the second version")
    expect run_command("fall.json --sheets --demo").exit_code == 0
    expect read_file("sheets/fall/V2.txt") == "Ideas for the second version"
  })
}

// Writes a show's sheets, and returns the folder that the message names.
fn write_sheets(path: Str) -> Text {
  (_, some(folder)) =
    run_command("{path} --sheets").stdout.cut_text(" to ") else panic("it's named")
  folder.trim_suffix(".\n")
}

fn sets_on_sheet(folder: Str) -> Int {
  (read_file("{folder}T1.txt") else panic("it's missing")).count("\nSet ")
}

test "this year's sheets don't replace last year's" with scenarios {
  with_machine(() => {
    save_demo("2026/fall.json")
    write_file("2027/fall.json", storage.encode(Show.starter()))
    (last_year, this_year) = (write_sheets("2026/fall.json"), write_sheets("2027/fall.json"))
    expect sets_on_sheet(last_year) == 4 and sets_on_sheet(this_year) == 1
    expect (last_year, this_year) == ("sheets/2026/fall/", "sheets/2027/fall/")

    press(start("./2026/fall.json"), "E", "Wrote 64 sheets to sheets/2026/fall/.")
  })
}

// Writes the sheets of a new show, which is told from the others by its tempo.
fn write_another(edit folders: Map<Text, Text>, path: Str) {
  var made = duet([line(0, 0, 20, 0)])
  made.settings.tempo = folders.size + 1
  write_file(path, storage.encode(made))
  folders[path] = write_sheets(path)
}

test "whatever their files are called, no show's sheets change another's" with scenarios {
  with_machine(() => {
    var paths = List<Text>(), folders = Map<Text, Text>()
    for folder in ["", "a/", "a/T1.txt/", "a/b/", "/tmp/", "tmp/", "../"] {
      for name in ["a.json", "fall", "fall.json", "fall.txt", "fall.txt.json", ".json", "..json"] {
        paths.push("{folder}{name}")
      }
    }

    if each(false, true) { paths.reverse() }
    for path in paths { write_another(edit folders, path) }

    // A show may also be named after the folder that another was given.
    for folder in folders.values() {
      path = "{folder.trim_prefix("sheets/").trim_suffix("/")}.json"
      if not folders.has(path) { write_another(edit folders, path) }
    }

    for index, folder in folders.values() {
      expect (read_file("{folder}T1.txt") else "").contains("The tempo is {index + 1}.")
    }

    expect folders["fall.txt.json"] == "sheets/fall.txt/"
    expect write_sheets("./fall.json") == "sheets/fall/"
  })
}

const not_text: [u8; 2] = [0xff, 0xfe]

// As it was written before this run, by this version or an earlier one.
const old_sheet = """
  T17 (Trumpets), fall
  Side 1 is on the director's left, and inside is toward the 50.
  Steps are 8 to 5. The hashes are high school. The tempo is 120.

  Set 1: opening
    On the 50
    On the front hash

  """

test "whatever a file is called, writing sheets only replaces or removes one that's a sheet"
    with scenarios {
  with_machine(() => {
    // The name is a marcher's, one that a marcher could have had, or one that none could.
    name = each("F1.txt", "D8.txt", "T17.txt", "Z999.txt", "T01.txt", "notes.txt")
    (is_in_band, could_be) = (name is "F1.txt" | "D8.txt", name is not "T01.txt" | "notes.txt")
    own = each("Ideas".bytes, "F1 (Flutes), fall\nNeeds new shoes".bytes, not_text[..])
    path = "sheets/fall/{name}"

    write_file(path, own)
    result = run_command("fall.json --sheets --demo")
    expect read_file_bytes(path) == own

    // Either all of the sheets are written, or none is and the director is told what's in the way.
    expect result.exit_code == if is_in_band { 1 } else { 0 }
    expect result.stderr.contains(name) == is_in_band
    expect (read_file("sheets/fall/T1.txt") is none) == is_in_band

    // A power cut can leave a sheet empty.
    write_file(path, each(old_sheet, ""))
    expect run_command("fall.json --sheets --demo").exit_code == 0
    expect (read_file(path) is none) == (could_be and not is_in_band)
    expect (read_file(path) else "").contains("Set 4:") == is_in_band
  })
}

test "in the middle of a shape, a pin or a route, no key saves, undoes or quits" with scenarios {
  with_machine(() => {
    app = start("")
    press(app, "n" + each("l", "p", "r"), "Esc")
    for key in ["w", "u", "q"] {
      press(app, key, "First press Enter to finish, or Esc to cancel.")
      press(app, "g", "Tab")  // This clears the message, so that the next key has to repeat it.
    }

    press(app, escape, "? help")
    expect screen(app).contains("Set 2/2") and read_file("show.json") is none
  })
}
