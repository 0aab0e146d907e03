// These tests run the real main on a simulated machine, where time is simulated too. They cover
// starting and quitting. The rest are in saving, keeping, restoring, copies and writing_sheets.
import random
import sim
import server/scenarios {
  HostProcess, main_host, read_file, read_file_bytes, run_command, start_command, wait, write_file,
}
import ./keys
import ./keystrokes { ctrl_c, end, escape }
import ./machine {
  expect_no_question, is_terminal_restored, kept_shows, kill, leave_new_set, not_text, press,
  question, quit, save_demo, screen, sets_in, start, start_and_answer,
}
import ./samples { duet, line }

pub fn with_machine(scene: fn()) { scenarios.run(main, autostart: false, scene) }

fn recovered_file(app: HostProcess) -> Text {
  (_, some(rest)) =
    (app.stderr() + app.terminal_output()).cut_text("recovered/") else panic("it's named")
  "recovered/{rest.cut_text(".json").0}.json"
}

test "quitting asks about unsaved edits" with scenarios {
  with_machine(() => {
    app = start("")
    press(app, each("nq", "n{ctrl_c}", "n?{ctrl_c}"), "Save before quitting?")
    answer = each("y", "n")
    app.type_text(answer)
    expect app.wait_for_exit(5s) == 0
    expect (read_file("show.json") is not none) == (answer == "y") and kept_shows().is_empty()
  })
}

test "unsaved work outlives a signal" with scenarios {
  with_machine(() => {
    app = start("")
    press(app, "n", "Set 2/2")
    app.signal(each(:term, :hup))
    expect app.wait_for_exit(10s) is not none and is_terminal_restored(app)

    expect sets_in(recovered_file(app)) == 2
    expect read_file("show.json") is none
  })
}

test "unsaved work outlives Ctrl-C in a dialog" with scenarios {
  with_machine(() => {
    app = start("")
    press(app, "nq", "Save before quitting?")
    app.type_text(ctrl_c)
    expect app.wait_for_exit(10s) == 130 and sets_in(recovered_file(app)) == 2
  })
}

test "unsaved work outlives kill -9" with scenarios {
  with_machine(() => {
    save_demo("fall.json")
    app = start("fall.json")
    press(app, "n", "Set 2/5")
    wait(5s)
    kill(app)
    expect kept_shows().map(kept => kept.sets.size) == [5]
    expect read_file("fall.json") == storage.encode(demo.demo_show())
  })
}

// What these keys should leave on the screen and in the show's file, worked out with no disk.
fn after_typing(first: Show, typed: Str) -> (Show, Show) {
  var model = App.new(first), saved = first
  for char in typed.chars {
    _ = keys.press(edit model, :char(char), :plain, 0s)
    if char == 'w' { saved = model.show() }
  }

  (model.show(), saved)
}

test "however it's stopped, just the unsaved work is kept, and only a save writes the show"
    with scenarios {
  // A scene is slow, so a seed that's a parameter would get only a few values.
  (seed, stop) = (each(0..14), each(0..4))
  var rng = random.new(seed), edits = ""
  for _ in 0..=rng.below(12) { edits.push("nnD+<uuUw"[rng.below(9)]) }
  last_key = ["", "?", "B", "i", "l", " ", "p"][seed % 7]
  first = duet([line(0, 0, 20, 0), line(0, 8, 20, 8)])
  (shown, saved) = after_typing(first, edits)

  with_machine(() => {
    write_file("show.json", storage.encode(first))
    app = start("")
    app.type_text(edits + last_key)
    wait(5s)
    match stop {
      0 => app.signal(:kill)
      1 => app.signal(:hup)
      2 => app.close_input()
      else => scenarios.power_loss()
    }

    expect app.wait_for_exit(5s) is not none
    expect read_file("show.json") == storage.encode(saved)
    expect kept_shows() == if shown == saved { [] } else { [shown] }
  })
}

test "work that was kept at a hangup is offered when the show is next opened" with scenarios {
  with_machine(() => {
    save_demo("fall.json")
    app = start("fall.json")
    press(app, "n", "Set 2/5")
    app.signal(:hup)
    expect app.wait_for_exit(5s) is not none

    kill(start_and_answer("fall.json", "r", "fall* ■ Set 1/5"))
    _ = start_and_answer("fall.json", "r", "fall* ■ Set 1/5")
  })
}

test "restoring is one edit, and once it's saved nothing is asked" with scenarios {
  with_machine(() => {
    save_demo("fall.json")
    leave_new_set("fall.json")
    app = start_and_answer("fall.json", "r", "fall* ■ Set 1/5")
    press(app, "u", "fall ■ Set 1/4")
    press(app, "U", "fall* ■ Set 1/5")
    quit(app, "wq")
    expect_no_question("fall.json", "fall ■ Set 1/5")
    expect kept_shows().is_empty()
  })
}

// Kills a run that saved one set and added two, and restores those in another.
fn restore_three_sets() -> HostProcess {
  crashed = start("")
  press(crashed, "wnn", "Set 3/3")
  wait(5s)
  kill(crashed)
  start_and_answer("", "r", "Set 1/3")
}

test "work whose restore is undone outlasts saving and quitting" with scenarios {
  with_machine(() => {
    quit(restore_three_sets(), each("uq", "uwq", "unwq", "unqy", "unqn", "uUuq"))
    _ = start_and_answer("", "r", "show* ■ Set 1/3")
  })
}

test "work whose restore stands, or is redone, goes at a save or a quit" with scenarios {
  with_machine(() => {
    (typed, sets) = each(("uUwq", 3), ("qn", 1), ("uwUqn", 1))
    quit(restore_three_sets(), typed)
    expect sets_in("show.json") == sets and kept_shows().is_empty()
    expect_no_question("", "Set 1/{sets}")
  })
}

test "work that's left for later outlasts a save, until it's discarded" with scenarios {
  with_machine(() => {
    save_demo("fall.json")
    leave_new_set("fall.json")
    quit(start_and_answer("fall.json", each("l", escape), "for a later start"), ">+wq")
    app = start_and_answer("fall.json", "d", "Discarded")
    press(app, ">", "fall ■ Set 2/4")
    expect screen(app).contains("count 17/17")
    kill(app)
    expect_no_question("fall.json", "Set 1/4")
  })
}

test "work on a show that was never saved is offered too" with scenarios {
  with_machine(() => {
    leave_new_set("new.json")
    quit(start_and_answer("new.json", "r", "new* ■ Set 1/2"), "qn")
    expect_no_question("new.json", "Set 1/1")
    expect read_file("new.json") is none
  })
}

test "one show's work isn't offered for another of the same name" with scenarios {
  with_machine(() => {
    save_demo("2026/fall.json")
    write_file("2027/fall.json", storage.encode(Show.starter()))
    leave_new_set("2026/fall.json")
    expect_no_question(each("2027/fall.json", "fall.json", "2026.json", "2026/fall"), "Set 1/1")
    _ = start_and_answer("./2026/fall.json", "r", "Set 1/5")
  })
}

test "work that's the same as the saved show isn't offered" with scenarios {
  with_machine(() => {
    leave_new_set("show.json")
    quit(start_and_answer("show.json", "l", "for a later start"), "nwq")
    expect_no_question("show.json", "Set 1/2")
  })
}

test "the question says when the work was kept, and Ctrl-C doesn't answer it" with scenarios {
  with_machine(() => {
    app = start("")
    wait(10m)
    app.type_text("n")
    kept_at = zone.format("%Y-%m-%d at %H:%M:", main_host().run_function(() => Clock.now()))
    wait(10m)
    kill(app)

    next = start("")
    expect screen(next).contains("It was kept on {kept_at}")
    next.type_text(ctrl_c)
    expect next.wait_for_exit(5s) == 130 and kept_shows().size == 1
  })
}

test "kept work that can't be read is named and left alone, and hides no other" with scenarios {
  with_machine(() => {
    leave_new_set("fall.json")
    (path, damaged) = ("recovered/fall/1-0000abcd.json", each("".bytes, "\{".bytes, not_text[..]))
    write_file(path, damaged)
    app = start("fall.json")
    expect screen(app).contains("Can't read") and screen(app).contains(path)
    press(app, "r", "Set 1/2")
    quit(app, "wq")
    expect screen(start("fall.json")).contains(path) and read_file_bytes(path) == damaged
  })
}

test "a show that the director or an older version put in recovered/ opens, and isn't offered"
    with scenarios {
  with_machine(() => {
    path = each("recovered/fall-1799000000000.json", "recovered/fall/2026-10.json")
    save_demo(path)
    expect_no_question("fall.json", "Set 1/1")
    expect_no_question(path, "Set 1/4")
  })
}

test "a copy that's running keeps its work to itself, whatever another does" with scenarios {
  with_machine(() => {
    // Its work is its own, or else it has been offered that work or has restored it.
    answer = each("n", "", "r")
    if answer != "n" { leave_new_set("show.json") }
    ann = start("")
    press(ann, answer, if answer == "" { question } else { "show*" })

    bob = start("")
    expect not screen(bob).contains("work")
    quit(bob, each("nnqn", "nuq", "nnwq"))
    kill(ann)
    _ = start_and_answer("show.json", "r", "show* ■ Set 1/2")
  })
}

test "work that a running copy has left for later is offered to another" with scenarios {
  with_machine(() => {
    leave_new_set("show.json")
    _ = start_and_answer("show.json", "l", "for a later start")
    _ = start_and_answer("show.json", "r", "Set 1/2")
  })
}

test "so is work whose restore it has undone, until that's redone" with scenarios {
  with_machine(() => {
    ann = restore_three_sets()
    press(ann, "u", "Undone")
    quit(start_and_answer("", "l", "for a later start"), "q")
    press(ann, "U", "Redone")
    expect_no_question("", "Set 1/1")
    expect kept_shows().size == 1
  })
}

test "redoing a restore doesn't take the work from a copy that has restored it since"
    with scenarios {
  with_machine(() => {
    ann = restore_three_sets()
    press(ann, "u", "Undone")
    bob = start_and_answer("", "r", "Set 1/3")
    quit(ann, "Uqn")
    expect kept_shows().size == 1
    quit(bob, "uq")
    _ = start_and_answer("", "r", "Set 1/3")
  })
}

test "redoing a restore keeps the work again, if another copy has discarded it" with scenarios {
  with_machine(() => {
    ann = restore_three_sets()
    press(ann, "u", "Undone")
    quit(start_and_answer("", "d", "Discarded"), "q")
    press(ann, "U", "Redone")
    kill(ann)
    _ = start_and_answer("", "r", "Set 1/3")
  })
}

test "copies that start and edit at once take nothing from one another" with scenarios {
  with_machine(() => {
    copies = simulate(only: [], () => {
      (ann, bob) = (start_command("", has_terminal: true), start_command("", has_terminal: true))
      press(ann, "", "Set 1/1")
      ann.type_text("nn")
      bob.type_text("nnn")
      cat = start("")
      wait(5s)
      [ann, bob, cat]
    })

    expect copies.all(app => not screen(app).contains("work"))
    for app in copies { kill(app) }
    expect kept_shows().map(kept => kept.sets.size).sorted() == [3, 4]
  })
}

fn keep_sets(take keeper: Keeper, sets: Size) {
  work = Frozen.of(duet(List.filled(sets, line(0, 0, 20, 0))))
  _ = keeper.keep(work) catch e { panic("it wasn't kept: {e}") }
}

// The program without its screen, so that a simulation has time for many orders.
fn keep_or_find() -> u8 {
  var keeper = Keeper.new(ShowFolder.of("show.json"))
  if Env.args().is_empty() {
    Console.print("{keeper.find(Show.starter()) == recovery.Found {}}")
  } else {
    for sets in 1..=4 { keep_sets(keeper, sets) }
    _ = tasks.sleep(1h)
  }

  0
}

test "a running copy's work is never free for another to find" with scenarios {
  scenarios.run(keep_or_find, autostart: false, () => simulate(only: [], () => {
    _ = start_command("keep")
    for _ in 0..4 { expect run_command("").stdout == "true\n" }
  }))
}

test "a running copy's work isn't offered, at whatever point in a start it's replaced"
    with scenarios {
  with_machine(() => {
    keeper = Keeper.new(ShowFolder.of("show.json"))
    main_host().run_function(() => keep_sets(keeper, 1))
    operation = each(1..=20)
    (app, replaced) = sim.pause_at_file_operation(
      operation,
      1m,
      () => start(""),
      _ => main_host().run_function(() => keep_sets(keeper, 2)),
    )
    if operation == 20 { expect replaced is none }  // So no operation was left out.
    expect not screen(app).contains("work")
  })
}

// One show, by the rules for kept work in NOTES.md and README.md. Each version of it is told by the
// counts into its set 2.
type Ledger { saved: Int = 8, left: List<Int> = [] }  // What was left last is last.

fn shows_counts(app: HostProcess, counts: Int) -> Bool {
  app.type_text(end)
  wait(1s)
  screen(app).contains("count {counts}/{counts} ")
}

// Opens the show, answers any question, makes a few edits and stops, all as `rng` chooses.
fn Ledger.visit(edit self, path: Str, edit rng: random.Rng) {
  app = start(path)
  offered = @left.find_last_where(counts => counts != @saved)
  expect screen(app).contains(question) == (offered is not none)

  var versions: List<Int> = [@saved], restored: Size? = none
  if offered is some(index) {
    answer = "rrdl"[rng.below(4)]
    app.type_bytes([answer])
    if answer == 'd' { _ = @left.remove(index) }
    if answer == 'r' {
      versions.push(@left[index])
      restored = index
    }
  }

  // The restore is undone at position 0, and an edit there means that it can't be redone.
  var position = versions.size - 1
  expect shows_counts(app, versions[position])
  for _ in 0..rng.below(6) {
    key = "++}uuuUw"[rng.below(8)]
    app.type_bytes([key])
    if key == 'u' {
      position = max(position - 1, 0)
    } else if key == 'U' {
      position = min(position + 1, versions.size - 1)
    } else if key == 'w' {
      @saved = versions[position]
      if position > 0 and restored.take() is some(index) { _ = @left.remove(index) }
    } else {
      if position == 0 { restored = none }
      versions.truncate(position + 1)
      versions.push(versions[position] + if key == '+' { 1 } else { 4 })
      position += 1
    }

    expect shows_counts(app, versions[position])
  }

  shown = versions[position]
  if position == 0 { restored = none }
  if rng.below(4) == 0 {
    app.type_text("qn")
    if restored is some(index) { _ = @left.remove(index) }
  } else {
    wait(4s)
    if rng.below(2) == 0 { app.signal(:hup) } else { scenarios.power_loss() }
    if shown != @saved and restored.map(index => @left[index]) != shown { @left.push(shown) }
  }

  expect app.wait_for_exit(5s) is not none
}

test "over many runs on two shows, each is offered just its own work, newest first" with scenarios {
  var rng = random.new(each(0..8)), ledgers = [Ledger {}, Ledger {}]
  paths = ["fall.json", "2026/fall.json"]
  with_machine(() => {
    for path in paths {
      write_file(path, storage.encode(duet(List.filled(2, line(0, 0, 20, 0)))))
    }

    for _ in 0..16 {
      which = rng.below(2)
      ledgers[which].visit(["", "./"][rng.below(2)] + paths[which], edit rng)
      expect kept_shows().map(kept => kept.sets[1].counts).sorted()
        == (ledgers[0].left + ledgers[1].left).sorted()
    }
  })
}

const cant_keep = "Unsaved work can't be kept"

test "if work can't be kept, the screen warns in any dialog, and the show can still be saved"
    with scenarios {
  with_machine(() => {
    write_file("recovered", "not a folder")
    app = start("")
    expect not screen(app).contains("recovered")
    press(app, "n", cant_keep)
    expect screen(app).contains("Set 2/2") and screen(app).contains("Added set 2")

    (key, opened) = each(("?", "Keys ("), ("i", "F4 (Flutes)"), ("B", "Tempo"), ("q", "just quit"))
    press(app, key, opened)
    expect screen(app).contains(cant_keep)
    app.type_text(escape)
    wait(1s)
    press(app, "nw", "Saved.")
    expect sets_in("show.json") == 3 and not screen(app).contains("recovered")
    expect read_file("recovered") == "not a folder"
  })
}

test "a full disk leaves what was kept, and the rest follows when there's room" with scenarios {
  with_machine(() => {
    app = start("")
    press(app, "n", "Set 2/2")
    main_host().edit_disk(disk => { disk.free_bytes = 0 })
    press(app, "n", cant_keep)
    expect kept_shows().map(kept => kept.sets.size) == [2]

    main_host().edit_disk(disk => { disk.free_bytes = 1 << 20 })
    wait(5s)
    expect kept_shows().map(kept => kept.sets.size) == [3] and not screen(app).contains(cant_keep)
  })
}

test "a file that isn't a show is left alone" with scenarios {
  with_machine(() => {
    write_file("list.txt", "milk")
    result = run_command("list.txt")
    expect result.exit_code == 1 and result.stderr.contains("isn't a show")
    expect read_file("list.txt") == "milk"
  })
}

test "Ctrl-C isn't a success" with scenarios {
  with_machine(() => {
    app = start("")
    app.type_text(ctrl_c)
    expect app.wait_for_exit(5s) == 130
  })
}

test "it says so if there's no terminal" with scenarios {
  with_machine(() => {
    result = run_command("")
    expect result.exit_code == 1 and result.stderr.contains("can't use the terminal")
  })
}

test "in the middle of a shape, a pin or a route, no key saves, undoes or quits" with scenarios {
  with_machine(() => {
    app = start("")
    press(app, "n" + each("l", "p", "r"), "Esc")
    for key in ["w", "u", "q"] {
      press(app, key, "First press Enter to finish, or Esc to cancel.")
      press(app, "g", "Tab")  // This clears the message, so that the next key has to repeat it.
    }

    press(app, escape, "? help")
    expect screen(app).contains("Set 2/2") and read_file("show.json") is none
  })
}
