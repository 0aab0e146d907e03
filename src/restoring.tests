// Which kept work is offered, and what each answer does to it, on a simulated machine.
import random
import zone
import server/scenarios { HostProcess, main_host, read_file, read_file_bytes, wait, write_file }
import ./keystrokes { ctrl_c, end, escape }
import ./machine {
  expect_no_question, kept_shows, kill, leave_new_set, not_text, press, question, quit,
  restore_three_sets, save_demo, screen, sets_in, start, start_and_answer,
}
import ./main { with_machine }
import ./samples { duet, line }
import ./show { Show }
import ./storage

test "work that was kept at a hangup is offered when the show is next opened" with scenarios {
  with_machine(() => {
    save_demo("fall.json")
    app = start("fall.json")
    press(app, "n", "Set 2/5")
    app.signal(:hup)
    expect app.wait_for_exit(5s) is not none

    kill(start_and_answer("fall.json", "r", "fall* ■ Set 1/5"))
    _ = start_and_answer("fall.json", "r", "fall* ■ Set 1/5")
  })
}

test "work on a show that was never saved is offered too" with scenarios {
  with_machine(() => {
    leave_new_set("new.json")
    quit(start_and_answer("new.json", "r", "new* ■ Set 1/2"), "qn")
    expect_no_question("new.json", "Set 1/1")
    expect read_file("new.json") is none
  })
}

test "the question says when the work was kept, and Ctrl-C doesn't answer it" with scenarios {
  with_machine(() => {
    app = start("")
    wait(10m)
    app.type_text("n")
    kept_at = zone.format("%Y-%m-%d at %H:%M:", main_host().run_function(() => Clock.now()))
    wait(10m)
    kill(app)

    next = start("")
    expect screen(next).contains("It was kept on {kept_at}")
    next.type_text(ctrl_c)
    expect next.wait_for_exit(5s) == 130 and kept_shows().size == 1
  })
}

test "one show's work isn't offered for another of the same name" with scenarios {
  with_machine(() => {
    save_demo("2026/fall.json")
    write_file("2027/fall.json", storage.encode(Show.starter()))
    leave_new_set("2026/fall.json")
    expect_no_question(each("2027/fall.json", "fall.json", "2026.json", "2026/fall"), "Set 1/1")
    _ = start_and_answer("./2026/fall.json", "r", "Set 1/5")
  })
}

test "work that's the same as the saved show isn't offered" with scenarios {
  with_machine(() => {
    leave_new_set("show.json")
    quit(start_and_answer("show.json", "l", "for a later start"), "nwq")
    expect_no_question("show.json", "Set 1/2")
  })
}

test "kept work that can't be read is named and left alone, and hides no other" with scenarios {
  with_machine(() => {
    leave_new_set("fall.json")
    (path, damaged) = ("recovered/fall/1-0000abcd.json", each("".bytes, "\{".bytes, not_text[..]))
    write_file(path, damaged)
    app = start("fall.json")
    expect screen(app).contains("Can't read") and screen(app).contains(path)
    press(app, "r", "Set 1/2")
    quit(app, "wq")
    expect screen(start("fall.json")).contains(path) and read_file_bytes(path) == damaged
  })
}

test "a show that the director or an older version put in recovered/ opens, and isn't offered"
    with scenarios {
  with_machine(() => {
    path = each("recovered/fall-1799000000000.json", "recovered/fall/2026-10.json")
    save_demo(path)
    expect_no_question("fall.json", "Set 1/1")
    expect_no_question(path, "Set 1/4")
  })
}

test "restoring is one edit, and once it's saved nothing is asked" with scenarios {
  with_machine(() => {
    save_demo("fall.json")
    leave_new_set("fall.json")
    app = start_and_answer("fall.json", "r", "fall* ■ Set 1/5")
    press(app, "u", "fall ■ Set 1/4")
    press(app, "U", "fall* ■ Set 1/5")
    quit(app, "wq")
    expect_no_question("fall.json", "fall ■ Set 1/5")
    expect kept_shows().is_empty()
  })
}

test "work whose restore is undone outlasts saving and quitting" with scenarios {
  with_machine(() => {
    quit(restore_three_sets(), each("uq", "uwq", "unwq", "unqy", "unqn", "uUuq"))
    _ = start_and_answer("", "r", "show* ■ Set 1/3")
  })
}

test "work whose restore stands, or is redone, goes at a save or a quit" with scenarios {
  with_machine(() => {
    (typed, sets) = each(("uUwq", 3), ("qn", 1), ("uwUqn", 1))
    quit(restore_three_sets(), typed)
    expect sets_in("show.json") == sets and kept_shows().is_empty()
    expect_no_question("", "Set 1/{sets}")
  })
}

test "work that's left for later outlasts a save, until it's discarded" with scenarios {
  with_machine(() => {
    save_demo("fall.json")
    leave_new_set("fall.json")
    quit(start_and_answer("fall.json", each("l", escape), "for a later start"), ">+wq")
    app = start_and_answer("fall.json", "d", "Discarded")
    press(app, ">", "fall ■ Set 2/4")
    expect screen(app).contains("count 17/17")
    kill(app)
    expect_no_question("fall.json", "Set 1/4")
  })
}

// One show, by the rules for kept work in NOTES.md and README.md. Each version of it is told by the
// counts into its set 2.
type Ledger { saved: Int = 8, left: List<Int> = [] }  // What was left last is last.

fn shows_counts(app: HostProcess, counts: Int) -> Bool {
  app.type_text(end)
  wait(1s)
  screen(app).contains("count {counts}/{counts} ")
}

// Opens the show, answers any question, makes a few edits and stops, all as `rng` chooses.
fn Ledger.visit(edit self, path: Str, edit rng: random.Rng) {
  app = start(path)
  offered = @left.find_last_where(counts => counts != @saved)
  expect screen(app).contains(question) == (offered is not none)

  var versions: List<Int> = [@saved], restored: Size? = none
  if offered is some(index) {
    answer = "rrdl"[rng.below(4)]
    app.type_bytes([answer])
    if answer == 'd' { _ = @left.remove(index) }
    if answer == 'r' {
      versions.push(@left[index])
      restored = index
    }
  }

  // The restore is undone at position 0, and an edit there means that it can't be redone.
  var position = versions.size - 1
  expect shows_counts(app, versions[position])
  for _ in 0..rng.below(6) {
    key = "++}uuuUw"[rng.below(8)]
    app.type_bytes([key])
    if key == 'u' {
      position = max(position - 1, 0)
    } else if key == 'U' {
      position = min(position + 1, versions.size - 1)
    } else if key == 'w' {
      @saved = versions[position]
      if position > 0 and restored.take() is some(index) { _ = @left.remove(index) }
    } else {
      if position == 0 { restored = none }
      versions.truncate(position + 1)
      versions.push(versions[position] + if key == '+' { 1 } else { 4 })
      position += 1
    }

    expect shows_counts(app, versions[position])
  }

  shown = versions[position]
  if position == 0 { restored = none }
  if rng.below(4) == 0 {
    app.type_text("qn")
    if restored is some(index) { _ = @left.remove(index) }
  } else {
    wait(4s)
    if rng.below(2) == 0 { app.signal(:hup) } else { scenarios.power_loss() }
    if shown != @saved and restored.map(index => @left[index]) != shown { @left.push(shown) }
  }

  expect app.wait_for_exit(5s) is not none
}

test "over many runs on two shows, each is offered just its own work, newest first" with scenarios {
  var rng = random.new(each(0..8)), ledgers = [Ledger {}, Ledger {}]
  paths = ["fall.json", "2026/fall.json"]
  with_machine(() => {
    for path in paths {
      write_file(path, storage.encode(duet(List.filled(2, line(0, 0, 20, 0)))))
    }

    for _ in 0..16 {
      which = rng.below(2)
      ledgers[which].visit(["", "./"][rng.below(2)] + paths[which], edit rng)
      expect kept_shows().map(kept => kept.sets[1].counts).sorted()
        == (ledgers[0].left + ledgers[1].left).sorted()
    }
  })
}
