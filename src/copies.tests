// Kept work while several copies of the program have one show open, on a simulated machine.
import sim
import tasks
import server/scenarios { main_host, run_command, start_command, wait }
import ./machine {
  expect_no_question, kept_shows, kill, leave_new_set, press, question, quit, restore_three_sets,
  screen, start, start_and_answer,
}
import ./main { with_machine }
import ./recovery { Keeper }
import ./samples { duet, line }
import ./show { Show }
import ./show_folder { ShowFolder }

fn keep_sets(take keeper: Keeper, sets: Size) {
  work = Frozen.of(duet(List.filled(sets, line(0, 0, 20, 0))))
  _ = keeper.keep(work) catch e { panic("it wasn't kept: {e}") }
}

// The program without its screen, so that a simulation has time for many orders.
fn keep_or_find() -> u8 {
  var keeper = Keeper.new(ShowFolder.of("show.json"))
  if Env.args().is_empty() {
    Console.print("{keeper.find(Show.starter()) == recovery.Found {}}")
  } else {
    for sets in 1..=4 { keep_sets(keeper, sets) }
    _ = tasks.sleep(1h)
  }

  0
}

test "a copy that's running keeps its work to itself, whatever another does" with scenarios {
  with_machine(() => {
    // Its work is its own, or else it has been offered that work or has restored it.
    answer = each("n", "", "r")
    if answer != "n" { leave_new_set("show.json") }
    ann = start("")
    press(ann, answer, if answer == "" { question } else { "show*" })

    bob = start("")
    expect not screen(bob).contains("work")
    quit(bob, each("nnqn", "nuq", "nnwq"))
    kill(ann)
    _ = start_and_answer("show.json", "r", "show* ■ Set 1/2")
  })
}

test "work that a running copy has left for later is offered to another" with scenarios {
  with_machine(() => {
    leave_new_set("show.json")
    _ = start_and_answer("show.json", "l", "for a later start")
    _ = start_and_answer("show.json", "r", "Set 1/2")
  })
}

test "work whose restore a running copy has undone is offered to another, until that's redone"
    with scenarios {
  with_machine(() => {
    ann = restore_three_sets()
    press(ann, "u", "Undone")
    quit(start_and_answer("", "l", "for a later start"), "q")
    press(ann, "U", "Redone")
    expect_no_question("", "Set 1/1")
    expect kept_shows().size == 1
  })
}

test "redoing a restore doesn't take the work from a copy that has restored it since"
    with scenarios {
  with_machine(() => {
    ann = restore_three_sets()
    press(ann, "u", "Undone")
    bob = start_and_answer("", "r", "Set 1/3")
    quit(ann, "Uqn")
    expect kept_shows().size == 1
    quit(bob, "uq")
    _ = start_and_answer("", "r", "Set 1/3")
  })
}

test "redoing a restore keeps the work again, if another copy has discarded it" with scenarios {
  with_machine(() => {
    ann = restore_three_sets()
    press(ann, "u", "Undone")
    quit(start_and_answer("", "d", "Discarded"), "q")
    press(ann, "U", "Redone")
    kill(ann)
    _ = start_and_answer("", "r", "Set 1/3")
  })
}

test "copies that start and edit at once take nothing from one another" with scenarios {
  with_machine(() => {
    copies = simulate(only: [], () => {
      (ann, bob) = (start_command("", has_terminal: true), start_command("", has_terminal: true))
      press(ann, "", "Set 1/1")
      ann.type_text("nn")
      bob.type_text("nnn")
      cat = start("")
      wait(5s)
      [ann, bob, cat]
    })

    expect copies.all(app => not screen(app).contains("work"))
    for app in copies { kill(app) }
    expect kept_shows().map(kept => kept.sets.size).sorted() == [3, 4]
  })
}

test "a running copy's work is never free for another to find" with scenarios {
  scenarios.run(keep_or_find, autostart: false, () => simulate(only: [], () => {
    _ = start_command("keep")
    for _ in 0..4 { expect run_command("").stdout == "true\n" }
  }))
}

test "a running copy's work isn't offered, at whatever point in a start it's replaced"
    with scenarios {
  with_machine(() => {
    keeper = Keeper.new(ShowFolder.of("show.json"))
    main_host().run_function(() => keep_sets(keeper, 1))
    operation = each(1..=20)
    (app, replaced) = sim.pause_at_file_operation(
      operation,
      1m,
      () => start(""),
      _ => main_host().run_function(() => keep_sets(keeper, 2)),
    )
    if operation == 20 { expect replaced is none }  // So no operation was left out.
    expect not screen(app).contains("work")
  })
}
