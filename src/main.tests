// These tests run the real main on a simulated machine, where time is simulated too. They cover
// starting and quitting. The rest are in saving, keeping, restoring, copies and writing_sheets.
import server/scenarios { read_file, run_command, write_file }
import ./keystrokes { ctrl_c, escape }
import ./machine { kept_shows, press, screen, start }

pub fn with_machine(scene: fn()) { scenarios.run(main, autostart: false, scene) }

test "quitting asks about unsaved edits" with scenarios {
  with_machine(() => {
    app = start("")
    press(app, each("nq", "n{ctrl_c}", "n?{ctrl_c}"), "Save before quitting?")
    answer = each("y", "n")
    app.type_text(answer)
    expect app.wait_for_exit(5s) == 0
    expect (read_file("show.json") is not none) == (answer == "y") and kept_shows().is_empty()
  })
}

test "a file that isn't a show is left alone" with scenarios {
  with_machine(() => {
    write_file("list.txt", "milk")
    result = run_command("list.txt")
    expect result.exit_code == 1 and result.stderr.contains("isn't a show")
    expect read_file("list.txt") == "milk"
  })
}

test "Ctrl-C isn't a success" with scenarios {
  with_machine(() => {
    app = start("")
    app.type_text(ctrl_c)
    expect app.wait_for_exit(5s) == 130
  })
}

test "the program says so if there's no terminal" with scenarios {
  with_machine(() => {
    result = run_command("")
    expect result.exit_code == 1 and result.stderr.contains("can't use the terminal")
  })
}

test "in the middle of a shape, a pin or a route, no key saves, undoes or quits" with scenarios {
  with_machine(() => {
    app = start("")
    press(app, "n" + each("l", "p", "r"), "Esc")
    for key in ["w", "u", "q"] {
      press(app, key, "First press Enter to finish, or Esc to cancel.")
      press(app, "g", "Tab")  // This clears the message, so that the next key has to repeat it.
    }

    press(app, escape, "? help")
    expect screen(app).contains("Set 2/2") and read_file("show.json") is none
  })
}
