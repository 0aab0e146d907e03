// Keeping unsaved work however the program stops, on a simulated machine.
import random
import server/scenarios { HostProcess, main_host, read_file, wait, write_file }
import ./app { App }
import ./demo
import ./keys
import ./keystrokes { ctrl_c, escape }
import ./machine {
  is_terminal_restored, kept_shows, kill, press, save_demo, screen, sets_in, start,
}
import ./main { with_machine }
import ./samples { duet, line }
import ./show { Show }
import ./storage

const cant_keep = "Unsaved work can't be kept"

fn recovered_file(app: HostProcess) -> Text {
  (_, some(rest)) =
    (app.stderr() + app.terminal_output()).cut_text("recovered/") else panic("it's named")
  "recovered/{rest.cut_text(".json").0}.json"
}

// What these keys should leave on the screen and in the show's file, worked out with no disk.
fn after_typing(first: Show, typed: Str) -> (Show, Show) {
  var model = App.new(first), saved = first
  for char in typed.chars {
    _ = keys.press(edit model, :char(char), :plain, 0s)
    if char == 'w' { saved = model.show() }
  }

  (model.show(), saved)
}

test "unsaved work outlives a signal" with scenarios {
  with_machine(() => {
    app = start("")
    press(app, "n", "Set 2/2")
    app.signal(each(:term, :hup))
    expect app.wait_for_exit(10s) is not none and is_terminal_restored(app)

    expect sets_in(recovered_file(app)) == 2
    expect read_file("show.json") is none
  })
}

test "unsaved work outlives Ctrl-C in a dialog" with scenarios {
  with_machine(() => {
    app = start("")
    press(app, "nq", "Save before quitting?")
    app.type_text(ctrl_c)
    expect app.wait_for_exit(10s) == 130 and sets_in(recovered_file(app)) == 2
  })
}

test "unsaved work outlives kill -9" with scenarios {
  with_machine(() => {
    save_demo("fall.json")
    app = start("fall.json")
    press(app, "n", "Set 2/5")
    wait(5s)
    kill(app)
    expect kept_shows().map(kept => kept.sets.size) == [5]
    expect read_file("fall.json") == storage.encode(demo.demo_show())
  })
}

test "however it's stopped, just the unsaved work is kept, and only a save writes the show"
    with scenarios {
  // A scene is slow, so a seed that's a parameter would get only a few values.
  (seed, stop) = (each(0..14), each(0..4))
  var rng = random.new(seed), edits = ""
  for _ in 0..=rng.below(12) { edits.push("nnD+<uuUw"[rng.below(9)]) }
  last_key = ["", "?", "B", "i", "l", " ", "p"][seed % 7]
  first = duet([line(0, 0, 20, 0), line(0, 8, 20, 8)])
  (shown, saved) = after_typing(first, edits)

  with_machine(() => {
    write_file("show.json", storage.encode(first))
    app = start("")
    app.type_text(edits + last_key)
    wait(5s)
    match stop {
      0 => app.signal(:kill)
      1 => app.signal(:hup)
      2 => app.close_input()
      else => scenarios.power_loss()
    }

    expect app.wait_for_exit(5s) is not none
    expect read_file("show.json") == storage.encode(saved)
    expect kept_shows() == if shown == saved { [] } else { [shown] }
  })
}

test "if work can't be kept, the screen warns in any dialog, and the show can still be saved"
    with scenarios {
  with_machine(() => {
    write_file("recovered", "not a folder")
    app = start("")
    expect not screen(app).contains("recovered")
    press(app, "n", cant_keep)
    expect screen(app).contains("Set 2/2") and screen(app).contains("Added set 2")

    (key, opened) = each(("?", "Keys ("), ("i", "F4 (Flutes)"), ("B", "Tempo"), ("q", "just quit"))
    press(app, key, opened)
    expect screen(app).contains(cant_keep)
    app.type_text(escape)
    wait(1s)
    press(app, "nw", "Saved.")
    expect sets_in("show.json") == 3 and not screen(app).contains("recovered")
    expect read_file("recovered") == "not a folder"
  })
}

test "a full disk leaves what was kept, and the rest follows when there's room" with scenarios {
  with_machine(() => {
    app = start("")
    press(app, "n", "Set 2/2")
    main_host().edit_disk(disk => { disk.free_bytes = 0 })
    press(app, "n", cant_keep)
    expect kept_shows().map(kept => kept.sets.size) == [2]

    main_host().edit_disk(disk => { disk.free_bytes = 1 << 20 })
    wait(5s)
    expect kept_shows().map(kept => kept.sets.size) == [3] and not screen(app).contains(cant_keep)
  })
}
