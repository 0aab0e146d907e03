// Saving the show's file, on a simulated machine.
import random
import server/scenarios { HostProcess, becomes_true, main_host, read_file, wait, write_file }
import ./keystrokes { enter, up }
import ./machine {
  is_terminal_restored, kill, press, quit, screen, sets_in, start, start_and_answer,
}
import ./main { with_machine }
import ./samples { at, crossing, duet, line }
import ./show { Show }
import ./storage

const changed_elsewhere = "something else has changed the file"

test "a show is saved, and reopens as it was" with scenarios {
  with_machine(() => {
    first = start("fall.json --demo")
    press(first, ">+", "fall*")
    press(first, "w", "Saved.")
    first.type_text("q")
    expect first.wait_for_exit(5s) == 0 and is_terminal_restored(first)

    press(start("fall.json"), ">", "count 17/17")
  })
}

test "routes come back after a save, and after kill -9" with scenarios {
  with_machine(() => {
    write_file("fall.json", storage.encode(crossing(at(0, 24), at(0, 32))))
    first = start("fall.json")
    press(first, ">1A8{enter}2h8{enter}", "a wait of 8")
    second = if each(true, false) {
      quit(first, "wq")
      start("fall.json")
    } else {
      wait(5s)
      kill(first)
      start_and_answer("fall.json", "r", "Restored")
    }

    press(second, ">", "A1 arrives on 8")
    press(second, up, "B1 waits 8, arrives on 16")
    press(second, "t", "No collisions")
  })
}

test "a save that fails is reported, and the program stays open" with scenarios {
  with_machine(() => {
    app = start("missing/show.json")
    press(app, "nqy", "Not saved")
    expect app.exit_code() is none and screen(app).contains("show*")
  })
}

test "two directors who save one file at once don't overwrite each other unawares" with scenarios {
  with_machine(() => {
    (ann, bob) = (start(""), start(""))
    ann.type_text("nw")
    bob.type_text("nnw")
    expect becomes_true(5s, () => [ann, bob].all(app => screen(app).contains("aved")))

    (loser, sets) = if sets_in("show.json") == 2 { (bob, 3) } else { (ann, 2) }
    expect screen(loser).contains(changed_elsewhere)
    press(loser, "W", "Saved.")
    expect sets_in("show.json") == sets
  })
}

test "W overwrites only the changes that it has warned of" with scenarios {
  with_machine(() => {
    write_file("show.json", storage.encode(Show.starter()))
    (ann, bob) = (start(""), start(""))
    press(ann, "nnnW", "Saved.")
    press(bob, "W", changed_elsewhere)
    expect sets_in("show.json") == 4

    press(ann, "n", "Added set 5")
    press(ann, "w", "Saved.")
    press(bob, "g", "? help")
    press(bob, "W", changed_elsewhere)
    expect sets_in("show.json") == 5

    press(bob, "W", "Saved.")
    expect sets_in("show.json") == 1
  })
}

test "saving on the way out doesn't overwrite someone else's file either" with scenarios {
  with_machine(() => {
    app = start("")
    press(app, "nw", "Saved.")

    // The program's own last save isn't someone else's.
    press(app, "n", "show*")
    press(app, "w", "Saved.")
    expect sets_in("show.json") == 3

    write_file("show.json", "someone else's")
    press(app, "nqy", changed_elsewhere)
    expect app.exit_code() is none and read_file("show.json") == "someone else's"
  })
}

// What a director knows of the show's file: the text that they last opened or saved, and any that
// they've been warned of since.
type Knowledge { shown: Show, seen: Text, warned_of: Text? = none }

// Presses a key that saves. Someone else's change may only go if W follows a warning of it.
fn Knowledge.try_saving(edit self, app: HostProcess, key: Str) {
  (found, own) = (read_file("show.json"), storage.encode(@shown))
  is_safe = found is none or found == @seen or found == own
  app.type_text(key)
  wait(1s)
  if is_safe or (key == "W" and found == @warned_of) {
    expect screen(app).contains("Saved.") and read_file("show.json") == own
    (@seen, @warned_of) = (own, none)
  } else {
    expect screen(app).contains(changed_elsewhere) and read_file("show.json") == found
    @warned_of = found
  }
}

test "whoever changes the file and whenever, nobody overwrites that before they're warned of it"
    with scenarios {
  var rng = random.new(each(0..4))
  first = duet([line(0, 0, 20, 0)])
  var directors = List.filled(2, Knowledge { shown: first, seen: storage.encode(first) })
  with_machine(() => {
    write_file("show.json", storage.encode(first))
    copies = [start(""), start("")]
    for _ in 0..60 {
      who = rng.below(2)
      match rng.below(10) {
        0 => write_file("show.json", ["notes", "", storage.encode(first)][rng.below(3)])
        1 => main_host().edit_disk(disk => { _ = disk.files.swap_remove("show.json") })
        2 | 3 => {
          copies[who].type_text("n")
          directors[who].shown = directors[who].shown.after(:copy_set(0))
        }
        else => directors[who].try_saving(copies[who], ["w", "W", "W"][rng.below(3)])
      }
    }
  })
}
