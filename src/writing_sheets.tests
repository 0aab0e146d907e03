// Writing the sheets' files, on a simulated machine. sheets.tests has what they say.
import server/scenarios { read_file, read_file_bytes, run_command, write_file }
import ./app { App }
import ./demo
import ./machine {
  leave_new_set, not_text, press, save_demo, sets_on_sheet, start, start_and_answer,
}
import ./main { with_machine }
import ./samples { duet, line }
import ./sheets
import ./show { Show }
import ./storage

// As it was written before this run, by this version or an earlier one.
const old_sheet = """
  T17 (Trumpets), fall
  Side 1 is on the director's left, and inside is toward the 50.
  Steps are 8 to 5. The hashes are high school. The tempo is 120.

  Set 1: opening
    On the 50
    On the front hash

  """

// Writes a show's sheets, and returns the folder that the message names.
fn write_sheets(path: Str) -> Text {
  (_, some(folder)) =
    run_command("{path} --sheets").stdout.cut_text(" to ") else panic("it's named")
  folder.trim_suffix(".\n")
}

// Writes the sheets of a new show, which is told from the others by its tempo.
fn write_another(edit folders: Map<Text, Text>, path: Str) {
  var made = duet([line(0, 0, 20, 0)])
  made.settings.tempo = folders.size + 1
  write_file(path, storage.encode(made))
  folders[path] = write_sheets(path)
}

test "each marcher gets a sheet, and one who has left doesn't" with scenarios {
  with_machine(() => {
    expect run_command("fall.json --sheets").exit_code == 1
    expect run_command("fall.json --sheets --demo").stdout == "Wrote 64 sheets to sheets/fall/.\n"
    expect (read_file("sheets/fall/T16.txt") else "").contains("Set 4: move 32 counts")

    fall = App.new(demo.demo_show())
    for marcher, label in fall.chart().roster {
      expect read_file("sheets/fall/{label}.txt")
        == sheets.sheet("fall", fall.show(), fall.chart(), marcher)
    }

    write_file("sheets/fall/T17.txt", old_sheet)
    write_file("sheets/fall/notes.txt", "the director's own")
    press(start("fall.json"), "E", "Wrote 64 sheets")
    expect read_file("sheets/fall/T17.txt") is none
      and read_file("sheets/fall/notes.txt") is not none
  })
}

test "--sheets uses the saved show, and leaves kept work alone" with scenarios {
  with_machine(() => {
    save_demo("fall.json")
    leave_new_set("fall.json")
    expect run_command("fall.json --sheets")
      == scenarios.CommandResult { stdout: "Wrote 64 sheets to sheets/fall/.\n" }
    expect sets_on_sheet("sheets/fall/") == 4
    _ = start_and_answer("fall.json", "r", "Set 1/5")
  })
}

test "writing sheets doesn't delete the director's notes, though they're named like one"
    with scenarios {
  with_machine(() => {
    write_file("sheets/fall/V2.txt", "Ideas for the second version")
    expect run_command("fall.json --sheets --demo").exit_code == 0
    expect read_file("sheets/fall/V2.txt") == "Ideas for the second version"
  })
}

test "whatever a file is called, writing sheets only replaces or removes one that's a sheet"
    with scenarios {
  with_machine(() => {
    // The name is a marcher's, one that a marcher could have had, or one that none could.
    name = each("F1.txt", "D8.txt", "T17.txt", "Z999.txt", "T01.txt", "notes.txt")
    (is_in_band, could_be) = (name is "F1.txt" | "D8.txt", name is not "T01.txt" | "notes.txt")
    own = each("Ideas".bytes, "F1 (Flutes), fall\nNeeds new shoes".bytes, not_text[..])
    path = "sheets/fall/{name}"

    write_file(path, own)
    result = run_command("fall.json --sheets --demo")
    expect read_file_bytes(path) == own

    // Either all of the sheets are written, or none is and the director is told what's in the way.
    expect result.exit_code == if is_in_band { 1 } else { 0 }
    expect result.stderr.contains(name) == is_in_band
    expect (read_file("sheets/fall/T1.txt") is none) == is_in_band

    // A power cut can leave a sheet empty.
    write_file(path, each(old_sheet, ""))
    expect run_command("fall.json --sheets --demo").exit_code == 0
    expect (read_file(path) is none) == (could_be and not is_in_band)
    expect (read_file(path) else "").contains("Set 4:") == is_in_band
  })
}

test "this year's sheets don't replace last year's" with scenarios {
  with_machine(() => {
    save_demo("2026/fall.json")
    write_file("2027/fall.json", storage.encode(Show.starter()))
    (last_year, this_year) = (write_sheets("2026/fall.json"), write_sheets("2027/fall.json"))
    expect sets_on_sheet(last_year) == 4 and sets_on_sheet(this_year) == 1
    expect (last_year, this_year) == ("sheets/2026/fall/", "sheets/2027/fall/")

    press(start("./2026/fall.json"), "E", "Wrote 64 sheets to sheets/2026/fall/.")
  })
}

test "whatever their files are called, no show's sheets change another's" with scenarios {
  with_machine(() => {
    var paths = List<Text>(), folders = Map<Text, Text>()
    for folder in ["", "a/", "a/T1.txt/", "a/b/", "/tmp/", "tmp/", "../"] {
      for name in ["a.json", "fall", "fall.json", "fall.txt", "fall.txt.json", ".json", "..json"] {
        paths.push("{folder}{name}")
      }
    }

    if each(false, true) { paths.reverse() }
    for path in paths { write_another(edit folders, path) }

    // A show may also be named after the folder that another was given.
    for folder in folders.values() {
      path = "{folder.trim_prefix("sheets/").trim_suffix("/")}.json"
      if not folders.has(path) { write_another(edit folders, path) }
    }

    for index, folder in folders.values() {
      expect (read_file("{folder}T1.txt") else "").contains("The tempo is {index + 1}.")
    }

    expect folders["fall.txt.json"] == "sheets/fall.txt/"
    expect write_sheets("./fall.json") == "sheets/fall/"
  })
}
