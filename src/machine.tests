// Steps for the tests that run the real main on a simulated machine, inside `main.with_machine`.
import extra/tui
import server/scenarios {
  HostProcess, becomes_true, main_host, read_file, start_command, wait, write_file,
}
import ./demo
import ./show { Show }
import ./storage

pub fn screen(app: HostProcess) -> Text {
  var pane = tui.Pane.new(80, 24, 0)
  _ = pane.push(app.terminal_output().bytes)
  pane.frame(0).text()
}

// Types the keys, and waits for the screen to show the text.
pub fn press(app: HostProcess, keys: Str, expected: Str) {
  app.type_text(keys)
  expect becomes_true(5s, () => screen(app).contains(expected))
}

pub fn start(arguments: Str) -> HostProcess {
  app = start_command(arguments, has_terminal: true)
  press(app, "", "Set 1/")
  app
}

pub fn quit(app: HostProcess, typed: Str) {
  app.type_text(typed)
  expect app.wait_for_exit(5s) == 0
}

pub fn kill(app: HostProcess) {
  app.signal(:kill)
  expect app.wait_for_exit(5s) is not none
}

pub fn save_demo(path: Str) { write_file(path, storage.encode(demo.demo_show())) }

pub fn sets_in(path: Str) -> Int {
  storage.decode(read_file(path) else panic("it's missing")).sets.size
}

pub fn sets_on_sheet(folder: Str) -> Int {
  (read_file("{folder}T1.txt") else panic("it's missing")).count("\nSet ")
}

pub const not_text: [u8; 2] = [0xff, 0xfe]

// The shows that are in recovered/, at any depth.
pub fn kept_shows() -> List<Show> {
  main_host().edit_disk(disk => disk.files.filter_map((path, bytes) => {
    if not path.starts_with("recovered/") or not path.ends_with(".json") { return none }
    storage.decode(bytes.utf8_lossy()) catch _ { panic("{path} is damaged") }
  }))
}

pub const question = "Restore unsaved work?"

pub fn start_and_answer(path: Str, key: Str, expected: Str) -> HostProcess {
  app = start(path)
  press(app, "", question)
  press(app, key, expected)
  app
}

pub fn expect_no_question(path: Str, header: Str) {
  app = start(path)
  expect screen(app).contains(header) and not screen(app).contains(question)
  quit(app, "q")
}

// Presses n, and kills the program once the new set should have been kept.
pub fn leave_new_set(path: Str) {
  app = start(path)
  if screen(app).contains(question) { press(app, "l", "for a later start") }
  press(app, "n", "Added set 2")
  wait(5s)
  kill(app)
}

const leave_full_screen = "\x1b[?1049l"

pub fn is_terminal_restored(app: HostProcess) -> Bool {
  app.terminal_output().contains(leave_full_screen)
}

// Kills a run that saved one set and added two, and restores those in another.
pub fn restore_three_sets() -> HostProcess {
  crashed = start("")
  press(crashed, "wnn", "Set 3/3")
  wait(5s)
  kill(crashed)
  start_and_answer("", "r", "Set 1/3")
}
