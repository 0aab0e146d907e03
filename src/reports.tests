// Makes edits and reads their reports as the director would, for tests.
import ./app { App }
import ./show { Edit }

// Clears it, as the next key does, so that it can't be taken for the next edit's.
pub fn take_report(edit app: App) -> Text {
  (app.notice.take() else panic("every edit is reported")).text
}

// The sets in the sentence that has this verb, counting from 0. It reads "Rematched sets 2, 4-6
// (same spots, other marchers)." as well as "Dropped 1 bend in set 2."
pub fn sets_named(report: Str, verb: Str) -> List<Int> {
  (_, some(sentence)) = report.cut_text(verb) else return []
  (_, some(rest)) = sentence.cut('.').0.cut_text(" set") else panic("it names a set")
  rest.trim_prefix("s").cut('(').0.split(',').list().flat_map(run => {
    numbers = run.trim().split('-').map(number => number.to_int() else panic("it's a number"))
    List.filled_by(numbers[numbers.size - 1] - numbers[0] + 1, i => numbers[0] - 1 + i)
  })
}

// A band edit goes the way that the setup dialog sends it, since its title is what warns of it.
pub fn make_edit(edit app: App, change: Edit) {
  match change {
    :add_section(name) => app.answer(:name_to_add, name)
    :resize_section(index, size) =>
      app.adjust(:section(index), size - app.show().sections[index].size)
    :remove_section(index) => app.remove_section(index)
    else => _ = app.commit(change, "Edited", 0)
  }
}
