import sim
import system { FakeDisk }
import ./chart { Chart }
import ./route { Route }
import ./samples { a1, at, b1, crossing, duet, give, line, one_line }

with Fs, Disk, FileInfo, FileControl = FakeDisk.new()

test "a show reads back as it was, after any edits" (seed: u32) {
  samples.edit_at_random(one_line(), seed, (_, _, show) => { expect decode(encode(show)) == show })
}

fn reason_after_replacing(part: Str, replacement: Str) -> Text {
  text = json.encode(duet([line(0, 0, 20, 0)]))
  expect text.contains(part)
  _ = decode(text.replace(part, replacement)) catch refusal { return refusal.reason }
  "accepted"
}

test "a file that was edited by hand is refused if it isn't a show" {
  expect reason_after_replacing(`"size":2`, `"size":3`)
    == "in set 1, Trumpets has 2 spots for 3 marchers"
  expect reason_after_replacing(`"section":"T"`, `"section":"Q"`)
    == "in set 1, there's no section Q"
  expect reason_after_replacing(`"pins":[]`, `"pins":[{"marcher":3,"spot":0}]`)
    .contains("doesn't exist")
  expect reason_after_replacing(
    `"pins":[]`,
    `"pins":[{"marcher":1,"spot":0},{"marcher":1,"spot":1}]`,
  ).contains("two spots")
  expect reason_after_replacing(`"pins":[]`, `"pins":[{"marcher":1,"spot":2}]`)
    .contains("doesn't exist")
  expect reason_after_replacing(`"count":2`, `"count":1},{"section":"T","count":1`)
    == "in set 1, a shape lists a section twice"
  expect reason_after_replacing(`"size":2`, `"size":2},{"letter":"T","name":"Tubas","size":2`)
    == "two sections have the same letter"
  expect reason_after_replacing(`"x":20`, `"x":385`).contains("must be -384 to 384")
  expect reason_after_replacing(`"counts":8`, `"counts":0`).contains("must be 1 to 9999")
  expect reason_after_replacing("Trumpets", `\u001b[2J`).contains("printable")
}

test "a show that was saved before there were routes opens, with none" {
  show = duet([line(0, 0, 20, 0), line(8, 8, 90, 40)])
  older = json.encode(show).replace(`,"routes":[]`, "")
  expect not older.contains("routes") and decode(older) == show
}

test "a file is refused if its routes couldn't be marched" {
  early = Route { arrival: 8 }
  show = crossing(at(0, 24), at(0, 32)).after(give(a1, early)).after(give(b1, early))
  (part, replacement) = each(
    (`"number":1`, `"number":2`),
    (`"section":"B","number"`, `"section":"A","number"`),
    (`"arrival":8`, `"arrival":17`),
    (`"wait":0`, `"wait":8`),
  )

  expect decode(json.encode(show).replace(part, replacement)) fails Refusal { .. }
}

test "a title is the file's name" {
  expect title_of("fall/week.1.json") == "week.1" and title_of("opener") == "opener"
  expect title_of("a.b/.json") == "show" and title_of("...json") == "show"
}

test "a damaged file is refused, or else can be charted" (position: u16, byte: u8) {
  var bytes = copy json.encode(duet([line(0, 0, 20, 0), line(8, 8, 90, 40)])).bytes
  bytes[Int(position) % bytes.size] = if byte < 128 { byte } else { '0' + byte % 10 }
  saved = decode(bytes.utf8() else panic("it's ASCII")) catch _ { return }
  expect Chart.of(saved).moves.size == saved.sets.size
}

test "whatever fails during a save, the file holds the old show or the new one" {
  (before, after) = (duet([line(0, 0, 20, 0)]), duet([line(0, 8, 20, 8)]))
  io.save("show.json", encode(before))
  is_saved = simulate(() => sim.with_crashes(() => {
    var file = ShowFile { path: "show.json", contents: Frozen.of(encode(before)) }
    file.save(after, if_changed: :refuse) catch _ { return false }
    true
  }))

  Disk.restart(Sim.below(9))
  (_, found) = open("show.json")
  expect found == after or (found == before and not is_saved)
}

test "a save that's refused is the warning, so the next may overwrite that change if it's told to" {
  show = duet([line(0, 0, 20, 0)])
  var file = open("show.json").0
  io.save("show.json", "someone else's")
  expect file.save(show, each(IfChanged.all)) fails ChangedElsewhere { .. }
  expect file.save(show, if_changed: :refuse) fails ChangedElsewhere { .. }
  file.save(show, if_changed: :overwrite_if_warned)
  expect open("show.json").1 == show
}
