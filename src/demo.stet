// A short show for the starter's band, to look at and to take apart.
import ./field { Point }
import ./formation { Formation, Part, Shape }
import ./outline { Kind, Outline }
import ./show { Show }

// In steps, from the 50 and the front sideline.
fn at(x: Int, y: Int) -> Point { Point { x: x * field.step, y: y * field.step } }

fn shape(letters: Str, kind: Kind, start: Point, end: Point) -> Shape {
  sections = Show.starter().sections
  parts = letters.char_list().map(letter => {
    section = sections.first_where(each => each.letter == letter) else panic("it's in the band")
    Part { section: section.letter, count: section.size }
  })

  Shape { outline: Outline { kind, start, end }, parts }
}

pub fn demo_show() -> Show {
  var made = Show.starter()
  fan: List<Shape> = [
    shape("F", :arc(at(0, 20)), at(-14, 16), at(14, 16)),
    shape("C", :arc(at(0, 28)), at(-18, 22), at(18, 22)),
    shape("S", :arc(at(0, 36)), at(-22, 28), at(22, 28)),
    shape("T", :arc(at(0, 44)), at(-30, 32), at(30, 32)),
    shape("L", :arc(at(0, 52)), at(-34, 38), at(34, 38)),
    shape("D", :line, at(-14, 60), at(14, 60)),
  ]
  wings: List<Shape> = [
    shape("F", :line, at(-28, 8), at(28, 8)),
    shape("C", :line, at(-35, 14), at(35, 14)),
    shape("S", :line, at(-42, 20), at(42, 20)),
    shape("T", :arc(at(0, 28)), at(-48, 40), at(48, 40)),
    shape("L", :arc(at(0, 38)), at(-52, 52), at(52, 52)),
    shape("D", :block(4), at(-6, 56), at(6, 60)),
  ]
  rings: List<Shape> = [
    shape("FCS", :arc(at(0, 8)), at(-46, 22), at(46, 22)),
    shape("T", :circle, at(-26, 42), at(-12, 42)),
    shape("L", :circle, at(26, 42), at(12, 42)),
    shape("D", :circle, at(0, 62), at(0, 68)),
  ]
  made.sets.push(Formation { shapes: fan })
  made.sets.push(Formation { counts: 20, shapes: wings })
  made.sets.push(Formation { counts: 48, shapes: rings })
  made
}

test "the demo is a valid show" { demo_show().check() }
