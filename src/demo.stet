// A short show for the starter's band, to look at and to take apart.
import ./band { Letter }
import ./field { Point }
import ./formation { Formation, Part, Shape }
import ./outline { Kind, Outline }
import ./show { Show }

// In steps, from the 50 and the front sideline.
fn at(x: Int, y: Int) -> Point { Point { x: x * field.step, y: y * field.step } }

fn shape(letter: Letter, kind: Kind, start: Point, end: Point) -> Shape {
  count = Show.starter().sets[0].shapes[0].count_for(letter)
  Shape { outline: Outline { kind, start, end }, parts: [Part { section: letter, count }] }
}

// Eight marchers.
fn ring(section: Letter, x: Int, y: Int) -> Shape {
  circle = Outline { kind: :circle, start: at(x, y), end: at(x, y + 8) }
  Shape { outline: circle, parts: [Part { section, count: 8 }] }
}

pub fn demo_show() -> Show {
  var made = Show.starter()
  fan: List<Shape> = [
    shape('F', :arc(at(0, 20)), at(-14, 16), at(14, 16)),
    shape('C', :arc(at(0, 28)), at(-18, 22), at(18, 22)),
    shape('S', :arc(at(0, 36)), at(-22, 28), at(22, 28)),
    shape('T', :arc(at(0, 44)), at(-26, 38), at(26, 38)),
    shape('L', :arc(at(0, 52)), at(-28, 47), at(28, 47)),
    shape('D', :line, at(-14, 60), at(14, 60)),
  ]
  wings: List<Shape> = [
    shape('F', :line, at(-28, 8), at(28, 8)),
    shape('C', :line, at(-35, 14), at(35, 14)),
    shape('S', :line, at(-42, 20), at(42, 20)),
    shape('T', :arc(at(0, 28)), at(-48, 40), at(48, 40)),
    shape('L', :arc(at(0, 38)), at(-52, 52), at(52, 52)),
    shape('D', :block(4), at(-6, 56), at(6, 60)),
  ]
  rings: List<Shape> = [
    shape('F', :arc(at(0, 4)), at(-14, 8), at(14, 8)),
    shape('C', :arc(at(0, 10)), at(-22, 14), at(22, 14)),
    shape('S', :arc(at(0, 16)), at(-32, 20), at(32, 20)),
    ring('T', -22, 32),
    ring('T', 22, 32),
    ring('L', -36, 52),
    ring('L', 36, 52),
    ring('D', 0, 56),
  ]
  made.sets.push(Formation { shapes: fan })
  made.sets.push(Formation { counts: 28, shapes: wings })
  made.sets.push(Formation { counts: 32, shapes: rings })
  made
}

test "the demo is a valid show" { demo_show().check() }
