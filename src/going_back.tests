// Going back to an earlier set from the keyboard. reprise.tests has the edit itself.
import ./app { App }
import ./demo
import ./director { Director }
import ./keystrokes { down, end, enter, escape }
import ./route { Route }
import ./samples { a1, at, bend, duet, line, three_lines, troubled_show }
import ./show { Show }
import ./storage
import ./formation

const detour = Route { wait: 1, bend: bend(-5, 31, 4), arrival: 8 }

fn three_lines_with_detour() -> Show {
  three_lines().after(:in_set(2, :set_routes([formation.Routing { marcher: a1, route: detour }])))
}

test "N sends the band back to an earlier set, in one edit that can be saved" {
  var director = Director(three_lines())
  director.press(">>N")
  expect director.shows("Go back to which set?", "In a new set, after set 3.")
  director.press("1" + enter)
  expect director.shows("Set 4/4", "count 16/16 · travel 32.0 steps") and director.troubles() == 0
  expect director.screen.contains("Added set 4, which goes back to set 1, with everyone pinned.")
  expect director.places(3) == [at(-4, 20), at(4, 20)]

  position = "  Side 1: 4 steps outside the 50\n  8 steps in front of the front hash\n"
  expect director.sheet(0).contains("Set 1: opening\n{position}")
  expect director.sheet(0).contains("Set 4: move 16 counts at 8.0 to 5, to count 32\n{position}")

  reopened = App.new(storage.decode(storage.encode(director.app.show())))
  director.press("u")
  expect director.app.show() == three_lines()
  director.press("U")
  expect director.app.show() == reopened.show() and director.app.chart() == reopened.chart()
}

test "the sets after one that goes back follow on from it" {
  var director = Director(three_lines())
  director.press(">N1" + enter)
  expect director.screen.contains("Set 3/4")
  expect director.sheet(0).contains("Set 3: move 16 counts at 16.0 to 5")
  expect director.app.show().sets[3] == three_lines().sets[2]
  director.press("t")
  expect director.shows("Set 4/4", "1 of 2: A1 needs 45.0-inch strides")
  director.press("t")
  expect director.shows("Set 4/4", "2 of 2: A2 needs 45.0-inch strides")
}

test "going back drops a bend in the next move, and says so" {
  var director = Director(three_lines_with_detour())
  director.press(">N1" + enter)
  expect director.words().contains("Dropped 1 bend in set 4.")
  expect director.app.show().sets[3].route_of(a1) == Route { wait: 1, arrival: 8 }
  director.press("u")
  expect director.app.show() == three_lines_with_detour()
}

test "going back to the current set is a hold, which costs no bend" {
  var director = Director(three_lines_with_detour())
  director.press(">N2" + enter)
  expect director.sheet(each(0, 1)).contains("Set 3: hold 16 counts")
  expect director.app.chart().moves[3].courses[0].route == detour
}

test "going back says which later sets were rematched" {
  var director = Director(troubled_show())
  director.press(">N1" + enter)
  expect director.screen.contains("with everyone pinned. Rematched set 4")
}

test "a set that the band hasn't reached is refused, and that or Esc changes nothing" {
  var director = Director(three_lines())
  director.press(">")
  for typed in ["0", "3", "12", "-1", "", "x", "1.5", "99999999999999999999"] {
    director.press("N{typed}{enter}")
    expect director.shows("Set 2/3", "name a set from 1 up to this one, which is 2.")
  }

  director.press("N1" + escape)
  director.press("")
  expect director.app.mode is :browsing and director.app.show() == three_lines()
  director.press("u")
  expect director.screen.contains("There's nothing to undo.")
}

test "any set of a long show can be named, even from the middle of a move" {
  var director = Director(duet(List.filled_by(120, y => line(0, y, 40, y))))
  number = each(1, 12, 107, 120)
  director.press("{end},N{number}{enter}")
  expect director.shows("Set 121/121", "goes back to set {number},")
  expect director.places(120) == director.places(number - 1)
}

test "going back in the demo keeps the routes before it, and flags its own collisions" {
  var director = Director(demo.demo_show())
  director.press(">XN1" + enter)
  (sets, chart) = (director.app.show().sets, director.app.chart())
  expect director.shows("Set 3/5", "travel 438.4 steps")
  expect sets[1].routes.size == 4 and chart.moves[1].troubles.is_empty()
  expect sets[2].routes.is_empty()

  pairs = chart.moves[2].troubles.map(found => found.marchers().map(m => "{chart.roster[m]}"))
  expect pairs.map(pair => pair.join(" ")).sorted() == ["L1 L2", "L7 L8", "T2 T3", "T6 T7"]
}

test "a set that goes back is edited like any other, and apart from the one that it names" {
  var director = Director(three_lines())
  director.press(">>N1" + enter + "m" + down + enter + "P")
  expect director.places(3) == [at(-4, 18), at(4, 18)] and director.screen.contains("Unpinned")
  expect director.app.show().sets[..3] == three_lines().sets
}
