// Giving routes from the keyboard, by hand or by untangling.
import ./demo
import ./director { Director, director_after, screen_after }
import ./keystrokes { backspace, down, enter, escape, far_right, left, right, tab, up }
import ./samples { a1, at, bend, crossing, give }

test "no key gives the opening set a route" {
  expect screen_after(each("r", "R", "h", "A", "C", "X")).contains("The opening set has no routes")
}

test "an early arrival and a wait cure a crossing, and one that doesn't fit is refused whole" {
  var director = Director(crossing(at(0, 24), at(0, 32)))
  director.press("t")
  expect director.screen.contains("1 of 1: A1 and B1 are 0.00 steps apart on count 8")
  director.press("1A8{enter}2h8{enter}<....")
  expect director.troubles() == 0 and director.screen.contains("count 4/16")
  expect director.app.place_of(0) == (0.0, 112.0) and director.app.place_of(1) == (0.0, 96.0)
  director.press("i")
  expect director.shows("1. move 8 counts at 8.0 to 5", "2. hold 8 counts")
  director.press(right)
  expect director.shows("1. hold 8 counts", "2. move 8 counts at 8.0 to 5")

  director.press(enter + "1A6{enter}")
  expect director.troubles() == 0
  director.press("A5{enter}t")
  expect director.shows("1 of 1: A1 needs 36.0-inch strides", "count 2.50/16")
  director.press("0h5{enter}")
  expect director.screen.contains("Can't do that: in set 2, A1 can't wait 5 and arrive on 5.")
  expect director.route(0) == Route { arrival: 5 } and director.route(1).wait == 8
}

test "the band's routes are set or cleared in one edit, or a section's, or a marcher's" {
  var director = Director(crossing(at(0, 24), at(0, 32)))
  director.press(">h2{enter}A12{enter}")
  timed = Route { wait: 2, arrival: 12 }
  (typed, kept) = each(("C", [false, false]), ("2C", [true, false]), (right + "R", [false, true]))
  director.press(typed)
  expect director.app.move().courses.map(way => way.has_route()) == kept
  director.press("u")
  expect director.route(0) == timed and director.route(1) == timed
}

test "a count that the move doesn't have changes nothing" {
  director = director_after(
    "n" + each("h", "A") + each("", "x", "-1", "2.5", "17", "99999999999999999999") + enter
  )
  expect director.app.document.history.position == 1 and director.app.notice?.is_warning == true
}

test "a count that's refused or canceled gives nobody a route, and one may have spaces around it" {
  var director = director_after("nhx" + enter)
  expect director.screen.contains("That isn't a whole count of this move.")
  expect not director.screen.contains("Wait how many counts?")
  director.press("A12" + escape)
  director.press("")
  director.press("R")
  expect director.screen.contains("F4 has no route in this move.")
  director.press("C")
  expect director.screen.contains("Nothing changed.")
  director.press("h 2 " + enter)
  expect director.screen.contains("Gave the whole band a wait of 2 in set 2.")
}

test "a bend is placed with the cursor, and takes a marcher around someone who stands" {
  var director = Director(crossing(at(0, 28), at(0, 28)))
  director.press("trbg" + up.repeat(3))
  expect director.shows("A1: wait 0, bend [8], arrive 16", "◇")
  director.press(enter)
  expect director.route(0) == Route { bend: bend(0, 31, 8), arrival: 16 }
  expect director.troubles() == 0 and director.screen.contains("travel 8.0 steps")
  director.press("i")
  expect director.screen.count("move 8 counts at 12.8 to 5") == 2
  expect director.shows("On the 50", "3 steps behind the front hash")

  director.press(enter + "r{tab}3{enter}t")
  expect director.screen.contains("1 of 1: A1 needs 37.5-inch strides")
  director.press("r{tab}8" + down + down + "{enter}t")
  expect director.screen.contains("1 of 1: A1 and B1 are 0.97 steps apart between counts 7 and 8")
}

test "a whole route is one edit, which can be mended if it's refused, or canceled" {
  var director = Director(crossing(at(0, 28), at(0, 28)))
  director.press("tr9b8{tab}159{backspace}-" + enter)
  expect director.screen.contains("A1 can't wait 9 and bend on 8")
  director.press("{tab}1+" + enter)
  whole = Route { wait: 2, bend: bend(0, 28, 8), arrival: 14 }
  expect director.route(0) == whole and director.app.document.history.position == 1

  director.press("r5" + up + escape)
  director.press("")
  expect director.route(0) == whole and director.app.mode is :browsing
  director.press(far_right + "rb" + enter)
  expect director.route(0) == Route { wait: 2, arrival: 14 }
}

test "the nearest marcher's route can be read, and the field keeps its size for anyone else" {
  route = Route { wait: 2, bend: bend(0, 36, 8), arrival: 14 }
  var director = Director(crossing(at(0, 20), at(0, 20)).after(give(a1, route)))
  director.press(">")
  lines = director.screen.lines().map(text => "{text}")
  expect lines[22].starts_with("A1 waits 2, bends on 8, arrives on 14")
  expect lines[23] == "◇ On the 50 · 8 steps behind the front hash"
  expect director.screen.count("◇") == 2

  director.press(down.repeat(4))
  expect director.screen.lines()[22].starts_with("B1 · ") and not director.screen.contains("◇")
}

test "README.md's early arrival cures the demo's first collision" {
  var director = Director(demo.demo_show())
  director.press("t" + left + "r{tab}14" + enter + "g")
  expect director.shows("T2 arrives on 14", " ✕ 3 ") and director.troubles() == 3
}

test "someone who waits can be hit, and untangling leaves their route as it was set" {
  var director = Director(crossing(at(0, 28), at(0, 36)))
  expect director.troubles() == 0
  director.press(">2h8{enter}t")
  expect director.screen.contains("A1 and B1 are 0.00 steps apart on count 8")
  director.press("X")
  expect director.screen.contains("Cured 1 collision. None remain.") and director.troubles() == 0
  expect director.route(0) != Route.plain(16) and director.route(0).bend is none
  expect director.route(1) == Route { wait: 8, arrival: 16 }
}

test "untangling can't part a pair who stand too close, says so, and leaves nothing to undo" {
  beside = field.Point { x: 16, y: 114 }
  var director = Director(crossing(beside, beside))
  director.press(">X")
  expect director.screen.contains(
    "Cured 0 collisions. 1 remains, of which 1 is a pair who stand too close in a"
  )
  director.press("u")
  expect director.screen.contains("There's nothing to undo.")
}

test "untangling cures the demo by timing alone, in one edit that moves no spot" {
  var director = Director(demo.demo_show())
  before = copy director.app.chart()
  director.press(">X")
  expect director.screen.contains("Cured 4 collisions.") and director.troubles() == 0
  expect director.app.move().courses.all(way => way.route.bend is none)
  expect samples.stops(director.app.chart()) == samples.stops(before)
  director.press("u")
  expect director.troubles() == 4 and director.app.show() == demo.demo_show()
}
