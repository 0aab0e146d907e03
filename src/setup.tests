// The dialog for the band, the tempo and the limits.
import ./demo
import ./director { Director, director_after }
import ./keystrokes { down, end, enter, escape, far_right, left, right }
import ./samples { bend, give, troubled_show }

test "the tempo and the limits are changed in the setup, and can be undone" {
  var director = Director(troubled_show())
  director.press("B{far_right}" + left + down + right + down + down + right)
  expect director.shows("129 counts a minute", "under 1.25 steps")
    and director.screen.contains("college")
  director.press("uuuu")
  expect director.app.show() == troubled_show()
}

test "the setup refuses a clearance of nothing, and a band with no sections" {
  var director = director_after("B" + down + left.repeat(3))
  expect director.screen.contains("under 0.25 steps")
  director.press(left)
  expect director.shows("under 0.25 steps", "That would be out of range.")
  director.press(down.repeat(3) + "xxxxx")
  expect director.app.show().sections.map(section => section.name) == ["Drums"]
  director.press("x")
  expect director.screen.contains("Can't do that: a band needs at least one section.")
}

test "a section is added, resized, renamed and removed" {
  var director = director_after("BaGuard" + enter + right)
  expect director.shows("G Guard", "Guard: now 9, with their shapes respaced in every set")
  director.press(enter + " 2" + enter)
  expect director.app.show().sections[6] == band.Section { letter: 'G', name: "Guard 2", size: 9 }
  director.press("B7Bx" + "Bl")
  expect director.app.show() == Show.starter() and director.app.section is none
}

test "a section's name is asked for until it can be printed, and loses the spaces around it" {
  var director = director_after("Ba  " + enter)
  expect director.shows("A section needs a name that can be printed.", "The section's name")
  director.press(escape)
  director.press("")
  expect director.screen.contains("Band, tempo and limits")
  expect not director.screen.contains("The section's name")
  director.press("a Pit " + enter)
  expect director.shows("Added Pit, who wait in an end zone in every set.", "P Pit")
}

test "the director can read that a change to the band reached every set, however long the list is" {
  var director = director_after("nB" + "aGuard{enter}".repeat(each(0, 19)) + "aPit" + enter)
  expect director.screen.contains("Added Pit, who wait in an end zone in every set.")
  director.press(left)
  expect director.screen.contains("Pit: now 7, with their shapes respaced in every set.")
  director.press("x")
  expect director.screen.contains("Removed Pit, and respaced their shapes in every set.")
  director.press("u")
  expect director.screen.contains("Undone: Removed Pit, and respaced their shapes in every set.")
}

test "all of a band edit's report can be read beside the longest list of sections" {
  var start = demo.demo_show()
  for _ in 0..each(0, 20) { start = start.after(:add_section("Guard")) }
  t1 = Label { section: 'T', number: 1 }
  bent = Route { bend: bend(0, 40, 8), arrival: 16 }
  var director = Director(start.after(give(t1, bent)))

  // Between two sets where everyone is pinned, a bend survives, and so does its row on the screen.
  director.press(end + "N2{enter}".repeat(each(1, 2)) + "h1{enter}" + "rb{enter}")
  for typed in ["B" + down.repeat(4) + "x", "u", "U"] {
    director.press(typed)
    said = director.app.notice?.text else panic("every edit is reported")
    expect said.contains("Rematched sets 2-4") and director.words().contains(said)
  }
}
