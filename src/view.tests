// What the screen shows of the field, the band and its troubles.
import ./band { Label }
import ./demo
import ./director { Director, screen_after }
import ./keystrokes { down, enter, far_right, left, right, up }
import ./samples { duet, line, troubled_show }

test "the arrows move the cursor at the chosen pace, or five yards with Shift" {
  expect screen_after("").contains("On the 50 · On the front hash")
  expect screen_after(right + up).contains("2 steps outside the 50 · 2 steps behind the front hash")
  expect screen_after("g" + left + "g" + down)
    .contains("1 step outside the 50 · 0.25 steps in front")
  expect screen_after(far_right).contains("Side 2: on the 45")
  expect screen_after(far_right.repeat(20)).contains("16 steps outside the goal line")
}

test "the whole field is shown, until the director zooms in" {
  // The band's block and its outline cover eight of the hash marks.
  expect screen_after("").count("G") == 2 and screen_after("").count("┼") == 2 * 21 - 8
  expect screen_after("zz").count("G") == 0 and screen_after("zz").contains("45")
  expect screen_after("zzzzzZZZ") == screen_after("")
}

test "the director can look at each set, and see who is who" {
  var director = Director(demo.demo_show())
  director.press("zz")
  expect director.screen.contains("Set 1/4") and director.screen.contains("F4⠤⠤⠤⠤⠤⠤F5")
  director.press(">>>>><")
  expect director.screen.contains("Set 3/4")
}

test "a collision is marked on the field on every count, at every zoom, in view or not" {
  var director = Director(troubled_show())
  (zoom, mark) = each((0, "✕"), (1, "↓"), (2, "→"), (3, "→"))
  director.press("z".repeat(zoom) + "v".repeat(each(0..=3)))
  for _ in 1..=7 {
    director.press(".")
    expect director.field_text().contains(mark)
  }

  director.press("t")
  expect director.field_text().contains("✕")
}

test "the header counts the whole show's troubles, and the timeline shows when they come" {
  var director = Director(troubled_show())
  director.press("")
  lines = director.screen.lines()
  expect lines[0].contains(" ✕ 1  ! 2 ") and screen_after("").lines()[0].contains("✓")

  // They're at counts 3.5 and 11 of 15.
  timeline = lines[20].char_list()
  expect timeline.find('✕') == 18 and timeline.find('!') == 57
}

test "a mark doesn't hide someone who stands there later" {
  // They meet half a step from where T1 stops, but well before the last count.
  apart = duet([line(120, 40, 156, 40), line(60, 40, 124, 40)])
  var director = Director(apart.after(:in_set(1, :pin(apart.sets[1].seats()[1], Label {
    section: 'T',
    number: 1,
  }))))

  director.press("vvt")
  expect director.field_text().count("✕") == 1
  director.press(">")
  expect director.field_text().count("T") == 2
}

test "marchers who stand too close are marked over the top" {
  var director = Director(duet([line(0, 40, 1, 40)]))
  director.press("")
  expect director.field_text().contains("✕")
}

test "the chosen section is named, however many there are" {
  more = each(0, 4, 19)
  typed = "B" + "aGuard{enter}".repeat(more) + "aPit{enter}B" + "k".repeat(7 + more)
  expect screen_after(typed).lines()[21].contains("Pit")
}
