import ./band { Label }
import ./samples { duet, line }

test "a sheet gives each set's spot, the way there, and what to watch for" {
  plain = duet([
    line(-32, 112, -64, 112),
    line(0, 112, 0, 122),
    line(0, 112, 0, 122),
    line(-330, 330, -330, 331),
  ])
  show = plain.after(:in_set(1, :pin(plain.sets[1].seats()[0], Label { section: 'T', number: 1 })))
  expect sheet("Fall", show, Chart.of(show), 0) == """
    T1 (Trumpets), Fall
    Side 1 is on the director's left, and inside is toward the 50.
    Steps are 8 to 5. The hashes are high school. The tempo is 120.

    Set 1: opening
      Side 1: on the 45
      On the front hash

    Set 2: move 8 counts at 8.0 to 5, to count 8
      On the 50
      On the front hash

    Set 3: hold 8 counts, to count 16
      On the 50
      On the front hash

    Set 4: move 8 counts at 0.6 to 5, to count 24
      Side 1: 2.5 steps outside the goal line
      1.5 steps in front of the back sideline
      ! The stride is too long
      ! Too close to T2

    """
}

test "only a marcher's file counts as a sheet" {
  expect is_sheet_name("T12.txt")
  expect not is_sheet_name(each("", "T.txt", "Tips.txt", "é1.txt", "T1.txt.bak"))
}
