// Questions about a position to count to, and their answers.
import ../keyboard { backspace, ctrl_u, pasted, shift_tab }
import ../view {
  full_frame_after, full_screen_after, has_a_highlight, screen_after, smudged_morris, spotlit_in,
  to_look_at,
}

test "an answer narrows the list, and can be doubted or taken back" {
  expect screen_after(to_look_at + "3").contains("one shipment fits")
  expect screen_after(to_look_at + "3~").contains("3 candidates")
  expect screen_after(to_look_at + "3{backspace}").contains("4 candidates")
  expect screen_after(to_look_at + "34").contains("There's no position to look at.")
  expect screen_after(to_look_at + pasted("?7")).contains("one position at a time")
}

test "? moves on to another position, and * to another line" {
  expect screen_after(to_look_at + "?").contains("Tracking 10: ?  Tracking 11:")
  expect screen_after(to_look_at + "*").contains("Tracking 10: *  Name ")
  expect screen_after(to_look_at + "***").contains("nothing you can count to separates them")
}

test "only the last of several answers is doubted or taken back, and Ctrl-U takes back all" {
  two_answers = to_look_at + "?5"
  expect screen_after(two_answers + "~").contains("Tracking 10: ?  Tracking 11: 5")
  expect screen_after(two_answers + backspace) == screen_after(to_look_at + "?")
  expect screen_after(two_answers + ctrl_u) == screen_after(shift_tab)
}

test "Space answers that the position is blank" {
  screen = screen_after("\rben\r\r\r\r* ")
  expect screen.contains("Name 9: _") and screen.contains("1 candidate ")
}

// The smudge in the name has turned out to be unreadable.
const torn_morris = "{smudged_morris}?"

test "no position is asked about in a name whose start is torn off" {
  screen = full_screen_after(torn_morris)
  expect screen.contains("3 candidates") and screen.contains("look at Tracking, character 2 ")

  frame = full_frame_after(torn_morris + "*")
  expect frame.text().contains("look at Street, character 2 ")
  expect spotlit_in(frame, :name).is_empty() and spotlit_in(frame, :street) == ["*"]

  found = full_screen_after(torn_morris + "*6")
  expect found.contains("1 candidate ") and found.contains("DAN MORRIS")
}

test "it says so if only what lies past a tear separates the candidates" {
  frame = full_frame_after(torn_morris + "**")
  expect frame.text().contains("3 candidates") and not frame.text().contains("look at")
  expect frame.text()
    .contains("Next: nothing you can count to separates them. Type more, or pick one with ↓.")
  expect not has_a_highlight(frame)
}

test "a number is asked about up to its tear, and no further" {
  screen = full_screen_after("r8~95?623*se\r\r\r\r0.95")
  expect screen.contains("4 candidates") and screen.contains("look at Name, character 5 ")
  expect screen.lines()[14..18].map(row => row.words().get(1) else "")
    == ["RB950623665SE", "RB950623688SE", "RB950623691SE", "RB950623674SE"]

  before_the_tear = "RB9506236?*SE\r\r\r\r\r"
  expect full_screen_after(before_the_tear).contains("look again at Tracking, mark 10 ")
  found = full_screen_after(before_the_tear + "8")
  expect found.contains("1 candidate ") and found.contains("LENA JOHNSTON")
}

test "a blank at the start of a torn line covers no position" {
  (name, asked, lit) = each(
    (" IAN *T", "look at Street, character 2 ", List<Text>()),
    (" IAN ?*T", "look again at Name, mark 6 ", ["?"]),
  )

  frame = full_frame_after("*623*SE\r{name}")
  screen = frame.text()
  expect screen.contains("2 candidates")
  expect screen.contains("IAN JOHNSTON") and screen.contains("IAN FOSTER")
  expect screen.contains(asked) and spotlit_in(frame, :name) == lit
}

test "an answer stands when its line is torn afterwards" {
  screen = screen_after(to_look_at + "3\t*gb")
  expect screen.contains("Tracking  *GB*") and screen.contains("Tracking 10: 3")
  expect screen.contains("1 candidate ") and screen.contains("ANNA HILL")
}
