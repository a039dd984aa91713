// Questions about a `?` or a doubtful character, and their answers.
import ../keyboard { backspace, end, home, left, shift_tab }
import ../view {
  frame_after, full_frame_after, listed_in, next_in, smudged_morris, spotlit_in, spotlit_names_in,
  to_look_at, value_in,
}

test "a smudge past a tear is asked about, and its answer replaces it until it's undone" {
  asking = full_frame_after(smudged_morris)
  expect next_in(asking) == "look again at Name, mark 2  M ×2  N ×1"
  expect spotlit_in(asking, :name) == ["?"] and value_in(asking, :look_at) == "Name mark 2:"
  expect spotlit_names_in(asking).sorted() == ["DAN [M]ORRIS", "MARK [M]ORRIS", "MARK [N]ORRIS"]

  answered = full_frame_after(smudged_morris + "M")
  expect value_in(answered, :scrap(:name)) == "*MORRI*"
  expect listed_in(answered) == ["DAN MORRIS 5", "MARK MORRIS 5"]
  expect next_in(answered).starts_with("look at Tracking, character 1 ")
  expect value_in(answered, :look_at) == "Name mark 2: M  Tracking 1:"

  expect full_frame_after(smudged_morris + "M" + backspace).runs() == asking.runs()
}

test "a doubtful character is a smudge too, and stays doubtful if it can't be read" {
  doubted = "\r*M~ORRI\r\r3806\r\r"
  asking = full_frame_after(doubted)
  expect next_in(asking) == "look again at Name, mark 2  M ×2  N ×1"
  expect listed_in(asking) == ["DAN MORRIS 5", "MARK MORRIS 5", "MARK NORRIS 4"]

  answered = full_frame_after(doubted + "N")
  expect value_in(answered, :scrap(:name)) == "*NORRI*" and listed_in(answered) == ["MARK NORRIS 5"]

  unread = full_frame_after(doubted + "?")
  expect unread.runs()[3].any(run => run.text == "M" and run.style.underline)
  expect listed_in(unread) == listed_in(asking)
  expect next_in(unread).starts_with("look at Tracking, character 2 ")
}

test "a smudge in the number is asked about, and Space does nothing there" {
  smudged = "*6236??SE{shift_tab}"
  asking = full_frame_after(smudged)
  expect next_in(asking) == "look again at Tracking, mark 6  6 ×1  7 ×1  8 ×1  9 ×1"
  expect listed_in(asking).size == 4 and full_frame_after(smudged + " ").runs() == asking.runs()
  expect listed_in(full_frame_after(smudged + "8")) == ["LENA JOHNSTON 5"]
}

test "a position that a smudge covers isn't asked about" {
  expect next_in(full_frame_after("RB9506236?*SE{to_look_at}?"))
    .starts_with("look at Name, character 5 ")
}

test "a candidate is counted and highlighted for each character that it could have" {
  smudged = "*623*SE\r*O?\r\r\r\r"
  asking = full_frame_after(smudged)
  expect next_in(asking) == "look again at Name, mark 3  H ×2  N ×2  S ×1"
  expect spotlit_names_in(asking) == ["IAN JO[H]NSTO[N]", "LENA JO[H]NSTO[N]", "IAN FO[S]TER"]
  expect listed_in(full_frame_after(smudged + "S")) == ["IAN FOSTER 5"]
}

test "a smudge doesn't separate candidates that could have the same character under it" {
  frame = full_frame_after("*623*SE\r*N?*TON")
  expect listed_in(frame) == ["IAN JOHNSTON 5", "LENA JOHNSTON 5"]
  expect next_in(frame).starts_with("look at Street, character 2 ")
}

test "* ends the questions about a line, whether it answers for a mark or a position" {
  gone = full_frame_after("*6236??SE{to_look_at}*")
  expect value_in(gone, :scrap(:tracking)) == "*6236??SE*"
  expect value_in(gone, :look_at) == "Tracking mark 6: *  Name 5:"

  // Tab goes on from the answers to the number.
  expect value_in(frame_after("{to_look_at}*\tRB1234567?"), :look_at) == "Tracking 10: *  Name 7:"
}

test "changing a line by hand drops the answers about its marks, and moving in it doesn't" {
  to_the_name = "\t\t"
  moved = "{smudged_morris}M{to_the_name}{home}{backspace}{end}{left}"
  expect value_in(full_frame_after(moved), :look_at).starts_with("Name mark 2: M ")

  changed = full_frame_after(moved + "S\t\t\t\t")
  expect value_in(changed, :scrap(:name)) == "*MORRIS*"
    and value_in(changed, :look_at) == "Tracking 1:"
  expect full_frame_after(moved + "S\t\t\t\t{backspace}").runs() == changed.runs()

  reopened = full_frame_after(smudged_morris + each("?", "*") + to_the_name + "S")
  expect next_in(reopened) == "look again at Name, mark 2  M ×2  N ×1"
}
