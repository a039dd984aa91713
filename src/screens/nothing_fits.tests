// What "Next" says when no shipment fits: a suspect, or an answer to recheck.
import ../keyboard { backspace, ctrl_u, down, page_up, shift_tab }
import ../view {
  full_frame_after, full_screen_after, has_a_highlight, listed_in, next_in, no_suspect, spotlit_in,
  status_in, value_in,
}

// These keys end in "Look at".
const misread_b = "R8950623688SE{shift_tab}"

test "when nothing fits, a suspect is highlighted, and its shipment can't be labelled" {
  frame = full_frame_after(misread_b)
  expect next_in(frame) == "nothing fits. Recheck Tracking, mark 2  B ×1"
  expect frame.text().contains(" 0 candidates") and not frame.text().contains("JOHNSTON")
  expect spotlit_in(frame, :tracking) == ["8"] and frame.text().contains("Tracking mark 2:")
  expect frame.runs()[2].any(run => run.text == "950623688SE")

  screen = full_screen_after(misread_b + each("", down) + "\r")
  expect screen.contains("No listed shipment fits") and not screen.contains("Write this label?")
}

test "a suspect can be corrected, made unreadable or doubted" {
  (keys, number, dots) =
    each(("B", "RB950623688SE*", 5), ("?", "R?950623688SE*", 5), ("8~", "R8950623688SE*", 4))

  frame = full_frame_after(misread_b + keys)
  expect value_in(frame, :scrap(:tracking)) == number
  expect listed_in(frame) == ["LENA JOHNSTON {dots}"]
}

test "a suspect that's confirmed isn't asked about again, nor one whose line is gone" {
  frame = full_frame_after(misread_b + each("8", "*"))
  expect next_in(frame) == no_suspect and value_in(frame, :scrap(:tracking)) == "R8950623688SE*"
}

test "a suspect with a close look-alike comes first, and Ctrl-U puts back what was typed" {
  misread = "CP530112923DE{shift_tab}"
  asking = full_frame_after(misread)
  expect next_in(asking) == "nothing fits. Recheck Tracking, mark 11  8 ×1"
  expect next_in(full_frame_after(misread + "3")) == "nothing fits. Recheck Tracking, mark 10  9 ×1"

  found = full_frame_after(misread + "39")
  expect listed_in(found) == ["SARA PATEL 5"] and found.text().contains("CP530112993DE SARA")
  expect full_frame_after(misread + "39" + ctrl_u).runs() == asking.runs()
}

test "one misreading in any line has a suspect, and two have none" {
  expect next_in(full_frame_after("RB950623688SE\tLENA J0HN"))
    == "nothing fits. Recheck Name, mark 7  O ×1"

  frame = full_frame_after("R8950623688SE\tLENA J0HN")
  expect next_in(frame) == no_suspect
  expect not has_a_highlight(frame)
}

test "a late parcel stays a candidate when the paper before its line can't be read" {
  asking = "\t\t{each(" ~", " ")}37 MILL LANE\t1088\t\t"
  expect next_in(full_frame_after(asking)) == "nothing fits. Recheck Street, mark 1  1 ×1"

  answered = full_frame_after(asking + "?")
  expect value_in(answered, :scrap(:street)) == "*37 MILL LANE*"
  expect listed_in(answered) == ["PRIYA JOHNSON 5"] and answered.text().contains(" 137 MILL LANE")
  expect listed_in(full_frame_after(asking + "?" + page_up)) == ["ERIN DAVIS 5"]

  undone = full_frame_after(asking + "?" + page_up + backspace)
  expect undone.runs() == full_frame_after(asking + page_up).runs()
  expect listed_in(undone) == ["ERIN DAVIS 5"]
}

test "a suspect blank that can't be read becomes a gap at a scrap's edge, and ? inside it" {
  (name, mark, written) =
    each(("LENA JOHNSTO ", 13, "LENA JOHNSTO**"), ("LENA JOH STON", 9, "LENA JOH?STON*"))

  asking = "RB9506236\t{name}\t\t\t\t"
  expect next_in(full_frame_after(asking)) == "nothing fits. Recheck Name, mark {mark}  N ×1"

  answered = full_frame_after(asking + "?")
  expect value_in(answered, :scrap(:name)) == written and listed_in(answered) == ["LENA JOHNSTON 5"]
  expect value_in(answered, :look_at) == "Name mark {mark}: ?"
}

// These keys answer L for the number's first character, and end in the number.
const wrong_answer = "\t*MORRI\t\t3806\t\tL\t"

test "when only an answer about a position keeps a shipment out, Next names that answer" {
  frame = full_frame_after(wrong_answer + "CP")
  expect next_in(frame) == "nothing fits. Recheck your answer for Tracking, character 1."
  expect listed_in(frame).is_empty() and value_in(frame, :look_at) == "Tracking 1: L"

  undone = full_frame_after("{wrong_answer}CP{shift_tab}{backspace}")
  expect listed_in(undone) == ["MARK MORRIS 5"] and undone.text().contains("CP216265916BE MARK")

  expect next_in(full_frame_after(wrong_answer + "CB")) == no_suspect
}

test "the advice about an answer comes from the list that's shown" {
  expect next_in(full_frame_after("{wrong_answer}CP{page_up}"))
    == "nothing fits. Recheck your answer for Tracking, character 1."
  expect next_in(full_frame_after("{wrong_answer}CP{page_up}{page_up}")) == no_suspect
}

test "the advice about an answer takes no answer" {
  advised = "{wrong_answer}CP{shift_tab}"
  frame = full_frame_after(advised + each("C", "?", "*"))
  expect status_in(frame) == "There's no position to look at."
  expect frame.runs()[..23] == full_frame_after(advised).runs()[..23]
}
