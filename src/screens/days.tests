// Changing to another day's list, and what midnight does to the form.
import time { Date }
import ../app { App, full_form }
import ../keyboard { backspace, ctrl_n, ctrl_y, left, page_down, page_up, right, shift_tab }
import ../lists { Lists }
import ../samples { late_parcel }
import ../view {
  backdated_in, frame_after, full_frame_after, full_screen_after, heading_in, is_confirmed_by,
  listed_in, next_in, screen_after, send, smudged_morris, status_in, to_the_list, value_in,
}

test "Page Up searches the list of the day before, and Page Down comes back" {
  at_first = full_frame_after(late_parcel)
  expect next_in(at_first).starts_with("nothing fits") and listed_in(at_first).is_empty()
  expect heading_in(at_first) == "300 shipments listed for 2027-01-07"

  earlier = full_frame_after(late_parcel + page_up)
  expect heading_in(earlier) == "300 shipments listed for 2027-01-06, 1 day back"
  expect listed_in(earlier) == ["CARA HALL 5"]

  expect full_frame_after(late_parcel + page_up + page_down).runs() == at_first.runs()
}

test "an earlier list is ranked by the weight, and has its own question" {
  typed = "EE4683209?\t*JOHNSTON\t\t\t1.79"
  expect next_in(full_frame_after(typed)).starts_with("nothing fits")

  earlier = full_frame_after(typed + page_up)
  expect listed_in(earlier) == ["IVAN JOHNSTON 5", "JOAN JOHNSTON 3", "CARL JOHNSTON 3"]
  expect next_in(earlier) == "look again at Tracking, mark 10  4 ×1  5 ×1  6 ×1"
}

test "Backspace undoes an answer that was given on another day's list" {
  answered = smudged_morris + "N"
  expect listed_in(full_frame_after(answered)) == ["MARK NORRIS 5"]

  earlier = full_frame_after(answered + page_up.repeat(3))
  expect heading_in(earlier) == "300 shipments listed for 2027-01-04, 3 days back"
  expect value_in(earlier, :scrap(:name)) == "*NORRI*" and listed_in(earlier) == ["IAN NORRIS 5"]

  undone = full_frame_after(answered + page_up.repeat(3) + backspace)
  expect value_in(undone, :scrap(:name)) == "*?ORRI*"
  expect listed_in(undone) == ["NOAH MORRIS 5", "IAN NORRIS 5"]
  expect next_in(undone) == "look again at Name, mark 2  M ×1  N ×1"
}

test "an answer about a position stands on another day's list" {
  asking = "\t*MORRI\t\t3806\t\t"
  expect next_in(full_frame_after(asking)).starts_with("look at Tracking, character 1 ")
  expect listed_in(full_frame_after(asking + "C")) == ["MARK MORRIS 5"]

  earlier = full_frame_after(asking + "C" + page_up.repeat(5))
  expect value_in(earlier, :look_at) == "Tracking 1: C" and listed_in(earlier) == ["SAM MORRIS 5"]
  expect earlier.text().contains("CB629746930DE SAM MORRIS")
  expect full_screen_after(asking + page_up.repeat(5)).contains("LZ572849890GR BEN MORRIS")
}

test "typing carries on at the cursor after the day changes" {
  frame = full_frame_after("EE46832019SE{left.repeat(4)}{page_up}9")
  expect value_in(frame, :scrap(:tracking)) == "EE468320919SE*"
  expect listed_in(frame) == ["CARA HALL 5"]
}

test "the lists reach seven days back and none ahead, and Ctrl-N returns to the starting day" {
  number = "RB090636570SE"
  latest = full_frame_after(number + page_down)
  expect status_in(latest) == "That's the latest list."
  expect latest.runs()[..23] == full_frame_after(number).runs()[..23]

  week_back = full_frame_after(number + page_up.repeat(7))
  expect heading_in(week_back) == "300 shipments listed for 2026-12-31, 7 days back"
  expect listed_in(week_back) == ["IVAN WATSON 5"] and not week_back.text().contains("That's")

  earliest = full_frame_after(number + page_up.repeat(8))
  expect status_in(earliest) == "That's the earliest list."
  expect earliest.runs()[..23] == week_back.runs()[..23]

  expect full_frame_after(number + page_up.repeat(8) + ctrl_n).runs() == full_frame_after("").runs()
}

test "the lists stop at the ends of the calendar" {
  (day, keys, shown, status) = each(
    (Date { year: 0, month: 1, day: 2 }, page_up.repeat(2), "0000-01-01", "earliest"),
    (Date { year: 9999, month: 12, day: 31 }, page_down, "9999-12-31", "latest"),
  )

  var state = App(day, Lists.all_made_up())
  frame = send(edit state, keys)
  expect heading_in(frame).contains(shown) and status_in(frame) == "That's the {status} list."
}

test "changing the day drops the pick and closes the dialog, so Ctrl-Y writes nothing" {
  before = to_the_list() + each("", "\r")
  expect frame_after(before + page_up).runs() == frame_after(shift_tab + page_up).runs()
  expect screen_after(before + page_up + page_down) == screen_after(shift_tab)
  expect not is_confirmed_by(before + page_up + each("", page_down) + ctrl_y)
}

test "at either end the pick and the dialog stay" {
  (to_the_end, further) = each(("", page_down), (page_up.repeat(7), page_up))
  before = to_the_end + to_the_list() + each("", "\r")
  frame = frame_after(before + further)
  expect frame.runs()[..23] == frame_after(before).runs()[..23]
  expect status_in(frame).starts_with("That's the ")
}

test "the heading stands out on an earlier list alone, even behind the dialog" {
  keys = each("", to_the_list() + "\r")
  expect full_frame_after(page_up.repeat(2) + keys).runs()[0].any(run => {
    run.text == "300 shipments listed for 2027-01-05, 2 days back" and run.style.reverse
  })

  expect full_frame_after(keys).runs()[0].all(run => not run.style.reverse)
}

test "the two keys are named on the screen" {
  screen = full_screen_after(each("", late_parcel, page_down, to_the_list(), to_the_list() + "\r"))
  expect screen.contains("Page Up day before") and screen.contains("Page Down day after")
}

fn january(day: Int) -> Date { Date.of(2027, 1, day) else panic("January has no day {day}") }

test "a form that's left for over a week stands out, and only Page Down moves it" {
  var state = full_form()
  _ = send(edit state, "RB950623688SE")
  frame = send(edit state, page_up, on: january(17))
  expect status_in(frame) == "That's the earliest list." and listed_in(frame) == ["LENA JOHNSTON 5"]
  expect backdated_in(frame) == ["300 shipments listed for 2027-01-07, 10 days back"]

  for (keys, shown) in [
    (page_down, "2027-01-08, 9 days back"),
    (page_up, "2027-01-08, 9 days back"),
    (page_down.repeat(3) + page_up.repeat(2), "2027-01-10, 7 days back"),
    (page_down.repeat(8), "2027-01-17"),
  ] {
    expect heading_in(send(edit state, keys)) == "300 shipments listed for {shown}"
  }
}

test "the starting day doesn't move back with the clock" {
  var state = full_form()
  moved = send(edit state, left + right, on: january(8))
  expect heading_in(moved) == "300 shipments listed for 2027-01-08"
  expect heading_in(send(edit state, each("R", ctrl_n), on: january(each(6, 7))))
    == heading_in(moved)
}

test "the starting day waits for a key" {
  var state = full_form()
  expect send(edit state, "", on: january(8)).runs() == full_frame_after("").runs()
}
