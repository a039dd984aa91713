// The warnings in "Write this label?": of other candidates, of the weight and of guesses.
import extra/tui { Frame }
import ../day_list
import ../keyboard { down, page_up }
import ../label
import ../samples { lists_of, thursday }
import ../view {
  alarms_in, frame_after, full_frame_after, full_screen_after, listed_in, next_in, picked_row,
  screen_after, to_the_list,
}

test "a picked candidate's label warns of the others" {
  screen = screen_after(to_the_list() + down + "\r")
  expect screen.contains("| TO  ANNA HILL") and screen.contains("3 other shipments fit too.")
}

test "even one other candidate is warned of" {
  expect screen_after("*5gb" + to_the_list() + "\r").contains("1 other shipment fits too.")
}

fn dialog_for(number: Str, weight: Str) -> Frame {
  frame = full_frame_after("{number}\r\r\r\r{weight}\r")
  expect frame.text().contains("Write this label?")
  frame
}

// They're listed at 0.928 kg and 10.176 kg.
const light_parcel = "RB950623688SE"
const heavy_parcel = "RR537381283DE"

test "a weight that's within 80 g or 8% of the listed one gets no warning, and nor does none" {
  (number, weight) = each(
    (light_parcel, "1.008"),
    (light_parcel, "0.848"),
    (light_parcel, ""),
    (heavy_parcel, "10.990"),
    (heavy_parcel, "9.362"),
  )

  expect alarms_in(dialog_for(number, weight)).is_empty()
}

test "a weight that's further off gets a warning" {
  (number, weight, warning) = each(
    (light_parcel, "1.009", "0.081 kg heavier than listed."),
    (light_parcel, "0.847", "0.081 kg lighter than listed."),
    (light_parcel, "20", "19.072 kg heavier than listed."),
    (heavy_parcel, "10.991", "0.815 kg heavier than listed."),
    (heavy_parcel, "9.361", "0.815 kg lighter than listed."),
  )

  expect alarms_in(dialog_for(number, weight)) == [warning]
}

const ignored_weight = "The weight was ignored, and not checked."

test "a weight that's ignored gets a warning of its own, and isn't compared" {
  frame = dialog_for(light_parcel, each("20.0001", "0", "0.00", "."))
  expect alarms_in(frame).has(ignored_weight) and not frame.text().contains("than listed")
  expect not dialog_for(light_parcel, each("0.928", "")).text().contains(ignored_weight)
}

test "whatever weight is typed, the dialog gives it or says that it was ignored, and not both" {
  pieces: List<Text> = ["0", "2", ",", "0001", "9".repeat(17)]
  to_the_dialog = each("\r", "\t\r", "{down}{down}\r")
  for weight in lists_of(pieces, 3).map(typed => typed.join("")) {
    frame = frame_after("*37gb\t\t\t\t{weight}{to_the_dialog}")
    is_given = frame.text().contains("The parcel weighs")
    expect frame.text().contains("Ctrl-Y write it")
    expect alarms_in(frame).has(ignored_weight) == (weight != "" and not is_given)
  }
}

test "the dialog says how many more fit if a guess in a line is wrong" {
  guessed = "RB95062367~\r\r\r\r"
  expect listed_in(full_frame_after(guessed)) == ["DAN PATEL 5"]
  expect alarms_in(full_frame_after(guessed + "\r")) == ["3 more fit if your guesses are wrong."]
  expect alarms_in(dialog_for("RB950623688~SE", "")).is_empty()
}

test "a guess in an answer about a position counts too" {
  asking = "RB95\t\t\t\t0.95\t"
  expect next_in(full_frame_after(asking)).starts_with("look at Tracking, character 10 ")
  expect alarms_in(full_frame_after(asking + "7~\r")) == ["3 more fit if your guesses are wrong."]
}

test "on an earlier day, the guesses are counted on that day's list" {
  guessed = "EE46832094~{page_up}\r\r\r\r"
  frame = full_frame_after(guessed)
  expect listed_in(frame) == ["IVAN JOHNSTON 5"] and frame.text().contains("EE468320940SE IVAN")
  expect alarms_in(full_frame_after(guessed + "\r")) == ["6 more fit if your guesses are wrong."]
}

test "the label comes first, then the ignored weight, and then the guesses" {
  rows = dialog_for("RB95062367~", "0.00").text().lines()
  shown: List<Text> = ["| TO  DAN PATEL", ignored_weight, "3 more fit if your guesses are wrong."]
  found_at = shown.filter_map(text => rows.find_where(row => row.contains(text)))
  expect found_at.size == 3 and found_at.is_sorted()
}

test "the whole dialog fits the screen, with both of its warnings" {
  // From the weight, two steps down pick the first candidate.
  screen = full_screen_after("RB9506236\r\r\r\r20{down}{down}\r")
  parcel = day_list.made_up(thursday)
      .first_where(listed => { listed.tracking.text() == "RB950623674SE" })
    else panic("Dan Patel's parcel is listed")

  expect label.label_text(parcel, thursday).lines().all(line => screen.contains(line))
  expect screen.count("+---") == 4 and screen.contains("The parcel weighs 20.000 kg.")
  expect screen.contains("18.987 kg heavier than listed.")
  expect screen.contains("3 other shipments fit too.")
  expect screen.contains("Ctrl-Y write it   N go back")
}

test "the dialog isn't cut short even for the largest weight" {
  frame = full_frame_after("RB9506236\r\r\r\r9223372036854775.807{down}{down}\r")
  expect alarms_in(frame).join(" ")
    == "9223372036854774.794 kg heavier than listed. 3 other shipments fit too."
  expect frame.text().contains("Ctrl-Y write it") and not frame.text().contains("…")
}

test "the whole dialog fits the screen, with three warnings" {
  picked = "RB95062368~\r\r\r\r2{down}{down}"
  expect picked_row(full_frame_after(picked)).contains("LENA JOHNSTON")

  frame = full_frame_after(picked + "\r")
  expect alarms_in(frame) == [
    "1.072 kg heavier than listed.",
    "2 other shipments fit too.",
    "1 more fits if your guesses are wrong.",
  ]

  screen = frame.text()
  expect screen.contains("Write this label?") and screen.count("+---") == 4
  expect screen.contains("Ctrl-Y write it   N go back") and not screen.contains("…")
}
