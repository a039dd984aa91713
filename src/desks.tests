// Whole runs of the program, on a simulated machine.
import time { Date }
import extra/tui
import server/scenarios {
  HostProcess, becomes_true, main_host, move_clock, read_file, remove_file, run_command,
  start_command, wait, write_file,
}
import ./day_list
import ./keyboard { backspace, ctrl_n, ctrl_y, down, f5, page_down, page_up, pasted, shift_tab }
import ./main
import ./samples { late_parcel }

// These keys find the only shipment with this number on 2027-01-07, and open the dialog.
const find_parcel = "RB95062367\r\r\r\r\r"
const label_file = "2027-01-07-RB950623674SE.txt"

fn screen(desk: HostProcess) -> Text {
  var pane = tui.Pane.new(80, 24, 0)
  _ = pane.push(desk.terminal_output().bytes)
  pane.frame(0).text()
}

fn press(desk: HostProcess, keys: Str, expected: Str) {
  desk.type_text(keys)
  expect becomes_true(5s, () => screen(desk).contains(expected))
}

fn open_desk(options: Str = "", day: Str = "2027-01-07") -> HostProcess {
  desk = start_command("--day {day} {options}", has_terminal: true)
  press(desk, "", "300 candidates")
  desk
}

test "--help names both options, and an unknown option is refused" with scenarios {
  scenarios.run(main.main, autostart: false, () => {
    help = run_command("--help")
    expect help.exit_code == 0
    expect help.stdout.contains("--day DATE") and help.stdout.contains("--labels FOLDER")

    refused = run_command("--bogus")
    expect refused.exit_code == 2 and refused.stderr.contains("unknown option --bogus")
  })
}

test "a label is written at Ctrl-Y and not before, and the form is cleared" with scenarios {
  scenarios.run(main.main, autostart: false, () => {
    desk = open_desk("--labels out")
    press(desk, find_parcel, "Write this label?")
    press(desk, "\r {pasted("y")}n", "Enter label it")
    expect read_file("out/{label_file}") is none

    press(desk, "\r{ctrl_y}", "Wrote out/{label_file}")
    expect read_file("out/{label_file}") is some(text) and text.contains("DAN PATEL")
    expect screen(desk).contains("300 candidates")
  })
}

test "the walk-through in README.md runs as shown" with scenarios {
  scenarios.run(main.main, autostart: false, () => {
    desk = open_desk()
    press(desk, "r8~95?623*se", " 4 candidates")
    press(desk, "\r\r\r\r0.95", "0.95 kg")
    expect screen(desk).lines()[14].contains("IAN JOHNSTON")
    expect screen(desk).contains("look at Name, character 5 ")

    press(desk, "\r ", " 1 candidate ")
    press(desk, "\r{ctrl_y}", "Wrote labels/")
    expect read_file("labels/2027-01-07-RB950623688SE.txt") is some(text)
      and text.contains("LENA JOHNSTON")
  })
}

test "a paste that arrives as plain keys writes no label, and Ctrl-Y then does" with scenarios {
  scenarios.run(main.main, autostart: false, () => {
    desk = open_desk()
    desk.type_text("RB950623688SE\r\r\r\r\rYork Road")
    wait(5s)
    expect read_file("labels/2027-01-07-RB950623688SE.txt") is none
    expect screen(desk).contains("Write this label?")

    press(desk, ctrl_y, "Wrote labels/")
    expect read_file("labels/2027-01-07-RB950623688SE.txt") is some(text)
      and text.contains("LENA JOHNSTON")

    after_writing = screen(desk)
    desk.type_text(ctrl_y)
    wait(5s)
    expect screen(desk) == after_writing
  })
}

test "the label is the same whatever the parcel weighs, warning or not" with scenarios {
  scenarios.run(main.main, autostart: false, () => {
    file = "labels/2027-01-07-RB950623688SE.txt"
    var labels = Set<Text>()
    desk = open_desk()
    for weight in ["", "1.008", "0.848", "1.009", "0.847", "20", "20.0001", "0.00"] {
      press(desk, "RB950623688SE\r\r\r\r{weight}\r", "Write this label?")
      press(desk, ctrl_y, "Wrote {file}")
      labels.add(read_file(file) else panic("there's no label"))
      remove_file(file)
    }

    expect labels.keys() is [text] and text.contains("0.928 KG")
  })
}

test "a warning about guesses doesn't stop the label, or change it" with scenarios {
  scenarios.run(main.main, autostart: false, () => {
    desk = open_desk("--labels guessed")
    press(desk, "RB95062367~\r\r\r\r\r", "3 more fit if your guesses are wrong.")
    press(desk, ctrl_y, "Wrote guessed/{label_file}")

    press(open_desk(), find_parcel + ctrl_y, "Wrote labels/{label_file}")
    expect read_file("guessed/{label_file}") == read_file("labels/{label_file}")
  })
}

test "of two desks that confirm one shipment at once, one is refused" with scenarios {
  scenarios.run(main.main, autostart: false, () => {
    desks = [open_desk(), open_desk()]
    for desk in desks { press(desk, find_parcel, "Write this label?") }
    for desk in desks { desk.type_text(ctrl_y) }

    expect becomes_true(5s, () => {
      desks.count(desk => screen(desk).contains("Wrote labels/")) == 1
        and desks.count(desk => screen(desk).contains("already has a label")) == 1
    })
  })
}

test "a full disk loses nothing that was typed" with scenarios {
  scenarios.run(main.main, autostart: false, () => {
    desk = open_desk()
    main_host().edit_disk(disk => disk.free_bytes = 0)
    press(desk, find_parcel + ctrl_y, "Can't write the label")
    expect read_file("labels/{label_file}") is none

    main_host().edit_disk(disk => disk.free_bytes = 1 << 20)
    press(desk, "\r{ctrl_y}", "Wrote labels/")
  })
}

test "keys that arrive with Ctrl-Y don't lose its label, and begin the next parcel" with scenarios {
  scenarios.run(main.main, autostart: false, () => {
    press(open_desk(), find_parcel + "{ctrl_y}cp", "Tracking  CP*")
    expect read_file("labels/{label_file}") is some(text) and text.contains("| RB950623674SE ")
  })
}

test "a pick that's left past midnight keeps its day, and is labelled" with scenarios {
  scenarios.run(main.main, autostart: false, () => {
    desk = start_command("", has_terminal: true)
    press(desk, "", "listed for 2027-03-01")

    // Down through the six fields, to the third candidate.
    press(desk, down.repeat(8), "↑↓ pick")
    wait(24h)

    press(desk, "\r{ctrl_y}", "Wrote labels/")
    third = day_list.made_up(Date { year: 2027, month: 3, day: 1 })[2]
    text = read_file("labels/2027-03-01-{third.tracking.text()}.txt") else ""
    expect text.contains("2027-03-01") and text.contains(third.name)
    expect screen(desk).contains("listed for 2027-03-02")
  })
}

test "a shipment can be labeled again once its file is removed, and not before" with scenarios {
  scenarios.run(main.main, autostart: false, () => {
    write_file("labels/{label_file}", "the first label")
    desk = open_desk()
    press(desk, find_parcel + ctrl_y, "already has a label")
    expect read_file("labels/{label_file}") == "the first label"

    remove_file("labels/{label_file}")
    press(desk, "\r{ctrl_y}", "Wrote labels/")
  })
}

// These keys end in "Look at".
const find_late_parcel = "{late_parcel}{shift_tab}"
const late_label_file = "labels/2027-01-06-EE468320919SE.txt"

test "a late parcel's label is the one that its own day gives, once" with scenarios {
  scenarios.run(main.main, autostart: false, () => {
    desk = open_desk()
    blank = screen(desk).lines()[..23].join("\n")
    press(desk, "{find_late_parcel}{page_up}\r", "REPLACEMENT LABEL         2027-01-06")
    press(desk, ctrl_y, "Wrote {late_label_file}")
    written = read_file(late_label_file) else panic("there's no label")
    expect written.contains("REPLACEMENT LABEL         2027-01-06")
    expect screen(desk).starts_with(blank)

    press(desk, "{find_late_parcel}{page_up}\r{ctrl_y}", "already has a label")
    expect screen(desk).contains("listed for 2027-01-06, 1 day back")
    expect screen(desk).contains("Tracking  EE468320919SE*")

    on_its_day = open_desk(day: "2027-01-06")
    press(on_its_day, "{find_late_parcel}\r{ctrl_y}", "already has a label")

    remove_file(late_label_file)
    press(on_its_day, "\r{ctrl_y}", "Wrote {late_label_file}")
    expect read_file(late_label_file) == written
    press(desk, "\r{ctrl_y}", "already has a label")
  })
}

test "a full disk keeps the earlier day" with scenarios {
  scenarios.run(main.main, autostart: false, () => {
    desk = open_desk()
    main_host().edit_disk(disk => disk.free_bytes = 0)
    press(desk, "{find_late_parcel}{page_up}\r{ctrl_y}", "Can't write the label")
    expect screen(desk).contains("listed for 2027-01-06, 1 day back")

    main_host().edit_disk(disk => disk.free_bytes = 1 << 20)
    press(desk, "\r{ctrl_y}", "Wrote {late_label_file}")
  })
}

test "a leap day's label is written in a folder that has to be made" with scenarios {
  scenarios.run(main.main, autostart: false, () => {
    desk = open_desk("--labels a/b/c", day: "2028-03-01")
    press(desk, "{page_up}LZ852964024SE\r\r\r\r\r{ctrl_y}", "Wrote a/b/c/")
    expect read_file("a/b/c/2028-02-29-LZ852964024SE.txt") is some(text)
      and text.contains("IVAN CHEN")
      and text.contains("2028-02-29")
    expect heading_of(desk) == "300 shipments listed for 2028-03-01"
    expect screen(desk).contains("300 candidates")
  })
}

test "a Page Up that arrives with Ctrl-Y doesn't change the label's day" with scenarios {
  scenarios.run(main.main, autostart: false, () => {
    press(open_desk(), "{find_late_parcel}{page_up}\r{ctrl_y}{page_up}cp", "Tracking  CP*")
    expect read_file(late_label_file) is some(text) and text.contains("2027-01-06")
  })
}

test "of two desks that started on different days, one is refused a late parcel" with scenarios {
  scenarios.run(main.main, autostart: false, () => {
    desks = [open_desk(), open_desk(day: "2027-01-06")]
    press(desks[0], "{find_late_parcel}{page_up}\r", "Write this label?")
    press(desks[1], "{find_late_parcel}\r", "Write this label?")
    for desk in desks { desk.type_text(ctrl_y) }

    expect becomes_true(5s, () => {
      desks.count(desk => screen(desk).contains("Wrote {late_label_file}")) == 1
        and desks.count(desk => screen(desk).contains("already has a label")) == 1
    })
  })
}

// The simulated clock starts on 2027-03-01, at 09:00 UTC. This moves it to 2027-01-07, at 23:00.
fn go_to_thursday_night() { move_clock(14h - 24h * 53) }

fn open_desk_for_today() -> HostProcess {
  desk = start_command("", has_terminal: true)
  press(desk, "", "300 candidates")
  desk
}

fn heading_of(desk: HostProcess) -> Text {
  screen(desk).lines()[0].trim().trim_prefix("Torn Label Recovery").trim()
}

test "a blank form moves to the new list after midnight, unless --day gave its day" with scenarios {
  scenarios.run(main.main, autostart: false, () => {
    go_to_thursday_night()
    (desk, fixed) = (open_desk_for_today(), open_desk())
    wait(2h)

    press(desk, "CB396166492GR", "Tracking  CB396166492GR*")
    expect heading_of(desk) == "300 shipments listed for 2027-01-08"
    expect screen(desk).contains(" 1 candidate ") and screen(desk).contains("CARA MILLER")

    press(fixed, "CB396166492GR{page_down}", "That's the latest list.")
    expect heading_of(fixed) == "300 shipments listed for 2027-01-07"
    expect screen(fixed).contains("nothing fits")
  })
}

test "a label that's confirmed after midnight is the one that the dialog showed" with scenarios {
  scenarios.run(main.main, autostart: false, () => {
    go_to_thursday_night()
    desk = open_desk_for_today()
    press(desk, "RB950623688SE\r\r\r\r\r", "Write this label?")
    wait(2h)

    press(desk, ctrl_y, "Wrote labels/2027-01-07-RB950623688SE.txt")
    expect read_file("labels/2027-01-07-RB950623688SE.txt") is some(text)
      and text.contains("2027-01-07")
      and text.contains("LENA JOHNSTON")
    expect heading_of(desk) == "300 shipments listed for 2027-01-08"
    expect screen(desk).contains("300 candidates")
  })
}

test "a form that's in use keeps its list after midnight, which is then a day back" with scenarios {
  scenarios.run(main.main, autostart: false, () => {
    go_to_thursday_night()
    desk = open_desk_for_today()
    press(desk, "RB950623688SE\r\r\r\r\r", "Write this label?")
    wait(2h)

    press(desk, "N", "300 shipments listed for 2027-01-07, 1 day back")
    expect screen(desk).contains(" 1 candidate ") and screen(desk).contains("LENA JOHNSTON")

    press(desk, page_down, "nothing fits")
    expect heading_of(desk) == "300 shipments listed for 2027-01-08"
  })
}

// How the clerk leaves the form in the evening, and whether it's then to stay on its list.
table Evening       | keys: Str             | keeps_its_list: Bool {
  blank             | ""                    | false
  erased            | "R{backspace}\t"      | false
  line              | "\tLENA"              | true
  unreadable_weight | "\t\t\t\t0."          | true
  answer            | "{shift_tab}?"        | true
  pick              | "{shift_tab}{down}"   | true
  dialog            | "{shift_tab}{down}\r" | true
  earlier_list      | page_up               | true
}

fn rows_once_typed(desk: HostProcess, keys: Str) -> List<Text> {
  desk.type_text(keys)
  wait(1s)
  screen(desk).lines().map(row => Text(row))
}

test "whatever the first key after midnight is, it acts as on a desk that started that day"
    with scenarios {
  set_time_limit(120s)
  evening = each(Evening.all)

  // The form has no use for F5.
  key = each("n", pasted("7"), "\r", down, page_up, page_down, ctrl_n, ctrl_y, f5)
  (nights, today) = each((1, "2027-01-08"), (6, "2027-01-13"))
  scenarios.run(main.main, autostart: false, () => {
    go_to_thursday_night()
    desk = open_desk_for_today()
    _ = rows_once_typed(desk, evening.keys)
    move_clock(24h * nights - 22h)

    fresh = open_desk("--labels afresh", today)
    to_its_list = if evening.keeps_its_list { page_up.repeat(nights) } else { "" }
    expected = rows_once_typed(fresh, to_its_list + evening.keys + key)
    expect rows_once_typed(desk, key) == expected.map(row => row.replace("afresh/", "labels/"))
  })
}

// A blank form nearly always asks about the name's sixth character, but on 2027-11-20 its first.
test "the first answer after midnight is about the position that was highlighted" with scenarios {
  (days_on, asked, today) = each(
    (0, "Name 6:", "2027-03-02"),
    (263, "Name 6:", "2027-11-20"),
    (264, "Name 1:", "2027-11-21"),
  )

  key = each("a", pasted("a"))
  scenarios.run(main.main, autostart: false, () => {
    move_clock(24h * days_on)
    desk = open_desk_for_today()
    press(desk, shift_tab, "› Look at   {asked}")
    move_clock(24h)

    expected = rows_once_typed(open_desk(day: today), "{shift_tab}{page_up}{key}{page_down}")
    expect rows_once_typed(desk, key) == expected and screen(desk).contains("{asked} A")
  })
}
