// Typing and pasting in the lines and the weight.
import ../keyboard {
  backspace, ctrl_n, ctrl_u, delete, down, end, home, left, pasted, right, shift_tab, up,
}
import ../view { frame_after, full_frame_after, screen_after, status_in, to_look_at, value_in }

test "each field narrows the list as it's typed" {
  expect screen_after("*5gb").contains("2 candidates")
  screen = screen_after("*5gb\tb")
  expect screen.contains("1 candidate ") and screen.contains("BEN COLE")
}

test "Delete says that the line ends here" {
  expect screen_after("\tben cole").contains("2 candidates")
  expect screen_after("\tben cole{delete}").contains("1 candidate ")
}

test "a space after a line's last word keeps its shipment, whether it's typed or pasted" {
  screen = screen_after("\t" + each("ben cole ", pasted("BEN COLE \n")))
  expect screen.contains("1 candidate ") and screen.contains("RB123456745GB BEN COLE ")
}

test "a doubtful character is underlined, and lets look-alikes in" {
  frame = frame_after("r8~")
  expect frame.text().contains("4 candidates")
  expect frame.runs().any(row => row.any(run => run.text == "8" and run.style.underline))
}

test "a field keeps its marks, and typing resumes before its closing gap" {
  expect screen_after("rb1\tanna{shift_tab}2").contains("Tracking  RB12*")
}

test "the editing keys work within a line" {
  expect screen_after("abc{left}{left}1{right}2{home}3{end}4").contains("Tracking  3A1B2C*4 ")
  expect screen_after("abc{left}{backspace}").contains("Tracking  AC* ")
  expect screen_after("abc\tdef{ctrl_u}") == screen_after("abc\t")
}

test "Backspace erases on a terminal that sends it as Ctrl-H" {
  expect screen_after("rb13\x082").contains("Tracking  RB12* ")
}

test "a key does the same however a terminal sends it" {
  (usual, other) = each(
    (backspace, "\x08"),
    ("\r", "\x1bOM"),
    (up, "\x1bOA"),
    (down, "\x1bOB"),
    (right, "\x1bOC"),
    (left, "\x1bOD"),
    (home, "\x1bOH"),
    (home, "\x1b[1~"),
    (home, "\x1b[7~"),
    (end, "\x1bOF"),
    (end, "\x1b[4~"),
    (end, "\x1b[8~"),
  )

  before = each("\tanna", "\t\t\t\t1.2", to_look_at + "?")
  expect screen_after(before + other + "5") == screen_after(before + usual + "5")
}

test "spaces in a tracking number are skipped" {
  expect screen_after(pasted("RB 1234 5678 5 GB\n")).contains("Tracking  RB123456785GB*")
}

test "a paste loses the line breaks at its ends, and keeps its spaces" {
  expect screen_after("\tben" + pasted("\r\n c\r\n")).contains("Name      BEN C*")
}

test "a refusal is shown until the next key" {
  expect screen_after("é").contains("plain ASCII") and screen_after("ér") == screen_after("r")
}

test "a paste with a character that no label has is refused whole" {
  screen = screen_after("\t" + pasted("ANNÉ H"))
  expect screen.contains("plain ASCII") and screen.contains("Name      *")
}

test "a weight that can't be used says so" {
  expect screen_after("\t\t\t\t1.2.").contains("ignored")
  expect not screen_after("\t\t\t\t1.2.{backspace}").contains("ignored")
  expect not screen_after("\t\t\t\t0.").contains("ignored")
  expect screen_after("\t\t\t\t0.\t").contains("ignored")
  expect screen_after("\t\t\t\tx").contains("Type the weight in kilograms")
}

test "a weight is only edited at its end, and can't be doubted" {
  typed = "\t\t\t\t1.25{left}{home}{delete}7"
  expect value_in(full_frame_after(typed), :weight) == "1.257 kg"

  doubted = full_frame_after(typed + "~")
  expect value_in(doubted, :weight) == "1.257 kg"
  expect status_in(doubted) == "Type the weight in kilograms, as in 1.25."
}

test "Ctrl-N gives a blank form" {
  expect screen_after("rb9\tx\t\t\t3{ctrl_n}") == screen_after("")
}
