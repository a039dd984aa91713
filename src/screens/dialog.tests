// Opening "Write this label?", and the keys that close it or confirm the label.
import ../keyboard { backspace, ctrl_u, ctrl_y, down, escape, pasted }
import ../samples { four_shipments }
import ../view { full_frame_after, full_screen_after, is_confirmed_by, screen_after, to_the_list }

test "Enter opens no dialog while several candidates remain, or none" {
  expect screen_after("\r\r\r\r1\r").contains("Several candidates remain")
  expect screen_after("x\r\r\r\r\r").contains("No listed shipment fits")
}

test "the only candidate is shown as a label, beside the parcel's weight" {
  screen = screen_after("\r*hill\r\r\r1.19\r")
  expect screen.contains("Write this label?") and screen.contains("| TO  ANNA HILL")
  expect screen.contains("| RB123456737GB               1.200 KG |")
  expect screen.contains("The parcel weighs 1.190 kg.") and not screen.contains("too.")
}

test "the dialog shows the label of whichever candidate is picked" {
  rank = each(0..4)
  screen = screen_after(to_the_list() + down.repeat(rank) + "\r")
  expect four_shipments().filter(listed => screen.contains("| {listed.tracking.text()} "))
    == [four_shipments()[rank]]
}

test "N or Esc closes the dialog, and keeps the pick" {
  expect screen_after(to_the_list() + "\r" + each("n", "N", escape)) == screen_after(to_the_list())
}

test "a key that the dialog has no use for leaves the whole screen as it is" {
  opened = "RB950623688SE\r\r\r\r\r"
  key = each("5", "\t", down, backspace, ctrl_u, "\r", pasted("n"))
  expect full_screen_after(opened).contains("Write this label?")
  expect full_frame_after(opened + key).runs() == full_frame_after(opened).runs()
}

test "the dialog names Ctrl-Y, which confirms unless it's in a paste" {
  opened = to_the_list() + "\r"
  expect screen_after(opened).contains("Ctrl-Y write it   N go back")
  expect is_confirmed_by(opened + ctrl_y) and not is_confirmed_by(opened + pasted(ctrl_y))
}

test "a plain Y leaves the dialog open, and the status line says to press Ctrl-Y" {
  screen = screen_after(to_the_list() + "\r" + each("y", "Y"))
  expect screen.contains("Write this label?") and screen.lines()[23].contains("Press Ctrl-Y")
}

test "with no dialog open, Ctrl-Y does nothing, and leaves even a refusal in sight" {
  before = each("", "*37gb\r\r\r\r", to_the_list(), "é")
  expect not is_confirmed_by(before + ctrl_y)
  expect screen_after(before + ctrl_y) == screen_after(before)
}

test "no character of plain text confirms the label in the dialog" {
  key = Char(u8(each(0..256)))
  is_plain = key >= ' ' or key is '\t' | '\r' | '\n'
  if is_plain { expect not is_confirmed_by(to_the_list() + "\r{key}") }
}

// Few pieces, so that random text often opens the dialog, closes it and opens it again.
table Piece  | text: Str {
  line_break | "\r"
  line_feed  | "\n"
  tab        | "\t"
  small_y    | "y"
  capital_y  | "York"
  no         | "n"
  quote      | "’"
}

test "no plain text writes a label, whether or not it's marked as a paste" (
  pieces: List<Piece>,
  is_marked: Bool,
) {
  text = pieces.map(piece => piece.text).join("")
  expect not is_confirmed_by("*37gb\r\r\r\r" + if is_marked { pasted(text) } else { text })
}
