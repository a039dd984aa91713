// A pair that's dropped from the table leaves out shipments, and no proof would notice, since the
// claims read the same table. So here it is again, from the side of the character that was seen.
table look_alikes_of(seen: u8) -> (Str, Str) {
  '0'  => ("DOQ", "689")
  '1'  => ("I", "7LT")
  '2'  => ("Z", "7")
  '3'  => ("8", "569B")
  '4'  => ("", "9A")
  '5'  => ("S", "368")
  '6'  => ("8G", "0359")
  '7'  => ("", "12T")
  '8'  => ("36B", "059S")
  '9'  => ("", "03468")
  'A'  => ("", "4")
  'B'  => ("8", "3EPR")
  'C'  => ("G", "O")
  'D'  => ("0OQ", "")
  'E'  => ("F", "B")
  'F'  => ("E", "P")
  'G'  => ("6C", "O")
  'H'  => ("", "MN")
  'I'  => ("1", "JLT")
  'J'  => ("", "I")
  'K'  => ("", "RX")
  'L'  => ("", "1I")
  'M'  => ("N", "H")
  'N'  => ("M", "H")
  'O'  => ("0DQ", "CGU")
  'P'  => ("R", "BF")
  'Q'  => ("0DO", "")
  'R'  => ("P", "BK")
  'S'  => ("5", "8")
  'T'  => ("", "17I")
  'U'  => ("V", "O")
  'V'  => ("U", "WXY")
  'W'  => ("", "V")
  'X'  => ("", "KVY")
  'Y'  => ("", "VX")
  'Z'  => ("2", "")
  else => ("", "")
}

test "every character has just its close and its loose look-alikes" {
  every_byte = List.filled_by(256, byte => u8(byte))
  for seen in every_byte {
    (close, loose) = look_alikes_of(seen)
    expect every_byte.filter(printed => distance(seen, printed) == 0) == [seen]
    expect every_byte.filter(printed => distance(seen, printed) == 1) == close.bytes
    expect every_byte.filter(printed => distance(seen, printed) == 2) == loose.bytes
    expect every_byte.count(printed => distance(seen, printed) is not none)
      == 1 + close.size + loose.size
  }
}
