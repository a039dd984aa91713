// Which printed characters are taken for one another on a damaged label.

// The characters in a group differ by a stroke or less, so a scuff is enough to confuse them.
const close_groups: List<Text> = [
  "0ODQ", "1I", "2Z", "5S", "6G", "8B", "38", "68", "CG", "EF", "MN", "PR", "UV",
]

// These take a tear or a blot.
const loose_groups: List<Text> = [
  "08", "069", "17T", "1L", "27", "356", "39", "3B", "49", "4A", "58S", "89", "BE", "BPR", "CO",
  "FP", "GO", "HMN", "IJ", "IL", "IT", "KR", "KX", "OU", "VXY", "VW",
]

// How unlikely it is that `printed` was read as `seen`: 0 if they're the same, 1 if they're close
// and 2 if they're loosely alike. It's none if nobody would confuse them.
pub fn distance(seen: u8, printed: u8) -> u8? {
  claim if seen == ' ' and printed != ' ' { result is none }

  if seen == printed { return 0 }
  if share_a_group(close_groups, seen, printed) { return 1 }
  if share_a_group(loose_groups, seen, printed) { return 2 }
  none
}

fn share_a_group(groups: [Text], a: u8, b: u8) -> Bool {
  groups.any(group => group.bytes.has(a) and group.bytes.has(b))
}

expect distance('8', '8') == 0
expect distance('B', '8') == 1
expect distance('1', '7') == 2
expect distance('1', '8') is none

test "a likeness works both ways" (a: u8, b: u8) { expect distance(a, b) == distance(b, a) }
