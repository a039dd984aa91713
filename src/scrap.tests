import ./samples { lists_of, marks_of }
import ./look_alikes

fn penalty_of(typed: Str, line: Str) -> Penalty? { penalty(marks_of(typed), line) }

test "a certain character allows nothing else, not even a look-alike" {
  expect penalty_of("RB18", "RB18") == 0
  expect penalty_of("RB18", "RB13") is none
}

test "a doubtful character allows its look-alikes, at a price" {
  expect penalty_of("8~", "8") == 0
  expect penalty_of("8~", "B") == 1
  expect penalty_of("8~1~", "B7") == 3
  expect penalty_of("8~", "7") is none
}

test "an unreadable character is exactly one" {
  expect penalty_of("A?C", "ABC") == 0
  expect penalty_of("A?C", each("AC", "ABBC")) is none
}

test "a gap has any length" {
  expect penalty_of("A*C", each("AC", "ABC", "ACCBC")) == 0
  expect penalty_of("**", each("", "ABC")) == 0
}

test "without a gap at an end, the line has to end there" {
  expect penalty_of("BC*", "ABCD") is none
  expect penalty_of("*BC", "ABCD") is none
  expect penalty_of("*BC*", "ABCD") == 0
}

test "scraps keep their order, and can't share a character" {
  expect penalty_of("*B*A*", "AB") is none
  expect penalty_of("AB*BC", "ABC") is none
}

test "the best place for a scrap counts, and not the first" {
  expect penalty_of("*8~1*", "B1 81") == 0
}

// Tries every length for every gap.
fn slow_penalties(marks: [Mark], line: [u8]) -> List<Int> {
  mark = marks.first() else return if line.is_empty() { [0] } else { [] }
  if mark is :gap {
    var all = List<Int>()
    for skipped in 0..=line.size { all.append(slow_penalties(marks[1..], line[skipped..])) }
    return all
  }

  printed = line.first() else return []
  own = match mark {
    :certain(seen) if seen != printed => return []
    :doubtful(seen) => look_alikes.distance(seen, printed) else return []
    else => 0
  }

  slow_penalties(marks[1..], line[1..]).map(rest => rest + own)
}

// Tries every number of blanks and gaps at each end as the margin.
fn slow_penalty_with_margins(marks: [Mark], line: [u8]) -> Int? {
  no_ink = marks_of("*  ~")
  var all = List<Int>()
  for start in 0..=marks.size {
    for end in start..=marks.size {
      if (marks[..start] + marks[end..]).all(mark => no_ink.has(mark)) {
        all.append(slow_penalties(marks[start..end], line))
      }
    }
  }

  all.min()
}

test "a blank lies over a space or in a margin, and nothing else lies in a margin" {
  lines = lists_of("B ".bytes, 4)
  for marks in lists_of(marks_of("8~?*  ~"), 5) {
    for line in lines {
      expect penalty(marks, line) == slow_penalty_with_margins(marks, line)
    }
  }
}

test "every short scrap gets the lowest penalty of any way to lay it" {
  lines = lists_of("8B01".bytes, 4)
  for marks in lists_of(marks_of("88~0~?*"), 4) {
    for line in lines {
      expect penalty(marks, line) == slow_penalties(marks, line).min()
    }
  }
}
