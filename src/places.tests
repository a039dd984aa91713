import ./samples { lists_of, marks_of, slow_places }

fn places_of(typed: Str, index: Size, line: Str) -> List<Size> {
  marks = marks_of(typed)
  Surroundings(marks, index, line.size).places_in(line, marks[index])
}

test "before a tear, a mark lies where it's counted" {
  expect places_of("J?H*", 1, "JOHNSTON") == [1]
  expect places_of("  J?H*", 3, "JOHNSTON") == [1]
}

test "past a tear, it has a place for each way that the marks fit" {
  expect places_of("*O?*", 2, "JOHNSTON") == [2, 7]
  expect places_of("*O?", 2, "JOHNSTON") == [7]
  expect places_of("*O?*T*", 2, "JOHNSTON") == [2]
}

test "a doubtful character lies over itself and its look-alikes, however loose" {
  expect places_of("*M~*", 1, "JOHN MAY") == [2, 3, 5]
}

test "marks that don't fit have no place" {
  expect places_of("*X?*", 2, "JOHNSTON").is_empty()
  expect places_of("*N?*", 2, "JOHN").is_empty()
}

test "a blank beside it may be between two words, or in the margin" {
  expect places_of("*? *", 1, "IAN COLE") == [2, 7]
  expect places_of("* ?*", 2, "IAN COLE") == [0, 4]
}

test "each mark of every short scrap has the places that trying every way finds" {
  lines = lists_of("B ".bytes, 4)
  for marks in lists_of(marks_of("B8~?* "), 5) {
    for index, mark in marks {
      if mark is :gap | :certain(' ') { continue }
      for line in lines {
        expect Surroundings(marks, index, line.size).places_in(line, mark)
          == slow_places(marks, index, line)
      }
    }
  }
}
