import ./samples { lists_of, marks_of }
import ./scrap { penalty }

test "a condensed scrap gets the penalty that the whole one does" {
  lines = lists_of("B ".bytes, 2)
  for marks in lists_of(marks_of("8~?* "), 7) {
    for line in lines {
      expect penalty(condensed(marks, line.size), line) == penalty(marks, line)
      expect penalty(condensed(marks, 2), line) == penalty(marks, line)
    }
  }
}

test "a long paste is condensed to little more than a line" {
  piece = each("A", "?", " ", " ~", "* ", "A*")
  marks = marks_of(each("", "B") + piece.repeat(500) + each("", "*", "B*"))
  expect condensed(marks, 16).size <= 34
}
