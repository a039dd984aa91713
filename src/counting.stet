// Counting positions from the start of a line, along the clerk's marks.
import ./mark { Mark, shows_a_blank }

// Whether the clerk can count to this position from the line's start. A tear, which is a gap with
// anything but gaps after it, stops the count.
pub fn can_count_to(marks: [Mark], position: Size) -> Bool {
  claim result == every at in 0..marks.size {
    if marks[at] is :gap and any later in at..marks.size { marks[later] is not :gap } {
      position < at - left_margin(marks)
    }
  }

  first_gap = marks.find(:gap) else return true
  position < first_gap - left_margin(marks) or marks[first_gap..].all(mark => mark is :gap)
}

// How many blanks the scrap starts with. They're the paper before the line, and cover no position.
pub fn left_margin(marks: [Mark]) -> Size {
  claim result <= marks.size and every at in 0..result { shows_a_blank(marks[at]) }
  claim result == marks.size or not shows_a_blank(marks[result])

  marks.find_where(mark => not mark.is_blank()) else marks.size
}

// Which mark lies over a position that the clerk can count to. A closing gap lies over all the rest
// of the line, and without one, no mark lies past the scrap's end.
pub fn mark_over(marks: [Mark], position: Size) -> Size? {
  index = min(left_margin(marks) + position, marks.find(:gap) else marks.size)
  if index < marks.size { index } else { none }
}
