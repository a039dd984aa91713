// What follows from a scrap fitting a line. Nothing here runs.
import ./counting { can_count_to, left_margin, mark_over }
import ./mark { Mark, allows, shows_a_blank }
import ./scrap { fits, fits_to, needs_a_place, shows_no_ink }

// Whether the marks before `index` can end at this position, so that the one there lies over it.
pub spec fn can_lie_over(marks: [Mark], index: Int, line: [u8], position: Int) -> Bool {
  position < line.size and fits_to(marks, line, index, position)
}

// However the marks are laid over a line, the one that `mark_over` finds lies just where it was
// counted. If it's a gap, it's no tear, and it starts no later than that.
pub proof fn lies_where_counted(marks: [Mark], position: Size, index: Size, line: [u8], at: Int) {
  require can_count_to(marks, position), mark_over(marks, position) == index
  require can_lie_over(marks, index, line, at), line[0] != ' '
  claim if marks[index] is :gap {
    at <= position and every later in index..marks.size { marks[later] is :gap }
  } else {
    at == position
  }

  covers_one_each(marks, line, index, at)
}

proof fn covers_one_each(marks: [Mark], line: [u8], used: Int, length: Int) {
  require fits_to(marks, line, used, length), length < line.size, line[0] != ' '
  require every at in 0..used { marks[at] is not :gap }
  claim length == max(used - left_margin(marks), 0)
  decreases used

  if used > 0 {
    (fewer, shorter) = step_back(marks, line, used, length)
    covers_one_each(marks, line, fewer, shorter)
  }
}

// The harm that `fits` mustn't allow, stated without its recursion: each mark has a place of its
// own in the line, and a certain one finds its character there. That place is at least as far from
// each end as the marks on that side need, and no further than they reach if none of them is a gap.
// Only a blank at the edge of the scrap may do without a place.
pub proof fn keeps_certain_marks(marks: [Mark], line: [u8], index: Int) {
  require fits(marks, line), 0 <= index < marks.size
  claim if marks[index] is :certain(seen) and needs_a_place(marks, index) {
    any at in 0..line.size {
      line[at] == seen
        and has_room(marks, 0, index, at)
        and has_room(marks, index + 1, marks.size, line.size - at - 1)
    }
  }

  if marks[index] is :certain(_) and needs_a_place(marks, index) {
    at = place_of(marks, line, marks.size, line.size, index)
    covers_its_length(marks, line, index, at)
  }
}

// Whether the marks in `start..end` can stand for this many characters.
pub spec fn has_room(marks: [Mark], start: Int, end: Int, characters: Int) -> Bool {
  if not (0 <= start <= end <= marks.size) { return false }

  characters >= range_list(start, end).count(index => needs_a_place(marks, index))
    and (characters <= end - start or any at in start..end { marks[at] is :gap })
}

proof fn covers_its_length(marks: [Mark], line: [u8], used: Int, length: Int) {
  require fits_to(marks, line, used, length)
  require if length == line.size { shows_no_ink(marks, used, marks.size) }
  claim has_room(marks, 0, used, length)
  decreases (used, length)

  if used > 0 {
    if length == 0 { left_margin_is_blank(marks, line, used) }
    (fewer, shorter) = step_back(marks, line, used, length)
    covers_its_length(marks, line, fewer, shorter)
  }
}

proof fn left_margin_is_blank(marks: [Mark], line: [u8], used: Int) {
  require fits_to(marks, line, used, 0)
  claim shows_no_ink(marks, 0, used)
  decreases used

  if used > 0 { left_margin_is_blank(marks, line, used - 1) }
}

// The `used` and `length` that come before these in one way of fitting.
spec fn step_back(marks: [Mark], line: [u8], used: Int, length: Int) -> (Int, Int) {
  require fits_to(marks, line, used, length), used > 0
  claim fits_to(marks, line, result.0, result.1)

  mark = marks[used - 1]
  may_cover_nothing = mark is :gap or shows_a_blank(mark) and (length == 0 or length == line.size)
  if may_cover_nothing and fits_to(marks, line, used - 1, length) { return (used - 1, length) }
  if mark is :gap { (used, length - 1) } else { (used - 1, length - 1) }
}

// Where the mark at `index` lies in that way of fitting.
spec fn place_of(marks: [Mark], line: [u8], used: Int, length: Int, index: Int) -> Int {
  require fits_to(marks, line, used, length), 0 <= index < used, needs_a_place(marks, index)
  require if length == line.size { shows_no_ink(marks, used, marks.size) }
  claim 0 <= result < length and allows(marks[index], line[result])
  claim fits_to(marks, line, index, result)
  claim has_room(marks, index + 1, used, length - result - 1)
  decreases (used, length)

  proof if length == 0 { left_margin_is_blank(marks, line, used) }

  if index == used - 1 { return length - 1 }
  (fewer, shorter) = step_back(marks, line, used, length)
  place_of(marks, line, fewer, shorter, index)
}

// Any mark can give way to a gap, and a blank to a blank. Only one that has to lie over a character
// can give way to `?`.
pub proof fn a_looser_mark_fits(marks: [Mark], index: Int, looser: Mark, line: [u8]) {
  require fits(marks, line), is_looser(marks, index, looser)
  claim fits(marks.with_item_at(index, looser), line)

  looser_fits_to(marks, index, looser, line, marks.size, line.size)
}

pub spec fn is_looser(marks: [Mark], index: Int, looser: Mark) -> Bool {
  0 <= index < marks.size and match looser {
    :gap => true
    :unreadable => needs_a_place(marks, index)
    else => shows_a_blank(looser) and shows_a_blank(marks[index])
  }
}

proof fn looser_fits_to(
  marks: [Mark],
  index: Int,
  looser: Mark,
  line: [u8],
  used: Int,
  length: Int,
) {
  require fits_to(marks, line, used, length), is_looser(marks, index, looser)
  require if length == line.size { shows_no_ink(marks, used, marks.size) }
  claim fits_to(marks.with_item_at(index, looser), line, used, length)
  decreases (used, length)

  if used > 0 {
    if length == 0 { left_margin_is_blank(marks, line, used) }
    (fewer, shorter) = step_back(marks, line, used, length)
    looser_fits_to(marks, index, looser, line, fewer, shorter)
  }
}
