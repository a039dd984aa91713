// Shortening a scrap to what matters, so that a stray paste isn't laid over every shipment.
import ./mark { Mark, shows_a_blank }
import ./scrap { fits_to, shows_no_ink }

// A scrap that lies over any line of up to `longest` characters just as this one does.
pub fn condensed(marks: [Mark], longest: Size) -> List<Mark> {
  claim every line: [u8] {
    if line.size <= longest { reach_alike(marks, marks.size, result, result.size, line) }
  }

  first_ink = marks.find_where(mark => not mark.fits_a_margin()) else marks.size

  // All that comes before an opening gap can lie in the left margin, and so can spare blanks.
  start = marks[..first_ink].find_last(:gap) else 0
  opening = marks[start..first_ink].first_items(longest + 1)

  // Once the line is full, blanks and gaps lie in the right margin, and any ink rules it out.
  full = end_of_characters(marks, first_ink, longest)
  var kept = opening + marks[first_ink..full]
  if marks[full..].any(mark => not mark.fits_a_margin()) { kept.push(:unreadable) }

  prove every line: [u8] {
    if line.size <= longest { reach_alike(marks, marks.size, kept, kept.size, line) }
  } by {
    if line.size <= longest {
      openings_reach_alike(marks, start, first_ink, kept, opening.size, line)
      the_rest_reaches_alike(marks, first_ink, full, kept, opening.size, line)
    }
  }

  kept
}

// Where the marks from `start` on have shown this many characters, or else where they end.
fn end_of_characters(marks: [Mark], start: Size, characters: Size) -> Size {
  require start <= marks.size
  claim start <= result <= marks.size
  claim result == marks.size or characters_in(marks, start, result) == characters

  var end = start, shown = 0
  while end < marks.size and shown < characters {
    if marks[end] is not :gap { shown += 1 }
    end += 1
  }

  end
}

spec fn characters_in(marks: [Mark], start: Int, end: Int) -> Int {
  decreases max(end, 0)

  if not (0 <= start < end <= marks.size) { return 0 }
  characters_in(marks, start, end - 1) + if marks[end - 1] is :gap { 0 } else { 1 }
}

// Whether the starts of two scraps can account for just the same starts of the line.
pub spec fn reach_alike(a: [Mark], a_used: Int, b: [Mark], b_used: Int, line: [u8]) -> Bool {
  every length in 0..=line.size {
    fits_to(a, line, a_used, length) == fits_to(b, line, b_used, length)
  }
}

pub proof fn same_marks_reach_alike(
  a: [Mark],
  a_used: Int,
  b: [Mark],
  b_used: Int,
  more: Int,
  line: [u8],
  length: Int,
) {
  require 0 <= more, 0 <= a_used <= a.size - more, 0 <= b_used <= b.size - more
  require 0 <= length <= line.size, reach_alike(a, a_used, b, b_used, line)
  require every at in 0..more { a[a_used + at] == b[b_used + at] }
  claim fits_to(a, line, a_used + more, length) == fits_to(b, line, b_used + more, length)
  decreases (more, length)

  if more > 0 {
    same_marks_reach_alike(a, a_used, b, b_used, more - 1, line, length)
    if length > 0 {
      same_marks_reach_alike(a, a_used, b, b_used, more - 1, line, length - 1)
      same_marks_reach_alike(a, a_used, b, b_used, more, line, length - 1)
    }
  }
}

proof fn openings_reach_alike(
  marks: [Mark],
  start: Int,
  first_ink: Int,
  kept: [Mark],
  size: Int,
  line: [u8],
) {
  require 0 <= start, 0 <= size <= kept.size, start + size <= first_ink <= marks.size
  require shows_no_ink(marks, 0, first_ink), start == 0 or (size > 0 and marks[start] is :gap)
  require every at in start + 1..first_ink { marks[at] is not :gap }
  require start + size == first_ink or size > line.size
  require every at in 0..size { marks[start + at] == kept[at] }
  claim reach_alike(marks, first_ink, kept, size, line)

  skipped = if start > 0 { 1 } else { 0 }
  prove reach_alike(marks, start + skipped, kept, skipped, line) by {
    if start > 0 {
      prove every length in 0..=line.size {
        fits_to(marks, line, start + 1, length) and fits_to(kept, line, 1, length)
      } by {
        an_opening_gap_reaches_all(marks, start, line, length)
      }
    }
  }

  prove every length in 0..=line.size {
    fits_to(marks, line, first_ink, length) == fits_to(kept, line, size, length)
  } by {
    same_marks_reach_alike(marks, start + skipped, kept, skipped, size - skipped, line, length)
    if start + size < first_ink { spare_blanks(marks, start + size, first_ink, line, length) }
  }
}

proof fn fits_the_left_margin(marks: [Mark], used: Int, line: [u8]) {
  require 0 <= used <= marks.size, shows_no_ink(marks, 0, used)
  claim fits_to(marks, line, used, 0)
  decreases used

  if used > 0 { fits_the_left_margin(marks, used - 1, line) }
}

proof fn an_opening_gap_reaches_all(marks: [Mark], gap: Int, line: [u8], length: Int) {
  require 0 <= gap < marks.size, marks[gap] is :gap, shows_no_ink(marks, 0, gap)
  require 0 <= length <= line.size
  claim fits_to(marks, line, gap + 1, length)
  decreases length

  fits_the_left_margin(marks, gap, line)
  if length > 0 { an_opening_gap_reaches_all(marks, gap, line, length - 1) }
}

// With a blank for each of the line's first `length` characters, more of them change nothing.
proof fn spare_blanks(marks: [Mark], enough: Int, used: Int, line: [u8], length: Int) {
  require 0 <= length <= line.size, length <= enough <= used <= marks.size
  require shows_no_ink(marks, 0, used)
  require every at in enough - length..used { shows_a_blank(marks[at]) }
  claim fits_to(marks, line, used, length) == fits_to(marks, line, enough, length)
  decreases used

  if length > 0 and used > enough {
    spare_blanks(marks, enough, used - 1, line, length)
    spare_blanks(marks, enough - 1, used - 1, line, length - 1)
  }
}

proof fn the_rest_reaches_alike(
  marks: [Mark],
  first_ink: Int,
  full: Int,
  kept: [Mark],
  opening: Int,
  line: [u8],
) {
  spec kept_full = opening + full - first_ink

  require 0 <= first_ink <= full <= marks.size, 0 <= opening, kept_full <= kept.size
  require reach_alike(marks, first_ink, kept, opening, line)
  require first_ink == marks.size or not shows_no_ink(marks, first_ink, first_ink + 1)
  require every at in 0..full - first_ink { marks[first_ink + at] == kept[opening + at] }
  require characters_in(marks, first_ink, full) >= line.size
    or (full == marks.size and kept_full == kept.size)
  require shows_no_ink(marks, full, marks.size) == shows_no_ink(kept, kept_full, kept.size)

  claim reach_alike(marks, marks.size, kept, kept.size, line)

  prove every length in 0..=line.size {
    fits_to(marks, line, full, length) == fits_to(kept, line, kept_full, length)
  } by {
    same_marks_reach_alike(marks, first_ink, kept, opening, full - first_ink, line, length)
  }

  if characters_in(marks, first_ink, full) >= line.size {
    prove every length in 0..line.size { not fits_to(marks, line, full, length) } by {
      if fits_to(marks, line, full, length) { ink_needs_room(marks, first_ink, full, line, length) }
    }

    prove every length in 0..=line.size {
      fits_to(marks, line, marks.size, length) == fits_to(kept, line, kept.size, length)
    } by {
      only_the_margin_is_left(marks, full, marks.size, line, length)
    }
  }
}

// Before the line's end, each character from an inked one on has a place of its own.
proof fn ink_needs_room(marks: [Mark], ink: Int, used: Int, line: [u8], length: Int) {
  require 0 <= ink < used <= marks.size, marks[ink] is not :gap, not shows_a_blank(marks[ink])
  require length < line.size, fits_to(marks, line, used, length)
  claim 0 < characters_in(marks, ink, used) <= length
  decreases (used, length)

  if ink < used - 1 and fits_to(marks, line, used - 1, length) {
    ink_needs_room(marks, ink, used - 1, line, length)
  }

  if ink < used - 1 and fits_to(marks, line, used - 1, length - 1) {
    ink_needs_room(marks, ink, used - 1, line, length - 1)
  }

  if fits_to(marks, line, used, length - 1) { ink_needs_room(marks, ink, used, line, length - 1) }
}

proof fn only_the_margin_is_left(marks: [Mark], full: Int, used: Int, line: [u8], length: Int) {
  require 0 <= full <= used <= marks.size, 0 <= length <= line.size
  require every shorter in 0..line.size { not fits_to(marks, line, full, shorter) }
  claim fits_to(marks, line, used, length)
    == (fits_to(marks, line, full, length) and shows_no_ink(marks, full, used))
  decreases (used, length)

  if used > full {
    only_the_margin_is_left(marks, full, used - 1, line, length)
    if length > 0 {
      only_the_margin_is_left(marks, full, used - 1, line, length - 1)
      only_the_margin_is_left(marks, full, used, line, length - 1)
    }
  }
}
