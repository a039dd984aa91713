// What survives of one line of a label, and whether a listed line fits it.
import ./mark { Mark, Penalty, allows, shows_a_blank }

// Whether the marks account for the whole line, from its first character to its last. The label is
// blank to both sides of a line, so a blank may also lie in one of those margins.
pub spec fn fits(marks: [Mark], line: [u8]) -> Bool { fits_to(marks, line, marks.size, line.size) }

// Whether the first `used` marks account for the line's first `length` characters.
pub spec fn fits_to(marks: [Mark], line: [u8], used: Int, length: Int) -> Bool {
  decreases (max(used, 0), max(length, 0))

  if not (0 <= used <= marks.size and 0 <= length <= line.size) { return false }
  if used == 0 { return length == 0 }
  if marks[used - 1] is :gap {
    return fits_to(marks, line, used - 1, length)
      or (length > 0 and fits_to(marks, line, used, length - 1))
  }

  is_in_margin = shows_a_blank(marks[used - 1]) and (length == 0 or length == line.size)
  if is_in_margin and fits_to(marks, line, used - 1, length) { return true }

  length > 0
    and allows(marks[used - 1], line[length - 1])
    and fits_to(marks, line, used - 1, length - 1)
}

// The penalty for the best way to lay the marks over the line, or none if there's no way.
pub fn penalty(marks: [Mark], line: [u8]) -> Penalty? {
  claim (result is not none) == fits(marks, line)

  penalties_so_far(marks, line)[line.size]
}

// For each n, the penalty for laying the marks over the line's first n characters.
pub fn penalties_so_far(marks: [Mark], line: [u8]) -> List<Penalty?> {
  claim result.size == line.size + 1
  claim every n in 0..result.size {
    (result[n] is not none) == fits_to(marks, line, marks.size, n)
  }

  var best: List<Penalty?> = List.filled(line.size + 1, none)
  best[0] = 0
  for used in 0..marks.size { best = with_next_mark(marks, line, used, best) }

  best
}

fn with_next_mark(marks: [Mark], line: [u8], used: Size, best: [Penalty?]) -> List<Penalty?> {
  require used < marks.size, best.size == line.size + 1
  proved require every n in 0..best.size { (best[n] is not none) == fits_to(marks, line, used, n) }
  claim result.size == best.size
  claim every n in 0..result.size { (result[n] is not none) == fits_to(marks, line, used + 1, n) }

  mark = marks[used]
  var next: List<Penalty?> = [if mark.fits_a_margin() { best[0] } else { none }]
  for at in 0..line.size {
    next.push(
      if mark is :gap {
        lower(best[at + 1], next[at])
      } else if best[at] is none {
        none  // Most positions are out of reach, and looking up a answer-alike is slow.
      } else {
        add(best[at], mark.penalty(line[at]))
      }
    )
  }

  if mark.fits_a_margin() { next[line.size] = lower(next[line.size], best[line.size]) }
  next
}

fn lower(a: Penalty?, b: Penalty?) -> Penalty? {
  if a is some(first) and b is some(second) { min(first, second) } else { a else b }
}

// The penalty for two readings together, which is none if either is ruled out.
pub fn add(a: Penalty?, b: Penalty?) -> Penalty? { (try a) + (try b) }

// Whether this mark has to lie over a character. A blank with no ink on one side of it may be the
// paper beside the line.
pub fn covers_a_character(marks: [Mark], index: Size) -> Bool {
  claim result == needs_a_place(marks, index)

  marks[index] is not :gap
    and marks[..index + 1].any(mark => not mark.fits_a_margin())
    and marks[index..].any(mark => not mark.fits_a_margin())
}

pub spec fn needs_a_place(marks: [Mark], index: Int) -> Bool {
  if not (0 <= index < marks.size) or marks[index] is :gap { return false }

  not (shows_no_ink(marks, 0, index + 1) or shows_no_ink(marks, index, marks.size))
}

pub spec fn shows_no_ink(marks: [Mark], start: Int, end: Int) -> Bool {
  every at in max(start, 0)..min(end, marks.size) { marks[at] is :gap or shows_a_blank(marks[at]) }
}
