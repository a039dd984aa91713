// Where one mark of a scrap may lie. Past a tear, it has a place for each way that the marks fit.
import ./evidence { Candidate, Evidence, TypedMark }
import ./long_scraps { condensed, same_marks_reach_alike }
import ./mark { Mark, allows, shows_a_blank }
import ./scrap { fits, fits_to, penalties_so_far }

// Whether some way of fitting the marks to the line, with `mark` as the one at `index`, has it over
// this position.
pub spec fn can_lie_at(marks: [Mark], index: Int, mark: Mark, line: [u8], at: Int) -> Bool {
  0 <= index < marks.size
    and 0 <= at < line.size
    and fits_to(marks, line, index, at)
    and allows(mark, line[at])
    and fits_from(marks, line, index + 1, at + 1)
}

// Whether the marks from `start` on account for the line from position `at` to its end.
spec fn fits_from(marks: [Mark], line: [u8], start: Int, at: Int) -> Bool {
  decreases (max(marks.size - start, 0), max(line.size - at, 0))

  if not (0 <= start <= marks.size and 0 <= at <= line.size) { return false }
  if start == marks.size { return at == line.size }
  if marks[start] is :gap {
    return fits_from(marks, line, start + 1, at)
      or (at < line.size and fits_from(marks, line, start, at + 1))
  }

  is_in_margin = shows_a_blank(marks[start]) and (at == 0 or at == line.size)
  if is_in_margin and fits_from(marks, line, start + 1, at) { return true }

  at < line.size and allows(marks[start], line[at]) and fits_from(marks, line, start + 1, at + 1)
}

// Whether the candidate could have this character under the mark.
pub spec fn could_have(known: Evidence, typed: TypedMark, found: Candidate, printed: u8) -> Bool {
  (marks, line) = (known.scraps[Int(typed.line)], found.shipment.printed(typed.line))
  any at in 0..line.size {
    line[at] == printed and can_lie_at(marks, typed.index, typed.mark, line, at)
  }
}

// For each candidate, the positions that this mark can lie over, from left to right. It stands in
// for the one that's typed at its index.
pub fn places_under(
  known: Evidence,
  typed: TypedMark,
  candidates: [Candidate],
) -> List<List<Size>> {
  spec marks = known.scraps[Int(typed.line)]
  claim result.size == candidates.size
  claim every rank in 0..candidates.size {
    line = candidates[rank].shipment.printed(typed.line)
    every at: Size {
      result[rank].has(at) == can_lie_at(marks, typed.index, typed.mark, line, at)
    }
  }

  longest = candidates.map(found => found.shipment.printed(typed.line).size).max() else return []
  around = Surroundings(known.scraps[Int(typed.line)], typed.index, longest)
  candidates.map(found => around.places_in(found.shipment.printed(typed.line), typed.mark))
}

// For each candidate, the different characters that it has in those places.
pub fn characters_under(
  known: Evidence,
  typed: TypedMark,
  candidates: [Candidate],
) -> List<List<u8>> {
  claim result.size == candidates.size
  claim every rank in 0..candidates.size {
    every printed: u8 {
      result[rank].has(printed) == could_have(known, typed, candidates[rank], printed)
    }
  }

  places = places_under(known, typed, candidates)
  List.filled_by(candidates.size, rank => {
    characters_at(candidates[rank].shipment.printed(typed.line), places[rank])
  })
}

fn characters_at(line: [u8], places: [Size]) -> List<u8> {
  claim every printed: u8 {
    result.has(printed) == any at in places { line[at] == printed }
  }

  var characters = List<u8>()
  for at in places { characters.push_unique(line[at]) }

  characters
}

// The marks on each side of one, ready to be laid over many lines.
type Surroundings {
  before: List<Mark>,
  // From the scrap's end inwards.
  after: List<Mark>,
}

// For lines of up to `longest` characters.
fn Surroundings.new(marks: [Mark], index: Size, longest: Size) -> Surroundings {
  claim every line: [u8] {
    if line.size <= longest { result.stand_for(marks, index, line) }
  }

  (before, after) = (marks[..index], marks[index + 1..].reversed())
  around = Surroundings { before: condensed(before, longest), after: condensed(after, longest) }
  prove every line: [u8] {
    if line.size <= longest { around.stand_for(marks, index, line) }
  } by {
    if line.size <= longest {
      prove every at in 0..line.size {
        fits_to(marks, line, index, at) == fits_to(before, line, index, at)
          and fits_from(marks, line, index + 1, at + 1)
            == fits_to(after, line.reversed(), after.size, line.size - at - 1)
      } by {
        same_marks_reach_alike(marks, 0, before, 0, index, line, at)
        fits_backwards(marks, after, index + 1, line, at + 1)
      }
    }
  }

  around
}

// Whether they leave the same positions between them as the marks around `index` do.
spec fn Surroundings.stand_for(self, marks: [Mark], index: Int, line: [u8]) -> Bool {
  index < marks.size and every at in 0..line.size {
    @leave(line, at)
      == (fits_to(marks, line, index, at) and fits_from(marks, line, index + 1, at + 1))
  }
}

spec fn Surroundings.leave(self, line: [u8], at: Int) -> Bool {
  fits_to(@before, line, @before.size, at)
    and fits_to(@after, line.reversed(), @after.size, line.size - at - 1)
}

// The positions that a mark between them can lie over, from left to right.
fn Surroundings.places_in(self, line: [u8], mark: Mark) -> List<Size> {
  claim every at: Size {
    result.has(at) == (at < line.size and @leave(line, at) and allows(mark, line[at]))
  }

  from_left = penalties_so_far(@before, line)
  from_right = penalties_so_far(@after, line.reversed())
  var places = List<Size>()
  for at, printed in line {
    is_between = from_left[at] is not none and from_right[line.size - at - 1] is not none
    if is_between and mark.penalty(printed) is not none { places.push(at) }
  }

  places
}

// The end of a scrap fits the end of a line just when it does with both of them turned around.
proof fn fits_backwards(marks: [Mark], turned: [Mark], start: Int, line: [u8], at: Int) {
  require 0 <= marks.size - turned.size <= start <= marks.size, 0 <= at <= line.size
  require every index in 0..turned.size { turned[index] == marks[marks.size - 1 - index] }
  claim fits_from(marks, line, start, at)
    == fits_to(turned, line.reversed(), marks.size - start, line.size - at)
  decreases (marks.size - start, line.size - at)

  if start < marks.size {
    fits_backwards(marks, turned, start + 1, line, at)
    if at < line.size {
      fits_backwards(marks, turned, start + 1, line, at + 1)
      fits_backwards(marks, turned, start, line, at + 1)
    }
  }
}

// If a mark lies over some character, any other that allows the character fits in its place.
pub proof fn a_true_mark_fits(marks: [Mark], index: Int, seen: Mark, line: [u8], at: Int) {
  require can_lie_at(marks, index, seen, line, at), seen is not :gap
  claim fits(marks.with_item_at(index, seen), line)

  changed = marks.with_item_at(index, seen)
  same_marks_reach_alike(marks, 0, changed, 0, index, line, at)
  carries_on(marks, changed, index + 1, line, at + 1)
}

// A fit up to some point carries on to the end, with the marks that fit from there on.
proof fn carries_on(marks: [Mark], changed: [Mark], start: Int, line: [u8], at: Int) {
  require fits_from(marks, line, start, at), changed.size == marks.size
  require every index in start..marks.size { changed[index] == marks[index] }
  require fits_to(changed, line, start, at)
    or (start < marks.size and marks[start] is :gap and fits_to(changed, line, start + 1, at))
  claim fits(changed, line)
  decreases (marks.size - start, line.size - at)

  if start == marks.size { return }
  if marks[start] is :gap {
    if fits_from(marks, line, start + 1, at) {
      carries_on(marks, changed, start + 1, line, at)
    } else {
      carries_on(marks, changed, start, line, at + 1)
    }
  } else {
    is_in_margin = shows_a_blank(marks[start]) and (at == 0 or at == line.size)
    next = if is_in_margin and fits_from(marks, line, start + 1, at) { at } else { at + 1 }
    carries_on(marks, changed, start + 1, line, next)
  }
}
