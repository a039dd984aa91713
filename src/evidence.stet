// All that the clerk has found out about one parcel, and the shipments that it could be.
import ./counting { can_count_to, mark_over }
import ./long_scraps
import ./mark { Mark, Penalty, allows }
import ./scrap { fits }
import ./shipment { Grams, Line, Shipment, Spot, longest_line, numbers_differ }

pub data Evidence {
  // One for each Line. A line that's a single gap says nothing.
  scraps: [List<Mark>; 4] = [[:gap], [:gap], [:gap], [:gap]],
  weight: Grams? = none,
  answers: List<Answer> = [],
}

// What the form points to: a position to count to, or one of the clerk's own marks.
pub type Question =
  | position(Spot)
  // A `?` or a doubtful character that separates the candidates.
  | smudge(TypedMark)
  // A character that keeps a shipment from fitting, when nothing fits.
  | suspect(TypedMark)

// One of a line's marks, from 0, as it was when the form asked about it.
pub data TypedMark { line: Line, index: Size, mark: Mark }

// What the clerk found where the form pointed. A gap means that the line is gone. An answer about a
// mark is also written into its line, and only counts there.
pub data Answer { question: Question, mark: Mark }

pub fn Question.line(self) -> Line {
  match self {
    :position(spot) => spot.line
    :smudge(typed) | :suspect(typed) => typed.line
  }
}

pub fn Question.typed(self) -> TypedMark? {
  match self {
    :position(_) => none
    :smudge(typed) | :suspect(typed) => typed
  }
}

// What the answer costs a shipment, or none if it rules that out. One about a mark costs nothing.
pub fn Answer.penalty(self, listed: Shipment) -> Penalty? {
  :position(spot) = @question else return 0
  @mark.penalty(listed.character_at(spot))
}

pub data Candidate { shipment: Shipment, penalty: Penalty }

// Two scales can differ by this many grams, or by this share of the weight if that's more.
const scale_error = 20
const scale_error_share = 50

const max_weight_penalty = 5

// A weight that's off by more than both of these may well be another parcel's.
const far_off_grams = 80
const far_off_percent = 8

// The weight has no part in this, since a damaged parcel may have leaked or got wet.
pub spec fn agrees(evidence: Evidence, listed: Shipment) -> Bool {
  every line: Line { fits(evidence.scraps[Int(line)], listed.printed(line)) }
    and every answer in evidence.answers {
      if answer.question is :position(spot) { allows(answer.mark, listed.character_at(spot)) }
    }
}

// Whether that mark is in its line now.
pub spec fn Evidence.holds(self, typed: TypedMark) -> Bool {
  @scraps[Int(typed.line)].get(typed.index) == typed.mark
}

// Whether the clerk can count to this spot, they've put no `?` or `~` there, and they haven't
// answered it or given up on its line.
pub fn Evidence.can_ask_about(self, spot: Spot) -> Bool {
  spec typed = @scraps[Int(spot.line)]
  spec is_open = every answer in @answers {
    if answer.question.line() == spot.line {
      answer.question != :position(spot) and answer.mark is not :gap
    }
  }

  spec is_marked_unsure =
    mark_over(typed, spot.position) is some(index) and typed[index] is :unreadable | :doubtful(_)

  claim result == (is_open and can_count_to(typed, spot.position) and not is_marked_unsure)

  marks = @scraps[Int(spot.line)]
  if not can_count_to(marks, spot.position) { return false }

  // A smudge is asked about as a mark. A doubted blank is no smudge, but there's nothing to learn
  // from its position either, since every candidate has a blank there.
  if mark_over(marks, spot.position) is some(index) and marks[index].is_unsure() { return false }
  not (@has_given_up_on(spot.line) or @answers.any(answer => answer.question == :position(spot)))
}

// Whether the clerk hasn't answered about this mark, or given up on its line.
pub fn Evidence.is_open(self, line: Line, index: Size) -> Bool {
  claim result == every answer in @answers {
    if answer.question.line() == line {
      answer.question.typed()?.index != index and answer.mark is not :gap
    }
  }

  not @has_given_up_on(line) and not @answers.any(answer => {
    answer.question.typed() is some(typed) and typed.line == line and typed.index == index
  })
}

fn Evidence.has_given_up_on(self, line: Line) -> Bool {
  @answers.any(answer => answer.mark is :gap and answer.question.line() == line)
}

// The shipments that agree with the evidence, with the likeliest first.
pub fn Evidence.candidates(self, shipments: [Shipment]) -> List<Candidate> {
  claim every found in result {
    shipments.has(found.shipment) and agrees(self, found.shipment)
  }

  claim every listed in shipments {
    if agrees(self, listed) {
      any found in result { found.shipment == listed }
    }
  }

  claim if numbers_differ(shipments) { result.all_distinct(found => found.shipment.tracking) }
  claim every at in 1..result.size { result[at - 1].penalty <= result[at].penalty }

  short = @condensed(longest_line(shipments))
  var found = shipments.filter_map(listed => {
    Candidate { shipment: listed, penalty: try short.penalty(listed) }
  })

  found.sort_by(candidate => (candidate.penalty, @weight_difference(candidate.shipment)))
  found
}

fn Evidence.condensed(self, longest: Size) -> Evidence {
  claim every listed: Shipment {
    if every line: Line { listed.printed(line).size <= longest } {
      agrees(result, listed) == agrees(self, listed)
    }
  }

  var short = Evidence { weight: @weight, answers: @answers }
  for at, marks in @scraps { short.scraps[at] = long_scraps.condensed(marks, longest) }

  short
}

fn Evidence.penalty(self, listed: Shipment) -> Penalty? {
  claim (result is not none) == agrees(self, listed)

  var total = weight_penalty(@weight_difference(listed), listed.weight)
  for line in Line.all {
    total += try scrap.penalty(@scraps[Int(line)], listed.printed(line))
  }

  for answer in @answers { total += try answer.penalty(listed) }

  total
}

// How many of the shipments aren't candidates, and would be if each doubtful character were `?`.
pub fn Evidence.ruled_out_by_guesses(self, shipments: [Shipment]) -> Size {
  claim result
    == shipments.count(listed => agrees(@without_guesses(), listed) and not agrees(self, listed))

  longest = longest_line(shipments)
  (guessed, unguessed) = (@condensed(longest), @without_guesses().condensed(longest))
  shipments.count(
    listed => unguessed.penalty(listed) is not none and guessed.penalty(listed) is none
  )
}

fn Evidence.without_guesses(self) -> Evidence {
  claim every line: Line {
    result.scraps[Int(line)] == @scraps[Int(line)].map(mark => mark.without_a_guess())
  }

  claim result.answers
    == @answers.map(answer => Answer { ..answer, mark: answer.mark.without_a_guess() })

  var unguessed = Evidence { weight: @weight }
  for at, marks in @scraps {
    unguessed.scraps[at] = marks.map(mark => mark.without_a_guess())
  }

  unguessed.answers =
    @answers.map(answer => Answer { ..answer, mark: answer.mark.without_a_guess() })
  unguessed
}

// How much heavier the parcel is than listed, or negative if it's lighter, when that's far off.
pub fn Evidence.far_off_by(self, listed: Shipment) -> Int? {
  claim if @weight is some(weighed) {
    off = (weighed - listed.weight).abs()
    (result is not none) == (off > 80 and 100 * off > 8 * listed.weight)
  } else {
    result is none
  }

  claim if result is some(excess) {
    @weight is some(weighed) and weighed == listed.weight + excess
  }

  excess = (try @weight) - listed.weight
  tolerance = max(far_off_grams, listed.weight * far_off_percent / 100)
  if excess.abs() > tolerance { excess } else { none }
}

fn Evidence.weight_difference(self, listed: Shipment) -> Int {
  if @weight is some(weighed) { (weighed - listed.weight).abs() } else { 0 }
}

// Nothing within the scales' error, and a point for each doubling of that.
fn weight_penalty(difference: Int, listed: Grams) -> Penalty {
  claim result <= 5
  claim every points in 0..5 {
    (result <= points)
      == (difference <= 20 * 2.power(points) or 100 * difference <= 2 * listed * 2.power(points))
  }

  for points in 0..max_weight_penalty {
    tolerance = max(scale_error << points, (listed << points) / scale_error_share)
    if difference <= tolerance { return points }
  }

  max_weight_penalty
}
