// What the clerk can rely on when they answer. The first three proofs together say that a true
// answer keeps the parcel a candidate, and the last is about undoing. Nothing here runs.
import ./answers { follows, rewound, untouched }
import ./editor { Edit }
import ./evidence { Answer, Evidence, TypedMark, agrees }
import ./mark { Mark, allows, shows_a_blank }
import ./next_look { mark_hiding }
import ./places { a_true_mark_fits, can_lie_at }
import ./recovery { Recovery }
import ./scrap_proofs { a_looser_mark_fits, can_lie_over, is_looser, lies_where_counted }
import ./shipment { Line, Shipment, Spot }

// The clerk is asked about a position, and answers about the highlighted mark, which really lies
// over position `at` of the parcel's line. A closing gap stands for the rest of the line, so there
// they count. The question may have come from another day's list than the parcel's.
pub proof fn a_true_answer_about_a_position_keeps_the_parcel(
  asking: Recovery,
  answered: Recovery,
  parcel: Shipment,
  spot: Spot,
  seen: Mark,
  highlighted: Size,
  at: Size,
) {
  spec marks = asking.evidence.scraps[Int(spot.line)]
  spec line = parcel.printed(spot.line)

  require answered.shipments.has(parcel), agrees(asking.evidence, parcel)
  require not line.starts_with(" ")
  require asking.question() == :position(spot), mark_hiding(asking.evidence, spot) == highlighted
  require if every later in highlighted..marks.size { marks[later] is :gap } {
    at == spot.position
  } else {
    can_lie_over(marks, highlighted, line, at)
  }

  require allows(seen, parcel.character_at(Spot { ..spot, position: at }))
  require answered.evidence.scraps == asking.evidence.scraps
  require answered.evidence.answers
    == asking.evidence.answers + [Answer { question: :position(spot), mark: seen }]

  claim any found in answered.candidates { found.shipment == parcel }

  if can_lie_over(marks, highlighted, line, at) {
    lies_where_counted(marks, spot.position, highlighted, line, at)
  }
}

// The same for a question about one of their own marks, which may lie anywhere that it can.
pub proof fn a_true_answer_about_a_mark_keeps_the_parcel(
  asking: Recovery,
  answered: Recovery,
  parcel: Shipment,
  typed: TypedMark,
  seen: Mark,
  at: Size,
) {
  spec marks = asking.evidence.scraps[Int(typed.line)]
  spec line = parcel.printed(typed.line)

  require answered.shipments.has(parcel), agrees(asking.evidence, parcel)
  require asking.question()?.typed() == typed
  require can_lie_at(marks, typed.index, typed.mark, line, at), allows(seen, line[at])
  require follows(asking.evidence, asking.question(), :write(seen), answered.evidence)

  claim any found in answered.candidates { found.shipment == parcel }

  if seen is :unreadable | :gap {
    an_answer_that_adds_nothing_keeps_the_parcel(asking, answered, parcel, seen)
  } else {
    a_true_mark_fits(marks, typed.index, seen, line, at)
  }
}

// "Can't be read" is true whatever the question, and so is a blank for a blank that was typed. So
// these keep the parcel even if the mark lies over no character, but on the paper beside the line.
pub proof fn an_answer_that_adds_nothing_keeps_the_parcel(
  asking: Recovery,
  answered: Recovery,
  parcel: Shipment,
  seen: Mark,
) {
  require answered.shipments.has(parcel), agrees(asking.evidence, parcel)
  require seen is :unreadable | :gap
    or (asking.question()?.typed() is some(typed)
      and shows_a_blank(typed.mark)
      and shows_a_blank(seen))
  require follows(asking.evidence, asking.question(), :write(seen), answered.evidence)

  claim any found in answered.candidates { found.shipment == parcel }

  if asking.question()?.typed() is some(typed) {
    marks = asking.evidence.scraps[Int(typed.line)]
    now = answered.evidence.scraps[Int(typed.line)][typed.index]
    if is_looser(marks, typed.index, now) {
      a_looser_mark_fits(marks, typed.index, now, parcel.printed(typed.line))
    }
  }
}

// Undoing the answers back to any point gives the same marks after an edit in "Look at" as before
// it. With nothing left to undo, those are the marks in the form. So undoing always puts back just
// what the clerk had at that point.
pub proof fn undoing_puts_back_the_marks(
  asking: Recovery,
  change: Edit,
  now: Evidence,
  line: Line,
  kept: Int,
) {
  spec was = asking.evidence

  require follows(was, asking.question(), change, now), 0 <= kept <= untouched(was.answers, change)

  claim rewound(now.scraps[Int(line)], line, now.answers, kept)
    == rewound(was.scraps[Int(line)], line, was.answers, kept)
}
