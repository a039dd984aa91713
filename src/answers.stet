// What the clerk's answers do to their marks, and how they're undone.
import ./editor { Edit, with_doubt_toggled }
import ./evidence { Evidence, Look, Question, TypedMark }
import ./recovery { Recovery }
import ./scrap { Mark, covers_a_character, needs_a_place }
import ./shipment { Line }

// The answers after an edit. A new one is for the question that was asked, and only the last can be
// doubted or taken back.
spec fn answered(looks: [Look], asked: Question?, change: Edit) -> [Look] {
  match change {
    :write(:certain(' ')) if asked?.typed()?.line == :tracking => looks
    :write(mark) if asked is some(question) => looks + [Look { question, mark }]
    :toggle_doubt if looks.last() is some(last) => looks.with_item_at(looks.size - 1, Look {
      question: last.question,
      mark: with_doubt_toggled(last.mark),
    })
    :erase_left if not looks.is_empty() => looks.without(looks.size - 1)
    :clear => []
    else => looks
  }
}

// A line's marks once this answer is written into them.
spec fn written(marks: [Mark], line: Line, look: Look) -> [Mark] {
  match (look.question, look.mark) {
    (:smudge(typed), :certain(_) | :doubtful(_)) => with_mark(marks, line, typed, look.mark)
    (:suspect(typed), :unreadable) if not needs_a_place(marks, typed.index) =>
      with_mark(marks, line, typed, :gap)
    (:suspect(typed), :certain(_) | :doubtful(_) | :unreadable) =>
      with_mark(marks, line, typed, look.mark)
    else => marks
  }
}

spec fn with_mark(marks: [Mark], line: Line, typed: TypedMark, mark: Mark) -> [Mark] {
  is_here = typed.line == line and typed.index < marks.size
  if is_here { marks.with_item_at(typed.index, mark) } else { marks }
}

// A line's marks once all but the first `kept` answers are undone.
spec fn rewound(marks: [Mark], line: Line, looks: [Look], kept: Int) -> [Mark] {
  decreases looks.size

  if looks.size <= max(kept, 0) { return marks }
  asked = looks[looks.size - 1].question.typed()
  put_back = if asked is some(typed) { with_mark(marks, line, typed, typed.mark) } else { marks }
  rewound(put_back, line, looks[..looks.size - 1], kept)
}

// How many of the answers an edit leaves as they are.
spec fn untouched(looks: [Look], change: Edit) -> Int {
  match change {
    :toggle_doubt | :erase_left => max(looks.size - 1, 0)
    :clear => 0
    else => looks.size
  }
}

// Whether an edit in "Look at" leads from one evidence to the other.
pub spec fn follows(was: Evidence, asked: Question?, change: Edit, now: Evidence) -> Bool {
  kept = untouched(was.looks, change)
  now.looks == answered(was.looks, asked, change)
    and now.weight == was.weight
    and every line: Line {
      before = rewound(was.scraps[Int(line)], line, was.looks, kept)
      now.scraps[Int(line)]
        == if now.looks.get(kept) is some(newest) { written(before, line, newest) } else { before }
    }
}

// Whether every mark is as it was, unless there's an answer about that very mark.
pub spec fn keeps_other_marks(was: Evidence, now: Evidence) -> Bool {
  every line: Line {
    (before, after) = (was.scraps[Int(line)], now.scraps[Int(line)])
    after.size == before.size and every index in 0..before.size {
      after[index] == before[index]
        or is_about(was.looks, line, index)
        or is_about(now.looks, line, index)
    }
  }
}

spec fn is_about(looks: [Look], line: Line, index: Int) -> Bool {
  any look in looks {
    look.question.typed() is some(typed) and typed.line == line and typed.index == index
  }
}

// Makes an edit in "Look at", while that question is being asked.
pub fn apply(edit known: Evidence, asked: Question?, change: Edit) {
  claim follows(old known, asked, change, known)
  claim keeps_other_marks(old known, known)

  match change {
    // A number has no blanks, so typing one there does nothing.
    :write(:certain(' ')) if asked?.typed()?.line == :tracking => {}
    :write(mark) => if asked is some(question) { record(edit known, Look { question, mark }) }
    :toggle_doubt => if undo(edit known) is some(last) {
      record(edit known, Look { ..last, mark: with_doubt_toggled(last.mark) })
    }
    :erase_left => _ = undo(edit known)
    :clear => undo_all(edit known)
    :erase_right | :move(_) => {}
  }
}

fn record(edit known: Evidence, look: Look) {
  if look.question.typed() is some(typed) and replaces_the_mark(look.question, look.mark) {
    edit marks = known.scraps[Int(typed.line)]

    // A `?` is always a character, and there may be none where the paper looks blank.
    may_be_nothing = look.mark is :unreadable and not covers_a_character(marks, typed.index)
    marks[typed.index] = if may_be_nothing { :gap } else { look.mark }
  }

  known.looks.push(look)
}

table replaces_the_mark(question: Question, answer: Mark) -> Bool {
  _          | :gap        => false
  :smudge(_) | :unreadable => false
  _          | _           => true
}

// Returns the answer that was undone.
fn undo(edit known: Evidence) -> Look? {
  last = try known.looks.pop()
  if last.question.typed() is some(typed) {
    known.scraps[Int(typed.line)][typed.index] = typed.mark
  }

  last
}

fn undo_all(edit known: Evidence) {
  claim known.looks.is_empty() and known.weight == (old known).weight
  claim every line: Line {
    known.scraps[Int(line)] == rewound((old known).scraps[Int(line)], line, (old known).looks, 0)
  }

  claim keeps_other_marks(old known, known)

  spec was = known
  while not known.looks.is_empty() {
    invariant every line: Line {
      rewound(known.scraps[Int(line)], line, known.looks, 0)
        == rewound(was.scraps[Int(line)], line, was.looks, 0)
    }

    _ = undo(edit known)
  }
}

// Whether only this line may have changed, and the answers about its marks are gone if it has.
pub spec fn is_retyped(was: Evidence, line: Line, now: Evidence) -> Bool {
  is_the_same = now.scraps[Int(line)] == was.scraps[Int(line)]
  others = was.looks.filter(look => look.question.typed()?.line != line)
  every other: Line {
    other == line or now.scraps[Int(other)] == was.scraps[Int(other)]
  }
    and now.weight == was.weight
    and now.looks == if is_the_same { was.looks } else { others }
}

// A change by hand can move a line's marks, so the answers about them could no longer be undone.
pub fn retype(edit known: Evidence, line: Line, take marks: List<Mark>) {
  claim known.scraps[Int(line)] == marks and is_retyped(old known, line, known)

  if marks == known.scraps[Int(line)] { return }

  known.scraps[Int(line)] = marks
  known.looks.retain(look => look.question.typed()?.line != line)
}

// Undoing the answers back to any point gives the same marks after an edit in "Look at" as before
// it. With nothing left to undo, those are the marks in the form. So undoing always puts back just
// what the clerk had at that point.
pub proof fn undoing_puts_back_the_marks(
  asking: Recovery,
  change: Edit,
  now: Evidence,
  line: Line,
  kept: Int,
) {
  spec was = asking.evidence

  require follows(was, asking.question, change, now), 0 <= kept <= untouched(was.looks, change)

  claim rewound(now.scraps[Int(line)], line, now.looks, kept)
    == rewound(was.scraps[Int(line)], line, was.looks, kept)
}
