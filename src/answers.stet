// What the clerk's answers do to their marks, and how they're undone.
import ./editor { Edit, with_doubt_toggled }
import ./evidence { Answer, Evidence, Question, TypedMark }
import ./mark { Mark }
import ./scrap { covers_a_character, needs_a_place }
import ./shipment { Line }

// The answers after an edit. A new one is for the question that was asked, and only the last can be
// doubted or taken back.
spec fn answered(answers: [Answer], asked: Question?, change: Edit) -> [Answer] {
  match change {
    :write(:certain(' ')) if asked?.typed()?.line == :tracking => answers
    :write(mark) if asked is some(question) => answers + [Answer { question, mark }]
    :toggle_doubt if answers.last() is some(last) => answers.with_item_at(answers.size - 1, Answer {
      question: last.question,
      mark: with_doubt_toggled(last.mark),
    })
    :erase_left if not answers.is_empty() => answers.without(answers.size - 1)
    :clear => []
    else => answers
  }
}

// A line's marks once this answer is written into them.
spec fn written(marks: [Mark], line: Line, answer: Answer) -> [Mark] {
  match (answer.question, answer.mark) {
    (:smudge(typed), :certain(_) | :doubtful(_)) => with_mark(marks, line, typed, answer.mark)
    (:suspect(typed), :unreadable) if not needs_a_place(marks, typed.index) =>
      with_mark(marks, line, typed, :gap)
    (:suspect(typed), :certain(_) | :doubtful(_) | :unreadable) =>
      with_mark(marks, line, typed, answer.mark)
    else => marks
  }
}

spec fn with_mark(marks: [Mark], line: Line, typed: TypedMark, mark: Mark) -> [Mark] {
  is_here = typed.line == line and typed.index < marks.size
  if is_here { marks.with_item_at(typed.index, mark) } else { marks }
}

// A line's marks once all but the first `kept` answers are undone.
pub spec fn rewound(marks: [Mark], line: Line, answers: [Answer], kept: Int) -> [Mark] {
  decreases answers.size

  if answers.size <= max(kept, 0) { return marks }
  asked = answers[answers.size - 1].question.typed()
  put_back = if asked is some(typed) { with_mark(marks, line, typed, typed.mark) } else { marks }
  rewound(put_back, line, answers[..answers.size - 1], kept)
}

// How many of the answers an edit leaves as they are.
pub spec fn untouched(answers: [Answer], change: Edit) -> Int {
  match change {
    :toggle_doubt | :erase_left => max(answers.size - 1, 0)
    :clear => 0
    else => answers.size
  }
}

// Whether an edit in "Look at" leads from one evidence to the other.
pub spec fn follows(was: Evidence, asked: Question?, change: Edit, now: Evidence) -> Bool {
  kept = untouched(was.answers, change)
  now.answers == answered(was.answers, asked, change)
    and now.weight == was.weight
    and every line: Line {
      before = rewound(was.scraps[Int(line)], line, was.answers, kept)
      now.scraps[Int(line)]
        == if now.answers.get(kept) is some(newest) {
          written(before, line, newest)
        } else {
          before
        }
    }
}

// Whether every mark is as it was, unless there's an answer about that very mark.
pub spec fn keeps_other_marks(was: Evidence, now: Evidence) -> Bool {
  every line: Line {
    (before, after) = (was.scraps[Int(line)], now.scraps[Int(line)])
    after.size == before.size and every index in 0..before.size {
      after[index] == before[index]
        or is_about(was.answers, line, index)
        or is_about(now.answers, line, index)
    }
  }
}

spec fn is_about(answers: [Answer], line: Line, index: Int) -> Bool {
  any answer in answers {
    answer.question.typed() is some(typed) and typed.line == line and typed.index == index
  }
}

// Makes an edit in "Look at", while that question is being asked.
pub fn apply(edit known: Evidence, asked: Question?, change: Edit) {
  claim follows(old known, asked, change, known)
  claim keeps_other_marks(old known, known)

  match change {
    // A number has no blanks, so typing one there does nothing.
    :write(:certain(' ')) if asked?.typed()?.line == :tracking => {}
    :write(mark) => if asked is some(question) { record(edit known, Answer { question, mark }) }
    :toggle_doubt => if undo(edit known) is some(last) {
      record(edit known, Answer { ..last, mark: with_doubt_toggled(last.mark) })
    }
    :erase_left => _ = undo(edit known)
    :clear => undo_all(edit known)
    :erase_right | :move(_) => {}
  }
}

fn record(edit known: Evidence, answer: Answer) {
  if answer.question.typed() is some(typed) and replaces_the_mark(answer.question, answer.mark) {
    edit marks = known.scraps[Int(typed.line)]

    // A `?` is always a character, and there may be none where the paper looks blank.
    may_be_nothing = answer.mark is :unreadable and not covers_a_character(marks, typed.index)
    marks[typed.index] = if may_be_nothing { :gap } else { answer.mark }
  }

  known.answers.push(answer)
}

table replaces_the_mark(question: Question, found: Mark) -> Bool {
  _          | :gap        => false
  :smudge(_) | :unreadable => false
  _          | _           => true
}

// Returns the answer that was undone.
fn undo(edit known: Evidence) -> Answer? {
  last = try known.answers.pop()
  if last.question.typed() is some(typed) {
    known.scraps[Int(typed.line)][typed.index] = typed.mark
  }

  last
}

fn undo_all(edit known: Evidence) {
  claim known.answers.is_empty() and known.weight == (old known).weight
  claim every line: Line {
    known.scraps[Int(line)] == rewound((old known).scraps[Int(line)], line, (old known).answers, 0)
  }

  claim keeps_other_marks(old known, known)

  spec was = known
  while not known.answers.is_empty() {
    invariant every line: Line {
      rewound(known.scraps[Int(line)], line, known.answers, 0)
        == rewound(was.scraps[Int(line)], line, was.answers, 0)
    }

    _ = undo(edit known)
  }
}

// Whether only this line may have changed, and the answers about its marks are gone if it has.
pub spec fn is_retyped(was: Evidence, line: Line, now: Evidence) -> Bool {
  is_the_same = now.scraps[Int(line)] == was.scraps[Int(line)]
  others = was.answers.filter(answer => answer.question.typed()?.line != line)
  every other: Line {
    other == line or now.scraps[Int(other)] == was.scraps[Int(other)]
  }
    and now.weight == was.weight
    and now.answers == if is_the_same { was.answers } else { others }
}

// A change by hand can move a line's marks, so the answers about them could no longer be undone.
pub fn retype(edit known: Evidence, line: Line, take marks: List<Mark>) {
  claim known.scraps[Int(line)] == marks and is_retyped(old known, line, known)

  if marks == known.scraps[Int(line)] { return }

  known.scraps[Int(line)] = marks
  known.answers.retain(answer => answer.question.typed()?.line != line)
}
