// What the clerk's answers do to their marks, and how they're undone.
import ./editor { Edit, with_doubt_toggled }
import ./evidence { Evidence, Look, Question }
import ./scrap { Mark }
import ./shipment { Line }

// The answers after an edit. A new one is for the question that was asked, and only the last can be
// doubted or taken back.
pub spec fn answered(looks: [Look], asked: Question?, change: Edit) -> [Look] {
  match change {
    :write(:certain(' ')) if asked?.typed()?.line == :tracking => looks
    :write(mark) if asked is some(question) => looks + [Look { question, mark }]
    :toggle_doubt if looks.last() is some(last) => looks.with_item_at(looks.size - 1, Look {
      question: last.question,
      mark: with_doubt_toggled(last.mark),
    })
    :erase_left if not looks.is_empty() => looks.without(looks.size - 1)
    :clear => []
    else => looks
  }
}

// Makes an edit in "Look at", while that question is being asked.
pub fn apply(edit known: Evidence, asked: Question?, change: Edit) {
  claim known.looks == answered((old known).looks, asked, change)

  match change {
    // A number has no blanks, so typing one there does nothing.
    :write(:certain(' ')) if asked?.typed()?.line == :tracking => {}
    :write(mark) => if asked is some(question) { record(edit known, Look { question, mark }) }
    :toggle_doubt => if undo(edit known) is some(last) {
      record(edit known, Look { ..last, mark: with_doubt_toggled(last.mark) })
    }
    :erase_left => _ = undo(edit known)
    :clear => while not known.looks.is_empty() { _ = undo(edit known) }
    :erase_right | :move(_) => {}
  }
}

fn record(edit known: Evidence, look: Look) {
  if look.question.typed() is some(typed) and replaces_the_mark(look.question, look.mark) {
    known.scraps[Int(typed.line)][typed.index] = look.mark
  }

  known.looks.push(look)
}

table replaces_the_mark(question: Question, answer: Mark) -> Bool {
  _          | :gap        => false
  :smudge(_) | :unreadable => false
  _          | _           => true
}

// Returns the answer that was undone.
fn undo(edit known: Evidence) -> Look? {
  last = try known.looks.pop()
  if last.question.typed() is some(typed) {
    known.scraps[Int(typed.line)][typed.index] = typed.mark
  }

  last
}

// A change by hand can move a line's marks, so the answers about them could no longer be undone.
pub fn retype(edit known: Evidence, line: Line, take marks: List<Mark>) {
  if marks == known.scraps[Int(line)] { return }

  known.scraps[Int(line)] = marks
  known.looks.retain(look => look.question.typed()?.line != line)
}
