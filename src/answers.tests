import ./editor { edit_for }
import ./samples { answer_at, evidence_of, marks_of, smudge_in }

fn after_keys(take known: Evidence, question: Question, keys: Str) -> Evidence {
  for key in keys.chars {
    apply(edit known, question, edit_for(key) else panic("{key} isn't a label's"))
  }

  known
}

test "an answer about a smudge goes into its line, and undoing it puts the smudge back" {
  (keys, name) = each(
    ("n", "*NORRI*"),
    ("m", "*MORRI*"),
    (" ", "* ORRI*"),
    ("n~", "*N~ORRI*"),
    ("n~~", "*NORRI*"),
    ("?", "*M~ORRI*"),
    ("?~", "*M~ORRI*"),
    ("*", "*M~ORRI*"),
    ("*~", "*M~ORRI*"),
  )

  typed = evidence_of(name: "*M~ORRI*")
  var known = after_keys(typed, smudge_in(typed, :name, 1), keys)
  expect known.scraps == evidence_of(name: name).scraps and known.answers.size == 1

  apply(edit known, none, each(:erase_left, :clear))
  expect known == typed
}

test "? makes a suspect blank a gap if one side of it has no ink, and ~ then does nothing" {
  (name, index, written) = each(
    (" ANNA*", 0, "*ANNA*"),
    (" * ~ ANNA*", 2, " ** ANNA*"),
    ("ANNA ", 4, "ANNA*"),
    ("ANNA * ~*", 4, "ANNA** ~*"),
    ("ANNA *?", 4, "ANNA?*?"),
    ("?* ANNA", 2, "?*?ANNA"),
    (" ANNA*", 1, " ?NNA*"),
  )

  typed = evidence_of(name: name)
  suspect = TypedMark { line: :name, index, mark: marks_of(name)[index] }
  var known = after_keys(typed, :suspect(suspect), each("?", "?~"))
  expect known.scraps == evidence_of(name: written).scraps

  // Unlike an answer of *, it leaves the rest of the line open.
  expect known.answers == [Answer { question: :suspect(suspect), mark: :unreadable }]

  apply(edit known, none, :erase_left)
  expect known == typed
}

test "Space does nothing for a mark in the number, though it still answers for a position" {
  typed = evidence_of("R?*")
  expect after_keys(typed, smudge_in(typed, :tracking, 1), " ") == typed

  blank = answer_at(:tracking, 2, :certain(' '))
  expect after_keys(typed, blank.question, " ").answers == [blank]
}

const typed_first = evidence_of("R?*", name: "?E?*")

// The answers are about a mark in the name, a position in it, and a mark in the number.
fn three_answers() -> Evidence {
  var known = after_keys(typed_first, smudge_in(typed_first, :name, 0), "B")
  known = after_keys(known, answer_at(:name, 5, :gap).question, "O")
  after_keys(known, smudge_in(known, :tracking, 1), "8~")
}

test "Backspace undoes the last answer of either kind, and Ctrl-U all" {
  var known = three_answers()
  expect known.scraps == evidence_of("R8~*", name: "BE?*").scraps
  for left in reverse 1..3 {
    apply(edit known, none, :erase_left)
    expect known.scraps == evidence_of("R?*", name: "BE?*").scraps and known.answers.size == left
  }

  known = three_answers()
  apply(edit known, none, :clear)
  expect known == typed_first
}

test "changing a line drops the answers about its marks, and no others" {
  var known = three_answers()
  retype(edit known, :name, marks_of("BE?*"))
  expect known == three_answers()

  retype(edit known, :name, marks_of("*BE?*"))
  expect known.answers == three_answers().answers[1..]

  apply(edit known, none, :clear)
  expect known == evidence_of("R?*", name: "*BE?*")
}
