import ./samples { marks_of }

fn after_typing(typed: Str, then: [Edit] = []) -> List<Mark> {
  var editor = Editor([:gap])
  for key in typed.chars {
    editor.apply(edit_for(key) else panic("{key} isn't a label's"))
  }

  for change in then { editor.apply(change) }

  editor.marks
}

test "typing goes before the closing gap, in capitals" {
  expect after_typing("r8~?*5")
    == [:certain('R'), :doubtful('8'), :unreadable, :gap, :certain('5'), :gap]
}

test "a second ~ takes the doubt back, and one with no character before it does nothing" {
  expect after_typing("8~~") == marks_of("8*")
  expect after_typing("~?~*~") == marks_of("?**")
}

test "a gap straight after a gap adds nothing" { expect after_typing("A***B") == marks_of("A*B*") }

test "erasing the closing gap says that the line ends there" {
  expect after_typing("*GB", [:erase_right]) == marks_of("*GB")
}

test "the cursor moves within the line" {
  expect after_typing("AC", [:move(:left), :write(:unreadable)]) == marks_of("A?C*")
  expect after_typing("AC", [:move(:home), :move(:left), :erase_left, :erase_right])
    == marks_of("C*")
  expect after_typing("A", [:move(:end), :move(:right), :write(:unreadable)]) == marks_of("A*?")
}

test "typing carries on where a character was erased" {
  expect after_typing("ABC", [:move(:left), :erase_left, :write(:unreadable)]) == marks_of("A?C*")
  expect after_typing("ABC", [:move(:left), :erase_right, :write(:unreadable)]) == marks_of("AB?*")
}

test "a line that's erased says nothing" {
  expect after_typing("A", [:erase_right, :erase_left]) == [:gap]
  expect after_typing("ABC", [:clear]) == [:gap]
}

test "no edits leave a line without marks" (changes: List<Edit>) {
  expect not after_typing("", changes).is_empty()
}

expect edit_for(each('é', '\n', '\x7f')) is none
