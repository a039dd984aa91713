import ./samples { marks_of }

fn countable(typed: Str) -> List<Int> {
  [0, 1, 2, 3, 4].filter(position => can_count_to(marks_of(typed), position))
}

test "gaps with nothing after them are no tear" {
  expect countable(each("*", "**", "A", "A?*", "A**", " *")) == [0, 1, 2, 3, 4]
}

test "the count stops at the first tear" {
  expect countable(each("A?*B", "A?*?", "A8~**B*C*", "A *B", "A?* *")) == [0, 1]
  expect countable(each("*A", "*?*", "**A")).is_empty()
}

test "blanks at the very start cover no position" {
  expect countable(each(" A?*B", "  ~ A?*B")) == [0, 1]
  expect countable("  *A").is_empty()
}

fn marks_over(typed: Str) -> List<Size?> {
  [0, 1, 2, 3].map(position => mark_over(marks_of(typed), position))
}

test "each mark lies over one position, after the margin, and a closing gap over the rest" {
  expect marks_over("A?**") == [0, 1, 2, 2]
  expect marks_over("  ~? *") == [2, 3, 4, 4]
  expect marks_over("A8~") == [0, 1, none, none]
}
