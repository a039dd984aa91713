import ./samples { answer_at, evidence_of, four_shipments }

fn suspect_in(known: Evidence) -> (Line, Size)? {
  expect known.candidates(four_shipments()).is_empty()
  best_suspect(four_shipments(), known).map(typed => (typed.line, typed.index))
}

test "a close look-alike comes first, then a loose one, and then the earliest" {
  // Each of these mixes up Anna Hall's label, at 1 Mill Lane, with Anna Hill's, at 7 Mill Lane.
  // 8 and 3 are closely alike, 1 and 7 loosely, and neither A and I nor 5 and 7 at all.
  expect suspect_in(evidence_of("*678*", street: "7*")) == (:tracking, 3)
  expect suspect_in(evidence_of(name: "*HALL", street: "7*")) == (:street, 0)
  expect suspect_in(evidence_of("*5GB", name: "*HILL")) == (:tracking, 1)
}

test "a doubtful character and a blank can be suspects" {
  expect suspect_in(evidence_of(name: "ANNA X~ALL")) == (:name, 5)
  expect suspect_in(evidence_of(name: "ANNA  ALL")) == (:name, 5)
}

test "the shipment has to fit the other lines, and the answers about positions" {
  known = evidence_of(name: "ANNA HULL")
  expect suspect_in(known) == (:name, 6)
  expect suspect_in(evidence_of(name: "ANNA HULL", street: "*ROAD")) is none
  expect suspect_in(Evidence { ..known, answers: [answer_at(:town, 0, :certain('9'))] }) is none
}

test "a line that's gone has no suspects" {
  answers = [answer_at(:name, 0, :gap)]
  expect suspect_in(Evidence { ..evidence_of(name: "ANNA HULL"), answers }) is none
}

test "a suspect is found among any number of blanks" {
  margin = " ".repeat(5000)
  expect suspect_in(evidence_of(name: "{margin}NNA HALL{margin}")) == (:name, 4999)
  expect suspect_in(evidence_of(name: "{margin}ANNA HIL{margin}")) == (:name, 5008)
  expect suspect_in(evidence_of(name: each(margin, "A{margin}L", "A".repeat(5000)))) is none
}
