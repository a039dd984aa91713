import ./samples { evidence_of, four_shipments }

test "a far likelier candidate still isn't chosen" {
  var recovery = Recovery(four_shipments())
  recovery.revise(evidence_of(name: "ANNA*", weight: 1000))
  expect recovery.candidates.map(found => found.penalty) == [0, 4]
  expect recovery.choice() is none
}

test "the only candidate is the choice, and with none there's no choice" {
  var recovery = Recovery(four_shipments())
  recovery.revise(evidence_of(name: "*HILL"))
  expect recovery.choice()?.name == "ANNA HILL"

  recovery.revise(evidence_of(name: "*HULL"))
  expect recovery.choice() is none
}

test "a pick is the choice until the evidence changes" {
  var recovery = Recovery(four_shipments())
  recovery.pick(1)
  expect recovery.choice()?.name == "ANNA HILL"

  recovery.revise(evidence_of(name: "BEN*"))
  expect recovery.choice() is none
}
