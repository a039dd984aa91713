import time { Date }
import ./day_list
import ./samples { Damage, answer_at, damaged, evidence_of, four_shipments, marks_of, thursday }

fn ranked(evidence: Evidence) -> List<Text> {
  evidence.candidates(four_shipments()).map(found => "{found.shipment.name} {found.penalty}")
}

test "with nothing typed, every shipment is a candidate, in the list's order" {
  expect ranked(Evidence {}) == ["ANNA HALL 0", "ANNA HILL 0", "BEN COLE 0", "BEN COLES 0"]
}

test "every line narrows the list" {
  expect ranked(evidence_of("*5GB")) == ["ANNA HALL 0", "BEN COLE 0"]
  expect ranked(evidence_of(name: "*H?LL")) == ["ANNA HALL 0", "ANNA HILL 0"]
  expect ranked(evidence_of("*5GB", name: "B*", street: "*LANE")) == ["BEN COLE 0"]
  expect ranked(evidence_of(town: "6*")).is_empty()
}

test "a look-alike ranks below the character that was typed" {
  expect ranked(evidence_of("RB12345673~*")) == ["ANNA HILL 0", "ANNA HALL 1", "BEN COLES 2"]
}

test "an answer narrows the list as a scrap does, and may find a blank" {
  expect ranked(Evidence { answers: [answer_at(:name, 8, :certain(' '))] }) == ["BEN COLE 0"]
  expect ranked(Evidence { answers: [answer_at(:name, 8, :doubtful('5'))] }) == ["BEN COLES 1"]
  expect ranked(Evidence { answers: [answer_at(:name, 8, each(:unreadable, :gap))] }).size == 4
}

test "a doubted blank is no guess, in a line or in an answer" {
  blank = Evidence { answers: [answer_at(:name, 8, :doubtful(' '))] }
  expect each(evidence_of(name: "??? ~*"), blank).ruled_out_by_guesses(four_shipments()) == 0
  expect evidence_of(name: " ~X~*").ruled_out_by_guesses(four_shipments()) == 4
}

test "a blank at a torn edge may be between two words, or beside the line" {
  shipments = day_list.made_up(thursday)
  after = evidence_of(name: "*EN *", town: "*38 ASHCOMBE").candidates(shipments)
  expect after.map(found => found.shipment.name).sorted()
    == ["BEN DAVIES", "LENA CHEN", "MARK CHEN"]

  before = evidence_of(name: "* DA*", town: "*AVEN").candidates(shipments)
  expect before.map(found => found.shipment.name).sorted()
    == ["DAN FOSTER", "DAN GOLD", "DAN PATEL", "SAM DAVIES"]
}

test "the weight ranks, the nearest first, and rules nothing out" {
  expect ranked(evidence_of(weight: 5008))
    == ["BEN COLES 0", "BEN COLE 0", "ANNA HILL 5", "ANNA HALL 5"]
  expect ranked(evidence_of(weight: each(1, Int.max_value()))).size == 4
}

test "the penalties of the lines and the weight add up" {
  expect ranked(evidence_of("RB12345673~*", name: "A*", street: "7~*", weight: 1030))
    == ["ANNA HILL 3", "ANNA HALL 4"]
}

test "the weight's penalty rises with each doubling of the scales' error" {
  expect [0, 20, 21, 40, 41, 320, 321].map(grams => weight_penalty(grams, 500))
    == [0, 0, 1, 1, 2, 4, 5]
  expect [200, 201].map(grams => weight_penalty(grams, 10_000)) == [0, 1]
}

test "a weight that's within 16 times 2% of the listed one costs 4 points" {
  // That's 489.92 g here.
  expect [481, 489, 490].map(grams => weight_penalty(grams, 1531)) == [4, 4, 5]
}

test "however a label is damaged, its shipment is a candidate" (
  day: Date,
  which: u16,
  first: Damage,
  rest: List<Damage>,
  weight: Grams?,
) {
  shipments = day_list.made_up(day)
  parcel = shipments[which % shipments.size]
  var evidence = Evidence { weight }
  for line in Line.all {
    evidence.scraps[Int(line)] = damaged(parcel.printed(line), rest + [first], Int(line))
  }

  expect evidence.candidates(shipments).any(found => found.shipment == parcel)
}

type Margin = Int where 0 <= it <= 3

test "any piece that's torn from a label fits its shipment, with the paper around the line" (
  day: Date,
  which: u16,
  left: Margin,
  right: Margin,
  tears: [u8; 2],
) {
  shipments = day_list.made_up(day)
  parcel = shipments[which % shipments.size]
  for line in [Line.name, :street, :town] {
    paper = concat([" ".repeat(left), parcel.printed(line), " ".repeat(right)])
    start = tears[0] % paper.size
    end = paper.size - tears[1] % (paper.size - start)

    var evidence = Evidence {}
    evidence.scraps[Int(line)] = marks_of("*{paper[start..end].utf8_lossy()}*")
    expect evidence.candidates(shipments).has(Candidate { shipment: parcel, penalty: 0 })
  }
}
