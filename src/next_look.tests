import time { Date }
import ./day_list
import ./evidence { Answer }
import ./mark { Mark }
import ./samples { answer_at, evidence_of, four_shipments, thursday }
import ./shipment { Grams }

fn spot_for(known: Evidence) -> Spot? { best_spot(known.candidates(four_shipments()), known) }

const last_serial_digit = Spot { line: :tracking, position: 9 }
const check_digit = Spot { line: :tracking, position: 10 }

test "the position that tells every candidate apart is the best" {
  expect spot_for(Evidence {}) == last_serial_digit
  shipments = four_shipments()
  candidates = Evidence {}.candidates(shipments)
  counts = outcomes(shipments, candidates, Evidence {}, :position(check_digit))
  expect counts.map(found => (found.character, found.shipments)) == [('5', 2), ('7', 1), ('8', 1)]
}

test "there's nothing to look for with one candidate, or none" {
  expect spot_for(evidence_of(name: each("*HILL", "*HULL"))) is none
}

test "a position that couldn't be read isn't suggested again" {
  answers: List<Answer> = [Answer { question: :position(last_serial_digit), mark: :unreadable }]
  expect spot_for(Evidence { answers }) == check_digit
}

fn without(lines: [Line], known: Evidence) -> Evidence {
  Evidence { ..known, answers: lines.map(line => answer_at(line, 0, :gap)) }
}

test "the weight steers it to what separates the likely candidates" {
  expect spot_for(without([:tracking], evidence_of(weight: 1100)))
    == Spot { line: :name, position: 6 }
  expect spot_for(without([:tracking], evidence_of(weight: 5000)))
    == Spot { line: :name, position: 8 }
}

test "once the lines that differ are gone, there's nothing to look for" {
  expect spot_for(without([:tracking, :name, :street], Evidence {})) is none
}

fn hiding(name: Str, position: Size) -> Size? {
  mark_hiding(evidence_of(name: name), Spot { line: :name, position })
}

test "a doubtful, an unreadable or a missing character hides a position, and a certain one doesn't" {
  expect [0, 1, 2, 3, 4].map(position => hiding("AN~?A*", position)) == [none, 1, 2, none, 4]
}

test "separation counts each pair that differs, by their odds" (
  day: Date,
  weight: Grams?,
  which: u8,
) {
  candidates = evidence_of(weight: weight).candidates(day_list.made_up(day)[..30])
  spot = all_spots[which % all_spots.size]
  odds = candidates.map(found => 4096 >> (2 * (found.penalty - candidates[0].penalty)))
  printed = candidates.map(found => found.shipment.printed(spot.line).get(spot.position) else ' ')

  var pairs = 0
  for a in 0..30 {
    for b in 0..a {
      if printed[a] != printed[b] { pairs += odds[a] * odds[b] }
    }
  }

  expect separation(candidates, spot) == pairs
}

test "from a blank form, four answers find any of a day's shipments" {
  shipments = day_list.made_up(thursday)
  for parcel in shipments {
    var known = Evidence {}, candidates = known.candidates(shipments)
    while best_spot(candidates, known) is some(spot) {
      known.answers.push(Answer {
        question: :position(spot),
        mark: Mark.certain(parcel.character_at(spot)),
      })

      candidates = known.candidates(candidates.map(found => found.shipment))
    }

    expect candidates.map(found => found.shipment) == [parcel] and known.answers.size <= 4
  }
}
