// Random answers about positions, against a slow model of which one "Next" says to recheck.
import random { Rng }
import ../app { App, full_form }
import ../day_list
import ../evidence { Evidence }
import ../samples { thursday }
import ../shipment { Line, Shipment }
import ../view { next_in, no_suspect, send }
import ./clerk { answer_positions, paste_into, reading_of }

// The form once the clerk has answered some questions, each about one parcel or another, and has
// then typed the start of a line from the first.
fn answered_about(parcels: [Shipment], edit rng: Rng) -> App {
  var state = full_form()
  most = rng.between(1, 4)
  answer_positions(edit state, most, spot => {
    printed = parcels[rng.below(parcels.size)].character_at(spot)
    if rng.below(4) == 0 { "?" } else { reading_of(printed, edit rng) }
  })

  line = Line.all[rng.below(Line.all.size)]
  paste_into(edit state, :scrap(line), parcels[0].printed(line)[..rng.below(8)].utf8_lossy())
  state
}

test "however positions are answered, Next names the latest answer that keeps a shipment out" {
  set_time_limit(120s)
  shipments = day_list.made_up(thursday)
  var rng = random.new(6), of_several = 0, earlier = 0, dead_ends = 0
  for _ in 0..400 {
    parcels = List.filled_by(2, _ => shipments[rng.below(shipments.size)])
    var state = answered_about(parcels, edit rng)
    (next, search) = (next_in(send(edit state, "")), state.recovery)
    if search.question() is not none or not search.candidates.is_empty() {
      expect not next.contains("your answer")
      continue
    }

    answers = search.evidence.answers
    in_the_way = answers.filter(answer => {
      others = answers.filter(other => other != answer)
      not Evidence { ..search.evidence, answers: others }.candidates(shipments).is_empty()
    })

    if in_the_way.last()?.question is some(:position(spot)) {
      named = "{spot.line.title}, character {spot.position + 1}"
      expect next == "nothing fits. Recheck your answer for {named}."
      if in_the_way.size > 1 { of_several += 1 }
      if in_the_way.last() != answers.last() { earlier += 1 }
    } else {
      expect next == no_suspect
      dead_ends += 1
    }
  }

  expect of_several > 5 and earlier > 5 and dead_ends > 5
}
