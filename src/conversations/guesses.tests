// Random guesses, against a slow model of the warning about them.
import random { Rng }
import ../app { App, full_form }
import ../day_list
import ../evidence { Evidence }
import ../keyboard { down }
import ../mark { Mark }
import ../samples { thursday, ways_to_lay }
import ../shipment { Line, Shipment }
import ../view { alarms_in, send }
import ./clerk { answer_positions, filled_in, reading_of }

// The form once the clerk has read the starts of some lines, and then up to two positions.
fn guessed_at(parcel: Shipment, edit rng: Rng) -> App {
  starts = Line.all.map(line => {
    start = parcel.printed(line)[..rng.below(2) * rng.below(8)]
    start.map(printed => reading_of(printed, edit rng)).join("")
  })

  var state = filled_in(full_form(), starts)
  most = rng.below(3)
  answer_positions(edit state, most, spot => reading_of(parcel.character_at(spot), edit rng))
  state
}

// A slow model of whether a shipment fits, if each guess may be any character.
fn fits_whatever_the_guesses(known: Evidence, listed: Shipment) -> Bool {
  Line.all.all(line => {
    marks = known.scraps[Int(line)].map(mark => {
      if mark is :doubtful(seen) and seen != ' ' { Mark.unreadable } else { mark }
    })

    not ways_to_lay(marks, listed.printed(line), 0).is_empty()
  })
    and known.answers.all(answer => match (answer.question, answer.mark) {
      (:position(spot), :certain(seen)) => listed.character_at(spot) == seen
      (:position(spot), :doubtful(' ')) => listed.character_at(spot) == ' '
      else => true
    })
}

test "whatever is guessed, the dialog counts the shipments that the guesses rule out" {
  set_time_limit(120s)
  shipments = day_list.made_up(thursday)
  var rng = random.new(5), strangers = 0, unwarned = 0
  for _ in 0..300 {
    parcel = shipments[rng.below(shipments.size)]
    var state = guessed_at(parcel, edit rng)
    candidates = state.recovery.candidates.map(found => found.shipment)
    if candidates.is_empty() { continue }

    more = shipments.count(listed => {
      fits_whatever_the_guesses(state.recovery.evidence, listed) and not candidates.has(listed)
    })

    warnings = alarms_in(send(edit state, "{down}\r")).filter(alarm => alarm.contains("guesses"))
    expect warnings == match more {
      0 => List<Text>()
      1 => ["1 more fits if your guesses are wrong."]
      else => ["{more} more fit if your guesses are wrong."]
    }

    // The harm: only strangers' labels are on offer, and nothing says so.
    expect candidates.has(parcel) or not warnings.is_empty()
    if not candidates.has(parcel) { strangers += 1 }
    if warnings.is_empty() { unwarned += 1 }
  }

  expect strangers > 5 and unwarned > 20
}
