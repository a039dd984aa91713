// When nothing fits: the one character that may have been misread, or the one wrong answer.
import ./evidence { Candidate, Evidence, TypedMark }
import ./look_alikes
import ./mark { Mark }
import ./places { characters_under }
import ./shipment { Line, Shipment, Spot, longest_line }

// Further than any look-alike.
const unalike = 3

// The open suspect with the closest look-alike, and the earliest of any that tie. It's only for
// evidence that no shipment fits.
pub fn best_suspect(shipments: [Shipment], known: Evidence) -> TypedMark? {
  claim if result is some(best) { known.holds(best) and known.is_open(best.line, best.index) }

  var best: TypedMark? = none, closest: Int? = none
  for line in Line.all {
    // Only these can be brought back by a change to this line.
    fitting_elsewhere = fitting_apart_from(line, shipments, known)
    if fitting_elsewhere.is_empty() { continue }

    marks = known.scraps[Int(line)]
    for index in within_reach(marks, longest_line(shipments)) {
      mark = marks[index]
      (:certain(seen) | :doubtful(seen)) = mark else continue
      if not known.is_open(line, index) { continue }

      typed = TypedMark { line, index, mark }
      under = characters_for(known, typed, fitting_elsewhere)
      nearest = under.map(printed => distance(seen, printed)).min() else continue
      if closest is some(so_far) and so_far <= nearest { continue }
      (best, closest) = (typed, nearest)
    }
  }

  best
}

fn distance(seen: u8, printed: u8) -> Int { look_alikes.distance(seen, printed) else unalike }

// What these shipments could have under a suspect if it were `?`, one after another.
pub fn characters_for(known: Evidence, suspect: TypedMark, shipments: [Candidate]) -> List<u8> {
  characters_under(known, TypedMark { ..suspect, mark: :unreadable }, shipments).join([])
}

// The shipments that would fit if a suspect were `?`. They're only counted, and never listed.
pub fn would_fit(shipments: [Shipment], known: Evidence, suspect: TypedMark) -> List<Candidate> {
  var supposed = copy known
  supposed.scraps[Int(suspect.line)][suspect.index] = :unreadable
  supposed.candidates(shipments)
}

fn fitting_apart_from(line: Line, shipments: [Shipment], known: Evidence) -> List<Candidate> {
  var supposed = copy known
  supposed.scraps[Int(line)] = [:gap]
  supposed.candidates(shipments)
}

// The marks that could be `?` in a line of up to `longest` characters, which are few even after a
// long paste. Such a mark needs a place in the line, and so do the ink and all the blanks between.
fn within_reach(marks: [Mark], longest: Size) -> List<Size> {
  var characters = List<Size>()
  for index, mark in marks {
    if mark is not :gap { characters.push(index) }
  }

  first_ink = characters.find_where(index => not marks[index].fits_a_margin()) else 0
  last_ink = characters.find_last_where(index => not marks[index].fits_a_margin()) else 0
  if last_ink - first_ink >= longest { return [] }
  copy characters[max(last_ink + 1 - longest, 0)..min(first_ink + longest, characters.size)]
}

// The position of the latest answer that a shipment would fit without. It's only for evidence that
// no shipment fits.
pub fn answer_to_recheck(shipments: [Shipment], known: Evidence) -> Spot? {
  if known.answers.is_empty() { return none }

  // The lines are only laid over the shipments once, however many answers there are.
  fitting_the_lines = Evidence { scraps: known.scraps }.candidates(shipments)
  for at, answer in reverse known.answers {
    :position(spot) = answer.question else continue
    others = known.answers[..at] + known.answers[at + 1..]
    if fitting_the_lines.any(
      found => others.all(other => other.penalty(found.shipment) is not none)
    ) {
      return spot
    }
  }

  none
}
