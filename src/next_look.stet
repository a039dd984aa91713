// Which position on the label to look at next.
import ./evidence { Candidate, Evidence }
import ./scrap
import ./shipment { Line, Spot }

// Candidates that are further than this behind the best all count the same, so each counts a
// little.
const points_that_count = 6

// The position that best separates the candidates, among those not yet looked at. It's none if
// none of them tells any two candidates apart.
pub fn best_spot(candidates: [Candidate], known: Evidence) -> Spot? {
  claim if result is some(best) { known.is_open(best) and separation(candidates, best) > 0 }
  claim every spot in all_spots {
    if known.is_open(spot) {
      separation(candidates, spot)
        <= if result is some(best) { separation(candidates, best) } else { 0 }
    }
  }

  var best: Spot? = none, most = 0
  for spot in all_spots {
    invariant if best is some(leader) {
      known.is_open(leader) and most == separation(candidates, leader) and most > 0
    } else {
      most == 0
    }

    if not known.is_open(spot) { continue }
    separated = separation(candidates, spot)
    if separated > most { (best, most) = (spot, separated) }
  }

  best
}

// In reading order, which settles a tie.
const all_spots: List<Spot> = Line.all.flat_map(line => {
  List.filled_by(line.width, position => Spot { line, position })
})

// Counts the pairs of candidates that differ at this spot, each by how likely both of them are.
fn separation(candidates: [Candidate], spot: Spot) -> Int {
  lowest = candidates.first()?.penalty else return 0
  var by_character = [0; 256], all = 0, separated = 0
  for found in candidates {
    printed = found.shipment.character_at(spot)
    odds = likelihood(found.penalty - lowest)
    separated += odds * (all - by_character[printed])
    by_character[printed] += odds
    all += odds
  }

  separated
}

fn likelihood(points_behind: Int) -> Int { 4.pow(max(points_that_count - points_behind, 0)) }

// Which of the marks typed for that line hides the spot. Beside a gap, that can depend on the
// candidate, and the likeliest decides.
pub fn mark_hiding(candidates: [Candidate], known: Evidence, spot: Spot) -> Size? {
  marks = known.scraps[Int(spot.line)]
  for found in candidates {
    printed = found.shipment.printed(spot.line)
    for index, mark in marks {
      if mark is not :certain(_) and scrap.can_cover(marks, index, printed, spot.position) {
        return index
      }
    }
  }

  none
}

// What the clerk may find at a spot, and how many candidates each would leave. The likeliest
// candidate's character is first.
pub fn outcomes(candidates: [Candidate], spot: Spot) -> Map<u8, Int> {
  var counts = Map<u8, Int>()
  for found in candidates { counts.increment(found.shipment.character_at(spot)) }

  counts
}
