// What to look at next.
import ./evidence { Candidate, Evidence, Question }
import ./scrap
import ./shipment { Line, Spot }

// Candidates that are further than this behind the best all count the same, so each counts a
// little.
const points_that_count = 6

pub fn best_question(candidates: [Candidate], known: Evidence) -> Question? {
  :position(try best_spot(candidates, known))
}

// The position that best separates the candidates, among those that can be asked about. It's none
// if none of them tells any two candidates apart.
pub fn best_spot(candidates: [Candidate], known: Evidence) -> Spot? {
  claim if result is some(best) {
    known.can_ask_about(best) and pairs_apart(candidates, best) > 0
  }

  claim every spot: Spot {
    if spot.position < spot.line.width and known.can_ask_about(spot) {
      pairs_apart(candidates, spot)
        <= if result is some(best) { pairs_apart(candidates, best) } else { 0 }
    }
  }

  prove every spot: Spot {
    if spot.position < spot.line.width { all_spots.has(spot) }
  }

  var best: Spot? = none, most = 0
  for at, spot in all_spots {
    invariant every tried in all_spots[..at] {
      if known.can_ask_about(tried) { pairs_apart(candidates, tried) <= most }
    }

    invariant if best is some(leader) {
      known.can_ask_about(leader) and most == pairs_apart(candidates, leader) and most > 0
    } else {
      most == 0
    }

    if not known.can_ask_about(spot) { continue }
    separated = separation(candidates, spot)
    if separated > most { (best, most) = (spot, separated) }
  }

  best
}

// In reading order, which settles a tie.
const all_spots: List<Spot> = Line.all.flat_map(line => {
  List.filled_by(line.width, position => Spot { line, position })
})

// Counts the pairs of candidates that differ at this spot, each by how likely both of them are.
spec fn pairs_apart(candidates: [Candidate], spot: Spot) -> Int {
  last = candidates.last() else return 0
  (others, lowest) = (candidates[..candidates.size - 1], candidates[0].penalty)
  unlike_last = odds_of_another(others, spot, last.shipment.character_at(spot), lowest)
  pairs_apart(others, spot) + odds_of(last, lowest) * unlike_last
}

// How likely it is that the spot holds some other character than this one.
spec fn odds_of_another(candidates: [Candidate], spot: Spot, printed: u8, lowest: Int) -> Int {
  candidates.sum(found => {
    if found.shipment.character_at(spot) == printed { 0 } else { odds_of(found, lowest) }
  })
}

// Each point makes a candidate count a quarter as much, down to 6 points behind the lowest penalty.
spec fn odds_of(found: Candidate, lowest: Int) -> Int {
  4.power(max(6 - (found.penalty - lowest), 0))
}

fn separation(candidates: [Candidate], spot: Spot) -> Int {
  claim result == pairs_apart(candidates, spot)

  lowest = candidates.first()?.penalty else return 0
  var by_character = [0; 256], all = 0, separated = 0
  for at, found in candidates {
    // Each candidate is paired with all the earlier ones that differ from it, in one product.
    invariant separated == pairs_apart(candidates[..at], spot)
    invariant every character: u8 {
      all - by_character[character] == odds_of_another(candidates[..at], spot, character, lowest)
    }

    printed = found.shipment.character_at(spot)
    odds = likelihood(found.penalty - lowest)
    separated += odds * (all - by_character[printed])
    by_character[printed] += odds
    all += odds
  }

  separated
}

fn likelihood(points_behind: Int) -> Int { 4.pow(max(points_that_count - points_behind, 0)) }

// Which of the marks typed for that line hides a spot that can be asked about.
pub fn mark_hiding(known: Evidence, spot: Spot) -> Size? {
  // The clerk is never sent back to a character that they're sure of.
  spec typed = known.scraps[Int(spot.line)]
  claim if result is some(index) { index < typed.size and typed[index] is not :certain(_) }

  // Nor to a tear, whose length they can't know.
  claim if known.can_ask_about(spot) and result is some(index) and typed[index] is :gap {
    every later in index..typed.size { typed[later] is :gap }
  }

  marks = known.scraps[Int(spot.line)]
  index = try scrap.mark_over(marks, spot.position)
  if marks[index] is :certain(_) { none } else { index }
}

// What the clerk may find at a spot, and how many candidates each would leave. The likeliest
// candidate's character is first.
pub fn outcomes(candidates: [Candidate], spot: Spot) -> Map<u8, Int> {
  var counts = Map<u8, Int>()
  for found in candidates { counts.increment(found.shipment.character_at(spot)) }

  counts
}
