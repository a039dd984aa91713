// What to look at next.
import ./evidence { Candidate, Evidence, Question, TypedMark }
import ./places { characters_under, places_under }
import ./scrap
import ./shipment { Line, Shipment, Spot }
import ./suspects { best_suspect, characters_for, would_fit }

// Candidates that are further than this behind the best all count the same, so each counts a
// little.
const points_that_count = 6

// The clerk's own smudges come before any position that they'd have to count to.
pub fn best_question(shipments: [Shipment], candidates: [Candidate], known: Evidence) -> Question? {
  claim if result?.typed() is some(typed) {
    known.holds(typed) and known.is_open(typed.line, typed.index)
  }

  if candidates.is_empty() { return :suspect(try best_suspect(shipments, known)) }
  if best_smudge(candidates, known) is some(typed) { return :smudge(typed) }
  :position(try best_spot(candidates, known))
}

// The open smudge that best separates the candidates, and the earliest of any that tie. It's none
// if none of them tells any two candidates apart.
fn best_smudge(candidates: [Candidate], known: Evidence) -> TypedMark? {
  claim if result is some(best) { known.holds(best) and known.is_open(best.line, best.index) }

  var best: TypedMark? = none, most = 0
  for line in Line.all {
    for index, mark in known.scraps[Int(line)] {
      // A doubtful blank is a blank for every candidate.
      if not mark.is_smudge() or mark.fits_a_margin() or not known.is_open(line, index) { continue }
      typed = TypedMark { line, index, mark }
      separated = smudge_separation(candidates, characters_under(known, typed, candidates))
      if separated > most { (best, most) = (typed, separated) }
    }
  }

  best
}

// `under` has each candidate's characters under one smudge.
fn smudge_separation(candidates: [Candidate], under: [List<u8>]) -> Int {
  lowest = candidates.first()?.penalty else return 0
  odds = candidates.map(found => likelihood(found.penalty - lowest))
  var separated = 0
  for rank, own in under {
    var is_own = [false; 256], apart = 0
    for character in own { is_own[character] = true }

    for earlier in 0..rank {
      if not under[earlier].any(character => is_own[character]) { apart += odds[earlier] }
    }

    separated += odds[rank] * apart
  }

  separated
}

// The position that best separates the candidates, among those that can be asked about. It's none
// if none of them tells any two candidates apart.
pub fn best_spot(candidates: [Candidate], known: Evidence) -> Spot? {
  claim if result is some(best) {
    known.can_ask_about(best) and pairs_apart(candidates, best) > 0
  }

  claim every spot: Spot {
    if spot.position < spot.line.width and known.can_ask_about(spot) {
      pairs_apart(candidates, spot)
        <= if result is some(best) { pairs_apart(candidates, best) } else { 0 }
    }
  }

  prove every spot: Spot {
    if spot.position < spot.line.width { all_spots.has(spot) }
  }

  var best: Spot? = none, most = 0
  for at, spot in all_spots {
    invariant every tried in all_spots[..at] {
      if known.can_ask_about(tried) { pairs_apart(candidates, tried) <= most }
    }

    invariant if best is some(leader) {
      known.can_ask_about(leader) and most == pairs_apart(candidates, leader) and most > 0
    } else {
      most == 0
    }

    if not known.can_ask_about(spot) { continue }
    separated = separation(candidates, spot)
    if separated > most { (best, most) = (spot, separated) }
  }

  best
}

// In reading order, which settles a tie.
const all_spots: List<Spot> = Line.all.flat_map(line => {
  List.filled_by(line.width, position => Spot { line, position })
})

// Counts the pairs of candidates that differ at this spot, each by how likely both of them are.
spec fn pairs_apart(candidates: [Candidate], spot: Spot) -> Int {
  last = candidates.last() else return 0
  (others, lowest) = (candidates[..candidates.size - 1], candidates[0].penalty)
  unlike_last = odds_of_another(others, spot, last.shipment.character_at(spot), lowest)
  pairs_apart(others, spot) + odds_of(last, lowest) * unlike_last
}

// How likely it is that the spot holds some other character than this one.
spec fn odds_of_another(candidates: [Candidate], spot: Spot, printed: u8, lowest: Int) -> Int {
  candidates.sum(found => {
    if found.shipment.character_at(spot) == printed { 0 } else { odds_of(found, lowest) }
  })
}

// Each point makes a candidate count a quarter as much, down to 6 points behind the lowest penalty.
spec fn odds_of(found: Candidate, lowest: Int) -> Int {
  4.power(max(6 - (found.penalty - lowest), 0))
}

fn separation(candidates: [Candidate], spot: Spot) -> Int {
  claim result == pairs_apart(candidates, spot)

  lowest = candidates.first()?.penalty else return 0
  var by_character = [0; 256], all = 0, separated = 0
  for at, found in candidates {
    // Each candidate is paired with all the earlier ones that differ from it, in one product.
    invariant separated == pairs_apart(candidates[..at], spot)
    invariant every character: u8 {
      all - by_character[character] == odds_of_another(candidates[..at], spot, character, lowest)
    }

    printed = found.shipment.character_at(spot)
    odds = likelihood(found.penalty - lowest)
    separated += odds * (all - by_character[printed])
    by_character[printed] += odds
    all += odds
  }

  separated
}

fn likelihood(points_behind: Int) -> Int { 4.pow(max(points_that_count - points_behind, 0)) }

// Which of the marks typed for that line hides a spot that can be asked about.
pub fn mark_hiding(known: Evidence, spot: Spot) -> Size? {
  // The clerk is never sent back to a character that they're sure of.
  spec typed = known.scraps[Int(spot.line)]
  claim if result is some(index) { index < typed.size and typed[index] is not :certain(_) }

  // Nor to a tear, whose length they can't know.
  claim if known.can_ask_about(spot) and result is some(index) and typed[index] is :gap {
    every later in index..typed.size { typed[later] is :gap }
  }

  marks = known.scraps[Int(spot.line)]
  index = try scrap.mark_over(marks, spot.position)
  if marks[index] is :certain(_) { none } else { index }
}

// Which of its line's marks the question is about.
pub fn mark_asked(known: Evidence, question: Question) -> Size? {
  match question {
    :position(spot) => mark_hiding(known, spot)
    :smudge(typed) | :suspect(typed) => typed.index
  }
}

// For each candidate, the positions in its line that the question may be about.
pub fn places_asked(
  candidates: [Candidate],
  known: Evidence,
  question: Question,
) -> List<List<Size>> {
  match question {
    :position(spot) => List.filled(candidates.size, [spot.position])
    :smudge(typed) | :suspect(typed) => places_under(known, typed, candidates)
  }
}

// What the clerk may find, and how many shipments could have each. The likeliest one's characters
// are first.
pub fn outcomes(
  shipments: [Shipment],
  candidates: [Candidate],
  known: Evidence,
  question: Question,
) -> Map<u8, Int> {
  characters = match question {
    :position(spot) => candidates.map(found => found.shipment.character_at(spot))
    :smudge(typed) => characters_under(known, typed, candidates).join([])
    :suspect(typed) => characters_for(known, typed, would_fit(shipments, known, typed))
  }

  var counts = Map<u8, Int>()
  for printed in characters { counts.increment(printed) }

  counts
}
