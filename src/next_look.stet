// What "Next" says: the question to ask, or else some advice.
import ./counting { mark_over }
import ./evidence { Candidate, Evidence, Question, TypedMark }
import ./places { characters_under, could_have, places_under }
import ./shipment { Line, Shipment, Spot }
import ./suspects { answer_to_recheck, best_suspect, characters_for, would_fit }

// Candidates that are further than this behind the best all count the same, so each counts a
// little.
const points_that_count = 6

pub type Next =
  | ask(Question, List<Outcome>)
  // Nothing fits, and a shipment would without the answer about this position.
  | recheck_answer(Spot)
  | nothing_fits
  | one_fits
  | nothing_separates

// A character that the clerk may find, and how many shipments could have it.
pub data Outcome { character: u8, shipments: Int }

pub fn Next.question(self) -> Question? {
  if self is :ask(asked, _) { asked } else { none }
}

pub fn next_for(shipments: [Shipment], candidates: [Candidate], known: Evidence) -> Next {
  claim result.question() == best_question(shipments, candidates, known)

  if best_question(shipments, candidates, known) is some(asked) {
    return :ask(asked, outcomes(shipments, candidates, known, asked))
  }

  match candidates.size {
    0 if answer_to_recheck(shipments, known) is some(spot) => :recheck_answer(spot)
    0 => :nothing_fits
    1 => :one_fits
    else => :nothing_separates
  }
}

// The clerk's own smudges come before any position that they'd have to count to.
pub fn best_question(shipments: [Shipment], candidates: [Candidate], known: Evidence) -> Question? {
  claim if result?.typed() is some(typed) {
    known.holds(typed) and known.is_open(typed.line, typed.index)
  }

  claim if result is some(asked) { (asked is :suspect(_)) == candidates.is_empty() }
  claim if result is some(:smudge(best)) {
    is_open_smudge(known, best) and pairs_apart_under(candidates, known, best) > 0
  }

  claim every typed: TypedMark {
    if is_open_smudge(known, typed) {
      pairs_apart_under(candidates, known, typed)
        <= if result is some(:smudge(best)) {
          pairs_apart_under(candidates, known, best)
        } else {
          0
        }
    }
  }

  claim if not candidates.is_empty() and result is not some(:smudge(_)) {
    result == best_spot(candidates, known).map(spot => Question.position(spot))
  }

  if candidates.is_empty() { return :suspect(try best_suspect(shipments, known)) }

  var best: TypedMark? = none, most = 0
  smudges = open_smudges(known)
  for at, typed in smudges {
    invariant every tried in smudges[..at] { pairs_apart_under(candidates, known, tried) <= most }
    invariant if best is some(leader) {
      is_open_smudge(known, leader)
        and most == pairs_apart_under(candidates, known, leader)
        and most > 0
    } else {
      most == 0
    }

    separated = smudge_separation(candidates, known, typed)
    if separated > most { (best, most) = (typed, separated) }
  }

  if best is some(typed) { :smudge(typed) } else { :position(try best_spot(candidates, known)) }
}

// A doubtful blank is left out, since it's a blank for every candidate.
spec fn is_open_smudge(known: Evidence, typed: TypedMark) -> Bool {
  known.holds(typed)
    and known.is_open(typed.line, typed.index)
    and typed.mark is :unreadable | :doubtful(_)
    and typed.mark != :doubtful(' ')
}

// In reading order, which settles a tie.
fn open_smudges(known: Evidence) -> List<TypedMark> {
  claim every typed: TypedMark { result.has(typed) == is_open_smudge(known, typed) }

  var smudges = List<TypedMark>()
  for at, line in Line.all {
    for index, mark in known.scraps[Int(line)] {
      invariant every typed: TypedMark {
        is_passed = Int(typed.line) < at or (typed.line == line and typed.index < index)
        smudges.has(typed) == (is_open_smudge(known, typed) and is_passed)
      }

      if mark.is_smudge() and known.is_open(line, index) {
        smudges.push(TypedMark { line, index, mark })
      }
    }
  }

  smudges
}

// Counts the pairs of candidates that have no character in common under this smudge, each by how
// likely both of them are.
spec fn pairs_apart_under(candidates: [Candidate], known: Evidence, typed: TypedMark) -> Int {
  last = candidates.last() else return 0
  (others, lowest) = (candidates[..candidates.size - 1], candidates[0].penalty)
  unlike_last = odds_apart_from(last, others, known, typed, lowest)
  pairs_apart_under(others, known, typed) + odds_of(last, lowest) * unlike_last
}

spec fn odds_apart_from(
  one: Candidate,
  others: [Candidate],
  known: Evidence,
  typed: TypedMark,
  lowest: Int,
) -> Int {
  others.sum(other => if overlap(known, typed, one, other) { 0 } else { odds_of(other, lowest) })
}

spec fn overlap(known: Evidence, typed: TypedMark, a: Candidate, b: Candidate) -> Bool {
  any printed: u8 {
    could_have(known, typed, a, printed) and could_have(known, typed, b, printed)
  }
}

fn smudge_separation(candidates: [Candidate], known: Evidence, typed: TypedMark) -> Int {
  claim result == pairs_apart_under(candidates, known, typed)

  lowest = candidates.first()?.penalty else return 0
  odds = candidates.map(found => likelihood(found.penalty - lowest))
  under = characters_under(known, typed, candidates)
  var separated = 0
  for rank, own in under {
    invariant separated == pairs_apart_under(candidates[..rank], known, typed)

    is_own = flags_for(own)
    var apart = 0
    for earlier in 0..rank {
      invariant apart
        == odds_apart_from(candidates[rank], candidates[..earlier], known, typed, lowest)

      has_in_common = under[earlier].any(character => is_own[character])
      prove has_in_common == overlap(known, typed, candidates[rank], candidates[earlier])
      if not has_in_common { apart += odds[earlier] }
    }

    separated += odds[rank] * apart
  }

  separated
}

fn flags_for(characters: [u8]) -> [Bool; 256] {
  claim every character: u8 { result[character] == characters.has(character) }

  var flags = [false; 256]
  for character in characters { flags[character] = true }

  flags
}

// The position that best separates the candidates, among those that can be asked about. It's none
// if none of them tells any two candidates apart.
pub fn best_spot(candidates: [Candidate], known: Evidence) -> Spot? {
  claim if result is some(best) {
    known.can_ask_about(best) and pairs_apart(candidates, best) > 0
  }

  claim every spot: Spot {
    if spot.position < spot.line.width and known.can_ask_about(spot) {
      pairs_apart(candidates, spot)
        <= if result is some(best) { pairs_apart(candidates, best) } else { 0 }
    }
  }

  prove every spot: Spot {
    if spot.position < spot.line.width { all_spots.has(spot) }
  }

  var best: Spot? = none, most = 0
  for at, spot in all_spots {
    invariant every tried in all_spots[..at] {
      if known.can_ask_about(tried) { pairs_apart(candidates, tried) <= most }
    }

    invariant if best is some(leader) {
      known.can_ask_about(leader) and most == pairs_apart(candidates, leader) and most > 0
    } else {
      most == 0
    }

    if not known.can_ask_about(spot) { continue }
    separated = separation(candidates, spot)
    if separated > most { (best, most) = (spot, separated) }
  }

  best
}

// In reading order, which settles a tie.
const all_spots: List<Spot> = Line.all.flat_map(line => {
  List.filled_by(line.width, position => Spot { line, position })
})

// Counts the pairs of candidates that differ at this spot, each by how likely both of them are.
spec fn pairs_apart(candidates: [Candidate], spot: Spot) -> Int {
  last = candidates.last() else return 0
  (others, lowest) = (candidates[..candidates.size - 1], candidates[0].penalty)
  unlike_last = odds_of_another(others, spot, last.shipment.character_at(spot), lowest)
  pairs_apart(others, spot) + odds_of(last, lowest) * unlike_last
}

// How likely it is that the spot holds some other character than this one.
spec fn odds_of_another(candidates: [Candidate], spot: Spot, printed: u8, lowest: Int) -> Int {
  candidates.sum(found => {
    if found.shipment.character_at(spot) == printed { 0 } else { odds_of(found, lowest) }
  })
}

// Each point makes a candidate count a quarter as much, down to 6 points behind the lowest penalty.
spec fn odds_of(found: Candidate, lowest: Int) -> Int {
  4.power(max(6 - (found.penalty - lowest), 0))
}

fn separation(candidates: [Candidate], spot: Spot) -> Int {
  claim result == pairs_apart(candidates, spot)

  lowest = candidates.first()?.penalty else return 0
  var by_character = [0; 256], all = 0, separated = 0
  for at, found in candidates {
    // Each candidate is paired with all the earlier ones that differ from it, in one product.
    invariant separated == pairs_apart(candidates[..at], spot)
    invariant every character: u8 {
      all - by_character[character] == odds_of_another(candidates[..at], spot, character, lowest)
    }

    printed = found.shipment.character_at(spot)
    odds = likelihood(found.penalty - lowest)
    separated += odds * (all - by_character[printed])
    by_character[printed] += odds
    all += odds
  }

  separated
}

fn likelihood(points_behind: Int) -> Int { 4.pow(max(points_that_count - points_behind, 0)) }

// Which of the marks typed for that line hides a spot that can be asked about.
pub fn mark_hiding(known: Evidence, spot: Spot) -> Size? {
  // The clerk is never sent back to a character that they're sure of.
  spec typed = known.scraps[Int(spot.line)]
  claim if result is some(index) { index < typed.size and typed[index] is not :certain(_) }

  // Nor to a tear, whose length they can't know.
  claim if known.can_ask_about(spot) and result is some(index) and typed[index] is :gap {
    every later in index..typed.size { typed[later] is :gap }
  }

  marks = known.scraps[Int(spot.line)]
  index = try mark_over(marks, spot.position)
  if marks[index] is :certain(_) { none } else { index }
}

// Which of its line's marks the question is about.
pub fn mark_asked(known: Evidence, question: Question) -> Size? {
  match question {
    :position(spot) => mark_hiding(known, spot)
    :smudge(typed) | :suspect(typed) => typed.index
  }
}

// For each candidate, the positions in its line that the question may be about.
pub fn places_asked(
  candidates: [Candidate],
  known: Evidence,
  question: Question,
) -> List<List<Size>> {
  match question {
    :position(spot) => List.filled(candidates.size, [spot.position])
    :smudge(typed) | :suspect(typed) => places_under(known, typed, candidates)
  }
}

// The likeliest shipment's characters are first.
fn outcomes(
  shipments: [Shipment],
  candidates: [Candidate],
  known: Evidence,
  question: Question,
) -> List<Outcome> {
  characters = match question {
    :position(spot) => candidates.map(found => found.shipment.character_at(spot))
    :smudge(typed) => characters_under(known, typed, candidates).join([])
    :suspect(typed) => characters_for(known, typed, would_fit(shipments, known, typed))
  }

  var counts = Map<u8, Int>()
  for printed in characters { counts.increment(printed) }

  counts.map((character, count) => Outcome { character, shipments: count })
}
