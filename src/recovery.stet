// The search for one parcel's shipment: the evidence, the candidates that it leaves, and the one
// that the clerk has picked.
import ./answers { follows }
import ./evidence { Candidate, Evidence, Answer, Question, TypedMark, agrees }
import ./mark { Mark, allows, shows_a_blank }
import ./next_look { Next, best_question, next_for, mark_hiding }
import ./places { a_true_mark_fits, can_lie_at }
import ./readings { Verdict, verdict }
import ./scrap_proofs { a_looser_mark_fits, can_lie_over, is_looser, lies_where_counted }
import ./shipment { Shipment, Spot, numbers_differ }

pub type Recovery {
  pub readonly shipments: List<Shipment>,
  pub readonly evidence: Evidence,
  pub readonly candidates: List<Candidate>,
  pub readonly check: Verdict,
  pub readonly next: Next,
  pub readonly picked: Size? = none,
}
  // The candidates are never stale: they're just the listed shipments that agree with the evidence.
  claim every found in @candidates {
    @shipments.has(found.shipment) and agrees(@evidence, found.shipment)
  }
  claim every listed in @shipments {
    if agrees(@evidence, listed) {
      any found in @candidates { found.shipment == listed }
    }
  }
  // Nor are their ranks, the check digit's verdict or what "Next" says.
  claim @candidates == @evidence.candidates(@shipments)
  claim @check == verdict(@evidence)
  claim @next == next_for(@shipments, @candidates, @evidence)
  claim @next.question() == best_question(@shipments, @candidates, @evidence)
  // A shipment that was a candidate twice would look like two, which nothing could separate.
  claim numbers_differ(@shipments)
  claim @candidates.all_distinct(found => found.shipment.tracking)
  claim if @picked is some(rank) { rank < @candidates.size }

pub fn Recovery.new(
  take shipments: List<Shipment>,
  take known: Evidence = Evidence {},
) -> Recovery {
  proved require numbers_differ(shipments)
  claim result.shipments == shipments and result.evidence == known and result.picked is none

  candidates = known.candidates(shipments)
  next = next_for(shipments, candidates, known)
  check = verdict(known)
  Recovery { shipments, evidence: known, candidates, check, next }
}

// New evidence drops the pick, since another shipment may now be in its row.
pub fn Recovery.revise(edit self, take revised: Evidence) {
  claim @evidence == revised and @picked is none and @shipments == old @shipments

  self = Recovery(@shipments, revised)
}

pub fn Recovery.question(self) -> Question? { @next.question() }

pub fn Recovery.pick(edit self, rank: Size?) {
  require if rank is some(row) { row < @candidates.size }

  @picked = rank
}

// The shipment that the clerk may confirm: the one that they picked, or else the only candidate.
pub fn Recovery.choice(self) -> Shipment? {
  claim if result is some(chosen) { @shipments.has(chosen) and agrees(@evidence, chosen) }
  claim (result is not none) == (@picked is not none or @candidates.size == 1)
  claim if @picked is some(rank) { result == @candidates[rank].shipment }

  // Unless the clerk picked it, no other listed shipment could be this parcel.
  claim if @picked is none and result is some(chosen) {
    every listed in @shipments {
      if agrees(@evidence, listed) { listed == chosen }
    }
  }

  if @picked is some(rank) { return @candidates[rank].shipment }
  [only] = @candidates else return none
  only.shipment
}

// The clerk is asked about a position, and answers about the highlighted mark, which really lies
// over position `at` of the parcel's line. A closing gap stands for the rest of the line, so there
// they count. The question may have come from another day's list than the parcel's.
pub proof fn a_true_answer_keeps_the_parcel(
  asking: Recovery,
  answered: Recovery,
  parcel: Shipment,
  spot: Spot,
  seen: Mark,
  highlighted: Size,
  at: Size,
) {
  spec marks = asking.evidence.scraps[Int(spot.line)]
  spec line = parcel.printed(spot.line)

  require answered.shipments.has(parcel), agrees(asking.evidence, parcel)
  require not line.starts_with(" ")
  require asking.question() == :position(spot), mark_hiding(asking.evidence, spot) == highlighted
  require if every later in highlighted..marks.size { marks[later] is :gap } {
    at == spot.position
  } else {
    can_lie_over(marks, highlighted, line, at)
  }

  require allows(seen, parcel.character_at(Spot { ..spot, position: at }))
  require answered.evidence.scraps == asking.evidence.scraps
  require answered.evidence.answers
    == asking.evidence.answers + [Answer { question: :position(spot), mark: seen }]

  claim any found in answered.candidates { found.shipment == parcel }

  if can_lie_over(marks, highlighted, line, at) {
    lies_where_counted(marks, spot.position, highlighted, line, at)
  }
}

// The same for a question about one of their own marks, which may lie anywhere that it can.
pub proof fn a_true_answer_about_a_mark_keeps_the_parcel(
  asking: Recovery,
  answered: Recovery,
  parcel: Shipment,
  typed: TypedMark,
  seen: Mark,
  at: Size,
) {
  spec marks = asking.evidence.scraps[Int(typed.line)]
  spec line = parcel.printed(typed.line)

  require answered.shipments.has(parcel), agrees(asking.evidence, parcel)
  require asking.question()?.typed() == typed
  require can_lie_at(marks, typed.index, typed.mark, line, at), allows(seen, line[at])
  require follows(asking.evidence, asking.question(), :write(seen), answered.evidence)

  claim any found in answered.candidates { found.shipment == parcel }

  if seen is :unreadable | :gap {
    an_answer_that_adds_nothing_keeps_the_parcel(asking, answered, parcel, seen)
  } else {
    a_true_mark_fits(marks, typed.index, seen, line, at)
  }
}

// "Can't be read" is true whatever the question, and so is a blank for a blank that was typed. So
// these keep the parcel even if the mark lies over no character, but on the paper beside the line.
pub proof fn an_answer_that_adds_nothing_keeps_the_parcel(
  asking: Recovery,
  answered: Recovery,
  parcel: Shipment,
  seen: Mark,
) {
  require answered.shipments.has(parcel), agrees(asking.evidence, parcel)
  require seen is :unreadable | :gap
    or (asking.question()?.typed() is some(typed)
      and shows_a_blank(typed.mark)
      and shows_a_blank(seen))
  require follows(asking.evidence, asking.question(), :write(seen), answered.evidence)

  claim any found in answered.candidates { found.shipment == parcel }

  if asking.question()?.typed() is some(typed) {
    marks = asking.evidence.scraps[Int(typed.line)]
    now = answered.evidence.scraps[Int(typed.line)][typed.index]
    if is_looser(marks, typed.index, now) {
      a_looser_mark_fits(marks, typed.index, now, parcel.printed(typed.line))
    }
  }
}
