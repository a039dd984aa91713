// The search for one parcel's shipment: the evidence, the candidates that it leaves, and the one
// that the clerk has picked.
import ./evidence { Candidate, Evidence, Question, agrees }
import ./next_look { Next, best_question, next_for }
import ./readings { Verdict, verdict }
import ./shipment { Shipment, numbers_differ }

pub type Recovery {
  pub readonly shipments: List<Shipment>,
  pub readonly evidence: Evidence,
  pub readonly candidates: List<Candidate>,
  pub readonly check: Verdict,
  pub readonly next: Next,
  pub readonly picked: Size? = none,
}
  // The candidates are never stale: they're just the listed shipments that agree with the evidence.
  claim every found in @candidates {
    @shipments.has(found.shipment) and agrees(@evidence, found.shipment)
  }
  claim every listed in @shipments {
    if agrees(@evidence, listed) {
      any found in @candidates { found.shipment == listed }
    }
  }
  // Nor are their ranks, the check digit's verdict or what "Next" says.
  claim @candidates == @evidence.candidates(@shipments)
  claim @check == verdict(@evidence)
  claim @next == next_for(@shipments, @candidates, @evidence)
  claim @next.question() == best_question(@shipments, @candidates, @evidence)
  // A shipment that was a candidate twice would look like two, which nothing could separate.
  claim numbers_differ(@shipments)
  claim @candidates.all_distinct(found => found.shipment.tracking)
  claim if @picked is some(rank) { rank < @candidates.size }

pub fn Recovery.new(
  take shipments: List<Shipment>,
  take known: Evidence = Evidence {},
) -> Recovery {
  proved require numbers_differ(shipments)
  claim result.shipments == shipments and result.evidence == known and result.picked is none

  candidates = known.candidates(shipments)
  next = next_for(shipments, candidates, known)
  check = verdict(known)
  Recovery { shipments, evidence: known, candidates, check, next }
}

// New evidence drops the pick, since another shipment may now be in its row.
pub fn Recovery.revise(edit self, take revised: Evidence) {
  claim @evidence == revised and @picked is none and @shipments == old @shipments

  self = Recovery(@shipments, revised)
}

pub fn Recovery.question(self) -> Question? { @next.question() }

pub fn Recovery.pick(edit self, rank: Size?) {
  require if rank is some(row) { row < @candidates.size }

  @picked = rank
}

// The shipment that the clerk may confirm: the one that they picked, or else the only candidate.
pub fn Recovery.choice(self) -> Shipment? {
  claim if result is some(chosen) { @shipments.has(chosen) and agrees(@evidence, chosen) }
  claim (result is not none) == (@picked is not none or @candidates.size == 1)
  claim if @picked is some(rank) { result == @candidates[rank].shipment }

  // Unless the clerk picked it, no other listed shipment could be this parcel.
  claim if @picked is none and result is some(chosen) {
    every listed in @shipments {
      if agrees(@evidence, listed) { listed == chosen }
    }
  }

  if @picked is some(rank) { return @candidates[rank].shipment }
  [only] = @candidates else return none
  only.shipment
}
