// What the later stages look up about the fleet's releases. It's worked out once in an analysis.
import ./census { Census }
import ./history { Change }
import ./leads { Arrival }
import ./tenures { Tenures }

pub data Survey {
  census: Census,
  tenures: Tenures,
  winners: Set<Arrival>,  // The arrivals that went on to lead the fleet.
}

pub fn Survey.of(changes: [Change], window: Duration) -> Survey {
  proved require history.is_consistent(changes)
  claim result.census.is_true_to(changes)
    and result.census.is_never_negative()
    and result.census.marks_arrivals(changes)
  claim every end: Moment {
    if history.ends_by(changes, end) { result.census.stays_end_by(end) }
  }

  census = Census.of(changes)
  tenures = census.tenures(window)
  winners = leads.winning_arrivals(changes, census, window)
  Survey { census, tenures, winners }
}
