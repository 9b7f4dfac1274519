// How a sweep over the shifts adds up to the census's headcounts.
part of course

// The hosts on replaced releases in the last phase to begin by `at`, or else `at_first`.
spec fn replaced_at(phases: [Phase], at_first: Int, at: Moment) -> Int {
  last = phases.last() else return at_first
  if last.at <= at { return last.replaced.running + last.replaced.silent }
  replaced_at(phases[..phases.size - 1], at_first, at)
}

// What the shifts up to and including `at` add to the hosts on releases other than `new`.
spec fn others_gain(shifts: [Shift], new: Release, at: Moment) -> Int {
  shifts.sum(shift => if shift.release == new { 0 } else { shift.gain_by(at) })
}

proof fn none_once_clear(phases: [Phase], at_first: Int, at: Moment) {
  claim if is_clear_by(phases, at) { replaced_at(phases, at_first, at) == 0 }

  if phases.size > 0 { none_once_clear(phases[..phases.size - 1], at_first, at) }
}
