// Finds the releases that the fleet had at some time, without reading all that it ever had.
import ./messages { Release }

// A release's time in the fleet, including both ends. It has no end if it outlasts the log.
pub data Tenure { release: Release, from: Moment, until: Moment? }

pub fn Tenure.lasts_to(self, at: Moment) -> Bool { at <= (@until else at) }

fn Tenure.outlasts(self, other: Tenure) -> Bool {
  other.until is some(until) and @lasts_to(until + 1us)
}

pub type Tenures {
  pub readonly all: List<Tenure>,  // In the order in which they began.
  longer: List<Int>,  // For each, the position of the last one before it that outlasts it, or -1.
}

pub fn Tenures.of(tenures: [Tenure]) -> Tenures {
  all = tenures.sorted_by(tenure => tenure.from)
  var longer = List<Int>()
  for position, tenure in all {
    var earlier = position - 1
    while earlier >= 0 and not all[earlier].outlasts(tenure) { earlier = longer[earlier] }
    longer.push(earlier)
  }

  Tenures { all, longer }
}

// The tenures that include `at`, in the order in which they began.
pub fn Tenures.around(self, at: Moment) -> List<Tenure> {
  var found = List<Tenure>(), position = @all.partition_point(tenure => tenure.from <= at) - 1
  while position >= 0 {
    if @all[position].lasts_to(at) {
      found.push(@all[position])
      position -= 1
    } else {
      position = @longer[position]
    }
  }

  found.reversed()
}
