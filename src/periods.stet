// Joins neighboring patches that have the same status.

// From the patch at `first` to the one at `last`, including both.
pub data Period<T> { first: Size, last: Size, status: T }

pub fn of<T: Equal + Copy + Owned>(statuses: [T]) -> List<Period<T>> {
  // The periods cover every patch once, in order.
  claim result.is_empty() == statuses.is_empty()
  claim if not result.is_empty() {
    result[0].first == 0 and result[result.size - 1].last == statuses.size - 1
  }

  claim every at in 1..result.size { result[at].first == result[at - 1].last + 1 }

  // Each has the status of all its patches, and is as long as it can be.
  claim every period in result { fits(period, statuses) }
  claim every at in 1..result.size { result[at].status != result[at - 1].status }

  var periods = List<Period<T>>()
  for patch, status in statuses {
    invariant if patch > 0 {
      periods[0].first == 0 and periods[periods.size - 1].last == patch - 1
    }

    if edit periods.last() is some(open) and open.status == status {
      open.last = patch
    } else {
      periods.push(Period { first: patch, last: patch, status })
    }
  }

  periods
}

spec fn fits<T: Equal>(period: Period<T>, statuses: [T]) -> Bool {
  period.first <= period.last < statuses.size
    and every patch in period.first..=period.last { statuses[patch] == period.status }
}

expect of("aaba".bytes).map(period => (period.first, period.last)) == [(0, 1), (2, 2), (3, 3)]
