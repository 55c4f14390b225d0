// Why marking each sample by its own trip gives the phases that the whole log calls for.
part of flights

// No trip has samples both before `at` and from it on.
spec fn is_cut(log: [Sample], at: Int) -> Bool {
  every before in 0..log.size {
    every after in 0..log.size {
      if before < at <= after and moves(log, before) and moves(log, after) {
        is_gap(log[before], log[after])
      }
    }
  }
}

spec fn is_unbroken(log: [Sample], first: Int, last: Int) -> Bool {
  every at in first + 1..last + 1 { not is_cut(log, at) }
}

spec fn is_whole_trip(log: [Sample], first: Int, last: Int) -> Bool {
  moves(log, first)
    and moves(log, last)
    and is_cut(log, first)
    and is_cut(log, last + 1)
    and is_unbroken(log, first, last)
}

pub spec fn is_trip_of(log: [Sample], at: Int, trip: Trip?) -> Bool {
  Trip { launched, landed } = trip else return not moves(log, at) and is_cut(log, at)
  any first in 0..log.size {
    any last in 0..log.size {
      first <= at <= last
        and is_whole_trip(log, first, last)
        and log[first].time == launched
        and log[last].time == landed
    }
  }
}

// The only first and last samples that matter to a sample are those of its own trip.
proof fn trip_has_the_edges(log: [Sample], first: Int, at: Int, last: Int, windows: Windows) {
  require is_in_order(log), first <= at <= last, is_whole_trip(log, first, last)
  claim is_on_trip(log, at)
  claim is_launching(log, log[at], windows.launch)
    == (log[at].time - log[first].time < windows.launch)
  claim is_landing(log, log[at], windows.landing)
    == (log[last].time - log[at].time < windows.landing)

  prove every i in first..last + 1 { log[i].flight == log[first].flight }
  prove is_first(log, first) and is_last(log, last)
  prove every i in first + 1..last + 1 { not is_first(log, i) }
  prove every i in first..last { not is_last(log, i) } by { prove not is_cut(log, i + 1) }
  prove is_on_trip(log, at) by {
    if at == first { prove not is_gap(log[first], log[first]) } else { prove not is_cut(log, at) }
  }
}

proof fn trip_decides(log: [Sample], at: Int, trip: Trip?, windows: Windows) {
  require is_in_order(log), 0 <= at < log.size, is_trip_of(log, at, trip)
  claim if log[at].phase is none {
    is_cruising(log, at, windows) == (phase_at(log[at].time, trip, windows) == :cruise)
  }

  prove every first in 0..log.size {
    every last in 0..log.size {
      if first <= at <= last and is_whole_trip(log, first, last) {
        is_on_trip(log, at)
          and is_launching(log, log[at], windows.launch)
            == (log[at].time - log[first].time < windows.launch)
          and is_landing(log, log[at], windows.landing)
            == (log[last].time - log[at].time < windows.landing)
      }
    }
  } by {
    trip_has_the_edges(log, first, at, last, windows)
  }
}
