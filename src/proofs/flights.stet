// Why marking each trip by its own ends gives the phases that the whole log calls for.
part of flights

spec fn is_gap(before: Sample, after: Sample) -> Bool {
  after.flight != before.flight or after.time - before.time > 10m
}

// The only first and last samples that matter to a sample are those of its own trip.
proof fn trip_has_the_edges(log: [Sample], start: Int, end: Int, at: Int, windows: Windows) {
  require is_in_order(log), 0 <= start <= at < end <= log.size
  require start == 0 or is_gap(log[start - 1], log[start])
  require end == log.size or is_gap(log[end - 1], log[end])
  require every i in start + 1..end { not is_gap(log[i - 1], log[i]) }
  claim is_launching(log, log[at], windows.launch)
    == (log[at].time - log[start].time < windows.launch)
  claim is_landing(log, log[at], windows.landing)
    == (log[end - 1].time - log[at].time < windows.landing)

  prove every i in start..end { log[i].flight == log[start].flight }
}
