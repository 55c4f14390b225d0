part of analysis

// Looking up a cell's indexes gives the same samples as asking each sample for its cell.
proof fn listed_are_placed(
  key: CellKey,
  samples: [Sample],
  placements: [Placement],
  end: Int,
  network: Network,
  band: Meters,
) {
  require 0 <= end <= samples.size, placements.size == samples.size
  require every i, sample in samples { placements[i] == placement_of(sample, network, band) }
  decreases end

  spec indexes = cells.placed_in(placements, key, end)
  spec own = samples_in(key, samples[..end], network, band)
  claim own.size == indexes.size
  claim every i, index in indexes { 0 <= index < end and identical(own[i], samples[index]) }

  if end > 0 {
    listed_are_placed(key, samples, placements, end - 1, network, band)
  }
}
