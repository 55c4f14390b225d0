// Decides which samples are usable, and puts each of those in one cell.
import ./logs { Altitude, Sample }
import ./routes { Meters, Network }

// Below this many meters per second, a track has no clear direction, and a pitot tube reads noise.
pub const lowest_speed = 5.0

// The strongest wind, in meters per second, that mustn't be mistaken for a faulty sensor.
pub const wind_limit = 10.0

const ms_per_hour = 3_600_000

// `hour` counts from 1970, and `floor` is the altitude at the bottom of the cell's band.
pub data CellKey { section: Size, floor: Int, hour: Int }

pub fn CellKey.start(self) -> Moment { Moment.from_ms(@hour * ms_per_hour) }

// Whether the cell's hour was over by `since`.
pub fn CellKey.is_old(self, since: Moment?) -> Bool {
  since is some(at) and @hour < at.ms().floor_div(ms_per_hour)
}

// A dropout is a reading that's blank, or lower than any tailwind explains.
pub table Unusable  | words: Str {
  launch_or_landing | "in launch or landing"
  slow_over_ground  | "too slow"
  slow_through_air  | "too slow"
  dropout           | "without airspeed"
  off_route         | "off the routes"
}

pub type Placement = cell(CellKey) | unusable(Unusable)

// Whether the sample's aircraft was cruising, so that its sensor should have given a reading.
pub fn Placement.is_due(self) -> Bool {
  match self {
    :cell(_) | :unusable(:slow_through_air | :dropout | :off_route) => true
    :unusable(:launch_or_landing) | :unusable(:slow_over_ground) => false
  }
}

spec fn is_usable(sample: Sample) -> Bool {
  sample.phase == :cruise
    and not (sample.ground.length() < 5.0)
    and sample.airspeed is some(speed)
    and not (speed < 5.0)
}

spec fn is_reading_due(sample: Sample) -> Bool {
  sample.phase == :cruise and not (sample.ground.length() < 5.0)
}

// There's no reading, or it's under 5 m/s and no tailwind of up to 10 m/s explains that.
spec fn is_missed(sample: Sample) -> Bool {
  reading = sample.airspeed else return true
  reading < 5.0 and not (reading > 0.0 and sample.ground.length() - reading <= 10.0)
}

// The bands are `band` meters deep, counting from sea level, and `altitude` is in the one that
// starts at `floor`. A band whose top is above 11,000 m is higher than any altitude.
pub spec fn is_in_band(altitude: Altitude, floor: Int, band: Meters) -> Bool {
  floor.floor_mod(band) == 0
    and F64(floor) <= altitude
    and (floor + band > 11_000 or altitude < F64(floor + band))
}

// `section` is the one that the sample is in, if any.
fn place(sample: Sample, section: Size?, band: Meters) -> Placement {
  claim if sample.phase == :launch or sample.phase == :landing { result is :unusable(_) }
  claim (result is :cell(_)) == (is_usable(sample) and section is not none)
  claim if result is :cell(key) {
    section == key.section and key.hour * 3_600_000 <= sample.time.ms() < (key.hour + 1) * 3_600_000
  }

  claim if result is :cell(key) { is_in_band(sample.altitude, key.floor, band) }

  if sample.phase != :cruise { return :unusable(:launch_or_landing) }
  if sample.ground.length() < lowest_speed { return :unusable(:slow_over_ground) }
  airspeed = sample.airspeed else return :unusable(:dropout)
  if airspeed < lowest_speed {
    // An aircraft that holds its ground speed really is that slow in a tailwind.
    is_believable = airspeed > 0.0 and sample.ground.length() - airspeed <= wind_limit
    return :unusable(if is_believable { :slow_through_air } else { :dropout })
  }

  index = section else return :unusable(:off_route)
  :cell(CellKey {
    section: index,
    floor: band_floor(sample.altitude, band),
    hour: sample.time.ms().floor_div(ms_per_hour),
  })
}

fn band_floor(altitude: Altitude, band: Meters) -> Int {
  claim is_in_band(altitude, result, band)

  whole = altitude.to_int() else panic("an altitude fits an Int")
  meters = if F64(whole) > altitude { whole - 1 } else { whole }
  prove -1000 <= meters <= 11_000

  // `meters` is the altitude rounded down, which the prover can't show of `floor()`.
  prove F64(meters) <= altitude < F64(meters + 1)
  floor = meters - meters.floor_mod(band)
  prove F64(floor) <= F64(meters)
  floor
}

// `placements` has an item for each sample, and `members` lists each cell's samples by index.
pub data Sorting { placements: List<Placement>, members: Map<CellKey, List<Size>> }

spec fn times_listed(members: Map<CellKey, List<Size>>, key: CellKey, sample: Int) -> Int {
  if members.get(key) is some(indexes) { indexes.count(index => index == sample) } else { 0 }
}

// The indexes under `end` of the samples that are placed in a cell, in order.
pub spec fn placed_in(placements: [Placement], key: CellKey, end: Int) -> [Int] {
  range_list(0, end).filter(i => placements.get(i) == :cell(key))
}

// There's a list for just those cells that have a sample, and it has just their samples.
pub spec fn is_gathered(members: Map<CellKey, List<Size>>, placements: [Placement]) -> Bool {
  (every placement in placements {
    if placement is :cell(key) { members.has(key) }
  })
    and every key, indexes in members {
      indexes.size > 0 and indexes == placed_in(placements, key, placements.size)
    }
}

// What becomes of a sample. Being a function of the sample alone, it can't give one two cells.
pub fn placement_of(sample: Sample, network: Network, band: Meters) -> Placement {
  claim result.is_due() == is_reading_due(sample)
  claim (result == :unusable(:dropout)) == (is_reading_due(sample) and is_missed(sample))
  claim (result is :cell(_)) == (is_usable(sample) and network.section_at(sample.point) is not none)
  claim if result is :cell(key) {
    network.section_at(sample.point) == key.section
      and is_in_band(sample.altitude, key.floor, band)
      and key.hour * 3_600_000 <= sample.time.ms() < (key.hour + 1) * 3_600_000
  }

  place(sample, network.section_at(sample.point), band)
}

pub fn sort_samples(samples: [Sample], network: Network, band: Meters) -> Sorting {
  claim result.placements.size == samples.size
  claim every i, sample in samples { result.placements[i] == placement_of(sample, network, band) }
  claim is_gathered(result.members, result.placements)
  claim every i, sample in samples {
    (result.placements[i] is :cell(_))
      == (is_usable(sample) and network.section_at(sample.point) is not none)
  }

  // A usable sample is listed once in its own cell, and no sample is listed in any other.
  claim every i, placement in result.placements {
    every key: CellKey {
      times_listed(result.members, key, i) == if placement == :cell(key) { 1 } else { 0 }
    }
  }

  claim every i, sample in samples {
    if sample.phase == :launch or sample.phase == :landing {
      every key: CellKey { times_listed(result.members, key, i) == 0 }
    }
  }

  placements = samples.map(sample => placement_of(sample, network, band))
  Sorting { members: gather(placements), placements }
}

fn gather(placements: [Placement]) -> Map<CellKey, List<Size>> {
  claim every i: Int {
    every key: CellKey {
      times_listed(result, key, i) == if placements.get(i) == :cell(key) { 1 } else { 0 }
    }
  }

  claim is_gathered(result, placements)

  var members = Map<CellKey, List<Size>>()
  for index, placement in placements {
    invariant every key: CellKey {
      match members.get(key) {
        some(indexes) => indexes.size > 0 and indexes == placed_in(placements, key, index)
        none => placed_in(placements, key, index).size == 0
      }
    }

    invariant every i: Int {
      every key: CellKey {
        times_listed(members, key, i)
          == if 0 <= i < index and placements[i] == :cell(key) { 1 } else { 0 }
      }
    }

    if placement is :cell(key) { members.get_or_insert(key, []).push(index) }
  }

  members
}
