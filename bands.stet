// The bands that a channel may use, and the standard repeater offset of each.

// A frequency as a directory writes it, such as 146.94. With six places, its `units` are hertz.
pub type Megahertz = Decimal(6)

// The standard offset is none if the band has no single one.
pub data Band { low: Megahertz, high: Megahertz, standard_offset: Megahertz? = none }

Band is Shown {
  fn text(self) -> Text {
    "{@low.text().without_trailing_zeros()} to {@high.text().without_trailing_zeros()} MHz"
  }
}

// The edges don't count, since a signal that's centered on one is half outside the band.
pub fn Band.contains(self, hertz: Int) -> Bool {
  claim result == is_inside(hertz, self)

  @low.units < hertz < @high.units
}

// The bands of one country or club. They never overlap, so a frequency is in at most one.
pub type BandPlan { pub readonly bands: List<Band> }
  claim is_sound_plan(@bands)

pub type PlanError = bad_edges(Band) | bad_offset(Band) | overlap(Band, Band)

PlanError is Shown {
  fn text(self) -> Text {
    match self {
      :bad_edges(band) => "the band from {band} has to start above zero and end above its start"
      :bad_offset(band) => "the band from {band} has a standard offset that isn't above zero"
      :overlap(first, second) => "the band from {first} overlaps the one from {second}"
    }
  }
}

// The bands may be in any order, and may touch.
pub fn BandPlan.new(bands: [Band]) -> BandPlan fails PlanError {
  claim succeeds == is_sound_plan(bands)
  claim if succeeds { result.bands == bands }
  claim if fails PlanError(error) { is_fault_of(error, bands) }

  for at, band in bands {
    if not (0 < band.low < band.high) { fail :bad_edges(band) }
    if band.standard_offset is some(offset) and offset <= 0 { fail :bad_offset(band) }
    for earlier in bands[..at] {
      if earlier.low < band.high and band.low < earlier.high { fail :overlap(earlier, band) }
    }
  }

  BandPlan { bands: copy bands }
}

// The amateur bands of the United States that have FM repeaters. The offsets on 6 m, 33 cm and
// 23 cm vary by region, and a guess would put a member on the wrong frequency, so they have none.
pub fn BandPlan.united_states() -> BandPlan {
  BandPlan {
    bands: [
      Band { low: 28, high: 29.7, standard_offset: 0.1 },  // 10 m
      Band { low: 50, high: 54 },                          // 6 m
      Band { low: 144, high: 148, standard_offset: 0.6 },  // 2 m
      Band { low: 222, high: 225, standard_offset: 1.6 },  // 1.25 m
      Band { low: 420, high: 450, standard_offset: 5 },    // 70 cm
      Band { low: 902, high: 928 },                        // 33 cm
      Band { low: 1240, high: 1300 },                      // 23 cm
    ],
  }
}

pub fn BandPlan.band_containing(self, hertz: Int) -> Band? {
  claim if result is some(band) { @bands.has(band) and is_inside(hertz, band) }
  claim every band in @bands {
    if is_inside(hertz, band) { result == band }
  }

  @bands.first_where(band => band.contains(hertz))
}

pub spec fn is_inside(hertz: Int, band: Band) -> Bool {
  band.low.units < hertz and hertz < band.high.units
}

pub spec fn is_sound_band(band: Band) -> Bool {
  0 < band.low < band.high and if band.standard_offset is some(offset) { offset > 0 }
}

pub spec fn is_sound_plan(bands: [Band]) -> Bool {
  every i in 0..bands.size {
    is_sound_band(bands[i]) and every j in 0..i {
      bands[j].high <= bands[i].low or bands[i].high <= bands[j].low
    }
  }
}

pub spec fn is_fault_of(error: PlanError, bands: [Band]) -> Bool {
  match error {
    :bad_edges(band) => bands.has(band) and (band.low <= 0 or band.high <= band.low)
    :bad_offset(band) => bands.has(band) and band.standard_offset is some(offset) and offset <= 0
    :overlap(first, second) => max(first.low.units, second.low.units)
        < min(first.high.units, second.high.units)
      and any i in 0..bands.size { bands[i] == second and bands[..i].has(first) }
  }
}
