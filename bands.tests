const european_two_meters = Band { low: 144, high: 146, standard_offset: 0.6 }

test "a band's edges are outside it, and one hertz further in is inside" {
  expect not european_two_meters.contains(144_000_000) and european_two_meters.contains(144_000_001)
  expect not european_two_meters.contains(146_000_000) and european_two_meters.contains(145_999_999)
}

test "a plan's bands may touch, and be in any order" {
  above = Band { low: 146, high: 148 }
  plan = BandPlan.new([above, european_two_meters])
  expect plan.band_containing(145_500_000) == european_two_meters
  expect plan.band_containing(146_520_000) == above
  expect plan.band_containing(146_000_000) is none
}

test "an empty plan contains nothing" {
  expect BandPlan.new([]).band_containing(146_520_000) is none
}

test "bands that overlap are refused" {
  (low, high) = each((140, 145), (145, 150), (140, 150), (144, 146))
  other = Band { low: Megahertz(low), high: Megahertz(high) }
  expect BandPlan.new([european_two_meters, other]) fails PlanError.overlap(_, _)
}

test "an overlap names its two bands, even if others are listed between them" {
  other = Band { low: 145, high: 150 }
  expect BandPlan.new([european_two_meters, Band { low: 50, high: 54 }, other]) fails :overlap(
    Band { high: 146, .. },
    Band { high: 150, .. },
  )
}

test "a band that's backward, empty or not above zero is refused" {
  band = Band { low: each(Megahertz(148), 144, 0, -1), high: 144 }
  expect BandPlan.new([band]) fails :bad_edges(_)
}

test "a standard offset that would cancel or reverse a row's direction is refused" {
  band = Band { ..european_two_meters, standard_offset: each(Megahertz(0), -0.6) }
  expect BandPlan.new([band]) fails :bad_offset(_)
}

test "the plan for the United States has its seven bands" {
  expect BandPlan.united_states().bands.map(band => "{band}") == [
    "28 to 29.7 MHz",
    "50 to 54 MHz",
    "144 to 148 MHz",
    "222 to 225 MHz",
    "420 to 450 MHz",
    "902 to 928 MHz",
    "1240 to 1300 MHz",
  ]
}

test "a plan's errors name the bands at fault" {
  expect "{PlanError.bad_edges(Band { low: 148, high: 144 })}"
    == "the band from 148 to 144 MHz has to start above zero and end above its start"
  expect "{PlanError.bad_offset(european_two_meters)}"
    == "the band from 144 to 146 MHz has a standard offset that isn't above zero"
  expect "{PlanError.overlap(european_two_meters, Band { low: 145, high: 150 })}"
    == "the band from 144 to 146 MHz overlaps the one from 145 to 150 MHz"
}
