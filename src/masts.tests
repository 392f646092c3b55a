import ./helpers { nodata, one_meter, station, strip }
import ./link { Megahertz, Radio }
import ./terrain { Percent, Terrain }

test "the search rounds up to a tenth, from the ground to the limit" {
  (needed, tenths) = each((0.0, 0), (0.01, 1), (0.3, 3), (20.81, 209), (100_000.0, 1_000_000))
  expect least_height(height => height >= needed) == :height(tenths)
}

test "no height over the limit is advised" {
  expect least_height(height => height > 100_000.0) is :hopeless
}

// Returns a survey with a site at each end of a single row of cells.
fn end_to_end(
  ground: Terrain,
  from: Height,
  to: Height,
  radio: Radio = Radio { frequency: one_meter, required: 60.0 },
) -> Survey {
  sites = [station(0, 0, from), station(ground.grid.width - 1, 0, to, "b")]
  Survey { terrain: ground, radio, sites, receiver_height: 10.0 }
}

fn figures(survey: Survey) -> List<(Mast, Mast)> {
  advise_all(survey, survey.hops()).map(advice => (advice.from_mast, advice.to_mast))
}

test "a hill in the middle takes twice its shortfall at either end" {
  // The zone's radius is 10 m at the hill, and the bulge is 2 mm. So the sight line has to pass at
  // 31.002 m, where it's now at 20.
  expect figures(end_to_end(strip([0.0, 25.0, 0.0], 200.0), 15.0, 25.0))
    == [(:height(371), :height(471))]
}

test "a clear or unknown link gets no advice" {
  expect figures(end_to_end(strip([0.0, each(0.0, nodata), 0.0], 200.0), 20.0, 20.0)).is_empty()
}

test "nobody knows what mast clears a blocked link that crosses a hole" {
  expect figures(end_to_end(strip([0.0, 21.0, nodata, 0.0, 0.0], 200.0), 20.0, 20.0))
    == [(:unknown, :unknown)]
}

// A plain version from the textbook, which solves for a height and never tries one. This is what
// the first antenna needs, in meters, for the point that's `share` of the way to the other.
fn needed_at(ground: [F64], cell_size: F64, other: Height, radio: Radio, share: F64) -> F64 {
  parts = ground.size - 1
  part = (share * F64(parts)).floor().to_int_clamped(0, parts - 1)
  level = ground[part] + (ground[part + 1] - ground[part]) * (share * F64(parts) - F64(part))
  length = F64(parts) * cell_size
  (near, far) = (share * length, (1.0 - share) * length)
  bulge = near * far * 3.0 / (8.0 * 6.371e6)
  zone_radius = (299_792_458.0 / (radio.frequency * 1e6) * near * far / length).sqrt()
  sight_line = level + bulge + zone_radius * radio.required / 100.0
  (sight_line - (ground[parts] + other) * share) / (1.0 - share) - ground[0]
}

// Returns the most that any point needs. It samples each straight piece of ground, and then closes
// in on the neediest sample.
fn model_height(ground: [F64], cell_size: F64, other: Height, radio: Radio) -> F64 {
  parts = F64(ground.size - 1)
  margin = 0.01 / (parts * cell_size)
  var most = 0.0
  for part in 0..ground.size - 1 {
    var low = max(F64(part) / parts, margin), high = min(F64(part + 1) / parts, 1.0 - margin)
    for _ in 0..12 {
      shares = List.filled_by(17, index => low + (high - low) * F64(index) / 16.0)
      needs = shares.map(share => needed_at(ground, cell_size, other, radio, share))
      worst = needs.find_max_by(need => need) else panic("there are samples")
      most = max(most, needs[worst])
      (low, high) = (shares[max(worst - 1, 0)], shares[min(worst + 1, 16)])
    }
  }

  most
}

// The millimeter allows for the model's rounding.
fn expect_rounded_up(figure: Mast, needed: F64) {
  if figure is :height(tenths) {
    expect needed - 0.001 <= to_meters(tenths) <= needed + 0.101
  } else {
    expect figure is :hopeless and needed > 100_000.0 - 0.001
  }
}

type Heights = List<i8> where 2 <= it.size <= 6

test "each figure is the height that the textbook gives, rounded up" (
  heights: Heights,
  from: u8,
  to: u8,
  required: Percent,
) {
  ground = heights.map(height => F64(height))
  cell_size = each(0.1, 30.0, 2000.0, 40_000.0, 1_000_000.0)
  frequency: Megahertz = each(0.003, 146.0, 5800.0)
  radio = Radio { frequency, required }
  (start, end) = (F64(from) / 8.0, F64(to) / 8.0)
  survey = end_to_end(strip(ground, cell_size), start, end, radio)
  advice = advise(survey, survey.sites[0], survey.sites[1])
  expect_rounded_up(advice.from_mast, model_height(ground, cell_size, end, radio))
  expect_rounded_up(advice.to_mast, model_height(ground.reversed(), cell_size, start, radio))
}
