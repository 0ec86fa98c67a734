// Measures episodes and moves as percentages.

part of falls

// Its depth over its peak's value, to the nearest basis point (100 to a percent), with a half going
// up. It's none if the peak is zero or less.
pub fn Episode.basis_points(self) -> i128? {
  claim never panics
  claim (result is none) == (@peak.value <= 0)
  claim if result is some(reading) { rounds_to(@peak.value - @bottom.value, @peak.value, reading) }

  nearest_basis_points(@depth(), @peak.value)
}

// Its amount over its start's value, to the nearest basis point (100 to a percent), with a half
// going up. It's none if the start is zero or less.
pub fn Move.basis_points(self) -> i128? {
  claim never panics
  claim (result is none) == (@start.value <= 0)
  claim if result is some(reading) {
    rounds_to((@end.value - @start.value).abs(), @start.value, reading)
  }

  nearest_basis_points(@amount(), @start.value)
}

const basis_points_in_whole = 10_000

fn nearest_basis_points(gap: i128, whole: Int) -> i128? {
  require -i128(u64.max_value()) <= gap <= u64.max_value()

  if whole <= 0 { return none }
  (gap * basis_points_in_whole + whole / 2).floor_div(whole)
}

// The claims above are written in terms of these definitions, which are never compiled.

// In basis points, `gap / whole` is at least `reading` less a half, and under `reading` and a half.
pub spec fn rounds_to(gap: Int, whole: Int, reading: Int) -> Bool {
  (2 * reading - 1) * whole <= 2 * 10_000 * gap < (2 * reading + 1) * whole
}
