// Measures episodes and moves as percentages, and ranks and sifts episodes by them.

part of falls

// The item at `index` has a value of zero or less, so no percentage can be measured from it.
pub data NoPercentage { index: Size }

NoPercentage is Shown {
  fn text(self) -> Text {
    "the item at index {@index} is zero or less, so there's no percentage from it"
  }
}

// Its depth over its peak's value, to the nearest basis point (100 to a percent), with a half going
// up. It's none if the peak is zero or less.
pub fn Episode.basis_points(self) -> i128? {
  claim never panics
  claim (result is none) == (@peak.value <= 0)
  claim if result is some(reading) { rounds_to(@peak.value - @bottom.value, @peak.value, reading) }

  nearest_basis_points(@depth(), @peak.value)
}

// Its amount over its start's value, to the nearest basis point (100 to a percent), with a half
// going up. It's none if the start is zero or less.
pub fn Move.basis_points(self) -> i128? {
  claim never panics
  claim (result is none) == (@start.value <= 0)
  claim if result is some(reading) {
    rounds_to((@end.value - @start.value).abs(), @start.value, reading)
  }

  nearest_basis_points(@amount(), @start.value)
}

const basis_points_in_whole = 10_000

fn nearest_basis_points(gap: i128, whole: Int) -> i128? {
  require -i128(u64.max_value()) <= gap <= u64.max_value()

  if whole <= 0 { return none }
  (gap * basis_points_in_whole + whole / 2).floor_div(whole)
}

// Ranks episodes by their exact percentage. Those that tie stay in the order that they were given
// in.
pub fn deepest_first_by_percentage(episodes: [Episode]) -> List<Episode> fails NoPercentage {
  claim never panics
  claim succeeds == have_percentages(episodes)
  claim if fails NoPercentage { index } { is_first_refused_peak(episodes, index) }
  claim if succeeds { is_permutation(result, episodes) }
  claim if succeeds {
    every later in 0..result.size {
      every earlier in 0..later { not is_deeper_by_percentage(result[later], result[earlier]) }
    }
  }

  claim if succeeds {
    keeps_ties(result, episodes, (a, b) => is_deeper_by_percentage(a, b))
  }

  check_peaks(episodes)
  var ranked = copy episodes

  // A depth is under 2^64 and a value is under 2^63, so their product fits in an i128.
  ranked.sort_with((a, b) => a.depth() * b.peak.value > b.depth() * a.peak.value)
  ranked
}

// The least size of episode to keep, in basis points. It's an i128, since a reading may be too
// large for an Int.
pub type Threshold = i128 where it >= 0

// Keeps the episodes that are at least this deep, in the order that they were given in. It goes by
// the exact percentage, so one that only rounds up to `least_basis_points` is dropped.
pub fn sift_by_percentage(episodes: [Episode], least_basis_points: Threshold) -> List<Episode>
    fails NoPercentage {
  claim never panics
  claim succeeds == have_percentages(episodes)
  claim if fails NoPercentage { index } { is_first_refused_peak(episodes, index) }
  claim if succeeds {
    result == episodes.filter(episode => is_deep_enough(episode, least_basis_points))
  }

  check_peaks(episodes)

  // Rounding down changes no comparison with a whole number, and multiplying it out could overflow.
  episodes.filter(
    episode => (episode.depth() * basis_points_in_whole).floor_div(episode.peak.value)
      >= least_basis_points
  )
}

fn check_peaks(episodes: [Episode]) {
  for episode in episodes {
    if episode.peak.value <= 0 { fail NoPercentage { index: episode.peak.index } }
  }
}

// The claims above are written in terms of these definitions, which are never compiled.

// In basis points, `gap / whole` is at least `reading` less a half, and under `reading` and a half.
pub spec fn rounds_to(gap: Int, whole: Int, reading: Int) -> Bool {
  (2 * reading - 1) * whole <= 2 * 10_000 * gap < (2 * reading + 1) * whole
}

pub spec fn have_percentages(episodes: [Episode]) -> Bool {
  every episode in episodes { episode.peak.value > 0 }
}

// The item is the peak of the first of these episodes that has no percentage.
pub spec fn is_first_refused_peak(episodes: [Episode], index: Int) -> Bool {
  any at, episode in episodes {
    episode.peak.index == index and episode.peak.value <= 0 and have_percentages(episodes[..at])
  }
}

// The first one's depth over its peak is the greater fraction, if both peaks are above zero.
pub spec fn is_deeper_by_percentage(a: Episode, b: Episode) -> Bool {
  (a.peak.value - a.bottom.value) * b.peak.value > (b.peak.value - b.bottom.value) * a.peak.value
}

// Its depth over its peak is at least this many basis points, if the peak is above zero.
pub spec fn is_deep_enough(episode: Episode, basis_points: Int) -> Bool {
  (episode.peak.value - episode.bottom.value) * 10_000 >= basis_points * episode.peak.value
}
