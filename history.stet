// Reports many periods of one series.

part of falls

// A series' past against one high, from which any number of periods can be reported.
pub type History { series: Series, high: High }

// Returns a History to ask for many periods. It has its own copy of the series.
pub fn Series.history(self, high: High = :all_time) -> History {
  claim never panics
  claim terminates
  claim result.series.points == @points and result.high == high

  History { series: self, high }
}

// Returns the same report as `Series.episodes_between`, for the history's series and high.
pub fn History.episodes_between(self, first: Int, last: Int) -> List<Episode> {
  claim never panics
  claim result == @series.episodes_between(first, last, @high)

  // The work goes by the size of the report, however long the series, the period or an episode is.
  // The 300 steps leave room for four binary searches of the longest list that there can be.
  claim cost.steps() <= 300 + 20 * result.size

  @series.episodes_between(first, last, @high)
}
