// A lemma for `episodes_among`, which picks out a period's episodes.

part of falls

// If the episodes that a filter keeps are all together, it gives that slice.
proof fn filter_run(episodes: [Episode], keep: fn(Episode) -> Bool, from: Int, to: Int) {
  require 0 <= from <= to <= episodes.size
  require every at, episode in episodes { keep(episode) == (from <= at < to) }
  claim episodes.filter(keep) == episodes[from..to]

  // It keeps nothing before the slice, all of it and nothing after it, and those three are the
  // whole.
  filter_none(episodes[..from], keep)
  filter_all(episodes[from..to], keep)
  filter_none(episodes[to..], keep)
  filter_join(episodes[..from], episodes[from..to], keep)
  filter_join(episodes[..from] + episodes[from..to], episodes[to..], keep)
  prove episodes == episodes[..from] + episodes[from..to] + episodes[to..]
}
