// Helpers for the tests here and the scripts in test/. A script can't import a .tests file.
import falls { Episode, Move, Series }
import random

// A series whose times are 0, 1, 2 and so on, with the value that the function gives for each.
pub fn series_of(size: Size, value: fn(Int) -> Int) -> Series {
  Series.of(List.filled_by(size, at => Int(at)), at => at, value) catch e { panic("{e}") }
}

// A series of these values, whose times are 0, 1, 2 and so on.
pub fn daily(values: [Int]) -> Series { series_of(values.size, day => values[day]) }

// A series of (time, value) pairs.
pub fn timed(items: [(Int, Int)]) -> Series {
  Series.of(items, item => item.0, item => item.1) catch e { panic("{e}") }
}

// Every list of this size whose values are in 0..levels.
pub fn all_lists(size: Size, levels: Size) -> List<List<Int>> {
  List.filled_by(levels.pow(size), n => List.filled_by(size, at => n / levels.pow(at) % levels))
}

// Its steps are small, so that times and values often tie.
pub fn random_walk(seed: Size, size: Size) -> Series {
  var rng = random.new(u64(seed)), items = List<(Int, Int)>(), time = 0, value = 0
  for _ in 0..size {
    time += rng.below(4)
    value += rng.below(9) - 4
    items.push((time, value))
  }

  timed(items)
}

// The positions of each episode's peak, bottom and end, and then its state, as in "0 1 3 recovered"
// or "0 1 3 open".
pub fn outline(episodes: [Episode]) -> List<Text> {
  episodes.map(episode => {
    fall = "{episode.peak.index} {episode.bottom.index}"
    match episode.recovery() {
      some(recovery) => "{fall} {recovery.index} recovered"
      none => "{fall} {episode.end.index} open"
    }
  })
}

// The position of each episode's peak.
pub fn peaks(episodes: [Episode]) -> List<Int> { episodes.map(episode => Int(episode.peak.index)) }

// The positions of each move's start and end.
pub type Choice = List<(Int, Int)>

pub fn positions(moves: [Move]) -> Choice {
  moves.map(move => (Int(move.start.index), Int(move.end.index)))
}

// Every way to choose separate moves among this many items.
// allow(deep-input): the choices grow so fast that no test can ask for more than a few items.
pub fn all_choices(size: Size) -> List<Choice> {
  decreases size

  var choices: List<Choice> = [[]]
  for end in 0..size {
    for start in 0..end {
      for before in all_choices(start) { choices.push(before + [(Int(start), Int(end))]) }
    }
  }

  choices
}
