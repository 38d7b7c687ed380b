// A slow model of choosing a split, which tries them all. It's written from the rules in README.md,
// and calls none of the code that it checks.

// Returns every list of cuts that has the first and the last of `places`, and any of the others.
fn every_split(places: [Int]) -> List<List<Int>> {
  var splits: List<List<Int>> = [[places[0]]]
  for place in places[1..places.size - 1] { splits += splits.map(cuts => cuts + [place]) }
  splits.map(cuts => cuts + [places[places.size - 1]])
}

// `length` measures the cassette between two places.
pub fn choose(places: [Int], capacity: Int, length: fn(Int, Int) -> Int) -> List<Int>? {
  var fitting = List<(Int, Int, List<Int>)>()
  for cuts in every_split(places) {
    var longest = 0
    for at in 1..cuts.size { longest = max(longest, length(cuts[at - 1], cuts[at])) }
    if longest <= capacity { fitting.push((cuts.size, longest, cuts.map(cut => -cut))) }
  }

  (_, _, negated) = try fitting.min()
  negated.map(cut => -cut)
}

// Returns the first run that no cassette of `capacity` could carry, and the shortest that could.
pub fn blame(places: [Int], capacity: Int, length: fn(Int, Int) -> Int) -> (Int, Int)? {
  for run in 0..places.size - 1 {
    var carriers = List<Int>()
    for from in places[..run + 1] {
      for to in places[run + 1..] { carriers.push(length(from, to)) }
    }

    if carriers.min() is some(shortest) and shortest > capacity { return (run, shortest) }
  }

  none
}
