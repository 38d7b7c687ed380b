// Decides where to cut a quiz, from lengths alone.
//
// A run is a question, with any others that are kept with it. The first run has the introduction
// too. A split is a list of cuts, each of which counts the runs before it, so [0, 2, 5] puts two
// runs on one cassette and three on the next.
import ./millis { Millis }

// `totals` has the length of the first 0, 1, 2 and more runs. Only a cassette's length is limited,
// so they needn't fit in an Int.
pub type Runs {
  pub readonly totals: List<i128>,
  pub readonly opening: Millis,
  pub readonly closing: Millis,
}

pub fn Runs.new(lengths: [Millis], opening: Millis, closing: Millis) -> Runs {
  var totals: List<i128> = [0]
  for at, length in lengths { totals.push(totals[at] + length) }
  Runs { totals, opening, closing }
}

pub fn Runs.count(self) -> Int { @totals.size - 1 }

// Returns the length of the cassette between two cuts.
pub fn Runs.length(self, from: Int, to: Int) -> i128 {
  opening = if from > 0 { @opening } else { 0 }
  closing = if to < @count() { @closing } else { 0 }
  @totals[to] - @totals[from] + opening + closing
}

// No split fits, and this is the first run that doesn't fit on a cassette of its own.
pub data Overlong { run: Size, needs: Int }

pub fn Runs.best_split(self, capacity: Millis) -> List<Size> {
  var best = @fill(capacity) else fail @first_overlong(capacity)

  // Finds the lowest limit that takes no more cassettes. `best` is always filled up to `high`.
  var low: Millis = 0, high = capacity
  while low < high {
    limit = (low + high) / 2
    if @fill(limit) is some(cuts) and cuts.size <= best.size {
      best = cuts
      high = limit
    } else {
      low = limit + 1
    }
  }

  best
}

// Puts as many runs on each cassette in turn as `limit` allows. Returns none if no split fits.
fn Runs.fill(self, limit: Millis) -> List<Size>? {
  var cuts: List<Size> = [0], from = 0

  // The last cassette has no closing, so all the rest may fit where only some of it wouldn't.
  while @length(from, @count()) > limit {
    var to = from
    while to + 1 < @count() and @length(from, to + 1) <= limit { to += 1 }
    if to == from { return none }
    cuts.push(to)
    from = to
  }

  cuts.push(@count())
  cuts
}

fn Runs.first_overlong(self, capacity: Millis) -> Overlong {
  for run in 0..@count() {
    needs = @length(run, run + 1)
    if needs > capacity { return Overlong { run, needs: Int(needs) } }
  }

  panic("a cassette for each run would be a split that fits")
}
