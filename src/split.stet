// Decides where to cut a quiz, from lengths alone.
//
// A run is a question, with any others that are kept with it. The first run has the introduction
// too. A split is a list of cuts, each of which counts the runs before it, so [0, 2, 5] puts two
// runs on one cassette and three on the next.
import ./millis { Millis }

// `totals` has the length of the first 0, 1, 2 and more runs. Only a cassette's length is limited,
// so they needn't fit in an Int.
pub type Runs {
  pub readonly totals: List<i128>,
  pub readonly opening: Millis,
  pub readonly closing: Millis,
  pub readonly leader: Millis,
}
  claim @totals.size >= 2
  claim every later in 0..@totals.size {
    every at in 0..later { @totals[at] <= @totals[later] }
  }

pub fn Runs.new(lengths: [Millis], opening: Millis, closing: Millis, leader: Millis) -> Runs {
  require lengths.size > 0
  claim result.totals.size == lengths.size + 1
  claim every at, total in result.totals { total == lengths[..at].sum() }
  claim result.opening == opening and result.closing == closing and result.leader == leader

  var totals: List<i128> = [0]
  for at, length in lengths { totals.push(totals[at] + length) }
  Runs { totals, opening, closing, leader }
}

pub fn Runs.count(self) -> Int { @totals.size - 1 }

// Returns the length of the cassette between two cuts.
fn Runs.length(self, from: Int, to: Int) -> i128 {
  claim result == @needs(from, to)

  opening = if from > 0 { @opening } else { 0 }
  closing = if to < @count() { @closing } else { 0 }
  @totals[to] - @totals[from] + @leader + opening + closing
}

// Claims use this in place of `length`, so that a slip there can't change them too.
pub spec fn Runs.needs(self, from: Int, to: Int) -> Int {
  @leader
    + (if from == 0 { 0 } else { @opening })
    + @totals[to]
    - @totals[from]
    + (if to == @totals.size - 1 { 0 } else { @closing })
}

// The cuts are a split of all the runs, and none of its cassettes is longer than `limit`.
pub spec fn Runs.fits(self, cuts: [Int], limit: Int) -> Bool {
  @starts_to_fit(cuts, limit) and cuts[cuts.size - 1] == @totals.size - 1
}

spec fn Runs.starts_to_fit(self, cuts: [Int], limit: Int) -> Bool {
  cuts.size > 0
    and cuts[0] == 0
    and (every cut in cuts { 0 <= cut < @totals.size })
    and every at in 1..cuts.size {
      cuts[at - 1] < cuts[at] and @needs(cuts[at - 1], cuts[at]) <= limit
    }
}

// `cuts` has no more cassettes than `rival`, and has got at least as far by the end of each.
pub spec fn is_ahead(cuts: [Int], rival: [Int]) -> Bool {
  cuts.size <= rival.size and every at, cut in cuts { rival[at] <= cut }
}

// Some cassette that's no longer than `limit` could carry this run, alone or with its neighbours.
pub spec fn Runs.has_room_for(self, run: Int, limit: Int) -> Bool {
  any from in 0..=run {
    any to in run + 1..@totals.size { @needs(from, to) <= limit }
  }
}

// No split fits. This is the first run that's too long for every cassette that could carry it, and
// the length of the shortest of those.
pub data Overlong { run: Size, needs: Int }

spec fn Runs.has_overlong(self, capacity: Int) -> Bool {
  any run in 0..@totals.size - 1 { not @has_room_for(run, capacity) }
}

pub spec fn Runs.is_first_overlong(self, blame: Overlong, capacity: Int) -> Bool {
  blame.run < @totals.size - 1
    and blame.needs > capacity
    and @has_room_for(blame.run, blame.needs)
    and not @has_room_for(blame.run, blame.needs - 1)
    and every earlier in 0..blame.run { @has_room_for(earlier, capacity) }
}

pub fn Runs.best_split(self, capacity: Millis) -> List<Int> {
  claim if succeeds { @fits(result, capacity) }
  claim if fails Overlong(blame) { @is_first_overlong(blame, capacity) }

  // A quiz is refused only if no split fits, and no split that fits has fewer cassettes.
  claim every rival: List<Int> {
    if @fits(rival, capacity) { succeeds and result.size <= rival.size }
  }

  // No split into as many cassettes has a shorter longest one.
  claim if succeeds {
    every rival: List<Int> {
      every longest: Int {
        if rival.size == result.size and @fits(rival, longest) { @fits(result, longest) }
      }
    }
  }

  // Of the splits that are as even, none gets further by the end of any cassette.
  claim if succeeds {
    any longest: Int {
      @fits(result, longest) and every rival: List<Int> {
        if @fits(rival, longest) { is_ahead(result, rival) }
      }
    }
  }

  var best = @fill(capacity) else fail @first_overlong(capacity)

  // Finds the lowest limit that takes no more cassettes. `best` is always filled up to `high`.
  var low: Millis = 0, high = capacity
  while low < high {
    invariant low <= high <= capacity and @fits(best, high)
    invariant every rival: List<Int> {
      (if @fits(rival, capacity) { best.size <= rival.size })
        and (if @fits(rival, high) { is_ahead(best, rival) })
        and (if @fits(rival, low - 1) { best.size < rival.size })
    }

    limit = (low + high) / 2
    if @fill(limit) is some(cuts) and cuts.size <= best.size {
      best = cuts
      high = limit
    } else {
      low = limit + 1
    }
  }

  best
}

// Puts as many runs on each cassette in turn as `limit` allows. Returns none if no split fits.
fn Runs.fill(self, limit: Millis) -> List<Int>? {
  claim if result is some(cuts) { @fits(cuts, limit) }
  claim every rival: List<Int> {
    if @fits(rival, limit) { result is some(cuts) and is_ahead(cuts, rival) }
  }

  claim if result is none { @has_overlong(limit) }

  var cuts: List<Int> = [0], from = 0

  // The last cassette has no closing, so all the rest may fit where only some of it wouldn't.
  while @length(from, @count()) > limit {
    invariant @starts_to_fit(cuts, limit) and from == cuts[cuts.size - 1] and from < @count()
    invariant every rival: List<Int> {
      if @fits(rival, limit) { is_ahead(cuts, rival) }
    }

    // The first cassette had no room for the next run.
    invariant from == 0 or (@needs(0, from + 1) > limit and @needs(0, @count()) > limit)

    var to = from
    while to + 1 < @count() and @length(from, to + 1) <= limit {
      // The cassette is still empty, or what it has so far fits.
      invariant from <= to < @count() and (to == from or @needs(from, to) <= limit)

      to += 1
    }

    if to == from {
      prove every rival: List<Int> { not @fits(rival, limit) } by {
        if @fits(rival, limit) { @gets_past(rival, limit, cuts.size - 1, from) }
      }

      // This run fits neither alone, nor on the first cassette, nor on the last.
      prove not @has_room_for(from, limit)
      return none
    }

    cuts.push(to)
    from = to
  }

  cuts.push(@count())
  cuts
}

// Some cassette of a split has `run` on it. So that run fits alone, or with all the rest, unless it
// comes later on the first cassette.
proof fn Runs.gets_past(self, cuts: [Int], limit: Int, at: Int, run: Int) {
  require @fits(cuts, limit) and 0 <= at < cuts.size and cuts[at] <= run < @count()
  require run == 0 or at > 0

  decreases cuts.size - at
  claim @needs(run, run + 1) <= limit or @needs(run, @count()) <= limit

  if cuts[at + 1] <= run { @gets_past(cuts, limit, at + 1, run) }
}

fn Runs.first_overlong(self, capacity: Millis) -> Overlong {
  proved require @has_overlong(capacity)
  claim @is_first_overlong(result, capacity)

  for run in 0..@count() {
    needs = @shortest_with(run)
    if needs > capacity { return Overlong { run, needs: Int(needs) } }
  }

  panic("callers prove that some run is too long")
}

// Returns the length of the shortest cassette that could carry `run`. Its neighbours only add to
// that, unless they reach the start of the quiz and save the opening, or the end and the closing.
fn Runs.shortest_with(self, run: Size) -> i128 {
  require run < @count()
  claim @has_room_for(run, result) and not @has_room_for(run, result - 1)

  to_its_end = min(@length(run, run + 1), @length(0, run + 1))
  to_the_last = min(@length(run, @count()), @length(0, @count()))
  min(to_its_end, to_the_last)
}
