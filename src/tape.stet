// Lays a script out on four parallel tracks.
//
// Each copy of a step is an interval on one track. The scheduler starts every interval as soon as
// its track is free, and waits for the other tracks only at a question or a pause. So the copies of
// a shared passage needn't line up, and a track with a short reply gets ahead for its long hint.
import ./layout { Layout }
import ./mechanism { Tolerance, Track }
import ./millis { Millis, max_millis }
import ./script { Script, Step, pauses_before }

part proofs/tape

// A position on each of tracks A to D.
pub type Positions = [Millis; 4]

// `starts` has a row for each step. A step takes no room on a track that it isn't written for, but
// it still has a position there, which keeps each track's column sorted.
pub type Tape {
  pub readonly script: Script,
  pub readonly starts: List<Positions>,
  pub readonly length: Millis,
}
  claim @starts.size == @script.steps.size
  claim is_past_leader(@script, @starts)
  claim is_lined_up(@script, @starts)
  claim is_in_order(@script, @starts)
  claim ends_by(@script, @starts, [@length; 4])

spec fn is_past_leader(script: Script, starts: [Positions]) -> Bool {
  every start in starts {
    every track: Track { script.leader <= start[Int(track)] }
  }
}

// Each question and each pause starts at one position on all four tracks.
spec fn is_lined_up(script: Script, starts: [Positions]) -> Bool {
  every at, start in starts {
    if script.steps[at].kind is :ask | :pause { start[0] == start[1] == start[2] == start[3] }
  }
}

// On each track, a step is over before any later one starts.
spec fn is_in_order(script: Script, starts: [Positions]) -> Bool {
  every later in 0..starts.size {
    every at in 0..later {
      every track: Track {
        end_with_gap(script, starts, at, track) <= starts[later][Int(track)]
      }
    }
  }
}

spec fn ends_by(script: Script, starts: [Positions], limit: Positions) -> Bool {
  every at in 0..starts.size {
    every track: Track { end_with_gap(script, starts, at, track) <= limit[Int(track)] }
  }
}

// Returns where a step ends on a track. Unlike `Tape.end`, this includes a pause's guard gap.
spec fn end_with_gap(script: Script, starts: [Positions], at: Int, track: Track) -> Int {
  step = script.steps[at]
  starts[at][Int(track)]
    + if step.is_written_for(track) { length_on_tape(step, script.tolerance) } else { 0 }
}

// A pause is stretched to last its written time on the fastest motor, and includes its guard gap.
pub fn length_on_tape(step: Step, tolerance: Tolerance) -> Int {
  if step.kind is not :pause { return step.length }
  tolerance.tape_for(step.length) + tolerance.guard_gap()
}

// The step on this line would end beyond the largest position.
pub data TooLong { line: Int }

pub fn lay_out(take script: Script) -> Tape {
  claim if succeeds { result.script == old script }
  claim if succeeds {
    result.length
      == result.script.leader + playing_time(result.script.steps, result.script.tolerance)
  }

  // No layout that keeps the rules is shorter, and a script is refused only if none would fit.
  claim every rival: Layout {
    if rival.keeps_the_rules(old script) {
      if succeeds { result.length <= rival.length } else { rival.length > max_millis }
    }
  }

  var starts = List<Positions>()
  starts.reserve(script.steps.size)
  var free: Positions = [script.leader; 4]
  for at, step in script.steps {
    invariant starts.size == at
    invariant is_free_after(free, script.leader, script.steps[..at], script.tolerance)
    invariant is_past_leader(script, starts) and is_past_leader(script, [free])
    invariant is_lined_up(script, starts) and is_in_order(script, starts)
    invariant ends_by(script, starts, free)
    invariant every rival: Layout {
      if rival.keeps_the_rules(script) { is_no_earlier(script, rival, at, free) }
    }

    start = start_of(step, free)
    free = positions_after(step, start, script.tolerance)
    starts.push(start)
  }

  Tape { script, starts, length: latest(free) }
}

// Returns the length of the tape that `lay_out` would make of these steps, with no leader.
pub fn length_of(steps: [Step], tolerance: Tolerance) -> Millis {
  claim if succeeds { result == playing_time(steps, tolerance) }

  var free: Positions = [0; 4]
  for at, step in steps {
    invariant is_free_after(free, 0, steps[..at], tolerance)

    free = positions_after(step, start_of(step, free), tolerance)
  }

  latest(free)
}

// On no track does `rival` start a step from `at` on, or come to its end, before `free`.
spec fn is_no_earlier(script: Script, rival: Layout, at: Int, free: Positions) -> Bool {
  every track: Track {
    free[Int(track)] <= rival.length and every later in at..rival.spans.size {
      if script.steps[later].is_written_for(track) {
        free[Int(track)] <= rival.spans[later][Int(track)].from
      }
    }
  }
}

fn start_of(step: Step, free: Positions) -> Positions {
  if step.kind is :ask | :pause { [latest(free); 4] } else { free }
}

fn latest(positions: Positions) -> Millis {
  max(max(positions[0], positions[1]), max(positions[2], positions[3]))
}

fn positions_after(step: Step, start: Positions, tolerance: Tolerance) -> Positions {
  length = length_on_tape(step, tolerance)
  var end = start
  for track in Track.all {
    if not step.is_on(track) { continue }
    end[Int(track)] = Millis.of(start[Int(track)] + length) else fail TooLong { line: step.line }
  }

  end
}

// Splices `next` onto the end of all four tracks. Returns false if that would pass the largest
// position.
pub fn Tape.append(edit self, take next: Tape) -> Bool {
  require next.script.tolerance == @script.tolerance
  claim result == (old @length + (old next).length <= max_millis)
  claim @script.tolerance == old @script.tolerance
  claim if result {
    @length == old @length + (old next).length
      and @script.steps == old @script.steps + (old next).script.steps
      and @has_copy(old self, 0, 0, 0)
      and @has_copy(old next, old @starts.size, old @length, (old self).lamps())
  }

  // The leader of `next` is left blank, and so is all that was blank before.
  claim if result {
    @is_blank(old @length, (old next).script.leader) and every from: Int {
      every length: Int {
        if (old self).is_blank(from, length) { @is_blank(from, length) }
      }
    }
  }

  offset = @length
  @length = Millis.of(offset + next.length) else return false
  for start in next.starts {
    @starts.push([start[0] + offset, start[1] + offset, start[2] + offset, start[3] + offset])
  }

  @script.append(take next.script)
  true
}

// The tape has a stretch of this length, on which no track has a passage, a pause or a guard gap.
pub spec fn Tape.is_blank(self, from: Int, length: Int) -> Bool {
  from + length <= @length and every at in 0..@starts.size {
    every track: Track {
      end_with_gap(@script, @starts, at, track) <= from or @starts[at][Int(track)] >= from + length
    }
  }
}

pub spec fn Tape.lamps(self) -> Int { pauses_before(@script.steps, @script.steps.size) }

// All of `piece` is on this tape, after this many steps, milliseconds and lamps.
pub spec fn Tape.has_copy(self, piece: Tape, steps: Int, offset: Int, lamps: Int) -> Bool {
  0 <= steps <= @starts.size - piece.starts.size and every at, step in piece.script.steps {
    @script.steps[steps + at] == step
      and pauses_before(@script.steps, steps + at) == lamps + pauses_before(piece.script.steps, at)
      and every track: Track {
        @starts[steps + at][Int(track)] == offset + piece.starts[at][Int(track)]
      }
  }
}

pub fn Tape.start(self, at: Int, track: Track) -> Millis { @starts[at][Int(track)] }

// Returns where a passage ends, or where a pause does, before its guard gap.
pub fn Tape.end(self, at: Int, track: Track) -> Millis {
  require 0 <= at < @starts.size
  claim never panics
  claim @start(at, track) <= result <= @length
  claim if @script.steps[at].is_spoken_on(track) {
    result - @start(at, track) == @script.steps[at].length
  }

  step = @script.steps[at]
  if step.kind is :pause {
    return @start(at, track) + @script.tolerance.tape_for(step.length)
  }

  @start(at, track) + if step.is_on(track) { step.length } else { 0 }
}

pub proof fn Tape.keeps_order(self, at: Int, later: Int, track: Track) {
  require 0 <= at < later < @starts.size

  claim end_with_gap(@script, @starts, at, track) <= @start(later, track)
}

pub data Pause { from: Millis, to: Millis }

// Returns the answer pauses in order. These are the positions at which the lamp is lit.
pub fn Tape.pauses(self) -> List<Pause> {
  claim result.size == pauses_before(@script.steps, @script.steps.size)
  claim every at, step in @script.steps {
    if step.kind is :pause { @is_listed(at, result) }
  }

  var pauses = List<Pause>()
  for at, step in @script.steps {
    invariant pauses.size == pauses_before(@script.steps, at)
    invariant every done in 0..at {
      if @script.steps[done].kind is :pause { @is_listed(done, pauses) }
    }

    if step.kind is :pause {
      pauses.push(Pause { from: @start(at, :a), to: @end(at, :a) })
    }
  }

  pauses
}

pub spec fn Tape.is_listed(self, at: Int, pauses: [Pause]) -> Bool {
  pauses.get(pauses_before(@script.steps, at)) is some(pause) and every track: Track {
    pause.from == @start(at, track) and pause.to == @end(at, track)
  }
}
