// All that a quiz file says: its script, and how to put that on cassettes.
import ./millis { Millis }
import ./script { Script, Step, has_question_before }
import ./tape { playing_time }

pub type Announcement = Step where it.kind is :say

pub data Quiz {
  script: Script,
  capacity: Millis? = none,       // how much one cassette holds
  opening: Announcement? = none,  // starts every cassette but the first
  closing: Announcement? = none,  // ends every cassette but the last
}

// A split is a list of the steps at which its cassettes start, and then the end of the script. This
// one cuts only where it may, and none of its cassettes is longer than `limit`.
pub spec fn Quiz.fits(self, step_cuts: [Int], limit: Int) -> Bool {
  step_cuts.size >= 2
    and step_cuts[0] == 0
    and step_cuts[step_cuts.size - 1] == @script.steps.size
    and (every at in 1..step_cuts.size - 1 { may_cut_before(@script.steps, step_cuts[at]) })
    and every at in 1..step_cuts.size {
      0 <= step_cuts[at - 1] < step_cuts[at] <= @script.steps.size
        and @length_between(step_cuts[at - 1], step_cuts[at]) <= limit
    }
}

// A quiz with `cassette` allows any split that fits. One without it is never cut.
pub spec fn Quiz.allows(self, step_cuts: [Int]) -> Bool {
  limit = @capacity else return step_cuts == [0, @script.steps.size]
  @fits(step_cuts, limit)
}

// Some cassette that's no longer than `limit` could carry this step, with its question alone or
// with any of its neighbours.
pub spec fn Quiz.has_room_for(self, step: Int, limit: Int) -> Bool {
  any from in 0..=step {
    any to in step + 1..=@script.steps.size {
      @is_edge(from) and @is_edge(to) and @length_between(from, to) <= limit
    }
  }
}

// A cassette may start or end here.
pub spec fn Quiz.is_edge(self, at: Int) -> Bool {
  at == 0 or at == @script.steps.size or may_cut_before(@script.steps, at)
}

pub spec fn Quiz.length_between(self, from: Int, to: Int) -> Int {
  @script.leader + playing_time(@steps_between(from, to), @script.tolerance)
}

pub spec fn may_cut_before(steps: [Step], at: Int) -> Bool {
  0 <= at < steps.size
    and steps[at].kind is :ask
    and not steps[at].is_kept
    and has_question_before(steps, at)
}

// Returns all that is recorded on the cassette between two cuts.
pub spec fn Quiz.steps_between(self, from: Int, to: Int) -> [Step] {
  @opening_at(from) + @script.steps[from..to] + @closing_at(to)
}

pub spec fn Quiz.opening_at(self, cut: Int) -> [Step] {
  if cut != 0 and @opening is some(opening) { [opening] } else { [] }
}

spec fn Quiz.closing_at(self, cut: Int) -> [Step] {
  if cut != @script.steps.size and @closing is some(closing) { [closing] } else { [] }
}
