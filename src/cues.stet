// What is on one track from end to end, with its silences written out.
import ./mechanism { Track }
import ./millis { Millis }
import ./script { pauses_before }
import ./tape { Tape }

pub type Content =
  | leader
  | passage(step: Size)
  | pause(number: Int)  // counted from 1
  | guard_gap
  | padding

pub data Cue { from: Millis, to: Millis, content: Content } where from < to

pub fn Cue.length(self) -> Int { @to - @from }

pub fn on_track(tape: Tape, track: Track) -> List<Cue> {
  claim never panics
  claim is_unbroken(result) and filled_to(result) == tape.length
  claim every cue in result { is_true_to(tape, track, cue) }
  claim every cue in result { respects_leader(tape, cue) }
  claim every at, step in tape.script.steps {
    if step.is_written_for(track) { has_step(tape, track, at, result) }
  }

  var cues = List<Cue>(), pauses = 0
  fill_to(edit cues, tape.script.leader, :leader)
  for at, step in tape.script.steps {
    invariant pauses == pauses_before(tape.script.steps, at)
    invariant is_unbroken(cues) and filled_to(cues) <= tape.length
    invariant at == tape.starts.size or filled_to(cues) <= tape.start(at, track)
    invariant filled_to(cues) >= tape.script.leader
    invariant every cue in cues { is_true_to(tape, track, cue) and respects_leader(tape, cue) }
    invariant every done in 0..at {
      if tape.script.steps[done].is_written_for(track) { has_step(tape, track, done, cues) }
    }

    if not step.is_on(track) { continue }
    fill_to(edit cues, tape.start(at, track), :padding)
    if step.kind is :pause {
      pauses += 1
      fill_to(edit cues, tape.end(at, track), :pause(pauses))
      fill_to(edit cues, tape.end(at, track) + tape.script.tolerance.guard_gap(), :guard_gap)
    } else {
      fill_to(edit cues, tape.end(at, track), :passage(at))
    }
  }

  fill_to(edit cues, tape.length, :padding)
  cues
}

// The first cue starts at 0, and each of the others where the one before it ends.
pub spec fn is_unbroken(cues: [Cue]) -> Bool {
  every at, cue in cues { cue.from == filled_to(cues[..at]) }
}

// Returns the position that these cues reach.
pub spec fn filled_to(cues: [Cue]) -> Int { cues.last()?.to else 0 }

pub proof fn never_overlap(cues: [Cue], one: Int, next: Int) {
  require is_unbroken(cues) and 0 <= one < next < cues.size

  claim cues[one].to <= cues[next].from

  if one + 1 < next { never_overlap(cues, one, next - 1) }
}

// Any cue but a silence is a step that was written for this track.
pub spec fn is_true_to(tape: Tape, track: Track, cue: Cue) -> Bool {
  cue.content is :leader | :padding | :guard_gap or any at, step in tape.script.steps {
    step.is_written_for(track) and shows(tape, track, at, cue)
  }
}

// The leader is one cue, and every other cue, even padding, comes after it.
spec fn respects_leader(tape: Tape, cue: Cue) -> Bool {
  leader = tape.script.leader
  if cue.content is :leader { cue.from == 0 and cue.to == leader } else { cue.from >= leader }
}

pub spec fn has_step(tape: Tape, track: Track, at: Int, cues: [Cue]) -> Bool {
  any cue in cues { shows(tape, track, at, cue) }
}

// The cue is the whole of step `at`, in its place on the tape.
pub spec fn shows(tape: Tape, track: Track, at: Int, cue: Cue) -> Bool {
  steps = tape.script.steps
  has_label = match cue.content {
    :passage(step) => steps[at].kind is not :pause and step == at
    :pause(number) => steps[at].kind is :pause and number == pauses_before(steps, at) + 1
    :leader | :guard_gap | :padding => false
  }

  has_label and cue.from == tape.start(at, track) and cue.to == tape.end(at, track)
}

fn fill_to(edit cues: List<Cue>, to: Millis, content: Content) {
  from = cues.last()?.to else 0
  if to != from { cues.push(Cue { from, to, content }) }
}
