// What is on one track from end to end, with its silences written out.
import ./mechanism { Track }
import ./millis { Millis }
import ./tape { Tape }

pub type Content =
  | passage(step: Size)
  | pause(number: Int)  // counted from 1
  | guard_gap
  | padding

pub data Cue { from: Millis, to: Millis, content: Content } where from < to

pub fn Cue.length(self) -> Int { @to - @from }

pub fn on_track(tape: Tape, track: Track) -> List<Cue> {
  var cues = List<Cue>(), pauses = 0
  for at, step in tape.script.steps {
    if not step.is_on(track) { continue }
    fill_to(edit cues, tape.start(at, track), :padding)
    if step.kind is :pause {
      pauses += 1
      fill_to(edit cues, tape.end(at, track), :pause(pauses))
      fill_to(edit cues, tape.end(at, track) + tape.script.tolerance.guard_gap(), :guard_gap)
    } else {
      fill_to(edit cues, tape.end(at, track), :passage(at))
    }
  }

  fill_to(edit cues, tape.length, :padding)
  cues
}

fn fill_to(edit cues: List<Cue>, to: Millis, content: Content) {
  from = cues.last()?.to else 0
  if to != from { cues.push(Cue { from, to, content }) }
}
