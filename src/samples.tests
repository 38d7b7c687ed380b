// Short ways to write scripts in tests.
import ./mechanism { Tolerance, TopSpeed, Track }
import ./millis { Millis }
import ./script { Buttons, Script, Step }

fn buttons(letters: Str) -> Buttons {
  [letters.has('A'), letters.has('B'), letters.has('C'), letters.has('D')]
}

pub fn say(length: Millis) -> Step { Step { kind: :say, length } }
pub fn ask(length: Millis) -> Step { Step { kind: :ask, length } }
pub fn pause(length: Millis) -> Step { Step { kind: :pause, length } }

pub fn reply(letters: Str, length: Millis) -> Step {
  Step { kind: :reply(buttons(letters)), length }
}

pub fn hint(letters: Str, length: Millis) -> Step { Step { kind: :hint(buttons(letters)), length } }

// Lengths are a few milliseconds, so that a model can visit every position, and ties are common.
pub type Brief = Int where 1 <= it <= 12

pub type Extra = shared(Brief) | hint_for(Buttons, Brief)

pub data Round {
  is_retry: Bool,
  question: Brief,
  pause: Brief,
  replies: [Brief; 4],
  extras: [Extra?; 3],
}

// Any value of this type makes a valid script.
pub data Sketch { first: Round, more: [Round?; 3], switch_time: Brief?, fastest: Brisk }
pub type Brisk = TopSpeed where it <= 200

pub fn Sketch.script(self) -> Script {
  var steps = List<Step>()
  add_round(edit steps, @first)
  for round in @more {
    if round is some(next) { add_round(edit steps, next) }
  }

  Script(steps, Tolerance { switch_time: @switch_time else 0, fastest: @fastest })
}

fn add_round(edit steps: List<Step>, round: Round) {
  if steps.is_empty() or not round.is_retry { steps.push(ask(round.question)) }
  steps.push(pause(round.pause))
  for track in Track.all { steps.push(reply(track.letter, round.replies[Int(track)])) }
  for extra in round.extras {
    match extra {
      some(:shared(length)) => steps.push(say(length))
      some(:hint_for(chosen, length)) => steps.push(Step { kind: :hint(chosen), length })
      none => {}
    }
  }
}

// Writes the sketch as a quiz file. Each passage's words are its place in the script, as in "p3".
pub fn Sketch.file(self) -> Text {
  var text = "switch 0.{(@switch_time else 0).zero_pad(3)}\nfastest {@fastest}%\n"
  for at, step in @script().steps {
    length = "0.{step.length.zero_pad(3)}"
    text.add(match step.kind {
      :say => "say {length} p{at}\n"
      :ask => "ask {length} p{at}\n"
      :pause => "pause {length}\n"
      :reply(chosen) => "reply {letters_of(chosen)} {length} p{at}\n"
      :hint(chosen) if chosen.has(true) => "hint {letters_of(chosen)} {length} p{at}\n"
      :hint(_) => "# A hint for no button can't be written down.\n"
    })
  }

  text
}

fn letters_of(chosen: Buttons) -> Text {
  Track.all.filter(track => chosen[Int(track)]).map(track => track.letter).join("")
}
