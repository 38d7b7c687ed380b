// Short ways to write scripts and quiz files in tests.
import ./mechanism { Tolerance, TopSpeed, Track }
import ./millis { Millis }
import ./quiz { Quiz }
import ./script { Buttons, Kind, Script, Step }

fn buttons(letters: Str) -> Buttons {
  [letters.has('A'), letters.has('B'), letters.has('C'), letters.has('D')]
}

pub fn say(length: Millis) -> Step { Step { kind: :say, length } }
pub fn ask(length: Millis) -> Step { Step { kind: :ask, length } }
pub fn pause(length: Millis) -> Step { Step { kind: :pause, length } }

pub fn reply(letters: Str, length: Millis) -> Step {
  Step { kind: :reply(buttons(letters)), length }
}

pub fn hint(letters: Str, length: Millis) -> Step { Step { kind: :hint(buttons(letters)), length } }

// The settings for a toy that needs no guard gap and no stretched pause.
pub const perfect = "switch 0\nfastest 100%\n"

// Three lines of a quiz file. The lengths are in seconds, and by default add up to ten.
pub fn question(number: Int, ask: Int = 6, pause: Int = 2, reply: Int = 2) -> Text {
  "ask {ask} Question {number}?\npause {pause}\nreply ABCD {reply} Answer {number}.\n"
}

pub fn questions(first: Int, last: Int) -> Text {
  List.filled_by(last - first + 1, at => question(first + at)).join("")
}

// Lengths are a few milliseconds, so that a model can visit every position, and ties are common.
pub type Brief = Int where 1 <= it <= 12

pub type Extra = shared(Brief) | response_for(Buttons, Response)

pub data Response { is_hint: Bool, length: Brief }
pub type Choice = Int where 0 <= it <= 3

pub data Round {
  is_retry: Bool,
  question: Brief,
  lead_in: Brief?,  // a shared passage just before the pause
  pause: Brief,
  responses: [Response; 4],
  choices: [Choice; 4],  // which of the responses each button gets first
  extras: [Extra?; 3],
}

// Any value of this type makes a valid script.
pub data Sketch {
  introduction: Brief?,
  first: Round,
  more: [Round?; 3],
  switch_time: Brief?,
  fastest: TopSpeed,
  leader: Brief?,
}

// Each passage's words are its place in the script, as in "p3".
pub fn Sketch.script(self) -> Script {
  var steps = List<Step>()
  if @introduction is some(length) { steps.push(say(length)) }
  add_round(edit steps, Round { ..@first, is_retry: false })
  for round in @more {
    if round is some(next) { add_round(edit steps, next) }
  }

  for at in 0..steps.size { steps[at].words = "p{at}" }
  Script(steps, Tolerance { switch_time: @switch_time else 0, fastest: @fastest }, @leader else 0)
}

fn add_round(edit steps: List<Step>, round: Round) {
  if not round.is_retry { steps.push(ask(round.question)) }
  if round.lead_in is some(length) { steps.push(say(length)) }
  steps.push(pause(round.pause))
  for index, response in round.responses {
    var chosen = [false; 4]
    for button, choice in round.choices { chosen[button] = choice == index }
    steps.push(response.step(chosen))
  }

  for extra in round.extras {
    match extra {
      some(:shared(length)) => steps.push(say(length))
      some(:response_for(chosen, response)) => steps.push(response.step(chosen))
      none => {}
    }
  }
}

fn Response.step(self, chosen: Buttons) -> Step {
  Step { kind: if @is_hint { :hint(chosen) } else { :reply(chosen) }, length: @length }
}

// Writes the sketch as a quiz file.
pub fn Sketch.file(self) -> Text {
  var text = "switch 0.{(@switch_time else 0).zero_pad(3)}\nfastest {@fastest}%\n"
  if @leader is some(length) { text.add("leader 0.{length.zero_pad(3)}\n") }
  for step in @script().steps {
    length = "0.{step.length.zero_pad(3)}"
    text.add(match step.kind {
      :say => "say {length} {step.words}\n"
      :ask => "ask {length} {step.words}\n"
      :pause => "pause {length}\n"
      :reply(chosen) if chosen.has(true) => "reply {letters_of(chosen)} {length} {step.words}\n"
      :hint(chosen) if chosen.has(true) => "hint {letters_of(chosen)} {length} {step.words}\n"
      :reply(_) | :hint(_) => "# A response for no button can't be written down.\n"
    })
  }

  text
}

// A sketch with more questions, for cassettes. Any value of this type makes a valid quiz, though it
// may not fit.
pub data Course {
  first: Sketch,
  more: [Lesson?; 2],
  is_kept: [Bool; 8],  // for each question, though the first can't be
  opening: Brief?,
  closing: Brief?,
  capacity: Capacity,
}

pub data Lesson { first: Round, second: Round? }
pub type Capacity = Int where 40 <= it <= 400

pub fn Course.quiz(self) -> Quiz {
  var steps = @first.script().steps
  for lesson in @more.filter_map(lesson => lesson) {
    add_round(edit steps, Round { ..lesson.first, is_retry: false })
    if lesson.second is some(round) { add_round(edit steps, round) }
  }

  var questions = 0
  for at in 0..steps.size {
    steps[at].line = at + 1
    steps[at].words = "p{at}"
    if steps[at].kind is not :ask { continue }
    steps[at].is_kept = questions > 0 and @is_kept[questions]
    questions += 1
  }

  // A motor of up to 1000% would make most pauses too long for the cassette.
  tolerance = Tolerance {
    switch_time: @first.switch_time else 0,
    fastest: 100 + @first.fastest % 50,
  }

  Quiz {
    script: Script(steps, tolerance, @first.leader else 0),
    capacity: @capacity,
    opening: @opening.map(length => Step { ..say(length), words: "opening" }),
    closing: @closing.map(length => Step { ..say(length), words: "closing" }),
  }
}

fn letters_of(chosen: Buttons) -> Text {
  Track.all.filter(track => chosen[Int(track)]).map(track => track.letter).join("")
}

pub table keyword(kind: Kind) -> Str {
  :say      => "say"
  :ask      => "ask"
  :pause    => "pause"
  :reply(_) => "reply"
  :hint(_)  => "hint"
}
