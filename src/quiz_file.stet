// Reads a quiz from its text. README.md describes the format.
import ./mechanism { Tolerance, TopSpeed, Track }
import ./script { Buttons, Flaw, Kind, Script, Step }
import ./source { Line, Mistake }

pub fn parse(text: Str) -> Script {
  var steps = List<Step>(), tolerance = Tolerance {}
  source.each_line(text, (edit line) => {
    keyword = line.word()

    // A setting halfway down would look as if it applied only from there on.
    if keyword is "switch" | "fastest" and not steps.is_empty() {
      fail line.mistake("\"{keyword}\" applies to the whole tape, so it has to be at the top")
    }

    match keyword {
      "switch" => tolerance.switch_time = line.time()
      "fastest" => tolerance.fastest = read_top_speed(edit line)
      else => steps.push(read_step(keyword, edit line))
    }
  })

  Script(steps, tolerance) catch e { fail Mistake { line: e.line, message: explain(e.flaw) } }
}

fn read_top_speed(edit line: Line) -> TopSpeed {
  TopSpeed.of(line.speed()) else fail line.mistake("the fastest motor can't be below 100%")
}

fn read_step(keyword: Str, edit line: Line) -> Step {
  kind: Kind = match keyword {
    "say" => :say
    "ask" => :ask
    "pause" => :pause
    "reply" => :reply(read_buttons(edit line))
    "hint" => :hint(read_buttons(edit line))
    else => fail line.expected("say, ask, pause, reply, hint, switch or fastest", keyword)
  }

  length = line.time()
  if length == 0 { fail line.mistake("a length can't be zero") }

  words = if kind is :pause { "" } else { line.remainder("the words to speak") }
  Step { kind, length, words, line: line.number }
}

fn read_buttons(edit line: Line) -> Buttons {
  word = line.word()
  var buttons = [false; 4]
  for track in Track.all { buttons[Int(track)] = word.contains(track.letter) }
  if word.is_empty() or buttons.count(is_named => is_named) != word.size {
    fail line.expected("buttons such as B or ACD", word)
  }

  buttons
}

fn explain(flaw: Flaw) -> Text {
  match flaw {
    :no_questions => "the quiz has no questions"
    :pause_before_question => "a pause needs a question before it"
    :question_without_pause => "this question has no answer pause"
    :response_before_pause => "a reply or a hint has to come after its question's pause"
    :unanswered(track) => "button {track.letter} needs a reply or a hint straight after this pause"
  }
}
