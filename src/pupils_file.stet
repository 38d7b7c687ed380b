// Reads scripted pupils from their text. README.md describes the format.
import ./mechanism { Motor, Track }
import ./millis { Millis }
import ./source { Line, Mistake }
import ./tape { Pause }
import ./toy { Press, Presses }

pub data Pupil { name: Text, motor: Motor, presses: Presses }

// A pupil whose presses are still in the order that they were written in.
data Draft { name: Text, motor: Motor? = none, presses: List<Press> = [] }

pub fn parse(text: Str, pauses: [Pause]) -> List<Pupil> {
  var drafts = List<Draft>()
  source.each_line(text, (edit line) => {
    keyword = line.word()
    if keyword == "pupil" {
      drafts.push(Draft { name: line.remainder("a name") })
    } else {
      edit draft = drafts.last() else fail line.expected("pupil", keyword)
      draft.read(keyword, edit line, pauses)
    }
  })

  if drafts.is_empty() { fail Mistake { line: none, message: "there are no pupils" } }
  drafts.map(draft => draft.finish())
}

fn Draft.read(edit self, keyword: Str, edit line: Line, pauses: [Pause]) {
  match keyword {
    "motor" => {
      // The time of a press after a lamp depends on the speed.
      if @motor is not none or not @presses.is_empty() {
        fail line.mistake("a motor has to come straight after its pupil's name")
      }

      @motor = Motor { speed: line.speed() }
    }
    "press" => @presses.push(read_press(edit line, @motor else Motor {}, pauses))
    else => fail line.expected("pupil, motor or press", keyword)
  }
}

fn Draft.finish(self) -> Pupil {
  Pupil {
    name: @name,
    motor: @motor else Motor {},
    presses: @presses.sorted_by(press => press.time),
  }
}

// Reads "B at 42.5" or "B 1.5 after lamp 3".
fn read_press(edit line: Line, motor: Motor, pauses: [Pause]) -> Press {
  letter = line.word()
  track = Track.from_letter(letter) else fail line.expected("A, B, C or D", letter)
  if line.skip_word("at") { return Press { time: line.time(), track } }

  delay = line.time()
  if not (line.skip_word("after") and line.skip_word("lamp")) {
    found = line.word()
    fail line.expected("\"after lamp\"", found)
  }

  lit_at = motor.time_at(read_lamp(edit line, pauses).from)
  time = Millis.of(lit_at + delay) else fail line.mistake("this press is more than 31 years away")
  Press { time, track }
}

fn read_lamp(edit line: Line, pauses: [Pause]) -> Pause {
  word = line.word()
  if word.parse_digits(10) is some(number) and pauses.get(number - 1) is some(pause) {
    return pause
  }

  fail line.expected("a lamp from 1 to {pauses.size}", word)
}
