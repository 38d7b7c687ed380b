// Reads a quiz from its text. README.md describes the format.
import ./mechanism { Tolerance, TopSpeed, Track }
import ./millis { Millis }
import ./quiz { Announcement, Quiz }
import ./script { Buttons, Flaw, Kind, Script, Step }
import ./source { Line, Mistake }

// Each of these is a keyword that goes at the top, at most once.
type Setting = switch | fastest | leader | cassette | opening | closing

// What the lines at the top have set so far.
data Settings {
  tolerance: Tolerance = Tolerance {},
  leader: Millis = 0,
  capacity: Millis? = none,
  opening: Announcement? = none,
  closing: Announcement? = none,
}

// A quiz that has been read up to some line.
data Draft {
  settings: Settings = Settings {},
  setting_lines: Map<Setting, Int> = Map(),
  steps: List<Step> = [],
  has_question: Bool = false,
  open_keep: Int? = none,  // the line of a `keep` that hasn't had its question yet
}

pub fn parse(text: Str) -> Quiz {
  var draft = Draft {}
  source.each_line(text, (edit line) => draft.read(edit line))
  draft.finish()
}

fn Draft.read(edit self, edit line: Line) {
  keyword = line.word()
  if Setting.from_name(keyword) is some(setting) {
    @add_setting(setting, edit line)
  } else if keyword == "keep" {
    @add_keep(line)
  } else {
    @add_step(read_step(keyword, edit line))
  }
}

// A repeat is reported first, then a setting that's below the top, and only then a bad value.
fn Draft.add_setting(edit self, setting: Setting, edit line: Line) {
  if @setting_lines.get(setting) is some(first) {
    fail line.mistake("\"{setting.name}\" is already set on line {first}")
  }

  // A setting halfway down would look as if it applied only from there on.
  if not @steps.is_empty() {
    fail line.mistake("\"{setting.name}\" applies to the whole tape, so it has to be at the top")
  }

  @setting_lines[setting] = line.number
  @settings.read(setting, edit line)
}

fn Settings.read(edit self, setting: Setting, edit line: Line) {
  match setting {
    :switch => @tolerance.switch_time = line.time()
    :fastest => @tolerance.fastest = read_top_speed(edit line)
    :leader => @leader = line.time()
    :cassette => @capacity = read_length(edit line)
    :opening => @opening = read_step("say", edit line)
    :closing => @closing = read_step("say", edit line)
  }
}

fn Draft.add_keep(edit self, line: Line) {
  if @open_keep is some(earlier) { fail stray_keep(earlier) }
  if not @has_question { fail line.mistake("\"keep\" needs a question before it") }
  @open_keep = line.number
}

fn Draft.add_step(edit self, take step: Step) {
  if @open_keep.take() is some(keep) {
    if step.kind is not :ask { fail stray_keep(keep) }
    step.is_kept = true
  }

  if step.kind is :ask { @has_question = true }
  @steps.push(step)
}

fn Draft.finish(take self) -> Quiz {
  if @open_keep is some(keep) { fail stray_keep(keep) }
  Settings { tolerance, leader, capacity, opening, closing } = take @settings
  script = Script(take @steps, tolerance, leader) catch e {
    fail Mistake { line: e.line, message: explain(e.flaw) }
  }

  Quiz { script, capacity, opening, closing }
}

fn stray_keep(line: Int) -> Mistake {
  Mistake { line, message: "\"keep\" needs a question straight after it" }
}

fn read_top_speed(edit line: Line) -> TopSpeed {
  TopSpeed.of(line.speed()) else fail line.mistake("the fastest motor can't be below 100%")
}

fn read_step(keyword: Str, edit line: Line) -> Step {
  kind: Kind = match keyword {
    "say" => :say
    "ask" => :ask
    "pause" => :pause
    "reply" => :reply(read_buttons(edit line))
    "hint" => :hint(read_buttons(edit line))
    else => fail line.expected(list_keywords(), keyword)
  }

  length = read_length(edit line)
  words = if kind is :pause { "" } else { line.remainder("the words to speak") }
  Step { kind, length, words, line: line.number }
}

fn list_keywords() -> Text {
  settings = Setting.all.map(setting => setting.name)
  last = settings.size - 1
  "say, ask, pause, reply, hint, keep, {settings[..last].join(", ")} or {settings[last]}"
}

fn read_length(edit line: Line) -> Millis {
  length = line.time()
  if length == 0 { fail line.mistake("a length can't be zero") }
  length
}

fn read_buttons(edit line: Line) -> Buttons {
  word = line.word()
  var buttons = [false; 4]
  for track in Track.all { buttons[Int(track)] = word.contains(track.letter) }
  if word.is_empty() or buttons.count(is_named => is_named) != word.size {
    fail line.expected("buttons such as B or ACD", word)
  }

  buttons
}

fn explain(flaw: Flaw) -> Text {
  match flaw {
    :no_questions => "the quiz has no questions"
    :pause_before_question => "a pause needs a question before it"
    :question_without_pause => "this question has no answer pause"
    :response_before_pause => "a reply or a hint has to come after its question's pause"
    :unanswered(track) => "button {track.letter} needs a reply or a hint straight after this pause"
  }
}
