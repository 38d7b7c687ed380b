// Reads the lines of a quiz or a file of pupils, a word at a time.
import ./mechanism { Speed }
import ./millis { Millis }

// Something wrong in a file. It has no line if it's about the whole file.
pub data Mistake { line: Int?, message: Text }

pub type Line { pub readonly number: Int, rest: Str }

const blank = ascii_set(" \t")

// Calls `handle` for each line that isn't blank or a comment. It has to read the whole line.
pub fn each_line(text: Str, handle: fn(edit Line) fails Mistake) {
  for index, raw in text.lines() {
    var line = Line { number: index + 1, rest: raw.trim_chars(blank) }
    if line.rest.is_empty() { continue }
    if line.rest.starts_with("#") {
      // An editor would show the rest as a line of its own, so it mustn't be dropped quietly.
      if has_line_break(line.rest) {
        fail line.mistake("the comment has a line break that isn't LF or CR LF")
      }

      continue
    }

    // Any part of a line may be printed later.
    if has_control_character(line.rest) { fail line.mistake("the line has a control character") }

    handle(edit line)
    if not line.rest.is_empty() { fail line.expected("the end of the line", line.rest) }
  }
}

// These are Unicode's line breaks, apart from LF.
fn has_line_break(text: Str) -> Bool {
  for character in text.chars {
    if character is '\r' | '\u{b}' | '\u{c}' | '\u{85}' | '\u{2028}' | '\u{2029}' { return true }
  }

  false
}

fn has_control_character(text: Str) -> Bool {
  for character in text.chars {
    if character != '\t' and character.is_unsafe_to_print() { return true }
  }

  false
}

pub fn Line.mistake(self, message: Str) -> Mistake { Mistake { line: @number, message } }

pub fn Line.expected(self, wanted: Str, found: Str) -> Mistake {
  if found.is_empty() { return @mistake("expected {wanted}, but the line ended") }
  @mistake("expected {wanted}, but found \"{found}\"")
}

// Returns "" at the end of the line.
pub fn Line.word(edit self) -> Str {
  end = @rest.find_in(blank) else @rest.size
  word = @rest[..end]
  @rest = @rest[end..].trim_start()
  word
}

// Reads the next word only if it's `wanted`.
pub fn Line.skip_word(edit self, wanted: Str) -> Bool {
  before = @rest
  if @word() == wanted { return true }
  @rest = before
  false
}

// Reads all that is left, which can't be empty.
pub fn Line.remainder(edit self, wanted: Str) -> Str {
  if @rest.is_empty() { fail @expected(wanted, "") }
  replace(edit @rest, "")
}

pub fn Line.time(edit self) -> Millis {
  word = @word()
  millis.parse(word) else fail @expected("a time such as 2.5 or 1:30.125, up to 31 years", word)
}

pub fn Line.speed(edit self) -> Speed {
  word = @word()
  parse_speed(word) else fail @expected("a speed from 1% to 1000%", word)
}

fn parse_speed(word: Str) -> Speed? { Speed.of(try (try word.strip_suffix("%")).parse_digits(10)) }
