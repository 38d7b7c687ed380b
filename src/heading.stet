// The line that heads each cassette on the cue sheet and the map.
import ./cassettes { Cassette }

// Returns the heading and the blank line after it, or "" if the quiz has no `cassette`.
pub fn write(cassette: Cassette) -> Text {
  label = cassette.label else return ""
  questions = name_questions(cassette.questions_before, cassette.questions())
  "Cassette {label.number} of {label.total}, {questions}\n\n"
}

fn name_questions(before: Int, count: Int) -> Text {
  if count == 1 { "question {before + 1}" } else { "questions {before + 1} to {before + count}" }
}
