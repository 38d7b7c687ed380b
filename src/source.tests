import ./pupils_file
import ./quiz_file

// Everything that Unicode says has to end a line, and so that an editor may show as doing so.
table Ending          | characters: Str | is_allowed: Bool {
  lf                  | "\n"            | true
  cr_lf               | "\r\n"          | true
  cr                  | "\r"            | false
  vertical_tab        | "\u{b}"         | false
  form_feed           | "\u{c}"         | false
  next_line           | "\u{85}"        | false
  line_separator      | "\u{2028}"      | false
  paragraph_separator | "\u{2029}"      | false
}

type Look = content | comment | indented_comment | blank

// Writes a line for each look, with `content` on those that aren't comments or blank.
fn write_lines(lines: [(Look, Ending)], content: Str) -> Text {
  var text = ""
  for (look, ending) in lines {
    text.add(match look {
      :content => content
      :comment => "# A note"
      :indented_comment => " \t#"
      :blank => " "
    })

    text.add(ending.characters)
  }

  text
}

// `count` reads a file, and says how many lines of `content` it found.
fn check_all_or_refused(
  lines: [(Look, Ending)],
  content: Str,
  count: fn(Str) -> Int fails Mistake,
) {
  found = count(write_lines(lines, content)) catch _ {
    expect lines.any(((_, ending)) => not ending.is_allowed)
    return
  }

  expect found == lines.count(((look, _)) => look is :content)
}

fn check_both_formats(lines: [(Look, Ending)]) {
  check_all_or_refused(lines, "say 1 Hi", text => {
    quiz = quiz_file.parse("ask 1 Why?\npause 1\nreply ABCD 1 No\n{text}")
    quiz.script.steps.count(step => step.kind is :say)
  })

  check_all_or_refused(lines, "press B at 1", text => {
    pupils_file.parse("pupil P\n{text}", [])[0].presses.size
  })
}

test "every line that an editor shows is read, or the file is refused" (
  lines: List<(Look, Ending)>,
) {
  check_both_formats(lines)
}

// In a long file, one line that is refused can cover for another that is dropped.
test "no kind of line, with any ending, hides the next" {
  check_both_formats([(each(Look.all), each(Ending.all)), (:content, :lf)])
}
