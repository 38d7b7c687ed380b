const every_kind_of_line = """
  # A comment
  switch 0.2
  fastest 110%
  leader 6.5
  say 1 Karibu, watoto!
  ask 2.5 What is 7 × 8?
  pause 5
    reply B\t1.25  Yes, #1!
    hint DCA 1:00 Count in sevens.
  """

fn mistake_in(text: Str) -> Text {
  _ = parse(text) catch e { return "{e.line else 0}: {e.message}" }
  "no mistake"
}

test "reads every kind of line, with either line ending" {
  quiz = parse(every_kind_of_line.replace("\n", each("\n", "\r\n")))
  expect quiz.script.tolerance == Tolerance { switch_time: 200, fastest: 110 }
  expect quiz.script.leader == 6500
  expect quiz.script.steps == [
    Step { kind: :say, length: 1000, words: "Karibu, watoto!", line: 5 },
    Step { kind: :ask, length: 2500, words: "What is 7 × 8?", line: 6 },
    Step { kind: :pause, length: 5000, line: 7 },
    Step { kind: :reply([false, true, false, false]), length: 1250, words: "Yes, #1!", line: 8 },
    Step {
      kind: :hint([true, false, true, true]),
      length: 60_000,
      words: "Count in sevens.",
      line: 9,
    },
  ]
}

const one_question = "ask 1 Why?\npause 1\nreply ABCD 1 No"

test "ignores a byte-order mark, blanks around a line, and an escape code in a comment" {
  quiz = parse("\u{feff} \t# \u{1b}[2J\n \t\n\t say 1 Hi \t\n{one_question}")
  expect quiz.script.steps[0] == Step { kind: :say, length: 1000, words: "Hi", line: 3 }
}

test "a setting has a default" {
  expect parse(one_question).script.tolerance == Tolerance { switch_time: 100, fastest: 105 }
  expect parse("switch 0\nfastest 1000%\n{one_question}").script.tolerance
    == Tolerance { switch_time: 0, fastest: 1000 }
}

test "a leader is a time at the top, which may be 0" {
  expect parse(one_question).script.leader == 0
  expect parse("leader 1:00.5\n{one_question}").script.leader == 60_500
  expect parse("leader 0\n{one_question}").script.leader == 0

  time = each("", "-1", "1.0001", "5%", "1000000000.001", "5 seconds")
  expect mistake_in("leader {time}") == mistake_in("switch {time}")
}

// The settings as README.md lists them, kept apart from the list that these tests check.
type TopLine = switch | fastest | leader | cassette | opening | closing

// With only two values, a setting that is written twice often says the same.
type Value = Int where 100 <= it <= 101

table unit(setting: TopLine) -> Str {
  :fastest             => "%"
  :opening or :closing => " Hi"
  else                 => ""
}

fn value_in(quiz: Quiz, setting: TopLine) -> Int? {
  match setting {
    :switch => quiz.script.tolerance.switch_time / 1000
    :fastest => Int(quiz.script.tolerance.fastest)
    :leader => quiz.script.leader / 1000
    :cassette => (try quiz.capacity) / 1000
    :opening => (try quiz.opening).length / 1000
    :closing => (try quiz.closing).length / 1000
  }
}

test "every setting that is written counts, or the first repeat is refused" (
  drawn: [(TopLine, Value)?; 7],
) {
  written = drawn.filter_map(line => line)
  top = written.map(((setting, value)) => "{setting.name} {value}{unit(setting)}\n").join("")
  for at, (setting, _) in written {
    if written[..at].find_where(((earlier, _)) => earlier == setting) is some(first) {
      expect mistake_in("{top}{one_question}")
        == "{at + 1}: \"{setting.name}\" is already set on line {first + 1}"
      return
    }
  }

  quiz = parse("{top}{one_question}")
  for (setting, value) in written { expect value_in(quiz, setting) == Int(value) }
}

test "any setting is refused the second time, wherever that is" {
  setting = each(TopLine.all)
  line = "{setting.name} 100{unit(setting)}"
  (between, second) = each(("", 3), ("# More\n\n", 5), ("{one_question}\n", 6))
  expect mistake_in("\n{line}\n{between}{line}\n{one_question}")
    == "{second}: \"{setting.name}\" is already set on line 2"
}

test "a setting is checked for a repeat, then for being at the top, and then for its value" {
  setting = each(TopLine.all)
  name = setting.name
  expect mistake_in("{name} 100{unit(setting)}\nsay 1 Hi\n{name} x")
    == "3: \"{name}\" is already set on line 1"
  expect mistake_in("say 1 Hi\n{name} x")
    == "2: \"{name}\" applies to the whole tape, so it has to be at the top"
}

test "a mistake in the line after a keep is reported before the keep is" {
  expect mistake_in("{one_question}\nkeep\nsay 0 Hi") == "5: a length can't be zero"
  expect mistake_in("{one_question}\nkeep\nleader 1")
    == `5: "leader" applies to the whole tape, so it has to be at the top`
}

test "names the mistake in a line" {
  expect mistake_in("\nsing 1 La")
    == "2: expected say, ask, pause, reply, hint, keep, switch, fastest, leader, cassette, "
      + `opening or closing, but found "sing"`
  expect mistake_in("say Hello")
    == `1: expected a time such as 2.5 or 1:30.125, up to 31 years, but found "Hello"`
  expect mistake_in("say 0 Hello") == "1: a length can't be zero"
  expect mistake_in("say 1") == "1: expected the words to speak, but the line ended"
  expect mistake_in("pause 1 Think") == `1: expected the end of the line, but found "Think"`
  expect mistake_in("say 1 \u{1b}[2J") == "1: the line has a control character"
  expect mistake_in("hint") == "1: expected buttons such as B or ACD, but the line ended"
}

test "refuses buttons that are unknown or repeated" {
  word = each("E", "AA", "AE", "a", "1")
  expect mistake_in("reply {word} 1 No")
    == "1: expected buttons such as B or ACD, but found \"{word}\""
}

test "refuses bad settings" {
  expect mistake_in("fastest 105") == `1: expected a speed from 1% to 1000%, but found "105"`
  speed = each("1001%", "105.5%", "+105%", "%")
  expect mistake_in("fastest {speed}")
    == "1: expected a speed from 1% to 1000%, but found \"{speed}\""
  expect mistake_in("fastest 99%") == "1: the fastest motor can't be below 100%"
  expect mistake_in("say 1 Hi\nfastest 100%")
    == `2: "fastest" applies to the whole tape, so it has to be at the top`
  expect mistake_in("say 1 Hi\nswitch 1")
    == `2: "switch" applies to the whole tape, so it has to be at the top`
}

test "reads the settings for cassettes" {
  plain = parse(one_question)
  expect plain.capacity is none and plain.opening is none and plain.closing is none

  quiz = parse("closing 3 Swap me.\ncassette 30:00\nopening 2.5 Karibu!\n{one_question}")
  expect quiz.capacity == 1_800_000
  expect quiz.opening == Step { kind: :say, length: 2500, words: "Karibu!", line: 3 }
  expect quiz.closing == Step { kind: :say, length: 3000, words: "Swap me.", line: 1 }
  expect quiz.script.steps.size == 3
}

test "the settings for cassettes follow the rules for a passage, and are at the top" {
  (keyword, words) = each(("cassette", ""), ("opening", "Hi"), ("closing", "Bye"))
  expect mistake_in("{keyword} 0 {words}") == "1: a length can't be zero"
  expect mistake_in("{keyword} 1.0001 {words}") == mistake_in("say 1.0001 Hi")
  expect mistake_in("say 1 Hi\n{keyword} 1 {words}")
    == "2: \"{keyword}\" applies to the whole tape, so it has to be at the top"
}

test "an opening or a closing needs words, and a cassette or a keep has none" {
  expect mistake_in(each("opening 1", "closing 1"))
    == "1: expected the words to speak, but the line ended"
  expect mistake_in("cassette 30 C60") == `1: expected the end of the line, but found "C60"`
  expect mistake_in("{one_question}\nkeep it") == `4: expected the end of the line, but found "it"`
}

test "keep marks just the next question, past comments and blank lines" {
  quiz = parse("{one_question}\nkeep\n\n# Harder\n{one_question}\n{one_question}")
  expect quiz.script.steps.filter(step => step.is_kept).map(step => step.line) == [7]
}

test "keep marks its question anywhere in a long quiz" (is_kept: [Bool; 40]) {
  later = is_kept.map(kept => if kept { "\nkeep\n{one_question}" } else { "\n{one_question}" })
  asks = parse("{one_question}{later.join("")}").script.steps.filter(step => step.kind is :ask)
  expect asks.map(step => step.is_kept) == [false] + is_kept[..]
}

test "keep is refused at its line unless a question is next" {
  next = each("say 1 Hi", "pause 1", "reply A 1 No", "hint A 1 No", "keep")
  rest = each("", "{next}\n{one_question}")
  expect mistake_in("{one_question}\nkeep\n{rest}")
    == `4: "keep" needs a question straight after it`
}

test "keep is refused before the first question" {
  top = each("", "say 1 Hi", "cassette 30")
  expect mistake_in("{top}\nkeep\n{one_question}") == `2: "keep" needs a question before it`
}

test "refuses a control character anywhere in a line" {
  control = each("\u{0}", "\u{b}", "\u{c}", "\r", "\u{7f}", "\u{85}")
  line = each("{control}say 1 Hi", "say 1 H{control}i", "say 1 Hi{control}", "{control}")
  expect mistake_in("{line}\r\n") == "1: the line has a control character"
}

test "explains a flaw in the conversation" {
  expect mistake_in("") == "0: the quiz has no questions"
  expect mistake_in("pause 1") == "1: a pause needs a question before it"
  expect mistake_in("ask 1 Why?") == "1: this question has no answer pause"
  expect mistake_in("hint A 1 No") == "1: a reply or a hint has to come after its question's pause"
  expect mistake_in("ask 1 Why?\npause 1\nreply ABD 1 No")
    == "2: button C needs a reply or a hint straight after this pause"
}

test "a damaged quiz never causes a panic" (position: u16, new_byte: u8?) {
  var damaged = copy every_kind_of_line.bytes
  index = Int(position) % damaged.size
  if new_byte is some(byte) { damaged[index] = byte } else { damaged.truncate(index) }
  _ = mistake_in(damaged.utf8_lossy())
}
