// These tests run the real main on a simulated machine, and so do those in commands/. This file has
// what they share, and the tests that aren't about one command or a refusal.
import server/scenarios { CommandResult, run_command, start_command, write_file }

pub fn with_tool(scene: fn()) {
  scenarios.run(main, autostart: false, files: [("quiz", quiz)], scene)
}

pub const quiz = """
  fastest 100%
  ask 3 Two and two?
  pause 4
  reply B 1 Yes.
  reply ACD 2.5 No, four.
  say 1 Bye.
  """

pub const lesson = """
  cassette 0:30
  opening 2 Karibu tena!
  closing 3 Put in the next cassette.
  say 4 Karibu!
  ask 5 What is two and two? A, 3. B, 4.
  pause 4
  reply B 1 Yes!
  reply ACD 2 It is four.
  ask 4 What is half of ten? A, 5. B, 2.
  pause 2
  reply A 1 Yes!
  reply BCD 2 It is five.
  ask 3 Is nine odd? A, yes. B, no.
  pause 2
  reply A 1 Yes!
  reply BCD 2 It is odd.
  say 1 Kwaheri!
  """

pub const perfect = "switch 0\nfastest 100%\n"
pub const announcements = "opening 2 Welcome back.\nclosing 2 Next cassette.\n"

// A question that takes ten seconds on a perfect toy, unless it takes longer or less time to ask.
pub fn question(number: Int, length: Int = 6) -> Text {
  "ask {length} Question {number}?\npause 2\nreply ABCD 2 Answer {number}.\n"
}

pub fn questions(first: Int, last: Int) -> Text {
  List.filled_by(last - first + 1, at => question(first + at)).join("")
}

pub const two_and_two = """
  ask 5 What is two and two? A, 3. B, 4.
  pause 4
  reply B 1 Yes!
  reply ACD 2 It is four.
  """

pub const lesson_with_leaders = """
  cassette 32
  leader 4
  opening 2 Karibu tena!
  closing 3 Put in the next cassette.
  say 6 Karibu!
  ask 5 What is two and two? A, 3. B, 4.
  pause 4
  reply B 1 Yes!
  reply ACD 2 It is four.
  ask 14 Here is a long story. Who sold the goat? A, Amani. B, Baraka.
  pause 2
  reply A 1 Yes!
  reply BCD 3 It was Amani.
  """

// Each question takes two seconds more than it takes to ask, on a perfect toy.
pub fn quick_questions(lengths: [Int]) -> Text {
  lengths.map(length => "ask {length} Why?\npause 1\nreply ABCD 1 No.\n").join("")
}

pub const short_question = "switch 0\nask 4 Question 1?\npause 5\nreply ABCD 2 Answer 1.\n"

test "the help lists the commands, or describes one" with scenarios {
  with_tool(() => {
    overview = """
      usage: quiztape COMMAND
      Lays out a quiz on a four-track tape, and plays it to scripted pupils.
        cues QUIZ         list what to record on each track
        map QUIZ          draw the tracks side by side
        play QUIZ PUPILS  print what each pupil hears
        -h, --help

      """
    expect run_command(each("--help", "-h", "help")) == CommandResult { stdout: overview }

    of_play = "usage: quiztape play QUIZ PUPILS\nprint what each pupil hears\n  -h, --help\n"
    for command in ["play --help", "play quiz -h", "help play"] {
      expect run_command(command) == CommandResult { stdout: of_play }
    }
  })
}

test "a bad command line or an unreadable file exits with 2" with scenarios {
  with_tool(() => {
    expect run_command("cues x")
      == CommandResult { exit_code: 2, stderr: "quiztape: \"x\": no such file or folder\n" }
    write_file("latin", concat([quiz, "\nsay 1 Caf", [0xe9]]))
    expect run_command("cues latin")
      == CommandResult { exit_code: 2, stderr: "quiztape: \"latin\": it isn't UTF-8 text\n" }
    expect run_command("cues").exit_code == 2
    expect run_command("--help").stdout.contains("usage")
  })
}

test "a reader that goes away ends the tool with 141" with scenarios {
  with_tool(() => {
    process = start_command("cues quiz")
    process.close_output()
    expect process.wait_for_exit(1m) == 141
  })
}

test "without a cassette line, announcements and keep change no output" with scenarios {
  with_tool(() => {
    write_file("class", "pupil P\npress B 1 after lamp 2")
    command = each("cues long", "map long", "play long class")
    write_file("long", questions(1, 2))
    plain = run_command(command).stdout
    write_file("long", "{announcements}{question(1)}keep\n{question(2)}")
    expect run_command(command) == CommandResult { stdout: plain }
  })
}
