// These tests run the real main on a simulated machine, and so do those in commands/. This file has
// what they share, and the tests that aren't about one command or a refusal.
import server/scenarios { CommandResult, run_command, start_command, write_file }
import ./samples { question, questions }

// Runs `scene` on a machine that has `quiz` in a file of that name.
pub fn with_tool(scene: fn()) {
  scenarios.run(main, autostart: false, files: [("quiz", quiz)], scene)
}

pub const quiz = """
  fastest 100%
  ask 3 Two and two?
  pause 4
  reply B 1 Yes.
  reply ACD 2.5 No, four.
  say 1 Bye.
  """

pub const announcements = "opening 2 Welcome back.\nclosing 2 Next cassette.\n"

pub const two_and_two = """
  ask 5 What is two and two? A, 3. B, 4.
  pause 4
  reply B 1 Yes!
  reply ACD 2 It is four.
  """

pub const two_tries = """
  ask 6 Which lake is Kisumu on? A, Victoria. B, Turkana.
  pause 5
  reply A 5 Hongera! Keep your button down.
  reply BCD 1 Not that one.
  say 2 Its market sells tilapia.
  hint BCD 3 Look west, and wait for the lamp.
  pause 4
  reply A 1 Yes!
  reply BCD 2 It is Victoria.
  """

// Each of these lessons takes two cassettes.
pub const lesson = """
  cassette 0:30
  opening 2 Karibu tena!
  closing 3 Put in the next cassette.
  say 4 Karibu!
  {two_and_two}
  ask 4 What is half of ten? A, 5. B, 2.
  pause 2
  reply A 1 Yes!
  reply BCD 2 It is five.
  ask 3 Is nine odd? A, yes. B, no.
  pause 2
  reply A 1 Yes!
  reply BCD 2 It is odd.
  say 1 Kwaheri!
  """

pub const lesson_with_leaders = """
  cassette 32
  leader 4
  opening 2 Karibu tena!
  closing 3 Put in the next cassette.
  say 6 Karibu!
  {two_and_two}
  ask 14 Here is a long story. Who sold the goat? A, Amani. B, Baraka.
  pause 2
  reply A 1 Yes!
  reply BCD 3 It was Amani.
  """

test "the help lists the commands, or describes one" with scenarios {
  with_tool(() => {
    overview = """
      usage: quiztape COMMAND
      Lays out a quiz on a four-track tape, and plays it to scripted pupils.
        cues QUIZ         list what to record on each track
        map QUIZ          draw the tracks side by side
        play QUIZ PUPILS  print what each pupil hears
        -h, --help

      """
    expect run_command(each("--help", "-h", "help")) == CommandResult { stdout: overview }

    of_play = "usage: quiztape play QUIZ PUPILS\nprint what each pupil hears\n  -h, --help\n"
    for command in ["play --help", "play quiz -h", "help play"] {
      expect run_command(command) == CommandResult { stdout: of_play }
    }
  })
}

test "a bad command line or an unreadable file exits with 2" with scenarios {
  with_tool(() => {
    expect run_command("cues x")
      == CommandResult { exit_code: 2, stderr: "quiztape: \"x\": no such file or folder\n" }
    write_file("latin", concat([quiz, "\nsay 1 Caf", [0xe9]]))
    expect run_command("cues latin")
      == CommandResult { exit_code: 2, stderr: "quiztape: \"latin\": it isn't UTF-8 text\n" }
    expect run_command("cues").exit_code == 2
    expect run_command("--help").stdout.contains("usage")
  })
}

test "a reader that goes away ends the tool with 141" with scenarios {
  with_tool(() => {
    process = start_command("cues quiz")
    process.close_output()
    expect process.wait_for_exit(1m) == 141
  })
}

test "without a cassette line, announcements and keep change no output" with scenarios {
  with_tool(() => {
    write_file("class", "pupil P\npress B 1 after lamp 2")
    command = each("cues long", "map long", "play long class")
    write_file("long", questions(1, 2))
    plain = run_command(command).stdout
    write_file("long", "{announcements}{question(1)}keep\n{question(2)}")
    expect run_command(command) == CommandResult { stdout: plain }
  })
}
