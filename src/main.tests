// These tests run the real main on a simulated machine.
import server/scenarios { CommandResult, run_command, start_command, write_file }

const quiz = """
  fastest 100%
  ask 3 Two and two?
  pause 4
  reply B 1 Yes.
  reply ACD 2.5 No, four.
  say 1 Bye.
  """

fn with_tool(scene: fn()) {
  scenarios.run(main, autostart: false, files: [("quiz", quiz)], scene)
}

test "cues lists each track" with scenarios {
  with_tool(() => {
    run = run_command("cues quiz")
    expect run.exit_code == 0 and run.stderr == ""
    sections = run.stdout.split_text("\n\n").list()
    expect sections.size == 5
    expect sections[1] == """
      Track B, with 1.5 s of padding
        0:00.000  0:03.000  ask   Two and two?
        0:03.000  0:07.000  (answer pause, lamp 1)
        0:07.000  0:07.100  (guard gap)
        0:07.100  0:08.100  reply Yes.
        0:08.100  0:09.100  say   Bye.
        0:09.100  0:10.600  (padding)
      """
    expect sections[4] == "The tape plays for 0:10.600, and is 0.50 m long.\n"
  })
}

test "map draws the tracks side by side" with scenarios {
  with_tool(() => {
    expected = """
      Question 1, 0:00.000 to 0:10.600
        A ????????????????????****************************rrrrrrrrrrrrrrrrrsssssss
        B ????????????????????****************************rrrrrrrsssssss..........
        C ????????????????????****************************rrrrrrrrrrrrrrrrrsssssss
        D ????????????????????****************************rrrrrrrrrrrrrrrrrsssssss

      ? question   * answer pause   r reply   h hint   s shared passage   . silence

      """
    expect run_command("map quiz") == CommandResult { stdout: expected }
  })
}

test "play prints what each pupil hears" with scenarios {
  with_tool(() => {
    write_file(
      "class",
      "pupil Amina\nmotor 50%\npress B 1 after lamp 1\npupil Juma\npress B at 7.5",
    )
    expected = """
      Amina, with the motor at 50%
        0:00.000  [A] ask   Two and two?
        0:06.000      lamp 1 lights
        0:07.000      presses B
        0:14.000      lamp goes out
        0:14.200  [B] reply Yes.
        0:16.200  [B] say   Bye.
        0:21.200      motor stops

      Juma, with the motor at 100%
        0:00.000  [A] ask   Two and two?
        0:03.000      lamp 1 lights
        0:07.000      lamp goes out
        0:07.100  [A] reply No, four. (without the last 2.1 s)
        0:07.500      presses B
        0:07.600  [B] reply Yes. (without the first 0.5 s)
        0:08.100  [B] say   Bye.
        0:10.600      motor stops

      """
    expect run_command("play quiz class") == CommandResult { stdout: expected }
  })
}

test "each pupil starts with the tape rewound and A down" with scenarios {
  with_tool(() => {
    write_file("class", "pupil P\npress C 1 after lamp 1")
    alone = run_command("play quiz class").stdout
    write_file("class", "pupil P\npress C 1 after lamp 1\n".repeat(3))
    expect run_command("play quiz class") == CommandResult { stdout: "{alone}\n{alone}\n{alone}" }
  })
}

test "a motor that is faster than the quiz allows for can clip a reply" with scenarios {
  with_tool(() => {
    write_file("class", "pupil P\nmotor 200%\npress B 1.999 after lamp 1\npress C at 4")
    expect run_command("play quiz class").stdout
      .contains("[B] reply Yes. (without the first 0.098 s and the last 0.1 s)\n")
  })
}

test "a slow motor doesn't shorten the switch, or wait for a repeated press" with scenarios {
  with_tool(() => {
    write_file("class", "pupil P\nmotor 1%\npress B at 0.05\npress B at 0.17")
    expect run_command("play quiz class").stdout.lines()[1..4] == [
      "  0:00.050      presses B",
      "  0:00.150  [B] ask   Two and two? (without the first 0.001 s)",
      "  0:00.170      presses B",
    ]
  })
}

test "a late press can skip a shared passage, or hear it again on another track" with scenarios {
  with_tool(() => {
    write_file("class", "pupil P\npress B at 9.2")
    expect run_command("play quiz class").stdout.lines()[4..] == [
      "  0:07.100  [A] reply No, four. (without the last 0.4 s)",
      "  0:09.200      presses B",
      "  0:10.600      motor stops",
    ]

    write_file("class", "pupil P\npress B at 4\npress A at 9.5")
    expect run_command("play quiz class").stdout.lines()[6..] == [
      "  0:08.100  [B] say   Bye.",
      "  0:09.500      presses A",
      "  0:09.600  [A] say   Bye.",
      "  0:10.600      motor stops",
    ]
  })
}

test "a press during a question lists it once for each track" with scenarios {
  with_tool(() => {
    write_file("class", "pupil P\npress B at 1")
    expect run_command("play quiz class").stdout.lines()[1..4] == [
      "  0:00.000  [A] ask   Two and two? (without the last 2 s)",
      "  0:01.000      presses B",
      "  0:01.100  [B] ask   Two and two? (without the first 1.1 s)",
    ]
  })
}

test "a press after the motor has stopped is listed, and does nothing" with scenarios {
  with_tool(() => {
    write_file("class", "pupil P")
    untouched = run_command("play quiz class").stdout
    (time, printed) = each(("10.6", "0:10.600"), ("1000000000", "16666666:40.000"))
    write_file("class", "pupil P\npress B at {time}")
    expect run_command("play quiz class")
      == CommandResult { stdout: "{untouched}{printed.pad_start(10)}      presses B\n" }
  })
}

fn refusal(message: Str) -> CommandResult {
  CommandResult { exit_code: 1, stderr: "quiztape: {message}\n" }
}

test "a mistake in a quiz is reported with its place" with scenarios {
  with_tool(() => {
    write_file("bad", "\nask 1 Why?")
    expect run_command("cues bad") == refusal("bad:2: this question has no answer pause")
    write_file("bad", "")
    expect run_command("cues bad") == refusal("bad: the quiz has no questions")
    write_file("bad", "{quiz}\nsay 1000000000 On and on.")
    expect run_command("cues bad") == refusal("bad:7: the tape would play for more than 31 years")
  })
}

test "a mistake in a later pupil leaves no partial output" with scenarios {
  with_tool(() => {
    write_file("class", "pupil Amina\npupil Juma\npress A 1 after lamp 2")
    expect run_command("play quiz class")
      == refusal(`class:3: expected a lamp from 1 to 1, but found "2"`)
  })
}

test "a comment can't hide the line after a lone carriage return" with scenarios {
  with_tool(() => {
    message = "the comment has a line break that isn't LF or CR LF"
    write_file("bad", "{quiz}\n# Two\rask 3 Three and three?\rpause 4\rreply ABCD 1 Six.\r")
    expect run_command("cues bad") == refusal("bad:7: {message}")
    write_file("class", "pupil Amina\n# He guesses.\rpupil Juma\npress B at 4")
    expect run_command("play quiz class") == refusal("class:2: {message}")
  })
}

test "a bad command line or an unreadable file exits with 2" with scenarios {
  with_tool(() => {
    expect run_command("cues x")
      == CommandResult { exit_code: 2, stderr: "quiztape: \"x\": no such file or folder\n" }
    write_file("latin", concat([quiz, "\nsay 1 Caf", [0xe9]]))
    expect run_command("cues latin")
      == CommandResult { exit_code: 2, stderr: "quiztape: \"latin\": it isn't UTF-8 text\n" }
    expect run_command("cues").exit_code == 2
    expect run_command("--help").stdout.contains("usage")
  })
}

test "a reader that goes away ends the tool with 141" with scenarios {
  with_tool(() => {
    process = start_command("cues quiz")
    process.close_output()
    expect process.wait_for_exit(1m) == 141
  })
}

const lesson = """
  cassette 0:30
  opening 2 Karibu tena!
  closing 3 Put in the next cassette.
  say 4 Karibu!
  ask 5 What is two and two? A, 3. B, 4.
  pause 4
  reply B 1 Yes!
  reply ACD 2 It is four.
  ask 4 What is half of ten? A, 5. B, 2.
  pause 2
  reply A 1 Yes!
  reply BCD 2 It is five.
  ask 3 Is nine odd? A, yes. B, no.
  pause 2
  reply A 1 Yes!
  reply BCD 2 It is odd.
  say 1 Kwaheri!
  """

const perfect = "switch 0\nfastest 100%\n"
const announcements = "opening 2 Welcome back.\nclosing 2 Next cassette.\n"

// A question that takes ten seconds on a perfect toy, unless it takes longer or less time to ask.
fn question(number: Int, length: Int = 6) -> Text {
  "ask {length} Question {number}?\npause 2\nreply ABCD 2 Answer {number}.\n"
}

fn questions(first: Int, last: Int) -> Text {
  List.filled_by(last - first + 1, at => question(first + at)).join("")
}

test "cues heads each cassette, with times from zero and lamps that run on" with scenarios {
  with_tool(() => {
    write_file("long", lesson)
    expected = """
      Cassette 1 of 2, question 1

      Track A, with 0 s of padding
        0:00.000  0:04.000  say   Karibu!
        0:04.000  0:09.000  ask   What is two and two? A, 3. B, 4.
        0:09.000  0:13.200  (answer pause, lamp 1)
        0:13.200  0:13.305  (guard gap)
        0:13.305  0:15.305  reply It is four.
        0:15.305  0:18.305  say   Put in the next cassette.

      Track B, with 1 s of padding
        0:00.000  0:04.000  say   Karibu!
        0:04.000  0:09.000  ask   What is two and two? A, 3. B, 4.
        0:09.000  0:13.200  (answer pause, lamp 1)
        0:13.200  0:13.305  (guard gap)
        0:13.305  0:14.305  reply Yes!
        0:14.305  0:17.305  say   Put in the next cassette.
        0:17.305  0:18.305  (padding)

      Track C, with 0 s of padding
        0:00.000  0:04.000  say   Karibu!
        0:04.000  0:09.000  ask   What is two and two? A, 3. B, 4.
        0:09.000  0:13.200  (answer pause, lamp 1)
        0:13.200  0:13.305  (guard gap)
        0:13.305  0:15.305  reply It is four.
        0:15.305  0:18.305  say   Put in the next cassette.

      Track D, with 0 s of padding
        0:00.000  0:04.000  say   Karibu!
        0:04.000  0:09.000  ask   What is two and two? A, 3. B, 4.
        0:09.000  0:13.200  (answer pause, lamp 1)
        0:13.200  0:13.305  (guard gap)
        0:13.305  0:15.305  reply It is four.
        0:15.305  0:18.305  say   Put in the next cassette.

      The tape plays for 0:18.305, and is 0.87 m long.

      Cassette 2 of 2, questions 2 to 3

      Track A, with 2 s of padding
        0:00.000  0:02.000  say   Karibu tena!
        0:02.000  0:06.000  ask   What is half of ten? A, 5. B, 2.
        0:06.000  0:08.100  (answer pause, lamp 2)
        0:08.100  0:08.205  (guard gap)
        0:08.205  0:09.205  reply Yes!
        0:09.205  0:10.205  (padding)
        0:10.205  0:13.205  ask   Is nine odd? A, yes. B, no.
        0:13.205  0:15.305  (answer pause, lamp 3)
        0:15.305  0:15.410  (guard gap)
        0:15.410  0:16.410  reply Yes!
        0:16.410  0:17.410  say   Kwaheri!
        0:17.410  0:18.410  (padding)

      Track B, with 0 s of padding
        0:00.000  0:02.000  say   Karibu tena!
        0:02.000  0:06.000  ask   What is half of ten? A, 5. B, 2.
        0:06.000  0:08.100  (answer pause, lamp 2)
        0:08.100  0:08.205  (guard gap)
        0:08.205  0:10.205  reply It is five.
        0:10.205  0:13.205  ask   Is nine odd? A, yes. B, no.
        0:13.205  0:15.305  (answer pause, lamp 3)
        0:15.305  0:15.410  (guard gap)
        0:15.410  0:17.410  reply It is odd.
        0:17.410  0:18.410  say   Kwaheri!

      Track C, with 0 s of padding
        0:00.000  0:02.000  say   Karibu tena!
        0:02.000  0:06.000  ask   What is half of ten? A, 5. B, 2.
        0:06.000  0:08.100  (answer pause, lamp 2)
        0:08.100  0:08.205  (guard gap)
        0:08.205  0:10.205  reply It is five.
        0:10.205  0:13.205  ask   Is nine odd? A, yes. B, no.
        0:13.205  0:15.305  (answer pause, lamp 3)
        0:15.305  0:15.410  (guard gap)
        0:15.410  0:17.410  reply It is odd.
        0:17.410  0:18.410  say   Kwaheri!

      Track D, with 0 s of padding
        0:00.000  0:02.000  say   Karibu tena!
        0:02.000  0:06.000  ask   What is half of ten? A, 5. B, 2.
        0:06.000  0:08.100  (answer pause, lamp 2)
        0:08.100  0:08.205  (guard gap)
        0:08.205  0:10.205  reply It is five.
        0:10.205  0:13.205  ask   Is nine odd? A, yes. B, no.
        0:13.205  0:15.305  (answer pause, lamp 3)
        0:15.305  0:15.410  (guard gap)
        0:15.410  0:17.410  reply It is odd.
        0:17.410  0:18.410  say   Kwaheri!

      The tape plays for 0:18.410, and is 0.88 m long.

      """
    expect run_command("cues long") == CommandResult { stdout: expected }
  })
}

test "a cassette that is exactly full is headed too, and has no announcements" with scenarios {
  with_tool(() => {
    write_file("long", "{perfect}cassette 20\n{announcements}{questions(1, 2)}")
    rows = """
        0:00.000  0:06.000  ask   Question 1?
        0:06.000  0:08.000  (answer pause, lamp 1)
        0:08.000  0:10.000  reply Answer 1.
        0:10.000  0:16.000  ask   Question 2?
        0:16.000  0:18.000  (answer pause, lamp 2)
        0:18.000  0:20.000  reply Answer 2.
      """
    tracks = ["A", "B", "C", "D"].map(letter => "Track {letter}, with 0 s of padding\n{rows}\n\n")
    total = "The tape plays for 0:20.000, and is 0.95 m long.\n"
    expect run_command("cues long")
      == CommandResult { stdout: "Cassette 1 of 1, questions 1 to 2\n\n{tracks.join("")}{total}" }
  })
}

test "map heads each cassette, and has one legend" with scenarios {
  with_tool(() => {
    write_file("long", "{perfect}cassette 35\n{announcements}{questions(1, 4)}")
    expected = """
      Cassette 1 of 2, questions 1 to 2

      Question 1, 0:00.000 to 0:10.000
        A ???????????????????????????????????????????***************rrrrrrrrrrrrrr
        B ???????????????????????????????????????????***************rrrrrrrrrrrrrr
        C ???????????????????????????????????????????***************rrrrrrrrrrrrrr
        D ???????????????????????????????????????????***************rrrrrrrrrrrrrr

      Question 2, 0:10.000 to 0:22.000
        A ????????????????????????????????????************rrrrrrrrrrrrssssssssssss
        B ????????????????????????????????????************rrrrrrrrrrrrssssssssssss
        C ????????????????????????????????????************rrrrrrrrrrrrssssssssssss
        D ????????????????????????????????????************rrrrrrrrrrrrssssssssssss

      Cassette 2 of 2, questions 3 to 4

      Introduction, 0:00.000 to 0:02.000
        A ssssssssssssssssssssssssssssssssssssssssssssssssssssssssssssssssssssssss
        B ssssssssssssssssssssssssssssssssssssssssssssssssssssssssssssssssssssssss
        C ssssssssssssssssssssssssssssssssssssssssssssssssssssssssssssssssssssssss
        D ssssssssssssssssssssssssssssssssssssssssssssssssssssssssssssssssssssssss

      Question 3, 0:02.000 to 0:12.000
        A ???????????????????????????????????????????***************rrrrrrrrrrrrrr
        B ???????????????????????????????????????????***************rrrrrrrrrrrrrr
        C ???????????????????????????????????????????***************rrrrrrrrrrrrrr
        D ???????????????????????????????????????????***************rrrrrrrrrrrrrr

      Question 4, 0:12.000 to 0:22.000
        A ???????????????????????????????????????????***************rrrrrrrrrrrrrr
        B ???????????????????????????????????????????***************rrrrrrrrrrrrrr
        C ???????????????????????????????????????????***************rrrrrrrrrrrrrr
        D ???????????????????????????????????????????***************rrrrrrrrrrrrrr

      ? question   * answer pause   r reply   h hint   s shared passage   . silence

      """
    expect run_command("map long") == CommandResult { stdout: expected }
  })
}

test "without a cassette line, announcements and keep change no output" with scenarios {
  with_tool(() => {
    write_file("class", "pupil P\npress B 1 after lamp 2")
    command = each("cues long", "map long", "play long class")
    write_file("long", questions(1, 2))
    plain = run_command(command).stdout
    write_file("long", "{announcements}{question(1)}keep\n{question(2)}")
    expect run_command(command) == CommandResult { stdout: plain }
  })
}

test "every command refuses a quiz that no split fits, or a stray keep" with scenarios {
  with_tool(() => {
    write_file("class", "pupil P")
    command = each("cues bad", "map bad", "play bad class")
    top = "{perfect}cassette 21.999\nopening 2 Welcome back.\n"
    write_file("bad", "{top}{questions(1, 2)}keep\n{question(3)}")
    expect run_command(command) == refusal(
      `bad:8: these 2 questions, joined by "keep", need a cassette of 0:22.000, `
        + "but one holds 0:21.999"
    )

    write_file("bad", "{top}closing 3 Bye.\nsay 9 Karibu!\n{questions(1, 2)}")
    expect run_command(command)
      == refusal("bad:7: this question needs a cassette of 0:22.000, but one holds 0:21.999")

    write_file("bad", "{top}{question(1)}say 1000000000 On and on.")
    expect run_command(command) == refusal("bad:8: the tape would play for more than 31 years")

    write_file("bad", "cassette 30:00\n{question(1)}keep\nsay 2 Now a harder one.\n{question(2)}")
    expect run_command(command) == refusal(`bad:5: "keep" needs a question straight after it`)
  })
}

test "play runs the cassettes on one clock, and the button stays down" with scenarios {
  with_tool(() => {
    write_file("long", lesson)
    write_file("class", "pupil Baraka\nmotor 80%\npress C 1 after lamp 1\npress A 1 after lamp 3")
    expected = """
      Baraka, with the motor at 80%
        0:00.000  [A] say   Karibu!
        0:05.000  [A] ask   What is two and two? A, 3. B, 4.
        0:11.250      lamp 1 lights
        0:12.250      presses C
        0:16.500      lamp goes out
        0:16.632  [C] reply It is four.
        0:19.132  [C] say   Put in the next cassette.
        0:22.882      cassette 2 starts
        0:22.882  [C] say   Karibu tena!
        0:25.382  [C] ask   What is half of ten? A, 5. B, 2.
        0:30.382      lamp 2 lights
        0:33.007      lamp goes out
        0:33.138  [C] reply It is five.
        0:35.638  [C] ask   Is nine odd? A, yes. B, no.
        0:39.388      lamp 3 lights
        0:40.388      presses A
        0:42.013      lamp goes out
        0:42.144  [A] reply Yes!
        0:43.394  [A] say   Kwaheri!
        0:45.894      motor stops

      """
    expect run_command("play long class") == CommandResult { stdout: expected }
  })
}

test "keep moves a cut, and earlier cassettes take as much as they can" with scenarios {
  with_tool(() => {
    keep = "keep\n# This one follows from the last.\n"
    write_file("long", "{perfect}cassette 30\n{questions(1, 3)}{keep}{questions(4, 7)}")
    write_file("class", "pupil Amina")
    expected = """
      Amina, with the motor at 100%
        0:00.000  [A] ask   Question 1?
        0:06.000      lamp 1 lights
        0:08.000      lamp goes out
        0:08.000  [A] reply Answer 1.
        0:10.000  [A] ask   Question 2?
        0:16.000      lamp 2 lights
        0:18.000      lamp goes out
        0:18.000  [A] reply Answer 2.
        0:20.000      cassette 2 starts
        0:20.000  [A] ask   Question 3?
        0:26.000      lamp 3 lights
        0:28.000      lamp goes out
        0:28.000  [A] reply Answer 3.
        0:30.000  [A] ask   Question 4?
        0:36.000      lamp 4 lights
        0:38.000      lamp goes out
        0:38.000  [A] reply Answer 4.
        0:40.000  [A] ask   Question 5?
        0:46.000      lamp 5 lights
        0:48.000      lamp goes out
        0:48.000  [A] reply Answer 5.
        0:50.000      cassette 3 starts
        0:50.000  [A] ask   Question 6?
        0:56.000      lamp 6 lights
        0:58.000      lamp goes out
        0:58.000  [A] reply Answer 6.
        1:00.000  [A] ask   Question 7?
        1:06.000      lamp 7 lights
        1:08.000      lamp goes out
        1:08.000  [A] reply Answer 7.
        1:10.000      motor stops

      """
    expect run_command("play long class") == CommandResult { stdout: expected }
  })
}

test "a question with no room for a closing can go on the last cassette" with scenarios {
  with_tool(() => {
    top = "{perfect}cassette 18\nopening 1 Welcome back.\nclosing 8 Next cassette.\n"
    write_file("long", "{top}{question(1)}{question(2, 8)}{question(3, 1)}")
    write_file("class", "pupil Amina")
    expected = """
      Amina, with the motor at 100%
        0:00.000  [A] ask   Question 1?
        0:06.000      lamp 1 lights
        0:08.000      lamp goes out
        0:08.000  [A] reply Answer 1.
        0:10.000  [A] say   Next cassette.
        0:18.000      cassette 2 starts
        0:18.000  [A] say   Welcome back.
        0:19.000  [A] ask   Question 2?
        0:27.000      lamp 2 lights
        0:29.000      lamp goes out
        0:29.000  [A] reply Answer 2.
        0:31.000  [A] ask   Question 3?
        0:32.000      lamp 3 lights
        0:34.000      lamp goes out
        0:34.000  [A] reply Answer 3.
        0:36.000      motor stops

      """
    expect run_command("play long class") == CommandResult { stdout: expected }
  })
}

test "a change of track carries on across a swap, which comes before a press" with scenarios {
  with_tool(() => {
    write_file("long", lesson)
    write_file("class", "pupil P\npress C at 18.275")
    expect run_command("play long class").stdout.lines()[6..10] == [
      "  0:15.305  [A] say   Put in the next cassette. (without the last 0.03 s)",
      "  0:18.275      presses C",
      "  0:18.305      cassette 2 starts",
      "  0:18.375  [C] say   Karibu tena! (without the first 0.07 s)",
    ]

    write_file("class", "pupil P\npress A at 18.305")
    expect run_command("play long class").stdout.lines()[7..10] == [
      "  0:18.305      cassette 2 starts",
      "  0:18.305      presses A",
      "  0:18.305  [A] say   Karibu tena!",
    ]
  })
}

test "only play refuses cassettes that add up to more than 31 years" with scenarios {
  with_tool(() => {
    write_file("class", "pupil P")
    top = "{perfect}cassette 500000001\n{question(1, 499_999_996)}"
    write_file("long", "{top}{question(2, 499_999_996)}")
    expect run_command("play long class").stdout.ends_with("16666666:40.000      motor stops\n")

    write_file("long", "{top}{question(2, 499_999_997)}")
    expect run_command("play long class")
      == refusal("long: the cassettes would play for more than 31 years")
    expect run_command(each("cues long", "map long")).stdout.contains("Cassette 2 of 2, question 2")
  })
}

const two_and_two = """
  ask 5 What is two and two? A, 3. B, 4.
  pause 4
  reply B 1 Yes!
  reply ACD 2 It is four.
  """

test "cues starts each track with the leader, which isn't padding" with scenarios {
  with_tool(() => {
    write_file("blank", "leader 6.5\nsay 4 Karibu!\n{two_and_two}")
    expected = """
      Track A, with 0 s of padding
        0:00.000  0:06.500  (leader)
        0:06.500  0:10.500  say   Karibu!
        0:10.500  0:15.500  ask   What is two and two? A, 3. B, 4.
        0:15.500  0:19.700  (answer pause, lamp 1)
        0:19.700  0:19.805  (guard gap)
        0:19.805  0:21.805  reply It is four.

      Track B, with 1 s of padding
        0:00.000  0:06.500  (leader)
        0:06.500  0:10.500  say   Karibu!
        0:10.500  0:15.500  ask   What is two and two? A, 3. B, 4.
        0:15.500  0:19.700  (answer pause, lamp 1)
        0:19.700  0:19.805  (guard gap)
        0:19.805  0:20.805  reply Yes!
        0:20.805  0:21.805  (padding)

      Track C, with 0 s of padding
        0:00.000  0:06.500  (leader)
        0:06.500  0:10.500  say   Karibu!
        0:10.500  0:15.500  ask   What is two and two? A, 3. B, 4.
        0:15.500  0:19.700  (answer pause, lamp 1)
        0:19.700  0:19.805  (guard gap)
        0:19.805  0:21.805  reply It is four.

      Track D, with 0 s of padding
        0:00.000  0:06.500  (leader)
        0:06.500  0:10.500  say   Karibu!
        0:10.500  0:15.500  ask   What is two and two? A, 3. B, 4.
        0:15.500  0:19.700  (answer pause, lamp 1)
        0:19.700  0:19.805  (guard gap)
        0:19.805  0:21.805  reply It is four.

      The tape plays for 0:21.805, and is 1.04 m long.

      """
    expect run_command("cues blank") == CommandResult { stdout: expected }
  })
}

test "a leader of 0 has no row" with scenarios {
  with_tool(() => {
    write_file("blank", "leader 0\n{two_and_two}")
    expected = """
      Track A, with 0 s of padding
        0:00.000  0:05.000  ask   What is two and two? A, 3. B, 4.
        0:05.000  0:09.200  (answer pause, lamp 1)
        0:09.200  0:09.305  (guard gap)
        0:09.305  0:11.305  reply It is four.

      Track B, with 1 s of padding
        0:00.000  0:05.000  ask   What is two and two? A, 3. B, 4.
        0:05.000  0:09.200  (answer pause, lamp 1)
        0:09.200  0:09.305  (guard gap)
        0:09.305  0:10.305  reply Yes!
        0:10.305  0:11.305  (padding)

      Track C, with 0 s of padding
        0:00.000  0:05.000  ask   What is two and two? A, 3. B, 4.
        0:05.000  0:09.200  (answer pause, lamp 1)
        0:09.200  0:09.305  (guard gap)
        0:09.305  0:11.305  reply It is four.

      Track D, with 0 s of padding
        0:00.000  0:05.000  ask   What is two and two? A, 3. B, 4.
        0:05.000  0:09.200  (answer pause, lamp 1)
        0:09.200  0:09.305  (guard gap)
        0:09.305  0:11.305  reply It is four.

      The tape plays for 0:11.305, and is 0.54 m long.

      """
    expect run_command("cues blank") == CommandResult { stdout: expected }
  })
}

test "map leaves the leader out, and makes no introduction of it" with scenarios {
  with_tool(() => {
    second = "ask 4 What is half of ten? A, 5. B, 2.\npause 2\nreply A 1 Yes!\n"
    write_file("blank", "leader 0:07\n{two_and_two}\n{second}reply BCD 3 It is five.")
    expected = """
      Question 1, 0:07.000 to 0:18.305
        A ????????????????????????????????***************************rrrrrrrrrrrrr
        B ????????????????????????????????***************************rrrrrrr......
        C ????????????????????????????????***************************rrrrrrrrrrrrr
        D ????????????????????????????????***************************rrrrrrrrrrrrr

      Question 2, 0:18.305 to 0:27.510
        A ???????????????????????????????*****************.rrrrrrr................
        B ???????????????????????????????*****************.rrrrrrrrrrrrrrrrrrrrrrr
        C ???????????????????????????????*****************.rrrrrrrrrrrrrrrrrrrrrrr
        D ???????????????????????????????*****************.rrrrrrrrrrrrrrrrrrrrrrr

      ? question   * answer pause   r reply   h hint   s shared passage   . silence

      """
    expect run_command("map blank") == CommandResult { stdout: expected }
  })
}

test "play passes the leader in silence, and a press during it changes the track" with scenarios {
  with_tool(() => {
    write_file("blank", "leader 6\nsay 4 Karibu!\n{two_and_two}")
    baraka = "pupil Baraka\nmotor 80%\npress C at 7.45\npress B 1 after lamp 1"
    write_file("class", "pupil Amani\npress B at 2\n{baraka}")
    expected = """
      Amani, with the motor at 100%
        0:02.000      presses B
        0:06.000  [B] say   Karibu!
        0:10.000  [B] ask   What is two and two? A, 3. B, 4.
        0:15.000      lamp 1 lights
        0:19.200      lamp goes out
        0:19.305  [B] reply Yes!
        0:21.305      motor stops

      Baraka, with the motor at 80%
        0:07.450      presses C
        0:07.550  [C] say   Karibu! (without the first 0.04 s)
        0:12.500  [C] ask   What is two and two? A, 3. B, 4.
        0:18.750      lamp 1 lights
        0:19.750      presses B
        0:24.000      lamp goes out
        0:24.132  [B] reply Yes!
        0:26.632      motor stops

      """
    expect run_command("play blank class") == CommandResult { stdout: expected }
  })
}

test "a leader below the top is refused" with scenarios {
  with_tool(() => {
    write_file("bad", "leader 5\nsay 4 Karibu!\nleader 6\n{two_and_two}")
    expect run_command("cues bad") == refusal(`bad:3: "leader" is already set on line 1`)

    write_file("bad", "switch 5\nsay 4 Karibu!\nleader 6\n{two_and_two}")
    expect run_command("cues bad")
      == refusal(`bad:3: "leader" applies to the whole tape, so it has to be at the top`)
  })
}

const lesson_with_leaders = """
  cassette 32
  leader 4
  opening 2 Karibu tena!
  closing 3 Put in the next cassette.
  say 6 Karibu!
  ask 5 What is two and two? A, 3. B, 4.
  pause 4
  reply B 1 Yes!
  reply ACD 2 It is four.
  ask 14 Here is a long story. Who sold the goat? A, Amani. B, Baraka.
  pause 2
  reply A 1 Yes!
  reply BCD 3 It was Amani.
  """

test "cues starts every cassette with the leader, before its opening" with scenarios {
  with_tool(() => {
    write_file("long", lesson_with_leaders)
    expected = """
      Cassette 1 of 2, question 1

      Track A, with 0 s of padding
        0:00.000  0:04.000  (leader)
        0:04.000  0:10.000  say   Karibu!
        0:10.000  0:15.000  ask   What is two and two? A, 3. B, 4.
        0:15.000  0:19.200  (answer pause, lamp 1)
        0:19.200  0:19.305  (guard gap)
        0:19.305  0:21.305  reply It is four.
        0:21.305  0:24.305  say   Put in the next cassette.

      Track B, with 1 s of padding
        0:00.000  0:04.000  (leader)
        0:04.000  0:10.000  say   Karibu!
        0:10.000  0:15.000  ask   What is two and two? A, 3. B, 4.
        0:15.000  0:19.200  (answer pause, lamp 1)
        0:19.200  0:19.305  (guard gap)
        0:19.305  0:20.305  reply Yes!
        0:20.305  0:23.305  say   Put in the next cassette.
        0:23.305  0:24.305  (padding)

      Track C, with 0 s of padding
        0:00.000  0:04.000  (leader)
        0:04.000  0:10.000  say   Karibu!
        0:10.000  0:15.000  ask   What is two and two? A, 3. B, 4.
        0:15.000  0:19.200  (answer pause, lamp 1)
        0:19.200  0:19.305  (guard gap)
        0:19.305  0:21.305  reply It is four.
        0:21.305  0:24.305  say   Put in the next cassette.

      Track D, with 0 s of padding
        0:00.000  0:04.000  (leader)
        0:04.000  0:10.000  say   Karibu!
        0:10.000  0:15.000  ask   What is two and two? A, 3. B, 4.
        0:15.000  0:19.200  (answer pause, lamp 1)
        0:19.200  0:19.305  (guard gap)
        0:19.305  0:21.305  reply It is four.
        0:21.305  0:24.305  say   Put in the next cassette.

      The tape plays for 0:24.305, and is 1.16 m long.

      Cassette 2 of 2, question 2

      Track A, with 2 s of padding
        0:00.000  0:04.000  (leader)
        0:04.000  0:06.000  say   Karibu tena!
        0:06.000  0:20.000  ask   Here is a long story. Who sold the goat? A, Amani. B, Baraka.
        0:20.000  0:22.100  (answer pause, lamp 2)
        0:22.100  0:22.205  (guard gap)
        0:22.205  0:23.205  reply Yes!
        0:23.205  0:25.205  (padding)

      Track B, with 0 s of padding
        0:00.000  0:04.000  (leader)
        0:04.000  0:06.000  say   Karibu tena!
        0:06.000  0:20.000  ask   Here is a long story. Who sold the goat? A, Amani. B, Baraka.
        0:20.000  0:22.100  (answer pause, lamp 2)
        0:22.100  0:22.205  (guard gap)
        0:22.205  0:25.205  reply It was Amani.

      Track C, with 0 s of padding
        0:00.000  0:04.000  (leader)
        0:04.000  0:06.000  say   Karibu tena!
        0:06.000  0:20.000  ask   Here is a long story. Who sold the goat? A, Amani. B, Baraka.
        0:20.000  0:22.100  (answer pause, lamp 2)
        0:22.100  0:22.205  (guard gap)
        0:22.205  0:25.205  reply It was Amani.

      Track D, with 0 s of padding
        0:00.000  0:04.000  (leader)
        0:04.000  0:06.000  say   Karibu tena!
        0:06.000  0:20.000  ask   Here is a long story. Who sold the goat? A, Amani. B, Baraka.
        0:20.000  0:22.100  (answer pause, lamp 2)
        0:22.100  0:22.205  (guard gap)
        0:22.205  0:25.205  reply It was Amani.

      The tape plays for 0:25.205, and is 1.20 m long.

      """
    expect run_command("cues long") == CommandResult { stdout: expected }
  })
}

test "map starts every cassette where its leader ends" with scenarios {
  with_tool(() => {
    write_file("long", lesson_with_leaders)
    expected = """
      Cassette 1 of 2, question 1

      Introduction, 0:04.000 to 0:10.000
        A ssssssssssssssssssssssssssssssssssssssssssssssssssssssssssssssssssssssss
        B ssssssssssssssssssssssssssssssssssssssssssssssssssssssssssssssssssssssss
        C ssssssssssssssssssssssssssssssssssssssssssssssssssssssssssssssssssssssss
        D ssssssssssssssssssssssssssssssssssssssssssssssssssssssssssssssssssssssss

      Question 1, 0:10.000 to 0:24.305
        A ?????????????????????????*********************.rrrrrrrrrrsssssssssssssss
        B ?????????????????????????*********************.rrrrrsssssssssssssss.....
        C ?????????????????????????*********************.rrrrrrrrrrsssssssssssssss
        D ?????????????????????????*********************.rrrrrrrrrrsssssssssssssss

      Cassette 2 of 2, question 2

      Introduction, 0:04.000 to 0:06.000
        A ssssssssssssssssssssssssssssssssssssssssssssssssssssssssssssssssssssssss
        B ssssssssssssssssssssssssssssssssssssssssssssssssssssssssssssssssssssssss
        C ssssssssssssssssssssssssssssssssssssssssssssssssssssssssssssssssssssssss
        D ssssssssssssssssssssssssssssssssssssssssssssssssssssssssssssssssssssssss

      Question 2, 0:06.000 to 0:25.205
        A ????????????????????????????????????????????????????********.rrrr.......
        B ????????????????????????????????????????????????????********.rrrrrrrrrrr
        C ????????????????????????????????????????????????????********.rrrrrrrrrrr
        D ????????????????????????????????????????????????????********.rrrrrrrrrrr

      ? question   * answer pause   r reply   h hint   s shared passage   . silence

      """
    expect run_command("map long") == CommandResult { stdout: expected }
  })
}

test "a cassette starts at the start of its leader" with scenarios {
  with_tool(() => {
    write_file("long", lesson_with_leaders)
    write_file(
      "class",
      "pupil Wanjiru\npress B 2 after lamp 1\npress D at 0:26\npress A 1 after lamp 2",
    )
    expected = """
      Wanjiru, with the motor at 100%
        0:04.000  [A] say   Karibu!
        0:10.000  [A] ask   What is two and two? A, 3. B, 4.
        0:15.000      lamp 1 lights
        0:17.000      presses B
        0:19.200      lamp goes out
        0:19.305  [B] reply Yes!
        0:20.305  [B] say   Put in the next cassette.
        0:24.305      cassette 2 starts
        0:26.000      presses D
        0:28.305  [D] say   Karibu tena!
        0:30.305  [D] ask   Here is a long story. Who sold the goat? A, Amani. B, Baraka.
        0:44.305      lamp 2 lights
        0:45.305      presses A
        0:46.405      lamp goes out
        0:46.510  [A] reply Yes!
        0:49.510      motor stops

      """
    expect run_command("play long class") == CommandResult { stdout: expected }
  })
}

test "every leader counts toward the 31 years" with scenarios {
  with_tool(() => {
    write_file("class", "pupil P")
    top = "{perfect}cassette 500000001\nleader 499999990\n{question(1)}"
    write_file("long", "{top}{question(2)}")
    expect run_command("play long class").stdout.ends_with("16666666:40.000      motor stops\n")

    write_file("long", "{top}{question(2, 7)}")
    expect run_command("play long class")
      == refusal("long: the cassettes would play for more than 31 years")

    write_file("long", "leader 1000000000\n{question(1)}")
    expect run_command(each("cues long", "map long", "play long class"))
      == refusal("long:2: the tape would play for more than 31 years")
  })
}

test "every command refuses a second setting, even one that says the same" with scenarios {
  with_tool(() => {
    write_file("class", "pupil P")
    command = each("cues bad", "map bad", "play bad class")
    closings = "closing 1 Well done.\nclosing 3 Put in the next cassette.\n"
    half_of_ten = """
      ask 5 What is half of ten? A, 5. B, 2.
      pause 4
      reply A 1 Yes!
      reply BCD 2 It is five.
      """
    write_file("bad", "cassette 20\n{closings}{two_and_two}\n{half_of_ten}")
    expect run_command(command) == refusal(`bad:3: "closing" is already set on line 2`)

    write_file("bad", "leader 0\nswitch 0.2\n# From the other file.\nleader 0\n{two_and_two}")
    expect run_command(command) == refusal(`bad:4: "leader" is already set on line 1`)
  })
}

// Each question takes two seconds more than it takes to ask, on a perfect toy.
fn quick_questions(lengths: [Int]) -> Text {
  lengths.map(length => "ask {length} Why?\npause 1\nreply ABCD 1 No.\n").join("")
}

test "a question that fits beside its neighbour isn't blamed" with scenarios {
  with_tool(() => {
    write_file("class", "pupil P")
    write_file("bad", "cassette 20\nopening 8 Welcome back.\n{quick_questions([1, 11, 30])}")
    expect run_command(each("cues bad", "map bad", "play bad class"))
      == refusal("bad:9: this question needs a cassette of 0:40.155, but one holds 0:20.000")
  })
}

test "a blamed question needs the shortest cassette that could carry it" with scenarios {
  with_tool(() => {
    top = "{perfect}leader 2\ncassette 20\nclosing 8 Next cassette.\n"
    write_file("bad", "{top}{quick_questions([3, 18, 1])}")
    expect run_command("map bad")
      == refusal("bad:9: this question needs a cassette of 0:25.000, but one holds 0:20.000")
  })
}

const short_question = "switch 0\nask 4 Question 1?\npause 5\nreply ABCD 2 Answer 1.\n"

test "a passage that was heard without a break gets one line" with scenarios {
  with_tool(() => {
    write_file("short", short_question)
    amani = "pupil Amani\npress B at 1\npress A at 1\n"
    baraka = "pupil Baraka\nmotor 50%\npress C at 2\npress A at 2.001\npress D at 6\n"
    write_file("class", "{amani}{baraka}")
    expected = """
      Amani, with the motor at 100%
        0:00.000  [A] ask   Question 1?
        0:01.000      presses B
        0:01.000      presses A
        0:04.000      lamp 1 lights
        0:09.250      lamp goes out
        0:09.250  [A] reply Answer 1.
        0:11.250      motor stops

      Baraka, with the motor at 50%
        0:00.000  [A] ask   Question 1? (without the last 1 s)
        0:02.000      presses C
        0:02.001      presses A
        0:06.000      presses D
        0:06.000  [D] ask   Question 1? (without the first 3 s)
        0:08.000      lamp 1 lights
        0:18.500      lamp goes out
        0:18.500  [D] reply Answer 1.
        0:22.500      motor stops

      """
    expect run_command("play short class") == CommandResult { stdout: expected }
  })
}

test "a slow motor can switch away and back without missing any tape" with scenarios {
  with_tool(() => {
    write_file("short", short_question.replace("switch 0", "switch 0.05"))
    write_file("class", "pupil P\nmotor 1%\npress B at 1\npress A at 1.049")
    expect run_command("play short class").stdout.lines()[1..5] == [
      "  0:00.000  [A] ask   Question 1?",
      "  0:01.000      presses B",
      "  0:01.049      presses A",
      "  6:40.000      lamp 1 lights",
    ]
  })
}

test "one millisecond on another track splits a passage" with scenarios {
  with_tool(() => {
    write_file("short", short_question)
    write_file("class", "pupil Wanjiru\npress B at 1\npress A at 1.001")
    expected = """
      Wanjiru, with the motor at 100%
        0:00.000  [A] ask   Question 1? (without the last 3 s)
        0:01.000      presses B
        0:01.000  [B] ask   Question 1? (without the first 1 s and the last 2.999 s)
        0:01.001      presses A
        0:01.001  [A] ask   Question 1? (without the first 1.001 s)
        0:04.000      lamp 1 lights
        0:09.250      lamp goes out
        0:09.250  [A] reply Answer 1.
        0:11.250      motor stops

      """
    expect run_command("play short class") == CommandResult { stdout: expected }
  })
}

test "half a centimetre of tape is rounded up" with scenarios {
  with_tool(() => {
    (story, last_line) = each(
      ("28.695", "The tape plays for 0:40.000, and is 1.91 m long."),
      ("29:48.695", "The tape plays for 30:00.000, and is 85.73 m long."),
    )
    write_file("long", "say {story} A long story.\n{two_and_two}")
    expect run_command("cues long").stdout.lines().last() == last_line
  })
}

test "the help lists the commands, or describes one" with scenarios {
  with_tool(() => {
    overview = """
      usage: quiztape COMMAND
      Lays out a quiz on a four-track tape, and plays it to scripted pupils.
        cues QUIZ         list what to record on each track
        map QUIZ          draw the tracks side by side
        play QUIZ PUPILS  print what each pupil hears
        -h, --help

      """
    expect run_command(each("--help", "-h", "help")) == CommandResult { stdout: overview }

    of_play = "usage: quiztape play QUIZ PUPILS\nprint what each pupil hears\n  -h, --help\n"
    for command in ["play --help", "play quiz -h", "help play"] {
      expect run_command(command) == CommandResult { stdout: of_play }
    }
  })
}
