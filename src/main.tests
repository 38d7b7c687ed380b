// These tests run the real main on a simulated machine.
import server/scenarios { CommandResult, run_command, start_command, write_file }

const quiz = """
  fastest 100%
  ask 3 Two and two?
  pause 4
  reply B 1 Yes.
  reply ACD 2.5 No, four.
  say 1 Bye.
  """

fn with_tool(scene: fn()) {
  scenarios.run(main, autostart: false, files: [("quiz", quiz)], scene)
}

test "cues lists each track" with scenarios {
  with_tool(() => {
    run = run_command("cues quiz")
    expect run.exit_code == 0 and run.stderr == ""
    sections = run.stdout.split_text("\n\n").list()
    expect sections.size == 5
    expect sections[1] == """
      Track B, with 1.5 s of padding
        0:00.000  0:03.000  ask   Two and two?
        0:03.000  0:07.000  (answer pause, lamp 1)
        0:07.000  0:07.100  (guard gap)
        0:07.100  0:08.100  reply Yes.
        0:08.100  0:09.100  say   Bye.
        0:09.100  0:10.600  (padding)
      """
    expect sections[4] == "The tape plays for 0:10.600, and is 0.50 m long.\n"
  })
}

test "map draws the tracks side by side" with scenarios {
  with_tool(() => {
    expected = """
      Question 1, 0:00.000 to 0:10.600
        A ????????????????????****************************rrrrrrrrrrrrrrrrrsssssss
        B ????????????????????****************************rrrrrrrsssssss..........
        C ????????????????????****************************rrrrrrrrrrrrrrrrrsssssss
        D ????????????????????****************************rrrrrrrrrrrrrrrrrsssssss

      ? question   * answer pause   r reply   h hint   s shared passage   . silence

      """
    expect run_command("map quiz") == CommandResult { stdout: expected }
  })
}

test "play prints what each pupil hears" with scenarios {
  with_tool(() => {
    write_file(
      "class",
      "pupil Amina\nmotor 50%\npress B 1 after lamp 1\npupil Juma\npress B at 7.5",
    )
    expected = """
      Amina, with the motor at 50%
        0:00.000  [A] ask   Two and two?
        0:06.000      lamp 1 lights
        0:07.000      presses B
        0:14.000      lamp goes out
        0:14.200  [B] reply Yes.
        0:16.200  [B] say   Bye.
        0:21.200      motor stops

      Juma, with the motor at 100%
        0:00.000  [A] ask   Two and two?
        0:03.000      lamp 1 lights
        0:07.000      lamp goes out
        0:07.100  [A] reply No, four. (without the last 2.1 s)
        0:07.500      presses B
        0:07.600  [B] reply Yes. (without the first 0.5 s)
        0:08.100  [B] say   Bye.
        0:10.600      motor stops

      """
    expect run_command("play quiz class") == CommandResult { stdout: expected }
  })
}

test "each pupil starts with the tape rewound and A down" with scenarios {
  with_tool(() => {
    write_file("class", "pupil P\npress C 1 after lamp 1")
    alone = run_command("play quiz class").stdout
    write_file("class", "pupil P\npress C 1 after lamp 1\n".repeat(3))
    expect run_command("play quiz class") == CommandResult { stdout: "{alone}\n{alone}\n{alone}" }
  })
}

test "a motor that is faster than the quiz allows for can clip a reply" with scenarios {
  with_tool(() => {
    write_file("class", "pupil P\nmotor 200%\npress B 1.999 after lamp 1\npress C at 4")
    expect run_command("play quiz class").stdout
      .contains("[B] reply Yes. (without the first 0.098 s and the last 0.1 s)\n")
  })
}

test "a slow motor doesn't shorten the switch, or wait for a repeated press" with scenarios {
  with_tool(() => {
    write_file("class", "pupil P\nmotor 1%\npress B at 0.05\npress B at 0.17")
    expect run_command("play quiz class").stdout.lines()[1..4] == [
      "  0:00.050      presses B",
      "  0:00.150  [B] ask   Two and two? (without the first 0.001 s)",
      "  0:00.170      presses B",
    ]
  })
}

test "a late press can skip a shared passage, or hear it again on another track" with scenarios {
  with_tool(() => {
    write_file("class", "pupil P\npress B at 9.2")
    expect run_command("play quiz class").stdout.lines()[4..] == [
      "  0:07.100  [A] reply No, four. (without the last 0.4 s)",
      "  0:09.200      presses B",
      "  0:10.600      motor stops",
    ]

    write_file("class", "pupil P\npress B at 4\npress A at 9.5")
    expect run_command("play quiz class").stdout.lines()[6..] == [
      "  0:08.100  [B] say   Bye.",
      "  0:09.500      presses A",
      "  0:09.600  [A] say   Bye.",
      "  0:10.600      motor stops",
    ]
  })
}

test "a press during a question lists it once for each track" with scenarios {
  with_tool(() => {
    write_file("class", "pupil P\npress B at 1")
    expect run_command("play quiz class").stdout.lines()[1..4] == [
      "  0:00.000  [A] ask   Two and two? (without the last 2 s)",
      "  0:01.000      presses B",
      "  0:01.100  [B] ask   Two and two? (without the first 1.1 s)",
    ]
  })
}

test "a press after the motor has stopped is listed, and does nothing" with scenarios {
  with_tool(() => {
    write_file("class", "pupil P")
    untouched = run_command("play quiz class").stdout
    (time, printed) = each(("10.6", "0:10.600"), ("1000000000", "16666666:40.000"))
    write_file("class", "pupil P\npress B at {time}")
    expect run_command("play quiz class")
      == CommandResult { stdout: "{untouched}{printed.pad_start(10)}      presses B\n" }
  })
}

fn refusal(message: Str) -> CommandResult {
  CommandResult { exit_code: 1, stderr: "quiztape: {message}\n" }
}

test "a mistake in a quiz is reported with its place" with scenarios {
  with_tool(() => {
    write_file("bad", "\nask 1 Why?")
    expect run_command("cues bad") == refusal("bad:2: this question has no answer pause")
    write_file("bad", "")
    expect run_command("cues bad") == refusal("bad: the quiz has no questions")
    write_file("bad", "{quiz}\nsay 1000000000 On and on.")
    expect run_command("cues bad") == refusal("bad:7: the tape would play for more than 31 years")
  })
}

test "a mistake in a later pupil leaves no partial output" with scenarios {
  with_tool(() => {
    write_file("class", "pupil Amina\npupil Juma\npress A 1 after lamp 2")
    expect run_command("play quiz class")
      == refusal(`class:3: expected a lamp from 1 to 1, but found "2"`)
  })
}

test "a comment can't hide the line after a lone carriage return" with scenarios {
  with_tool(() => {
    message = "the comment has a line break that isn't LF or CR LF"
    write_file("bad", "{quiz}\n# Two\rask 3 Three and three?\rpause 4\rreply ABCD 1 Six.\r")
    expect run_command("cues bad") == refusal("bad:7: {message}")
    write_file("class", "pupil Amina\n# He guesses.\rpupil Juma\npress B at 4")
    expect run_command("play quiz class") == refusal("class:2: {message}")
  })
}

test "a bad command line or an unreadable file exits with 2" with scenarios {
  with_tool(() => {
    expect run_command("cues x")
      == CommandResult { exit_code: 2, stderr: "quiztape: \"x\": no such file or folder\n" }
    write_file("latin", concat([quiz, "\nsay 1 Caf", [0xe9]]))
    expect run_command("cues latin")
      == CommandResult { exit_code: 2, stderr: "quiztape: \"latin\": it isn't UTF-8 text\n" }
    expect run_command("cues").exit_code == 2
    expect run_command("--help").stdout.contains("usage")
  })
}

test "a reader that goes away ends the tool with 141" with scenarios {
  with_tool(() => {
    process = start_command("cues quiz")
    process.close_output()
    expect process.wait_for_exit(1m) == 141
  })
}
