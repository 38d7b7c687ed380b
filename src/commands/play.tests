// What `play` prints for one tape. play_cassettes.tests has the quizzes that take several.
import server/scenarios { CommandResult, run_command, write_file }
import /src/main { two_and_two, two_tries, with_tool }
import /src/samples { question }

test "play prints what each pupil hears" with scenarios {
  with_tool(() => {
    write_file(
      "class",
      "pupil Amina\nmotor 50%\npress B 1 after lamp 1\npupil Juma\npress B at 7.5",
    )
    expected = """
      Amina, with the motor at 50%
        0:00.000  [A] ask   Two and two?
        0:06.000      lamp 1 lights
        0:07.000      presses B
        0:14.000      lamp goes out
        0:14.200  [B] reply Yes.
        0:16.200  [B] say   Bye.
        0:21.200      motor stops

      Juma, with the motor at 100%
        0:00.000  [A] ask   Two and two?
        0:03.000      lamp 1 lights
        0:07.000      lamp goes out
        0:07.100  [A] reply No, four. (without the last 2.1 s)
        0:07.500      presses B
        0:07.600  [B] reply Yes. (without the first 0.5 s)
        0:08.100  [B] say   Bye.
        0:10.600      motor stops

      """
    expect run_command("play quiz class") == CommandResult { stdout: expected }
  })
}

test "each pupil starts with the tape rewound and A down" with scenarios {
  with_tool(() => {
    write_file("class", "pupil P\npress C 1 after lamp 1")
    alone = run_command("play quiz class").stdout
    write_file("class", "pupil P\npress C 1 after lamp 1\n".repeat(3))
    expect run_command("play quiz class") == CommandResult { stdout: "{alone}\n{alone}\n{alone}" }
  })
}

test "play passes the leader in silence, and a press during it changes the track" with scenarios {
  with_tool(() => {
    write_file("blank", "leader 6\nsay 4 Karibu!\n{two_and_two}")
    baraka = "pupil Baraka\nmotor 80%\npress C at 7.45\npress B 1 after lamp 1"
    write_file("class", "pupil Amani\npress B at 2\n{baraka}")
    expected = """
      Amani, with the motor at 100%
        0:02.000      presses B
        0:06.000  [B] say   Karibu!
        0:10.000  [B] ask   What is two and two? A, 3. B, 4.
        0:15.000      lamp 1 lights
        0:19.200      lamp goes out
        0:19.305  [B] reply Yes!
        0:21.305      motor stops

      Baraka, with the motor at 80%
        0:07.450      presses C
        0:07.550  [C] say   Karibu! (without the first 0.04 s)
        0:12.500  [C] ask   What is two and two? A, 3. B, 4.
        0:18.750      lamp 1 lights
        0:19.750      presses B
        0:24.000      lamp goes out
        0:24.132  [B] reply Yes!
        0:26.632      motor stops

      """
    expect run_command("play blank class") == CommandResult { stdout: expected }
  })
}

test "a motor that is faster than the quiz allows for can clip a reply" with scenarios {
  with_tool(() => {
    write_file("class", "pupil P\nmotor 200%\npress B 1.999 after lamp 1\npress C at 4")
    expect run_command("play quiz class").stdout
      .contains("[B] reply Yes. (without the first 0.098 s and the last 0.1 s)\n")
  })
}

test "a slow motor doesn't shorten the switch, or wait for a repeated press" with scenarios {
  with_tool(() => {
    write_file("class", "pupil P\nmotor 1%\npress B at 0.05\npress B at 0.17")
    expect run_command("play quiz class").stdout.lines()[1..4] == [
      "  0:00.050      presses B",
      "  0:00.150  [B] ask   Two and two? (without the first 0.001 s)",
      "  0:00.170      presses B",
    ]
  })
}

test "a late press can skip a shared passage, or hear it again on another track" with scenarios {
  with_tool(() => {
    write_file("class", "pupil P\npress B at 9.2")
    expect run_command("play quiz class").stdout.lines()[4..] == [
      "  0:07.100  [A] reply No, four. (without the last 0.4 s)",
      "  0:09.200      presses B",
      "  0:10.600      motor stops",
    ]

    write_file("class", "pupil P\npress B at 4\npress A at 9.5")
    expect run_command("play quiz class").stdout.lines()[6..] == [
      "  0:08.100  [B] say   Bye.",
      "  0:09.500      presses A",
      "  0:09.600  [A] say   Bye.",
      "  0:10.600      motor stops",
    ]
  })
}

test "pupils who lose part of a reply or a hint still get their second try" with scenarios {
  with_tool(() => {
    write_file("lake", two_tries)
    juma = "pupil Juma\nmotor 200%\npress B 2.624 after lamp 1\n"
    zawadi = "pupil Zawadi\npress B 1 after lamp 1\npress A at 15\npress D at 60\n"
    write_file("class", "{juma}{zawadi}")
    expected = """
      Juma, with the motor at 200%
        0:00.000  [A] ask   Which lake is Kisumu on? A, Victoria. B, Turkana.
        0:03.000      lamp 1 lights
        0:05.624      presses B
        0:05.625      lamp goes out
        0:05.724  [B] reply Not that one. (without the first 0.093 s)
        0:06.178  [B] say   Its market sells tilapia.
        0:07.178  [B] hint  Look west, and wait for the lamp.
        0:09.178      lamp 2 lights
        0:11.278      lamp goes out
        0:11.330  [B] reply It is Victoria.
        0:12.330      motor stops

      Zawadi, with the motor at 100%
        0:00.000  [A] ask   Which lake is Kisumu on? A, Victoria. B, Turkana.
        0:06.000      lamp 1 lights
        0:07.000      presses B
        0:11.250      lamp goes out
        0:11.355  [B] reply Not that one.
        0:12.355  [B] say   Its market sells tilapia.
        0:14.355  [B] hint  Look west, and wait for the lamp. (without the last 2.355 s)
        0:15.000      presses A
        0:15.100  [A] reply Hongera! Keep your button down. (without the first 3.745 s)
        0:16.355  [A] say   Its market sells tilapia.
        0:18.355      lamp 2 lights
        0:22.555      lamp goes out
        0:22.660  [A] reply Yes!
        0:24.660      motor stops
        1:00.000      presses D

      """
    expect run_command("play lake class") == CommandResult { stdout: expected }
  })
}

test "a press after the motor has stopped is listed, and does nothing" with scenarios {
  with_tool(() => {
    write_file("class", "pupil P")
    untouched = run_command("play quiz class").stdout
    (time, printed) = each(("10.6", "0:10.600"), ("1000000000", "16666666:40.000"))
    write_file("class", "pupil P\npress B at {time}")
    expect run_command("play quiz class")
      == CommandResult { stdout: "{untouched}{printed.pad_start(10)}      presses B\n" }
  })
}

test "a press during a question lists it once for each track" with scenarios {
  with_tool(() => {
    write_file("class", "pupil P\npress B at 1")
    expect run_command("play quiz class").stdout.lines()[1..4] == [
      "  0:00.000  [A] ask   Two and two? (without the last 2 s)",
      "  0:01.000      presses B",
      "  0:01.100  [B] ask   Two and two? (without the first 1.1 s)",
    ]
  })
}

test "a passage that was heard without a break gets one line" with scenarios {
  with_tool(() => {
    write_file("short", "switch 0\n{question(1, ask: 4, pause: 5)}")
    amani = "pupil Amani\npress B at 1\npress A at 1\n"
    baraka = "pupil Baraka\nmotor 50%\npress C at 2\npress A at 2.001\npress D at 6\n"
    write_file("class", "{amani}{baraka}")
    expected = """
      Amani, with the motor at 100%
        0:00.000  [A] ask   Question 1?
        0:01.000      presses B
        0:01.000      presses A
        0:04.000      lamp 1 lights
        0:09.250      lamp goes out
        0:09.250  [A] reply Answer 1.
        0:11.250      motor stops

      Baraka, with the motor at 50%
        0:00.000  [A] ask   Question 1? (without the last 1 s)
        0:02.000      presses C
        0:02.001      presses A
        0:06.000      presses D
        0:06.000  [D] ask   Question 1? (without the first 3 s)
        0:08.000      lamp 1 lights
        0:18.500      lamp goes out
        0:18.500  [D] reply Answer 1.
        0:22.500      motor stops

      """
    expect run_command("play short class") == CommandResult { stdout: expected }
  })
}

test "a slow motor can switch away and back without missing any tape" with scenarios {
  with_tool(() => {
    write_file("short", "switch 0.05\n{question(1, ask: 4, pause: 5)}")
    write_file("class", "pupil P\nmotor 1%\npress B at 1\npress A at 1.049")
    expect run_command("play short class").stdout.lines()[1..5] == [
      "  0:00.000  [A] ask   Question 1?",
      "  0:01.000      presses B",
      "  0:01.049      presses A",
      "  6:40.000      lamp 1 lights",
    ]
  })
}

test "one millisecond on another track splits a passage" with scenarios {
  with_tool(() => {
    write_file("short", "switch 0\n{question(1, ask: 4, pause: 5)}")
    write_file("class", "pupil Wanjiru\npress B at 1\npress A at 1.001")
    expected = """
      Wanjiru, with the motor at 100%
        0:00.000  [A] ask   Question 1? (without the last 3 s)
        0:01.000      presses B
        0:01.000  [B] ask   Question 1? (without the first 1 s and the last 2.999 s)
        0:01.001      presses A
        0:01.001  [A] ask   Question 1? (without the first 1.001 s)
        0:04.000      lamp 1 lights
        0:09.250      lamp goes out
        0:09.250  [A] reply Answer 1.
        0:11.250      motor stops

      """
    expect run_command("play short class") == CommandResult { stdout: expected }
  })
}
