// What `play` prints for a quiz that's cut into cassettes.
import server/scenarios { CommandResult, run_command, write_file }
import /src/main { lesson, lesson_with_leaders, with_tool }
import /src/samples { perfect, question, questions }

test "play runs the cassettes on one clock, and the button stays down" with scenarios {
  with_tool(() => {
    write_file("long", lesson)
    write_file("class", "pupil Baraka\nmotor 80%\npress C 1 after lamp 1\npress A 1 after lamp 3")
    expected = """
      Baraka, with the motor at 80%
        0:00.000  [A] say   Karibu!
        0:05.000  [A] ask   What is two and two? A, 3. B, 4.
        0:11.250      lamp 1 lights
        0:12.250      presses C
        0:16.500      lamp goes out
        0:16.632  [C] reply It is four.
        0:19.132  [C] say   Put in the next cassette.
        0:22.882      cassette 2 starts
        0:22.882  [C] say   Karibu tena!
        0:25.382  [C] ask   What is half of ten? A, 5. B, 2.
        0:30.382      lamp 2 lights
        0:33.007      lamp goes out
        0:33.138  [C] reply It is five.
        0:35.638  [C] ask   Is nine odd? A, yes. B, no.
        0:39.388      lamp 3 lights
        0:40.388      presses A
        0:42.013      lamp goes out
        0:42.144  [A] reply Yes!
        0:43.394  [A] say   Kwaheri!
        0:45.894      motor stops

      """
    expect run_command("play long class") == CommandResult { stdout: expected }
  })
}

test "a cassette starts at the start of its leader" with scenarios {
  with_tool(() => {
    write_file("long", lesson_with_leaders)
    write_file(
      "class",
      "pupil Wanjiru\npress B 2 after lamp 1\npress D at 0:26\npress A 1 after lamp 2",
    )
    expected = """
      Wanjiru, with the motor at 100%
        0:04.000  [A] say   Karibu!
        0:10.000  [A] ask   What is two and two? A, 3. B, 4.
        0:15.000      lamp 1 lights
        0:17.000      presses B
        0:19.200      lamp goes out
        0:19.305  [B] reply Yes!
        0:20.305  [B] say   Put in the next cassette.
        0:24.305      cassette 2 starts
        0:26.000      presses D
        0:28.305  [D] say   Karibu tena!
        0:30.305  [D] ask   Here is a long story. Who sold the goat? A, Amani. B, Baraka.
        0:44.305      lamp 2 lights
        0:45.305      presses A
        0:46.405      lamp goes out
        0:46.510  [A] reply Yes!
        0:49.510      motor stops

      """
    expect run_command("play long class") == CommandResult { stdout: expected }
  })
}

test "a change of track carries on across a swap, which comes before a press" with scenarios {
  with_tool(() => {
    write_file("long", lesson)
    write_file("class", "pupil P\npress C at 18.275")
    expect run_command("play long class").stdout.lines()[6..10] == [
      "  0:15.305  [A] say   Put in the next cassette. (without the last 0.03 s)",
      "  0:18.275      presses C",
      "  0:18.305      cassette 2 starts",
      "  0:18.375  [C] say   Karibu tena! (without the first 0.07 s)",
    ]

    write_file("class", "pupil P\npress A at 18.305")
    expect run_command("play long class").stdout.lines()[7..10] == [
      "  0:18.305      cassette 2 starts",
      "  0:18.305      presses A",
      "  0:18.305  [A] say   Karibu tena!",
    ]
  })
}

test "a press just before a swap clips both the closing and the opening" with scenarios {
  with_tool(() => {
    top = "switch 0.5\nfastest 100%\ncassette 15\nopening 2 Welcome back.\n"
    write_file("long", "{top}closing 3 Next cassette.\n{questions(1, 2)}")
    write_file("class", "pupil Baraka\npress C at 13.4")
    expected = """
      Baraka, with the motor at 100%
        0:00.000  [A] ask   Question 1?
        0:06.000      lamp 1 lights
        0:08.000      lamp goes out
        0:08.500  [A] reply Answer 1.
        0:10.500  [A] say   Next cassette. (without the last 0.1 s)
        0:13.400      presses C
        0:13.500      cassette 2 starts
        0:13.900  [C] say   Welcome back. (without the first 0.4 s)
        0:15.500  [C] ask   Question 2?
        0:21.500      lamp 2 lights
        0:23.500      lamp goes out
        0:24.000  [C] reply Answer 2.
        0:26.000      motor stops

      """
    expect run_command("play long class") == CommandResult { stdout: expected }
  })
}

test "keep moves a cut, and earlier cassettes take as much as they can" with scenarios {
  with_tool(() => {
    keep = "keep\n# This one follows from the last.\n"
    write_file("long", "{perfect}cassette 30\n{questions(1, 3)}{keep}{questions(4, 7)}")
    write_file("class", "pupil Amina")
    expected = """
      Amina, with the motor at 100%
        0:00.000  [A] ask   Question 1?
        0:06.000      lamp 1 lights
        0:08.000      lamp goes out
        0:08.000  [A] reply Answer 1.
        0:10.000  [A] ask   Question 2?
        0:16.000      lamp 2 lights
        0:18.000      lamp goes out
        0:18.000  [A] reply Answer 2.
        0:20.000      cassette 2 starts
        0:20.000  [A] ask   Question 3?
        0:26.000      lamp 3 lights
        0:28.000      lamp goes out
        0:28.000  [A] reply Answer 3.
        0:30.000  [A] ask   Question 4?
        0:36.000      lamp 4 lights
        0:38.000      lamp goes out
        0:38.000  [A] reply Answer 4.
        0:40.000  [A] ask   Question 5?
        0:46.000      lamp 5 lights
        0:48.000      lamp goes out
        0:48.000  [A] reply Answer 5.
        0:50.000      cassette 3 starts
        0:50.000  [A] ask   Question 6?
        0:56.000      lamp 6 lights
        0:58.000      lamp goes out
        0:58.000  [A] reply Answer 6.
        1:00.000  [A] ask   Question 7?
        1:06.000      lamp 7 lights
        1:08.000      lamp goes out
        1:08.000  [A] reply Answer 7.
        1:10.000      motor stops

      """
    expect run_command("play long class") == CommandResult { stdout: expected }
  })
}

test "a keep far down the quiz moves a cut too" with scenarios {
  with_tool(() => {
    write_file("long", "{perfect}cassette 40\n{questions(1, 4)}keep\n{questions(5, 8)}")
    write_file("class", "pupil Amina\npress C 1 after lamp 8")
    expected = """
      Amina, with the motor at 100%
        0:00.000  [A] ask   Question 1?
        0:06.000      lamp 1 lights
        0:08.000      lamp goes out
        0:08.000  [A] reply Answer 1.
        0:10.000  [A] ask   Question 2?
        0:16.000      lamp 2 lights
        0:18.000      lamp goes out
        0:18.000  [A] reply Answer 2.
        0:20.000  [A] ask   Question 3?
        0:26.000      lamp 3 lights
        0:28.000      lamp goes out
        0:28.000  [A] reply Answer 3.
        0:30.000      cassette 2 starts
        0:30.000  [A] ask   Question 4?
        0:36.000      lamp 4 lights
        0:38.000      lamp goes out
        0:38.000  [A] reply Answer 4.
        0:40.000  [A] ask   Question 5?
        0:46.000      lamp 5 lights
        0:48.000      lamp goes out
        0:48.000  [A] reply Answer 5.
        0:50.000  [A] ask   Question 6?
        0:56.000      lamp 6 lights
        0:58.000      lamp goes out
        0:58.000  [A] reply Answer 6.
        1:00.000      cassette 3 starts
        1:00.000  [A] ask   Question 7?
        1:06.000      lamp 7 lights
        1:08.000      lamp goes out
        1:08.000  [A] reply Answer 7.
        1:10.000  [A] ask   Question 8?
        1:16.000      lamp 8 lights
        1:17.000      presses C
        1:18.000      lamp goes out
        1:18.000  [C] reply Answer 8.
        1:20.000      motor stops

      """
    expect run_command("play long class") == CommandResult { stdout: expected }
  })
}

test "a question with no room for a closing can go on the last cassette" with scenarios {
  with_tool(() => {
    top = "{perfect}cassette 18\nopening 1 Welcome back.\nclosing 8 Next cassette.\n"
    write_file("long", "{top}{question(1)}{question(2, ask: 8)}{question(3, ask: 1)}")
    write_file("class", "pupil Amina")
    expected = """
      Amina, with the motor at 100%
        0:00.000  [A] ask   Question 1?
        0:06.000      lamp 1 lights
        0:08.000      lamp goes out
        0:08.000  [A] reply Answer 1.
        0:10.000  [A] say   Next cassette.
        0:18.000      cassette 2 starts
        0:18.000  [A] say   Welcome back.
        0:19.000  [A] ask   Question 2?
        0:27.000      lamp 2 lights
        0:29.000      lamp goes out
        0:29.000  [A] reply Answer 2.
        0:31.000  [A] ask   Question 3?
        0:32.000      lamp 3 lights
        0:34.000      lamp goes out
        0:34.000  [A] reply Answer 3.
        0:36.000      motor stops

      """
    expect run_command("play long class") == CommandResult { stdout: expected }
  })
}
