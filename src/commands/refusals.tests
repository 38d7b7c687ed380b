// The files that are refused: first for a mistake, then for not fitting their cassettes, and then
// for passing 31 years.
import server/scenarios { CommandResult, run_command, write_file }
import /src/main { quiz, two_and_two, two_tries, with_tool }
import /src/samples { perfect, question, questions }

fn refusal(message: Str) -> CommandResult {
  CommandResult { exit_code: 1, stderr: "quiztape: {message}\n" }
}

test "a mistake in a quiz is reported with its place" with scenarios {
  with_tool(() => {
    write_file("bad", "\nask 1 Why?")
    expect run_command("cues bad") == refusal("bad:2: this question has no answer pause")
    write_file("bad", "")
    expect run_command("cues bad") == refusal("bad: the quiz has no questions")
    write_file("bad", "{quiz}\nsay 1000000000 On and on.")
    expect run_command("cues bad") == refusal("bad:7: the tape would play for more than 31 years")
  })
}

test "a second try needs a reply for every button too" with scenarios {
  with_tool(() => {
    write_file("bad", two_tries.replace("reply BCD 2", "reply BD 2"))
    expect run_command("map bad")
      == refusal("bad:7: button C needs a reply or a hint straight after this pause")
  })
}

test "a mistake in a later pupil leaves no partial output" with scenarios {
  with_tool(() => {
    write_file("class", "pupil Amina\npupil Juma\npress A 1 after lamp 2")
    expect run_command("play quiz class")
      == refusal(`class:3: expected a lamp from 1 to 1, but found "2"`)
  })
}

test "a second try has a lamp of its own, and there are no more" with scenarios {
  with_tool(() => {
    write_file("lake", two_tries)
    write_file("class", "pupil Amina\npress A 1 after lamp 2\npupil Juma\npress B 1 after lamp 3")
    expect run_command("play lake class")
      == refusal(`class:4: expected a lamp from 1 to 2, but found "3"`)
  })
}

test "a comment can't hide the line after a lone carriage return" with scenarios {
  with_tool(() => {
    message = "the comment has a line break that isn't LF or CR LF"
    write_file("bad", "{quiz}\n# Two\rask 3 Three and three?\rpause 4\rreply ABCD 1 Six.\r")
    expect run_command("cues bad") == refusal("bad:7: {message}")
    write_file("class", "pupil Amina\n# He guesses.\rpupil Juma\npress B at 4")
    expect run_command("play quiz class") == refusal("class:2: {message}")
  })
}

test "every command refuses a second setting, even one that says the same" with scenarios {
  with_tool(() => {
    write_file("class", "pupil P")
    command = each("cues bad", "map bad", "play bad class")
    closings = "closing 1 Well done.\nclosing 3 Put in the next cassette.\n"
    half_of_ten = """
      ask 5 What is half of ten? A, 5. B, 2.
      pause 4
      reply A 1 Yes!
      reply BCD 2 It is five.
      """
    write_file("bad", "cassette 20\n{closings}{two_and_two}\n{half_of_ten}")
    expect run_command(command) == refusal(`bad:3: "closing" is already set on line 2`)

    write_file("bad", "leader 0\nswitch 0.2\n# From the other file.\nleader 0\n{two_and_two}")
    expect run_command(command) == refusal(`bad:4: "leader" is already set on line 1`)
  })
}

test "a second setting below the top is refused as a repeat" with scenarios {
  with_tool(() => {
    write_file("bad", "leader 5\nsay 4 Karibu!\nleader 6\n{two_and_two}")
    expect run_command("cues bad") == refusal(`bad:3: "leader" is already set on line 1`)
  })
}

test "a second setting with a bad value is refused as a repeat" with scenarios {
  with_tool(() => {
    write_file("bad", "closing 1 Well done.\n{question(1)}closing 0\n")
    expect run_command("cues bad") == refusal(`bad:5: "closing" is already set on line 1`)
  })
}

test "a leader below the top is refused" with scenarios {
  with_tool(() => {
    write_file("bad", "switch 5\nsay 4 Karibu!\nleader 6\n{two_and_two}")
    expect run_command("cues bad")
      == refusal(`bad:3: "leader" applies to the whole tape, so it has to be at the top`)
  })
}

test "every command refuses a quiz that no split fits, or a stray keep" with scenarios {
  with_tool(() => {
    write_file("class", "pupil P")
    command = each("cues bad", "map bad", "play bad class")
    top = "{perfect}cassette 21.999\nopening 2 Welcome back.\n"
    write_file("bad", "{top}{questions(1, 2)}keep\n{question(3)}")
    expect run_command(command) == refusal(
      `bad:8: these 2 questions, joined by "keep", need a cassette of 0:22.000, `
        + "but one holds 0:21.999"
    )

    write_file("bad", "{top}closing 3 Bye.\nsay 9 Karibu!\n{questions(1, 2)}")
    expect run_command(command)
      == refusal("bad:7: this question needs a cassette of 0:22.000, but one holds 0:21.999")

    write_file("bad", "{top}{question(1)}say 1000000000 On and on.")
    expect run_command(command) == refusal("bad:8: the tape would play for more than 31 years")

    write_file("bad", "cassette 30:00\n{question(1)}keep\nsay 2 Now a harder one.\n{question(2)}")
    expect run_command(command) == refusal(`bad:5: "keep" needs a question straight after it`)
  })
}

test "a question that fits beside its neighbour isn't blamed" with scenarios {
  with_tool(() => {
    write_file("class", "pupil P")
    first = question(1, ask: 1, pause: 1, reply: 1)
    second = question(2, ask: 11, pause: 1, reply: 1)
    third = question(3, ask: 30, pause: 1, reply: 1)
    write_file("bad", "cassette 20\nopening 8 Welcome back.\n{first}{second}{third}")
    expect run_command(each("cues bad", "map bad", "play bad class"))
      == refusal("bad:9: this question needs a cassette of 0:40.155, but one holds 0:20.000")
  })
}

test "a blamed question needs the shortest cassette that could carry it" with scenarios {
  with_tool(() => {
    top = "{perfect}leader 2\ncassette 20\nclosing 8 Next cassette.\n"
    first = question(1, ask: 3, pause: 1, reply: 1)
    second = question(2, ask: 18, pause: 1, reply: 1)
    third = question(3, ask: 1, pause: 1, reply: 1)
    write_file("bad", "{top}{first}{second}{third}")
    expect run_command("map bad")
      == refusal("bad:9: this question needs a cassette of 0:25.000, but one holds 0:20.000")
  })
}

test "only play refuses cassettes that add up to more than 31 years" with scenarios {
  with_tool(() => {
    write_file("class", "pupil P")
    top = "{perfect}cassette 500000001\n{question(1, ask: 499_999_996)}"
    write_file("long", "{top}{question(2, ask: 499_999_996)}")
    expect run_command("play long class").stdout.ends_with("16666666:40.000      motor stops\n")

    write_file("long", "{top}{question(2, ask: 499_999_997)}")
    expect run_command("play long class")
      == refusal("long: the cassettes would play for more than 31 years")
    expect run_command(each("cues long", "map long")).stdout.contains("Cassette 2 of 2, question 2")
  })
}

test "every leader counts toward the 31 years" with scenarios {
  with_tool(() => {
    write_file("class", "pupil P")
    top = "{perfect}cassette 500000001\nleader 499999990\n{question(1)}"
    write_file("long", "{top}{question(2)}")
    expect run_command("play long class").stdout.ends_with("16666666:40.000      motor stops\n")

    write_file("long", "{top}{question(2, ask: 7)}")
    expect run_command("play long class")
      == refusal("long: the cassettes would play for more than 31 years")

    write_file("long", "leader 1000000000\n{question(1)}")
    expect run_command(each("cues long", "map long", "play long class"))
      == refusal("long:2: the tape would play for more than 31 years")
  })
}
