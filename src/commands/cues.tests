// What `cues` prints: first for one tape, and then for cassettes.
import server/scenarios { CommandResult, run_command, write_file }
import /src/main { announcements, lesson, lesson_with_leaders, two_and_two, two_tries, with_tool }
import /src/samples { perfect, questions }

// Returns the four tracks of a sheet, given what follows each one's name. The tests name each text
// after the tracks that have it.
fn tracks(a: Str, b: Str, c: Str, d: Str) -> Text {
  "Track A, {a}\n\nTrack B, {b}\n\nTrack C, {c}\n\nTrack D, {d}"
}

test "cues lists each track" with scenarios {
  with_tool(() => {
    run = run_command("cues quiz")
    expect run.exit_code == 0 and run.stderr == ""
    sections = run.stdout.split_text("\n\n").list()
    expect sections.size == 5
    expect sections[1] == """
      Track B, with 1.5 s of padding
        0:00.000  0:03.000  ask   Two and two?
        0:03.000  0:07.000  (answer pause, lamp 1)
        0:07.000  0:07.100  (guard gap)
        0:07.100  0:08.100  reply Yes.
        0:08.100  0:09.100  say   Bye.
        0:09.100  0:10.600  (padding)
      """
    expect sections[4] == "The tape plays for 0:10.600, and is 0.50 m long.\n"
  })
}

test "cues stretches the pause and the guard gap of each try" with scenarios {
  with_tool(() => {
    write_file("lake", "switch 0.25\nfastest 110%\n{two_tries}")
    a = """
      with 1 s of padding
        0:00.000  0:06.000  ask   Which lake is Kisumu on? A, Victoria. B, Turkana.
        0:06.000  0:11.500  (answer pause, lamp 1)
        0:11.500  0:11.775  (guard gap)
        0:11.775  0:16.775  reply Hongera! Keep your button down.
        0:16.775  0:18.775  say   Its market sells tilapia.
        0:18.775  0:23.175  (answer pause, lamp 2)
        0:23.175  0:23.450  (guard gap)
        0:23.450  0:24.450  reply Yes!
        0:24.450  0:25.450  (padding)
      """

    bcd = """
      with 1 s of padding
        0:00.000  0:06.000  ask   Which lake is Kisumu on? A, Victoria. B, Turkana.
        0:06.000  0:11.500  (answer pause, lamp 1)
        0:11.500  0:11.775  (guard gap)
        0:11.775  0:12.775  reply Not that one.
        0:12.775  0:14.775  say   Its market sells tilapia.
        0:14.775  0:17.775  hint  Look west, and wait for the lamp.
        0:17.775  0:18.775  (padding)
        0:18.775  0:23.175  (answer pause, lamp 2)
        0:23.175  0:23.450  (guard gap)
        0:23.450  0:25.450  reply It is Victoria.
      """

    expected = """
      {tracks(a, bcd, bcd, bcd)}

      The tape plays for 0:25.450, and is 1.21 m long.

      """
    expect run_command("cues lake") == CommandResult { stdout: expected }
  })
}

test "half a centimetre of tape is rounded up" with scenarios {
  with_tool(() => {
    (story, last_line) = each(
      ("28.695", "The tape plays for 0:40.000, and is 1.91 m long."),
      ("29:48.695", "The tape plays for 30:00.000, and is 85.73 m long."),
    )
    write_file("long", "say {story} A long story.\n{two_and_two}")
    expect run_command("cues long").stdout.lines().last() == last_line
  })
}

test "cues starts each track with the leader, which isn't padding" with scenarios {
  with_tool(() => {
    write_file("blank", "leader 6.5\nsay 4 Karibu!\n{two_and_two}")
    acd = """
      with 0 s of padding
        0:00.000  0:06.500  (leader)
        0:06.500  0:10.500  say   Karibu!
        0:10.500  0:15.500  ask   What is two and two? A, 3. B, 4.
        0:15.500  0:19.700  (answer pause, lamp 1)
        0:19.700  0:19.805  (guard gap)
        0:19.805  0:21.805  reply It is four.
      """

    b = """
      with 1 s of padding
        0:00.000  0:06.500  (leader)
        0:06.500  0:10.500  say   Karibu!
        0:10.500  0:15.500  ask   What is two and two? A, 3. B, 4.
        0:15.500  0:19.700  (answer pause, lamp 1)
        0:19.700  0:19.805  (guard gap)
        0:19.805  0:20.805  reply Yes!
        0:20.805  0:21.805  (padding)
      """

    expected = """
      {tracks(acd, b, acd, acd)}

      The tape plays for 0:21.805, and is 1.04 m long.

      """
    expect run_command("cues blank") == CommandResult { stdout: expected }
  })
}

test "a leader of 0 has no row" with scenarios {
  with_tool(() => {
    write_file("blank", "leader 0\n{two_and_two}")
    acd = """
      with 0 s of padding
        0:00.000  0:05.000  ask   What is two and two? A, 3. B, 4.
        0:05.000  0:09.200  (answer pause, lamp 1)
        0:09.200  0:09.305  (guard gap)
        0:09.305  0:11.305  reply It is four.
      """

    b = """
      with 1 s of padding
        0:00.000  0:05.000  ask   What is two and two? A, 3. B, 4.
        0:05.000  0:09.200  (answer pause, lamp 1)
        0:09.200  0:09.305  (guard gap)
        0:09.305  0:10.305  reply Yes!
        0:10.305  0:11.305  (padding)
      """

    expected = """
      {tracks(acd, b, acd, acd)}

      The tape plays for 0:11.305, and is 0.54 m long.

      """
    expect run_command("cues blank") == CommandResult { stdout: expected }
  })
}

test "cues heads each cassette, with times from zero and lamps that run on" with scenarios {
  with_tool(() => {
    write_file("long", lesson)
    first_acd = """
      with 0 s of padding
        0:00.000  0:04.000  say   Karibu!
        0:04.000  0:09.000  ask   What is two and two? A, 3. B, 4.
        0:09.000  0:13.200  (answer pause, lamp 1)
        0:13.200  0:13.305  (guard gap)
        0:13.305  0:15.305  reply It is four.
        0:15.305  0:18.305  say   Put in the next cassette.
      """

    first_b = """
      with 1 s of padding
        0:00.000  0:04.000  say   Karibu!
        0:04.000  0:09.000  ask   What is two and two? A, 3. B, 4.
        0:09.000  0:13.200  (answer pause, lamp 1)
        0:13.200  0:13.305  (guard gap)
        0:13.305  0:14.305  reply Yes!
        0:14.305  0:17.305  say   Put in the next cassette.
        0:17.305  0:18.305  (padding)
      """

    second_a = """
      with 2 s of padding
        0:00.000  0:02.000  say   Karibu tena!
        0:02.000  0:06.000  ask   What is half of ten? A, 5. B, 2.
        0:06.000  0:08.100  (answer pause, lamp 2)
        0:08.100  0:08.205  (guard gap)
        0:08.205  0:09.205  reply Yes!
        0:09.205  0:10.205  (padding)
        0:10.205  0:13.205  ask   Is nine odd? A, yes. B, no.
        0:13.205  0:15.305  (answer pause, lamp 3)
        0:15.305  0:15.410  (guard gap)
        0:15.410  0:16.410  reply Yes!
        0:16.410  0:17.410  say   Kwaheri!
        0:17.410  0:18.410  (padding)
      """

    second_bcd = """
      with 0 s of padding
        0:00.000  0:02.000  say   Karibu tena!
        0:02.000  0:06.000  ask   What is half of ten? A, 5. B, 2.
        0:06.000  0:08.100  (answer pause, lamp 2)
        0:08.100  0:08.205  (guard gap)
        0:08.205  0:10.205  reply It is five.
        0:10.205  0:13.205  ask   Is nine odd? A, yes. B, no.
        0:13.205  0:15.305  (answer pause, lamp 3)
        0:15.305  0:15.410  (guard gap)
        0:15.410  0:17.410  reply It is odd.
        0:17.410  0:18.410  say   Kwaheri!
      """

    expected = """
      Cassette 1 of 2, question 1

      {tracks(first_acd, first_b, first_acd, first_acd)}

      The tape plays for 0:18.305, and is 0.87 m long.

      Cassette 2 of 2, questions 2 to 3

      {tracks(second_a, second_bcd, second_bcd, second_bcd)}

      The tape plays for 0:18.410, and is 0.88 m long.

      """
    expect run_command("cues long") == CommandResult { stdout: expected }
  })
}

test "a cassette that is exactly full is headed too, and has no announcements" with scenarios {
  with_tool(() => {
    write_file("long", "{perfect}cassette 20\n{announcements}{questions(1, 2)}")
    abcd = """
      with 0 s of padding
        0:00.000  0:06.000  ask   Question 1?
        0:06.000  0:08.000  (answer pause, lamp 1)
        0:08.000  0:10.000  reply Answer 1.
        0:10.000  0:16.000  ask   Question 2?
        0:16.000  0:18.000  (answer pause, lamp 2)
        0:18.000  0:20.000  reply Answer 2.
      """

    expected = """
      Cassette 1 of 1, questions 1 to 2

      {tracks(abcd, abcd, abcd, abcd)}

      The tape plays for 0:20.000, and is 0.95 m long.

      """
    expect run_command("cues long") == CommandResult { stdout: expected }
  })
}

test "cues starts every cassette with the leader, before its opening" with scenarios {
  with_tool(() => {
    write_file("long", lesson_with_leaders)
    first_acd = """
      with 0 s of padding
        0:00.000  0:04.000  (leader)
        0:04.000  0:10.000  say   Karibu!
        0:10.000  0:15.000  ask   What is two and two? A, 3. B, 4.
        0:15.000  0:19.200  (answer pause, lamp 1)
        0:19.200  0:19.305  (guard gap)
        0:19.305  0:21.305  reply It is four.
        0:21.305  0:24.305  say   Put in the next cassette.
      """

    first_b = """
      with 1 s of padding
        0:00.000  0:04.000  (leader)
        0:04.000  0:10.000  say   Karibu!
        0:10.000  0:15.000  ask   What is two and two? A, 3. B, 4.
        0:15.000  0:19.200  (answer pause, lamp 1)
        0:19.200  0:19.305  (guard gap)
        0:19.305  0:20.305  reply Yes!
        0:20.305  0:23.305  say   Put in the next cassette.
        0:23.305  0:24.305  (padding)
      """

    second_a = """
      with 2 s of padding
        0:00.000  0:04.000  (leader)
        0:04.000  0:06.000  say   Karibu tena!
        0:06.000  0:20.000  ask   Here is a long story. Who sold the goat? A, Amani. B, Baraka.
        0:20.000  0:22.100  (answer pause, lamp 2)
        0:22.100  0:22.205  (guard gap)
        0:22.205  0:23.205  reply Yes!
        0:23.205  0:25.205  (padding)
      """

    second_bcd = """
      with 0 s of padding
        0:00.000  0:04.000  (leader)
        0:04.000  0:06.000  say   Karibu tena!
        0:06.000  0:20.000  ask   Here is a long story. Who sold the goat? A, Amani. B, Baraka.
        0:20.000  0:22.100  (answer pause, lamp 2)
        0:22.100  0:22.205  (guard gap)
        0:22.205  0:25.205  reply It was Amani.
      """

    expected = """
      Cassette 1 of 2, question 1

      {tracks(first_acd, first_b, first_acd, first_acd)}

      The tape plays for 0:24.305, and is 1.16 m long.

      Cassette 2 of 2, question 2

      {tracks(second_a, second_bcd, second_bcd, second_bcd)}

      The tape plays for 0:25.205, and is 1.20 m long.

      """
    expect run_command("cues long") == CommandResult { stdout: expected }
  })
}
