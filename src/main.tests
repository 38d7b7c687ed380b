// These tests run the real main on a simulated machine.
import server/scenarios { CommandResult, run_command, start_command, write_file }

const quiz = """
  fastest 100%
  ask 3 Two and two?
  pause 4
  reply B 1 Yes.
  reply ACD 2.5 No, four.
  say 1 Bye.
  """

fn with_tool(scene: fn()) {
  scenarios.run(main, autostart: false, files: [("quiz", quiz)], scene)
}

test "cues lists each track" with scenarios {
  with_tool(() => {
    run = run_command("cues quiz")
    expect run.exit_code == 0 and run.stderr == ""
    sections = run.stdout.split_text("\n\n").list()
    expect sections.size == 5
    expect sections[1] == """
      Track B, with 1.5 s of padding
        0:00.000  0:03.000  ask   Two and two?
        0:03.000  0:07.000  (answer pause, lamp 1)
        0:07.000  0:07.100  (guard gap)
        0:07.100  0:08.100  reply Yes.
        0:08.100  0:09.100  say   Bye.
        0:09.100  0:10.600  (padding)
      """
    expect sections[4] == "The tape plays for 0:10.600, and is 0.50 m long.\n"
  })
}

fn refusal(message: Str) -> CommandResult {
  CommandResult { exit_code: 1, stderr: "quiztape: {message}\n" }
}

test "a mistake in a quiz is reported with its place" with scenarios {
  with_tool(() => {
    write_file("bad", "\nask 1 Why?")
    expect run_command("cues bad") == refusal("bad:2: this question has no answer pause")
    write_file("bad", "")
    expect run_command("cues bad") == refusal("bad: the quiz has no questions")
    write_file("bad", "{quiz}\nsay 1000000000 On and on.")
    expect run_command("cues bad") == refusal("bad:7: the tape would play for more than 31 years")
  })
}

test "a bad command line or an unreadable file exits with 2" with scenarios {
  with_tool(() => {
    expect run_command("cues x")
      == CommandResult { exit_code: 2, stderr: "quiztape: \"x\": no such file or folder\n" }
    expect run_command("cues").exit_code == 2
    expect run_command("--help").stdout.contains("usage")
  })
}

test "a reader that goes away ends the tool with 141" with scenarios {
  with_tool(() => {
    process = start_command("cues quiz")
    process.close_output()
    expect process.wait_for_exit(1m) == 141
  })
}
