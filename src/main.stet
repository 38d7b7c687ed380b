// The command. Only this module reads files or prints.
import cli
import io
import system
import ./cue_sheet
import ./quiz_file
import ./source { Mistake }
import ./tape { Tape, lay_out }

// Lays out a quiz on a four-track tape.
type Command =
  | cues(quiz: cli.File)  // list what to record on each track

Command is cli.Cli

// A file that was read, and has a mistake in it.
data Refused { file: Text, mistake: Mistake }

fn Refused.message(self) -> Text {
  place = if @mistake.line is some(line) { "{@file}:{line}" } else { @file }
  "{place}: {@mistake.message}"
}

fn load<T: Owned>(file: cli.File, parse: fn(Str) -> T fails Mistake) -> T {
  text = io.read_text(file.path())
  parse(text) catch mistake { fail Refused { file: "{file.path()}", mistake } }
}

fn compile(quiz: Str) -> Tape {
  script = quiz_file.parse(quiz)
  lay_out(script) catch e {
    fail Mistake { line: e.line, message: "the tape would play for more than 31 years" }
  }
}

fn run(command: Command) -> Text {
  match command {
    :cues(quiz) => cue_sheet.write(load(quiz, compile))
  }
}

fn main() -> u8 {
  command = cli.read<Command>("quiztape") catch e { return cli.report(e) }
  output = run(command) catch failure {
    return match failure {
      Refused(refused) => io.report(1, "quiztape: {system.unquoted_line(refused.message())}")
      io.Error(e) => io.report(2, "quiztape: {e}")
    }
  }

  io.with_stdout(add => add(output)) catch e {
    return io.report(3, "quiztape: the output is incomplete: {e}")
  }

  0
}
