// The command. Only this module reads files or prints.
import cli
import io
import system
import ./cassettes { Cassette }
import ./cue_sheet
import ./cutting { DoesNotFit }
import ./millis { clock }
import ./playback { Playback, end_to_end }
import ./pupils_file
import ./quiz_file
import ./source { Mistake }
import ./tape { TooLong }
import ./track_map
import ./transcript

// Lays out a quiz on a four-track tape, and plays it to scripted pupils.
type Command =
  | cues(quiz: cli.File)                    // list what to record on each track
  | map(quiz: cli.File)                     // draw the tracks side by side
  | play(quiz: cli.File, pupils: cli.File)  // print what each pupil hears

Command is cli.Cli

// A file that was read, and has a mistake in it.
data Refused { file: Text, mistake: Mistake }

fn Refused.message(self) -> Text {
  place = if @mistake.line is some(line) { "{@file}:{line}" } else { @file }
  "{place}: {@mistake.message}"
}

fn load<T: Owned>(file: cli.File, parse: fn(Str) -> T fails Mistake) -> T {
  text = io.read_text(file.path())
  parse(text) catch mistake { fail Refused { file: "{file.path()}", mistake } }
}

fn compile(text: Str) -> List<Cassette> {
  quiz = quiz_file.parse(text)
  cassettes.record(quiz) catch failure {
    fail match failure {
      TooLong(e) => Mistake { line: e.line, message: "the tape would play for more than 31 years" }
      DoesNotFit(e) => Mistake { line: e.line, message: explain(e) }
    }
  }
}

fn compile_to_play(text: Str) -> Playback {
  end_to_end(compile(text))
    else fail Mistake { line: none, message: "the cassettes would play for more than 31 years" }
}

fn explain(misfit: DoesNotFit) -> Text {
  subject = if misfit.questions == 1 {
    "this question needs"
  } else {
    "these {misfit.questions} questions, joined by \"keep\", need"
  }

  "{subject} a cassette of {clock(misfit.needs)}, but one holds {clock(misfit.capacity)}"
}

// Nothing is printed until every file has been read and accepted.
fn run(command: Command, print: fn([u8]) fails io.Error) {
  match command {
    :cues(quiz) => print(cue_sheet.write(load(quiz, compile)))
    :map(quiz) => print(track_map.draw(load(quiz, compile)))
    :play(quiz, pupils) => {
      playback = load(quiz, compile_to_play)
      for index, pupil in load(pupils, text => pupils_file.parse(text, playback.tape.pauses())) {
        if index > 0 { print("\n") }
        print(transcript.write(playback, pupil))
      }
    }
  }
}

// The help is printed here, and not by `cli`, so that a failed write is reported like any other.
fn obey_command_line(print: fn([u8]) fails io.Error) {
  command = cli.read<Command>("quiztape", prints_help: false) catch e {
    if e.reason is not :help { fail e }
    for line in e.help { print("{line.unquoted()}\n") }
    return
  }

  run(command, print)
}

fn main() -> u8 {
  io.with_stdout(print => obey_command_line(print)) catch failure {
    return match failure {
      cli.Error(e) => cli.report(e)
      Refused(refused) => io.report(1, "quiztape: {system.unquoted_line(refused.message())}")
      io.Error(e) => io.report(2, "quiztape: {e}")
    }
  }

  0
}
