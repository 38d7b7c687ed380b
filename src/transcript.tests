import ./cassettes
import ./mechanism { Speed, Tolerance }
import ./millis
import ./plain_tape
import ./playback { end_to_end }
import ./pupils_file
import ./quiz_file
import ./samples { Course, Sketch }
import ./script { Script }
import ./tape { lay_out }

fn transcript_of(sketch: Sketch, pupil: Str) -> Text {
  tape = lay_out(quiz_file.parse(sketch.file()).script)
  write(Playback { tape }, pupils_file.parse(pupil, tape.pauses())[0])
}

data Answer { button: Track, time_to_spare: u8 }

// The model reads the script as a conversation, and knows nothing about tape.
test "a pupil who answers in time hears the conversation as it was written" (
  sketch: Sketch,
  slower_by: u16,
  answers: [Answer?; 4],
) {
  var pupil = "pupil P\nmotor {sketch.fastest - Int(slower_by) % sketch.fastest}%\n"
  var expected = List<Text>(), down = Track.a, lamp = 0
  for at, step in sketch.script().steps {
    match step.kind {
      :say => expected.push("[{down.letter}] say   p{at}")
      :ask => expected.push("[{down.letter}] ask   p{at}")
      :reply(chosen) => if chosen[Int(down)] { expected.push("[{down.letter}] reply p{at}") }
      :hint(chosen) => if chosen[Int(down)] { expected.push("[{down.letter}] hint  p{at}") }
      :pause => {
        lamp += 1
        expected.push("lamp {lamp} lights")
        if answers[lamp - 1] is some(answer) {
          down = answer.button
          delay = step.length - 1 - Int(answer.time_to_spare) % step.length
          pupil.add("press {down.letter} 0.{delay.zero_pad(3)} after lamp {lamp}\n")
          expected.push("presses {down.letter}")
        }

        expected.push("lamp goes out")
      }
    }
  }

  expected.push("motor stops")
  transcript = transcript_of(sketch, pupil)
  expect transcript.lines()[1..].map(line => line[10..].trim()).join("\n") == expected.join("\n")
}

// Returns the time and the rest of each line.
fn hammered(sketch: Sketch, speed: Speed, presses: [(Track, u8)]) -> List<(Int, Text)> {
  lines = presses.map(((track, ms)) => "press {track.letter} at 0.{Int(ms).zero_pad(3)}\n")
  transcript = transcript_of(sketch, "pupil P\nmotor {speed}%\n{lines.join("")}")
  transcript.lines()[1..].map(line => {
    time = millis.parse(line[..10].trim()) else panic("{line}")
    (time, line[10..].trim())
  })
}

test "time runs forward for a pupil who hammers the buttons" (
  sketch: Sketch,
  speed: Speed,
  presses: List<(Track, u8)>,
) {
  lines = hammered(sketch, speed, presses)
  expect lines.map(((time, _)) => time).is_sorted()
  expect lines.count(((_, event)) => event.starts_with("presses")) == presses.size
}

test "each sound is from the button that is down, once it has switched" (
  sketch: Sketch,
  speed: Speed,
  presses: List<(Track, u8)>,
) {
  var down = "A", mute_until = 0
  for (time, event) in hammered(sketch, speed, presses) {
    if event.strip_prefix("presses ") is some(letter) and letter != down {
      down = letter
      mute_until = time + (sketch.switch_time else 0)
    }

    if event.starts_with("[") { expect event.starts_with("[{down}]") and time >= mute_until }
  }
}

fn sounds_in(lines: [(Int, Text)]) -> List<Text> {
  lines.map(((_, event)) => event).filter(event => event.starts_with("["))
}

test "leaving a track and coming back at once changes no passage's line" (
  sketch: Sketch,
  speed: Speed,
  detours: List<(Track, u8)>,
) {
  instant = Sketch { ..sketch, switch_time: none }
  presses = detours.flat_map(((track, ms)) => [(track, ms), (Track.a, ms)])
  expect sounds_in(hammered(instant, speed, presses)) == sounds_in(hammered(instant, speed, []))
}

// Returns the lines for a pupil who stays on `track`, while plainly recorded tapes play end to end.
fn plain_transcript(scripts: [Script], track: Track, speed: Speed) -> Text {
  var lines = "", position = 0, time = 0, lamp = 0
  for index, script in scripts {
    if index > 0 {
      lines.add("  {clock(time)}      cassette {index + 1} starts\n")
    }

    for run in plain_tape.record(script)[Int(track)].chunks_by(content => content) {
      from = clock(time)
      position += run.size
      while time * speed / 100 < position { time += 1 }
      match run[0] {
        :passage(at) => {
          keyword = samples.keyword(script.steps[at].kind).pad_end(5)
          lines.add("  {from}  [{track.letter}] {keyword} {script.steps[at].words}\n")
        }
        :pause(_) => {
          lamp += 1
          lines.add("  {from}      lamp {lamp} lights\n  {clock(time)}      lamp goes out\n")
        }
        :leader | :guard_gap | :padding => {}
      }
    }
  }

  "{lines}  {clock(time)}      motor stops\n"
}

test "the lamp, the passages and the motor keep the time of a plainly recorded tape" (
  sketch: Sketch,
  speed: Speed,
) {
  expect transcript_of(sketch, "pupil P\nmotor {speed}%")
    == "P, with the motor at {speed}%\n{plain_transcript([sketch.script()], :a, speed)}"
}

test "plainly recorded cassettes play end to end on one clock" (
  course: Course,
  speed: Speed,
  track: Track,
) {
  var quiz = course.quiz()
  tolerance = Tolerance { ..quiz.script.tolerance, switch_time: 0 }
  quiz.script = Script(quiz.script.steps, tolerance, quiz.script.leader)
  all = cassettes.record(quiz) catch _ { return }
  top = "P, with the motor at {speed}%\n  0:00.000      presses {track.letter}\n"
  expected = top + plain_transcript(all.map(cassette => cassette.tape.script), track, speed)

  playback = end_to_end(all) else panic("these cassettes are short")
  pupil = pupils_file.parse("pupil P\nmotor {speed}%\npress {track.letter} at 0", [])[0]
  expect write(playback, pupil) == expected
}
