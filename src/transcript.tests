import ./mechanism { Speed }
import ./millis
import ./plain_tape
import ./pupils_file
import ./quiz_file
import ./samples { Sketch }
import ./tape { lay_out }

fn transcript_of(sketch: Sketch, pupil: Str) -> Text {
  tape = lay_out(quiz_file.parse(sketch.file()).script)
  write(tape, pupils_file.parse(pupil, tape.pauses())[0])
}

data Answer { button: Track, time_to_spare: u8 }

// The model reads the script as a conversation, and knows nothing about tape.
test "a pupil who answers in time hears the conversation as it was written" (
  sketch: Sketch,
  slower_by: u16,
  answers: [Answer?; 4],
) {
  var pupil = "pupil P\nmotor {sketch.fastest - Int(slower_by) % sketch.fastest}%\n"
  var expected = List<Text>(), down = Track.a, lamp = 0
  for at, step in sketch.script().steps {
    match step.kind {
      :say => expected.push("[{down.letter}] say   p{at}")
      :ask => expected.push("[{down.letter}] ask   p{at}")
      :reply(chosen) => if chosen[Int(down)] { expected.push("[{down.letter}] reply p{at}") }
      :hint(chosen) => if chosen[Int(down)] { expected.push("[{down.letter}] hint  p{at}") }
      :pause => {
        lamp += 1
        expected.push("lamp {lamp} lights")
        if answers[lamp - 1] is some(answer) {
          down = answer.button
          delay = step.length - 1 - Int(answer.time_to_spare) % step.length
          pupil.add("press {down.letter} 0.{delay.zero_pad(3)} after lamp {lamp}\n")
          expected.push("presses {down.letter}")
        }

        expected.push("lamp goes out")
      }
    }
  }

  expected.push("motor stops")
  transcript = transcript_of(sketch, pupil)
  expect transcript.lines()[1..].map(line => line[10..].trim()).join("\n") == expected.join("\n")
}

// Returns the time and the rest of each line.
fn hammered(sketch: Sketch, speed: Speed, presses: [(Track, u8)]) -> List<(Int, Text)> {
  lines = presses.map(((track, ms)) => "press {track.letter} at 0.{Int(ms).zero_pad(3)}\n")
  transcript = transcript_of(sketch, "pupil P\nmotor {speed}%\n{lines.join("")}")
  transcript.lines()[1..].map(line => {
    time = millis.parse(line[..10].trim()) else panic("{line}")
    (time, line[10..].trim())
  })
}

test "time runs forward for a pupil who hammers the buttons" (
  sketch: Sketch,
  speed: Speed,
  presses: List<(Track, u8)>,
) {
  lines = hammered(sketch, speed, presses)
  expect lines.map(((time, _)) => time).is_sorted()
  expect lines.count(((_, event)) => event.starts_with("presses")) == presses.size
}

test "each sound is from the button that is down, once it has switched" (
  sketch: Sketch,
  speed: Speed,
  presses: List<(Track, u8)>,
) {
  var down = "A", mute_until = 0
  for (time, event) in hammered(sketch, speed, presses) {
    if event.strip_prefix("presses ") is some(letter) and letter != down {
      down = letter
      mute_until = time + (sketch.switch_time else 0)
    }

    if event.starts_with("[") { expect event.starts_with("[{down}]") and time >= mute_until }
  }
}

test "the lamp, the passages and the motor keep the time of a plainly recorded tape" (
  sketch: Sketch,
  speed: Speed,
) {
  script = sketch.script()
  var expected = "P, with the motor at {speed}%\n", position = 0, time = 0
  for run in plain_tape.record(script)[0].chunks_by(content => content) {
    from = clock(time)
    position += run.size
    while time * speed / 100 < position { time += 1 }
    expected.add(match run[0] {
      :passage(at) => "  {from}  [A] {samples.keyword(script.steps[at].kind).pad_end(5)} p{at}\n"
      :pause(lamp) => "  {from}      lamp {lamp} lights\n  {clock(time)}      lamp goes out\n"
      :guard_gap | :padding => ""
    })
  }

  expected.add("  {clock(time)}      motor stops\n")
  expect transcript_of(sketch, "pupil P\nmotor {speed}%") == expected
}
