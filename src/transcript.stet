// Prints what one pupil hears, sees and does.
import ./mechanism { Motor, Track }
import ./millis { Millis, clock, seconds }
import ./playback { Playback }
import ./pupils_file { Pupil }
import ./tape { Tape }
import ./toy { Heard }

type Happening =
  | lamp_on(number: Int)
  | lamp_off
  | cassette_starts(number: Int)
  | motor_stops
  | press(Track)
  | sound(Heard)

// Orders the things that happen at the same time and position.
table rank(happening: Happening) -> Int {
  :lamp_on(_) or :lamp_off or :cassette_starts(_) or :motor_stops => 0
  :press(_) => 1
  :sound(_) => 2
}

data Event { position: Int, time: Int, happening: Happening }

pub fn write(playback: Playback, pupil: Pupil) -> Text {
  tape = playback.tape
  var transcript = "{pupil.name}, with the motor at {pupil.motor.speed}%\n"
  for event in events(tape, playback.swaps, pupil) {
    transcript.add("{clock(event.time).pad_start(10)}  {describe(tape, event.happening)}\n")
  }

  transcript
}

fn events(tape: Tape, swaps: [Millis], pupil: Pupil) -> List<Event> {
  motor = pupil.motor
  var all = List<Event>()
  for index, pause in tape.pauses() {
    all.push(on_reaching(motor, pause.from, :lamp_on(index + 1)))
    all.push(on_reaching(motor, pause.to, :lamp_off))
  }

  for heard in toy.play(tape, motor, pupil.presses) {
    all.push(Event { position: heard.from, time: heard.time, happening: :sound(heard) })
  }

  for press in pupil.presses {
    position = motor.position_at(press.time)
    all.push(Event { position, time: press.time, happening: :press(press.track) })
  }

  for index, swap in swaps {
    all.push(on_reaching(motor, swap, :cassette_starts(index + 2)))
  }

  all.push(on_reaching(motor, tape.length, :motor_stops))

  // A fast motor passes several positions in a millisecond.
  all.sort_by(event => (event.time, event.position, rank(event.happening)))
  all
}

fn on_reaching(motor: Motor, position: Millis, happening: Happening) -> Event {
  Event { position, time: motor.time_at(position), happening }
}

fn describe(tape: Tape, happening: Happening) -> Text {
  match happening {
    :lamp_on(number) => "    lamp {number} lights"
    :lamp_off => "    lamp goes out"
    :cassette_starts(number) => "    cassette {number} starts"
    :motor_stops => "    motor stops"
    :press(track) => "    presses {track.letter}"
    :sound(heard) => {
      caption = tape.script.steps[heard.step].caption()
      "[{heard.track.letter}] {caption}{missed_part(tape, heard)}"
    }
  }
}

fn missed_part(tape: Tape, heard: Heard) -> Text {
  before = heard.from - tape.start(heard.step, heard.track)
  after = tape.end(heard.step, heard.track) - heard.to
  match (before, after) {
    (0, 0) => ""
    (_, 0) => " (without the first {seconds(before)})"
    (0, _) => " (without the last {seconds(after)})"
    else => " (without the first {seconds(before)} and the last {seconds(after)})"
  }
}
