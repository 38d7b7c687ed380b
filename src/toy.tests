import ./mechanism { Speed, Tolerance }
import ./samples { Sketch, ask, pause, reply }
import ./script { Script, Step }
import ./tape { lay_out }

// The pause is from 1000 to 3000, and the replies start at 3100.
fn one_question() -> Tape {
  steps: List<Step> = [ask(1000), pause(2000), reply("B", 500), reply("ACD", 900)]
  lay_out(Script(steps, Tolerance { switch_time: 100, fastest: 100 }))
}

fn replies_heard(presses: [(Millis, Track)]) -> List<Heard> {
  heard = play(one_question(), Motor {}, presses.map(((time, track)) => Press { time, track }))
  heard.filter(part => part.step > 0)
}

test "a press at either end of the pause gets its whole reply" {
  expect replies_heard([(each(1000, 2999), :b)])
    == [Heard { step: 2, track: :b, from: 3100, to: 3600, time: 3100 }]
}

test "the last button pressed is the one that counts" {
  expect replies_heard([(1500, :b), (each(1500, 1550, 2500), :d)])
    == [Heard { step: 3, track: :d, from: 3100, to: 4000, time: 3100 }]
}

test "doing nothing, or pressing the button that is down, keeps the track" {
  expect replies_heard([]) == [Heard { step: 3, track: :a, from: 3100, to: 4000, time: 3100 }]
  expect replies_heard([(3200, :a)]) == replies_heard([])
}

test "a late press cuts one reply off, and joins another" {
  expect replies_heard([(3200, :b)]) == [
    Heard { step: 3, track: :a, from: 3100, to: 3200, time: 3100 },
    Heard { step: 2, track: :b, from: 3300, to: 3600, time: 3300 },
  ]
}

test "a slow motor's sound starts when the track has switched, between two positions" {
  heard = play(one_question(), Motor { speed: 1 }, [Press { time: 99, track: :b }])
  expect heard[0] == Heard { step: 0, track: :b, from: 1, to: 1000, time: 199 }
}

// One position of tape that came out of the speaker, and the time at which it began to.
data Sound { position: Int, track: Track, step: Int, time: Int }

// Runs the toy a millisecond at a time.
fn tick_by_tick(tape: Tape, speed: Int, presses: [Press]) -> List<Sound> {
  var sounds = List<Sound>()
  var down = Track.a, mute_for = 0, hundredths = 0, position = 0, time = 0, began = 0, pressed = 0
  while position < tape.length {
    while presses.get(pressed) is some(press) and press.time == time {
      if press.track != down {
        down = press.track
        mute_for = tape.script.tolerance.switch_time
        began = time
      }

      pressed += 1
    }

    hundredths += speed
    while hundredths >= 100 {
      for at, step in tape.script.steps {
        if step.kind is :reply(chosen) | :hint(chosen) and not chosen[Int(down)] { continue }
        offset = position - tape.starts[at][Int(down)]
        is_playing = step.kind is not :pause and 0 <= offset < step.length
        if is_playing and mute_for == 0 {
          sounds.push(Sound { position, track: down, step: at, time: began })
        }
      }

      hundredths -= 100
      position += 1
      began = time + 1
    }

    time += 1
    if mute_for > 0 {
      mute_for -= 1
      began = time
    }
  }

  sounds
}

// Each press comes its gap after the one before.
fn check_against_ticks(sketch: Sketch, speed: Speed, gaps: [(Int, Track)]) {
  var presses = List<Press>()
  for (gap, track) in gaps {
    presses.push(Press { time: (presses.last()?.time else 0) + gap, track })
  }

  tape = lay_out(sketch.script())
  sounds = tick_by_tick(tape, speed, presses)

  // Sounds of one passage and track make one part for as long as no position is skipped.
  numbered = List.filled_by(sounds.size, at => (sounds[at], sounds[at].position - at))
  var expected = List<Heard>()
  for run in numbered.chunks_by(((sound, skipped)) => (sound.step, sound.track, skipped)) {
    Sound { position: from, track, step, time } = run[0].0
    expected.push(Heard { step, track, from, to: from + run.size, time })
  }

  expect play(tape, Motor { speed }, presses) == expected
}

type Gap = Int where 0 <= it <= 25
type NearNormal = Speed where 40 <= it <= 250

test "agrees with a toy that is run tick by tick" (
  sketch: Sketch,
  speed: NearNormal,
  gaps: List<(Gap, Track)>,
) {
  check_against_ticks(sketch, speed, gaps.map(((gap, track)) => (Int(gap), track)))
}

// Each gap is up to 25 positions, so that the presses fall all along the tape at any speed.
test "agrees with it on the slowest and fastest motors too" (
  sketch: Sketch,
  speed: Speed,
  gaps: List<(u8, Track)>,
) {
  check_against_ticks(sketch, speed, gaps.map(((gap, track)) => (Int(gap) * 10 / speed, track)))
}

type Instant = Int where 0 <= it <= 2

// Such presses often fall on one position, where changing track misses no tape.
test "agrees with it when presses come at almost the same time" (
  sketch: Sketch,
  speed: NearNormal,
  switch_time: Instant,
  detours: List<(Gap, Track, Instant, Track)>,
) {
  var gaps = List<(Int, Track)>()
  for (gap, away, wait, back) in detours { gaps.extend([(Int(gap), away), (Int(wait), back)]) }
  quick = Sketch { ..sketch, switch_time: samples.Brief.of(switch_time) }
  check_against_ticks(quick, speed, gaps)
}
