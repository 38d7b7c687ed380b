// What a pupil and the studio can rely on for one tape: rules 1 to 6 in NOTES.md, and that the cues
// keep them. `lay_out` claims that no tape is shorter, `toy.play` that no passage is split, and
// `cassettes.record` has the rules about cassettes. Nothing here runs.
import ./cues
import ./layout { Layout }
import ./mechanism { Motor, Track }
import ./millis { Millis }
import ./script { is_next_on, pauses_before }
import ./tape { Pause, Tape }
import ./toy { Presses }

// `reply` is whatever follows the pause on the chosen track. Script claims that something does.
pub proof fn a_press_in_a_pause_gets_its_whole_reply(
  tape: Tape,
  motor: Motor,
  presses: Presses,
  press: Size,
  button: Track,
  pause: Size,
  reply: Size,
) {
  require motor.speed <= tape.script.tolerance.fastest
  require tape.script.steps.get(pause) is some(step) and step.kind is :pause
  require is_next_on(tape.script.steps, button, pause, reply)

  // The pupil presses while the lamp is lit, and then leaves the other buttons alone to listen.
  require press < presses.size and presses[press].track == button
  require motor.time_at(tape.start(pause, button)) <= presses[press].time
  require presses[press].time < motor.time_at(tape.end(pause, button))
  require every later in press + 1..presses.size {
    presses[later].track == button or presses[later].time >= motor.time_at(tape.end(reply, button))
  }

  claim tape.script.steps[reply].kind is :reply(buttons) | :hint(buttons) and buttons[Int(button)]
  claim any part in toy.play(tape, motor, presses) {
    part.step == reply and part.to - part.from == tape.script.steps[reply].length
  }

  tape.keeps_order(pause, reply, button)
  prove toy.is_held_through(tape, motor, presses, press, reply)
}

// `until` is any position up to which the pupil keeps to that button, such as the next pause.
pub proof fn a_press_in_a_pause_gets_just_its_own_branch(
  tape: Tape,
  motor: Motor,
  presses: Presses,
  press: Size,
  button: Track,
  pause: Size,
  until: Millis,
) {
  spec steps = tape.script.steps

  require motor.speed <= tape.script.tolerance.fastest
  require steps.get(pause) is some(step) and step.kind is :pause
  require press < presses.size and presses[press].track == button
  require presses[press].time < motor.time_at(tape.end(pause, button))
  require every later in press + 1..presses.size {
    presses[later].track == button or presses[later].time >= motor.time_at(until)
  }

  claim every at in pause + 1..steps.size {
    if steps[at].is_spoken_on(button) and tape.end(at, button) <= until {
      any part in toy.play(tape, motor, presses) {
        part.step == at and part.to - part.from == steps[at].length
      }
    }
  }

  claim every part in toy.play(tape, motor, presses) {
    if part.to > tape.start(pause, button) and part.from < until {
      part.track == button and part.step > pause and steps[part.step].is_spoken_on(button)
    }
  }

  prove every part in toy.play(tape, motor, presses) {
    if part.to > tape.start(pause, button) and part.from < until { part.track == button }
  } by {
    nobody_speaks_in_a_pause(tape, pause, button, part.step, part.track)
    toy.stays_down(tape, motor, presses, press, part)
  }
}

pub proof fn tracks_reach_a_question_together(
  tape: Tape,
  question: Size,
  one: Track,
  other: Track,
) {
  require tape.script.steps.get(question) is some(step) and step.kind is :ask

  claim tape.start(question, one) == tape.start(question, other)
}

// The passage may be on any track, and not only on the one that the pupil is listening to.
pub proof fn nobody_speaks_in_a_pause(
  tape: Tape,
  pause: Size,
  listening: Track,
  passage: Size,
  track: Track,
) {
  require tape.script.steps.get(pause) is some(step) and step.kind is :pause
  require tape.script.steps.get(passage) is some(spoken) and spoken.is_spoken_on(track)

  claim tape.start(passage, track) + tape.script.steps[passage].length
      <= tape.start(pause, listening)
    or tape.start(passage, track) >= tape.end(pause, listening)

  prove tape.start(pause, listening) == tape.start(pause, track)
}

// The step may be a passage or a pause.
pub proof fn nothing_falls_on_the_leader(tape: Tape, step: Size, track: Track) {
  require step < tape.script.steps.size

  claim tape.start(step, track) >= tape.script.leader
}

// In `play`, each cassette's leader is such a stretch, as `end_to_end` claims.
pub proof fn a_blank_stretch_is_silent(
  tape: Tape,
  motor: Motor,
  presses: Presses,
  from: Millis,
  length: Millis,
) {
  require tape.is_blank(from, length)

  claim every part in toy.play(tape, motor, presses) {
    part.to <= from or part.from >= from + length
  }
}

pub proof fn thinking_time_is_never_cut(tape: Tape, pause: Size, track: Track, motor: Motor) {
  require tape.script.steps.get(pause) is some(step) and step.kind is :pause
  require motor.speed <= tape.script.tolerance.fastest

  claim motor.time_at(tape.end(pause, track)) - motor.time_at(tape.start(pause, track))
    >= tape.script.steps[pause].length
}

// So a tape is one of the layouts that `lay_out` is measured against.
pub proof fn a_tape_keeps_the_rules(tape: Tape, layout: Layout) {
  require layout.length == tape.length and layout.spans.size == tape.starts.size
  require every at, row in layout.spans {
    every track: Track {
      row[Int(track)].from == tape.start(at, track) and row[Int(track)].to == tape.end(at, track)
    }
  }

  claim layout.keeps_the_rules(tape.script)
}

// The studio records from the cues, and a pupil's script finds its lamps in `Tape.pauses`.
pub proof fn a_pause_is_cued_in_full_with_its_lamp(
  tape: Tape,
  pause: Size,
  track: Track,
  motor: Motor,
) {
  require tape.script.steps.get(pause) is some(step) and step.kind is :pause
  require motor.speed <= tape.script.tolerance.fastest

  claim any cue in cues.on_track(tape, track) {
    cue.content is :pause(lamp)
      and lamp == pauses_before(tape.script.steps, pause) + 1
      and tape.pauses().get(lamp - 1) == Pause { from: cue.from, to: cue.to }
      and motor.time_at(cue.to) - motor.time_at(cue.from) >= tape.script.steps[pause].length
  }

  thinking_time_is_never_cut(tape, pause, track, motor)
}

pub proof fn a_passage_is_cued_whole_on_just_its_tracks(tape: Tape, passage: Size, track: Track) {
  require passage < tape.script.steps.size

  spec step = tape.script.steps[passage]
  spec sheet = cues.on_track(tape, track)
  claim step.is_spoken_on(track) == any cue in sheet { cue.content == :passage(passage) }
  claim every cue in sheet {
    if cue.content == :passage(passage) { cue.to - cue.from == step.length }
  }
}

pub proof fn passages_are_cued_once_and_in_order(tape: Tape, track: Track, one: Size, next: Size) {
  spec sheet = cues.on_track(tape, track)

  require one < next < sheet.size

  claim sheet[one].to <= sheet[next].from
  claim if sheet[one].content is :passage(earlier) and sheet[next].content is :passage(later) {
    earlier < later
  }

  cues.never_overlap(sheet, one, next)
}
