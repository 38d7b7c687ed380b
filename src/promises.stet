// The rules in NOTES.md, stated from the pupil's side. Nothing here runs.
import ./mechanism { Motor, Track }
import ./tape { Tape }

pub proof fn tracks_reach_a_question_together(
  tape: Tape,
  question: Size,
  one: Track,
  other: Track,
) {
  require tape.script.steps.get(question) is some(step) and step.kind is :ask

  claim tape.start(question, one) == tape.start(question, other)
}

// The passage may be on any track, and not only on the one that the pupil is listening to.
pub proof fn nobody_speaks_in_a_pause(
  tape: Tape,
  pause: Size,
  listening: Track,
  passage: Size,
  track: Track,
) {
  require tape.script.steps.get(pause) is some(step) and step.kind is :pause
  require tape.script.steps.get(passage) is some(spoken)
    and spoken.kind is not :pause
    and spoken.is_on(track)

  claim tape.start(passage, track) + tape.script.steps[passage].length
      <= tape.start(pause, listening)
    or tape.start(passage, track) >= tape.end(pause, listening)

  prove tape.start(pause, listening) == tape.start(pause, track)

  tape.keeps_order(min(pause, passage), max(pause, passage), track)
}

pub proof fn thinking_time_is_never_cut(tape: Tape, pause: Size, track: Track, motor: Motor) {
  require tape.script.steps.get(pause) is some(step) and step.kind is :pause
  require motor.speed <= tape.script.tolerance.fastest

  claim motor.time_at(tape.end(pause, track)) - motor.time_at(tape.start(pause, track))
    >= tape.script.steps[pause].length
}
