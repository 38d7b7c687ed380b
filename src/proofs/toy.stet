// The terms and the lemma that the proofs about playing a tape need. Nothing here runs.
part of toy

// The stretch plays this press's track, from when it has switched until another is chosen or the
// end.
spec fn serves(tape: Tape, motor: Motor, presses: [Press], press: Int, stretch: Stretch) -> Bool {
  stretch.track == presses[press].track
    and stretch.from <= switched_at(tape, motor, presses[press])
    and (stretch.to == tape.length or any later in press + 1..presses.size {
      presses[later].track != stretch.track and stretch.to == motor.position_at(presses[later].time)
    })
}

spec fn are_over_by(all: [Stretch], position: Int) -> Bool {
  every stretch in all { stretch.to <= position }
}

spec fn has_all_within(tape: Tape, stretch: Stretch, heard: [Heard]) -> Bool {
  every at in 0..tape.starts.size {
    if is_within(tape, at, stretch) { has_whole(tape, heard, at, stretch.track) }
  }
}

spec fn is_within(tape: Tape, at: Int, stretch: Stretch) -> Bool {
  tape.script.steps[at].is_spoken_on(stretch.track)
    and stretch.from <= tape.start(at, stretch.track)
    and tape.end(at, stretch.track) <= stretch.to
}

spec fn keeps_all_whole(tape: Tape, before: [Heard], after: [Heard]) -> Bool {
  every at in 0..tape.starts.size {
    every track: Track {
      if has_whole(tape, before, at, track) { has_whole(tape, after, at, track) }
    }
  }
}

// The part is all from this stretch, or is one from `before` that the stretch has carried on.
spec fn ends_in(stretch: Stretch, before: [Heard], part: Heard) -> Bool {
  part.track == stretch.track
    and part.to <= stretch.to
    and (stretch.from <= part.from or any start in before {
      start.track == part.track and start.from == part.from and start.to >= stretch.from
    })
}

spec fn ends_by(heard: [Heard], position: Int) -> Bool {
  every part in heard { part.to <= position }
}

// What is heard after a press is from its track, unless another button was pressed in between.
pub proof fn stays_down(tape: Tape, motor: Motor, presses: [Press], press: Int, part: Heard) {
  require is_chosen(tape, motor, presses, part) and part.from < part.to
  require 0 <= press < presses.size and motor.position_at(presses[press].time) <= part.from
  require every later in press + 1..presses.size {
    presses[later].track == presses[press].track
      or motor.position_at(presses[later].time) > part.from
  }

  decreases presses.size - press
  claim part.track == presses[press].track

  if press + 1 < presses.size and motor.position_at(presses[press + 1].time) <= part.from {
    stays_down(tape, motor, presses, press + 1, part)
  }
}
