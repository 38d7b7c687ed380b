// Plays a tape. The toy has no processor, so nothing here looks at questions or answers: it knows
// only which button is down, and what is under the head on that track.
import ./mechanism { Motor, Time, Track }
import ./millis { Millis }
import ./tape { Tape }

part proofs/toy

pub data Press { time: Millis, track: Track }
pub type Presses = List<Press> where every at in 1..it.size { it[at - 1].time <= it[at].time }

// All or part of a passage that came out of the speaker, starting at `time`.
pub data Heard { step: Size, track: Track, from: Millis, to: Millis, time: Time }

// The positions for which the speaker plays one track. There are none if the next button went down
// before this one had finished switching. A slow motor stays at one position for a while, so `from`
// alone doesn't say when the speaker came on.
data Stretch { track: Track, from: Int, to: Int, since: Time }

pub fn play(tape: Tape, motor: Motor, presses: Presses) -> List<Heard> {
  claim never panics
  claim every press in 0..presses.size {
    every at in 0..tape.starts.size {
      if is_held_through(tape, motor, presses, press, at) {
        has_whole(tape, result, at, presses[press].track)
      }
    }
  }

  // All that is heard is from the chosen track, and nothing is heard twice.
  claim are_on_tape(tape, result) and are_chosen(tape, motor, presses, result)
  claim is_in_order(result)
  claim is_never_split(result)

  var heard = List<Heard>()
  all = stretches(tape, motor, presses)
  for done, stretch in all {
    // Every passage that lies within a stretch that's been played has been heard whole.
    invariant every earlier in 0..done { has_all_within(tape, all[earlier], heard) }
    invariant are_on_tape(tape, heard) and are_chosen(tape, motor, presses, heard)

    // `listen` needs what's been heard to be over, and in order, so that only the last part can run
    // into the next stretch.
    invariant every later in done..all.size { ends_by(heard, all[later].from) }
    invariant is_in_order(heard) and is_never_split(heard)  // `listen` keeps both of these.

    listen(tape, motor, stretch, edit heard)
  }

  heard
}

fn stretches(tape: Tape, motor: Motor, presses: Presses) -> List<Stretch> {
  claim every press in 0..presses.size {
    any stretch in result { serves(tape, motor, presses, press, stretch) }
  }

  claim every stretch in result {
    is_selected(tape, motor, presses, stretch.track, stretch.from, stretch.to)
  }

  claim every at, stretch in result { are_over_by(result[..at], stretch.from) }

  var finished = List<Stretch>()
  var current = Stretch { track: :a, from: 0, to: tape.length, since: 0 }  // A starts down.
  for done, press in presses {
    invariant current.to == tape.length
    invariant done == presses.size or current.from <= switched_at(tape, motor, presses[done])
    invariant current.track == down_after(presses, done)
    invariant every earlier in 0..done {
      if down_after(presses, earlier) != current.track {
        motor.position_at(presses[earlier].time) <= current.from
      }
    }

    invariant every earlier in 0..done {
      if presses[earlier].track != down_after(presses, earlier) {
        switched_at(tape, motor, presses[earlier]) <= current.from
      }
    }

    invariant every stretch in finished {
      is_selected(tape, motor, presses, stretch.track, stretch.from, stretch.to)
    }

    // The buttons latch, so pressing the one that is down does nothing.
    if press.track == current.track { continue }
    finished.push(Stretch { ..current, to: motor.position_at(press.time) })
    since = press.time + tape.script.tolerance.switch_time
    current = Stretch { track: press.track, from: motor.position_at(since), to: tape.length, since }
  }

  finished.push(current)
  finished
}

fn listen(tape: Tape, motor: Motor, stretch: Stretch, edit heard: List<Heard>) {
  proved require are_on_tape(tape, heard) and is_in_order(heard) and is_never_split(heard)
  proved require ends_by(heard, stretch.from)
  claim are_on_tape(tape, heard) and is_in_order(heard) and is_never_split(heard)
  claim has_all_within(tape, stretch, heard) and keeps_all_whole(tape, old heard, heard)
  claim every part in heard { (old heard).has(part) or ends_in(stretch, old heard, part) }

  track = stretch.track

  // Of the steps that have started, only the last can still be playing.
  started = tape.starts.partition_point(start => start[Int(track)] <= stretch.from)
  for at in max(started - 1, 0)..tape.starts.size {
    invariant every done in 0..at {
      if is_within(tape, done, stretch) { has_whole(tape, heard, done, track) }
    }

    invariant are_on_tape(tape, heard) and is_in_order(heard) and is_never_split(heard)
    invariant keeps_all_whole(tape, old heard, heard)
    invariant every part in heard { (old heard).has(part) or ends_in(stretch, old heard, part) }
    invariant at >= tape.starts.size or ends_by(heard, max(tape.start(at, track), stretch.from))

    if tape.start(at, track) >= stretch.to { break }
    if not is_spoken(tape, at, track) { continue }
    from = max(tape.start(at, track), stretch.from)
    to = min(tape.end(at, track), stretch.to)
    if from >= to { continue }
    time = max(motor.time_at(from), stretch.since)
    add_part(edit heard, Heard { step: at, track, from, to, time })
  }
}

fn is_spoken(tape: Tape, at: Int, track: Track) -> Bool {
  step = tape.script.steps[at]
  step.kind is not :pause and step.is_on(track)
}

// A pupil can leave a track and be back before the tape has moved, and then the last part goes on.
fn add_part(edit heard: List<Heard>, part: Heard) {
  if edit heard.last() is some(last) and last.runs_into(part) {
    last.to = part.to
  } else {
    heard.push(part)
  }
}

fn Heard.runs_into(self, next: Heard) -> Bool {
  @step == next.step and @track == next.track and @to == next.from
}

// The rest of this file defines the terms in the claims of `play`. None of it runs.

// This press selects a track that has passage `at` on it, in time for its start, and no other
// button is pressed after that until it ends.
pub spec fn is_held_through(
  tape: Tape,
  motor: Motor,
  presses: [Press],
  press: Int,
  at: Int,
) -> Bool {
  track = presses[press].track
  tape.script.steps[at].is_spoken_on(track)
    and switched_at(tape, motor, presses[press]) <= tape.start(at, track)
    and every later in press + 1..presses.size {
      presses[later].track == track or motor.position_at(presses[later].time) >= tape.end(at, track)
    }
}

// Returns the position at which the speaker comes back on after a change of track.
spec fn switched_at(tape: Tape, motor: Motor, press: Press) -> Int {
  motor.position_at(press.time + tape.script.tolerance.switch_time)
}

pub spec fn has_whole(tape: Tape, heard: [Heard], at: Int, track: Track) -> Bool {
  any part in heard {
    part.step == at
      and part.track == track
      and part.from == tape.start(at, track)
      and part.to == tape.end(at, track)
  }
}

pub spec fn are_on_tape(tape: Tape, heard: [Heard]) -> Bool {
  every part in heard { is_on_tape(tape, part) }
}

// The part is some of a passage that was written for its track.
pub spec fn is_on_tape(tape: Tape, part: Heard) -> Bool {
  part.step < tape.starts.size
    and tape.script.steps[part.step].is_spoken_on(part.track)
    and tape.start(part.step, part.track) <= part.from < part.to <= tape.end(part.step, part.track)
}

pub spec fn are_chosen(tape: Tape, motor: Motor, presses: [Press], heard: [Heard]) -> Bool {
  every part in heard { is_chosen(tape, motor, presses, part) }
}

pub spec fn is_chosen(tape: Tape, motor: Motor, presses: [Press], part: Heard) -> Bool {
  is_selected(tape, motor, presses, part.track, part.from, part.to)
}

// At no position between these is another button down, or the speaker mute for a change of track.
pub spec fn is_selected(
  tape: Tape,
  motor: Motor,
  presses: [Press],
  track: Track,
  from: Int,
  to: Int,
) -> Bool {
  is_only_button_down = every count in 0..=presses.size {
    goes_down = if count > 0 { motor.position_at(presses[count - 1].time) } else { from }
    comes_up = if count < presses.size { motor.position_at(presses[count].time) } else { to }
    down_after(presses, count) == track or share_no_tape(goes_down, comes_up, from, to)
  }

  is_only_button_down and every at, press in presses {
    if press.track != down_after(presses, at) {
      share_no_tape(motor.position_at(press.time), switched_at(tape, motor, press), from, to)
    }
  }
}

pub spec fn share_no_tape(from: Int, to: Int, other_from: Int, other_to: Int) -> Bool {
  min(to, other_to) <= max(from, other_from)
}

// Returns the button that is down after the first `count` presses. It shares no constant with
// `stretches` for the one that starts down, so that a slip there can't change the claims too.
pub spec fn down_after(presses: [Press], count: Int) -> Track {
  if count == 0 { :a } else { presses[count - 1].track }
}

// Each part has ended by the time that any later one starts. They may touch.
pub spec fn is_in_order(heard: [Heard]) -> Bool {
  every later in 0..heard.size {
    every at in 0..later { heard[at].to <= heard[later].from }
  }
}

// Some tape was missed between any two parts of one passage on one track.
pub spec fn is_never_split(heard: [Heard]) -> Bool {
  every later in 0..heard.size {
    every at in 0..later {
      if heard[at].step == heard[later].step and heard[at].track == heard[later].track {
        heard[at].to < heard[later].from
      }
    }
  }
}
