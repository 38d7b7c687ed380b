// Plays a tape. The toy has no processor, so nothing here looks at questions or answers: it knows
// only which button is down, and what is under the head on that track.
import ./mechanism { Motor, Time, Track }
import ./millis { Millis }
import ./tape { Tape }

pub data Press { time: Millis, track: Track }
pub type Presses = List<Press> where every at in 1..it.size { it[at - 1].time <= it[at].time }

// All or part of a passage that came out of the speaker, starting at `time`.
pub data Heard { step: Size, track: Track, from: Millis, to: Millis, time: Time }

// The positions for which the speaker plays one track. There are none if the next button went down
// before this one had finished switching. A slow motor stays at one position for a while, so `from`
// alone doesn't say when the speaker came on.
data Stretch { track: Track, from: Int, to: Int, since: Time }

pub const first_track = Track.a

pub fn play(tape: Tape, motor: Motor, presses: Presses) -> List<Heard> {
  claim every press in 0..presses.size {
    every at in 0..tape.starts.size {
      if is_held_through(tape, motor, presses, press, at) {
        has_whole(tape, result, at, presses[press].track)
      }
    }
  }

  var heard = List<Heard>()
  all = stretches(tape, motor, presses)
  for done, stretch in all {
    invariant every earlier in 0..done { has_all_within(tape, all[earlier], heard) }

    listen(tape, motor, stretch, edit heard)
  }

  heard
}

// This press selects a track that has passage `at` on it, in time for its start, and no button is
// pressed after that until it ends.
pub spec fn is_held_through(
  tape: Tape,
  motor: Motor,
  presses: [Press],
  press: Int,
  at: Int,
) -> Bool {
  track = presses[press].track
  tape.script.steps[at].is_spoken_on(track)
    and switched_at(tape, motor, presses[press]) <= tape.start(at, track)
    and every later in press + 1..presses.size {
      motor.position_at(presses[later].time) >= tape.end(at, track)
    }
}

pub spec fn has_whole(tape: Tape, heard: [Heard], at: Int, track: Track) -> Bool {
  any part in heard {
    part.step == at
      and part.track == track
      and part.from == tape.start(at, track)
      and part.to == tape.end(at, track)
  }
}

fn is_spoken(tape: Tape, at: Int, track: Track) -> Bool {
  step = tape.script.steps[at]
  step.kind is not :pause and step.is_on(track)
}

// Returns the position at which the speaker comes back on after a change of track.
spec fn switched_at(tape: Tape, motor: Motor, press: Press) -> Int {
  motor.position_at(press.time + tape.script.tolerance.switch_time)
}

fn stretches(tape: Tape, motor: Motor, presses: Presses) -> List<Stretch> {
  claim every press in 0..presses.size {
    any stretch in result { serves(tape, motor, presses, press, stretch) }
  }

  var finished = List<Stretch>()
  var current = Stretch { track: first_track, from: 0, to: tape.length, since: 0 }
  for done, press in presses {
    invariant current.to == tape.length
    invariant done == presses.size or current.from <= switched_at(tape, motor, presses[done])

    // The buttons latch, so pressing the one that is down does nothing.
    if press.track == current.track { continue }
    finished.push(Stretch { ..current, to: motor.position_at(press.time) })
    since = press.time + tape.script.tolerance.switch_time
    current = Stretch { track: press.track, from: motor.position_at(since), to: tape.length, since }
  }

  finished.push(current)
  finished
}

// The stretch plays this press's track, from when it has switched until a later press or the end.
spec fn serves(tape: Tape, motor: Motor, presses: [Press], press: Int, stretch: Stretch) -> Bool {
  stretch.track == presses[press].track
    and stretch.from <= switched_at(tape, motor, presses[press])
    and (stretch.to == tape.length or any later in press + 1..presses.size {
      stretch.to == motor.position_at(presses[later].time)
    })
}

spec fn has_all_within(tape: Tape, stretch: Stretch, heard: [Heard]) -> Bool {
  every at in 0..tape.starts.size {
    if is_within(tape, at, stretch) { has_whole(tape, heard, at, stretch.track) }
  }
}

spec fn is_within(tape: Tape, at: Int, stretch: Stretch) -> Bool {
  tape.script.steps[at].is_spoken_on(stretch.track)
    and stretch.from <= tape.start(at, stretch.track)
    and tape.end(at, stretch.track) <= stretch.to
}

fn listen(tape: Tape, motor: Motor, stretch: Stretch, edit heard: List<Heard>) {
  claim has_all_within(tape, stretch, heard)
  claim every earlier in old heard { heard.has(earlier) }

  track = stretch.track

  // Of the steps that have started, only the last can still be playing.
  started = tape.starts.partition_point(start => start[Int(track)] <= stretch.from)
  for at in max(started - 1, 0)..tape.starts.size {
    invariant every done in 0..at {
      if is_within(tape, done, stretch) { has_whole(tape, heard, done, track) }
    }

    if tape.start(at, track) >= stretch.to { break }
    if not is_spoken(tape, at, track) { continue }
    from = max(tape.start(at, track), stretch.from)
    to = min(tape.end(at, track), stretch.to)
    if from >= to { continue }
    heard.push(Heard { step: at, track, from, to, time: max(motor.time_at(from), stretch.since) })
  }
}
