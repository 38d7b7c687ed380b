// The toy's moving parts: four latching buttons, and a motor that pulls the tape at a steady speed.
import ./millis { Millis, max_millis }

// Each button selects the track with the same letter.
pub table Track | letter: Str {
  a             | "A"
  b             | "B"
  c             | "C"
  d             | "D"
}

pub fn Track.from_letter(letter: Str) -> Track? {
  Track.all.first_where(track => track.letter == letter)
}

// A percentage of normal speed.
pub type Speed = Int where 1 <= it <= 1000
pub type TopSpeed = Speed where it >= 100

// Milliseconds on the pupil's clock since the motor started. The slowest motor sets the limit.
pub type Time = Int where 0 <= it <= 100 * max_millis

pub data Motor { speed: Speed = 100 }

// Returns the position that is under the head at `time`.
pub fn Motor.position_at(self, time: Time) -> Int {
  claim result * 100 <= time * @speed < (result + 1) * 100

  time * @speed / 100
}

// Returns the first time at which the tape has reached `position`.
pub fn Motor.time_at(self, position: Millis) -> Time {
  claim every time: Time { (time >= result) == (@position_at(time) >= position) }

  (position * 100).ceil_div(@speed)
}

// The worst toy that a tape has to work in.
pub data Tolerance {
  switch_time: Millis = 100,  // how long the speaker is mute after a change of track
  fastest: TopSpeed = 105,
}

// This much tape takes at least `duration` to play, even on the fastest motor.
pub spec fn Tolerance.lasts(self, length: Int, duration: Int) -> Bool {
  length * 100 >= duration * @fastest
}

// Returns the least tape that lasts for `duration` on the fastest motor.
pub fn Tolerance.tape_for(self, duration: Millis) -> Int {
  claim @lasts(result, duration) and not @lasts(result - 1, duration)

  (duration * @fastest).ceil_div(100)
}

// Returns the silence that has to follow a pause, so that a button which is pressed at its last
// moment has switched before the reply starts.
pub fn Tolerance.guard_gap(self) -> Int {
  claim @lasts(result, @switch_time) and not @lasts(result - 1, @switch_time)

  @tape_for(@switch_time)
}
