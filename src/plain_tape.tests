// A slow model of the layout, which records a script a millisecond at a time. It's written from
// NOTES.md, and calls none of the code that it checks.
import ./cues { Content }
import ./script { Script }

// Returns what is at each position of tracks A to D.
pub fn record(script: Script) -> List<List<Content>> {
  var tracks = List.filled(4, List.filled(script.leader, Content.leader)), lamp = 0
  for at, step in script.steps {
    if step.kind is :ask | :pause { pad(edit tracks) }
    if step.kind is :pause { lamp += 1 }
    for index in 0..4 {
      edit track = tracks[index]
      match step.kind {
        :say | :ask => track.grow_by(step.length, :passage(at))
        :reply(chosen) | :hint(chosen) => if chosen[index] {
          track.grow_by(step.length, :passage(at))
        }
        :pause => {
          record_for(edit track, :pause(lamp), step.length, script.tolerance.fastest)
          record_for(edit track, :guard_gap, script.tolerance.switch_time, script.tolerance.fastest)
        }
      }
    }
  }

  pad(edit tracks)
  tracks
}

fn pad(edit tracks: List<List<Content>>) {
  longest = tracks.map(track => track.size).max() else 0
  for edit track in tracks { track.grow_to(longest, :padding) }
}

// Adds tape until a motor at `speed` percent needs `duration` to play it.
fn record_for(edit track: List<Content>, content: Content, duration: Int, speed: Int) {
  start = track.size
  while (track.size - start) * 100 / speed < duration { track.push(content) }
}
