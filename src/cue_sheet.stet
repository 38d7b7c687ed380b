// The sheet that a studio records the four tracks from.
import ./cues { Cue }
import ./mechanism { Track }
import ./millis { clock, seconds }
import ./tape { Tape }

// A compact cassette plays 1 7/8 inches of tape a second.
const metres_per_second = 0.047625

pub fn write(tape: Tape) -> Text {
  var sheet = ""
  for track in Track.all {
    track_cues = cues.on_track(tape, track)
    padding = track_cues.sum(cue => if cue.content is :padding { cue.length() } else { 0 })
    sheet.add("Track {track.letter}, with {seconds(padding)} of padding\n")
    for cue in track_cues {
      sheet.add("{clock(cue.from).pad_start(10)} {clock(cue.to).pad_start(9)}  ")
      sheet.add("{describe(tape, cue)}\n")
    }

    sheet.add("\n")
  }

  metres = F64(tape.length) / 1000.0 * metres_per_second
  sheet.add("The tape plays for {clock(tape.length)}, and is {metres.to_fixed(2)} m long.\n")
  sheet
}

fn describe(tape: Tape, cue: Cue) -> Text {
  match cue.content {
    :passage(at) => tape.script.steps[at].caption()
    :pause(number) => "(answer pause, lamp {number})"
    :guard_gap => "(guard gap)"
    :padding => "(padding)"
  }
}
