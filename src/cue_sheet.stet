// The sheet that a studio records the four tracks from.
import ./cassettes { Cassette }
import ./cues { Cue }
import ./heading
import ./mechanism { Track }
import ./millis { clock, seconds }

// A compact cassette plays 1 7/8 inches of tape a second.
const nanometres_per_millisecond = 47_625

type Metres = Decimal(2)

pub fn write(cassettes: [Cassette]) -> Text {
  var sheet = ""
  for index, cassette in cassettes {
    if index > 0 { sheet.add("\n") }
    sheet.add(heading.write(cassette))
    add_cassette(edit sheet, cassette)
  }

  sheet
}

fn add_cassette(edit sheet: Text, cassette: Cassette) {
  tape = cassette.tape
  for track in Track.all {
    track_cues = cues.on_track(tape, track)
    padding = track_cues.sum(cue => if cue.content is :padding { cue.length() } else { 0 })
    sheet.add("Track {track.letter}, with {seconds(padding)} of padding\n")
    for cue in track_cues {
      sheet.add("{clock(cue.from).pad_start(10)} {clock(cue.to).pad_start(9)}  ")
      sheet.add("{describe(cassette, cue)}\n")
    }

    sheet.add("\n")
  }

  metres = Metres.from_ratio(tape.length * nanometres_per_millisecond, 1_000_000_000, :half_up)
    else panic("31 years of tape is under 50 million metres")
  sheet.add("The tape plays for {clock(tape.length)}, and is {metres} m long.\n")
}

fn describe(cassette: Cassette, cue: Cue) -> Text {
  match cue.content {
    :leader => "(leader)"
    :passage(at) => cassette.tape.script.steps[at].caption()
    :pause(number) => "(answer pause, lamp {cassette.lamps_before + number})"
    :guard_gap => "(guard gap)"
    :padding => "(padding)"
  }
}
