// Draws the four tracks side by side, a question at a time.
import ./cues { Cue }
import ./mechanism { Track }
import ./millis { Millis, clock }
import ./script { Kind }
import ./tape { Tape }

const width = 72
const legend = "? question   * answer pause   r reply   h hint   s shared passage   . silence"

data Section { title: Text, from: Millis }

pub fn draw(tape: Tape) -> Text {
  tracks = Track.all.map(track => cues.on_track(tape, track))
  all = sections(tape)
  var picture = ""
  for index, section in all {
    to = all.get(index + 1)?.from else tape.length
    picture.add("{section.title}, {clock(section.from)} to {clock(to)}\n")
    for track in Track.all {
      picture.add("  {track.letter} {strip(tape, tracks[Int(track)], section.from, to)}\n")
    }

    picture.add("\n")
  }

  picture.add("{legend}\n")
  picture
}

fn sections(tape: Tape) -> List<Section> {
  var all = List<Section>(), questions = 0
  for at, step in tape.script.steps {
    if step.kind is :ask {
      questions += 1
      all.push(Section { title: "Question {questions}", from: tape.start(at, :a) })
    } else if at == 0 {
      all.push(Section { title: "Introduction", from: 0 })
    }
  }

  all
}

// Each column shows what is at its middle, so a cue that is narrower than a column may not appear.
fn strip(tape: Tape, track: [Cue], from: Millis, to: Millis) -> Text {
  var columns = "", at = track.partition_point(cue => cue.to <= from)
  for column in 0..width {
    middle = from + (to - from) * (2 * column + 1) / (2 * width)
    while track[at].to <= middle { at += 1 }
    columns.add(match track[at].content {
      :passage(step) => symbol(tape.script.steps[step].kind)
      :pause(_) => symbol(:pause)
      :guard_gap | :padding => "."
    })
  }

  columns
}

table symbol(kind: Kind) -> Str {
  :ask      => "?"
  :pause    => "*"
  :reply(_) => "r"
  :hint(_)  => "h"
  :say      => "s"
}
