// Draws the four tracks side by side, a question at a time.
import ./cassettes { Cassette }
import ./cues { Cue }
import ./heading
import ./mechanism { Track }
import ./millis { Millis, clock }
import ./script { Kind }
import ./tape { Tape }

const width = 72
const legend = "? question   * answer pause   r reply   h hint   s shared passage   . silence"

data Section { title: Text, from: Millis }

pub fn draw(cassettes: [Cassette]) -> Text {
  var picture = ""
  for cassette in cassettes {
    picture.add(heading.write(cassette))
    add_tape(edit picture, cassette.tape, cassette.questions_before)
  }

  picture.add("{legend}\n")
  picture
}

fn add_tape(edit picture: Text, tape: Tape, questions_before: Int) {
  tracks = Track.all.map(track => cues.on_track(tape, track))
  all = sections(tape, questions_before)
  for index, section in all {
    to = all.get(index + 1)?.from else tape.length
    picture.add("{section.title}, {clock(section.from)} to {clock(to)}\n")
    for track in Track.all {
      picture.add("  {track.letter} {strip(tape, tracks[Int(track)], section.from, to)}\n")
    }

    picture.add("\n")
  }
}

fn sections(tape: Tape, questions_before: Int) -> List<Section> {
  var all = List<Section>(), questions = questions_before
  for at, step in tape.script.steps {
    if step.kind is :ask {
      questions += 1
      all.push(Section { title: "Question {questions}", from: tape.start(at, :a) })
    } else if at == 0 {
      all.push(Section { title: "Introduction", from: tape.script.leader })
    }
  }

  all
}

// Each column shows what is at its middle, so a cue that is narrower than a column may not appear.
fn strip(tape: Tape, track: [Cue], from: Millis, to: Millis) -> Text {
  var columns = "", at = track.partition_point(cue => cue.to <= from)
  for column in 0..width {
    middle = from + (to - from) * (2 * column + 1) / (2 * width)
    while track[at].to <= middle { at += 1 }
    columns.add(match track[at].content {
      :passage(step) => symbol(tape.script.steps[step].kind)
      :pause(_) => symbol(:pause)
      :guard_gap | :padding => "."
      :leader => panic("every section starts after the leader")
    })
  }

  columns
}

table symbol(kind: Kind) -> Str {
  :ask      => "?"
  :pause    => "*"
  :reply(_) => "r"
  :hint(_)  => "h"
  :say      => "s"
}
