// The studio records from the printed sheet, so these tests check the rules on its text.
import ./cassettes { record }
import ./millis
import ./plain_tape
import ./quiz_file
import ./samples { Sketch }

data Row { from: Int, to: Int, kind: Text, words: Text }

fn read_row(line: Str) -> Row {
  fields = line.words().list()
  from = millis.parse(fields[0]) else panic("no start in {line}")
  to = millis.parse(fields[1]) else panic("no end in {line}")
  Row { from, to, kind: fields[2], words: fields[3..].join(" ") }
}

fn printed_tracks(sketch: Sketch) -> List<List<Row>> {
  sheet = write(record(quiz_file.parse(sketch.file())))
  sheet.split_text("\n\n").list()[..4].map(section => section.lines()[1..].map(read_row))
}

test "each track is unbroken, and they all end together" (sketch: Sketch) {
  tracks = printed_tracks(sketch)
  for rows in tracks {
    expect rows[0].from == 0
    for at in 1..rows.size { expect rows[at].from == rows[at - 1].to }
    expect rows.last()?.to == tracks[0].last()?.to
  }
}

test "each track starts with the leader, if there is one" (sketch: Sketch) {
  for rows in printed_tracks(sketch) {
    leaders = rows.filter(row => row.kind == "(leader)").map(row => (row.from, row.to))
    expect leaders == if sketch.leader is some(length) { [(0, Int(length))] } else { [] }
  }
}

test "questions and pauses are in the same place on every track" (sketch: Sketch) {
  fixed = printed_tracks(sketch).map(rows => rows.filter(row => row.kind is "ask" | "(answer"))
  expect fixed[0].size == sketch.script().steps.count(step => step.kind is :ask | :pause)
  expect fixed.all(rows => rows == fixed[0])
}

test "each track has just its own passages, whole and in order" (sketch: Sketch, track: Track) {
  var written = List<Text>()
  for at, step in sketch.script().steps {
    if step.kind is :reply(chosen) | :hint(chosen) and not chosen[Int(track)] { continue }
    if step.kind is not :pause { written.push("p{at} {step.length}") }
  }

  spoken = printed_tracks(sketch)[Int(track)].filter(row => not row.kind.starts_with("("))
  expect spoken.map(row => "{row.words} {row.to - row.from}") == written
}

test "the four tracks are never all padding at once" (sketch: Sketch) {
  padding = printed_tracks(sketch).flat_map(rows => rows.filter(row => row.kind == "(padding)"))
  for row in padding {
    expect padding.count(other => other.from <= row.from < other.to) < 4
  }
}

test "each pause has the next lamp, and all its thinking time" (sketch: Sketch, track: Track) {
  written = sketch.script().steps.filter(step => step.kind is :pause)
  printed = printed_tracks(sketch)[Int(track)].filter(row => row.kind == "(answer")
  expect printed.size == written.size
  for index, row in printed {
    expect row.words == "pause, lamp {index + 1})"
    expect (row.to - row.from) * 100 / sketch.fastest >= written[index].length
  }
}

test "the sheet lists what is on a tape that was recorded plainly" (sketch: Sketch) {
  script = sketch.script()
  tracks = plain_tape.record(script)
  var expected = ""
  for index, letter in ["A", "B", "C", "D"] {
    padding = tracks[index].count(content => content is :padding)
    expected.add("Track {letter}, with {seconds(padding)} of padding\n")
    var from = 0
    for run in tracks[index].chunks_by(content => content) {
      label = match run[0] {
        :leader => "(leader)"
        :passage(at) => "{samples.keyword(script.steps[at].kind).pad_end(5)} p{at}"
        :pause(lamp) => "(answer pause, lamp {lamp})"
        :guard_gap => "(guard gap)"
        :padding => "(padding)"
      }

      expected.add("  {clock(from)}  {clock(from + run.size)}  {label}\n")
      from += run.size
    }

    expected.add("\n")
  }

  (listing, _) = write(record(quiz_file.parse(sketch.file()))).cut_text(", and is ")
  expect listing == "{expected}The tape plays for {clock(tracks[0].size)}"
}

// Every 40 seconds are 190.5 cm, so each odd number of them is an exact half.
type Forties = Int where 1 <= it < 25_000_000

test "a tape's length is the nearest centimetre, and a half goes up" (
  forties: Forties,
  further: u16,
) {
  for extra in [-1, 0, 1, Int(further) % 40_000] {
    length = forties * 40_000 + extra
    quiz = "switch 0\nfastest 100%\nask {clock(length - 2000)} Why?\npause 1\nreply ABCD 1 No."
    (_, some(ending)) =
      write(record(quiz_file.parse(quiz))).cut_text(", and is ") else panic("no length")

    // A millisecond of tape is 47,625 nanometres, and a centimetre is ten million.
    centimetres = ending.trim_suffix(" m long.\n").replace(".", "").to_int() else panic("{ending}")
    expect -5_000_000 < centimetres * 10_000_000 - length * 47_625 <= 5_000_000
  }
}
