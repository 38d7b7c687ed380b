import ./mechanism { Tolerance }
import ./plain_tape
import ./samples { Sketch, ask, hint, pause, reply, say }
import ./script { Script, Step }
import ./tape { lay_out }

test "draws each section to the full width" {
  opening: List<Step> = [say(1), ask(1000), pause(1200)]
  steps = opening + [reply("A", 3500), reply("BCD", 500), say(1300), hint("BC", 2000)]
  tape = lay_out(Script(steps, Tolerance { switch_time: 200, fastest: 100 }))
  expect draw([Cassette { tape }]) == """
    Introduction, 0:00.000 to 0:00.001
      A ssssssssssssssssssssssssssssssssssssssssssssssssssssssssssssssssssssssss
      B ssssssssssssssssssssssssssssssssssssssssssssssssssssssssssssssssssssssss
      C ssssssssssssssssssssssssssssssssssssssssssssssssssssssssssssssssssssssss
      D ssssssssssssssssssssssssssssssssssssssssssssssssssssssssssssssssssssssss

    Question 1, 0:00.001 to 0:07.201
      A ??????????************..rrrrrrrrrrrrrrrrrrrrrrrrrrrrrrrrrrrsssssssssssss
      B ??????????************..rrrrrssssssssssssshhhhhhhhhhhhhhhhhhhh..........
      C ??????????************..rrrrrssssssssssssshhhhhhhhhhhhhhhhhhhh..........
      D ??????????************..rrrrrsssssssssssss..............................

    {legend}

    """
}

test "each column shows what is at its middle on a tape that was recorded plainly" (
  sketch: Sketch,
) {
  script = sketch.script()
  tracks = plain_tape.record(script)
  var headings = List<(Text, Int)>()
  for at, step in script.steps {
    if step.kind is not :ask { continue }
    from = tracks[0].find(:passage(at)) else panic("question {at} isn't on track A")
    headings.push(("Question {headings.size + 1}", from))
  }

  if sketch.introduction is not none { headings.insert(0, ("Introduction", sketch.leader else 0)) }

  var expected = ""
  for section, (title, from) in headings {
    to = if section + 1 < headings.size { headings[section + 1].1 } else { tracks[0].size }
    expected.add("{title}, {clock(from)} to {clock(to)}\n")
    for index, letter in ["A", "B", "C", "D"] {
      expected.add("  {letter} ")
      for half_column in 1..144 by 2 {
        expected.add(match tracks[index][from + (to - from) * half_column / 144] {
          :passage(at) if script.steps[at].kind is :ask => "?"
          :passage(at) => samples.keyword(script.steps[at].kind)[..1]
          :pause(_) => "*"
          :guard_gap | :padding => "."
          :leader => panic("the leader isn't drawn")
        })
      }

      expected.add("\n")
    }

    expected.add("\n")
  }

  expect draw([Cassette { tape: lay_out(script) }]) == "{expected}{legend}\n"
}
